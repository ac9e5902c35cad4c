// The month's weight by species, which only the office sees.
import calls { Edit, Seen }
import time { Date }
import server/scenarios { TestClient, anonymous, kill, move_clock, start }
import ../share/species { Species }
import ./account { signed_in }
import ./cooperative {
  Five, close, details, end_of_week, five_skippers, give_notice, move_clock_to, report, secretary,
  today, yesterday,
}
import ./ledger
import ./main { play }
import ./news { busy_day }
import ./reports

const tuesday = Date { year: 2027, month: 3, day: 2 }

// The lines for the month that this day is in.
fn lines(office: TestClient, day: Date = today) -> List<(Species, Int)> {
  month = office.send(Server.ledger.of_month(day.year_month())) else panic("a month was asked for")
  month.by_species.map(it => (it.species, it.kilos))
}

// Closes Monday and Tuesday, with 535 kg of yaboy and 60 of thiof between them.
fn close_two_days(fatou: TestClient, five: Five) {
  Five { p, q, r, .. } = five
  _ = (report(p, "C3", 120), report(q, "C3", 75), report(r, "C3", 40))
  _ = (report(p, "C3", 10, :grouper), report(q, "C3", 20, :grouper), report(r, "C3", 30, :grouper))
  move_clock(24h)
  for by in [p, q, r] { _ = report(by, "E5", 100, day: tuesday) }
  for day in [today, tuesday] { close(fatou, day) }
}

test "only the secretary and admins get the lines, which are the same after a restart"
    with scenarios {
  play(() => {
    (fatou, admin) = (secretary(), signed_in("admin"))
    five = five_skippers(fatou)
    close_two_days(fatou, five)
    expect lines(fatou) == [(:sardinella, 535), (:grouper, 60)] and lines(admin) == lines(fatou)
    expect lines(five.p) fails e and e.kind is :forbidden
    expect lines(anonymous()) fails e and e.kind is :signed_out

    kill()
    start([])
    expect lines(fatou) == [(:sardinella, 535), (:grouper, 60)]
  })
}

test "withheld weight counts as published weight does" with scenarios {
  play(() => {
    fatou = secretary()
    Five { p, q, r, .. } = five_skippers(fatou)
    _ = (report(p, "A1", 50, :bonga), report(q, "H1", 60, :bonga), report(r, "A8", 70, :bonga))
    close(fatou)
    expect fatou.send(Server.ledger.of_month(none))?.entries[0].withheld == 180
    expect lines(fatou) == [(:bonga, 180)]
  })
}

test "the heaviest comes first, and a species that one boat landed has its line" with scenarios {
  play(() => {
    (fatou, _) = busy_day()
    close(fatou)
    expect lines(fatou)
      == [(:bonga, 500), (:mullet, 400), (:sardinella, 357), (:octopus, 100), (:grouper, 19)]
  })
}

test "ties go in the form's order, and Other is last though it's the heaviest" with scenarios {
  play(() => {
    fatou = secretary()
    Five { p, q, r, .. } = five_skippers(fatou)
    for by in [p, q, r] {
      _ = (
        report(by, "D4", 200, :other),
        report(by, "D4", 50, :grouper),
        report(by, "D4", 50, :bonga),
      )
    }

    close(fatou)
    expect lines(fatou) == [(:bonga, 150), (:grouper, 150), (:other, 600)]
  })
}

test "a catch counts in its own day's month, once that day is closed" with scenarios {
  play(() => {
    fatou = secretary()
    Five { p, q, r, .. } = five_skippers(fatou)
    for by in [p, q, r] {
      _ = (report(by, "G7", 30, :octopus, day: yesterday), report(by, "C3", 100))
    }

    close(fatou, yesterday)
    expect lines(fatou, yesterday) == [(:octopus, 90)] and lines(fatou).is_empty()
    close(fatou)
    expect lines(fatou, yesterday) == [(:octopus, 90)] and lines(fatou) == [(:sardinella, 300)]
  })
}

test "a corrected report counts as it stands, and a withdrawn one or a notice not at all"
    with scenarios {
  play(() => {
    fatou = secretary()
    Five { p, q, r, s, t } = five_skippers(fatou)
    (from_p, from_s) = (report(p, "C3", 100), report(s, "C3", 80, :barracuda))
    _ = (report(q, "C3", 100), report(r, "C3", 100))
    _ = p.send(
      Server.reports.correct(today, from_p, Edit.of(details("C3", 100), details("C3", 130)))
    )
    s.send(Server.reports.withdraw(Seen.of(s.send(Server.reports.one(today, from_s)))))
    give_notice(t, :caught_nothing)
    close(fatou)
    expect lines(fatou) == [(:sardinella, 330)]
  })
}

// On a species' own line, it would tell the secretary what the late boats caught.
test "late weight joins Other once its day is final, whatever its species" with scenarios {
  species = each(Species.sardinella, Species.octopus, Species.other)
  play(() => {
    fatou = secretary()
    five = five_skippers(fatou)
    _ = (five.start_monday(), report(five.p, "C3", 7, :other))
    close(fatou)
    for by in [five.r, five.s, five.t] { _ = report(by, "C3", 100, species) }
    move_clock_to(end_of_week() - 1m)
    expect lines(fatou) == [(:sardinella, 235), (:other, 7)]
    move_clock_to(end_of_week())
    expect lines(fatou) == [(:sardinella, 235), (:other, 307)]
  })
}
