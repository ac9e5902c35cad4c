// The month's weight by species, which only the office sees.
import test_tabs { BrowserTab, becomes_true, css }
import time { Date }
import server/scenarios { TestClient, anonymous, kill, move_clock, start }
import ../share/species { Species }
import ./cooperative {
  Five, busy_day, close, correct, details, end_of_week, five_skippers, give_notice, move_clock_to,
  report, secretary, signed_in, skipper, today, withdraw, yesterday,
}
import ./ledger
import ./main { play }

const tuesday = Date { year: 2027, month: 3, day: 2 }

// The lines for the month that this day is in.
fn lines(office: TestClient, day: Date = today) -> List<(Species, Int)> {
  month = office.send(Server.ledger.of_month(day.year_month())) else panic("a month was asked for")
  month.by_species.map(it => (it.species, it.kilos))
}

// Closes Monday and Tuesday, with 535 kg of yaboy and 60 of thiof between them.
fn close_two_days(fatou: TestClient, five: Five) {
  Five { p, q, r, .. } = five
  _ = (report(p, "C3", 120), report(q, "C3", 75), report(r, "C3", 40))
  _ = (report(p, "C3", 10, :grouper), report(q, "C3", 20, :grouper), report(r, "C3", 30, :grouper))
  move_clock(24h)
  for by in [p, q, r] { _ = report(by, "E5", 100, day: tuesday) }
  for day in [today, tuesday] { close(fatou, day) }
}

test "only the secretary and admins get the lines, which are the same after a restart"
    with scenarios {
  play(() => {
    (fatou, admin) = (secretary(), signed_in("admin"))
    five = five_skippers(fatou)
    close_two_days(fatou, five)
    expect lines(fatou) == [(:sardinella, 535), (:grouper, 60)] and lines(admin) == lines(fatou)
    expect lines(five.p) fails e and e.kind is :forbidden
    expect lines(anonymous()) fails e and e.kind is :signed_out

    kill()
    start([])
    expect lines(fatou) == [(:sardinella, 535), (:grouper, 60)]
  })
}

test "withheld weight counts as published weight does" with scenarios {
  play(() => {
    fatou = secretary()
    Five { p, q, r, .. } = five_skippers(fatou)
    _ = (report(p, "A1", 50, :bonga), report(q, "H1", 60, :bonga), report(r, "A8", 70, :bonga))
    close(fatou)
    expect fatou.send(Server.ledger.of_month(none))?.entries[0].withheld == 180
    expect lines(fatou) == [(:bonga, 180)]
  })
}

test "the heaviest comes first, and a species that one boat landed has its line" with scenarios {
  play(() => {
    (fatou, _) = busy_day()
    close(fatou)
    expect lines(fatou)
      == [(:bonga, 500), (:mullet, 400), (:sardinella, 357), (:octopus, 100), (:grouper, 19)]
  })
}

test "ties go in the form's order, and Other is last though it's the heaviest" with scenarios {
  play(() => {
    fatou = secretary()
    Five { p, q, r, .. } = five_skippers(fatou)
    for by in [p, q, r] {
      _ = (
        report(by, "D4", 200, :other),
        report(by, "D4", 50, :grouper),
        report(by, "D4", 50, :bonga),
      )
    }

    close(fatou)
    expect lines(fatou) == [(:bonga, 150), (:grouper, 150), (:other, 600)]
  })
}

test "a catch counts in its own day's month, once that day is closed" with scenarios {
  play(() => {
    fatou = secretary()
    Five { p, q, r, .. } = five_skippers(fatou)
    for by in [p, q, r] {
      _ = (report(by, "G7", 30, :octopus, day: yesterday), report(by, "C3", 100))
    }

    close(fatou, yesterday)
    expect lines(fatou, yesterday) == [(:octopus, 90)] and lines(fatou).is_empty()
    close(fatou)
    expect lines(fatou, yesterday) == [(:octopus, 90)] and lines(fatou) == [(:sardinella, 300)]
  })
}

test "a corrected report counts as it stands, and a withdrawn one or a notice not at all"
    with scenarios {
  play(() => {
    fatou = secretary()
    Five { p, q, r, s, t } = five_skippers(fatou)
    (from_p, from_s) = (report(p, "C3", 100), report(s, "C3", 80, :barracuda))
    _ = (report(q, "C3", 100), report(r, "C3", 100))
    correct(p, from_p, details("C3", 100), details("C3", 130))
    withdraw(s, from_s)
    give_notice(t, :caught_nothing)
    close(fatou)
    expect lines(fatou) == [(:sardinella, 330)]
  })
}

// On a species' own line, it would tell the secretary what the late boats caught.
test "late weight joins Other once its day is final, whatever its species" with scenarios {
  species = each(Species.sardinella, Species.octopus, Species.other)
  play(() => {
    fatou = secretary()
    five = five_skippers(fatou)
    _ = (five.start_monday(), report(five.p, "C3", 7, :other))
    close(fatou)
    for by in [five.r, five.s, five.t] { _ = report(by, "C3", 100, species) }
    move_clock_to(end_of_week() - 1m)
    expect lines(fatou) == [(:sardinella, 235), (:other, 7)]
    move_clock_to(end_of_week())
    expect lines(fatou) == [(:sardinella, 235), (:other, 307)]
  })
}

// ## On the page

fn cells(tab: BrowserTab) -> List<Text> { tab.texts(css(".by-species td")) }

fn in_all(tab: BrowserTab) -> Text { tab.texts(css(".stats dd"))[4] }

test "the office shows the lines, which add up to In all and aren't in the download"
    with scenarios, test_tabs {
  play(() => {
    fatou = secretary()
    close_two_days(fatou, five_skippers(fatou))
    for staff in [fatou, signed_in("admin")] {
      tab = staff.open_tab("/office")
      expect tab.texts(css(".by-species :is(h3, th)")) == ["By species", "Species", "Weight (kg)"]
      expect cells(tab) == ["Yaboy", "535", "Thiof", "60"] and in_all(tab) == "595 kg"
      tab.click("Download")
      expect tab.downloads()[0].text().lines() == [
        "Day,Boats,Reports,Published (kg),Withheld (kg),Landed (kg),Late (kg)",
        "2027-03-01,3,6,295,0,295,",
        "2027-03-02,3,3,300,0,300,",
      ]
    }
  })
}

test "the table follows the ledger's month, and there's none until a day is closed"
    with scenarios, test_tabs {
  play(() => {
    fatou = secretary()
    ami = skipper(fatou, "ami")
    _ = report(ami, "G7", 90, :octopus, day: yesterday)
    _ = (
      report(ami, "D4", 600, :other),
      report(ami, "D4", 150, :grouper),
      report(ami, "D4", 150, :bonga),
    )
    close(fatou, yesterday)
    tab = fatou.open_tab("/office")
    expect tab.is_visible("March 2027") and tab.count(css(".by-species")) == 0

    close(fatou)
    expect becomes_true(5s, () => tab.is_visible("By species"))
    expect cells(tab) == ["Cobo", "150", "Thiof", "150", "Other", "600"] and in_all(tab) == "900 kg"
    tab.click("Earlier month")
    expect cells(tab) == ["Yaranka", "90"]
  })
}

test "the table says when Other has late weight, in French too, and fits a phone"
    with scenarios, test_tabs {
  set_time_limit(2m)
  play(() => {
    fatou = secretary()
    five = five_skippers(fatou)
    _ = five.start_monday()
    close(fatou)
    _ = report(five.t, "C3", 1_500, :grouper)
    note = "“Other” includes the late weight, since a late catch's species is private."
    tab = fatou.open_tab("/office")
    expect cells(tab) == ["Yaboy", "235"] and not tab.is_visible(note)

    move_clock_to(end_of_week())
    expect becomes_true(5s, () => tab.is_visible(note))
    expect cells(tab) == ["Yaboy", "235", "Other", "1,500"] and in_all(tab) == "1,735 kg"

    tab.click("Français")
    tab.resize(360, 800)
    expect tab.texts(css(".by-species :is(h3, th)")) == ["Par espèce", "Espèce", "Poids (kg)"]
    expect cells(tab)[2] == "Autre" and tab.has_text(css(".by-species"), "prise tardive")
    expect not tab.overflows_horizontally(css("main"))
      and not tab.overflows_horizontally(css(".by-species > div"))
  })
}
