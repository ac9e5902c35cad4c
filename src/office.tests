import server/scenarios { TestClient, stored_rows }
import ./cooperative {
  close, day_before, details, open_day, report, secretary, skipper, today, yesterday,
}
import ./main { play }
import ./reports

fn agree_on(office: TestClient, was: LeastBoats, now: LeastBoats) {
  _ = office.send(Server.office.set_agreed_boats(Edit.of(was, now)))
}

test "the secretary sees each open day's boats, reports and weight" with scenarios {
  play(() => {
    fatou = secretary()
    (ami, badou) = (skipper(fatou, "ami"), skipper(fatou, "badou"))
    _ = (report(ami, "C3", 100), report(ami, "D3", 20), report(badou, "H8", 3))
    _ = (report(ami, "C3", 7, day: yesterday), report(ami, "C3", 9, day: day_before))
    close(fatou, yesterday)

    expect fatou.send(Server.office.open_days()) == [
      OpenDay { day: day_before, tally: Tally { boats: 1, reports: 1, kilos: 9, least_boats: 3 } },
      OpenDay { day: today, tally: Tally { boats: 2, reports: 3, kilos: 123, least_boats: 3 } },
    ]
  })
}

test "nothing changes a closed day" with scenarios {
  play(() => {
    fatou = secretary()
    ami = skipper(fatou, "ami")
    own = ami.send(Server.reports.one(today, report(ami, "C3", 100)))
    seen = Seen.of(open_day(fatou))
    fatou.send(Server.office.close(seen))
    saved = (stored_rows("closed_days"), stored_rows("reports"))

    too_late = "The secretary has closed that day, so nothing can be added to it or changed."
    change = Edit.of(own.details, details("A1", 5))
    expect report(ami, "C3", 50) fails e and e.message == too_late
    expect ami.send(Server.reports.correct(today, own.id, change)) fails e and e.message == too_late
    expect ami.send(Server.reports.withdraw(Seen.of(own))) fails e and e.message == too_late
    expect fatou.send(Server.office.close(seen)) fails e
      and e.message == "That day has already been closed."
    agree_on(fatou, 3, 2)
    expect (stored_rows("closed_days"), stored_rows("reports")) == saved
  })
}

test "a day isn't closed on figures that are out of date, or with no reports" with scenarios {
  play(() => {
    fatou = secretary()
    ami = skipper(fatou, "ami")
    _ = report(ami, "C3", 100)
    seen = open_day(fatou)
    _ = report(ami, "C3", 50)
    expect fatou.send(Server.office.close(Seen.of(seen))) fails e
      and e.message.contains("changed since you saw it")

    empty = OpenDay {
      day: yesterday,
      tally: Tally { boats: 0, reports: 0, kilos: 0, least_boats: 3 },
    }

    expect fatou.send(Server.office.close(Seen.of(empty))) fails e
      and e.message == "That day has no reports to publish."
  })
}

test "a skipper can't close a day, see its weight or change the agreed number" with scenarios {
  play(() => {
    fatou = secretary()
    ami = skipper(fatou, "ami")
    _ = report(ami, "C3", 100)
    expect ami.send(Server.office.close(Seen.of(open_day(fatou)))) fails e and e.kind is :forbidden
    expect ami.send(Server.office.open_days()) fails e and e.kind is :forbidden
    expect agree_on(ami, 3, 2) fails e and e.kind is :forbidden
  })
}

test "raising the agreed number protects earlier reports, and lowering it doesn't expose them"
    with scenarios {
  play(() => {
    fatou = secretary()
    ami = skipper(fatou, "ami")
    _ = report(ami, "C3", 100)
    agree_on(fatou, 3, 5)
    expect open_day(fatou).tally.least_boats == 5

    agree_on(fatou, 5, 2)
    _ = (report(ami, "C3", 100), report(ami, "C3", 100, day: yesterday))
    expect open_day(fatou).tally.least_boats == 3
    expect open_day(fatou, yesterday).tally.least_boats == 2
  })
}

test "a report is refused if its skipper was shown a higher number than today's" with scenarios {
  play(() => {
    fatou = secretary()
    ami = skipper(fatou, "ami")
    agree_on(fatou, 3, 2)
    expect ami.send(Server.reports.send(3, today, details("C3", 100))) fails e
      and e.message.contains("has just been lowered")
  })
}
