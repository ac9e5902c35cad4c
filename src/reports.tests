import server/scenarios { anonymous, move_clock, stored_rows }
import ./cooperative {
  details, invited, move_to_new_boat, report, second_skipper, secretary, signed_in, skipper,
  take_off_boat, terms, today, yesterday,
}
import ./fleet
import ./main { play }
import ./office

test "a skipper sends a report, corrects it and withdraws it" with scenarios {
  play(() => {
    ami = skipper(secretary(), "ami")
    id = report(ami, "C3", 120)
    first = ami.send(Server.reports.one(today, id))
    expect first.details == details("C3", 120)

    _ = ami.send(
      Server.reports.correct(first.day, id, Edit.of(first.details, details("D5", 90, :bonga)))
    )
    expect ami.send(Server.reports.withdraw(Seen.of(first))) fails e
      and e.message.contains("changed since you saw it")

    second = ami.send(Server.reports.one(first.day, id))
    expect second.details == details("D5", 90, :bonga)
    ami.send(Server.reports.withdraw(Seen.of(second)))
    expect stored_rows("reports").is_empty()
  })
}

test "nobody else can read or change a report, not even its boat's other skipper" with scenarios {
  play(() => {
    fatou = secretary()
    (ami, badou) = (skipper(fatou, "ami"), second_skipper(fatou, "badou", "ami"))
    own = ami.send(Server.reports.one(yesterday, report(ami, "C3", 120, day: yesterday)))

    for other in [badou, fatou, signed_in("admin")] {
      change = Edit.of(own.details, details("A1", 1))
      expect other.send(Server.reports.one(own.day, own.id)) fails e and e.kind is :not_found
      expect other.send(Server.reports.correct(own.day, own.id, change)) fails e
        and e.kind is :not_found
      expect other.send(Server.reports.withdraw(Seen.of(own))) fails e and e.kind is :not_found
    }

    expect anonymous().send(Server.reports.one(own.day, own.id)) fails e and e.kind is :signed_out
  })
}

test "a member with no boat can't report" with scenarios {
  play(() => {
    expect report(invited("ami").0, "C3", 120) fails e and e.kind is :forbidden
  })
}

test "a report is for today or the six days before" with scenarios {
  play(() => {
    ami = skipper(secretary(), "ami")
    _ = report(ami, "C3", 1, day: Date { year: 2027, month: 2, day: 23 })
    expect report(ami, "C3", 1, day: Date { year: 2027, month: 2, day: 22 }) fails e
      and e.message == "A catch has to be reported within a week."
    expect report(ami, "C3", 1, day: Date { year: 2027, month: 3, day: 2 }) fails e
      and e.message == "That day hasn't come yet."
  })
}

test "a skipper sends at most 12 reports for a day" with scenarios {
  play(() => {
    ami = skipper(secretary(), "ami")
    for _ in 0..12 { _ = report(ami, "C3", 1) }
    expect report(ami, "C3", 1) fails e and e.message.contains("all 12 reports")
    _ = report(ami, "C3", 1, day: yesterday)
  })
}

test "a skipper who changes boats can't count as two that day" with scenarios {
  play(() => {
    fatou = secretary()
    ami = skipper(fatou, "ami")
    _ = report(ami, "C3", 120)
    move_to_new_boat(fatou, "ami", "Ndar")

    expect report(ami, "C3", 80) fails e and e.message.contains("for another boat")
    _ = report(ami, "C3", 80, day: yesterday)
  })
}

test "each of the week's reports counts for the last boat that its skipper had that day"
    with scenarios {
  play(() => {
    (fatou, (ami, ami_id)) = (secretary(), invited("ami"))
    (jamm, ndar) =
      (fatou.send(Server.fleet.add_boat("Jàmm")), fatou.send(Server.fleet.add_boat("Ndar")))

    // She's put on Ndar by mistake on the 1st, and then on Jàmm, which she leaves on the 4th.
    fatou.send(Server.fleet.add_skipper(ndar, ami_id))
    take_off_boat(fatou, "ami")
    fatou.send(Server.fleet.add_skipper(jamm, ami_id))
    move_clock(72h)
    fatou.send(Server.fleet.add_skipper(jamm, ami_id))
    take_off_boat(fatou, "ami")
    expect report(ami, "C3", 1) fails e and e.kind is :forbidden

    // She has no boat on the 5th, and joins Ndar on the 6th.
    move_clock(48h)
    fatou.send(Server.fleet.add_skipper(ndar, ami_id))
    days = ami.send(Server.reports.setup()).days
    expect days.filter(it => it.had_other_boat).map(it => it.day.day) == [4, 3, 2, 1]

    // Badou has only ever had Ndar, so a day has two boats if Ami's report counts for Jàmm.
    badou = second_skipper(fatou, "badou", "ami")
    for recent in days {
      _ = (report(ami, "C3", 1, day: recent.day), report(badou, "C3", 1, day: recent.day))
    }

    expect fatou.send(Server.office.open_days()).map(it => (it.day.day, it.turnout.boats))
      == [(28, 1), (1, 2), (2, 2), (3, 2), (4, 2), (5, 1), (6, 1)]
  })
}

test "a caller can't send a weight or a square that the form wouldn't" with scenarios {
  play(() => {
    ami = skipper(secretary(), "ami")
    good = Server.reports.send(terms(3), yesterday, details("C3", 120))
    for (valid, invalid) in [("120", "0"), ("120", "-5"), ("120", "30001"), ("C3", "I9")] {
      expect good.body.contains(valid)
      expect ami.post(good.path, good.body.replace(valid, invalid)).status() == 400
    }

    expect stored_rows("reports").is_empty()
  })
}
