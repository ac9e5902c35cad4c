// A report for a closed day is taken as a late catch, until that day is final.
import calls { Edit, Seen }
import server/scenarios { stored_rows }
import ./cooperative { close, details, report, secretary, skipper, terms, today }
import ./fleet
import ./main { play }
import ./office
import ./reports

test "the 12 a day and the three parts count reports and late catches together" with scenarios {
  play(() => {
    fatou = secretary()
    ami = skipper(fatou, "ami")
    for at in ["A1", "C1", "E1"] { _ = report(ami, at, 10) }
    close(fatou)

    expect report(ami, "G1", 10) fails e and e.message.contains("at most 3 parts")
    ids = List.filled_by(9, _ => report(ami, "B2", 10))
    expect report(ami, "B2", 10) fails e
      and e.message == "You've sent all 12 reports for that day, counting late catches."

    moved = Edit.of(details("B2", 10), details("G1", 10))
    expect ami.send(Server.reports.correct(today, ids[0], moved)) fails e
      and e.message.contains("at most 3 parts")
    ami.send(Server.reports.withdraw(Seen.of(ami.send(Server.reports.one(today, ids[0])))))
    expect report(ami, "B2", 10) succeeds
    expect stored_rows("reports").size == 3 and stored_rows("late_catches").size == 9
  })
}

test "a late catch is taken though the agreed number has just been lowered" with scenarios {
  play(() => {
    fatou = secretary()
    ami = skipper(fatou, "ami")
    _ = report(ami, "C3", 10)
    close(fatou)
    _ = fatou.send(Server.office.set_agreed_boats(Edit.of(3, 2)))
    expect ami.send(Server.reports.send(terms(3), today, details("C3", 20))).is_late
  })
}

test "a late catch doesn't make its skipper count for a second boat" with scenarios {
  play(() => {
    fatou = secretary()
    ami = skipper(fatou, "ami")
    _ = report(ami, "C3", 10)
    close(fatou)
    boat = copy fatou.send(Server.fleet.list())[0]
    fatou.send(Server.fleet.remove_skipper(boat.id, boat.skippers[0].id))
    expect report(ami, "C3", 20) fails e and e.kind is :forbidden
    fatou.send(
      Server.fleet.add_skipper(fatou.send(Server.fleet.add_boat("Ndar")), boat.skippers[0].id)
    )
    expect report(ami, "C3", 20) fails e
      and e.message == "You've reported that day for another boat, and can count for only one."
  })
}
