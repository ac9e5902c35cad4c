import calls { Seen }
import server/scenarios { TestClient, stored_rows }
import ./cooperative {
  close, end_of_week, give_notice, move_clock_to, open_day, report, secretary, skipper, today,
  yesterday,
}
import ./fleet
import ./main { play }
import ./people { invited }

fn own_notices(by: TestClient) -> List<(Date, Kind)> {
  by.send(Server.reports.setup()).days.filter_map(it => (it.day, try it.notice))
}

test "a skipper has one notice a day, which they can change or take back, even once it's closed"
    with scenarios {
  is_closed = each(true, false)
  play(() => {
    fatou = secretary()
    (ami, badou) = (skipper(fatou, "ami"), skipper(fatou, "badou"))
    _ = report(badou, "C3", 10)
    if is_closed { close(fatou) }
    give_notice(ami, :stayed_ashore, day: yesterday)
    give_notice(ami, :stayed_ashore)
    give_notice(ami, :caught_nothing)
    badou.send(Server.notices.take_back(today))
    expect own_notices(ami) == [(today, :caught_nothing), (yesterday, :stayed_ashore)]
    ami.send(Server.notices.take_back(today))
    expect own_notices(ami) == [(yesterday, :stayed_ashore)] and own_notices(badou).is_empty()
  })
}

test "a report or a late catch removes that day's notice, and a new one is refused" with scenarios {
  is_late = each(true, false)
  play(() => {
    fatou = secretary()
    ami = skipper(fatou, "ami")
    _ = report(skipper(fatou, "badou"), "C3", 10)
    for day in [today, yesterday] { give_notice(ami, :caught_nothing, day: day) }
    expect (open_day(fatou).turnout.reports, open_day(fatou).turnout.boats) == (1, 1)
    if is_late { close(fatou) }

    id = report(ami, "E5", 60)
    expect give_notice(ami, :stayed_ashore) fails e and e.message.contains("reported a catch")
    ami.send(Server.reports.withdraw(Seen.of(ami.send(Server.reports.one(today, id)))))
    expect own_notices(ami) == [(yesterday, :caught_nothing)]
    expect give_notice(ami, :stayed_ashore) succeeds
  })
}

test "a notice can only be given, changed or taken back from its day until its week is over"
    with scenarios {
  play(() => {
    ami = skipper(secretary(), "ami")
    expect give_notice(ami, :stayed_ashore, day: Date { ..today, day: 2 }) fails e
      and e.message == "That day hasn't come yet."
    move_clock_to(end_of_week() - 1m)
    expect ami.send(Server.notices.give(today, today, :stayed_ashore)) fails e
      and e.message.contains("wrong date")
    give_notice(ami, :stayed_ashore)

    move_clock_to(end_of_week())
    expect give_notice(ami, :caught_nothing) fails e and e.message.contains("week is over")
    expect ami.send(Server.notices.take_back(today)) fails e and e.message.contains("week is over")
    expect stored_rows("notices").size == 1
  })
}

test "someone with no boat can't give a notice, but can change or take back their own"
    with scenarios {
  play(() => {
    fatou = secretary()
    ami = skipper(fatou, "ami")
    give_notice(ami, :stayed_ashore)
    boat = copy fatou.send(Server.fleet.list())[0]
    fatou.send(Server.fleet.remove_skipper(boat.id, boat.skippers[0].id))
    give_notice(ami, :caught_nothing)
    ami.send(Server.notices.take_back(today))
    for member in [ami, invited("badou").0] {
      expect give_notice(member, :stayed_ashore) fails e and e.kind is :forbidden
    }
  })
}
