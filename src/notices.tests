import test_tabs { css }
import server/scenarios { TestClient, move_clock, stored_rows, wait }
import ./cooperative {
  close, end_of_week, fill_in, give_notice, invited, move_clock_to, open_day, report, secretary,
  skipper, take_off_boat, today, withdraw, yesterday,
}
import ./ledger
import ./logbook
import ./main { play }
import ./months { Months }
import ./reports

fn own_notices(by: TestClient) -> List<(Date, Kind)> {
  by.send(Server.reports.setup()).days.filter_map(it => (it.day, try it.notice))
}

test "a skipper has one notice a day, which they can change or take back, even once it's closed"
    with scenarios {
  is_closed = each(true, false)
  play(() => {
    fatou = secretary()
    (ami, badou) = (skipper(fatou, "ami"), skipper(fatou, "badou"))
    _ = report(badou, "C3", 10)
    if is_closed { close(fatou) }
    give_notice(ami, :stayed_ashore, day: yesterday)
    give_notice(ami, :stayed_ashore)
    give_notice(ami, :caught_nothing)
    badou.send(Server.notices.take_back(today))
    expect own_notices(ami) == [(today, :caught_nothing), (yesterday, :stayed_ashore)]
    ami.send(Server.notices.take_back(today))
    expect own_notices(ami) == [(yesterday, :stayed_ashore)] and own_notices(badou).is_empty()
  })
}

test "a report or a late catch removes that day's notice, and a new one is refused" with scenarios {
  is_late = each(true, false)
  play(() => {
    fatou = secretary()
    ami = skipper(fatou, "ami")
    _ = report(skipper(fatou, "badou"), "C3", 10)
    for day in [today, yesterday] { give_notice(ami, :caught_nothing, day: day) }
    expect (open_day(fatou).turnout.reports, open_day(fatou).turnout.boats) == (1, 1)
    if is_late { close(fatou) }

    id = report(ami, "E5", 60)
    expect give_notice(ami, :stayed_ashore) fails e and e.message.contains("reported a catch")
    withdraw(ami, id)
    expect own_notices(ami) == [(yesterday, :caught_nothing)]
    expect give_notice(ami, :stayed_ashore) succeeds
  })
}

test "a notice can only be given, changed or taken back from its day until its week is over"
    with scenarios {
  play(() => {
    ami = skipper(secretary(), "ami")
    expect give_notice(ami, :stayed_ashore, day: Date { ..today, day: 2 }) fails e
      and e.message == "That day hasn't come yet."
    move_clock_to(end_of_week() - 1m)
    expect ami.send(Server.notices.give(today, today, :stayed_ashore)) fails e
      and e.message.contains("wrong date")
    give_notice(ami, :stayed_ashore)

    move_clock_to(end_of_week())
    expect give_notice(ami, :caught_nothing) fails e and e.message.contains("week is over")
    expect ami.send(Server.notices.take_back(today)) fails e and e.message.contains("week is over")
    expect stored_rows("notices").size == 1
  })
}

test "someone with no boat can't give a notice, but can change or take back their own"
    with scenarios {
  play(() => {
    fatou = secretary()
    ami = skipper(fatou, "ami")
    give_notice(ami, :stayed_ashore)
    take_off_boat(fatou, "ami")
    give_notice(ami, :caught_nothing)
    ami.send(Server.notices.take_back(today))
    for member in [ami, invited("badou").0] {
      expect give_notice(member, :stayed_ashore) fails e and e.kind is :forbidden
    }
  })
}

test "a month that has only notices is in their skipper's logbook alone" with scenarios {
  play(() => {
    fatou = secretary()
    (ami, badou) = (skipper(fatou, "ami"), skipper(fatou, "badou"))
    (february, march) = (yesterday.year_month(), today.year_month())
    give_notice(ami, :stayed_ashore, day: yesterday)
    give_notice(badou, :stayed_ashore)
    expect ami.send(Server.logbook.of_month(none))?.months
      == Months { shown: february, earlier: none, later: none }
    expect badou.send(Server.logbook.of_month(none))?.months
      == Months { shown: march, earlier: none, later: none }
    expect fatou.send(Server.ledger.of_month(none)) is none

    _ = report(badou, "C3", 10, day: yesterday)
    expect badou.send(Server.logbook.of_month(none))?.months
      == Months { shown: march, earlier: february, later: none }
    expect badou.send(Server.logbook.of_month(february))?.months.later == march
    expect ami.send(Server.logbook.of_month(february))?.months.later is none
  })
}

// ## Through the page

test "a skipper gives notice, changes it from the logbook, and takes it back"
    with scenarios, test_tabs {
  play(() => {
    ami = skipper(secretary(), "ami")
    tab = ami.open_tab("/report")
    tab.click("Nothing to report?")
    expect tab.count(css(".notices li")) == 7
    tab.click("Stayed ashore, Mon Mar 1")
    expect tab.texts(css("[aria-pressed=true]")) == ["Stayed ashore"]
    tab.click("Logbook")
    expect tab.texts(css(".notices li > *")) == ["Mon Mar 1", "Stayed ashore", "Edit"]
    expect tab.texts(css(".stats dd")) == ["0 kg", "0"]

    tab.click("Edit the notice for Mon Mar 1")
    tab.click("Caught nothing, Mon Mar 1")
    tab.click("Logbook")
    expect tab.texts(css(".notices li > *")) == ["Mon Mar 1", "Caught nothing", "Edit"]
    expect tab.texts(css(".stats dd")) == ["0 kg", "1"]

    tab.click("Edit the notice for Mon Mar 1")
    tab.click("Take back, Mon Mar 1")
    expect tab.count(css("[aria-pressed=true]")) == 0 and stored_rows("notices").is_empty()
  })
}

test "someone who has left their boat is offered just the days that they gave notice for"
    with scenarios, test_tabs {
  play(() => {
    fatou = secretary()
    p = skipper(fatou, "p")
    give_notice(p, :stayed_ashore, day: yesterday)
    take_off_boat(fatou, "p")
    tab = p.open_tab("/report/nothing")
    expect tab.texts(css(".notices strong")) == ["Sun Feb 28"]
    tab.click("Take back, Sun Feb 28")
    expect tab.is_visible("Only skippers give notice. Ask the secretary to put you on a boat.")
  })
}

test "the form warns that a report removes a notice, and none is offered afterward"
    with scenarios, test_tabs {
  play(() => {
    ami = skipper(secretary(), "ami")
    give_notice(ami, :stayed_ashore)
    tab = ami.open_tab("/report")
    expect tab.texts(css(".alert"))
      == ["Sending this removes your notice for that day, “Stayed ashore”."]
    fill_in(tab, "Thiof", "60", "E5")
    tab.click("Send report")
    tab.click("Nothing to report?")
    expect tab.texts(css(".notices li:first-child > *"))
      == ["Today, Mon Mar 1", "You've reported a catch."]
  })
}

test "Tuesday's notice doesn't become Monday's on a phone that has had no signal"
    with scenarios, test_tabs {
  play(() => {
    tab = skipper(secretary(), "ami").open_tab("/report/nothing")
    tab.set_network(:offline)
    move_clock(24h)
    wait(1m)
    tab.click("Stayed ashore, Mon Mar 1")
    wait(5s)
    tab.set_network(:ok)
    wait(1m)
    expect tab.has_text(css("body"), "had the wrong date") and stored_rows("notices").is_empty()
  })
}
