// A report for a closed day is taken as a late catch, until that day is final.
import calls { Edit }
import test_tabs { css }
import server/scenarios { TestClient, kill, start, stored_rows }
import ./cooperative {
  Five, agree_on, close, correct, details, end_of_week, fill_in, five_skippers, give_notice,
  move_clock_to, put_on_new_boat, report, secretary, skipper, take_off_boat, terms, today, withdraw,
}
import ./ledger
import ./main { play }
import ./news
import ./reports

// Closes Monday with 235 kg, and then T sends 500 kg and S 60. Returns P's and T's ids.
fn send_two_late_catches(fatou: TestClient, five: Five) -> (Text, Text) {
  from_p = five.start_monday()
  close(fatou)
  published = five.t.send(Server.news.of_day(today))
  from_t = five.t.send(Server.reports.send(terms(3), today, details("C3", 500)))
  expect from_t.is_late
    and five.s.send(Server.reports.send(terms(3), today, details("H8", 60))).is_late
  expect five.t.send(Server.news.of_day(today)) == published and published.own_squares.is_empty()
  (from_p, from_t.id)
}

test "a late catch is in its logbook, and in neither the news nor the ledger yet"
    with scenarios, test_tabs {
  play(() => {
    fatou = secretary()
    five = five_skippers(fatou)
    (from_p, _) = send_two_late_catches(fatou, five)
    expect stored_rows("notices").is_empty()
    expect correct(five.p, from_p, details("C3", 120), details("C3", 130)) fails e
      and e.message.contains("has closed that day")

    tab = five.t.open_tab("/")
    expect tab.texts(css(".area > *")) == ["C3–D4", "235 kg", "3 boats"]
      and not tab.is_visible("Show my squares")
    tab.click("Logbook")
    expect tab.texts(css("tbody td")) == ["Mon Mar 1", "Yaboy", "C3", "500 kg", "Late Edit"]

    office_tab = fatou.open_tab("/office")
    expect office_tab.texts(css(".closed-days td"))
      == ["Mon Mar 1", "3", "3", "235", "0", "235", "Not yet"]
    expect office_tab.texts(css(".stats dd")) == ["235 kg", "235 kg", "0 kg", "0 kg", "235 kg"]
  })
}

test "a late catch can be corrected until Sunday ends, and then it's in the ledger for good"
    with scenarios, test_tabs {
  play(() => {
    fatou = secretary()
    five = five_skippers(fatou)
    (_, id) = send_two_late_catches(fatou, five)
    move_clock_to(end_of_week() - 1m)
    correct(five.t, id, details("C3", 500), details("C3", 450))

    move_clock_to(end_of_week())
    expect report(five.t, "C3", 5) fails e and e.message.contains("within a week")
    expect correct(five.t, id, details("C3", 450), details("C3", 5)) fails e
      and e.message.contains("week is over")
    expect withdraw(five.t, id) fails e and e.message.contains("week is over")
    expect give_notice(skipper(fatou, "u"), :stayed_ashore) fails e
      and e.message.contains("week is over")

    if each(true, false) {
      kill()
      start([])
    }

    tab = fatou.open_tab("/office")
    expect tab.texts(css(".closed-days td")) == ["Mon Mar 1", "3", "3", "235", "0", "235", "510"]
    expect tab.texts(css(".stats dd")) == ["235 kg", "235 kg", "0 kg", "510 kg", "745 kg"]
    tab.click("Download")
    expect tab.downloads()[0].text().lines()[1..] == ["2027-03-01,3,3,235,0,235,510"]
  })
}

test "of a closed day's catches only a late one can be edited, and once withdrawn it doesn't count"
    with scenarios, test_tabs {
  play(() => {
    fatou = secretary()
    p = skipper(fatou, "p")
    _ = report(p, "C3", 10)
    close(fatou)
    tab = p.open_tab("/report")
    fill_in(tab, "Thiof", "50", "C3")
    tab.click("Send report")
    expect tab.texts(css("option"))[0] == "Today, Mon Mar 1 (closed)"
    expect tab.texts(css(".sent li > *"))
      == ["Yaboy in C3", "10 kg", "Thiof in C3", "Late", "50 kg", "Edit"]

    tab.click("Edit")
    tab.click("Withdraw")
    tab.click("Withdraw report")
    expect tab.texts(css("tbody td")) == ["Mon Mar 1", "Yaboy", "C3", "10 kg", "Withheld"]
    move_clock_to(end_of_week())
    expect fatou.send(Server.ledger.of_month(none))?.entries.map(it => (it.landed, it.late))
      == [(10, some(0))]
  })
}

test "the 12 a day and the three parts count reports and late catches together" with scenarios {
  play(() => {
    fatou = secretary()
    ami = skipper(fatou, "ami")
    for at in ["A1", "C1", "E1"] { _ = report(ami, at, 10) }
    close(fatou)

    expect report(ami, "G1", 10) fails e and e.message.contains("at most 3 parts")
    ids = List.filled_by(9, _ => report(ami, "B2", 10))
    expect report(ami, "B2", 10) fails e
      and e.message == "You've sent all 12 reports for that day, counting late catches."

    expect correct(ami, ids[0], details("B2", 10), details("G1", 10)) fails e
      and e.message.contains("at most 3 parts")
    withdraw(ami, ids[0])
    expect report(ami, "B2", 10) succeeds
    expect stored_rows("reports").size == 3 and stored_rows("late_catches").size == 9
  })
}

test "a late catch is taken though the agreed number has just been lowered" with scenarios {
  play(() => {
    fatou = secretary()
    ami = skipper(fatou, "ami")
    _ = report(ami, "C3", 10)
    close(fatou)
    agree_on(fatou, 3, 2)
    expect ami.send(Server.reports.send(terms(3), today, details("C3", 20))).is_late
  })
}

test "a late catch doesn't make its skipper count for a second boat" with scenarios {
  play(() => {
    fatou = secretary()
    ami = skipper(fatou, "ami")
    _ = report(ami, "C3", 10)
    close(fatou)
    take_off_boat(fatou, "ami")
    expect report(ami, "C3", 20) fails e and e.kind is :forbidden
    put_on_new_boat(fatou, "ami", "Ndar")
    expect report(ami, "C3", 20) fails e
      and e.message == "You've reported that day for another boat, and can count for only one."
  })
}
