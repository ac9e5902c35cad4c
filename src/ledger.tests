import test_tabs { css }
import server/scenarios
import ./cooperative {
  busy_day, close, day_before, end_of_week, move_clock_to, report, today, yesterday,
}
import ./main { play }

test "the ledger adds up each month's closed days, and can be downloaded"
    with scenarios, test_tabs {
  play(() => {
    (fatou, ami) = busy_day()
    _ = (report(ami, "C3", 8, day: yesterday), report(ami, "C3", 30, day: day_before))
    tab = fatou.open_tab("/office")
    expect tab.is_visible("No day has been closed in this month.") and tab.is_disabled("Download")

    for day in [today, yesterday, day_before] { close(fatou, day) }
    tab.reload()
    expect tab.texts(css(".stats dd")) == ["1,376 kg", "1,299 kg", "77 kg", "0 kg", "1,376 kg"]
    expect tab.texts(css(".closed-days td"))
      == ["Mon Mar 1", "4", "8", "1,299", "77", "1,376", "Not yet"]
    expect tab.is_disabled("Later month")

    tab.click("Earlier month")
    expect tab.is_visible("February 2027") and tab.is_disabled("Earlier month")
    expect tab.texts(css(".stats dd")) == ["38 kg", "0 kg", "38 kg", "0 kg", "38 kg"]
    expect tab.texts(css("tbody a")) == ["Sun Feb 28", "Sat Feb 27"]

    tab.click("Download")
    expect tab.downloads()[0].name == "landings-2027-02.csv"
    expect tab.downloads()[0].body.starts_with("\u{feff}")
    expect tab.downloads()[0].text().lines() == [
      "Day,Boats,Reports,Published (kg),Withheld (kg),Landed (kg),Late (kg)",
      "2027-02-27,1,1,0,30,30,",
      "2027-02-28,1,1,0,8,8,",
    ]
    expect ami.send(Server.ledger.of_month(none)) fails e and e.kind is :forbidden
  })
}

test "the month's late weight comes from its final days alone" with scenarios, test_tabs {
  play(() => {
    (fatou, ami) = busy_day()
    for day in [yesterday, day_before] {
      _ = report(ami, "C3", 10, day: day)
      close(fatou, day)
    }

    _ = (report(ami, "C3", 1_200, day: day_before), report(ami, "C3", 34, day: yesterday))
    move_clock_to(end_of_week() - 48h)  // Saturday's week is over, and Sunday's isn't.
    tab = fatou.open_tab("/office?month=2027-02")
    expect tab.texts(css(".stats :is(dt, dd)"))[6..] == ["Late", "1,200 kg", "In all", "1,220 kg"]
    expect tab.texts(css(".closed-days td:last-child")) == ["Not yet", "1,200"]
    tab.click("Download")
    expect tab.downloads()[0].text().lines()[1..]
      == ["2027-02-27,1,1,0,10,10,1200", "2027-02-28,1,1,0,10,10,"]
  })
}

test "a day that's closed after its week is final at once" with scenarios {
  play(() => {
    (fatou, ami) = busy_day()
    move_clock_to(end_of_week())
    close(fatou)
    expect report(ami, "A1", 5) fails e and e.message.contains("within a week")
    expect fatou.send(Server.ledger.of_month(none))?.entries.map(it => (it.landed, it.late))
      == [(1_376, some(0))]
  })
}
