import test_tabs { css }
import server/scenarios
import ./cooperative { close, day_before, report, today, yesterday }
import ./main { play }
import ./news { busy_day }

test "the ledger adds up each month's closed days, and can be downloaded"
    with scenarios, test_tabs {
  play(() => {
    (fatou, ami) = busy_day()
    _ = (report(ami, "C3", 8, day: yesterday), report(ami, "C3", 30, day: day_before))
    tab = fatou.open_tab("/office")
    expect tab.is_visible("No day has been closed in this month.") and tab.is_disabled("Download")

    for day in [today, yesterday, day_before] { close(fatou, day) }
    tab.reload()
    expect tab.texts(css(".stats dd")) == ["1,376 kg", "1,299 kg", "77 kg"]
    expect tab.texts(css("tbody td")) == ["Mon Mar 1", "4", "8", "1,299", "77", "1,376"]
    expect tab.is_disabled("Later month")

    tab.click("Earlier month")
    expect tab.is_visible("February 2027") and tab.is_disabled("Earlier month")
    expect tab.texts(css(".stats dd")) == ["38 kg", "0 kg", "38 kg"]
    expect tab.texts(css("tbody a")) == ["Sun Feb 28", "Sat Feb 27"]

    tab.click("Download")
    expect tab.downloads()[0].name == "landings-2027-02.csv"
    expect tab.downloads()[0].body.starts_with("\u{feff}")
    expect tab.downloads()[0].text().lines() == [
      "Day,Boats,Reports,Published (kg),Withheld (kg),Landed (kg)",
      "2027-02-27,1,1,0,30,30",
      "2027-02-28,1,1,0,8,8",
    ]
    expect ami.send(Server.ledger.of_month(none)) fails e and e.kind is :forbidden
  })
}
