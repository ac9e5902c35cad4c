import test_tabs { becomes_true, css }
import server/scenarios { TestClient, stored_rows, wait }
import ../share/merging { Kilos }
import ./cooperative {
  agree_on, busy_day, close, correct, day_before, details, four_skippers, open_day, report,
  secretary, skipper, terms, today, withdraw, yesterday,
}
import ./main { play }
import ./reports

// Three boats report from C3–D4, and one from far away. Returns Ami, and her report's id.
fn four_reports(office: TestClient) -> (TestClient, Text) {
  (ami, badou, coumba, dior) = four_skippers(office)
  id = report(ami, "C3", 120)
  _ = (report(badou, "D4", 75), report(coumba, "C4", 40), report(dior, "H8", 310))
  (ami, id)
}

test "the secretary sees each open day's boats, reports and number" with scenarios {
  play(() => {
    fatou = secretary()
    (ami, badou) = (skipper(fatou, "ami"), skipper(fatou, "badou"))
    _ = (report(ami, "C3", 100), report(ami, "D3", 20), report(badou, "H8", 3))
    _ = (report(ami, "C3", 7, day: yesterday), report(ami, "C3", 9, day: day_before))
    close(fatou, yesterday)

    expect fatou.send(Server.office.open_days()) == [
      OpenDay { day: day_before, turnout: Turnout { boats: 1, reports: 1, least_boats: 3 } },
      OpenDay { day: today, turnout: Turnout { boats: 2, reports: 3, least_boats: 3 } },
    ]
  })
}

test "nothing changes a closed day" with scenarios {
  play(() => {
    fatou = secretary()
    ami = skipper(fatou, "ami")
    id = report(ami, "C3", 100)
    seen = Seen.of(open_day(fatou))
    expect fatou.send(Server.office.close(seen)) == 100
    saved = (stored_rows("closed_days"), stored_rows("reports"))

    refusal = "The secretary has closed that day with this report, so it can't be changed."
    expect ami.send(Server.reports.send(terms(3), today, details("C3", 50))).is_late
    expect correct(ami, id, details("C3", 100), details("A1", 5)) fails e and e.message == refusal
    expect withdraw(ami, id) fails e and e.message == refusal
    expect fatou.send(Server.office.close(seen)) fails e
      and e.message == "That day has already been closed."
    agree_on(fatou, 3, 2)
    expect (stored_rows("closed_days"), stored_rows("reports")) == saved
  })
}

test "a day isn't closed on figures that are out of date, or with no reports" with scenarios {
  play(() => {
    fatou = secretary()
    ami = skipper(fatou, "ami")
    _ = report(ami, "C3", 100)
    seen = open_day(fatou)
    _ = report(ami, "C3", 50)
    expect fatou.send(Server.office.close(Seen.of(seen))) fails e
      and e.message.contains("changed since you saw it")

    empty = OpenDay { day: yesterday, turnout: Turnout { boats: 0, reports: 0, least_boats: 3 } }

    expect fatou.send(Server.office.close(Seen.of(empty))) fails e
      and e.message == "That day has no reports to publish."
  })
}

test "a closing is refused if any one of its three figures is wrong" with scenarios {
  play(() => {
    fatou = secretary()
    _ = four_reports(fatou)
    shown = open_day(fatou).turnout
    for turnout in [
      Turnout { ..shown, boats: 3 },
      Turnout { ..shown, reports: 5 },
      Turnout { ..shown, least_boats: 2 },
    ] {
      expect fatou.send(Server.office.close(Seen.of(OpenDay { day: today, turnout }))) fails e
        and e.message.contains("changed since you saw it")
    }
  })
}

test "a skipper can't close a day, see its figures or change the agreed number" with scenarios {
  play(() => {
    fatou = secretary()
    ami = skipper(fatou, "ami")
    _ = report(ami, "C3", 100)
    expect ami.send(Server.office.close(Seen.of(open_day(fatou)))) fails e and e.kind is :forbidden
    expect ami.send(Server.office.open_days()) fails e and e.kind is :forbidden
    expect agree_on(ami, 3, 2) fails e and e.kind is :forbidden
  })
}

test "raising the agreed number protects earlier reports, and lowering it doesn't expose them"
    with scenarios {
  play(() => {
    fatou = secretary()
    ami = skipper(fatou, "ami")
    _ = report(ami, "C3", 100)
    agree_on(fatou, 3, 5)
    expect open_day(fatou).turnout.least_boats == 5

    agree_on(fatou, 5, 2)
    _ = (report(ami, "C3", 100), report(ami, "C3", 100, day: yesterday))
    expect open_day(fatou).turnout.least_boats == 3
    expect open_day(fatou, yesterday).turnout.least_boats == 2
  })
}

test "a report is refused if its skipper was shown a higher number than today's" with scenarios {
  play(() => {
    fatou = secretary()
    ami = skipper(fatou, "ami")
    agree_on(fatou, 3, 2)
    expect ami.send(Server.reports.send(terms(3), today, details("C3", 100))) fails e
      and e.message.contains("has just been lowered")
  })
}

// ## Through the page

test "the secretary closes a day, and is told its weight" with scenarios, test_tabs {
  play(() => {
    (fatou, ami) = busy_day()
    _ = report(ami, "C3", 8, day: yesterday)
    tab = fatou.open_tab("/")
    tab.click("Office")
    expect tab.texts(css(".open-day :is(h3, p)")) == [
      "Sunday, February 28, 2027",
      "1 report from 1 boat",
      "An area needs 3 boats, so all of this would be withheld.",
      "Monday, March 1, 2027",
      "8 reports from 4 boats",
      "Each area will draw on at least 3 boats.",
    ]

    tab.click("Close Mon Mar 1")
    tab.click("Cancel")
    expect stored_rows("closed_days").is_empty()
    tab.click("Close Mon Mar 1")
    tab.click("Close the day")
    expect tab.is_visible("Mon Mar 1 has been closed, with 1,376 kg landed.")
    expect tab.texts(css(".open-day h3")) == ["Sunday, February 28, 2027"]
    expect not ami.open_tab("/").is_visible("Office")
  })
}

test "the office counts reports as they come in, and shows no weight" with scenarios, test_tabs {
  play(() => {
    fatou = secretary()
    (ami, badou, coumba, dior) = four_skippers(fatou)
    tab = fatou.open_tab("/office")
    catches: List<(TestClient, Text, Kilos)> = [
      (ami, "C3", 120),
      (badou, "D4", 75),
      (coumba, "C4", 40),
      (dior, "H8", 310),
    ]
    for i, (by, square, kilos) in catches {
      _ = report(by, square, kilos)
      wait(2s)
      expect tab.has_text(css(".open-day"), "from {i + 1} boat")
      expect not tab.has_text(css(".open-day"), "kg")
    }

    tab.reload()  // Otherwise she's asked again, since the figures changed as she watched.
    expect tab.is_visible("4 reports from 4 boats")
    tab.click("Close Mon Mar 1")
    tab.click("Close the day")
    expect tab.is_visible("Mon Mar 1 has been closed, with 545 kg landed.")
    expect tab.texts(css(".closed-days td"))
      == ["Mon Mar 1", "4", "4", "235", "310", "545", "Not yet"]
    expect catches[0].0.open_tab("/").texts(css(".area > *")) == ["C3–D4", "235 kg", "3 boats"]
  })
}

test "the weight is told though the ledger shows another month, and the reply is lost"
    with scenarios, test_tabs {
  play(() => {
    fatou = secretary()
    _ = report(four_reports(fatou).0, "C3", 8, day: yesterday)
    tab = fatou.open_tab("/office")
    tab.click("Earlier month")
    tab.click("Close Mon Mar 1")
    tab.set_network(:lost_reply(1))
    tab.click("Close the day")
    expect becomes_true(20s, () => tab.is_visible("Mon Mar 1 has been closed, with 545 kg landed."))
    expect tab.is_visible("February 2027")
  })
}

test "a correction doesn't stop the closing, and is counted" with scenarios, test_tabs {
  corrected = each(details("C3", 130), details("D3", 130, :grouper))
  play(() => {
    fatou = secretary()
    (ami, id) = four_reports(fatou)
    tab = fatou.open_tab("/office")
    tab.click("Close Mon Mar 1")
    correct(ami, id, details("C3", 120), corrected)
    wait(2s)
    tab.click("Close the day")
    expect tab.is_visible("Mon Mar 1 has been closed, with 555 kg landed.")
    expect tab.texts(css(".stats dd")) == ["555 kg", "245 kg", "310 kg", "0 kg", "555 kg"]
  })
}

test "the secretary is asked again if a report comes in as they close" with scenarios, test_tabs {
  play(() => {
    fatou = secretary()
    (ami, _) = four_reports(fatou)
    tab = fatou.open_tab("/office")
    tab.click("Close Mon Mar 1")
    _ = report(ami, "C3", 50)
    wait(2s)
    tab.click("Close the day")
    expect tab.has_text(css("body"), "has changed since") and stored_rows("closed_days").is_empty()
    expect tab.is_visible("5 reports from 4 boats")

    tab.click("Close Mon Mar 1")
    tab.click("Close the day")
    expect tab.is_visible("No reports are waiting.")
  })
}

test "the secretary records a new agreed number, and skippers see it" with scenarios, test_tabs {
  play(() => {
    fatou = secretary()
    (tab, ami) = (fatou.open_tab("/office"), skipper(fatou, "ami"))
    tab.type("Fewest boats in an area", "1")
    tab.click("Save")
    expect tab.count(css(".field-error")) == 1
    tab.type("Fewest boats in an area", "4")
    tab.click("Save")
    expect tab.is_visible("The agreed number is now 4.")
    expect ami.open_tab("/report").has_text(css(".promise"), "at least 4 boats")
  })
}
