import calls { Seen }
import test_tabs { css }
import server/scenarios { TestClient, anonymous, move_clock, wait }
import ./cooperative {
  boat_of, end_of_week, five_skippers, give_notice, invited, move_clock_to, move_to_new_boat,
  remove_from_fleet, report, second_skipper, secretary, set_disabled, signed_in, skipper,
  take_off_boat, today, withdraw, yesterday,
}
import ./fleet
import ./main { play }
import ./news
import ./notices
import ./office { OpenDay }
import ./state { Turnout }

// Each roll call's day of the month and its boats, as in "1: p q".
fn called(office: TestClient) -> List<Text> {
  office.send(Server.roll_call.of_open_days())
    .map(call => "{call.day.day}: {call.missing.join(" ").replace("Boat of ", "")}")
}

test "the office names who is missing, and the question before closing counts them"
    with scenarios, test_tabs {
  play(() => {
    fatou = secretary()
    five = five_skippers(fatou)
    tab = fatou.open_tab("/office")
    expect tab.texts(css(".open-day :is(h3, p, strong)"))
      == ["Monday, March 1, 2027", "No reports yet", "5 boats haven't been heard from."]
    expect tab.texts(css(".roll-call li")) == ["p", "q", "r", "s", "t"].map(it => "Boat of {it}")

    _ = five.start_monday()
    tab.reload()
    expect tab.is_visible("3 reports from 3 boats")
      and tab.texts(css(".roll-call li")) == ["Boat of t"]
    expect called(signed_in("admin")) == ["1: t"]
    expect called(five.p) fails e and e.kind is :forbidden
    expect called(anonymous()) fails e and e.kind is :signed_out

    tab.click("Close Mon Mar 1")
    expect tab.has_text(css("dialog"), "1 boat hasn't been heard from.")
    tab.click("Close the day")
    expect tab.is_visible("Mon Mar 1 has been closed, with 235 kg landed.")
    expect tab.count(css(".open-day")) == 0
    expect five.t.open_tab("/").texts(css(".area > *")) == ["C3–D4", "235 kg", "3 boats"]
  })
}

test "notices don't count as boats, and one that comes during the closing doesn't ask again"
    with scenarios, test_tabs {
  play(() => {
    fatou = secretary()
    five = five_skippers(fatou)
    give_notice(five.r, :stayed_ashore)
    give_notice(five.s, :caught_nothing)
    expect fatou.send(Server.office.open_days()).is_empty() and called(fatou) == ["1: p q t"]
    empty = OpenDay { day: today, turnout: Turnout { boats: 0, reports: 0, least_boats: 3 } }
    expect fatou.send(Server.office.close(Seen.of(empty))) fails e
      and e.message.contains("no reports")
    shown = css(":is(.stats dd, .notices span)")
    expect five.r.open_tab("/logbook").texts(shown) == ["0 kg", "0", "Stayed ashore"]
    expect five.s.open_tab("/logbook").texts(shown) == ["0 kg", "1", "Caught nothing"]

    _ = (report(five.p, "C3", 120), report(five.q, "D4", 75))
    tab = fatou.open_tab("/office")
    expect tab.is_visible("2 reports from 2 boats")
    tab.click("Close Mon Mar 1")
    give_notice(five.t, :stayed_ashore)
    wait(3s)
    expect tab.has_text(css(".roll-call"), "Every boat has been heard from.")
    tab.click("Close the day")
    expect tab.texts(css(".closed-days td"))
      == ["Mon Mar 1", "2", "2", "0", "195", "195", "Not yet"]
    expect five.p.send(Server.news.of_day(today)).areas.is_empty()
  })
}

test "a boat has been heard from while any report or notice counts for it" with scenarios {
  is_notice_first = each(true, false)
  play(() => {
    fatou = secretary()
    five = five_skippers(fatou)
    give_notice(five.s, :stayed_ashore)
    from_s = report(five.s, "E5", 60)
    expect called(fatou) == ["1: p q r t"]
    withdraw(five.s, from_s)
    expect called(fatou) == ["1: p q r s t"]

    second = second_skipper(fatou, "pape", "p")
    from_p = report(five.p, "C3", 120)
    give_notice(second, :stayed_ashore)
    for takes_notice in [is_notice_first, not is_notice_first] {
      expect called(fatou) == ["1: q r s t"]
      if takes_notice {
        second.send(Server.notices.take_back(today))
      } else {
        withdraw(five.p, from_p)
      }
    }

    expect called(fatou) == ["1: p q r s t"]
  })
}

test "each day's roll call expects the boat that a skipper would report that day for"
    with scenarios {
  play(() => {
    fatou = secretary()
    five = five_skippers(fatou)
    _ = report(five.p, "C3", 120)
    move_clock(24h)
    old_boat = boat_of(fatou, "t")
    move_to_new_boat(fatou, "t", "Boat of u")
    expect called(fatou) == ["2: p q r s u", "1: q r s t"]
    give_notice(five.t, :stayed_ashore)
    expect called(fatou) == ["2: p q r s u", "1: q r s"]

    five.t.send(Server.notices.take_back(today))
    _ = remove_from_fleet(fatou, old_boat.id)
    expect called(fatou) == ["2: p q r s u", "1: q r s"]
  })
}

test "a disabled skipper's boat is expected, and nobody who's disabled is offered as a skipper"
    with scenarios, test_tabs {
  play(() => {
    fatou = secretary()
    _ = (skipper(fatou, "p"), invited("ami"), invited("badou"))
    for name in ["p", "badou"] { set_disabled(fatou, name, true) }
    expect fatou.open_tab("/office").texts(css(".roll-call li")) == ["Boat of p"]

    tab = fatou.open_tab("/fleet")
    tab.click("Add a skipper to Boat of p")
    expect tab.texts(css("dialog option")) == ["Choose a member", "Admin", "fatou", "ami"]

    take_off_boat(fatou, "p")
    expect fatou.open_tab("/office").is_visible("Every boat has been heard from.")
  })
}

test "boats are named in the fleet's order" with scenarios {
  play(() => {
    fatou = secretary()
    for name in ["zal", "10", "eve", "9", "ami"] { _ = skipper(fatou, name) }
    expect fatou.send(Server.roll_call.of_open_days())[0].missing
      == fatou.send(Server.fleet.list()).map(it => Text(it.name))
  })
}

test "there's no roll call for an earlier day with no reports, or once a day's week is over"
    with scenarios, test_tabs {
  play(() => {
    fatou = secretary()
    five = five_skippers(fatou)
    give_notice(five.q, :stayed_ashore, day: yesterday)
    _ = report(five.p, "C3", 120)
    expect called(fatou) == ["1: q r s t"]
    move_clock_to(end_of_week() - 1m)
    expect called(fatou) == ["7: p q r s t", "1: q r s t"]
    move_clock_to(end_of_week())
    expect called(fatou) == ["8: p q r s t"]

    tab = fatou.open_tab("/office")
    tab.click("Close Mon Mar 1")
    expect not tab.has_text(css("dialog"), "heard from")
  })
}
