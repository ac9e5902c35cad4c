// The form for reporting a catch, as a skipper uses it.
import calls { Edit }
import random
import test_tabs { BrowserTab, becomes_true, css }
import time { Date }
import server/scenarios { move_clock, stored_rows, wait }
import ./cooperative {
  agree_on, close, day_before, fill_in, invited, move_to_new_boat, own_weights, report, secretary,
  set_disabled, sign_in_by_form, signed_in, skipper, today, yesterday,
}
import ./main { play }
import ./office
import ./reports

test "a skipper reports for today and for yesterday" with scenarios, test_tabs {
  play(() => {
    ami = skipper(secretary(), "ami")
    tab = ami.open_tab("/report")
    expect tab.has_text(css("main"), "at least 3 boats")
    fill_in(tab, "Thiof", "1250", "C5")
    tab.click("Send report")
    expect tab.texts(css(".sent :is(div, strong)")) == ["Thiof in C5", "1,250 kg"]
    expect tab.value("How many kilograms?") == "" and not tab.is_checked("C5")

    tab.type("Day of the catch", "{yesterday}")
    fill_in(tab, "Yaboy", "40", "H1")
    tab.click("Send report")
    expect tab.texts(css(".sent :is(div, strong)")) == ["Yaboy in H1", "40 kg"]
    expect own_weights(ami) == [(today, 1250), (yesterday, 40)]
  })
}

test "a report needs a species, a whole weight and a square" with scenarios, test_tabs {
  play(() => {
    tab = skipper(secretary(), "ami").open_tab("/report")
    tab.type("How many kilograms?", "0")
    tab.click("Send report")
    expect tab.is_visible("Enter whole kilograms, from 1 to 30,000.")
    expect tab.count(css(".field-error")) == 3 and stored_rows("reports").is_empty()
  })
}

test "a report whose reply is lost is saved once" with scenarios, test_tabs {
  play(() => {
    tab = skipper(secretary(), "ami").open_tab("/report")
    fill_in(tab, "Thiof", "30", "C5")
    tab.set_network(:lost_reply(1))
    tab.click("Send report")
    wait(20s)
    expect tab.texts(css(".sent :is(div, strong)")) == ["Thiof in C5", "30 kg"]
  })
}

test "a skipper is told if the day closes while they fill in the form" with scenarios, test_tabs {
  play(() => {
    fatou = secretary()
    tab = skipper(fatou, "ami").open_tab("/report")
    _ = report(skipper(fatou, "badou"), "A1", 5)
    fill_in(tab, "Thiof", "80", "D4")
    tab.set_network(:late_request(1s))
    tab.click("Send report")
    close(fatou)
    tab.set_network(:ok)
    wait(3s)
    expect tab.is_visible(
      "Monday, March 1, 2027 had been closed, so your catch was taken as late. It won't be in the news."
    )
    expect tab.texts(css(".sent li > *")) == ["Thiof in D4", "Late", "80 kg", "Edit"]
    expect stored_rows("reports").size == 1 and stored_rows("late_catches").size == 1
  })
}

test "the form says beforehand that a closed day's catch won't be in the news"
    with scenarios, test_tabs {
  play(() => {
    fatou = secretary()
    ami = skipper(fatou, "ami")
    _ = report(ami, "A1", 5)
    close(fatou)
    tab = ami.open_tab("/report")
    expect tab.texts(css(".alert"))
      == ["That day has been closed, so this will be a late catch. It won't be in the news."]
    expect tab.has_text(css(".promise"), "late total") and not tab.is_visible("Edit")
    tab.type("Day of the catch", "{yesterday}")
    expect tab.count(css(".alert")) == 0 and tab.has_text(css(".promise"), "at least 3 boats")
  })
}

test "a report isn't sent under a weaker promise than its form showed" with scenarios, test_tabs {
  play(() => {
    fatou = secretary()
    tab = skipper(fatou, "ami").open_tab("/report")
    fill_in(tab, "Thiof", "30", "C5")
    tab.set_network(:late_request(5s))
    tab.click("Send report")
    agree_on(fatou, 3, 2)
    tab.set_network(:ok)
    wait(20s)
    expect tab.has_text(css(".form-error"), "has just been lowered")
      and stored_rows("reports").is_empty()
    expect tab.has_text(css(".promise"), "at least 2 boats")
  })
}

test "a form that's left open overnight reports for the new day" with scenarios, test_tabs {
  play(() => {
    fatou = secretary()
    tab = skipper(fatou, "ami").open_tab("/report")
    move_clock(20h)
    wait(5s)
    fill_in(tab, "Thiof", "30", "C5")
    tab.click("Send report")
    expect fatou.send(Server.office.open_days()).map(it => "{it.day}") == ["2027-03-02"]
  })
}

test "a day that was chosen yesterday isn't used for today's catch" with scenarios, test_tabs {
  play(() => {
    fatou = secretary()
    tab = skipper(fatou, "ami").open_tab("/report")
    tab.type("Day of the catch", "{yesterday}")
    tab.type("Day of the catch", "{today}")
    move_clock(24h)
    wait(5s)
    fill_in(tab, "Thiof", "30", "C5")
    tab.click("Send report")
    expect fatou.send(Server.office.open_days()).map(it => "{it.day}") == ["2027-03-02"]
  })
}

test "a catch that couldn't be sent on Monday doesn't become Tuesday's" with scenarios, test_tabs {
  play(() => {
    tab = skipper(secretary(), "ami").open_tab("/report")
    tab.set_network(:offline)
    fill_in(tab, "Thiof", "30", "C5")
    tab.click("Send report")
    wait(1m)
    move_clock(24h)
    tab.set_network(:ok)
    wait(1m)
    tab.click("Send report")
    expect stored_rows("reports").is_empty() and tab.value("How many kilograms?") == "30"
  })
}

test "Tuesday's catch doesn't become Monday's on a phone that has had no signal"
    with scenarios, test_tabs {
  play(() => {
    tab = skipper(secretary(), "ami").open_tab("/report")
    tab.set_network(:offline)
    move_clock(24h)
    wait(1m)
    fill_in(tab, "Thiof", "30", "C5")
    tab.click("Send report")
    wait(5s)
    tab.set_network(:ok)
    wait(1m)
    expect stored_rows("reports").is_empty() and tab.value("How many kilograms?") == "30"
  })
}

test "a half-filled report keeps its day when its skipper looks at another screen"
    with scenarios, test_tabs {
  play(() => {
    ami = skipper(secretary(), "ami")
    tab = ami.open_tab("/report")
    tab.type("Day of the catch", "{yesterday}")
    fill_in(tab, "Thiof", "30", "C5")
    tab.click("Fleet")
    tab.back()
    tab.click("Send report")
    expect own_weights(ami) == [(yesterday, 30)]
  })
}

test "Monday's half-filled report isn't put back as Tuesday's" with scenarios, test_tabs {
  play(() => {
    tab = skipper(secretary(), "ami").open_tab("/report")
    fill_in(tab, "Thiof", "30", "C5")
    tab.click("Fleet")
    move_clock(24h)
    wait(10s)
    if each(true, false) { tab.back() } else { tab.click("Report") }
    wait(5s)
    expect tab.value("How many kilograms?") == ""
      and tab.has_text(css("body"), "You had typed: “30”")
  })
}

type Midnight = not_yet | before_filling_in | before_sending

fn pass_midnight(edit date: Date) {
  move_clock(24h)
  wait(1m)
  date = date.plus_days(1) else panic("it's 2027")
}

// The catch is that of the day on which it's filled in, unless the skipper picks the day before.
test "wherever midnight falls, a catch is saved for its own day, or its skipper is asked which"
    with scenarios, test_tabs {
  set_time_limit(3m)
  midnight = each(Midnight.not_yet, Midnight.before_filling_in, Midnight.before_sending)
  (has_signal, has_browsed_days, is_for_day_before) =
    (each(true, false), each(true, false), each(true, false))
  play(() => {
    ami = skipper(secretary(), "ami")
    tab = ami.open_tab("/report")
    var date = today
    if has_browsed_days {
      for day in [yesterday, today] { tab.type("Day of the catch", "{day}") }
    }

    if not has_signal { tab.set_network(:offline) }
    if midnight is :before_filling_in { pass_midnight(edit date) }
    caught_on = date.plus_days(if is_for_day_before { -1 } else { 0 }) else panic("it's 2027")
    if is_for_day_before { tab.type("Day of the catch", "{caught_on}") }
    fill_in(tab, "Thiof", "30", "C5")
    if midnight is :before_sending { pass_midnight(edit date) }
    tab.click("Send report")
    wait(5s)
    tab.set_network(:ok)
    wait(1m)

    is_in_doubt = midnight is :before_sending or (midnight is :before_filling_in and not has_signal)
    if is_in_doubt and stored_rows("reports").is_empty() {
      expect tab.has_text(css("main"), "The date has changed")
      tab.type("Day of the catch", "{caught_on}")
      tab.click("Send report")
    }

    expect own_weights(ami) == [(caught_on, 30)]
  })
}

test "the evening's catch isn't saved for the day that the morning's was sent for"
    with scenarios, test_tabs {
  play(() => {
    ami = skipper(secretary(), "ami")
    tab = ami.open_tab("/report")
    tab.type("Day of the catch", "{yesterday}")
    fill_in(tab, "Thiof", "30", "C5")
    tab.click("Send report")
    expect tab.is_visible("Your report for Sunday, February 28, 2027 has been sent.")
    expect tab.is_visible("Your reports for Sun Feb 28")
    expect tab.texts(css(".sent :is(div, strong)")) == ["Thiof in C5", "30 kg"]

    move_clock(9h)
    wait(1m)
    tab.click("Report")
    fill_in(tab, "Yaboy", "400", "C3")
    tab.click("Send report")
    expect own_weights(ami) == [(yesterday, 30)]
    expect tab.texts(css(".alert")) == ["Choose the day of this catch."]
    expect tab.is_checked("Yaboy") and tab.is_checked("C3")
    expect tab.value("How many kilograms?") == "400"

    tab.type("Day of the catch", "{today}")
    tab.click("Send report")
    expect own_weights(ami) == [(today, 400), (yesterday, 30)]
  })
}

test "the form lists the day just sent for, until another is chosen or the page is reloaded"
    with scenarios, test_tabs {
  play(() => {
    tab = skipper(secretary(), "p").open_tab("/report")
    (alerts, listed) = (css(".alert"), css("section h2, .sent :is(div, strong)"))
    tab.type("Day of the catch", "{yesterday}")
    fill_in(tab, "Thiof", "30", "C5")
    tab.click("Send report")
    expect tab.texts(alerts) == ["Choose the day of this catch."]
    expect tab.texts(listed) == ["Your reports for Sun Feb 28", "Thiof in C5", "30 kg"]

    tab.type("Day of the catch", "{day_before}")
    expect tab.count(alerts) == 0 and tab.count(listed) == 0
    fill_in(tab, "Yaboy", "40", "C3")
    tab.click("Send report")
    expect tab.texts(alerts) == ["Choose the day of this catch."]
    expect tab.texts(listed) == ["Your reports for Sat Feb 27", "Yaboy in C3", "40 kg"]

    tab.reload()
    expect tab.value("Day of the catch") == "{today}"
    expect tab.count(alerts) == 0 and tab.count(listed) == 0
  })
}

test "the form stays on today, but not on a late catch's earlier day" with scenarios, test_tabs {
  play(() => {
    fatou = secretary()
    _ = report(skipper(fatou, "badou"), "A1", 5, day: yesterday)
    close(fatou, yesterday)
    ami = skipper(fatou, "ami")
    tab = ami.open_tab("/report")
    for kilos in ["30", "40"] {
      fill_in(tab, "Thiof", kilos, "C5")
      tab.click("Send report")
      expect tab.is_visible("Your report for Monday, March 1, 2027 has been sent.")
      wait(1m)
    }

    expect own_weights(ami) == [(today, 30), (today, 40)]
    tab.type("Day of the catch", "{yesterday}")
    fill_in(tab, "Thiof", "50", "C5")
    tab.click("Send report")
    expect tab.is_visible(
      "Sunday, February 28, 2027 had been closed, so your catch was taken as late. It won't be in the news."
    )
    expect tab.value("Day of the catch") == ""
    expect tab.texts(css(".sent li > *")) == ["Thiof in C5", "Late", "50 kg", "Edit"]
  })
}

// A form that's waiting for its reply is still filled in.
test "after a catch for an earlier day, midnight does what it does to any form"
    with scenarios, test_tabs {
  (is_filled_in, is_reply_lost) = each((false, false), (true, false), (false, true))
  play(() => {
    ami = skipper(secretary(), "ami")
    tab = ami.open_tab("/report")
    tab.type("Day of the catch", "{yesterday}")
    fill_in(tab, "Thiof", "30", "C5")
    if is_reply_lost { tab.set_network(:lost_reply(1)) }
    tab.click("Send report")
    if is_filled_in { fill_in(tab, "Yaboy", "400", "C3") }
    move_clock(15h)
    wait(1m)

    expect own_weights(ami) == [(yesterday, 30)] and tab.count(css(".sent")) == 0
    if is_filled_in or is_reply_lost {
      expect tab.value("Day of the catch") == ""
      expect tab.texts(css(".alert")) == ["The date has changed. Choose the day of this catch."]
    } else {
      expect tab.value("Day of the catch") == "2027-03-02" and tab.count(css(".alert")) == 0
    }
  })
}

test "a second catch that's half filled in is still there after Back" with scenarios, test_tabs {
  first_day = each(today, yesterday)
  play(() => {
    ami = skipper(secretary(), "ami")
    tab = ami.open_tab("/report")
    tab.type("Day of the catch", "{first_day}")
    fill_in(tab, "Thiof", "30", "C5")
    tab.click("Send report")
    tab.type("Day of the catch", "{today}")
    fill_in(tab, "Yaboy", "400", "C3")
    tab.click("Fleet")
    tab.back()
    tab.click("Send report")
    expect own_weights(ami).has((today, 400))
  })
}

test "a filled-in form is hidden when its session ends, and is there after signing in"
    with scenarios, test_tabs {
  play(() => {
    fatou = secretary()
    tab = skipper(fatou, "p").open_tab("/report")
    fill_in(tab, "Thiof", "30", "C5")
    set_disabled(fatou, "p", true)
    expect becomes_true(1m, () => tab.is_visible("Your session has ended."))
    expect not tab.is_visible("Send report") and not tab.is_visible("C5")

    set_disabled(fatou, "p", false)
    sign_in_by_form(tab, "p", "a-password")
    expect tab.is_checked("Thiof") and tab.is_checked("C5")
    expect tab.value("How many kilograms?") == "30"
    tab.click("Send report")
    expect own_weights(signed_in("p")) == [(today, 30)]
  })
}

// Each of these keeps the form, or has the page put back what was in it.
fn wander(tab: BrowserTab, edit rng: random.Rng) {
  match rng.below(5) {
    0 => tab.click("Report")
    1 => tab.reload()
    2 => for link in ["Français", "English"] { tab.click(link) }
    else => {
      tab.click("Fleet")
      if rng.below(2) == 0 { tab.back() } else { tab.click("Report") }
    }
  }

  wait(5s)
}

// Yesterday is closed, so its catches are late. Each catch has a weight of its own.
test "a catch is saved for today, or for the day that was chosen for that very catch"
    with scenarios, test_tabs {
  set_time_limit(3m)
  seed = u64(each(0..24))  // Each run takes seconds.
  play(() => {
    fatou = secretary()
    _ = report(skipper(fatou, "badou"), "A1", 5, day: yesterday)
    close(fatou, yesterday)
    ami = skipper(fatou, "ami")
    tab = ami.open_tab("/report")
    var rng = random.new(seed), date = today
    for kilos in 1..=8 {
      if kilos == 6 { pass_midnight(edit date) }
      if rng.below(2) == 0 { wander(tab, edit rng) }
      chosen = if rng.below(2) == 0 { date.plus_days(-rng.below(3)) } else { none }
      if chosen is some(day) { tab.type("Day of the catch", "{day}") }
      fill_in(tab, "Thiof", "{kilos}", "C5")
      is_asked = tab.value("Day of the catch") == ""

      is_reply_lost = rng.below(3) == 0 and not is_asked
      if is_reply_lost { tab.set_network(:lost_reply(1)) }
      tab.click("Send report")
      if is_reply_lost and rng.below(2) == 0 { wander(tab, edit rng) }
      wait(20s)
      tab.set_network(:ok)

      saved_for = ami.send(Server.reports.setup()).days
        .filter(it => (it.reports + it.late_catches).any(sent => sent.details.kilos == kilos))
        .map(it => it.day)
      if is_asked {
        expect chosen is none and saved_for.is_empty()
        tab.type("Day of the catch", "{date}")
        tab.click("Send report")
      } else {
        expect saved_for == [chosen else date]
      }
    }
  })
}

test "a skipper who has changed boats is told which days count for the old one"
    with scenarios, test_tabs {
  play(() => {
    fatou = secretary()
    ami = skipper(fatou, "ami")
    move_clock(24h)
    move_to_new_boat(fatou, "ami", "Ndar")

    tab = ami.open_tab("/report")
    expect tab.has_text(css("main"), "For Ndar.") and tab.count(css(".alert")) == 0
    tab.type("Day of the catch", "2027-03-01")
    expect tab.has_text(css(".alert"), "You were on another boat that day")
  })
}

test "a member with no boat is told whom to ask" with scenarios, test_tabs {
  play(() => {
    tab = invited("ami").0.open_tab("/report")
    expect tab.has_text(css(".empty"), "Ask the secretary") and not tab.is_visible("Send report")
  })
}
