import test_tabs { css, role }
import server/scenarios { stored_rows, wait }
import ./cooperative {
  busy_day, close, end_of_week, fill_in, move_clock_to, report, secretary, skipper, today,
  yesterday,
}
import ./main { play }

test "a logbook has its skipper's reports, and what became of each" with scenarios, test_tabs {
  play(() => {
    (fatou, ami) = busy_day()
    _ = (
      report(ami, "A1", 4),
      report(ami, "A8", 1_200, :other),
      report(ami, "C3", 8, day: yesterday),
    )
    close(fatou)

    tab = ami.open_tab("/logbook")
    expect tab.texts(css(".stats dd")) == ["1,823 kg", "1"]
    expect tab.texts(css("tbody td")).chunks(5).map(cells => cells.join(" | ")) == [
      "Mon Mar 1 | Other | A8 | 1,200 kg | Withheld",
      "Mon Mar 1 | Yaboy | A1 | 4 kg | A1–B2",
      "Mon Mar 1 | Cobo | G5 | 500 kg | G5–H8",
      "Mon Mar 1 | Thiof | B1 | 19 kg | A1–B2",
      "Mon Mar 1 | Yaboy | A1 | 100 kg | A1–B2",
    ]
    expect tab.texts(css(".ground")) == ["104", "19", "500", "1,200"]
    expect tab.is_visible(role(:img, "A1: 104 kg"))

    tab.click("Earlier month")
    expect tab.texts(css("tbody td")) == ["Sun Feb 28", "Yaboy", "C3", "8 kg", "Not yet Edit"]
    expect fatou.open_tab("/logbook").is_visible("You have no reports in this month.")
  })
}

test "the grid shortens a weight of 10,000 kg or more, and the rest of the logbook doesn't"
    with scenarios, test_tabs {
  play(() => {
    p = skipper(secretary(), "p")
    _ = (report(p, "A1", 9_999), report(p, "C1", 12_000))
    tab = p.open_tab("/logbook")
    expect tab.texts(css(".ground")) == ["9,999", "12K"]
    expect tab.texts(css("tbody td:nth-child(4)")) == ["12,000 kg", "9,999 kg"]
    expect tab.texts(css(".stats :is(dt, dd)"))[..2] == ["Landed", "21,999 kg"]
  })
}

test "a skipper corrects a report, and then withdraws it" with scenarios, test_tabs {
  play(() => {
    ami = skipper(secretary(), "ami")
    _ = report(ami, "C3", 120)
    tab = ami.open_tab("/logbook")
    tab.click("Edit Yaboy in C3")
    expect tab.is_checked("Yaboy") and tab.is_checked("C3")
    fill_in(tab, "Kong", "75", "D7")
    tab.click("Save")
    expect tab.texts(css("tbody td")) == ["Mon Mar 1", "Kong", "D7", "75 kg", "Not yet Edit"]

    tab.click("Edit Kong in D7")
    tab.click("Withdraw")
    tab.click("Withdraw report")
    expect tab.is_visible("You have no reports in this month.")
      and stored_rows("reports").is_empty()
  })
}

test "a correction that comes after the day has closed is refused" with scenarios, test_tabs {
  play(() => {
    fatou = secretary()
    ami = skipper(fatou, "ami")
    address: Text = "/logbook/{today}/{report(ami, "C3", 120)}"
    tab = ami.open_tab(address)
    tab.type("How many kilograms?", "75")
    close(fatou)
    tab.click("Save")
    expect tab.has_text(css(".form-error"), "The secretary has closed that day")
    expect fatou.open_tab(address).is_visible("That report isn't in your logbook.")
  })
}

test "a late catch is in the totals and the grid, and can be edited until its day is final"
    with scenarios, test_tabs {
  play(() => {
    (fatou, ami) = busy_day()
    close(fatou)
    _ = report(ami, "A1", 7, :catfish)  // This square is in a published area.
    tab = ami.open_tab("/logbook")
    expect tab.texts(css("tbody td"))[..5] == ["Mon Mar 1", "Kong", "A1", "7 kg", "Late Edit"]
    expect tab.texts(css(".stats dd")) == ["626 kg", "1"]
      and tab.is_visible(role(:img, "A1: 107 kg"))

    tab.click("Edit Kong in A1")
    tab.type("How many kilograms?", "9")
    tab.click("Save")
    move_clock_to(end_of_week())
    wait(5s)
    expect tab.texts(css("tbody td"))[..5] == ["Mon Mar 1", "Kong", "A1", "9 kg", "Late"]
  })
}
