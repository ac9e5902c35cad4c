import test_tabs { BrowserTab, becomes_true, css, role }
import server/scenarios { anonymous, move_clock }
import ./cooperative {
  Five, busy_day, close, day_before, five_skippers, invited, report, secretary, skipper, today,
  yesterday,
}
import ./main { play }

test "a member reads each area's place, shade and figures" with scenarios, test_tabs {
  play(() => {
    (fatou, _) = busy_day()
    tab = invited("elhadj").0.open_tab("/")
    expect tab.has_text(css(".empty"), "There's no news yet")
    close(fatou)
    expect becomes_true(5s, () => tab.is_visible("1,299 kg in 2 areas"))

    expect tab.texts(css(".area.shade-3 > *")) == ["G5–H8", "1,000 kg", "3 boats"]
    expect tab.texts(css(".area.shade-1 > *")) == ["A1–B2", "299 kg", "3 boats"]
    expect tab.texts(css(".areas li > :not(.stripe)")) == [
      "G5–H8", "1,000 kg", "Mixed catch", "3 boats, about 333 kg each",
      "A1–B2", "299 kg", "Yaboy", "3 boats, about 100 kg each",
    ]
    expect tab.has_text(css("main"), "Each area draws on at least 3 boats.")
    expect not tab.is_visible("Show my squares") and not tab.is_visible("Thiof")
  })
}

test "a shade begins at its own weight, and the weight per boat is rounded to the nearest"
    with scenarios, test_tabs {
  play(() => {
    fatou = secretary()
    Five { p, q, r, s, t } = five_skippers(fatou)
    _ = (report(p, "A1", 97), report(p, "C1", 98), report(p, "E1", 2_997))
    for at in ["A1", "C1", "E1"] { _ = (report(q, at, 1), report(r, at, 1)) }
    _ = (report(s, "G1", 2_998), report(t, "G1", 1), report(skipper(fatou, "u"), "G1", 1))
    close(fatou)

    tab = p.open_tab("/")
    expect tab.texts(css(".areas :is(h3, strong, small)")) == [
      "G1–H2", "3,000 kg", "3 boats, about 1,000 kg each",
      "E1–F2", "2,999 kg", "3 boats, about 1,000 kg each",
      "C1–D2", "100 kg", "3 boats, about 33 kg each",
      "A1–B2", "99 kg", "3 boats, about 33 kg each",
    ]
    for (area, shade, key) in [
      ("G1–H2", 4, "3,000+"),
      ("E1–F2", 3, "1,000+"),
      ("C1–D2", 1, "100+"),
      ("A1–B2", 0, "Under 100"),
    ] {
      expect tab.texts(css(".area.shade-{shade} .area-name")) == [area]
      expect tab.texts(css(".areas li:has(.shade-{shade}) h3")) == [area]
      expect tab.texts(css(".legend li:has(.shade-{shade})")) == [key]
    }
  })
}

test "a skipper can mark their own squares, and follow one species" with scenarios, test_tabs {
  play(() => {
    (fatou, ami) = busy_day()
    close(fatou)
    tab = ami.open_tab("/")
    expect tab.count(css(".mine")) == 0
    tab.click("Show my squares")
    expect tab.count(css(".mine")) == 3 and tab.is_visible(role(:img, "Your square, G5"))

    tab.click("Yaboy")
    expect tab.texts(css(".area.faded .area-name")) == ["G5–H8"]
    expect tab.count(css(".thumbnail > *")) == 1
    tab.click("Mon Mar 1")
    expect tab.address() == "/days/2027-03-01?species=sardinella"
  })
}

// Returns the left, top, width and height of what's drawn, in squares.
fn place_of(tab: BrowserTab, target: Str) -> List<F64> {
  (sea, box) = (tab.bounding_box(css(".sea")), tab.bounding_box(target))
  [box.x - sea.x, box.y - sea.y, box.width, box.height].map(it => (it * 8.0 / sea.width).round())
}

test "areas and squares are drawn where they lie, even on a phone" with scenarios, test_tabs {
  set_time_limit(2m)
  play(() => {
    (fatou, ami) = busy_day()
    close(fatou)
    tab = ami.open_tab("/")
    tab.resize(360, 800)
    tab.click("Show my squares")
    expect place_of(tab, css(".area.shade-3")) == [6.0, 4.0, 2.0, 4.0]
    expect place_of(tab, role(:img, "Your square, B1")) == [1.0, 0.0, 1.0, 1.0]
    expect not tab.overflows_horizontally(css("main"))
  })
}

test "a day with too few boats says so, and an open day has no news" with scenarios, test_tabs {
  play(() => {
    fatou = secretary()
    ami = skipper(fatou, "ami")
    _ = (report(ami, "C3", 100, day: yesterday), report(ami, "C3", 100))
    close(fatou, yesterday)
    tab = ami.open_tab("/")
    expect tab.is_visible("Sunday, February 28, 2027")
      and tab.has_text(css(".empty"), "Too few boats")

    tab.visit("/days/{today}")
    expect tab.is_visible("That day hasn't been closed, so it has no news.")
    expect fatou.send(Server.news.of_day(today)) fails e and e.kind is :not_found
    expect anonymous().send(Server.news.of_day(yesterday)) fails e and e.kind is :signed_out
  })
}

test "a member steps from week to week, past the days that have no news" with scenarios, test_tabs {
  play(() => {
    fatou = secretary()
    ami = skipper(fatou, "ami")
    for day in [day_before, yesterday] {
      _ = report(ami, "C3", 100, day: day)
      close(fatou, day)
    }

    move_clock(120h)
    saturday = Date { year: 2027, month: 3, day: 6 }
    _ = report(ami, "C3", 100, day: saturday)
    close(fatou, saturday)

    tab = ami.open_tab("/")
    expect tab.texts(css(".week a.day")) == ["Sun 28", "Sat 6"] and not tab.is_visible("Later days")
    expect tab.texts(css(".week [aria-current]")) == ["Sat 6"]
    tab.click("Earlier days")
    expect tab.texts(css(".week a.day")) == ["Sat 27"] and not tab.is_visible("Earlier days")
    tab.click("Later days")
    expect tab.address() == "/days/2027-02-28"
  })
}
