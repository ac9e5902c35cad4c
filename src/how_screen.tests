import test_tabs { css, open_tab }
import server/scenarios
import ./main { play }

test "a visitor tries the merging on a made-up day" with scenarios, test_tabs {
  play(() => {
    tab = open_tab("/")
    tab.click("How your spot stays yours")
    expect tab.texts(css(".area > *"))
      == ["C1–D2", "400 kg", "4 boats", "G3–H6", "300 kg", "3 boats"]
    expect tab.is_visible("700 kg published, 100 kg withheld.")

    tab.click("B8, no boats")
    tab.click("B8, 1 boat")
    expect tab.is_visible("1,000 kg published, 0 kg withheld.")
    tab.type(css("input[type=range]"), "4")
    expect tab.texts(css(".area-name")) == ["C1–D2"]

    tab.click("D2, 2 boats")
    tab.click("D2, 3 boats")
    expect tab.is_visible("0 kg published, 800 kg withheld.")
    tab.click("Clear the sea")
    expect tab.is_visible("0 kg published, 0 kg withheld.")
  })
}
