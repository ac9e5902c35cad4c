// What the form promises a skipper about who will see their catch.
import test_tabs { css }
import server/scenarios
import ./cooperative { close, secretary, skipper, today }
import ./ledger { SpeciesLine }
import ./main { play }
import ./news
import ./report_screen { fill_in }

fn english_promise(boats: Int) -> Text {
  "Members only see your catch as part of a wider area that at least {boats} boats fished. "
    + "Otherwise it's withheld from them. The office gets totals by day and by species, "
    + "so it may be able to tell your catch and its area, but never your square."
}

test "a lone boat is told beforehand that the office may be able to tell its catch"
    with scenarios, test_tabs {
  play(() => {
    fatou = secretary()
    ami = skipper(fatou, "ami")
    tab = ami.open_tab("/report")
    promised = tab.texts(css(".promise"))
    fill_in(tab, "Thiof", "44", "C5")
    tab.click("Send report")
    close(fatou)

    expect ami.send(Server.news.of_day(today)).areas.is_empty()
    expect fatou.send(Server.ledger.of_month(none))?.by_species
      == [SpeciesLine { species: :grouper, kilos: 44 }]
    expect promised == [english_promise(3)]
  })
}
