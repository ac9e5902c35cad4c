// What the form promises a skipper about who will see their catch.
import test_tabs { css }
import server/scenarios { wait }
import ../share/merging { LeastBoats }
import ./cooperative { agree_on, close, fill_in, report, secretary, skipper, today, yesterday }
import ./ledger { SpeciesLine }
import ./main { play }
import ./news

fn english_promise(boats: Int) -> Text {
  "Members only see your catch as part of a wider area that at least {boats} boats fished. "
    + "Otherwise it's withheld from them. The office gets totals by day and by species, "
    + "so it may be able to tell your catch and its area, but never your square."
}

fn french_promise(boats: Int) -> Text {
  "Les membres ne voient votre prise que dans une zone plus large, pêchée par au moins {boats} "
    + "pirogues. Sinon, elle ne leur est pas montrée. Le secrétariat reçoit des totaux par jour "
    + "et par espèce, et pourrait donc en déduire votre prise et sa zone, mais jamais votre case."
}

test "a lone boat is told beforehand that the office may be able to tell its catch"
    with scenarios, test_tabs {
  play(() => {
    fatou = secretary()
    ami = skipper(fatou, "ami")
    tab = ami.open_tab("/report")
    promised = tab.texts(css(".promise"))
    fill_in(tab, "Thiof", "44", "C5")
    tab.click("Send report")
    close(fatou)

    expect ami.send(Server.news.of_day(today)).areas.is_empty()
    expect fatou.send(Server.ledger.of_month(none))?.by_species
      == [SpeciesLine { species: :grouper, kilos: 44 }]
    expect promised == [english_promise(3)]
  })
}

test "whatever number is agreed, the form gives the whole promise in both languages"
    with scenarios, test_tabs {
  play(() => {
    fatou = secretary()
    ami = skipper(fatou, "ami")
    (english, french) = (ami.open_tab("/report?lang=en"), ami.open_tab("/report?lang=fr"))
    var agreed: LeastBoats = 3
    for boats in 2..=10 {
      agree_on(fatou, agreed, boats)
      agreed = boats
      wait(5s)
      expect english.texts(css(".promise")) == [english_promise(boats)]
      expect french.texts(css(".promise")) == [french_promise(boats)]
    }
  })
}

test "a late catch has a promise of its own" with scenarios, test_tabs {
  play(() => {
    fatou = secretary()
    ami = skipper(fatou, "ami")
    _ = report(ami, "A1", 5, day: yesterday)
    close(fatou, yesterday)
    tab = ami.open_tab("/report")
    tab.type("Day of the catch", "{yesterday}")
    expect tab.texts(css(".promise")) == [
      "Once the day's week is over, its weight is added to that day's late total in the secretary's ledger.",
    ]
  })
}

test "on a phone the promise fits, and the button is below it" with scenarios, test_tabs {
  set_time_limit(2m)
  (language, button) = each(("en", "Send report"), ("fr", "Envoyer la déclaration"))
  play(() => {
    tab = skipper(secretary(), "ami").open_tab("/report?lang={language}")
    tab.resize(320, 640)
    expect not tab.overflows_horizontally(css("main"))
    (promise, send) = (tab.bounding_box(css(".promise")), tab.bounding_box(button))
    expect promise.x + promise.width <= 320.0 and promise.y + promise.height <= send.y
    tab.click(button)
    expect tab.count(css(".field-error")) == 3
  })
}
