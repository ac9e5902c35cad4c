// How a weight may be typed.
import test_tabs { css }
import server/scenarios { TestClient }
import ../share/merging { Kilos }
import ./cooperative { own_weights, report, secretary, skipper, today, withdraw }
import ./main { play }
import ./reports

test "a weight is taken as the French page prints it" with scenarios, test_tabs {
  play(() => {
    ami = skipper(secretary(), "ami")
    tab = ami.open_tab("/report?lang=fr")
    tab.click("Thiof")
    tab.type(css(".kilos"), "1 250")
    tab.click("C5")
    tab.click("Envoyer la déclaration")
    expect tab.texts(css(".field-error")) == []
    expect own_weights(ami) == [(today, 1_250)]
  })
}

type Form = sending | correcting

// Returns the weight that's saved, or none if the field refuses it. No report is left afterward.
fn saved_weight(by: TestClient, form: Form, language: Str, typed: Str) -> Int? {
  address = if form is :sending { "/report" } else { "/logbook/{today}/{report(by, "A1", 7)}" }
  tab = by.open_tab("{address}?lang={language}")
  tab.click("Thiof")
  tab.type(css(".kilos"), typed)
  tab.click("C5")
  tab.click(css("form .primary"))
  is_refused = tab.count(css(".field-error")) == 1
  tab.close()

  own = copy by.send(Server.reports.setup()).days[0].reports
  for one in own { withdraw(by, one.id) }
  saved = own.first_where(it => it.details.species is :grouper).map(it => Int(it.details.kilos))
  expect is_refused == (saved is none)
  saved
}

test "any weight that the page prints can be typed back" (kilos: Kilos) with scenarios, test_tabs {
  set_time_limit(3m)
  play(() => {
    fatou = secretary()
    (ami, badou) = (skipper(fatou, "ami"), skipper(fatou, "badou"))
    _ = report(ami, "C3", kilos)
    for language in ["en", "fr"] {
      printed =
        ami.open_tab("/report?lang={language}").texts(css(".sent strong"))[0].replace("kg", "")
      for form in Form.all { expect saved_weight(badou, form, language, printed) == kilos }
    }
  })
}

const readings: List<(Text, Int?)> = [
  ("1 250", 1_250), ("1\u{a0}250", 1_250), ("1\u{202f}250", 1_250), ("30 000", 30_000),
  (" 1 005 ", 1_005), ("+1 250", 1_250), ("١ ٢٥٠", 1_250),
  (" 250", 250), ("+1250", 1_250), ("١٢٥٠", 1_250),
  ("12 50", none), ("1.250", none), ("30 001", none), ("1 2500", none), ("1  250", none),
  ("1\u{2009}250", none), ("0 001 250", none), ("1, 250", none), ("+ 250", none), ("-1 250", none),
]

test "a weight may have one space, just before its last three digits" with scenarios, test_tabs {
  set_time_limit(3m)
  (form, language) = (each(Form.sending, Form.correcting), each("fr", "en"))
  play(() => {
    ami = skipper(secretary(), "ami")
    for (typed, kilos) in readings {
      expect (typed, saved_weight(ami, form, language, typed)) == (typed, kilos)
    }

    expect saved_weight(ami, form, language, "1,250")
      == if language == "en" { some(1_250) } else { none }
  })
}

test "a spaced weight is taken when it's typed key by key, or put back after Back"
    with scenarios, test_tabs {
  goes_away = each(false, true)
  play(() => {
    ami = skipper(secretary(), "ami")
    tab = ami.open_tab("/report")
    tab.click("Thiof")
    tab.click("C5")
    for key in ["1", "space", "2", "5", "0", "0", "backspace"] { tab.press_in(css(".kilos"), key) }
    if goes_away {
      tab.click("Fleet")
      tab.back()
    }

    expect tab.value(css(".kilos")) == if goes_away { "1250" } else { "1 250" }
    tab.press_in(css(".kilos"), "enter")
    expect own_weights(ami) == [(today, 1_250)] and tab.value(css(".kilos")) == ""
  })
}
