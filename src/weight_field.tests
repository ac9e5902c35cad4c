// How a weight may be typed.
import test_tabs { css }
import server/scenarios
import ./cooperative { own_weights, secretary, skipper, today }
import ./main { play }

test "a weight is taken as the French page prints it" with scenarios, test_tabs {
  play(() => {
    ami = skipper(secretary(), "ami")
    tab = ami.open_tab("/report?lang=fr")
    tab.click("Thiof")
    tab.type(css(".kilos"), "1 250")
    tab.click("C5")
    tab.click("Envoyer la déclaration")
    expect tab.texts(css(".field-error")) == []
    expect own_weights(ami) == [(today, 1_250)]
  })
}
