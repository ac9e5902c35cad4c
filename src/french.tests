import test_tabs { css }
import server/scenarios
import ./account { signed_in }
import ./cooperative { close, secretary }
import ./main { play }
import ./news { busy_day }
import ./people

test "a skipper reads the news, and a refusal, in French" with scenarios, test_tabs {
  set_time_limit(2m)
  play(() => {
    (fatou, ami) = busy_day()
    close(fatou)
    tab = ami.open_tab("/")
    tab.click("Français")
    expect tab.is_visible("lundi 1 mars 2027") and tab.is_visible("3 pirogues, env. 333 kg chacune")

    tab.click("Déclarer")
    tab.click("Thiof")
    tab.type("Combien de kilos\u{a0}?", "30")
    tab.click("C5")
    tab.click("Envoyer la déclaration")
    expect tab.has_text(css(".form-error"), "Le secrétariat a clôturé cette journée")

    tab.click("English")
    expect tab.is_visible("Send report")
  })
}

test "a secretary who may not change someone's invitation is told so in French"
    with scenarios, test_tabs {
  play(() => {
    signed_in("admin").send(Server.people.invite("Gora", "gora@example.com", :secretary))
    tab = secretary().open_tab("/people?lang=fr")
    tab.type("Son nom", "Gora")
    tab.type("Son e-mail", "gora@example.com")
    tab.click("Inviter")
    expect tab.texts(css(".form-error")) == ["Vous n’avez pas le droit de faire cela."]
  })
}
