import messages
import test_tabs { css }
import server/scenarios
import ./cooperative {
  busy_day, close, five_skippers, invited, report, secretary, signed_in, skipper, today, yesterday,
}
import ./main { play }
import ./people

test "a skipper reads the news, and a refusal, in French" with scenarios, test_tabs {
  set_time_limit(2m)
  play(() => {
    (fatou, ami) = busy_day()
    close(fatou)
    tab = ami.open_tab("/")
    tab.click("Français")
    expect tab.is_visible("lundi 1 mars 2027") and tab.is_visible("3 pirogues, env. 333 kg chacune")

    tab.click("Déclarer")
    tab.click("Thiof")
    tab.type("Combien de kilos\u{a0}?", "30")
    tab.click("C5")
    tab.click("Envoyer la déclaration")
    expect tab.has_text(css("body"), "La journée du lundi 1 mars 2027 était clôturée")
    expect tab.has_text(css("body"), "votre prise est enregistrée comme tardive")
    tab.click("Thiof")
    tab.type("Combien de kilos\u{a0}?", "30")
    tab.click("H1")
    tab.click("Envoyer la déclaration")
    expect tab.has_text(css(".form-error"), "3 secteurs au plus")

    tab.click("English")
    expect tab.is_visible("Send report")
  })
}

test "a catch for an earlier day is confirmed in French, with its day" with scenarios, test_tabs {
  play(() => {
    tab = skipper(secretary(), "ami").open_tab("/report?lang=fr")
    tab.type("Jour de la prise", "{yesterday}")
    tab.click("Thiof")
    tab.type("Combien de kilos\u{a0}?", "30")
    tab.click("C5")
    tab.click("Envoyer la déclaration")
    expect tab.is_visible("Votre déclaration du dimanche 28 février 2027 a été envoyée.")
    expect tab.texts(css(".alert")) == ["Choisissez le jour de cette prise."]
  })
}

test "a skipper is told in French why a closed day's report can't be corrected"
    with scenarios, test_tabs {
  play(() => {
    fatou = secretary()
    ami = skipper(fatou, "ami")
    tab = ami.open_tab("/logbook/{today}/{report(ami, "C3", 120)}?lang=fr")
    tab.click("Thiof")
    close(fatou)
    tab.click("Enregistrer")
    expect tab.has_text(css(".form-error"), "Le secrétariat a clôturé cette journée")
  })
}

test "notices, late catches and the roll call are in French, and fit a phone"
    with scenarios, test_tabs {
  set_time_limit(2m)
  play(() => {
    fatou = secretary()
    five = five_skippers(fatou)
    _ = five.start_monday()
    close(fatou)
    _ = (report(five.t, "C3", 500), report(five.p, "C3", 10, day: yesterday))
    for (by, address, sentence) in [
      (copy five.s, "/report/nothing", "Rien pêché"),
      (copy five.s, "/logbook", "Jours sans rien à déclarer"),
      (copy five.t, "/logbook", "En retard"),
      (copy five.t, "/report", "ce sera une prise tardive"),
      (copy fatou, "/office", "4 pirogues n’ont pas encore répondu."),
      (copy fatou, "/office", "En tout"),
    ] {
      tab = by.open_tab("{address}?lang=fr")
      tab.resize(360, 800)
      expect tab.has_text(css("main"), sentence) and not tab.overflows_horizontally(css("main"))
      tab.close()
    }
  })
}

test "a secretary who may not change someone's invitation is told so in French"
    with scenarios, test_tabs {
  play(() => {
    admin = signed_in("admin")
    admin.send(Server.people.invite("Gora", "gora@example.com", :secretary))
    (fatou, fatou_id) = invited("fatou", :admin)
    tab = fatou.open_tab("/people?lang=fr")
    tab.type("Son nom", "Gora")
    tab.type("Son e-mail", "gora@example.com")
    tab.type("Son rôle", "secretary")

    // Only a page that's behind offers a secretary that role.
    tab.set_network(:late_request(1s))
    tab.click("Inviter")
    admin.send(Server.people.set_role(fatou_id, :secretary))
    scenarios.wait(20s)
    expect tab.texts(css(".form-error")) == ["Vous n’avez pas le droit de faire cela."]

    tab.type("Son rôle", "member")
    tab.click("Inviter")
    expect tab.texts(css(".form-error")) == [
      "Cette adresse est déjà invitée, avec un autre nom ou un autre rôle. Son invitation doit d’abord être retirée.",
    ]
  })
}

const catalog: Str = embed "../site/catalogs/fr.json"

// The build doesn't list the server library's refusals among the sentences that need translating.
test "every refusal of a change to someone's account has its French" with scenarios {
  set_time_limit(2m)
  play(() => {
    (admin, fatou) = (signed_in("admin"), secretary())
    _ = invited("ami")
    admin.send(Server.people.invite("Bo", "bo@example.com", :member))
    admin.send(Server.people.invite("Gora", "gora@example.com", :secretary))
    everyone = admin.send(Server.people.list()).map(person => (person.id, person.email))

    french = messages.read_catalog(catalog)
    var refusals = List<Text>()
    for staff in [fatou, copy admin] {
      for (id, email) in everyone + [("gone", "no address")] {
        staff.send(Server.people.invite("Name", email, :member)) catch e {
          refusals.push(e.message)
        }

        staff.send(Server.people.set_role(id, :member)) catch e { refusals.push(e.message) }
        staff.send(Server.people.set_disabled(id, true)) catch e { refusals.push(e.message) }
        staff.send(Server.people.set_disabled(id, false)) catch e { refusals.push(e.message) }
        staff.send(Server.people.withdraw(id)) catch e { refusals.push(e.message) }
      }
    }

    sentences = Set.of(refusals).into_list()
    expect sentences.size > 3
    expect sentences.filter(sentence => not french.has("text: {sentence}")) == []
  })
}
