// Follows "Trying it" in README.md, step by step.
import test_tabs { BrowserTab, css, open_tab }
import server/scenarios { checkpoint }
import ./cooperative { fill_in, mailed_code, sign_in_by_form }
import ./main { play }

fn report_yaboy(tab: BrowserTab, kilos: Str, square: Str) {
  tab.click("Report")
  fill_in(tab, "Yaboy", kilos, square)
  tab.click("Send report")
}

test "the README's example ends with one published area" with scenarios, test_tabs {
  set_time_limit(2m)
  play(() => {
    (tab, since) = (open_tab("/?lang=en"), checkpoint())
    sign_in_by_form(tab, "admin", "a-password")
    tab.click("Office")
    tab.click("People")
    for (name, email) in [("Ami", "ami@example.com"), ("Badou", "badou@example.com")] {
      tab.type("Their name", name)
      tab.type("Their email", email)
      tab.click("Invite")
    }

    tab.click("Fleet")
    for (boat, name) in [("Ndar", "Admin"), ("Teranga", "Ami"), ("Yoff", "Badou")] {
      tab.type("New boat's name", boat)
      tab.click("Add boat")
      tab.click("Add a skipper to {boat}")
      tab.type("Member", name)
      tab.click("Add skipper")
    }

    report_yaboy(tab, "120", "C3")
    for (name, kilos, square) in [("ami", "75", "D4"), ("badou", "40", "C4")] {
      tab.visit("/reset#{mailed_code(name, since)}")
      tab.type("Password", "a-password")
      tab.click("Set password")
      tab.click("Sign in with it")
      sign_in_by_form(tab, name, "a-password")
      report_yaboy(tab, kilos, square)
    }

    tab.click("Your account")
    tab.click("Sign out")
    sign_in_by_form(tab, "admin", "a-password")
    tab.click("Office")
    tab.click(css("button", text: "Close and publish"))
    tab.click("Close the day")
    tab.click("News")
    expect tab.texts(css(".areas li > :not(.stripe)"))
      == ["C3–D4", "235 kg", "Yaboy", "3 boats, about 78 kg each"]
  })
}
