import test_tabs { css, open_tab }
import server/scenarios { anonymous }
import ./cooperative { invited, sign_in_by_form, signed_in }
import ./main { play }
import ./people

test "signing in takes the right password, which its owner can change" with scenarios, test_tabs {
  play(() => {
    (_, tab) = (invited("ann"), open_tab("/"))
    sign_in_by_form(tab, "ann", "a-wrong-one")
    expect tab.is_visible("Those details don't match an account.")
    sign_in_by_form(tab, "ann", "a-password")
    tab.visit("/account")
    tab.type("Current password", "a-password")
    tab.type("New password", "another-password")
    tab.click("Change password")
    expect tab.is_visible("Your password has been changed.")
  })
}

test "a visitor is only offered the sign-in form" with scenarios, test_tabs {
  play(() => {
    tab = open_tab("/logbook")
    expect tab.texts(css("button")) == ["Sign in"] and not tab.is_visible("Create an account")
    tab.visit("/nowhere")
    expect tab.is_visible("There's nothing at this address.")
    expect tab.attribute("Back to the news", "href") == "/"
  })
}

test "anyone who asks to join is refused, with a code or without" with scenarios {
  code = each(none, some(""), some("123456"))
  play(() => {
    reply = anonymous().post_call(Server.account.join("bo", "bo@example.com", "a-password", code))
    expect reply.status() == 403 and reply.contains("You need an invitation to join.")
    expect signed_in("admin").send(Server.people.list()).size == 1
    expect anonymous().send(Server.account.sign_in("bo@example.com", "a-password")) fails _
  })
}
