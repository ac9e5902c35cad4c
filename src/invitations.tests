// Inviting an address whose invitation hasn't been accepted.
import test_tabs { BrowserTab, css }
import server/scenarios { Checkpoint, TestClient, anonymous, checkpoint, move_clock, wait }
import ./account { mailed_code, signed_in }
import ./cooperative { secretary }
import ./fleet
import ./main { play }
import ./people { id_of }
import ./reset
import ./roles { Role }

const already_invited =
  "That address is already invited, with another name or role. Withdraw that invitation first."

// The name, role and boat of whoever has this address at example.com.
fn standing(staff: TestClient, mailbox: Str) -> (Text, Role, Text?)? {
  everyone = staff.send(Server.people.list())
  person = try everyone.first_where(it => it.email == "{mailbox}@example.com")
  (person.name, person.role, person.boat)
}

fn count_mails(since: Checkpoint) -> Int {
  wait(20s)
  since.outgoing_calls("MAIL").size
}

fn accept(code: Str) {
  anonymous().send(Server.reset.set_password(code, "a-password"))
}

// Invites Skipper One at home@example.com, and puts them on P. Returns their link's code.
fn invite_skipper_one(fatou: TestClient) -> Text {
  since = checkpoint()
  fatou.send(Server.people.invite("Skipper One", "home@example.com", :member))
  fatou.send(Server.fleet.add_skipper(fatou.send(Server.fleet.add_boat("P")), id_of(fatou, "home")))
  mailed_code("home", since)
}

fn invite_home(tab: BrowserTab, name: Str) {
  tab.type("Their name", name)
  tab.type("Their email", "home@example.com")
  tab.click("Invite")
}

test "a second person can't be invited at an address, and the first stays"
    with scenarios, test_tabs {
  play(() => {
    fatou = secretary()
    code = invite_skipper_one(fatou)
    (tab, since) = (fatou.open_tab("/people"), checkpoint())
    invite_home(tab, "Skipper Two")
    expect standing(fatou, "home") == ("Skipper One", :member, "P")
    expect tab.texts(css(".form-error")) == [already_invited] and count_mails(since) == 0
    expect tab.value("Their name") == "Skipper Two"
    expect tab.value("Their email") == "home@example.com"
    accept(code)
  })
}

test "inviting the same person again only sends a new link, even if theirs has expired"
    with scenarios, test_tabs {
  days_later = each(0, 8)
  play(() => {
    fatou = secretary()
    old_code = invite_skipper_one(fatou)
    move_clock(24h * days_later)
    (tab, since) = (fatou.open_tab("/people"), checkpoint())
    invite_home(tab, "skipper  one")
    expect standing(fatou, "home") == ("Skipper One", :member, "P")
    expect count_mails(since) == 1
    expect accept(old_code) fails _
    accept(mailed_code("home", since))
  })
}

test "once an invitation is withdrawn, its address can be another person's"
    with scenarios, test_tabs {
  play(() => {
    fatou = secretary()
    _ = invite_skipper_one(fatou)
    tab = fatou.open_tab("/people")
    tab.click("Options for home@example.com")
    tab.click("Withdraw invitation")
    invite_home(tab, "Skipper Two")
    expect standing(fatou, "home") == ("Skipper Two", :member, none)
  })
}

test "inviting a secretary again doesn't make them a member" with scenarios {
  play(() => {
    (admin, start) = (signed_in("admin"), checkpoint())
    admin.send(Server.people.invite("Clerk", "desk@example.com", :secretary))
    expect count_mails(start) == 1
    expect admin.send(Server.people.invite("Clerk", "desk@example.com", :member)) fails e
      and e.message == already_invited
    expect standing(admin, "desk") == ("Clerk", :secretary, none) and count_mails(start) == 1
    admin.send(Server.people.invite("Clerk", "desk@example.com", :secretary))
    expect standing(admin, "desk") == ("Clerk", :secretary, none) and count_mails(start) == 2
  })
}
