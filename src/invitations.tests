// Inviting an address whose invitation hasn't been accepted.
import random
import tasks
import test_tabs { BrowserTab, css }
import server/scenarios { Checkpoint, TestClient, anonymous, checkpoint, move_clock, wait }
import ./account { UserName }
import ./cooperative { id_of, mailed_code, put_on_new_boat, secretary, signed_in }
import ./fleet
import ./main { play }
import ./people
import ./reset
import ./roles { Role }

const already_invited = "That address is already invited, with another name or role. Its invitation must be withdrawn first."

// The name, role and boat of whoever has this address at example.com.
fn standing(staff: TestClient, mailbox: Str) -> (Text, Role, Text?)? {
  everyone = staff.send(Server.people.list())
  person = try everyone.first_where(it => it.email == "{mailbox}@example.com")
  (person.name, person.role, person.boat)
}

fn count_mails(since: Checkpoint) -> Int {
  wait(20s)
  since.outgoing_calls("MAIL").size
}

fn accept(code: Str) {
  anonymous().send(Server.reset.set_password(code, "a-password"))
}

// Invites Skipper One at home@example.com, and puts them on P. Returns their link's code.
fn invite_skipper_one(fatou: TestClient) -> Text {
  since = checkpoint()
  fatou.send(Server.people.invite("Skipper One", "home@example.com", :member))
  put_on_new_boat(fatou, "home", "P")
  mailed_code("home", since)
}

fn invite_home(tab: BrowserTab, name: Str) {
  tab.type("Their name", name)
  tab.type("Their email", "home@example.com")
  tab.click("Invite")
}

test "a second person can't be invited at an address, and the first stays"
    with scenarios, test_tabs {
  play(() => {
    fatou = secretary()
    code = invite_skipper_one(fatou)
    (tab, since) = (fatou.open_tab("/people"), checkpoint())
    invite_home(tab, "Skipper Two")
    expect standing(fatou, "home") == ("Skipper One", :member, "P")
    expect tab.texts(css(".form-error")) == [already_invited] and count_mails(since) == 0
    expect tab.value("Their name") == "Skipper Two"
    expect tab.value("Their email") == "home@example.com"
    accept(code)
  })
}

test "inviting the same person again only sends a new link, even if theirs has expired"
    with scenarios, test_tabs {
  days_later = each(0, 8)
  play(() => {
    fatou = secretary()
    old_code = invite_skipper_one(fatou)
    move_clock(24h * days_later)
    (tab, since) = (fatou.open_tab("/people"), checkpoint())
    invite_home(tab, "skipper  one")
    expect standing(fatou, "home") == ("Skipper One", :member, "P")
    expect count_mails(since) == 1
    expect accept(old_code) fails _
    accept(mailed_code("home", since))
  })
}

test "once an invitation is withdrawn, its address can be another person's"
    with scenarios, test_tabs {
  play(() => {
    fatou = secretary()
    _ = invite_skipper_one(fatou)
    tab = fatou.open_tab("/people")
    tab.click("Options for home@example.com")
    tab.click("Withdraw invitation")
    invite_home(tab, "Skipper Two")
    expect standing(fatou, "home") == ("Skipper Two", :member, none)
  })
}

test "inviting a secretary again doesn't make them a member" with scenarios {
  play(() => {
    (admin, start) = (signed_in("admin"), checkpoint())
    admin.send(Server.people.invite("Clerk", "desk@example.com", :secretary))
    expect count_mails(start) == 1
    expect admin.send(Server.people.invite("Clerk", "desk@example.com", :member)) fails e
      and e.message == already_invited
    expect standing(admin, "desk") == ("Clerk", :secretary, none) and count_mails(start) == 1
    admin.send(Server.people.invite("Clerk", "desk@example.com", :secretary))
    expect standing(admin, "desk") == ("Clerk", :secretary, none) and count_mails(start) == 2
  })
}

test "of two people who are invited at one address at once, just one is" with scenarios {
  set_time_limit(2m)
  play(() => {
    staff = [signed_in("admin"), secretary()]
    wanted: List<(UserName, Role)> = [("Clerk", :secretary), ("Skipper", :member)]
    since = checkpoint()
    simulate(only: [], () => {
      were_refused = tasks.map_index(2, i => {
        inviting = Server.people.invite(wanted[i].0, "home@example.com", wanted[i].1)
        staff[i].post_call(inviting).contains(already_invited)
      })

      expect were_refused[0] != were_refused[1]
      (name, role) = wanted[if were_refused[0] { 1 } else { 0 }]
      expect standing(staff[0], "home") == (name, role, none) and count_mails(since) == 1
    })
  })
}

// Each row's spellings are one name.
const spellings: List<List<UserName>> = [
  ["Awa Sène", "AWA SÈNE", " awa   sène ", "Awa\u{a0}Se\u{300}ne"],
  ["Awa Sene"],
  ["AwaSène"],
]

// `name` is a row of `spellings`.
data Invitee { name: Int, role: Role, is_disabled: Bool = false }

test "an invitation adds someone, sends a new link or is refused, and changes nobody" (seed: u64)
    with scenarios {
  set_time_limit(3m)
  play(() => {
    var admin = signed_in("admin")
    boat_id = admin.send(Server.fleet.add_boat("P"))
    var rng = random.new(seed), invitees = Map<Text, Invitee>()
    for _ in 0..30 {
      mailbox = if rng.below(2) == 0 { "home" } else { "desk" }
      (name, role) = (rng.below(spellings.size), Role.all[rng.below(Role.all.size)])
      if rng.below(3) == 0 and edit invitees.get(mailbox) is some(invitee) {
        id = id_of(admin, mailbox)
        match rng.below(5) {
          0 => admin.send(Server.fleet.add_skipper(boat_id, id))
          1 => {
            move_clock(192h)
            admin = signed_in("admin")  // A session only lasts for 30 days.
          }
          2 => {
            admin.send(Server.people.set_role(id, role))
            invitee.role = role
          }
          3 => {
            invitee.is_disabled = not invitee.is_disabled
            admin.send(Server.people.set_disabled(id, invitee.is_disabled))
          }
          else => {
            admin.send(Server.people.withdraw(id))
            _ = invitees.swap_remove(mailbox)
          }
        }

        continue
      }

      was = copy invitees.get(mailbox)
      asked = if was is some(same) and rng.below(3) == 0 { same } else { Invitee { name, role } }
      typed = spellings[asked.name][rng.below(spellings[asked.name].size)]
      address = if was is none { "{mailbox}@example.com" } else { "{mailbox}@Example.COM" }
      (before, since) = (admin.send(Server.people.list()), checkpoint())
      reply = admin.post_call(Server.people.invite(typed, address, asked.role))
      after = admin.send(Server.people.list())

      is_another = was is some(first) and (first.name != asked.name or first.role != asked.role)
      is_sent = not is_another and was?.is_disabled != true
      expect (reply.status() < 300) == is_sent and reply.contains(already_invited) == is_another
      expect count_mails(since) == if is_sent { 1 } else { 0 }
      if was is none {
        expect after[..before.size] == before[..]
        expect standing(admin, mailbox) == (typed, asked.role, none)
        invitees[mailbox] = asked
      } else {
        expect after == before
      }
    }
  })
}
