import test_tabs { BrowserTab, css }
import server/scenarios { anonymous, checkpoint, wait }
import ./cooperative {
  id_of, invited, mailed_code, put_on_new_boat, secretary, set_disabled, signed_in, skipper,
}
import ./fleet
import ./main { play }
import ./people
import ./reset

test "an admin invites someone as secretary, demotes them, and disables them"
    with scenarios, test_tabs {
  play(() => {
    (office, since) = (signed_in("admin").open_tab("/account"), checkpoint())
    office.click("People")
    office.type("Their name", "ann")
    office.type("Their email", "ann@example.com")
    office.type("Their role", "secretary")
    office.click("Invite")
    anonymous().send(Server.reset.set_password(mailed_code("ann", since), "a-password"))

    ann = signed_in("ann")
    expect ann.send(Server.people.list()).size == 2
    office.click("Options for ann@example.com")
    office.click("Change role to Member")
    expect ann.send(Server.people.list()) fails e and e.kind is :forbidden
    office.click("Options for ann@example.com")
    office.click("Disable")
    expect ann.send(Server.people.list()) fails e and e.kind is :signed_out
  })
}

test "a secretary can't give a role, or change their equals or an admin" with scenarios {
  play(() => {
    ((ann, _), _) = (invited("ann", :secretary), invited("bo", :secretary))
    inviting = Server.people.invite("cy", "cy@example.com", :secretary)
    expect ann.send(inviting) fails e and e.kind is :forbidden
    for person in ann.send(Server.people.list()) {
      expect ann.send(Server.people.set_disabled(person.id, true)) fails e and e.kind is :forbidden
    }
  })
}

test "an admin can disable another, even the first, but not themselves" with scenarios {
  play(() => {
    ((ann, ann_id), first) = (invited("ann", :admin), signed_in("admin"))
    ann.send(Server.people.set_disabled(id_of(ann, "admin"), true))
    expect first.send(Server.people.list()) fails e and e.kind is :signed_out
    expect ann.send(Server.people.set_disabled(ann_id, true)) fails e and e.kind is :forbidden
  })
}

test "the secretary sees each person's boat, and withdraws an invitation"
    with scenarios, test_tabs {
  play(() => {
    fatou = secretary()
    _ = skipper(fatou, "ami")
    fatou.send(Server.people.invite("bo", "bo@example.com", :member))
    put_on_new_boat(fatou, "bo", "Ndar")

    tab = fatou.open_tab("/people")
    expect tab.texts(css("tbody td")).chunks(5).map(cells => cells[..4].join(" | ")) == [
      "Admin | admin@example.com |  | Admin",
      "ami | ami@example.com | Boat of ami | Member",
      "bo | bo@example.com | Ndar | Member Invited",
      "fatou | fatou@example.com |  | Secretary",
    ]

    tab.click("Options for bo@example.com")
    tab.click("Withdraw invitation")
    expect fatou.send(Server.fleet.list()).map(boat => boat.skippers.size) == [1, 0]
  })
}

test "a role's name and its badges have gaps between them" with scenarios, test_tabs {
  set_time_limit(2m)
  language = each("en", "fr")
  play(() => {
    admin = signed_in("admin")
    admin.send(Server.people.invite("bo", "bo@example.com", :secretary))
    set_disabled(admin, "bo", true)
    tab = admin.open_tab("/people?lang={language}")
    for width in [1280, 360] {
      tab.resize(width, 800)
      boxes = tab.bounding_boxes(css("td:has(.badge) span"))
      expect boxes.size == 3 and not tab.overflows_horizontally(css("main"))
      for i in 1..3 {
        (left, right) = (boxes[i - 1], boxes[i])
        expect right.x >= left.x + left.width + 4.0 or right.y >= left.y + left.height
      }
    }
  })
}

// Returns the names that the search leaves in the table.
fn search(tab: BrowserTab, words: Str) -> List<Text> {
  tab.type(css("input[type=search]"), words)
  wait(1s)
  tab.texts(css("tbody td")).chunks(5).filter(cells => cells.size == 5).map(cells => copy cells[0])
}

test "the search finds a role by its word in the page's language" with scenarios, test_tabs {
  set_time_limit(2m)
  play(() => {
    fatou = secretary()
    _ = (invited("ami"), invited("bo"))
    tab = fatou.open_tab("/people?lang=fr")
    expect search(tab, "Secrétaire") == ["fatou"]
    expect search(tab, "Membre") == ["ami", "bo"]
    expect search(tab, "member").is_empty() and search(tab, "secretary").is_empty()
    tab.click("English")
    expect search(tab, "Secretary") == ["fatou"] and search(tab, "Member") == ["ami", "bo"]
    expect search(tab, "Secrétaire").is_empty() and search(tab, "Membre").is_empty()
  })
}
