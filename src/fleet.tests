import test_tabs { css }
import server/scenarios { anonymous }
import ./main { play }
import ./people { invited }

test "the secretary adds, renames and removes a boat" with scenarios, test_tabs {
  play(() => {
    tab = invited("fatou", :secretary).0.open_tab("/fleet")
    expect tab.is_visible("No boats are listed yet.")
    for name in ["Teranga", "Jàmm"] {
      tab.type("New boat's name", name)
      tab.click("Add boat")
    }

    expect tab.texts(css(".boat h2")) == ["Jàmm", "Teranga"]
    tab.click("Options for Jàmm")
    tab.click("Rename")
    tab.type("Boat's name", "Yaakaar")
    tab.click("Save")
    expect tab.texts(css(".boat h2")) == ["Teranga", "Yaakaar"]

    tab.click("Options for Teranga")
    tab.click("Remove")
    tab.click("Remove boat")
    expect tab.texts(css(".boat h2")) == ["Yaakaar"]
  })
}

test "no two boats have the same name, however it's typed" with scenarios {
  play(() => {
    (fatou, _) = invited("fatou", :secretary)
    _ = fatou.send(Server.fleet.add_boat("Jàmm"))
    id = fatou.send(Server.fleet.add_boat("Ndar"))
    expect fatou.send(Server.fleet.add_boat(" JÀMM ")) fails e
      and e.message == "Another boat has that name."
    expect fatou.send(Server.fleet.rename_boat(id, Edit.of("Ndar", "jàmm"))) fails e
      and e.message == "Another boat has that name."
    expect fatou.send(Server.fleet.rename_boat(id, Edit.of("Ndar", " NDAR"))) == "NDAR"
  })
}

test "a boat can't be listed again with an extra space in its name" with scenarios {
  play(() => {
    (fatou, _) = invited("fatou", :secretary)
    _ = fatou.send(Server.fleet.add_boat("Mame Diarra"))
    expect fatou.send(Server.fleet.add_boat("Mame  Diarra")) fails e
      and e.message == "Another boat has that name."
  })
}

test "a member sees the boats but can't change them" with scenarios, test_tabs {
  play(() => {
    ((fatou, _), (ami, ami_id)) = (invited("fatou", :secretary), invited("ami"))
    boat = Boat { id: fatou.send(Server.fleet.add_boat("Jàmm")), name: "Jàmm", skippers: [] }
    tab = ami.open_tab("/fleet")
    expect tab.texts(css(".boat h2")) == ["Jàmm"] and tab.count(css("main button")) == 0

    expect ami.send(Server.fleet.add_boat("Ndar")) fails e and e.kind is :forbidden
    expect ami.send(Server.fleet.rename_boat(boat.id, Edit.of("Jàmm", "Ndar"))) fails e
      and e.kind is :forbidden
    expect ami.send(Server.fleet.remove_boat(Seen.of(boat))) fails e and e.kind is :forbidden
    expect ami.send(Server.fleet.add_skipper(boat.id, ami_id)) fails e and e.kind is :forbidden
    expect ami.send(Server.fleet.remove_skipper(boat.id, ami_id)) fails e and e.kind is :forbidden
    expect anonymous().send(Server.fleet.list()) fails e and e.kind is :signed_out
  })
}

test "the secretary puts a member on a boat, and takes them off" with scenarios, test_tabs {
  play(() => {
    ((fatou, _), (_, ami_id)) = (invited("fatou", :secretary), invited("ami"))
    _ = fatou.send(Server.fleet.add_boat("Jàmm"))
    tab = fatou.open_tab("/fleet")
    tab.click("Add a skipper to Jàmm")
    tab.type("Member", ami_id)
    tab.click("Add skipper")
    expect tab.texts(css(".boat .skipper-name")) == ["ami"]
    tab.click("Take ami off Jàmm")
    expect tab.is_visible("No skipper")
  })
}

test "a skipper has one boat, which stays in the fleet, whatever an old screen sends"
    with scenarios {
  play(() => {
    ((fatou, _), (_, ami_id)) = (invited("fatou", :secretary), invited("ami"))
    (jamm, ndar) =
      (fatou.send(Server.fleet.add_boat("Jàmm")), fatou.send(Server.fleet.add_boat("Ndar")))
    fatou.send(Server.fleet.add_skipper(jamm, ami_id))
    expect fatou.send(Server.fleet.add_skipper(ndar, ami_id)) fails e
      and e.message == "They already skipper another boat."
    expect fatou.send(Server.fleet.add_skipper(ndar, "nobody")) fails e and e.kind is :not_found

    fatou.send(Server.fleet.remove_skipper(ndar, ami_id))
    boats = fatou.send(Server.fleet.list())
    expect boats.map(boat => boat.skippers.size) == [1, 0]
    expect fatou.send(Server.fleet.remove_boat(Seen.of(boats[0]))) fails e
      and e.message == "Take its skippers off the boat first."
  })
}
