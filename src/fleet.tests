import test_tabs { css }
import server/scenarios { anonymous }
import ./main { play }
import ./people { invited }

test "the secretary adds, renames and removes a boat" with scenarios, test_tabs {
  play(() => {
    tab = invited("fatou", :secretary).0.open_tab("/fleet")
    expect tab.is_visible("No boats are listed yet.")
    for name in ["Teranga", "Jàmm"] {
      tab.type("New boat's name", name)
      tab.click("Add boat")
    }

    expect tab.texts(css(".boat h2")) == ["Jàmm", "Teranga"]
    tab.click("Options for Jàmm")
    tab.click("Rename")
    tab.type("Boat's name", "Yaakaar")
    tab.click("Save")
    expect tab.texts(css(".boat h2")) == ["Teranga", "Yaakaar"]

    tab.click("Options for Teranga")
    tab.click("Remove")
    tab.click("Remove boat")
    expect tab.texts(css(".boat h2")) == ["Yaakaar"]
  })
}

test "no two boats have the same name, however it's typed" with scenarios {
  play(() => {
    (fatou, _) = invited("fatou", :secretary)
    _ = fatou.send(Server.fleet.add_boat("Jàmm"))
    id = fatou.send(Server.fleet.add_boat("Ndar"))
    expect fatou.send(Server.fleet.add_boat(" JÀMM ")) fails e
      and e.message == "Another boat has that name."
    expect fatou.send(Server.fleet.rename_boat(id, Edit.of("Ndar", "jàmm"))) fails e
      and e.message == "Another boat has that name."
    expect fatou.send(Server.fleet.rename_boat(id, Edit.of("Ndar", " NDAR"))) == "NDAR"
  })
}

test "a member sees the boats but can't change them" with scenarios, test_tabs {
  play(() => {
    ((fatou, _), (ami, _)) = (invited("fatou", :secretary), invited("ami"))
    boat = Boat { id: fatou.send(Server.fleet.add_boat("Jàmm")), name: "Jàmm" }
    tab = ami.open_tab("/fleet")
    expect tab.texts(css(".boat h2")) == ["Jàmm"] and tab.count(css("main button")) == 0

    expect ami.send(Server.fleet.add_boat("Ndar")) fails e and e.kind is :forbidden
    expect ami.send(Server.fleet.rename_boat(boat.id, Edit.of("Jàmm", "Ndar"))) fails e
      and e.kind is :forbidden
    expect ami.send(Server.fleet.remove_boat(Seen.of(boat))) fails e and e.kind is :forbidden
    expect anonymous().send(Server.fleet.list()) fails e and e.kind is :signed_out
  })
}
