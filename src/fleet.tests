import random
import test_tabs { css }
import server/scenarios { anonymous, kill, move_clock, start }
import ./cooperative {
  boat_of, close, expect_p_counts_once, invited, move_to_new_boat, put_on_new_boat,
  remove_from_fleet, report, second_skipper, secretary, skipper, today,
}
import ./main { play }
import ./news

test "the secretary adds, renames and removes a boat" with scenarios, test_tabs {
  play(() => {
    tab = invited("fatou", :secretary).0.open_tab("/fleet")
    expect tab.is_visible("No boats are listed yet.")
    for name in ["Teranga", "Jàmm"] {
      tab.type("New boat's name", name)
      tab.click("Add boat")
    }

    expect tab.texts(css(".boat h2")) == ["Jàmm", "Teranga"]
    tab.click("Options for Jàmm")
    tab.click("Rename")
    tab.type("Boat's name", "Yaakaar")
    tab.click("Save")
    expect tab.texts(css(".boat h2")) == ["Teranga", "Yaakaar"]

    tab.click("Options for Teranga")
    tab.click("Remove")
    tab.click("Remove boat")
    expect tab.texts(css(".boat h2")) == ["Yaakaar"]
  })
}

test "no two boats have the same name, however it's typed" with scenarios {
  play(() => {
    (fatou, _) = invited("fatou", :secretary)
    _ = fatou.send(Server.fleet.add_boat("Jàmm"))
    id = fatou.send(Server.fleet.add_boat("Ndar"))
    expect fatou.send(Server.fleet.add_boat(" JÀMM ")) fails e
      and e.message == "Another boat has that name."
    expect fatou.send(Server.fleet.rename_boat(id, Edit.of("Ndar", "jàmm"))) fails e
      and e.message == "Another boat has that name."
    expect fatou.send(Server.fleet.rename_boat(id, Edit.of("Ndar", " NDAR"))) == "NDAR"
  })
}

test "a boat can't be listed again with an extra space in its name" with scenarios {
  play(() => {
    (fatou, _) = invited("fatou", :secretary)
    _ = fatou.send(Server.fleet.add_boat("Mame Diarra"))
    expect fatou.send(Server.fleet.add_boat("Mame  Diarra")) fails e
      and e.message == "Another boat has that name."
  })
}

// Spells the words in a way that a phone or a paste might, and that reads the same on a screen.
fn any_spelling(words: [Str], edit rng: random.Rng) -> BoatName {
  gaps: [Str] = [" ", "  ", "\u{a0}", "\t", "\u{202f} ", " \u{200b} "]
  unseen: [Str] = ["", "", "\u{200b}", "\u{200e}", "\u{ad}", "\u{feff}"]
  var typed = ""
  for i, word in words {
    if i > 0 or rng.below(2) == 0 { typed.add(gaps[rng.below(gaps.size)]) }
    cased = if rng.below(2) == 0 { unicode.upper(word) } else { Text(word) }
    typed.add(if rng.below(2) == 0 { unicode.nfd(cased) } else { cased })
    typed.add(unseen[rng.below(unseen.size)])
  }

  BoatName.of(typed) else panic("these words are short")
}

test "a name is taken just when no other boat's reads the same" (seed: u64) with scenarios {
  set_time_limit(2m)
  play(() => {
    (fatou, _) = invited("fatou", :secretary)
    names: List<List<Str>> = [
      ["Mame", "Diarra"],
      ["Mamediarra"],
      ["Mame"],
      ["Jàmm", "ak", "Xéewal"],
      ["Jàmm"],
      ["Jamm"],
    ]
    var rng = random.new(seed), listed = Map<Text, Int>()
    for _ in 0..20 {
      choice = rng.below(names.size)
      name = any_spelling(names[choice], edit rng)
      boats = fatou.send(Server.fleet.list())
      renamed = boats.get(rng.below(boats.size * 2 + 1))
      is_free = listed.all((id, other) => other != choice or id == renamed?.id)

      id = (if renamed is some(boat) {
        _ = fatou.send(Server.fleet.rename_boat(boat.id, Edit.of(boat.name, name)))
        copy boat.id
      } else {
        fatou.send(Server.fleet.add_boat(name))
      }) catch refusal {
        expect not is_free and refusal.message == "Another boat has that name."
        continue
      }

      expect is_free
      listed[id] = choice
    }
  })
}

test "a member sees the boats but can't change them" with scenarios, test_tabs {
  play(() => {
    ((fatou, _), (ami, ami_id)) = (invited("fatou", :secretary), invited("ami"))
    boat = Boat { id: fatou.send(Server.fleet.add_boat("Jàmm")), name: "Jàmm", skippers: [] }
    tab = ami.open_tab("/fleet")
    expect tab.texts(css(".boat h2")) == ["Jàmm"] and tab.count(css("main button")) == 0

    expect ami.send(Server.fleet.add_boat("Ndar")) fails e and e.kind is :forbidden
    expect ami.send(Server.fleet.rename_boat(boat.id, Edit.of("Jàmm", "Ndar"))) fails e
      and e.kind is :forbidden
    expect ami.send(Server.fleet.remove_boat(Seen.of(boat))) fails e and e.kind is :forbidden
    expect ami.send(Server.fleet.add_skipper(boat.id, ami_id)) fails e and e.kind is :forbidden
    expect ami.send(Server.fleet.remove_skipper(boat.id, ami_id)) fails e and e.kind is :forbidden
    expect anonymous().send(Server.fleet.list()) fails e and e.kind is :signed_out
  })
}

test "the secretary puts a member on a boat, and takes them off" with scenarios, test_tabs {
  play(() => {
    ((fatou, _), (_, ami_id)) = (invited("fatou", :secretary), invited("ami"))
    _ = fatou.send(Server.fleet.add_boat("Jàmm"))
    tab = fatou.open_tab("/fleet")
    tab.click("Add a skipper to Jàmm")
    tab.type("Member", ami_id)
    tab.click("Add skipper")
    expect tab.texts(css(".boat .skipper-name")) == ["ami"]
    tab.click("Take ami off Jàmm")
    expect tab.is_visible("No skipper")
  })
}

test "a skipper has one boat, which stays in the fleet, whatever an old screen sends"
    with scenarios {
  play(() => {
    ((fatou, _), (_, ami_id)) = (invited("fatou", :secretary), invited("ami"))
    (jamm, ndar) =
      (fatou.send(Server.fleet.add_boat("Jàmm")), fatou.send(Server.fleet.add_boat("Ndar")))
    fatou.send(Server.fleet.add_skipper(jamm, ami_id))
    expect fatou.send(Server.fleet.add_skipper(ndar, ami_id)) fails e
      and e.message == "They already skipper another boat."
    expect fatou.send(Server.fleet.add_skipper(ndar, "nobody")) fails e and e.kind is :not_found

    fatou.send(Server.fleet.remove_skipper(ndar, ami_id))
    boats = fatou.send(Server.fleet.list())
    expect boats.map(boat => boat.skippers.size) == [1, 0]
    expect fatou.send(Server.fleet.remove_boat(Seen.of(boats[0]))) fails e
      and e.message == "Take its skippers off the boat first."
  })
}

// ## Each boat counts once

test "two skippers of one boat count as one" with scenarios {
  play(() => {
    fatou = secretary()
    (ami, badou) = (skipper(fatou, "ami"), skipper(fatou, "badou"))
    coumba = second_skipper(fatou, "coumba", "ami")
    for member in [copy ami, badou, coumba] { _ = report(member, "C3", 100) }
    close(fatou)
    expect ami.send(Server.news.of_day(today)).areas.is_empty()
  })
}

test "a skipper who has moved on still reports an earlier day for their old boat" with scenarios {
  play(() => {
    fatou = secretary()
    (ami, badou) = (skipper(fatou, "ami"), skipper(fatou, "badou"))
    coumba = second_skipper(fatou, "coumba", "ami")
    monday = today
    _ = (report(ami, "C3", 100, day: monday), report(badou, "C3", 100, day: monday))

    move_clock(24h)
    move_to_new_boat(fatou, "coumba", "Ndar")
    _ = report(coumba, "C3", 100, day: monday)

    close(fatou, monday)
    expect ami.send(Server.news.of_day(monday)).areas.is_empty()
  })
}

test "a boat that's removed and added again counts as one" with scenarios {
  play(() => {
    fatou = secretary()
    (ami, badou, (coumba, _)) = (skipper(fatou, "ami"), skipper(fatou, "badou"), invited("coumba"))
    _ = (report(ami, "C3", 100), report(badou, "C3", 100))

    boat = boat_of(fatou, "ami")
    _ = remove_from_fleet(fatou, boat.id)
    put_on_new_boat(fatou, "coumba", boat.name)
    _ = report(coumba, "C3", 100)

    close(fatou)
    expect ami.send(Server.news.of_day(today)).areas.is_empty()
  })
}

test "a boat that's added again counts once, though another was removed under its name"
    with scenarios {
  (is_p_added_first, does_restart) = (each(false, true), each(false, true))
  play(() => {
    fatou = secretary()
    names: List<BoatName> = if is_p_added_first { ["P", "PP"] } else { ["PP", "P"] }
    ids = names.map(name => fatou.send(Server.fleet.add_boat(name)))
    (kept, mistake) = if is_p_added_first { (ids[1], ids[0]) } else { (ids[0], ids[1]) }
    _ = remove_from_fleet(fatou, mistake)
    _ = fatou.send(Server.fleet.rename_boat(kept, Edit.of("PP", "P")))

    ((ami, ami_id), (badou, badou_id)) = (invited("ami"), invited("badou"))
    for id in [ami_id, badou_id] { fatou.send(Server.fleet.add_skipper(kept, id)) }
    _ = (report(ami, "C3", 100), report(skipper(fatou, "q"), "C3", 40))

    crew = remove_from_fleet(fatou, kept)
    if does_restart {
      kill()
      start([])
    }

    again = fatou.send(Server.fleet.add_boat("P"))
    for id in crew { fatou.send(Server.fleet.add_skipper(again, id)) }
    expect_p_counts_once(fatou, ami, badou)
  })
}

// With so few names, boats often take each other's. The clock goes back too, since the order in
// which they were removed mustn't depend on it.
test "adding a name brings back the last boat that was removed under it, or else a new one" (
  seed: u64,
) with scenarios {
  set_time_limit(2m)
  play(() => {
    fatou = secretary()
    names: List<List<Str>> = [["Mame", "Diarra"], ["Jàmm"], ["Jamm"]]
    var rng = random.new(seed), known = Set<Text>()

    // For each name, the boat that has it, and those that were removed under it, oldest first.
    var listed: List<Text?> = List.filled(names.size, none)
    var removed = List.filled(names.size, List<Text>())
    for _ in 0..60 {
      if rng.below(20) == 0 {
        kill()
        move_clock(-5m)
        start([])
      }

      (choice, other) = (rng.below(names.size), rng.below(names.size))
      if listed[choice].take() is some(id) {
        if listed[other] is none and other != choice {
          boats = fatou.send(Server.fleet.list())
          was = boats.first_where(it => it.id == id)?.name else panic("it's listed")
          renaming = Edit.of(was, any_spelling(names[other], edit rng))
          _ = fatou.send(Server.fleet.rename_boat(id, renaming))
          listed[other] = id
        } else {
          _ = remove_from_fleet(fatou, id)
          removed[choice].push(id)
        }
      } else {
        id = fatou.send(Server.fleet.add_boat(any_spelling(names[choice], edit rng)))
        if removed[choice].pop() is some(last) { expect id == last } else { expect known.add(id) }
        listed[choice] = id
      }
    }
  })
}
