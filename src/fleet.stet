// The cooperative's boats. Every member sees the list, so a made-up boat can be noticed for as long
// as it's there.
import calls { Edit, Seen }
import unicode
import extra/text_order
import server/backend { Staff, Tx, User }
import ./account
import ./calendar { date_in_senegal }
import ./spelling { as_read }
import ./state { State }

pub type BoatName = state.BoatName

pub data Skipper { key id: Text, name: Text }
pub data Boat { key id: Text, name: BoatName, skippers: List<Skipper> }

export query list(_user: User, db: State) -> List<Boat> {
  var boats = db.boats.all().keys().map(id => saved_boat(db, id))
  text_order.sort_by(edit boats, boat => boat.name)
  boats
}

export mutation add_boat(_: Staff, edit db: State, edit tx: Tx, name: BoatName) -> Text {
  id = last_removed(db, name) else tx.new_id()
  db.removed_boats.remove(id)
  db.boats.insert(id, state.Boat { name: free_name(db, id, name) })
  id
}

export mutation rename_boat(_: Staff, edit db: State, id: Text, name: Edit<BoatName>) -> BoatName {
  new_name = free_name(db, id, name.over(saved_boat(db, id).name))
  db.boats.put(id, state.Boat { name: new_name })
  new_name
}

export mutation remove_boat(_: Staff, edit db: State, seen: Seen<Boat>) {
  id = seen.value.id
  boat = saved_boat(db, id)
  seen.check_unchanged(boat)
  if not boat.skippers.is_empty() { fail calls.invalid("Take its skippers off the boat first.") }
  db.boats.remove(id)
  latest = db.removed_boats.all().values().map(it => it.order).max() else 0
  db.removed_boats.put(id, state.RemovedBoat { name: boat.name, order: latest + 1 })
}

export mutation add_skipper(_: Staff, edit db: State, edit tx: Tx, boat_id: Text, member_id: Text) {
  _ = saved_boat(db, boat_id)
  if not db.names.has(member_id) { fail calls.not_found("They're no longer a member.") }
  if db.skippers.get(member_id) is some(skipper) {
    if skipper.boat_id == boat_id { return }
    fail calls.invalid("They already skipper another boat.")
  }

  db.skippers.insert(member_id, state.Skipper { boat_id, since: date_in_senegal(tx.now) })
}

// This names the boat too, so that an old screen can't take someone off the boat they've moved to.
export mutation remove_skipper(
  _: Staff,
  edit db: State,
  edit tx: Tx,
  boat_id: Text,
  member_id: Text,
) {
  if db.skippers.get(member_id)?.boat_id == boat_id {
    db.take_off_boat(member_id, date_in_senegal(tx.now))
  }
}

fn saved_boat(db: State, id: Str) -> Boat {
  saved = db.boats.get(id) else fail calls.not_found("That boat has been removed.")
  member_ids = db.skippers.all_with_key(it => it.boat, id).keys()
  skippers =
    member_ids.map(member_id => Skipper { id: member_id, name: account.name_of(db, member_id) })
  Boat { id, name: saved.name, skippers }
}

// Returns the name without spaces around it, or refuses if another boat has it.
fn free_name(db: State, id: Str, typed: BoatName) -> BoatName {
  name = BoatName.of(Text(unicode.trim(typed)))
    else fail calls.invalid("Enter a name of up to 40 characters.", field: "name")

  (sought, boats) = (as_read(name), db.boats.all().to_list())
  if boats.any(((other_id, other)) => other_id != id and as_read(other.name) == sought) {
    fail calls.invalid("Another boat has that name.", field: "name")
  }

  name
}

// Several removed boats may have one name, since another boat can be renamed to it once it's free.
fn last_removed(db: State, name: Str) -> Text? {
  sought = as_read(name)
  namesakes = db.removed_boats.all().to_list().filter(((_, boat)) => as_read(boat.name) == sought)
  namesakes.max_by(((_, boat)) => boat.order).map(((id, _)) => copy id)
}
