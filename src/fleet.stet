// The cooperative's boats. Every member sees the list, so nobody can quietly add a made-up boat to
// reach the agreed number.
import calls { Edit, Seen }
import unicode
import extra/text_order
import server/backend { Staff, Tx, User }
import ./state { State }

pub type BoatName = state.BoatName

pub data Boat { key id: Text, name: BoatName }

export query list(_user: User, db: State) -> List<Boat> {
  var boats = db.boats.all().map(row => Boat { id: row.key(), name: row.value().name })
  text_order.sort_by(edit boats, boat => boat.name)
  boats
}

export mutation add_boat(_: Staff, edit db: State, edit tx: Tx, name: BoatName) -> Text {
  id = tx.new_id()
  db.boats.insert(id, state.Boat { name: free_name(db, id, name) })
  id
}

export mutation rename_boat(_: Staff, edit db: State, id: Text, name: Edit<BoatName>) -> BoatName {
  new_name = free_name(db, id, name.over(saved_boat(db, id).name))
  db.boats.put(id, state.Boat { name: new_name })
  new_name
}

export mutation remove_boat(_: Staff, edit db: State, seen: Seen<Boat>) {
  id = seen.value.id
  seen.check_unchanged(saved_boat(db, id))
  db.boats.remove(id)
}

fn saved_boat(db: State, id: Str) -> Boat {
  saved = db.boats.get(id) else fail calls.not_found("That boat has been removed.")
  Boat { id, name: saved.name }
}

// Returns the name without spaces around it, or refuses if another boat has it.
fn free_name(db: State, id: Str, typed: BoatName) -> BoatName {
  name = BoatName.of(Text(unicode.trim(typed)))
    else fail calls.invalid("Enter a name of up to 40 characters.", field: "name")

  if db.boats.find(it => it.name, unicode.name_key(name)) is some((other_id, _))
      and other_id != id {
    fail calls.invalid("Another boat has that name.", field: "name")
  }

  name
}
