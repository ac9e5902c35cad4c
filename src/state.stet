// What the server saves, and the rules that it follows. Rows are held in memory, and each change is
// synced to a log on disk before the reply is sent.
import unicode
import server/members
import server/saved_state
import server/store
import ./roles { Role }

// A form shows the message that follows each `where`.
pub type UserName = Text
  where not it.is_blank() and it.char_count() <= 100, "Enter a name of up to 100 characters."

pub type BoatName = Text
  where not it.is_blank() and it.char_count() <= 40, "Enter a name of up to 40 characters."

pub data Boat { name: BoatName }

pub data BoatIndexes { name: store.Index<Text> }

pub BoatIndexes is store.Indexes<Text, Boat> {
  // A boat that was listed twice would count as two.
  fn add_keys(edit self, _id: Text, boat: Boat) { @name.add_unique(unicode.name_key(boat.name)) }
}

pub data Skipper { boat_id: Text }

pub data SkipperIndexes { boat: store.Index<Text> }

pub SkipperIndexes is store.Indexes<Text, Skipper> {
  fn add_keys(edit self, _id: Text, skipper: Skipper) { @boat.add(skipper.boat_id) }
}

pub type State {
  // By user id. Show these to others, and not email addresses.
  pub names: store.Table<Text, UserName> = store.Table(),
  pub boats: store.Table<Text, Boat, store.InMemory, BoatIndexes> = store.Table(),  // by id

  // By user id.
  pub skippers: store.Table<Text, Skipper, store.InMemory, SkipperIndexes> = store.Table(),
}

pub State is store.Tables

pub const database = saved_state.Database<State>.new()

// Users sign in with an email address that they've shown is theirs. Their session is in a cookie.
pub const store_options: saved_state.Options = saved_state.Options {
  members: members.Options {
    token_transport: :cookie,
    names: :confirmed_emails,
    // So that an admin who leaves can be removed by another. Any admin can then demote or disable
    // the rest.
    top_role: Role.admin.rank(),
  },
}

pub State is saved_state.Stored {
  keeps_members = true
  keeps_jobs = true
  staff_role = Role.secretary.rank()  // The lowest rank for an export that takes `Staff`.

  // This runs after every change, whichever mutation made it. If a rule is broken, nothing is
  // saved. `stet prove` shows that no mutation can break one that has a `proved require`.
  fn rules(before: State, after: State, edit tx: saved_state.Tx) {
    State { names, boats, skippers } = after
    is_secretary = tx.role >= Role.secretary.rank()

    only_own_name = names.all_changes(before.names, (member_id, _, _) => member_id == tx.user_id)
    tx.guard_rule("only the secretary can set someone else's name", only_own_name or is_secretary)

    same_fleet = boats.all_changes(before.boats, (_, _, _) => false)
      and skippers.all_changes(before.skippers, (_, _, _) => false)
    kept_fleet = tx.keeps_rule("only the secretary changes the fleet", same_fleet or is_secretary)
    proved require kept_fleet
  }

  fn invariants(before: State, after: State, edit checks: saved_state.Checks) {
    State { boats, skippers, .. } = after

    has_boat = skippers.all_new_values(before.skippers, it => it.boat_id, id => boats.has(id))
      and boats.all_changes(before.boats, (id, _, _) => {
        boats.has(id) or skippers.count_by(it => it.boat, id) == 0
      })

    checks.guard_rule("a skipper's boat is in the fleet", has_boat)
  }
}

// Returns none if this member isn't a skipper.
pub fn State.boat_name_of(self, member_id: Str) -> Text? {
  skipper = try @skippers.get(member_id)
  @boats.get(skipper.boat_id)?.name
}
