// These tests break each rule in `State.rules` on purpose. The mutations never do, so nothing else
// would notice if a rule were weakened or removed.

const secretary = Role.secretary.rank()

fn sample_state() -> State {
  var sample = State {}
  sample.boats.insert("jamm", Boat { name: "Jàmm" })
  sample.boats.insert("ndar", Boat { name: "Ndar" })
  sample.skippers.insert("ami", Skipper { boat_id: "jamm" })
  sample
}

// Returns the name of the rule that stops `user_id` from making this edit to the sample.
fn broken_rule(user_id: Str, role: Int = 0, make_edit: fn(edit State)) -> Text? {
  before = sample_state()
  var after = copy before, tx = saved_state.fake_tx(user_id, Moment.epoch(), role)
  make_edit(edit after)
  saved_state.run_rules(before, after, edit tx)
  tx.broken_rule.map(error => Text(error.text()))
}

test "only the secretary can set someone else's name" {
  expect broken_rule("ami", db => db.names.put("ami", "Ami")) is none
  expect broken_rule("fatou", secretary, db => db.names.put("ami", "Ami")) is none
  expect broken_rule("badou", db => db.names.put("ami", "Ami"))
    == "only the secretary can set someone else's name"
}

test "only the secretary changes the fleet" {
  rule = "only the secretary changes the fleet"
  expect broken_rule("fatou", secretary, db => db.boats.put("new", Boat { name: "Teranga" }))
    is none
  expect broken_rule("ami", db => db.boats.put(each("new", "jamm"), Boat { name: "Teranga" }))
    == rule
  expect broken_rule("ami", db => db.boats.remove("ndar")) == rule
  expect broken_rule("ami", db => db.skippers.put("ami", Skipper { boat_id: "ndar" })) == rule
}

test "a skipper's boat is in the fleet" {
  rule = "a skipper's boat is in the fleet"
  expect broken_rule("fatou", secretary, db => db.boats.remove("ndar")) is none
  expect broken_rule("fatou", secretary, db => db.boats.remove("jamm")) == rule
  expect broken_rule("fatou", secretary, db => db.skippers.put("ami", Skipper { boat_id: "gone" }))
    == rule
}
