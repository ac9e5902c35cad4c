// These tests break each rule in `State.rules` on purpose. The mutations never do, so nothing else
// would notice if a rule were weakened or removed.

const secretary = Role.secretary.rank()

fn sample_state() -> State {
  var sample = State {}
  sample.boats.insert("jamm", Boat { name: "Jàmm" })
  sample.boats.insert("ndar", Boat { name: "Ndar" })
  sample.skippers.insert("badou", Skipper { boat_id: "jamm" })
  sample.skippers.insert("ami", Skipper { boat_id: "jamm" })
  put_report(edit sample, "ami", "first", report_from("jamm", promised_boats: 4))
  sample
}

const monday = Date { year: 2027, month: 3, day: 1 }

fn report_from(boat_id: Text, promised_boats: LeastBoats = 4) -> Report {
  Report {
    boat_id,
    square: Square { column: 2, row: 2 },
    species: :bonga,
    kilos: 50,
    promised_boats,
  }
}

fn put_report(edit db: State, skipper_id: Str, id: Str, report: Report) {
  db.reports.put((monday, skipper_id, id), Private(skipper_id, report))
}

// Returns the name of the rule that stops `user_id` from making this edit to the sample.
fn broken_rule(user_id: Str, role: Int = 0, make_edit: fn(edit State)) -> Text? {
  before = sample_state()
  var after = copy before, tx = saved_state.fake_tx(user_id, Moment.epoch(), role)
  make_edit(edit after)
  saved_state.run_rules(before, after, edit tx)
  tx.broken_rule.map(error => Text(error.text()))
}

test "only the secretary can set someone else's name" {
  expect broken_rule("ami", db => db.names.put("ami", "Ami")) is none
  expect broken_rule("fatou", secretary, db => db.names.put("ami", "Ami")) is none
  expect broken_rule("badou", db => db.names.put("ami", "Ami"))
    == "only the secretary can set someone else's name"
}

test "only the secretary changes the fleet" {
  rule = "only the secretary changes the fleet"
  expect broken_rule("fatou", secretary, db => db.boats.put("new", Boat { name: "Teranga" }))
    is none
  expect broken_rule("ami", db => db.boats.put(each("new", "jamm"), Boat { name: "Teranga" }))
    == rule
  expect broken_rule("ami", db => db.boats.remove("ndar")) == rule
  expect broken_rule("ami", db => db.skippers.put("ami", Skipper { boat_id: "ndar" })) == rule
}

test "a skipper's boat is in the fleet" {
  rule = "a skipper's boat is in the fleet"
  expect broken_rule("fatou", secretary, db => db.boats.remove("ndar")) is none
  expect broken_rule("fatou", secretary, db => db.boats.remove("jamm")) == rule
  expect broken_rule("fatou", secretary, db => db.skippers.put("ami", Skipper { boat_id: "gone" }))
    == rule
}

test "only the secretary records the agreed number" {
  expect broken_rule("fatou", secretary, db => { db.agreed_boats = 2 }) is none
  expect broken_rule("ami", db => { db.agreed_boats = 2 })
    == "only the secretary records the agreed number"
}

test "only its skipper sends, corrects or withdraws a report" {
  rule = "only its skipper sends, corrects or withdraws a report"
  key: (Date, Text, Text) = (monday, "ami", "first")
  report = Report { ..report_from("jamm"), kilos: 60 }
  expect broken_rule("ami", db => put_report(edit db, "ami", each("first", "new"), report)) is none
  expect broken_rule("ami", db => db.reports.remove(key)) is none
  expect broken_rule(
    "fatou",
    secretary,
    db => put_report(edit db, "ami", each("first", "new"), report),
  ) == rule
  expect broken_rule("badou", db => db.reports.remove(key)) == rule
  expect broken_rule("ami", db => db.reports.put(key, Private("badou", report))) == rule
}

test "a report counts for its skipper's boat" {
  rule = "a report counts for its skipper's boat"
  expect broken_rule("badou", db => put_report(edit db, "badou", "new", report_from("ndar")))
    == rule
  expect broken_rule("ami", db => put_report(edit db, "ami", "first", report_from("ndar"))) == rule
  expect broken_rule("fatou", db => put_report(edit db, "fatou", "new", report_from("jamm")))
    == rule
}

test "a skipper counts for only one boat in a day" {
  broken = broken_rule("ami", secretary, db => {
    db.skippers.put("ami", Skipper { boat_id: "ndar" })
    put_report(edit db, "ami", "second", report_from("ndar"))
  })

  expect broken == "a skipper counts for only one boat in a day"
}

test "a report is promised the agreed number, and keeps it" {
  rule = "a report is promised the agreed number, and keeps it"
  expect broken_rule(
    "ami",
    db => put_report(edit db, "ami", "new", report_from("jamm", promised_boats: 3)),
  ) is none
  expect broken_rule(
    "ami",
    db => put_report(edit db, "ami", "new", report_from("jamm", promised_boats: 2)),
  ) == rule
  expect broken_rule(
    "ami",
    db => put_report(edit db, "ami", "first", report_from("jamm", promised_boats: 3)),
  ) == rule
}
