// These tests break each rule in `State.rules` on purpose. The mutations never do, so nothing else
// would notice if a rule were weakened or removed.

const secretary = Role.secretary.rank()

fn sample_state() -> State {
  var sample = State {}
  sample.boats.insert("jamm", Boat { name: "Jàmm" })
  sample.boats.insert("ndar", Boat { name: "Ndar" })
  sample.skippers.insert("badou", Skipper { boat_id: "jamm" })
  sample.skippers.insert("ami", Skipper { boat_id: "jamm" })
  put_report(edit sample, "ami", "first", report_from("jamm", promised_boats: 4))
  sample
}

const monday = Date { year: 2027, month: 3, day: 1 }

fn report_from(boat_id: Text, promised_boats: LeastBoats = 4) -> Report {
  Report {
    boat_id,
    square: Square { column: 2, row: 2 },
    species: :bonga,
    kilos: 50,
    promised_boats,
  }
}

fn put_report(edit db: State, skipper_id: Str, id: Str, report: Report) {
  db.reports.put((monday, skipper_id, id), Private(skipper_id, report))
}

const change_day = time.date(Moment.epoch())  // The day of each edit that gives no time.

// Returns the name of the rule that stops `user_id` from making this edit to the sample.
fn broken_rule(user_id: Str, role: Int = 0, make_edit: fn(edit State)) -> Text? {
  broken_rule_in(sample_state(), user_id, role, make_edit)
}

fn broken_rule_in(
  before: State,
  user_id: Str,
  role: Int,
  at: Moment = Moment.epoch(),
  make_edit: fn(edit State),
) -> Text? {
  var after = copy before, tx = saved_state.fake_tx(user_id, at, role)
  make_edit(edit after)
  saved_state.run_rules(before, after, edit tx)
  tx.broken_rule.map(error => Text(error.text()))
}

test "only the secretary can set someone else's name" {
  expect broken_rule("ami", db => db.names.put("ami", "Ami")) is none
  expect broken_rule("fatou", secretary, db => db.names.put("ami", "Ami")) is none
  expect broken_rule("badou", db => db.names.put("ami", "Ami"))
    == "only the secretary can set someone else's name"
}

test "nobody replaces someone else's name" {
  var named = sample_state()
  named.names.insert("ami", "Ami")
  expect broken_rule_in(named, "ami", 0, db => db.names.put("ami", "Aminata")) is none
  expect broken_rule_in(named, "fatou", secretary, db => db.names.remove("ami")) is none
  expect broken_rule_in(named, "fatou", secretary, db => db.names.put("ami", "Badou"))
    == "nobody replaces someone else's name"
}

test "only the secretary changes the fleet" {
  rule = "only the secretary changes the fleet"
  expect broken_rule("fatou", secretary, db => db.boats.put("new", Boat { name: "Teranga" }))
    is none
  expect broken_rule("ami", db => db.boats.put(each("new", "jamm"), Boat { name: "Teranga" }))
    == rule
  expect broken_rule("ami", db => db.boats.remove("ndar")) == rule
  expect broken_rule("ami", db => db.removed_boats.put("jamm", RemovedBoat { name: "Teranga" }))
    == rule
  expect broken_rule("ami", db => db.skippers.put("ami", Skipper { boat_id: "ndar" })) == rule
  expect broken_rule("ami", db => db.former_boats.put(("ami", monday), "ndar")) == rule
}

test "a day that's over keeps its skippers' boats" {
  rule = "a day that's over keeps its skippers' boats"
  yesterday = Date { year: 1969, month: 12, day: 31 }
  newcomer = Skipper { boat_id: "ndar", since: change_day }
  expect broken_rule("fatou", secretary, db => db.take_off_boat("ami", change_day)) is none
  expect broken_rule("fatou", secretary, db => db.skippers.put("dior", newcomer)) is none
  expect broken_rule("fatou", secretary, db => db.skippers.remove("ami")) == rule
  expect broken_rule("fatou", secretary, db => db.skippers.put("ami", newcomer)) == rule
  expect broken_rule("fatou", secretary, db => db.former_boats.put(("dior", yesterday), "ndar"))
    == rule
}

test "a skipper's boat is in the fleet" {
  rule = "a skipper's boat is in the fleet"
  expect broken_rule("fatou", secretary, db => db.boats.remove("ndar")) is none
  expect broken_rule("fatou", secretary, db => db.boats.remove("jamm")) == rule
  expect broken_rule("fatou", secretary, db => {
    db.take_off_boat("ami", change_day)
    db.skippers.put("ami", Skipper { boat_id: "gone", since: change_day })
  }) == rule
}

test "only the secretary records the agreed number" {
  expect broken_rule("fatou", secretary, db => { db.agreed_boats = 2 }) is none
  expect broken_rule("ami", db => { db.agreed_boats = 2 })
    == "only the secretary records the agreed number"
}

test "only its skipper sends, corrects or withdraws a report" {
  rule = "only its skipper sends, corrects or withdraws a report"
  key: (Date, Text, Text) = (monday, "ami", "first")
  report = Report { ..report_from("jamm"), kilos: 60 }
  expect broken_rule("ami", db => put_report(edit db, "ami", each("first", "new"), report)) is none
  expect broken_rule("ami", db => db.reports.remove(key)) is none
  expect broken_rule(
    "fatou",
    secretary,
    db => put_report(edit db, "ami", each("first", "new"), report),
  ) == rule
  expect broken_rule("badou", db => db.reports.remove(key)) == rule
  expect broken_rule("ami", db => db.reports.put(key, Private("badou", report))) == rule
}

test "a report counts for its skipper's boat" {
  rule = "a report counts for its skipper's boat"
  expect broken_rule("badou", db => put_report(edit db, "badou", "new", report_from("ndar")))
    == rule
  expect broken_rule("ami", db => put_report(edit db, "ami", "first", report_from("ndar"))) == rule
  expect broken_rule("fatou", db => put_report(edit db, "fatou", "new", report_from("jamm")))
    == rule
}

test "a report for an earlier day counts for the boat that its skipper had that day" {
  var moved = sample_state()
  moved.take_off_boat("badou", monday)
  moved.skippers.put("badou", Skipper { boat_id: "ndar", since: monday.plus_days(1) })
  expect broken_rule_in(
    moved,
    "badou",
    0,
    db => put_report(edit db, "badou", "new", report_from("jamm")),
  ) is none
  expect broken_rule_in(
    moved,
    "badou",
    0,
    db => put_report(edit db, "badou", "new", report_from("ndar")),
  ) == "a report counts for its skipper's boat"
}

test "a skipper counts for only one boat in a day" {
  broken = broken_rule("ami", secretary, db => {
    db.skippers.put("ami", Skipper { boat_id: "ndar" })
    put_report(edit db, "ami", "second", report_from("ndar"))
  })

  expect broken == "a skipper counts for only one boat in a day"
}

// Reports that Ami has sent for Monday, each with its square's name as its id.
fn with_reports_in(squares: [Str]) -> State {
  var db = sample_state()
  db.reports.remove((monday, "ami", "first"))
  for at in squares { put_report(edit db, "ami", at, report_at(at)) }
  db
}

fn report_at(at: Str) -> Report { Report { ..report_from("jamm"), square: grid.square(at) } }

test "no report takes a skipper into a fourth part in a day" {
  rule = "no report takes a skipper into a fourth part in a day"
  three = with_reports_in(["A1", "B2", "C1", "E1"])
  expect broken_rule_in(
    three,
    "ami",
    0,
    db => put_report(edit db, "ami", each("new", "B2"), report_at("G1")),
  ) == rule
  expect broken_rule_in(three, "ami", 0, db => put_report(edit db, "ami", "E1", report_at("G1")))
    is none
  expect broken_rule_in(
    three,
    "badou",
    0,
    db => put_report(edit db, "badou", "new", report_at("G1")),
  ) is none

  five = with_reports_in(["A1", "C1", "E1", "G1", "A3"])
  expect broken_rule_in(five, "ami", 0, db => put_report(edit db, "ami", "A3", report_at("H8")))
    == rule
  expect broken_rule_in(five, "ami", 0, db => put_report(edit db, "ami", "new", report_at("B2")))
    is none
  expect broken_rule_in(five, "ami", 0, db => db.reports.remove((monday, "ami", "A1"))) is none
}

test "a report is promised the agreed number, and keeps it" {
  rule = "a report is promised the agreed number, and keeps it"
  expect broken_rule(
    "ami",
    db => put_report(edit db, "ami", "new", report_from("jamm", promised_boats: 3)),
  ) is none
  expect broken_rule(
    "ami",
    db => put_report(edit db, "ami", "new", report_from("jamm", promised_boats: 2)),
  ) == rule
  expect broken_rule(
    "ami",
    db => put_report(edit db, "ami", "first", report_from("jamm", promised_boats: 3)),
  ) == rule
}

// ## Closing a day

const around_c3 = grid.Block { west: 1, east: 1, north: 1, south: 1 }

// Monday's news, once three more boats have reported from Ami's square and one from far away.
const fair_day = ClosedDay {
  tally: Tally { boats: 5, reports: 5, kilos: 250, least_boats: 4 },
  summary: Summary {
    areas: [Area { block: around_c3, boats: 4, kilos: 200, species: [:bonga] }],
    withheld_kilos: 50,
  },
}

fn busy_monday() -> State {
  var db = sample_state()
  for name in ["b", "c", "d"] {
    put_report(edit db, name, "first", report_from(name, promised_boats: 3))
  }

  put_report(edit db, "e", "first", Report {
    ..report_from("e"),
    square: Square { column: 4, row: 2 },
  })

  db
}

fn closed_monday() -> State {
  var db = busy_monday()
  db.closed_days.insert(monday, fair_day)
  db
}

fn broken_by_closing(spoil: fn(edit ClosedDay)) -> Text? {
  var closed = copy fair_day
  spoil(edit closed)
  broken_rule_in(busy_monday(), "fatou", secretary, db => db.closed_days.put(monday, closed))
}

test "only the secretary closes a day" {
  expect broken_by_closing(_ => {}) is none
  expect broken_rule_in(busy_monday(), "ami", 0, db => db.closed_days.put(monday, fair_day))
    == "only the secretary closes a day"
}

test "a closed day never changes, and nor do its reports" {
  rule = "a closed day never changes, and nor do its reports"
  expect broken_rule_in(closed_monday(), "fatou", secretary, db => db.closed_days.remove(monday))
    == rule
  expect broken_rule_in(
    closed_monday(),
    "ami",
    0,
    db => db.reports.remove((monday, "ami", "first")),
  ) == rule
  expect broken_rule_in(
    closed_monday(),
    "ami",
    0,
    db => put_report(edit db, "ami", "new", report_from("jamm")),
  ) == rule
}

test "a day's news is true to its reports, and keeps their promises" {
  rule = "a day's news is true to its reports, and keeps their promises"
  expect broken_by_closing(it => { it.tally.least_boats = each(3, 5) }) == rule
  expect broken_by_closing(it => { it.tally.kilos = 200 }) == rule
  expect broken_by_closing(it => { it.tally.boats = each(4, 6) }) == rule
  expect broken_by_closing(it => { it.tally.reports = each(4, 6) }) == rule
  expect broken_by_closing(it => { it.summary.withheld_kilos = 0 }) == rule
  expect broken_by_closing(it => { it.summary.areas[0].kilos = 250 }) == rule
  expect broken_by_closing(it => { it.summary.areas[0].boats = 5 }) == rule
  expect broken_by_closing(it => it.summary.areas[0].species.push(:grouper)) == rule
  expect broken_by_closing(it => it.summary.areas.push(fair_day.summary.areas[0])) == rule
}

test "a day isn't closed with a higher number than anyone was promised, or with no reports" {
  rule = "a day's news is true to its reports, and keeps their promises"
  all_withheld = ClosedDay {
    tally: Tally { ..fair_day.tally, least_boats: 10 },
    summary: Summary { areas: [], withheld_kilos: 250 },
  }

  expect broken_by_closing(it => { it = all_withheld }) == rule

  nothing = ClosedDay {
    tally: Tally { boats: 0, reports: 0, kilos: 0, least_boats: 3 },
    summary: Summary { areas: [], withheld_kilos: 0 },
  }

  expect broken_rule_in(State {}, "fatou", secretary, db => db.closed_days.put(monday, nothing))
    == rule
}

test "a day isn't closed with a lower number than the one that's agreed by then" {
  var db = busy_monday()
  db.agreed_boats = 5
  expect broken_rule_in(db, "fatou", secretary, it => it.closed_days.put(monday, fair_day))
    == "a day's news is true to its reports, and keeps their promises"
}

test "a closed day's figures can't be replaced, even by true ones" {
  without_species = ClosedDay {
    ..fair_day,
    summary: Summary {
      ..fair_day.summary,
      areas: [Area { ..fair_day.summary.areas[0], species: [] }],
    },
  }

  expect broken_rule_in(
    closed_monday(),
    "fatou",
    secretary,
    db => db.closed_days.put(monday, without_species),
  ) == "a closed day never changes, and nor do its reports"
}

// ## Late catches

fn put_late(edit db: State, skipper_id: Str, id: Str, report: Report) {
  db.late_catches.put((monday, skipper_id, id), Private(skipper_id, report))
}

// Ami has a report in C3, and late catches in A1 and C1.
fn late_monday() -> State {
  var db = closed_monday()
  for at in ["A1", "C1"] { put_late(edit db, "ami", at, report_at(at)) }
  db
}

fn broken_by_late(user_id: Str, at: Moment = end_of_sunday(), make_edit: fn(edit State)) -> Text? {
  broken_rule_in(late_monday(), user_id, secretary, at: at, make_edit)
}

fn end_of_sunday() -> Moment {
  time.parse("2027-03-07T23:59:59.999Z") else panic("it's a time")
}

test "a late catch is for a closed day, and is fixed once that's final" {
  rule = "a late catch is for a closed day, and is fixed once that's final"
  expect broken_rule("ami", db => put_late(edit db, "ami", "new", report_at("A1"))) == rule
  for at in [end_of_sunday(), end_of_sunday() + 1ms] {
    broken = if at > end_of_sunday() { some(rule) } else { none }
    for id in ["new", "A1"] {
      expect broken_by_late("ami", at: at, db => put_late(edit db, "ami", id, report_at("B2")))
        == broken
    }

    expect broken_by_late("ami", at: at, db => db.late_catches.remove((monday, "ami", "A1")))
      == broken
  }
}

test "a late catch has a report's rules on its skipper, its boat and its parts" {
  not_own = "only its skipper sends, corrects or withdraws a report"
  expect broken_by_late("badou", db => put_late(edit db, "ami", "new", report_at("A1"))) == not_own
  expect broken_by_late("badou", db => db.late_catches.remove((monday, "ami", "A1"))) == not_own
  expect broken_by_late("badou", db => put_late(edit db, "badou", "new", report_from("ndar")))
    == "a report counts for its skipper's boat"
  expect broken_rule_in(closed_monday(), "ami", secretary, db => {
    db.skippers.put("ami", Skipper { boat_id: "ndar" })
    put_late(edit db, "ami", "new", report_from("ndar"))
  }) == "a skipper counts for only one boat in a day"

  expect broken_by_late("ami", db => put_late(edit db, "ami", "new", report_at("H8")))
    == "no report takes a skipper into a fourth part in a day"
  expect broken_by_late("ami", db => put_late(edit db, "ami", "C1", report_at("H8"))) is none
}

test "a day is marked final only once its week is over, and stays so" {
  rule = "a day is marked final only once its week is over, and stays so"
  expect broken_by_late("", db => { db.final_through = monday }) == rule
  expect broken_by_late("", at: end_of_sunday() + 1ms, db => { db.final_through = monday }) is none

  var marked = late_monday()
  marked.final_through = monday
  for earlier in [none, monday.plus_days(-1)] {
    expect broken_rule_in(marked, "", 0, at: end_of_sunday(), db => { db.final_through = earlier })
      == rule
  }

  expect broken_rule_in(marked, "ami", 0, db => db.late_catches.remove((monday, "ami", "A1")))
    == "a late catch is for a closed day, and is fixed once that's final"
}

// ## Notices

fn put_notice(edit db: State, skipper_id: Str, day: Date, boat_id: Text = "jamm") {
  db.notices.put((skipper_id, day), Notice {
    boat_id,
    kind: Private(skipper_id, NoticeKind.caught_nothing),
  })
}

// Badou has given notice for Monday.
fn broken_by_notice(
  user_id: Str,
  at: Moment = end_of_sunday(),
  make_edit: fn(edit State),
) -> Text? {
  var db = sample_state()
  put_notice(edit db, "badou", monday)
  broken_rule_in(db, user_id, secretary, at: at, make_edit)
}

test "only its skipper changes a notice, and only in its day's week" {
  rule = "only its skipper changes a notice, and only in its day's week"
  expect broken_by_notice("badou", db => db.notices.remove(("badou", monday))) is none
  expect broken_by_notice("ami", db => db.notices.remove(("badou", monday))) == rule
  expect broken_by_notice(
    "badou",
    at: end_of_sunday() + 1ms,
    db => db.notices.remove(("badou", monday)),
  ) == rule
  expect broken_by_notice("badou", db => put_notice(edit db, "badou", Date { ..monday, day: 7 }))
    is none
  expect broken_by_notice("badou", db => put_notice(edit db, "badou", Date { ..monday, day: 8 }))
    == rule
}

test "a notice counts for its skipper's boat" {
  day = Date { ..monday, day: each(1, 2) }
  expect broken_by_notice("badou", db => put_notice(edit db, "badou", day, boat_id: "ndar"))
    == "a notice counts for its skipper's boat"
}

test "no skipper has both a notice and a catch for a day" {
  rule = "no skipper has both a notice and a catch for a day"
  expect broken_by_notice("ami", db => put_notice(edit db, "ami", monday)) == rule
  expect broken_by_notice("badou", db => put_report(edit db, "badou", "new", report_from("jamm")))
    == rule
  expect broken_by_late("badou", db => {
    put_notice(edit db, "badou", monday)
    put_late(edit db, "badou", "new", report_from("jamm"))
  }) == rule
}
