// Who may look inside a report or a notice. Queries and mutations get their reports from these
// functions.
import calls
import time { Date }
import server/backend { Staff, User }
import server/private_rows { Private }
import ../share/merging { Catch, LeastBoats }
import ../share/species { Species }
import ./state {
  ClosedDay, NoticeKind, Report, Reports, State, Tally, Turnout, catch_in, is_highest_promise,
  report_in,
}

// ## A skipper's own reports

// Returns none if the report is someone else's, whatever the user's role.
pub fn opened_by(user: User, stored: Private<Report>) -> Report? {
  claim (result is not none) == (stored.owner == user.id)
  claim if result is some(report) { report == report_in(stored) }

  stored.read(private_rows.read_as(user.id))
}

// Finds a report or a late catch. Someone else's gets the same refusal as one that doesn't exist.
pub fn own_report(db: State, user: User, day: Date, id: Str) -> Report {
  rows = (db.reports.get((day, user.id, id)), db.late_catches.get((day, user.id, id)))
  if rows is (some(stored), none) | (none, some(stored))
      and opened_by(user, stored) is some(report) {
    return report
  }

  fail calls.not_found("That report isn't in your logbook.")
}

// The user's reports for a day, with their ids, oldest first. Late catches aren't among them.
pub fn own_reports(db: State, user: User, day: Date) -> List<(Text, Report)> {
  own_rows(db.reports, user, day)
}

pub fn own_late_catches(db: State, user: User, day: Date) -> List<(Text, Report)> {
  own_rows(db.late_catches, user, day)
}

fn own_rows(reports: Reports, user: User, day: Date) -> List<(Text, Report)> {
  claim result == state.reports_by(reports, user.id, day)
  claim every id: Text {
    if reports.row((day, user.id, id)) is some(stored) { result.has((id, report_in(stored))) }
  }

  claim every (id, report) in result {
    reports.row((day, user.id, id)) is some(stored) and report == report_in(stored)
  }

  rows = reports.all().under((day, user.id)).to_list()
  proof state.walk_is_filter(reports, rows, key => key.0 == day and key.1 == user.id)
  prove identical(rows, state.rows_by(reports, user.id, day))
  rows.map(((key, stored)) => {
    (key.2, opened_by(user, stored) else panic("a report is saved under its owner's id"))
  })
}

pub fn own_notice(db: State, user: User, day: Date) -> NoticeKind? {
  claim identical(result, db.notice_by(user.id, day))

  notice = try db.notices.get((user.id, day))
  notice.kind.read(private_rows.read_as(user.id))
}

// The id of the boat that the user reports this day for. A new skipper can report the days before
// the secretary listed them.
pub fn own_boat_id(db: State, user: User, day: Date) -> Text {
  skipper = db.skippers.get(user.id) else fail calls.forbidden(
    "Only skippers report catches. Ask the secretary to put you on a boat."
  )

  db.boat_on(user.id, day) else skipper.boat_id
}

// ## Everyone's reports
// The secretary gets figures that are made from these, and never a report.

// Returns a report's catch, and the number of boats that it was promised.
fn without_square(stored: Private<Report>) -> (Catch, LeastBoats) {
  claim result == (catch_in(report_in(stored)), report_in(stored).promised_boats)

  report =
    stored.read(private_rows.read_as(stored.owner)) else panic("an owner can read their own row")
  Report { boat_id, square, species, kilos, promised_boats } = report
  (Catch { boat_id, part: square.part(), species, kilos }, promised_boats)
}

// A day's catches, and the fewest boats that its areas may have.
fn catches_on(db: State, day: Date) -> (List<Catch>, LeastBoats) {
  claim result.0 == db.reports_on(day).map(catch_in)
  claim is_highest_promise(result.1, db.reports_on(day), db.agreed_boats)

  rows = db.reports.all().under(day).to_list()
  proof state.walk_is_filter(db.reports, rows, key => key.0 == day)
  prove identical(rows, db.rows_on(day))
  var catches = List<Catch>(), least_boats = db.agreed_boats
  for at, (_, stored) in rows {
    invariant catches == db.reports_on(day)[..at].map(catch_in)
    invariant is_highest_promise(least_boats, db.reports_on(day)[..at], db.agreed_boats)

    (one, promised_boats) = without_square(stored)
    catches.push(one)
    least_boats = max(least_boats, promised_boats)
  }

  (catches, least_boats)
}

pub fn turnout(db: State, _: Staff, day: Date) -> Turnout {
  claim result.is_true_of(db.reports_on(day), db.agreed_boats)

  (catches, least_boats) = catches_on(db, day)
  Turnout { boats: merging.count_boats(catches), reports: catches.size, least_boats }
}

// The ids of the boats that a report or a notice counts for. It doesn't say which of the two.
pub fn boats_heard_from(db: State, _: Staff, day: Date) -> Set<Text> {
  claim every boat_id: Text { result.has(boat_id) == db.has_heard_from(boat_id, day) }

  reported = catches_on(db, day).0.map(it => it.boat_id)
  keys = db.notices.all_with_key(it => it.day, day).keys()
  prove every member_id: Text {
    if db.notices.row((member_id, day)) is not none { keys.has((member_id, day)) }
  }

  prove every key in keys { key.1 == day }
  noticed = keys.filter_map(key => db.notices.get(key)?.boat_id)
  Set.of(reported + noticed)
}

// This saves the areas and the weight, and returns neither, so no query can use it for a preview.
pub fn close_day(edit db: State, staff: Staff, day: Date) {
  claim db.closed_days.row(day) is some(saved)
    and saved.is_true_of(db.reports_on(day), db.agreed_boats)

  (catches, least_boats) = catches_on(db, day)
  Turnout { boats, reports, .. } = turnout(db, staff, day)
  closed = ClosedDay {
    tally: Tally { boats, reports, kilos: merging.total_kilos(catches), least_boats },
    summary: merging.summarize(catches, least_boats),
  }

  db.closed_days.insert(day, closed)
}

// Each species' weight in the reports of those days that are closed, in the form's order. It leaves
// out late catches, whose species is private for good.
pub fn landed_by_species(db: State, _: Staff, days: [Date]) -> List<(Species, Int)> {
  claim result == Species.all.map(species => (species, db.closed_kilos_over(species, days)))

  by_day = days.map(day => closed_weights(db, day))
  Species.all.map(species => {
    kilos = by_day.sum(weights => weights[Int(species)])
    prove kilos == db.closed_kilos_over(species, days)
    (species, kilos)
  })
}

fn closed_weights(db: State, day: Date) -> List<Int> {
  claim result.size == Species.all.size
  claim every species: Species { result[Int(species)] == db.closed_kilos_of(species, day) }

  if not db.closed_days.has(day) { return Species.all.map(_ => 0) }
  (catches, _) = catches_on(db, day)
  Species.all.map(species => {
    kilos = kilos_of(species, catches)
    prove kilos == db.closed_kilos_of(species, day)
    kilos
  })
}

fn kilos_of(species: Species, catches: [Catch]) -> Int {
  catches.sum(it => if it.species == species { Int(it.kilos) } else { 0 })
}

// The weight of a day's late catches. It's none until the day is final, since until then each
// step in it would be one boat's catch.
pub fn late_kilos(db: State, _: Staff, day: Date) -> Int? {
  claim if db.is_final(day) { result == db.late_kilos_on(day) } else { result is none }

  if not db.is_final(day) { return none }
  rows = db.late_catches.all().under(day).to_list()
  proof state.walk_is_filter(db.late_catches, rows, key => key.0 == day)
  rows.sum(((_, stored)) => Int(without_square(stored).0.kilos))
}
