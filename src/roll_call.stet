// The boats that the secretary hasn't heard from. Closing a day doesn't look at this.
import time { Date }
import extra/text_order
import server/backend { Now, Staff }
import ./access
import ./calendar { date_in_senegal, recent_days }
import ./state { State }

// `missing` has the boats' names, in the fleet's order.
pub data RollCall { key day: Date, missing: List<Text> }

// For today and the recent days to close, newest first. A closed day has none, since its roll call
// would show who had sent a late catch.
export query of_open_days(staff: Staff, db: State, now: Now) -> List<RollCall> {
  today = date_in_senegal(now)
  calls = recent_days(today).map(day => of_day(db, staff, day, today))
  calls.filter_map(call => call)
}

fn of_day(db: State, staff: Staff, day: Date, today: Date) -> RollCall? {
  if db.closed_days.has(day) or (day != today and not has_reports(db, day)) { return none }
  RollCall { day, missing: in_fleet_order(missing_on(db, staff, day)) }
}

fn has_reports(db: State, day: Date) -> Bool {
  claim result == db.is_reported(day)

  db.reports.count_under(day) > 0
}

fn missing_on(db: State, staff: Staff, day: Date) -> List<Text> {
  claim result == db.missing_names(day)

  heard = access.boats_heard_from(db, staff, day)
  expected = expected_on(db, day)
  db.boats.all()
    .to_list()
    .filter(((id, _)) => expected.has(id) and not heard.has(id))
    .map(((_, boat)) => Text(boat.name))
}

fn expected_on(db: State, day: Date) -> Set<Text> {
  claim every boat_id: Text { result.has(boat_id) == db.expects(boat_id, day) }

  Set.of(
    db.skippers.all().to_list().map(((id, skipper)) => db.boat_on(id, day) else skipper.boat_id)
  )
}

fn in_fleet_order(take names: List<Text>) -> List<Text> {
  text_order.sort_by(edit names, name => name)
  names
}
