// The boats that the secretary hasn't heard from. Closing a day doesn't look at this.
import time { Date }
import extra/text_order
import server/backend { Now, Staff }
import ./access
import ./calendar { date_in_senegal, recent_days }
import ./state { State }

// `missing` has the boats' names, in the fleet's order.
pub data RollCall { key day: Date, missing: List<Text> }

// For today and the recent days to close, newest first. A closed day has none, since its roll call
// would show who had sent a late catch.
export query of_open_days(staff: Staff, db: State, now: Now) -> List<RollCall> {
  today = date_in_senegal(now)
  days = recent_days(today).filter(day => {
    not db.closed_days.has(day) and (day == today or db.reports.count_under(day) > 0)
  })

  days.map(day => RollCall { day, missing: in_fleet_order(missing_on(db, staff, day)) })
}

fn missing_on(db: State, staff: Staff, day: Date) -> List<Text> {
  claim result == db.missing_names(day)

  heard = access.boats_heard_from(db, staff, day)
  expected = Set.of(
    db.skippers.all().to_list().map(((id, skipper)) => db.boat_on(id, day) else skipper.boat_id)
  )
  db.boats.all()
    .to_list()
    .filter(((id, _)) => expected.has(id) and not heard.has(id))
    .map(((_, boat)) => Text(boat.name))
}

fn in_fleet_order(take names: List<Text>) -> List<Text> {
  text_order.sort_by(edit names, name => name)
  names
}
