// Who may look inside a report. Queries and mutations get their reports from these functions.
import calls
import time { Date }
import server/backend { User }
import server/private_rows { Private }
import ./state { Report, State }

// Returns none if the report is someone else's, whatever the user's role.
pub fn opened_by(user: User, stored: Private<Report>) -> Report? {
  claim (result is not none) == (stored.owner == user.id)

  stored.read(private_rows.read_as(user.id))
}

// Someone else's report gets the same refusal as one that doesn't exist.
pub fn own_report(db: State, user: User, day: Date, id: Str) -> Report {
  if db.reports.get((day, user.id, id)) is some(stored)
      and opened_by(user, stored) is some(report) {
    return report
  }

  fail calls.not_found("That report isn't in your logbook.")
}

// The user's reports for a day, with their ids, oldest first.
pub fn own_reports(db: State, user: User, day: Date) -> List<(Text, Report)> {
  db.reports.all()
    .under((day, user.id))
    .keys()
    .map(key => (key.2, own_report(db, user, day, key.2)))
}

// The id of the boat that the user reports for.
pub fn own_boat_id(db: State, user: User) -> Text {
  db.skippers.get(user.id)?.boat_id else fail calls.forbidden(
    "Only skippers report catches. Ask the secretary to put you on a boat."
  )
}
