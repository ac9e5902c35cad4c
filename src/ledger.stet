// The secretary's record of the weight landed on each closed day, and of what came late.
import fields
import time { Date, YearMonth }
import server/backend { Staff }
import ./access
import ./months { Months }
import ./state { ClosedDay, State }

// `late` is none until the day is final, and is never part of `landed`.
pub data Entry {
  day: Date,
  boats: Int,
  reports: Int,
  published: Int,
  withheld: Int,
  landed: Int,
  late: Int?,
}

pub Entry is fields.Fields

pub data Ledger { months: Months, entries: List<Entry> }

// Returns none until the first report has come.
export query of_month(staff: Staff, db: State, month: YearMonth?) -> Ledger? {
  around = try months.around(db, month)
  closed_days =
    around.days().filter_map(day => db.closed_days.get(day).map(closed => (day, closed)))
  entries =
    closed_days.map(((day, closed)) => entry(day, closed, access.late_kilos(db, staff, day)))
  Ledger { months: around, entries }
}

fn entry(day: Date, closed: ClosedDay, late: Int?) -> Entry {
  Entry {
    day,
    boats: closed.tally.boats,
    reports: closed.tally.reports,
    published: closed.summary.areas.sum(area => area.kilos),
    withheld: closed.summary.withheld_kilos,
    landed: closed.tally.kilos,
    late,
  }
}
