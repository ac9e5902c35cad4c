// The secretary's record of the weight landed on each closed day.
import fields
import time { Date, YearMonth }
import server/backend { Staff }
import ./months { Months }
import ./state { ClosedDay, State }

pub data Entry { day: Date, boats: Int, reports: Int, published: Int, withheld: Int, landed: Int }

pub Entry is fields.Fields

pub data Ledger { months: Months, entries: List<Entry> }

// Returns none until the first report has come.
export query of_month(_: Staff, db: State, month: YearMonth?) -> Ledger? {
  around = try months.around(db, month)
  entries =
    around.days().filter_map(day => db.closed_days.get(day).map(closed => entry(day, closed)))
  Ledger { months: around, entries }
}

fn entry(day: Date, closed: ClosedDay) -> Entry {
  Entry {
    day,
    boats: closed.tally.boats,
    reports: closed.tally.reports,
    published: closed.summary.areas.sum(area => area.kilos),
    withheld: closed.summary.withheld_kilos,
    landed: closed.tally.kilos,
  }
}
