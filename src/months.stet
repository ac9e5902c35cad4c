// The ledger and the logbooks are read a month at a time, to keep them small on a slow connection.
import time { Date, YearMonth }
import ./state { State }

// `earlier` and `later` are the nearest months on each side in which anyone reported.
pub data Months { shown: YearMonth, earlier: YearMonth?, later: YearMonth? }

// If no month is asked for, this picks the latest that has reports, and is none if there are none.
pub fn around(db: State, asked: YearMonth?) -> Months? {
  shown = asked else try month_of(db.reported_day_before(none))
  Months {
    shown,
    earlier: month_of(db.reported_day_before(shown.first_day())),
    later: month_of(db.reported_day_after(shown.last_day())),
  }
}

// From the last to the first.
pub fn Months.days(self) -> List<Date> { @shown.first_day().through(@shown.last_day()).reversed() }

fn month_of(day: Date?) -> YearMonth? { day.map(it => it.year_month()) }
