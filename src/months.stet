// The ledger and the logbooks are read a month at a time, to keep them small on a slow connection.
import time { Date, YearMonth }
import ./state { State }

// `earlier` and `later` are the nearest months on each side in which anyone reported.
pub data Months { shown: YearMonth, earlier: YearMonth?, later: YearMonth? }

// If no month is asked for, this picks the latest that has reports, and is none if there are none.
pub fn around(db: State, asked: YearMonth?) -> Months? {
  shown = asked else try month_of(db.reports.all().reversed().limit(1).keys())
  Months {
    shown,
    earlier: month_of(db.reports.all().before(shown.first_day()).reversed().limit(1).keys()),
    later: month_of(db.reports.all().after(shown.last_day()).limit(1).keys()),
  }
}

// From the last to the first.
pub fn Months.days(self) -> List<Date> { @shown.first_day().through(@shown.last_day()).reversed() }

fn month_of(report_keys: [(Date, Text, Text)]) -> YearMonth? {
  report_keys.first().map(key => key.0.year_month())
}
