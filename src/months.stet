// The ledger and the logbooks are read a month at a time, to keep them small on a slow connection.
import time { Date, YearMonth }
import ./state { State }

// `earlier` and `later` are the nearest months on each side in which anyone reported.
pub data Months { shown: YearMonth, earlier: YearMonth?, later: YearMonth? }

// If no month is asked for, this picks the latest that has reports, and is none if there are none.
// A logbook passes its skipper, whose own notices then count as reports do.
pub fn around(db: State, asked: YearMonth?, skipper_id: Text? = none) -> Months? {
  shown = asked else try month_of(day_before(db, none, skipper_id))
  Months {
    shown,
    earlier: month_of(day_before(db, shown.first_day(), skipper_id)),
    later: month_of(day_after(db, shown.last_day(), skipper_id)),
  }
}

fn day_before(db: State, limit: Date?, skipper_id: Text?) -> Date? {
  reported = db.reported_day_before(limit)
  noticed = db.notice_day_before(skipper_id else return reported, limit) else return reported
  max(noticed, reported else noticed)
}

fn day_after(db: State, limit: Date, skipper_id: Text?) -> Date? {
  reported = db.reported_day_after(limit)
  noticed = db.notice_day_after(skipper_id else return reported, limit) else return reported
  min(noticed, reported else noticed)
}

// From the last to the first.
pub fn Months.days(self) -> List<Date> { @shown.first_day().through(@shown.last_day()).reversed() }

fn month_of(day: Date?) -> YearMonth? { day.map(it => it.year_month()) }
