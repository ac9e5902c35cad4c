// Which day it is, and which days can still be reported.
import time { Date }

pub const days_to_report = 7

// Senegal keeps UTC all year.
pub fn date_in_senegal(now: Moment) -> Date { time.date(now) }

// These start with today.
pub fn recent_days(today: Date) -> List<Date> {
  List.filled_by(days_to_report, days_ago => Date.from_day_number(today.day_number() - days_ago))
}
