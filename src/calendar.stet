// Which day it is, and which days can still be reported.
import time { Date }

pub const days_to_report = 7

// Senegal keeps UTC all year.
pub fn date_in_senegal(now: Moment) -> Date { time.date(now) }

// These start with today.
pub fn recent_days(today: Date) -> List<Date> {
  // A rule in rules.stet only covers the days that this returns.
  claim result.size == 7
  claim every i in 0..7 { result[i].day_number() == today.day_number() - i }

  List.filled_by(days_to_report, days_ago => Date.from_day_number(today.day_number() - days_ago))
}

// Whether this day is too old to report. Monday's week ends with Sunday.
pub fn is_week_over(day: Date, today: Date) -> Bool {
  claim result == (today.day_number() - day.day_number() >= 7)

  time.days_between(day, today) >= days_to_report
}
