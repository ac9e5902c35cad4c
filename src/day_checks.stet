// Refuses a report, a late catch or a notice for the wrong day.
import calls
import time { Date }
import ./calendar { is_week_over }
import ./state { State }

pub fn check_is_today(shown_date: Date, today: Date) {
  if shown_date != today {
    fail calls.invalid("That wasn't sent, because this page had the wrong date.")
  }
}

pub fn check_has_come(day: Date, today: Date) {
  if day > today {
    fail calls.invalid("That day hasn't come yet.", field: "day")
  }
}

pub fn check_is_recent(day: Date, today: Date) {
  check_has_come(day, today)
  if is_week_over(day, today) {
    fail calls.invalid("A catch has to be reported within a week.", field: "day")
  }
}

pub fn check_week_is_on(db: State, day: Date, today: Date) {
  if is_week_over(day, today) or db.is_final(day) {
    fail calls.invalid("That day's week is over, so this can't be added or changed.")
  }
}
