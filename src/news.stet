// What members are told about closed days. It leaves out what was withheld, which may be one boat's
// catch.
import calls
import time { Date }
import server/backend { User }
import ../share/grid { Square }
import ../share/merging { Area }
import ./access
import ./state { State }

// `areas` is none for a day that hasn't been closed.
pub data WeekDay { key day: Date, areas: List<Area>? }

// `earlier` and `later` are the nearest closed days on each side of the week.
pub data Week { days: List<WeekDay>, earlier: Date?, later: Date? }

pub data News {
  day: Date,
  least_boats: Int,
  areas: List<Area>,
  own_squares: List<Square>,
  week: Week,
}

// Returns none if no day has been closed yet.
export query latest(user: User, db: State) -> News? {
  latest_day(db).map(day => news_of(db, user, day))
}

export query of_day(user: User, db: State, day: Date) -> News { news_of(db, user, day) }

fn latest_day(db: State) -> Date? { db.closed_day_before(none) }

fn news_of(db: State, user: User, day: Date) -> News {
  closed = db.closed_days.get(day)
    else fail calls.not_found("That day hasn't been closed, so it has no news.")
  own_squares = access.own_reports(db, user, day).map(((_, report)) => report.square)

  News {
    day,
    least_boats: closed.tally.least_boats,
    areas: closed.summary.areas.sorted_by(area => -area.kilos),
    own_squares: Set.of(own_squares).into_list(),
    week: week_around(db, day),
  }
}

// Weeks are counted back from the latest news, so that the first one is always full, and a week
// stays put while someone steps through its days.
fn week_around(db: State, day: Date) -> Week {
  days_behind = time.days_between(day, latest_day(db) else day)
  last = Date.from_day_number(day.day_number() + days_behind % 7)
  first = Date.from_day_number(last.day_number() - 6)

  Week {
    days: first.through(last)
      .map(it => WeekDay { day: it, areas: db.closed_days.get(it)?.summary.areas }),
    earlier: db.closed_day_before(first),
    later: db.closed_day_after(last),
  }
}
