// The secretary's work: closing days, and recording the agreed number of boats.
import calls { Edit, Seen }
import time { Date }
import server/backend { Staff }
import ../share/merging { LeastBoats }
import ./access
import ./state { State, Turnout }

pub data OpenDay { key day: Date, turnout: Turnout }

// The days that have reports and haven't been closed, oldest first.
export query open_days(staff: Staff, db: State) -> List<OpenDay> {
  days = db.reported_days().filter(day => not db.closed_days.has(day))
  days.map(day => OpenDay { day, turnout: access.turnout(db, staff, day) })
}

// Returns the kilograms that were landed.
export mutation close(staff: Staff, edit db: State, seen: Seen<OpenDay>) -> Int {
  // It closes the day that the secretary chose, with the figures that they were shown.
  claim if succeeds {
    db.closed_days.differs_only_at((old db).closed_days, seen.value.day)
      and db.closed_days.row(seen.value.day)?.tally.turnout() == seen.value.turnout
  }

  claim if succeeds {
    result == db.reports_on(seen.value.day).sum(report => report.kilos)
  }

  claim identical(db, State { ..old db, closed_days: db.closed_days })

  // An open day that has reports can always be closed on its true figures.
  claim if (old db).closed_days.row(seen.value.day) is none
      and seen.value.turnout.reports > 0
      and seen.value.turnout.is_true_of(
        (old db).reports_on(seen.value.day),
        (old db).agreed_boats,
      ) {
    succeeds
  }

  day = seen.value.day
  if db.closed_days.has(day) { fail calls.invalid("That day has already been closed.") }

  turnout = access.turnout(db, staff, day)
  if turnout.reports == 0 { fail calls.invalid("That day has no reports to publish.") }

  seen.check_unchanged(OpenDay { day, turnout })
  access.close_day(edit db, staff, day)
  db.closed_days.get(day)?.tally.kilos else panic("the day has just been closed")
}

export query agreed_boats(_: Staff, db: State) -> LeastBoats { db.agreed_boats }

export mutation set_agreed_boats(_: Staff, edit db: State, boats: Edit<LeastBoats>) -> LeastBoats {
  db.agreed_boats = boats.over(db.agreed_boats)
  db.agreed_boats
}
