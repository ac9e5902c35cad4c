// Giving, changing and taking back a skipper's notice that they have nothing to report.
import calls
import time { Date }
import server/backend { Tx, User }
import server/private_rows { Private }
import ./access
import ./calendar { date_in_senegal }
import ./day_checks { check_has_come, check_is_today, check_week_is_on }
import ./state { Notice, State }

pub type Kind = state.NoticeKind

// This also changes a notice, which then keeps its boat, as a corrected report does. `shown_date`
// is the date that the skipper's screen took for today.
export mutation give(
  user: User,
  edit db: State,
  edit tx: Tx,
  shown_date: Date,
  day: Date,
  kind: Kind,
) {
  claim succeeds
    == (((old db).skippers.row(user.id) is not none
        or (old db).notices.row((user.id, day)) is not none)
      and shown_date == time.date(old tx.now)
      and is_in_week(old db, day, shown_date)
      and every id: Text {
        (old db).reports.row((day, user.id, id)) is none
          and (old db).late_catches.row((day, user.id, id)) is none
      })

  claim if succeeds {
    db.notices.differs_only_at((old db).notices, (user.id, day))
      and identical(db.notices.row((user.id, day))?.kind, some(Private(user.id, kind)))
  }

  claim identical(db, State { ..old db, notices: db.notices })

  boat_id = db.notices.get((user.id, day))?.boat_id else access.own_boat_id(db, user, day)
  today = date_in_senegal(tx.now)
  check_is_today(shown_date, today)
  check_has_come(day, today)
  check_week_is_on(db, day, today)
  if db.has_sent(user.id, day) {
    fail calls.invalid("You've reported a catch for that day, so it can't have a notice.")
  }

  db.notices.put((user.id, day), Notice { boat_id, kind: Private(user.id, kind) })
}

export mutation take_back(user: User, edit db: State, edit tx: Tx, day: Date) {
  claim succeeds == is_in_week(old db, day, time.date(old tx.now))
  claim if succeeds {
    db.notices.differs_only_at((old db).notices, (user.id, day))
      and db.notices.row((user.id, day)) is none
  }

  claim identical(db, State { ..old db, notices: db.notices })

  today = date_in_senegal(tx.now)
  check_has_come(day, today)
  check_week_is_on(db, day, today)
  db.notices.remove((user.id, day))
}

spec fn is_in_week(db: State, day: Date, today: Date) -> Bool {
  0 <= today.day_number() - day.day_number() <= 6 and not db.is_final(day)
}
