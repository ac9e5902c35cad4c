// Sending, correcting and withdrawing a skipper's own reports and late catches.
part reports_lemmas

import calls { Edit, Seen }
import time { Date }
import server/backend { Now, Tx, User }
import server/private_rows { Private }
import ../share/grid { Part, Square }
import ../share/merging { Kilos }
import ../share/species { Species }
import ./access
import ./calendar { date_in_senegal, recent_days }
import ./day_checks { check_is_recent, check_is_today, check_week_is_on }
import ./notices { Kind }
import ./state { Report, ReportKey, State, adds_no_fourth_part, report_in, reports_by }

const most_reports_a_day = 12
const most_parts_a_day = 3

// What a skipper fills in.
pub data Details { species: Species, kilos: Kilos, square: Square }

spec fn Details.are_those_of(self, report: Report) -> Bool {
  @species == report.species and @kilos == report.kilos and @square == report.square
}

pub data OwnReport { key id: Text, day: Date, details: Details }

pub fn shown(id: Text, day: Date, report: Report) -> OwnReport {
  OwnReport {
    id,
    day,
    details: Details { species: report.species, kilos: report.kilos, square: report.square },
  }
}

// `had_other_boat` says that the skipper has changed boats since this day.
pub data RecentDay {
  key day: Date,
  is_closed: Bool,
  had_other_boat: Bool,
  reports: List<OwnReport>,
  late_catches: List<OwnReport>,
  notice: Kind?,
}

// What the form needs. `boat` is none for a member who isn't a skipper, and `days` are those that
// are recent enough to report, starting with today.
pub data Setup { boat: Text?, agreed_boats: Int, today: Date, days: List<RecentDay> }

export query setup(user: User, db: State, now: Now) -> Setup {
  today = date_in_senegal(now)
  days = recent_days(today).map(day => {
    had_other_boat =
      db.boat_on(user.id, day) is some(id) and db.skippers.get(user.id)?.boat_id != id
    reports = access.own_reports(db, user, day).map(((id, report)) => shown(id, day, report))
    late_catches = access.own_late_catches(db, user, day).map(((id, late)) => shown(id, day, late))
    notice = access.own_notice(db, user, day)
    RecentDay {
      day,
      is_closed: db.closed_days.has(day),
      had_other_boat,
      reports,
      late_catches,
      notice,
    }
  })

  Setup { boat: db.boat_name_of(user.id), agreed_boats: db.agreed_boats, today, days }
}

export query one(user: User, db: State, day: Date, id: Text) -> OwnReport {
  shown(id, day, access.own_report(db, user, day, id))
}

// The date and the agreed number that the skipper's screen showed, which may be out of date.
pub data Terms { today: Date, promised_boats: Int }

// A late catch is one whose day had been closed when it came.
pub data Receipt { id: Text, is_late: Bool }

export mutation send(
  user: User,
  edit db: State,
  edit tx: Tx,
  terms: Terms,
  day: Date,
  details: Details,
) -> Receipt {
  spec earlier =
    reports_by((old db).reports, user.id, day) + reports_by((old db).late_catches, user.id, day)
  spec was_closed = (old db).closed_days.row(day) is not none

  // The rules would all hold if every report were refused, so this says just when one is taken.
  claim succeeds
    == ((old db).skippers.row(user.id) is some(skipper)
      and 0 <= time.date(old tx.now).day_number() - day.day_number() <= 6
      and earlier.size < 12
      and earlier.all(
        ((_, other)) => other.boat_id == ((old db).boat_on(user.id, day) else skipper.boat_id)
      )
      and is_within_part_limit(details.square.part(), earlier, none)
      and terms.today == time.date(old tx.now)
      and (if was_closed {
        not (old db).is_final(day)
      } else {
        terms.promised_boats <= (old db).agreed_boats
      }))

  // It's saved once, and its skipper is told whether it was late.
  claim if succeeds {
    result.is_late == was_closed
      and (old db).sent_at((day, user.id, result.id), was_closed) is none
      and changes_only(old db, db, (day, user.id, result.id), was_closed)
  }

  // It's saved as it was sent, for its skipper's boat that day, and promised the agreed number.
  claim if succeeds {
    db.row_at((day, user.id, result.id), was_closed) is some(stored)
      and stored.owner == user.id
      and details.are_those_of(report_in(stored))
      and db.skippers.row(user.id) is some(skipper)
      and report_in(stored).boat_id == (db.boat_on(user.id, day) else skipper.boat_id)
      and report_in(stored).promised_boats == db.agreed_boats
  }

  claim if succeeds { adds_no_fourth_part(old db, db) }

  // It takes the place of its skipper's notice for that day.
  claim if succeeds {
    db.notices.differs_only_at((old db).notices, (user.id, day))
      and db.notices.row((user.id, day)) is none
  }

  // The square isn't copied to a table that others can read.
  claim identical(db, State {
    ..old db,
    reports: db.reports,
    late_catches: db.late_catches,
    notices: db.notices,
  })

  boat_id = access.own_boat_id(db, user, day)
  (today, is_late) = (date_in_senegal(tx.now), db.closed_days.has(day))
  check_is_today(terms.today, today)
  check_is_recent(day, today)
  if is_late {
    check_week_is_on(db, day, today)
  } else {
    check_still_promised(terms.promised_boats, db)
  }

  own = all_own(db, user, day)
  check_daily_limit(own, is_late)
  check_same_boat(own, boat_id, is_late)
  check_part_limit(details.square.part(), own)

  Details { species, kilos, square } = details
  id = tx.new_id()
  stored =
    Private(user.id, Report { boat_id, square, species, kilos, promised_boats: db.agreed_boats })
  db.table_for(is_late).insert((day, user.id, id), stored)
  db.notices.remove((user.id, day))
  proof limit_is_enough(old db, db, (day, user.id, id), is_late, details.square.part(), own, none)
  Receipt { id, is_late }
}

export mutation correct(
  user: User,
  edit db: State,
  edit tx: Tx,
  day: Date,
  id: Text,
  change: Edit<Details>,
) -> Details {
  spec was_late = (old db).late_catches.row((day, user.id, id)) is not none

  // The report is saved as its skipper is told it was, and no other changes.
  claim if succeeds {
    changes_only(old db, db, (day, user.id, id), was_late)
      and db.sent_at((day, user.id, id), was_late) is some(now)
      and result.are_those_of(now)
      and (old db).sent_at((day, user.id, id), was_late) is some(was)
      and now.boat_id == was.boat_id
      and now.promised_boats == max(was.promised_boats, db.agreed_boats)
  }

  claim identical(db, State { ..old db, reports: db.reports, late_catches: db.late_catches })

  (saved, is_late) = own_to_change(db, user, day, id, date_in_senegal(tx.now))
  details = change.over(shown(id, day, saved).details)
  own = all_own(db, user, day)
  check_part_limit(details.square.part(), own, corrected_id: id)
  Details { species, kilos, square } = details
  promised_boats = max(saved.promised_boats, db.agreed_boats)
  stored =
    Private(user.id, Report { boat_id: saved.boat_id, square, species, kilos, promised_boats })
  db.table_for(is_late).put((day, user.id, id), stored)
  proof limit_is_enough(old db, db, (day, user.id, id), is_late, details.square.part(), own, id)
  details
}

export mutation withdraw(user: User, edit db: State, edit tx: Tx, seen: Seen<OwnReport>) {
  spec key = (seen.value.day, user.id, seen.value.id)
  claim if succeeds {
    changes_only(old db, db, key, (old db).late_catches.row(key) is not none)
      and db.reports.row(key) is none
      and db.late_catches.row(key) is none
  }

  claim identical(db, State { ..old db, reports: db.reports, late_catches: db.late_catches })

  OwnReport { id, day, .. } = seen.value
  (saved, is_late) = own_to_change(db, user, day, id, date_in_senegal(tx.now))
  seen.check_unchanged(shown(id, day, saved))
  db.table_for(is_late).remove((day, user.id, id))
}

// Among the reports and the late catches together, only this one row may differ.
spec fn changes_only(before: State, after: State, key: ReportKey, is_late: Bool) -> Bool {
  if is_late {
    after.late_catches.differs_only_at(before.late_catches, key)
      and identical(after.reports, before.reports)
  } else {
    after.reports.differs_only_at(before.reports, key)
      and identical(after.late_catches, before.late_catches)
  }
}

// The limits count reports and late catches together.
fn all_own(db: State, user: User, day: Date) -> List<(Text, Report)> {
  access.own_reports(db, user, day) + access.own_late_catches(db, user, day)
}

// Finds one of the user's catches, and says whether it's late. It refuses a report once its day is
// closed, and a late catch once its day is final.
fn own_to_change(db: State, user: User, day: Date, id: Str, today: Date) -> (Report, Bool) {
  saved = access.own_report(db, user, day, id)
  is_late = db.late_catches.has((day, user.id, id))
  if is_late {
    check_week_is_on(db, day, today)
  } else if db.closed_days.has(day) {
    fail calls.invalid(
      "The secretary has closed that day with this report, so it can't be changed."
    )
  }

  (saved, is_late)
}

fn check_still_promised(promised_boats: Int, db: State) {
  if db.agreed_boats < promised_boats {
    fail calls.invalid(
      "The agreed number of boats has just been lowered. Check it before you send again."
    )
  }
}

// A closed day's reports can't be corrected or withdrawn, so neither this refusal nor the next
// suggests that for a late catch.
fn check_daily_limit(own: [(Text, Report)], is_late: Bool) {
  if own.size < most_reports_a_day { return }
  if is_late {
    fail calls.invalid("You've sent all 12 reports for that day, counting late catches.")
  }

  fail calls.invalid("You've sent all 12 reports for that day. Correct one of them instead.")
}

// Otherwise one skipper could pass for several boats.
fn check_same_boat(own: [(Text, Report)], boat_id: Str, is_late: Bool) {
  if own.all(((_, report)) => report.boat_id == boat_id) { return }
  if is_late {
    fail calls.invalid("You've reported that day for another boat, and can count for only one.")
  }

  fail calls.invalid("You've reported that day for another boat. Withdraw those reports first.")
}

// Otherwise a few skippers could send token catches from all over the grid, and so have any lone
// boat's part published.
fn check_part_limit(part: Part, own: [(Text, Report)], corrected_id: Text? = none) {
  claim succeeds == is_within_part_limit(part, own, corrected_id)

  if own.any(((_, report)) => report.square.part() == part) { return }
  staying = own.filter(((id, _)) => id != corrected_id)
  if count_parts(staying) >= most_parts_a_day {
    fail calls.invalid(
      "You can report from at most 3 parts in a day. A part is 2 by 2 squares, such as A1–B2."
    )
  }
}

fn count_parts(own: [(Text, Report)]) -> Int {
  claim (result >= 3) == has_three_different(own.map(((_, report)) => report.square.part()))

  parts = Set.of(own.map(((_, report)) => report.square.part()))
  spec keys = parts.keys()
  prove if keys.size >= 3 {
    own.any(it => it.1.square.part() == keys[0])
      and own.any(it => it.1.square.part() == keys[1])
      and own.any(it => it.1.square.part() == keys[2])
  }

  prove every it in own { keys.has(it.1.square.part()) }
  parts.size
}

spec fn is_within_part_limit(part: Part, own: [(Text, Report)], corrected_id: Text?) -> Bool {
  opaque
  own.any(((_, report)) => report.square.part() == part)
    or not has_three_different(
      own.filter(((id, _)) => id != corrected_id).map(((_, report)) => report.square.part())
    )
}

spec fn has_three_different(parts: [Part]) -> Bool {
  opaque
  parts.any(a => parts.any(b => parts.any(c => a != b and a != c and b != c)))
}
