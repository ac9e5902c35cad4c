// Sending, correcting and withdrawing a skipper's own reports.
part reports_lemmas

import calls { Edit, Seen }
import time { Date }
import server/backend { Now, Tx, User }
import server/private_rows { Private }
import ../share/grid { Patch, Square }
import ../share/merging { Kilos }
import ../share/species { Species }
import ./access
import ./calendar { date_in_senegal, days_to_report, recent_days }
import ./state { Report, ReportKey, State, adds_no_fourth_patch, report_in }

const most_reports_a_day = 12
const most_patches_a_day = 3

// What a skipper fills in.
pub data Details { species: Species, kilos: Kilos, square: Square }

spec fn Details.are_those_of(self, report: Report) -> Bool {
  @species == report.species and @kilos == report.kilos and @square == report.square
}

pub data OwnReport { key id: Text, day: Date, details: Details }

pub fn shown(id: Text, day: Date, report: Report) -> OwnReport {
  OwnReport {
    id,
    day,
    details: Details { species: report.species, kilos: report.kilos, square: report.square },
  }
}

// `had_other_boat` says that the skipper has changed boats since this day.
pub data RecentDay {
  key day: Date,
  is_closed: Bool,
  had_other_boat: Bool,
  reports: List<OwnReport>,
}

// What the form needs. `boat` is none for a member who isn't a skipper, and `days` are those that
// are recent enough to report, starting with today.
pub data Setup { boat: Text?, agreed_boats: Int, today: Date, days: List<RecentDay> }

export query setup(user: User, db: State, now: Now) -> Setup {
  today = date_in_senegal(now)
  days = recent_days(today).map(day => {
    had_other_boat =
      db.boat_on(user.id, day) is some(id) and db.skippers.get(user.id)?.boat_id != id
    reports = access.own_reports(db, user, day).map(((id, report)) => shown(id, day, report))
    RecentDay { day, is_closed: db.closed_days.has(day), had_other_boat, reports }
  })

  Setup { boat: db.boat_name_of(user.id), agreed_boats: db.agreed_boats, today, days }
}

export query one(user: User, db: State, day: Date, id: Text) -> OwnReport {
  shown(id, day, access.own_report(db, user, day, id))
}

// The date and the agreed number that the skipper's screen showed, which may be out of date.
pub data Terms { today: Date, promised_boats: Int }

export mutation send(
  user: User,
  edit db: State,
  edit tx: Tx,
  now: Now,
  terms: Terms,
  day: Date,
  details: Details,
) -> Text {
  spec earlier = (old db).reports_by(user.id, day)

  // The rules would all hold if every report were refused, so this says just when one is taken.
  claim succeeds
    == ((old db).skippers.row(user.id) is some(skipper)
      and (old db).closed_days.row(day) is none
      and 0 <= time.date(now).day_number() - day.day_number() <= 6
      and earlier.size < 12
      and earlier.all(
        ((_, other)) => other.boat_id == ((old db).boat_on(user.id, day) else skipper.boat_id)
      )
      and is_within_patch_limit(details.square.patch(), earlier, none)
      and terms.today == time.date(now)
      and terms.promised_boats <= (old db).agreed_boats)

  // It's saved as it was sent, for its skipper's boat that day, and promised the agreed number.
  claim if succeeds {
    db.reports.differs_only_at((old db).reports, (day, user.id, result))
      and (old db).reports.row((day, user.id, result)) is none
      and db.reports.row((day, user.id, result)) is some(stored)
      and stored.owner == user.id
      and details.are_those_of(report_in(stored))
      and db.skippers.row(user.id) is some(skipper)
      and report_in(stored).boat_id == (db.boat_on(user.id, day) else skipper.boat_id)
      and report_in(stored).promised_boats == db.agreed_boats
  }

  claim if succeeds { adds_no_fourth_patch(old db, db) }

  // The square isn't copied to a table that others can read.
  claim identical(db, State { ..old db, reports: db.reports })

  boat_id = access.own_boat_id(db, user, day)
  check_still_hold(terms, db, date_in_senegal(now))
  check_is_open(db, day)
  check_is_recent(day, date_in_senegal(now))
  own = access.own_reports(db, user, day)
  check_has_room(own, boat_id)
  check_patch_limit(details.square.patch(), own)

  Details { species, kilos, square } = details
  id = tx.new_id()
  report = Report { boat_id, square, species, kilos, promised_boats: db.agreed_boats }
  db.reports.insert((day, user.id, id), Private(user.id, report))
  proof limit_is_enough(old db, db, (day, user.id, id), details.square.patch(), own, none)
  id
}

export mutation correct(
  user: User,
  edit db: State,
  day: Date,
  id: Text,
  change: Edit<Details>,
) -> Details {
  // The report is saved as its skipper is told it was, and no other changes.
  claim if succeeds {
    db.reports.differs_only_at((old db).reports, (day, user.id, id))
      and db.reports.row((day, user.id, id)) is some(stored)
      and result.are_those_of(report_in(stored))
      and (old db).reports.row((day, user.id, id)) is some(was)
      and report_in(stored).boat_id == report_in(was).boat_id
      and report_in(stored).promised_boats == max(report_in(was).promised_boats, db.agreed_boats)
  }

  claim identical(db, State { ..old db, reports: db.reports })

  saved = access.own_report(db, user, day, id)
  check_is_open(db, day)
  details = change.over(shown(id, day, saved).details)
  own = access.own_reports(db, user, day)
  check_patch_limit(details.square.patch(), own, corrected_id: id)
  Details { species, kilos, square } = details
  promised_boats = max(saved.promised_boats, db.agreed_boats)
  report = Report { boat_id: saved.boat_id, square, species, kilos, promised_boats }
  db.reports.put((day, user.id, id), Private(user.id, report))
  proof limit_is_enough(old db, db, (day, user.id, id), details.square.patch(), own, id)
  details
}

export mutation withdraw(user: User, edit db: State, seen: Seen<OwnReport>) {
  claim if succeeds {
    db.reports.differs_only_at((old db).reports, (seen.value.day, user.id, seen.value.id))
      and db.reports.row((seen.value.day, user.id, seen.value.id)) is none
  }

  claim identical(db, State { ..old db, reports: db.reports })

  OwnReport { id, day, .. } = seen.value
  saved = access.own_report(db, user, day, id)
  check_is_open(db, day)
  seen.check_unchanged(shown(id, day, saved))
  db.reports.remove((day, user.id, id))
}

fn check_still_hold(terms: Terms, db: State, today: Date) {
  if terms.today != today {
    fail calls.invalid("That wasn't sent, because this page had the wrong date.")
  }

  if db.agreed_boats < terms.promised_boats {
    fail calls.invalid(
      "The agreed number of boats has just been lowered. Check it before you send again."
    )
  }
}

fn check_is_open(db: State, day: Date) {
  if db.closed_days.has(day) {
    fail calls.invalid(
      "The secretary has closed that day, so nothing can be added to it or changed."
    )
  }
}

fn check_is_recent(day: Date, today: Date) {
  days_ago = time.days_between(day, today)
  if days_ago < 0 {
    fail calls.invalid("That day hasn't come yet.", field: "day")
  }

  if days_ago >= days_to_report {
    fail calls.invalid("A catch has to be reported within a week.", field: "day")
  }
}

fn check_has_room(earlier: [(Text, Report)], boat_id: Str) {
  if earlier.size >= most_reports_a_day {
    fail calls.invalid("You've sent all 12 reports for that day. Correct one of them instead.")
  }

  // Otherwise one skipper could pass for several boats.
  if earlier.any(((_, report)) => report.boat_id != boat_id) {
    fail calls.invalid("You've reported that day for another boat. Withdraw those reports first.")
  }
}

// Otherwise a few skippers could send token catches from all over the grid, and so have any lone
// boat's patch published.
fn check_patch_limit(patch: Patch, own: [(Text, Report)], corrected_id: Text? = none) {
  claim succeeds == is_within_patch_limit(patch, own, corrected_id)

  if own.any(((_, report)) => report.square.patch() == patch) { return }
  staying = own.filter(((id, _)) => id != corrected_id)
  if count_patches(staying) >= most_patches_a_day {
    fail calls.invalid(
      "You can report from at most 3 parts in a day. A part is 2 by 2 squares, such as A1–B2."
    )
  }
}

fn count_patches(own: [(Text, Report)]) -> Int {
  claim (result >= 3) == has_three_different(own.map(((_, report)) => report.square.patch()))

  patches = Set.of(own.map(((_, report)) => report.square.patch()))
  spec keys = patches.keys()
  prove if keys.size >= 3 {
    own.any(it => it.1.square.patch() == keys[0])
      and own.any(it => it.1.square.patch() == keys[1])
      and own.any(it => it.1.square.patch() == keys[2])
  }

  prove every it in own { keys.has(it.1.square.patch()) }
  patches.size
}

spec fn is_within_patch_limit(patch: Patch, own: [(Text, Report)], corrected_id: Text?) -> Bool {
  opaque
  own.any(((_, report)) => report.square.patch() == patch)
    or not has_three_different(
      own.filter(((id, _)) => id != corrected_id).map(((_, report)) => report.square.patch())
    )
}

spec fn has_three_different(patches: [Patch]) -> Bool {
  opaque
  patches.any(a => patches.any(b => patches.any(c => a != b and a != c and b != c)))
}
