// Proves that no reply depends on what its reader may not see, by making each call on two States
// that differ in it. Nothing calls this code. Add a function for each new export that reads
// reports, late catches, notices or closed days.
part privacy_lemmas

import calls { Edit, Seen }
import time { Date, YearMonth }
import server/backend { Now, Staff, Tx, User }
import server/private_rows { Private }
import ../share/grid { Square }
import ../share/merging { Kilos, Summary }
import ../share/species { Species }
import ./ledger
import ./logbook
import ./months
import ./news
import ./notices
import ./office
import ./office { OpenDay }
import ./reports
import ./reports { Details, OwnReport, Terms }
import ./roll_call
import ./state {
  ClosedDay, Notice, Report, ReportKey, Reports, State, Tally, Turnout, report_in, reports_by,
}

// The two may differ in all that's inside other skippers' reports, in whether they have any late
// catches or notices, and in each closed day's withheld weight and totals.
spec fn look_alike_to_member(member_id: Str, a: State, b: State) -> Bool {
  identical(a.names, b.names)
    and identical(a.boats, b.boats)
    and identical(a.skippers, b.skippers)
    and identical(a.former_boats, b.former_boats)
    and a.agreed_boats == b.agreed_boats
    and a.final_through == b.final_through
    and have_same_report_keys(a, b)
    and have_same_own_rows(member_id, a.reports, b.reports)
    and have_same_own_rows(member_id, a.late_catches, b.late_catches)
    and (every day: Date {
      identical(a.notices.row((member_id, day)), b.notices.row((member_id, day)))
    })
    and every day: Date {
      identical(a.closed_days.row(day)?.summary.areas, b.closed_days.row(day)?.summary.areas)
        and a.closed_days.row(day)?.tally.least_boats == b.closed_days.row(day)?.tally.least_boats
    }
}

// The two may differ in the square, the species and the weight of every report, and in which late
// catches and notices they have.
spec fn look_alike_to_office(a: State, b: State) -> Bool {
  a.agreed_boats == b.agreed_boats
    and identical(a.closed_days, b.closed_days)
    and have_same_report_keys(a, b)
    and every key: ReportKey {
      if a.reports.row(key) is some(one) and b.reports.row(key) is some(other) {
        count_the_same(report_in(one), report_in(other))
      }
    }
}

// The ledger may also tell the sum of a day's late catches, once it's final.
spec fn have_same_final_weights(a: State, b: State) -> Bool {
  a.final_through == b.final_through and every day: Date {
    if a.is_final(day) { a.late_kilos_on(day) == b.late_kilos_on(day) }
  }
}

// Its lines by species may also tell each species' weight in a closed day's reports. Late catches
// are no part of that.
spec fn have_same_species_weights(a: State, b: State) -> Bool {
  every day: Date {
    every species: Species {
      a.closed_kilos_of(species, day) == b.closed_kilos_of(species, day)
    }
  }
}

// The roll call may also tell the fleet, and which boat each of an open day's notices counts for.
spec fn have_same_boats_to_call(a: State, b: State) -> Bool {
  identical(a.boats, b.boats)
    and identical(a.skippers, b.skippers)
    and identical(a.former_boats, b.former_boats)
    and every key: (Text, Date) {
      if a.closed_days.row(key.1) is none {
        a.notices.row(key)?.boat_id == b.notices.row(key)?.boat_id
      }
    }
}

spec fn have_same_own_rows(member_id: Str, a: Reports, b: Reports) -> Bool {
  every key: ReportKey {
    if key.1 == member_id { identical(a.row(key), b.row(key)) }
  }
}

spec fn have_same_report_keys(a: State, b: State) -> Bool {
  every key: ReportKey { (a.reports.row(key) is none) == (b.reports.row(key) is none) }
}

spec fn count_the_same(one: Report, other: Report) -> Bool {
  one.boat_id == other.boat_id and one.promised_boats == other.promised_boats
}

// These show that the conditions above really do let the secrets differ.
pub fn catches_may_differ(
  edit a: State,
  edit b: State,
  member_id: Str,
  key: ReportKey,
  report: Report,
  square: Square,
  species: Species,
  kilos: Kilos,
) -> ProofOnly<Bool> {
  proved require identical(a, b) and key.1 != member_id
  claim result

  a.reports.put(key, Private(key.1, report))
  b.reports.put(key, Private(key.1, Report { ..report, square, species, kilos }))
  proof_only(look_alike_to_member(member_id, a, b) and look_alike_to_office(a, b))
}

// A closed day's squares may differ, and so may all that's in an open day's reports.
pub proof fn species_weights_keep_the_rest(a: State, b: State) {
  require look_alike_to_office(a, b)
  require every key: ReportKey {
    if a.closed_days.row(key.0) is not none
        and a.sent_at(key, false) is some(one)
        and b.sent_at(key, false) is some(other) {
      one.species == other.species and one.kilos == other.kilos
    }
  }

  claim every day: Date {
    every species: Species {
      a.closed_kilos_of(species, day) == b.closed_kilos_of(species, day)
    }
  } by {
    state.filter_is_walk(a.reports, key => key.0 == day)
    state.filter_is_walk(b.reports, key => key.0 == day)
    state.same_keys_same_list(a.rows_on(day).map(row => row.0), b.rows_on(day).map(row => row.0))
    if a.closed_days.row(day) is not none {
      prove a.reports_on(day).map(it => (it.species, it.kilos))
        == b.reports_on(day).map(it => (it.species, it.kilos))
    }
  }
}

// Here one has a late catch, and the other still has its skipper's notice.
pub fn late_catches_may_differ(
  edit a: State,
  edit b: State,
  member_id: Str,
  key: ReportKey,
  report: Report,
  notice: Notice,
) -> ProofOnly<Bool> {
  proved require identical(a, b) and key.1 != member_id
  proved require a.closed_days.row(key.0) is not none and not a.is_final(key.0)
  claim result

  a.late_catches.put(key, Private(key.1, report))
  b.notices.put((key.1, key.0), notice)
  proof_only(
    look_alike_to_member(member_id, a, b)
      and look_alike_to_office(a, b)
      and have_same_final_weights(a, b)
      and have_same_species_weights(a, b)
      and have_same_boats_to_call(a, b)
  )
}

pub fn kinds_of_notice_may_differ(
  edit a: State,
  edit b: State,
  member_id: Str,
  key: (Text, Date),
  boat_id: Text,
) -> ProofOnly<Bool> {
  proved require identical(a, b) and key.0 != member_id
  claim result

  a.notices.put(key, Notice { boat_id, kind: Private(key.0, notices.Kind.stayed_ashore) })
  b.notices.put(key, Notice { boat_id, kind: Private(key.0, notices.Kind.caught_nothing) })
  proof_only(
    look_alike_to_member(member_id, a, b)
      and look_alike_to_office(a, b)
      and have_same_final_weights(a, b)
      and have_same_species_weights(a, b)
      and have_same_boats_to_call(a, b)
  )
}

pub fn withheld_weights_may_differ(
  edit a: State,
  edit b: State,
  member_id: Str,
  day: Date,
  closed: ClosedDay,
  kilos: Int,
  withheld_kilos: Int,
) -> ProofOnly<Bool> {
  proved require identical(a, b)
  claim result

  a.closed_days.put(day, closed)
  b.closed_days.put(day, ClosedDay {
    tally: Tally { ..closed.tally, kilos },
    summary: Summary { ..closed.summary, withheld_kilos },
  })

  proof_only(look_alike_to_member(member_id, a, b))
}

// A refusal could give a secret away too, so it's compared as a reply is.
type Outcome<T, E> = replied(T) | refused(E)

fn outcome<T, E>(call: fn() -> T fails E) -> Outcome<T, E> {
  :replied(call() catch refusal { return :refused(refusal) })
}

// ## What any member can ask, including staff

pub fn one_report_tells_nothing(
  a: State,
  b: State,
  user: User,
  day: Date,
  id: Text,
) -> ProofOnly<Bool> fails nothing {
  proved require look_alike_to_member(user.id, a, b)
  claim result

  first = outcome(() => reports.one(user, a, day, id))
  second = outcome(() => reports.one(user, b, day, id))
  proof_only(identical(first, second))
}

pub fn setup_tells_nothing(a: State, b: State, user: User, now: Now) -> ProofOnly<Bool>
    fails nothing {
  proved require look_alike_to_member(user.id, a, b)
  claim result

  proof same_own_reports(user.id, a, b)
  first = outcome(() => reports.setup(user, a, now))
  second = outcome(() => reports.setup(user, b, now))
  proof_only(identical(first, second))
}

pub fn logbook_tells_nothing(
  a: State,
  b: State,
  user: User,
  now: Now,
  month: YearMonth?,
) -> ProofOnly<Bool> fails nothing {
  proved require look_alike_to_member(user.id, a, b)
  claim result

  proof same_own_reports(user.id, a, b)
  proof same_own_notices(user.id, a, b)
  proof same_months(user.id, a, b, month)
  first = outcome(() => logbook.of_month(user, a, now, month))
  second = outcome(() => logbook.of_month(user, b, now, month))
  proof_only(identical(first, second))
}

pub fn news_tells_nothing(a: State, b: State, user: User, day: Date) -> ProofOnly<Bool>
    fails nothing {
  proved require look_alike_to_member(user.id, a, b)
  claim result

  proof same_own_reports(user.id, a, b)
  proof same_closed_days(a, b)
  first = outcome(() => news.of_day(user, a, day))
  second = outcome(() => news.of_day(user, b, day))
  proof_only(identical(first, second))
}

pub fn latest_news_tells_nothing(a: State, b: State, user: User) -> ProofOnly<Bool> fails nothing {
  proved require look_alike_to_member(user.id, a, b)
  claim result

  proof same_own_reports(user.id, a, b)
  proof same_closed_days(a, b)
  first = outcome(() => news.latest(user, a))
  second = outcome(() => news.latest(user, b))
  proof_only(identical(first, second))
}

// Not even the reader's own late catches and notices are in the news.
pub fn news_leaves_out_late_catches(a: State, b: State, user: User, day: Date) -> ProofOnly<Bool>
    fails nothing {
  proved require identical(a.reports, b.reports) and identical(a.closed_days, b.closed_days)
  claim result

  proof same_closed_days(a, b)
  first = outcome(() => (news.of_day(user, a, day), news.latest(user, a)))
  second = outcome(() => (news.of_day(user, b, day), news.latest(user, b)))
  proof_only(identical(first, second))
}

pub fn sending_tells_nothing(
  edit a: State,
  edit b: State,
  edit tx_a: Tx,
  edit tx_b: Tx,
  user: User,
  terms: Terms,
  day: Date,
  details: Details,
) -> ProofOnly<Bool> fails nothing {
  proved require look_alike_to_member(user.id, a, b) and identical(tx_a, tx_b)
  claim result

  proof same_own_reports(user.id, a, b)
  first = outcome(() => reports.send(user, edit a, edit tx_a, terms, day, details))
  second = outcome(() => reports.send(user, edit b, edit tx_b, terms, day, details))
  proof_only(identical(first, second) and look_alike_to_member(user.id, a, b))
}

pub fn correcting_tells_nothing(
  edit a: State,
  edit b: State,
  edit tx: Tx,
  user: User,
  day: Date,
  id: Text,
  change: Edit<Details>,
) -> ProofOnly<Bool> fails nothing {
  proved require look_alike_to_member(user.id, a, b)
  claim result

  proof same_own_reports(user.id, a, b)
  first = outcome(() => reports.correct(user, edit a, edit tx, day, id, change))
  second = outcome(() => reports.correct(user, edit b, edit tx, day, id, change))
  proof_only(identical(first, second) and look_alike_to_member(user.id, a, b))
}

pub fn withdrawing_tells_nothing(
  edit a: State,
  edit b: State,
  edit tx: Tx,
  user: User,
  seen: Seen<OwnReport>,
) -> ProofOnly<Bool> fails nothing {
  proved require look_alike_to_member(user.id, a, b)
  claim result

  first = outcome(() => reports.withdraw(user, edit a, edit tx, seen))
  second = outcome(() => reports.withdraw(user, edit b, edit tx, seen))
  proof_only(identical(first, second) and look_alike_to_member(user.id, a, b))
}

pub fn giving_notice_tells_nothing(
  edit a: State,
  edit b: State,
  edit tx: Tx,
  user: User,
  shown_date: Date,
  day: Date,
  kind: notices.Kind,
) -> ProofOnly<Bool> fails nothing {
  proved require look_alike_to_member(user.id, a, b)
  claim result

  first = outcome(() => notices.give(user, edit a, edit tx, shown_date, day, kind))
  second = outcome(() => notices.give(user, edit b, edit tx, shown_date, day, kind))
  proof_only(identical(first, second) and look_alike_to_member(user.id, a, b))
}

pub fn taking_back_tells_nothing(
  edit a: State,
  edit b: State,
  edit tx: Tx,
  user: User,
  day: Date,
) -> ProofOnly<Bool> fails nothing {
  proved require look_alike_to_member(user.id, a, b)
  claim result

  first = outcome(() => notices.take_back(user, edit a, edit tx, day))
  second = outcome(() => notices.take_back(user, edit b, edit tx, day))
  proof_only(identical(first, second) and look_alike_to_member(user.id, a, b))
}

// ## What only staff can ask

pub fn open_days_tell_nothing(a: State, b: State, staff: Staff) -> ProofOnly<Bool> fails nothing {
  proved require look_alike_to_office(a, b)
  claim result

  proof same_list_of_days(a, b)
  proof same_turnouts(a, b)
  first = outcome(() => office.open_days(staff, a))
  second = outcome(() => office.open_days(staff, b))
  proof_only(identical(first, second))
}

// This is all of the ledger but its lines by species.
pub fn ledger_tells_nothing(a: State, b: State, staff: Staff, month: YearMonth?) -> ProofOnly<Bool>
    fails nothing {
  proved require look_alike_to_office(a, b) and have_same_final_weights(a, b)
  claim result

  proof same_reported_days(a, b)
  first = outcome(() => ledger.of_month(staff, a, month).map(it => (it.months, it.entries)))
  second = outcome(() => ledger.of_month(staff, b, month).map(it => (it.months, it.entries)))
  proof_only(identical(first, second))
}

pub fn ledger_tells_only_the_species_weights(
  a: State,
  b: State,
  staff: Staff,
  month: YearMonth?,
) -> ProofOnly<Bool> fails nothing {
  proved require look_alike_to_office(a, b) and have_same_final_weights(a, b)
  proved require have_same_species_weights(a, b)
  claim result

  proof same_reported_days(a, b)
  prove every species: Species {
    every days: List<Date> {
      a.closed_kilos_over(species, days) == b.closed_kilos_over(species, days)
    }
  }

  first = outcome(() => ledger.of_month(staff, a, month))
  second = outcome(() => ledger.of_month(staff, b, month))
  proof_only(identical(first, second))
}

pub fn roll_call_tells_only_the_boats(a: State, b: State, staff: Staff, now: Now) -> ProofOnly<Bool>
    fails nothing {
  proved require look_alike_to_office(a, b) and have_same_boats_to_call(a, b)
  claim result

  proof same_missing_boats(a, b)
  prove every day: Date { a.is_reported(day) == b.is_reported(day) }
  first = outcome(() => roll_call.of_open_days(staff, a, now))
  second = outcome(() => roll_call.of_open_days(staff, b, now))
  proof_only(identical(first, second))
}

// The replies only differ if the day is now closed in both, and each is the weight that it saved.
pub fn closing_tells_only_the_total(
  edit a: State,
  edit b: State,
  staff: Staff,
  seen: Seen<OpenDay>,
) -> ProofOnly<Bool> fails nothing {
  proved require look_alike_to_office(a, b)
  claim result

  proof same_turnouts(a, b)
  first = outcome(() => office.close(staff, edit a, seen))
  second = outcome(() => office.close(staff, edit b, seen))
  proof_only(
    identical(first, second)
      or (first is :replied(in_a)
        and second is :replied(in_b)
        and a.closed_days.row(seen.value.day)?.tally.kilos == in_a
        and b.closed_days.row(seen.value.day)?.tally.kilos == in_b)
  )
}
