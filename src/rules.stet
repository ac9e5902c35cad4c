// The rules that every change to the saved data has to follow, by subject. Each is checked as a
// change is saved, and if it's broken then nothing is. `stet prove` also shows that no mutation can
// break one, in either of two ways:
// - Most use `keeps_rule`, and the `proved require` after it proves the very condition that runs.
// - Three use `guard_rule`, since what runs and what's proved are written separately. Their checks
//   gather a day's rows and count them. Their proofs are of a statement about every row, which is
//   in specs.stet and can't run. So it's only tested that those checks accept each fair change.
//
// state.tests breaks rules on purpose, and sets `tx.skips_proof` to leave those changes out of the
// proofs. `keeps_rule` allows for that by itself, while the three have to ask. A limit in
// package.stet stops the program from setting it.
part of state

pub State is saved_state.Stored {
  keeps_members = true
  keeps_jobs = true
  staff_role = Role.secretary.rank()  // The lowest rank for an export that takes `Staff`.

  fn rules(before: State, after: State, edit tx: saved_state.Tx) {
    // A new table won't compile until it's listed here, as a reminder to give it rules.
    State {
      reports: _,
      late_catches: _,
      final_through: _,
      notices: _,
      agreed_boats: _,
      closed_days: _,
      boats: _,
      removed_boats: _,
      skippers: _,
      former_boats: _,
      names: _,
    } = after

    report_rules(before, after, edit tx)
    late_catch_rules(before, after, edit tx)
    notice_rules(before, after, edit tx)
    agreed_number_rules(before, after, edit tx)
    closing_rules(before, after, edit tx)
    fleet_rules(before, after, edit tx)
    name_rules(before, after, edit tx)

    // These prove the three that use `guard_rule`. They have to stay here, since a function only
    // passes its helpers' `proved require`s on to the mutations if it has one of its own.
    if not tx.skips_proof {
      proved require adds_no_second_boat(before, after)
      proved require adds_no_fourth_part(before, after)
      proved require closes_with_true_figures(before, after)
    }
  }

  // Unlike the rules, this is also checked at a start, on rows that another release saved.
  fn invariants(before: State, after: State, edit checks: saved_state.Checks) {
    State { boats, skippers, .. } = after

    has_boat = skippers.all_new_values(before.skippers, it => it.boat_id, id => boats.has(id))
      and boats.all_changes(before.boats, (id, _, _) => {
        boats.has(id) or skippers.count_by(it => it.boat, id) == 0
      })

    kept_boats = checks.keeps_rule("a skipper's boat is in the fleet", has_boat)
    proved require kept_boats
  }
}

// ## Reports
// These hold for late catches too.

fn report_rules(before: State, after: State, edit tx: saved_state.Tx) {
  State { reports, late_catches, .. } = after

  only_own_reports = are_changed_by(tx.user_id, before.reports, reports)
    and are_changed_by(tx.user_id, before.late_catches, late_catches)
  kept_own_reports =
    tx.keeps_rule("only its skipper sends, corrects or withdraws a report", only_own_reports)
  proved require kept_own_reports

  kept_own_boats = tx.keeps_rule(
    "a report counts for its skipper's boat",
    are_for_own_boats(before.reports, reports, after)
      and are_for_own_boats(before.late_catches, late_catches, after),
  )
  proved require kept_own_boats

  // Proved as `adds_no_second_boat`, which follows from `check_same_boat` in reports.stet.
  tx.guard_rule(
    "a skipper counts for only one boat in a day",
    are_for_one_boat(before.reports, reports, after)
      and are_for_one_boat(before.late_catches, late_catches, after),
  )

  // Proved as `adds_no_fourth_part`, which follows from `check_part_limit` in reports.stet, by the
  // steps in reports_lemmas.stet.
  tx.guard_rule(
    "no report takes a skipper into a fourth part in a day",
    reports.all_changes(
      before.reports,
      (key, _, now) => keeps_to_three_parts(key, now, before, after),
    )
      and late_catches.all_changes(
        before.late_catches,
        (key, _, now) => keeps_to_three_parts(key, now, before, after),
      ),
  )
}

fn are_changed_by(user_id: Str, before: Reports, after: Reports) -> Bool {
  after.all_changes(before, (key, _, stored) => {
    key.1 == user_id and (stored?.owner else user_id) == user_id
  })
}

// A new report counts for the boat that its skipper had that day, or else for the one they have
// now. A correction keeps the boat that the report was sent for.
fn are_for_own_boats(before: Reports, after: Reports, db: State) -> Bool {
  after.all_changes(before, (key, was, now) => {
    boat_id = opened(now else return true).boat_id
    if was is some(saved) {
      opened(saved).boat_id == boat_id
    } else {
      db.is_boat_of(key.1, key.0, boat_id)
    }
  })
}

fn State.is_boat_of(self, skipper_id: Str, day: Date, boat_id: Str) -> Bool {
  @skippers.get(skipper_id) is some(skipper)
    and (@boat_on(skipper_id, day) else skipper.boat_id) == boat_id
}

fn are_for_one_boat(before: Reports, after: Reports, db: State) -> Bool {
  after.all_changes(before, (key, _, _) => count_boats(db.sent_by(key.1, key.0)) <= 1)
}

// This isn't an invariant, since a skipper may have more parts in reports that an earlier release
// saved.
fn keeps_to_three_parts(
  key: ReportKey,
  now: Private<Report>?,
  before: State,
  after: State,
) -> Bool {
  part = opened(now else return true).square.part()
  before.parts_of(key.1, key.0).has(part) or after.parts_of(key.1, key.0).size <= 3
}

fn State.parts_of(self, skipper_id: Str, day: Date) -> Set<Part> {
  Set.of(@sent_by(skipper_id, day).map(report => report.square.part()))
}

fn State.sent_by(self, skipper_id: Str, day: Date) -> List<Report> {
  @reports.all().under((day, skipper_id)).map(row => opened(row.value()))
    + @late_catches.all().under((day, skipper_id)).map(row => opened(row.value()))
}

// ## Late catches and final days

fn late_catch_rules(before: State, after: State, edit tx: saved_state.Tx) {
  State { late_catches, final_through, .. } = after
  today = date_in_senegal(tx.now)

  are_in_time = late_catches.all_changes(before.late_catches, (key, was, _) => {
    (was is not none or before.closed_days.has(key.0))
      and not is_week_over(key.0, today)
      and not after.is_final(key.0)
  })

  kept_final =
    tx.keeps_rule("a late catch is for a closed day, and is fixed once that's final", are_in_time)
  proved require kept_final

  kept_mark = tx.keeps_rule(
    "a day is marked final only once its week is over, and stays so",
    final_through == before.final_through
      or (final_through is some(last) and is_week_over(last, today) and not before.is_final(last)),
  )
  proved require kept_mark
}

// ## Notices

fn notice_rules(before: State, after: State, edit tx: saved_state.Tx) {
  today = date_in_senegal(tx.now)
  only_own_notices = after.notices.all_changes(before.notices, (key, _, now) => {
    key.0 == tx.user_id
      and (now?.kind.owner else tx.user_id) == tx.user_id
      and 0 <= time.days_between(key.1, today) <= 6
  })

  kept_own_notices =
    tx.keeps_rule("only its skipper changes a notice, and only in its day's week", only_own_notices)
  proved require kept_own_notices

  kept_notice_boats = tx.keeps_rule(
    "a notice counts for its skipper's boat",
    are_notices_for_own_boats(before, after),
  )
  proved require kept_notice_boats

  kept_apart = tx.keeps_rule(
    "no skipper has both a notice and a catch for a day",
    adds_no_notice_and_catch(before, after),
  )
  proved require kept_apart
}

fn are_notices_for_own_boats(before: State, after: State) -> Bool {
  after.notices.all_changes(before.notices, (key, was, now) => {
    boat_id = now?.boat_id else return true
    if was is some(saved) {
      saved.boat_id == boat_id
    } else {
      after.is_boat_of(key.0, key.1, boat_id)
    }
  })
}

fn adds_no_notice_and_catch(before: State, after: State) -> Bool {
  after.notices.all_changes(
    before.notices,
    (key, _, now) => now is none or not after.has_sent(key.0, key.1),
  )
    and adds_none_beside_a_notice(before.reports, after.reports, after)
    and adds_none_beside_a_notice(before.late_catches, after.late_catches, after)
}

fn adds_none_beside_a_notice(before: Reports, after: Reports, db: State) -> Bool {
  after.all_changes(before, (key, was, _) => was is not none or not db.notices.has((key.1, key.0)))
}

// ## The agreed number

fn agreed_number_rules(before: State, after: State, edit tx: saved_state.Tx) {
  kept_agreement = tx.keeps_rule(
    "only the secretary records the agreed number",
    after.agreed_boats == before.agreed_boats or is_secretary(tx),
  )
  proved require kept_agreement

  kept_promises = tx.keeps_rule(
    "a report is promised the agreed number, and keeps it",
    keep_their_promises(before, after),
  )
  proved require kept_promises
}

fn keep_their_promises(before: State, after: State) -> Bool {
  after.reports.all_changes(before.reports, (_, was, now) => {
    least = max(after.agreed_boats, was.map(saved => opened(saved).promised_boats) else 0)
    now is not some(stored) or opened(stored).promised_boats >= least
  })
}

// ## Closing a day

fn closing_rules(before: State, after: State, edit tx: saved_state.Tx) {
  State { reports, closed_days, .. } = after

  closes_nothing = closed_days.all_changes(before.closed_days, (_, _, _) => false)
  kept_closing =
    tx.keeps_rule("only the secretary closes a day", closes_nothing or is_secretary(tx))
  proved require kept_closing

  is_fixed = closed_days.all_old_rows(before.closed_days, _ => false)
    and reports.all_changes(before.reports, (key, _, _) => not closed_days.has(key.0))
  kept_fixed = tx.keeps_rule("a closed day never changes, and nor do its reports", is_fixed)
  proved require kept_fixed

  // Proved as `closes_with_true_figures`, which follows from the claim on `access.close_day`. That
  // also covers which areas were chosen and that no species was left unnamed, as this doesn't.
  tx.guard_rule(
    "a day's news is true to its reports, and keeps their promises",
    are_closed_fairly(before, after),
  )
}

fn are_closed_fairly(before: State, after: State) -> Bool {
  after.closed_days.all_changes(before.closed_days, (day, _, now) => {
    closed = now else return true
    sent = after.reports.all().under(day).map(row => opened(row.value()))
    is_tally_of(closed.tally, sent, after.agreed_boats) and is_fair_to(closed, sent)
  })
}

fn is_tally_of(tally: Tally, sent: [Report], agreed_boats: Int) -> Bool {
  highest_promise = sent.map(it => it.promised_boats).max() else return false

  tally.least_boats == max(agreed_boats, highest_promise)
    and tally.boats == count_boats(sent)
    and tally.reports == sent.size
    and tally.kilos == sent.sum(it => it.kilos)
}

// This works the figures out again from the squares, without calling the merging.
fn is_fair_to(closed: ClosedDay, sent: [Report]) -> Bool {
  ClosedDay { tally, summary } = closed
  areas = summary.areas
  withheld = sent.filter(report => not areas.any(area => lies_in(report, area)))

  areas.all(area => areas.count(other => other.block.overlaps(area.block)) == 1)
    and areas.all(area => is_true_of(area, sent.filter(it => lies_in(it, area)), tally.least_boats))
    and summary.withheld_kilos == withheld.sum(it => it.kilos)
}

fn is_true_of(area: Area, inside: [Report], least_boats: Int) -> Bool {
  area.boats == count_boats(inside)
    and area.boats >= least_boats
    and area.kilos == inside.sum(it => it.kilos)
    and area.species.all(
      named => count_boats(inside.filter(it => it.species == named)) >= least_boats
    )
}

fn lies_in(report: Report, area: Area) -> Bool {
  (first, last) = (area.block.first_square(), area.block.last_square())
  first.column <= report.square.column <= last.column and first.row <= report.square.row <= last.row
}

// ## The fleet
// `State.invariants`, above, has one more.

fn fleet_rules(before: State, after: State, edit tx: saved_state.Tx) {
  State { boats, removed_boats, skippers, former_boats, .. } = after

  same_fleet = boats.all_changes(before.boats, (_, _, _) => false)
    and removed_boats.all_changes(before.removed_boats, (_, _, _) => false)
    and skippers.all_changes(before.skippers, (_, _, _) => false)
    and former_boats.all_changes(before.former_boats, (_, _, _) => false)
  kept_fleet = tx.keeps_rule("only the secretary changes the fleet", same_fleet or is_secretary(tx))
  proved require kept_fleet

  kept_past_days = tx.keeps_rule(
    "a day that's over keeps its skippers' boats",
    keep_past_boats(before, after, date_in_senegal(tx.now)),
  )
  proved require kept_past_days
}

fn keep_past_boats(before: State, after: State, today: Date) -> Bool {
  after.skippers.all_changes(before.skippers, (member_id, _, _) => {
    have_same_past(member_id, before, after, today)
  })
    and after.former_boats.all_changes(before.former_boats, (key, _, _) => {
      have_same_past(key.0, before, after, today)
    })
}

fn have_same_past(member_id: Str, before: State, after: State, today: Date) -> Bool {
  recent_days(today).all(day => {
    day >= today or before.boat_on(member_id, day) == after.boat_on(member_id, day)
  })
}

// ## People's names

fn name_rules(before: State, after: State, edit tx: saved_state.Tx) {
  State { names, .. } = after

  only_own_name = names.all_changes(before.names, (member_id, _, _) => member_id == tx.user_id)
  kept_names = tx.keeps_rule(
    "only the secretary can set someone else's name",
    only_own_name or is_secretary(tx),
  )
  proved require kept_names

  replaces_no_name = names.all_changes(before.names, (member_id, was, now) => {
    member_id == tx.user_id or was is none or now is none or was == now
  })

  kept_given_names = tx.keeps_rule("nobody replaces someone else's name", replaces_no_name)
  proved require kept_given_names
}

// ## What the subjects share

// An admin counts too.
fn is_secretary(tx: saved_state.Tx) -> Bool { tx.role >= Role.secretary.rank() }

fn count_boats(sent: [Report]) -> Int { Set.of(sent.map(it => it.boat_id)).size }

// Only the rules and the proofs may call this, as a claim in main.stet makes sure.
fn opened(stored: Private<Report>) -> Report {
  stored.read(private_rows.read_as(stored.owner)) else panic("an owner can read their own row")
}
