// What the claims about saved reports mean. These read the tables row by row, and share nothing
// with the walks in access.stet. None of this runs.
part of state

pub type ReportRow = (ReportKey, Private<Report>)

pub spec fn report_in(stored: Private<Report>) -> Report { opened(stored) }

pub spec fn State.rows_on(self, day: Date) -> [ReportRow] {
  @reports.entries().filter(((key, _)) => key.0 == day)
}

// Every report for this day, once each, and no other day's.
pub spec fn State.reports_on(self, day: Date) -> [Report] {
  opaque
  @rows_on(day).map(((_, stored)) => report_in(stored))
}

pub spec fn State.late_kilos_on(self, day: Date) -> Int {
  opaque
  @late_catches.entries()
    .filter(((key, _)) => key.0 == day)
    .sum(((_, stored)) => report_in(stored).kilos)
}

// What a day's reports weigh of one species, or 0 if the day is open.
pub spec fn State.closed_kilos_of(self, species: Species, day: Date) -> Int {
  opaque
  if @closed_days.row(day) is none { return 0 }
  @reports_on(day).sum(report => if report.species == species { report.kilos } else { 0 })
}

pub spec fn State.closed_kilos_over(self, species: Species, days: [Date]) -> Int {
  opaque
  days.sum(day => @closed_kilos_of(species, day))
}

pub spec fn rows_by(reports: Reports, skipper_id: Str, day: Date) -> [ReportRow] {
  reports.entries().filter(((key, _)) => key.0 == day and key.1 == skipper_id)
}

// One skipper's reports for this day, with their ids.
pub spec fn reports_by(reports: Reports, skipper_id: Str, day: Date) -> [(Text, Report)] {
  opaque
  rows_by(reports, skipper_id, day).map(((key, stored)) => (key.2, report_in(stored)))
}

// The kind of a skipper's own notice for this day.
pub spec fn State.notice_by(self, skipper_id: Str, day: Date) -> NoticeKind? {
  opaque
  notice = try @notices.row((skipper_id, day))
  notice.kind.read(private_rows.read_as(skipper_id))
}

// All that the merging may know of a report.
pub spec fn catch_in(report: Report) -> Catch {
  Report { boat_id, square, species, kilos, .. } = report
  Catch { boat_id, part: square.part(), species, kilos }
}

// The highest of the number that's agreed now and those that the reports were promised.
pub spec fn is_highest_promise(least: Int, sent: [Report], agreed_boats: Int) -> Bool {
  least >= agreed_boats
    and sent.all(report => report.promised_boats <= least)
    and (least == agreed_boats or sent.any(report => report.promised_boats == least))
}

pub spec fn Turnout.is_true_of(self, sent: [Report], agreed_boats: Int) -> Bool {
  @boats == merging.different_boats(sent.map(catch_in))
    and @reports == sent.size
    and is_highest_promise(@least_boats, sent, agreed_boats)
}

pub spec fn Tally.turnout(self) -> Turnout {
  Turnout { boats: @boats, reports: @reports, least_boats: @least_boats }
}

spec fn Tally.is_true_of(self, sent: [Report], agreed_boats: Int) -> Bool {
  @turnout().is_true_of(sent, agreed_boats) and @kilos == sent.sum(report => report.kilos)
}

// The summary is the one that `summarize` makes, so all of that function's claims hold of it.
pub spec fn ClosedDay.is_true_of(self, sent: [Report], agreed_boats: Int) -> Bool {
  @tally.is_true_of(sent, agreed_boats) and any catches: List<Catch> {
    catches == sent.map(catch_in)
      and merging.summarize(catches, @tally.least_boats) returns _
      and merging.summarize(catches, @tally.least_boats) == @summary
  }
}

// Whichever mutation closes a day, it saves the merging of all that day's reports.
spec fn closes_with_true_figures(before: State, after: State) -> Bool {
  every day: Date {
    if before.closed_days.row(day) is none and after.closed_days.row(day) is some(closed) {
      closed.tally.reports > 0 and closed.is_true_of(after.reports_on(day), after.agreed_boats)
    }
  }
}

// Each new report or late catch is for the same boat as all its skipper's others that day.
spec fn adds_no_second_boat(before: State, after: State) -> Bool {
  every key: ReportKey {
    every is_late: Bool {
      if before.sent_at(key, is_late) is none and after.sent_at(key, is_late) is some(added) {
        every id: Text {
          every is_other_late: Bool {
            if after.sent_at((key.0, key.1, id), is_other_late) is some(other) {
              other.boat_id == added.boat_id
            }
          }
        }
      }
    }
  }
}

// A skipper who has a report or a late catch in a part that they didn't have that day has at most
// three.
pub spec fn adds_no_fourth_part(before: State, after: State) -> Bool {
  every key: ReportKey {
    every part: Part {
      if after.is_in_part(key, part) {
        before.has_part(key.1, key.0, part) or not after.has_four_parts(key.1, key.0)
      }
    }
  }
}

pub spec fn State.has_four_parts(self, skipper_id: Str, day: Date) -> Bool {
  opaque
  any four: (Part, Part, Part, Part) {
    (a, b, c, d) = four
    a != b
      and a != c
      and a != d
      and b != c
      and b != d
      and c != d
      and @has_part(skipper_id, day, a)
      and @has_part(skipper_id, day, b)
      and @has_part(skipper_id, day, c)
      and @has_part(skipper_id, day, d)
  }
}

pub spec fn State.has_part(self, skipper_id: Str, day: Date, part: Part) -> Bool {
  opaque
  any id: Text { @is_in_part((day, skipper_id, id), part) }
}

pub spec fn State.is_in_part(self, key: ReportKey, part: Part) -> Bool {
  @sent_at(key, false)?.square.part() == part or @sent_at(key, true)?.square.part() == part
}

pub spec fn State.sent_at(self, key: ReportKey, is_late: Bool) -> Report? {
  report_in(try @row_at(key, is_late))
}

pub spec fn State.row_at(self, key: ReportKey, is_late: Bool) -> Private<Report>? {
  if is_late { @late_catches.row(key) } else { @reports.row(key) }
}

// ## The roll call

pub spec fn State.is_reported(self, day: Date) -> Bool {
  opaque
  any key: ReportKey { key.0 == day and @reports.row(key) is not none }
}

pub spec fn State.missing_names(self, day: Date) -> [Text] {
  opaque
  @boats.entries()
    .filter(((id, _)) => @expects(id, day) and not @has_heard_from(id, day))
    .map(((_, boat)) => Text(boat.name))
}

// Some skipper would now report this day for the boat.
pub spec fn State.expects(self, boat_id: Str, day: Date) -> Bool {
  opaque
  any member_id: Text {
    @skippers.row(member_id) is some(skipper)
      and (@boat_on(member_id, day) else skipper.boat_id) == boat_id
  }
}

pub spec fn State.has_heard_from(self, boat_id: Str, day: Date) -> Bool {
  opaque
  @reports_on(day).any(report => report.boat_id == boat_id)
    or any member_id: Text { @notices.row((member_id, day))?.boat_id == boat_id }
}

// ## Walks

// Whether `to` is the next day that has reports, after `from`.
pub spec fn State.has_step(self, from: Date?, to: Date?) -> Bool {
  @reported_day_after(from) returns _ and @reported_day_after(from) == to
}

pub spec fn are_in_order(keys: [ReportKey]) -> Bool {
  every i in 0..keys.size {
    every j in 0..i { keys[j] < keys[i] }
  }
}

pub proof fn same_keys_same_list(a: [ReportKey], b: [ReportKey]) {
  require are_in_order(a) and are_in_order(b)
  require every key in a { b.has(key) }
  require every key in b { a.has(key) }
  claim identical(a, b)

  same_members_sorted(a, b, (x, y) => x < y)
}

// Whether these are the table's rows with the wanted keys, in order.
pub spec fn are_just(
  reports: Reports,
  rows: [ReportRow],
  is_wanted: fn(ReportKey) -> Bool,
) -> Bool {
  are_in_order(rows.map(row => row.0))
    and (every row in rows {
      is_wanted(row.0) and identical(reports.row(row.0), some(row.1))
    })
    and every key: ReportKey {
      if is_wanted(key) and reports.row(key) is not none { rows.map(row => row.0).has(key) }
    }
}

pub proof fn filter_is_walk(reports: Reports, is_wanted: fn(ReportKey) -> Bool) {
  claim are_just(reports, reports.entries().filter(row => is_wanted(row.0)), is_wanted)

  all = reports.entries()
  wanted = all.filter(row => is_wanted(row.0))
  prove every i in 0..all.size {
    every j in 0..i { all[j].0 < all[i].0 }
  }

  prove every i in 0..wanted.size {
    every j in 0..i { wanted[j].0 < wanted[i].0 }
  }
}

// A walk under the start of a key gives the same rows as filtering the whole table does.
pub proof fn walk_is_filter(reports: Reports, rows: [ReportRow], is_wanted: fn(ReportKey) -> Bool) {
  require are_just(reports, rows, is_wanted)
  claim identical(rows, reports.entries().filter(row => is_wanted(row.0)))

  wanted = reports.entries().filter(row => is_wanted(row.0))
  filter_is_walk(reports, is_wanted)
  same_keys_same_list(rows.map(row => row.0), wanted.map(row => row.0))
}
