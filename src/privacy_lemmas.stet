// The steps that prove the claims in privacy.stet. None of this runs.
part of privacy

proof fn same_own_reports(member_id: Str, a: State, b: State) {
  require look_alike_to_member(member_id, a, b)
  claim every day: Date {
    identical(reports_by(a.reports, member_id, day), reports_by(b.reports, member_id, day))
      and identical(
        reports_by(a.late_catches, member_id, day),
        reports_by(b.late_catches, member_id, day),
      )
  } by {
    same_own_rows(member_id, day, a.reports, b.reports)
    same_own_rows(member_id, day, a.late_catches, b.late_catches)
  }
}

proof fn same_own_notices(member_id: Str, a: State, b: State) {
  require look_alike_to_member(member_id, a, b)
  claim every day: Date {
    identical(a.notice_by(member_id, day), b.notice_by(member_id, day))
  }
}

proof fn same_own_rows(member_id: Str, day: Date, a: Reports, b: Reports) {
  require have_same_own_rows(member_id, a, b)
  claim identical(reports_by(a, member_id, day), reports_by(b, member_id, day))

  state.filter_is_walk(a, key => key.0 == day and key.1 == member_id)
  state.walk_is_filter(
    b,
    state.rows_by(a, member_id, day),
    key => key.0 == day and key.1 == member_id,
  )
}

proof fn same_reported_days(a: State, b: State) {
  require have_same_report_keys(a, b)
  claim every limit: Date? {
    if a.reported_day_before(limit) returns first {
      if b.reported_day_before(limit) returns second { first == second }
    }
  }

  claim every limit: Date? {
    if a.reported_day_after(limit) returns first {
      if b.reported_day_after(limit) returns second { first == second }
    }
  }
}

proof fn same_notice_days(member_id: Str, a: State, b: State) {
  require look_alike_to_member(member_id, a, b)
  claim every limit: Date? {
    if a.notice_day_before(member_id, limit) returns first {
      if b.notice_day_before(member_id, limit) returns second { first == second }
    }
  }

  claim every limit: Date? {
    if a.notice_day_after(member_id, limit) returns first {
      if b.notice_day_after(member_id, limit) returns second { first == second }
    }
  }
}

proof fn same_months(member_id: Text, a: State, b: State, asked: YearMonth?) {
  require look_alike_to_member(member_id, a, b)
  claim if months.around(a, asked, skipper_id: member_id) returns first {
    if months.around(b, asked, skipper_id: member_id) returns second { identical(first, second) }
  }

  same_reported_days(a, b)
  same_notice_days(member_id, a, b)
}

proof fn same_list_of_days(a: State, b: State) {
  require have_same_report_keys(a, b)
  claim if a.reported_days() returns first {
    if b.reported_days() returns second { identical(first, second) }
  }

  if a.reported_days() returns first {
    if b.reported_days() returns second {
      same_steps(a, b, first, second, min(first.size, second.size))
    }
  }
}

proof fn same_steps(a: State, b: State, first: [Date], second: [Date], count: Int) {
  require have_same_report_keys(a, b) and 0 <= count <= min(first.size, second.size)
  require every i in 0..=first.size { a.has_step(first.get(i - 1), first.get(i)) }
  require every i in 0..=second.size { b.has_step(second.get(i - 1), second.get(i)) }
  claim every i in 0..=count { first.get(i) == second.get(i) }

  if count > 0 { same_steps(a, b, first, second, count - 1) }
  same_reported_days(a, b)
  prove first.get(count - 1) == second.get(count - 1)
  prove a.has_step(first.get(count - 1), first.get(count))
  prove b.has_step(second.get(count - 1), second.get(count))
}

proof fn same_closed_days(a: State, b: State) {
  require every day: Date {
    (a.closed_days.row(day) is none) == (b.closed_days.row(day) is none)
  }

  claim every limit: Date? {
    if a.closed_day_before(limit) returns first {
      if b.closed_day_before(limit) returns second { first == second }
    }
  }

  claim every limit: Date? {
    if a.closed_day_after(limit) returns first {
      if b.closed_day_after(limit) returns second { first == second }
    }
  }
}

proof fn same_turnouts(a: State, b: State) {
  require look_alike_to_office(a, b)
  claim every day: Date {
    every first: Turnout {
      every second: Turnout {
        if first.is_true_of(a.reports_on(day), a.agreed_boats)
            and second.is_true_of(b.reports_on(day), b.agreed_boats) {
          first == second
        }
      }
    }
  } by {
    same_boats_on(day, a, b)
    same_turnout(first, second, a.reports_on(day), b.reports_on(day), a.agreed_boats)
  }
}

spec fn all_count_the_same(ones: [Report], others: [Report]) -> Bool {
  ones.size == others.size and every i in 0..ones.size { count_the_same(ones[i], others[i]) }
}

proof fn same_boats_on(day: Date, a: State, b: State) {
  require look_alike_to_office(a, b)
  claim all_count_the_same(a.reports_on(day), b.reports_on(day))

  state.filter_is_walk(a.reports, key => key.0 == day)
  state.filter_is_walk(b.reports, key => key.0 == day)
  state.same_keys_same_list(a.rows_on(day).map(row => row.0), b.rows_on(day).map(row => row.0))
}

proof fn same_turnout(
  first: Turnout,
  second: Turnout,
  ones: [Report],
  others: [Report],
  agreed_boats: Int,
) {
  require all_count_the_same(ones, others)
  claim if first.is_true_of(ones, agreed_boats) and second.is_true_of(others, agreed_boats) {
    first == second
  }
}

proof fn same_missing_boats(a: State, b: State) {
  require look_alike_to_office(a, b) and have_same_boats_to_call(a, b)
  claim every day: Date {
    if a.closed_days.row(day) is none { identical(a.missing_names(day), b.missing_names(day)) }
  } by {
    if a.closed_days.row(day) is none { same_answers(day, a, b) }
  }
}

proof fn same_answers(day: Date, a: State, b: State) {
  require look_alike_to_office(a, b)
    and have_same_boats_to_call(a, b)
    and a.closed_days.row(day) is none
  claim every id: Text { a.expects(id, day) == b.expects(id, day) }
  claim every id: Text { a.has_heard_from(id, day) == b.has_heard_from(id, day) }

  same_boats_on(day, a, b)
}
