// The steps that prove the limit on a skipper's parts. None of this runs.
part of reports

// Saving one report that has passed the check keeps the rule in rules.stet.
proof fn limit_is_enough(
  before: State,
  after: State,
  key: ReportKey,
  is_late: Bool,
  part: Part,
  own: [(Text, Report)],
  corrected_id: Text?,
) {
  require every (_, report) in own { before.has_part(key.1, key.0, report.square.part()) }
  require every id: Text {
    every is_other_late: Bool {
      if before.sent_at((key.0, key.1, id), is_other_late) is some(other) { own.has((id, other)) }
    }
  }

  require is_within_part_limit(part, own, corrected_id)
  require if corrected_id is some(id) { id == key.2 and before.sent_at(key, not is_late) is none }
  require changes_only(before, after, key, is_late)
  require after.sent_at(key, is_late)?.square.part() == part
  claim adds_no_fourth_part(before, after)

  staying = own.filter(((id, _)) => id != corrected_id).map(((_, report)) => report.square.part())
  prove every id: Text {
    every other: Part {
      if other != part and after.is_in_part((key.0, key.1, id), other) { staying.has(other) }
    }
  }

  prove every other: Part {
    if other != part and after.has_part(key.1, key.0, other) { staying.has(other) }
  }

  prove if own.any(((_, report)) => report.square.part() == part) {
    before.has_part(key.1, key.0, part)
  }

  if not before.has_part(key.1, key.0, part) {
    two_others_make_three(after, key.1, key.0, part, staying)
  }
}

proof fn two_others_make_three(db: State, skipper_id: Str, day: Date, part: Part, others: [Part]) {
  require not has_three_different(others)
  require every other: Part {
    if other != part and db.has_part(skipper_id, day, other) { others.has(other) }
  }

  claim not db.has_four_parts(skipper_id, day)

  prove every three: (Part, Part, Part) {
    (a, b, c) = three
    if others.has(a) and others.has(b) and others.has(c) { a == b or a == c or b == c }
  }
}
