// The steps that prove the limit on a skipper's patches. None of this runs.
part of reports

// Saving one report that has passed the check keeps the rule in rules.stet.
proof fn limit_is_enough(
  before: State,
  after: State,
  key: ReportKey,
  is_late: Bool,
  patch: Patch,
  own: [(Text, Report)],
  corrected_id: Text?,
) {
  require every (_, report) in own { before.has_patch(key.1, key.0, report.square.patch()) }
  require every id: Text {
    every is_other_late: Bool {
      if before.sent_at((key.0, key.1, id), is_other_late) is some(other) { own.has((id, other)) }
    }
  }

  require is_within_patch_limit(patch, own, corrected_id)
  require if corrected_id is some(id) { id == key.2 and before.sent_at(key, not is_late) is none }
  require changes_only(before, after, key, is_late)
  require after.sent_at(key, is_late)?.square.patch() == patch
  claim adds_no_fourth_patch(before, after)

  staying = own.filter(((id, _)) => id != corrected_id).map(((_, report)) => report.square.patch())
  prove every id: Text {
    every other: Patch {
      if other != patch and after.is_in_patch((key.0, key.1, id), other) { staying.has(other) }
    }
  }

  prove every other: Patch {
    if other != patch and after.has_patch(key.1, key.0, other) { staying.has(other) }
  }

  prove if own.any(((_, report)) => report.square.patch() == patch) {
    before.has_patch(key.1, key.0, patch)
  }

  if not before.has_patch(key.1, key.0, patch) {
    two_others_make_three(after, key.1, key.0, patch, staying)
  }
}

proof fn two_others_make_three(
  db: State,
  skipper_id: Str,
  day: Date,
  patch: Patch,
  others: [Patch],
) {
  require not has_three_different(others)
  require every other: Patch {
    if other != patch and db.has_patch(skipper_id, day, other) { others.has(other) }
  }

  claim not db.has_four_patches(skipper_id, day)

  prove every three: (Patch, Patch, Patch) {
    (a, b, c) = three
    if others.has(a) and others.has(b) and others.has(c) { a == b or a == c or b == c }
  }
}
