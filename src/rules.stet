// The rules that every change to the saved data has to follow.
part of state

pub State is saved_state.Stored {
  keeps_members = true
  keeps_jobs = true
  staff_role = Role.secretary.rank()  // The lowest rank for an export that takes `Staff`.

  // This runs after every change, whichever mutation made it. If a rule is broken, nothing is
  // saved. `stet prove` shows that no mutation can break one that has a `proved require`.
  fn rules(before: State, after: State, edit tx: saved_state.Tx) {
    State { names, boats, skippers, agreed_boats, reports } = after
    is_secretary = tx.role >= Role.secretary.rank()

    only_own_name = names.all_changes(before.names, (member_id, _, _) => member_id == tx.user_id)
    tx.guard_rule("only the secretary can set someone else's name", only_own_name or is_secretary)

    same_fleet = boats.all_changes(before.boats, (_, _, _) => false)
      and skippers.all_changes(before.skippers, (_, _, _) => false)
    kept_fleet = tx.keeps_rule("only the secretary changes the fleet", same_fleet or is_secretary)
    proved require kept_fleet

    kept_agreement = tx.keeps_rule(
      "only the secretary records the agreed number",
      agreed_boats == before.agreed_boats or is_secretary,
    )
    proved require kept_agreement

    only_own_reports = reports.all_changes(before.reports, (key, _, stored) => {
      key.1 == tx.user_id and (stored?.owner else tx.user_id) == tx.user_id
    })

    kept_own_reports =
      tx.keeps_rule("only its skipper sends, corrects or withdraws a report", only_own_reports)
    proved require kept_own_reports

    is_for_own_boat = reports.all_changes(before.reports, (key, was, now) => {
      boat_id = if was is some(saved) {
        some(opened(saved).boat_id)
      } else {
        skippers.get(key.1)?.boat_id
      }

      now is not some(stored) or opened(stored).boat_id == boat_id
    })

    tx.guard_rule("a report counts for its skipper's boat", is_for_own_boat)

    is_for_one_boat = reports.all_changes(before.reports, (key, _, _) => {
      Set.of(reports.all().under((key.0, key.1)).map(row => opened(row.value()).boat_id)).size <= 1
    })

    tx.guard_rule("a skipper counts for only one boat in a day", is_for_one_boat)

    keeps_promises = reports.all_changes(before.reports, (_, was, now) => {
      least = max(agreed_boats, was.map(saved => opened(saved).promised_boats) else 0)
      now is not some(stored) or opened(stored).promised_boats >= least
    })

    tx.guard_rule("a report is promised the agreed number, and keeps it", keeps_promises)
  }

  fn invariants(before: State, after: State, edit checks: saved_state.Checks) {
    State { boats, skippers, .. } = after

    has_boat = skippers.all_new_values(before.skippers, it => it.boat_id, id => boats.has(id))
      and boats.all_changes(before.boats, (id, _, _) => {
        boats.has(id) or skippers.count_by(it => it.boat, id) == 0
      })

    checks.guard_rule("a skipper's boat is in the fleet", has_boat)
  }
}

// Only the rules may call this, as a claim in main.stet makes sure.
fn opened(stored: Private<Report>) -> Report {
  stored.read(private_rows.read_as(stored.owner)) else panic("an owner can read their own row")
}
