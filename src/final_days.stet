// Marks days as final once their week is over, and the ledger goes by that mark. If it went by the
// clock, a final day could still change: a late catch from just before midnight may be on its way
// to the disk, and a clock can be set back.
import server/jobs
import server/rules
import server/saved_state { Tx }
import ./calendar { date_in_senegal, is_week_over }
import ./state { State, database }

// Runs until the server stops. The job keeps its old name, since its last run is saved under that.
pub fn mark_each_midnight() { jobs.every(database, "settle days", 24h, mark) }

// For a server that's starting. If it can't save, people can still read, and the job catches up.
pub fn mark_now() {
  database.change(rules.no_caller(), mark) catch e { Log.line("couldn't mark days as final: {e}") }
}

// This stops at a day that has reports, so a clock that's wrongly years ahead spares the days to
// come.
fn mark(edit db: State, edit tx: Tx) {
  today = date_in_senegal(tx.now)
  var latest = db.reported_day_before(none)
  while latest is some(day) and not is_week_over(day, today) {
    latest = db.reported_day_before(day)
  }

  if latest is some(day) and not db.is_final(day) { db.final_through = day }
}
