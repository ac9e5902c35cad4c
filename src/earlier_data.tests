// Starts the server on reports that today's rules wouldn't have let anyone send.
import calls { Edit }
import time { Date }
import server/members
import server/private_rows { Private }
import server/saved_state
import server/scenarios
import server/store
import ../share/grid { square }
import ../share/merging { LeastBoats }
import ./account { signed_in }
import ./cooperative { close, details, report, secretary, today }
import ./ledger { Entry }
import ./main
import ./reports
import ./roles { Role }
import ./state { Boat, BoatIndexes, ClosedDay, Report, Skipper, SkipperIndexes, UserName }

// What was saved before a skipper's patches were limited. It has no rules.
type EarlierState {
  names: store.Table<Text, UserName> = store.Table(),
  boats: store.Table<Text, Boat, store.InMemory, BoatIndexes> = store.Table(),
  removed_boats: store.Table<Text, Boat> = store.Table(),
  skippers: store.Table<Text, Skipper, store.InMemory, SkipperIndexes> = store.Table(),
  former_boats: store.Table<(Text, Date), Text> = store.Table(),
  agreed_boats: LeastBoats = 3,
  reports: store.Table<(Date, Text, Text), Private<Report>> = store.Table(),
  closed_days: store.Table<Date, ClosedDay> = store.Table(),
}

EarlierState is store.Tables

EarlierState is saved_state.Stored {
  keeps_members = true
  keeps_jobs = true

  fn rules(_before: EarlierState, _after: EarlierState, edit _tx: saved_state.Tx) {}
}

const earlier_database = saved_state.Database<EarlierState>.new()

// Makes the first admin a skipper, with 10 kg in five patches. A report's id is its square's name.
fn save_earlier_data() {
  with saved_state.Store = earlier_database.open(state.store_options) {
    members.add_admin_from_env_with(
      "ADMIN_EMAIL",
      "ADMIN_PASSWORD",
      earlier_database,
      Role.admin.rank(),
      (draft, admin) => {
        edit db = draft.state
        db.boats.insert("jamm", Boat { name: "Jàmm" })
        db.skippers.insert(admin.id, Skipper { boat_id: "jamm" })
        for at in ["A1", "C1", "E1", "G1", "A3"] {
          saved = Report {
            boat_id: "jamm",
            square: square(at),
            species: :sardinella,
            kilos: 10,
            promised_boats: 3,
          }

          db.reports.insert((today, admin.id, at), Private(admin.id, saved))
        }
      },
    )
    earlier_database.close()
  }
}

fn save_and_serve() -> u8 {
  save_earlier_data() catch e { panic("the reports weren't saved: {e}") }
  main.main()
}

test "reports that were saved in five parts stay, can be corrected, and count" with scenarios {
  scenarios.run(save_and_serve, settings: main.scene_settings(), () => {
    (skipper, fatou) = (signed_in("admin"), secretary())
    _ = report(skipper, "B2", 10)
    expect report(skipper, "H8", 10) fails e and e.message.contains("at most 3 parts")
    in_a3 = details("A3", 10)
    expect skipper.send(
      Server.reports.correct(today, "A3", Edit.of(in_a3, details("H8", 10)))
    ) fails e and e.message.contains("at most 3 parts")
    _ = skipper.send(Server.reports.correct(today, "A3", Edit.of(in_a3, details("B4", 10))))
    _ = skipper.send(
      Server.reports.correct(today, "G1", Edit.of(details("G1", 10), details("G1", 25)))
    )

    close(fatou)
    expect fatou.send(Server.ledger.of_month(none))?.entries
      == [Entry { day: today, boats: 1, reports: 6, published: 0, withheld: 75, landed: 75 }]
  })
}
