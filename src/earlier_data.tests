// Starts the server on data that earlier releases saved.
import time { Date }
import server/members
import server/private_rows { Private }
import server/saved_state
import server/scenarios
import server/store
import ../share/grid { square }
import ../share/merging { Kilos, LeastBoats, Summary }
import ./cooperative {
  close, correct, details, expect_p_counts_once, invited, remove_from_fleet, report, secretary,
  signed_in, today,
}
import ./fleet
import ./ledger { Entry, SpeciesLine }
import ./main
import ./roles { Role }
import ./state { Boat, BoatIndexes, ClosedDay, Report, Skipper, SkipperIndexes, Tally, UserName }

// What was saved before there were late catches, notices or a limit on parts. It has no rules.
type EarlierState {
  names: store.Table<Text, UserName> = store.Table(),
  boats: store.Table<Text, Boat, store.InMemory, BoatIndexes> = store.Table(),
  removed_boats: store.Table<Text, Boat> = store.Table(),
  skippers: store.Table<Text, Skipper, store.InMemory, SkipperIndexes> = store.Table(),
  former_boats: store.Table<(Text, Date), Text> = store.Table(),
  agreed_boats: LeastBoats = 3,
  reports: store.Table<(Date, Text, Text), Private<Report>> = store.Table(),
  closed_days: store.Table<Date, ClosedDay> = store.Table(),
}

EarlierState is store.Tables

EarlierState is saved_state.Stored {
  keeps_members = true
  keeps_jobs = true

  fn rules(_before: EarlierState, _after: EarlierState, edit _tx: saved_state.Tx) {}
}

const earlier_database = saved_state.Database<EarlierState>.new()

const six_days_ago = Date { year: 2027, month: 2, day: 23 }
const seven_days_ago = Date { year: 2027, month: 2, day: 22 }

// `fill` is given the first admin's id.
fn save_and_serve(fill: fn(edit EarlierState, Str)) -> u8 {
  save_earlier_data(fill) catch e { panic("the data wasn't saved: {e}") }
  main.main()
}

fn save_earlier_data(fill: fn(edit EarlierState, Str)) {
  with saved_state.Store = earlier_database.open(state.store_options) {
    members.add_admin_from_env_with(
      "ADMIN_EMAIL",
      "ADMIN_PASSWORD",
      earlier_database,
      Role.admin.rank(),
      (draft, admin) => fill(edit draft.state, admin.id),
    )
    earlier_database.close()
  }
}

fn sardinella(boat_id: Text, at: Str, kilos: Kilos) -> Report {
  Report { boat_id, square: square(at), species: :sardinella, kilos, promised_boats: 3 }
}

// Makes the first admin a skipper, with 10 kg in five parts today, and in one on each of two
// closed days. A report's id is its square's name.
fn serve_reports() -> u8 {
  save_and_serve((db, admin_id) => {
    db.boats.insert("jamm", Boat { name: "Jàmm" })
    db.skippers.insert(admin_id, Skipper { boat_id: "jamm" })
    places = ["A1", "C1", "E1", "G1", "A3"].map(at => (today, at))
    for (day, at) in places + [(six_days_ago, "A1"), (seven_days_ago, "A1")] {
      db.reports.insert((day, admin_id, at), Private(admin_id, sardinella("jamm", at, 10)))
    }

    for day in [six_days_ago, seven_days_ago] {
      db.closed_days.insert(day, ClosedDay {
        tally: Tally { boats: 1, reports: 1, kilos: 10, least_boats: 3 },
        summary: Summary { areas: [], withheld_kilos: 10 },
      })
    }
  })
}

test "reports that were saved in five parts stay, can be corrected, and count" with scenarios {
  scenarios.run(serve_reports, settings: main.scene_settings(), () => {
    (skipper, fatou) = (signed_in("admin"), secretary())
    _ = report(skipper, "B2", 10)
    expect report(skipper, "H8", 10) fails e and e.message.contains("at most 3 parts")
    in_a3 = details("A3", 10)
    expect correct(skipper, "A3", in_a3, details("H8", 10)) fails e
      and e.message.contains("at most 3 parts")
    correct(skipper, "A3", in_a3, details("B4", 10))
    correct(skipper, "G1", details("G1", 10), details("G1", 25))

    close(fatou)
    expect fatou.send(Server.ledger.of_month(none))?.entries == [
      Entry {
        day: today,
        boats: 1,
        reports: 6,
        published: 0,
        withheld: 75,
        landed: 75,
        late: none,
      },
    ]
  })
}

test "a saved day that's 6 days old takes a late catch, and one that's 7 is final" with scenarios {
  scenarios.run(serve_reports, settings: main.scene_settings(), () => {
    admin = signed_in("admin")
    february = Server.ledger.of_month(six_days_ago.year_month())
    expect admin.send(february)?.entries.map(it => it.late) == [none, some(0)]
    _ = report(admin, "C3", 25, day: six_days_ago)
    expect report(admin, "C3", 40, day: seven_days_ago) fails e
      and e.message.contains("within a week")

    scenarios.move_clock(24h)
    scenarios.wait(2s)
    expect admin.send(february)?.entries.map(it => (it.landed, it.late))
      == [(10, some(25)), (10, some(0))]
  })
}

test "days that an earlier release closed count by species" with scenarios {
  scenarios.run(serve_reports, settings: main.scene_settings(), () => {
    expect signed_in("admin").send(Server.ledger.of_month(six_days_ago.year_month()))?.by_species
      == [SpeciesLine { species: :sardinella, kilos: 20 }]
  })
}

// The first admin has reported for P, and someone else for Q. Two other boats were removed under
// P's name, one with an id before its own and one after.
fn serve_namesakes() -> u8 {
  save_and_serve((db, admin_id) => {
    for id in ["a", "z"] { db.removed_boats.insert(id, Boat { name: "P" }) }
    db.boats.insert("p", Boat { name: "P" })
    db.boats.insert("q", Boat { name: "Q" })
    db.names.insert(admin_id, "Admin")
    db.skippers.insert(admin_id, Skipper { boat_id: "p" })
    db.skippers.insert("coumba", Skipper { boat_id: "q" })
    db.reports.insert((today, admin_id, "1"), Private(admin_id, sardinella("p", "C3", 100)))
    db.reports.insert((today, "coumba", "2"), Private("coumba", sardinella("q", "C3", 40)))
  })
}

test "a boat that's added again counts once, whatever an earlier release removed" with scenarios {
  scenarios.run(serve_namesakes, settings: main.scene_settings(), () => {
    (admin, (badou, badou_id)) = (signed_in("admin"), invited("badou"))
    admin.send(Server.fleet.add_skipper("p", badou_id))
    crew = remove_from_fleet(admin, "p")
    again = admin.send(Server.fleet.add_boat("P"))
    for id in crew { admin.send(Server.fleet.add_skipper(again, id)) }
    expect_p_counts_once(admin, admin, badou)
  })
}
