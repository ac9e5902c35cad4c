// The secretary's record of the weight landed on each closed day, of what came late, and of each
// month's weight by species.
import fields
import time { Date, YearMonth }
import server/backend { Staff }
import ../share/species { Species }
import ./access
import ./months { Months }
import ./state { ClosedDay, State }

// `late` is none until the day is final, and is never part of `landed`.
pub data Entry {
  day: Date,
  boats: Int,
  reports: Int,
  published: Int,
  withheld: Int,
  landed: Int,
  late: Int?,
}

pub Entry is fields.Fields

pub data SpeciesLine { species: Species, kilos: Int }

pub SpeciesLine is fields.Fields

// The entries and the lines are in one reply, so that a page never has them from different moments.
pub data Ledger { months: Months, entries: List<Entry>, by_species: List<SpeciesLine> }

// Returns none until the first report has come.
export query of_month(staff: Staff, db: State, month: YearMonth?) -> Ledger? {
  around = try months.around(db, month)
  closed_days =
    around.days().filter_map(day => db.closed_days.get(day).map(closed => (day, closed)))
  entries =
    closed_days.map(((day, closed)) => entry(day, closed, access.late_kilos(db, staff, day)))
  in_all = entries.sum(it => it.landed + (it.late else 0))
  by_species = species_lines(access.landed_by_species(db, staff, around.days()), in_all)
  Ledger { months: around, entries, by_species }
}

// "Other" gets whatever isn't on a species' own line, and so all of the late weight. The sort is
// stable, so ties stay in the order of `landed`.
fn species_lines(landed: [(Species, Int)], in_all: Int) -> List<SpeciesLine> {
  var lines = landed
    .filter(((species, kilos)) => species is not :other and kilos > 0)
    .map(((species, kilos)) => SpeciesLine { species, kilos })
  lines.sort_by(it => -it.kilos)
  rest = in_all - lines.sum(it => it.kilos)
  if rest != 0 { lines.push(SpeciesLine { species: :other, kilos: rest }) }
  lines
}

fn entry(day: Date, closed: ClosedDay, late: Int?) -> Entry {
  Entry {
    day,
    boats: closed.tally.boats,
    reports: closed.tally.reports,
    published: closed.summary.areas.sum(area => area.kilos),
    withheld: closed.summary.withheld_kilos,
    landed: closed.tally.kilos,
    late,
  }
}
