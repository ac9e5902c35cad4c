// The secretary's record of the weight landed on each closed day, of what came late, and of each
// month's weight by species.
import fields
import time { Date, YearMonth }
import server/backend { Staff }
import ../share/species { Species }
import ./access
import ./months { Months }
import ./state { ClosedDay, State }

// `late` is none until the day is final, and is never part of `landed`.
pub data Entry {
  day: Date,
  boats: Int,
  reports: Int,
  published: Int,
  withheld: Int,
  landed: Int,
  late: Int?,
}

pub Entry is fields.Fields

pub data SpeciesLine { species: Species, kilos: Int }

pub SpeciesLine is fields.Fields

// The entries and the lines are in one reply, so that a page never has them from different moments.
pub data Ledger { months: Months, entries: List<Entry>, by_species: List<SpeciesLine> }

// Returns none until the first report has come.
export query of_month(staff: Staff, db: State, month: YearMonth?) -> Ledger? {
  // The lines add up to "In all".
  claim if succeeds and result is some(ledger) {
    ledger.by_species.sum(it => it.kilos)
      == ledger.entries.sum(it => it.landed) + ledger.entries.sum(it => it.late else 0)
  }

  // A species' own line has its true weight in the month's closed days, and none is left out.
  claim if succeeds and result is some(ledger) {
    every line in ledger.by_species {
      line.species is :other
        or line.kilos == db.closed_kilos_over(line.species, ledger.months.days())
    }
  }

  claim if succeeds and result is some(ledger) {
    every species: Species {
      species is :other
        or db.closed_kilos_over(species, ledger.months.days()) == 0
        or ledger.by_species.any(line => line.species == species)
    }
  }

  claim if succeeds and result is some(ledger) { are_well_listed(ledger.by_species) }

  around = try months.around(db, month)
  closed_days =
    around.days().filter_map(day => db.closed_days.get(day).map(closed => (day, closed)))
  entries =
    closed_days.map(((day, closed)) => entry(day, closed, access.late_kilos(db, staff, day)))
  in_all = entries.sum(it => it.landed + (it.late else 0))
  by_species = species_lines(access.landed_by_species(db, staff, around.days()), in_all)
  Ledger { months: around, entries, by_species }
}

// "Other" gets whatever isn't on a species' own line, and so all of the late weight. The sort is
// stable, so ties stay in the order of `landed`.
fn species_lines(landed: [(Species, Int)], in_all: Int) -> List<SpeciesLine> {
  proved require every i in 0..landed.size {
    every j in 0..i { landed[j].0 != landed[i].0 }
  }

  claim result.sum(it => it.kilos) == in_all and are_well_listed(result)
  claim every line in result {
    line.species is :other or landed.has((line.species, line.kilos))
  }

  claim every (species, kilos) in landed {
    species is :other or kilos == 0 or result.any(line => line.species == species)
  }

  var lines = landed
    .filter(((species, kilos)) => species is not :other and kilos != 0)
    .map(((species, kilos)) => SpeciesLine { species, kilos })
  lines.sort_by(it => -it.kilos)
  rest = in_all - lines.sum(it => it.kilos)
  if rest != 0 { lines.push(SpeciesLine { species: :other, kilos: rest }) }
  lines
}

// No line is for 0 kg, and no species has two. "Other" is last, and the rest go from the heaviest.
spec fn are_well_listed(lines: [SpeciesLine]) -> Bool {
  every i in 0..lines.size {
    lines[i].kilos != 0 and every j in 0..i {
      lines[j].species != lines[i].species
        and lines[j].species is not :other
        and (lines[i].species is :other or lines[j].kilos >= lines[i].kilos)
    }
  }
}

fn entry(day: Date, closed: ClosedDay, late: Int?) -> Entry {
  Entry {
    day,
    boats: closed.tally.boats,
    reports: closed.tally.reports,
    published: closed.summary.areas.sum(area => area.kilos),
    withheld: closed.summary.withheld_kilos,
    landed: closed.tally.kilos,
    late,
  }
}
