// A skipper's own reports, and what became of each.
import fields
import time { Date, YearMonth }
import server/backend { User }
import ../share/grid { Square }
import ../share/species { Species }
import ./access
import ./months { Months }
import ./state { Report, State }

// `area` names the area that the catch was published in. A closed day's line without one was
// withheld.
pub data Line {
  id: Text,
  day: Date,
  species: Species,
  kilos: Int,
  square: Square,
  is_closed: Bool,
  area: Text?,
}

pub Line is fields.Fields

pub data Logbook { months: Months, lines: List<Line> }

// Returns none until the cooperative's first report has come.
export query of_month(user: User, db: State, month: YearMonth?) -> Logbook? {
  around = try months.around(db, month)
  var lines = List<Line>()
  for day in around.days() {
    for (id, report) in reverse access.own_reports(db, user, day) {
      lines.push(line(db, id, day, report))
    }
  }

  Logbook { months: around, lines }
}

fn line(db: State, id: Text, day: Date, report: Report) -> Line {
  Report { species, kilos, square, .. } = report
  areas = db.closed_days.get(day)?.summary.areas else []
  area = areas.first_where(it => it.block.has(square.patch())).map(it => it.block.name())
  Line { id, day, species, kilos, square, is_closed: db.closed_days.has(day), area }
}
