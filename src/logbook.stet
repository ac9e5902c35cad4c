// A skipper's own reports, and what became of each.
import fields
import time { Date, YearMonth }
import server/backend { User }
import ../share/grid { Square }
import ../share/merging { Area }
import ../share/species { Species }
import ./access
import ./months { Months }
import ./state { Report, State }

// `area` names the area that the catch was published in. A closed day's line without one was
// withheld.
pub data Line {
  id: Text,
  day: Date,
  species: Species,
  kilos: Int,
  square: Square,
  is_closed: Bool,
  area: Text?,
}

pub Line is fields.Fields

pub data Logbook { months: Months, lines: List<Line> }

// Returns none until the cooperative's first report has come.
export query of_month(user: User, db: State, month: YearMonth?) -> Logbook? {
  around = try months.around(db, month)
  lines_by_day = around.days().map(day => {
    areas = db.closed_days.get(day)?.summary.areas
    lines_of(access.own_reports(db, user, day), day, areas)
  })

  Logbook { months: around, lines: lines_by_day.flatten() }
}

// Newest first. `areas` is none if the day is still open.
fn lines_of(own: [(Text, Report)], day: Date, areas: List<Area>?) -> List<Line> {
  own.reversed().map(((id, report)) => {
    Report { species, kilos, square, .. } = report
    area =
      (areas else []).first_where(it => it.block.has(square.patch())).map(it => it.block.name())
    Line { id, day, species, kilos, square, is_closed: areas is not none, area }
  })
}
