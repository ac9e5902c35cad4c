// A skipper's own reports, late catches and notices, and what became of each.
import fields
import time { Date, YearMonth }
import server/backend { Now, User }
import ../share/grid { Square }
import ../share/merging { Area }
import ../share/species { Species }
import ./access
import ./calendar { date_in_senegal, is_week_over }
import ./months { Months }
import ./notices { Kind }
import ./state { Report, State }

// `area` names the area that the catch was published in. A line without one was withheld, unless
// it's late or may still be changed.
pub data Line {
  id: Text,
  day: Date,
  species: Species,
  kilos: Int,
  square: Square,
  is_late: Bool,
  may_change: Bool,
  area: Text?,
}

pub Line is fields.Fields

pub data NoticeLine { key day: Date, kind: Kind, may_change: Bool }

pub data Logbook { months: Months, lines: List<Line>, notices: List<NoticeLine> }

// Returns none until the cooperative's first report has come, or this member's first notice.
export query of_month(user: User, db: State, now: Now, month: YearMonth?) -> Logbook? {
  around = try months.around(db, month, skipper_id: user.id)
  today = date_in_senegal(now)
  lines_by_day = around.days().map(day => {
    areas = db.closed_days.get(day)?.summary.areas
    late_lines(access.own_late_catches(db, user, day), day, today)
      + lines_of(access.own_reports(db, user, day), day, areas)
  })

  notice_lines = around.days().filter_map(day => {
    NoticeLine {
      day,
      kind: try access.own_notice(db, user, day),
      may_change: not is_week_over(day, today),
    }
  })

  Logbook { months: around, lines: lines_by_day.flatten(), notices: notice_lines }
}

// Newest first. `areas` is none if the day is still open.
fn lines_of(own: [(Text, Report)], day: Date, areas: List<Area>?) -> List<Line> {
  own.reversed().map(((id, report)) => {
    Report { species, kilos, square, .. } = report
    area =
      (areas else []).first_where(it => it.block.has(square.patch())).map(it => it.block.name())
    Line { id, day, species, kilos, square, is_late: false, may_change: areas is none, area }
  })
}

// Newest first.
fn late_lines(own: [(Text, Report)], day: Date, today: Date) -> List<Line> {
  may_change = not is_week_over(day, today)
  own.reversed().map(((id, report)) => {
    Report { species, kilos, square, .. } = report
    Line { id, day, species, kilos, square, is_late: true, may_change, area: none }
  })
}
