// A skipper's own reports, late catches and notices, and what became of each.
import fields
import time { Date, YearMonth }
import server/backend { Now, User }
import ../share/grid { Square }
import ../share/merging { Area }
import ../share/species { Species }
import ./access
import ./calendar { date_in_senegal, is_week_over }
import ./months { Months }
import ./notices { Kind }
import ./state { Report, State }

// `area` names the area that the catch was published in. A line without one was withheld, unless
// it's late or may still be changed.
pub data Line {
  id: Text,
  day: Date,
  species: Species,
  kilos: Int,
  square: Square,
  is_late: Bool,
  may_change: Bool,
  area: Text?,
}

pub Line is fields.Fields

pub data NoticeLine { key day: Date, kind: Kind, may_change: Bool }

pub data Logbook { months: Months, lines: List<Line>, notices: List<NoticeLine> }

// Returns none until the cooperative's first report has come, or this member's first notice.
export query of_month(user: User, db: State, now: Now, month: YearMonth?) -> Logbook? {
  around = try months.around(db, month, skipper_id: user.id)
  today = date_in_senegal(now)
  by_day = around.days().map(day => of_day(db, user, day, today))
  Logbook {
    months: around,
    lines: by_day.flat_map(it => it.0),
    notices: by_day.filter_map(it => it.1),
  }
}

// What a day's reports have in common, or its late catches. `areas` are those that they may be in.
data Standing { is_late: Bool, may_change: Bool, areas: List<Area> }

fn of_day(db: State, user: User, day: Date, today: Date) -> (List<Line>, NoticeLine?) {
  areas = db.closed_days.get(day)?.summary.areas
  in_time = Standing { is_late: false, may_change: areas is none, areas: areas else [] }
  late = Standing { is_late: true, may_change: not is_week_over(day, today), areas: [] }
  lines = lines_of(access.own_late_catches(db, user, day), day, late)
    + lines_of(access.own_reports(db, user, day), day, in_time)
  (lines, notice_line(access.own_notice(db, user, day), day, today))
}

// Newest first.
fn lines_of(own: [(Text, Report)], day: Date, standing: Standing) -> List<Line> {
  Standing { is_late, may_change, areas } = standing
  own.reversed().map(((id, report)) => {
    Report { species, kilos, square, .. } = report
    area = areas.first_where(it => it.block.has(square.part())).map(it => it.block.name())
    Line { id, day, species, kilos, square, is_late, may_change, area }
  })
}

fn notice_line(kind: Kind?, day: Date, today: Date) -> NoticeLine? {
  NoticeLine { day, kind: try kind, may_change: not is_week_over(day, today) }
}
