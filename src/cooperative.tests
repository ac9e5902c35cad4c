// The people and the steps that scenes share.
import calls { Seen }
import time { Date }
import server/scenarios { TestClient, move_clock, wait }
import ../share/grid { square }
import ../share/merging { Kilos }
import ../share/species { Species }
import ./fleet
import ./notices
import ./office { OpenDay }
import ./people { invited }
import ./reports { Details, Terms }

// A scene starts on the morning of this Monday.
pub const today = Date { year: 2027, month: 3, day: 1 }
pub const yesterday = Date { year: 2027, month: 2, day: 28 }
pub const day_before = Date { year: 2027, month: 2, day: 27 }

// Monday's week ends at this moment, which is 00:00 on 8 March.
pub fn end_of_week() -> Moment { time.parse("2027-03-08T00:00:00Z") else panic("it's a time") }

// The server's job takes up to two seconds to notice a jump.
pub fn move_clock_to(moment: Moment) {
  move_clock(moment - Clock.now())
  wait(2s)
}

pub fn secretary() -> TestClient { invited("fatou", :secretary).0 }

// Returns a new member, who skippers a new boat.
pub fn skipper(office: TestClient, name: Str) -> TestClient {
  (member, id) = invited(name)
  boat_name = fleet.BoatName.of("Boat of {name}") else panic("that name is too long")
  office.send(Server.fleet.add_skipper(office.send(Server.fleet.add_boat(boat_name)), id))
  member
}

// Ami, Badou, Coumba and Dior, who have a boat each.
pub fn four_skippers(office: TestClient) -> (TestClient, TestClient, TestClient, TestClient) {
  (
    skipper(office, "ami"),
    skipper(office, "badou"),
    skipper(office, "coumba"),
    skipper(office, "dior"),
  )
}

// The skippers of "Boat of p" to "Boat of t".
pub data Five { p: TestClient, q: TestClient, r: TestClient, s: TestClient, t: TestClient }

pub fn five_skippers(office: TestClient) -> Five {
  [p, q, r, s, t] =
    ["p", "q", "r", "s", "t"].map(name => skipper(office, name)) else panic("there are five")
  Five { p, q, r, s, t }
}

// P, Q and R report 235 kg from C3–D4, S caught nothing, and T is silent. Returns P's report's
// id.
pub fn Five.start_monday(self) -> Text {
  id = report(@p, "C3", 120)
  _ = (report(@q, "D4", 75), report(@r, "C4", 40))
  give_notice(@s, :caught_nothing)
  id
}

pub fn details(at: Str, kilos: Kilos, species: Species = :sardinella) -> Details {
  Details { species, kilos, square: square(at) }
}

// Those of a form that shows the true date.
pub fn terms(promised_boats: Int) -> Terms {
  Terms { today: time.date(Clock.now()), promised_boats }
}

// Returns the report's id.
pub fn report(
  by: TestClient,
  at: Str,
  kilos: Kilos,
  species: Species = :sardinella,
  day: Date = today,
) -> Text {
  by.send(Server.reports.send(terms(2), day, details(at, kilos, species))).id
}

pub fn give_notice(by: TestClient, kind: notices.Kind, day: Date = today) {
  by.send(Server.notices.give(time.date(Clock.now()), day, kind))
}

// The day and the weight of each of a skipper's recent reports, starting with today's.
pub fn own_weights(by: TestClient) -> List<(Date, Int)> {
  by.send(Server.reports.setup()).days
    .flat_map(recent => recent.reports.map(it => (it.day, Int(it.details.kilos))))
}

pub fn open_day(by: TestClient, day: Date = today) -> OpenDay {
  open_days = by.send(Server.office.open_days())
  copy (open_days.first_where(it => it.day == day) else panic("{day} has no reports to close"))
}

pub fn close(by: TestClient, day: Date = today) {
  _ = by.send(Server.office.close(Seen.of(open_day(by, day))))
}
