// The people and the steps that scenes share. `Server.FILE.NAME(…)` makes the call that the page
// would. A client's `send` returns its result, or fails as it would on the page, and `post_call`
// returns the whole reply.
import calls { Edit, Seen }
import test_tabs { BrowserTab }
import time { Date }
import server/scenarios {
  Checkpoint, TestClient, anonymous, as_user, becomes_true, checkpoint, last_as_reply, move_clock,
  wait,
}
import ../share/grid { square }
import ../share/merging { Kilos, LeastBoats }
import ../share/species { Species }
import ./account
import ./fleet
import ./ledger
import ./news
import ./notices
import ./office { OpenDay }
import ./people
import ./reports { Details, Terms }
import ./reset
import ./roles { Role }
import ./roll_call

// A scene starts on the morning of this Monday.
pub const today = Date { year: 2027, month: 3, day: 1 }
pub const yesterday = Date { year: 2027, month: 2, day: 28 }
pub const day_before = Date { year: 2027, month: 2, day: 27 }

// Monday's week ends at this moment, which is 00:00 on 8 March.
pub fn end_of_week() -> Moment { time.parse("2027-03-08T00:00:00Z") else panic("it's a time") }

// The server's job takes up to two seconds to notice a jump.
pub fn move_clock_to(moment: Moment) {
  move_clock(moment - Clock.now())
  wait(2s)
}

// ## People

// Returns the code at the end of the link that starts their newest mail.
pub fn mailed_code(name: Str, since: Checkpoint) -> Text {
  to_them: Text = "MAIL {name.lower_ascii()}@example.com"
  expect becomes_true(20s, () => not since.outgoing_calls(to_them).is_empty())
  line = copy last_as_reply(since.outgoing_calls(to_them)).body.lines()[0]
  Text(line.cut('#').1 else panic("that mail has no link"))
}

// The settings in `play` add an admin, who is `signed_in("admin")`.
pub fn signed_in(name: Str) -> TestClient {
  signing_in = Server.account.sign_in("{name}@example.com", "a-password")
  as_user(name).with_login(anonymous().post_call(signing_in))
}

// Returns someone whom the admin has invited, and their account's id.
pub fn invited(name: Str, role: Role = :member) -> (TestClient, Text) {
  (admin, since) = (signed_in("admin"), checkpoint())
  admin.send(Server.people.invite(name, "{name}@example.com", role))
  anonymous().send(Server.reset.set_password(mailed_code(name, since), "a-password"))
  (signed_in(name), id_of(admin, name))
}

pub fn id_of(staff: TestClient, name: Str) -> Text {
  everyone = staff.send(Server.people.list())
  copy (everyone.first_where(it => it.email == "{name}@example.com") else panic("not listed")).id
}

pub fn set_disabled(staff: TestClient, name: Str, is_disabled: Bool) {
  staff.send(Server.people.set_disabled(id_of(staff, name), is_disabled))
}

pub fn secretary() -> TestClient { invited("fatou", :secretary).0 }

// Returns a new member, who skippers a new boat.
pub fn skipper(office: TestClient, name: Str) -> TestClient {
  (member, id) = invited(name)
  boat_name = fleet.BoatName.of("Boat of {name}") else panic("that name is too long")
  office.send(Server.fleet.add_skipper(office.send(Server.fleet.add_boat(boat_name)), id))
  member
}

// Returns a new member, who shares the boat of the skipper called `first`.
pub fn second_skipper(office: TestClient, name: Str, first: Str) -> TestClient {
  (member, id) = invited(name)
  office.send(Server.fleet.add_skipper(boat_of(office, first).id, id))
  member
}

// Ami, Badou, Coumba and Dior, who have a boat each.
pub fn four_skippers(office: TestClient) -> (TestClient, TestClient, TestClient, TestClient) {
  (
    skipper(office, "ami"),
    skipper(office, "badou"),
    skipper(office, "coumba"),
    skipper(office, "dior"),
  )
}

// The skippers of "Boat of p" to "Boat of t".
pub data Five { p: TestClient, q: TestClient, r: TestClient, s: TestClient, t: TestClient }

pub fn five_skippers(office: TestClient) -> Five {
  [p, q, r, s, t] =
    ["p", "q", "r", "s", "t"].map(name => skipper(office, name)) else panic("there are five")
  Five { p, q, r, s, t }
}

// ## The fleet

pub fn boat_of(office: TestClient, name: Str) -> fleet.Boat {
  boats = office.send(Server.fleet.list())
  copy (boats.first_where(boat => boat.skippers.any(it => it.name == name))
    else panic("{name} has no boat"))
}

pub fn put_on_new_boat(office: TestClient, name: Str, boat_name: fleet.BoatName) {
  boat_id = office.send(Server.fleet.add_boat(boat_name))
  office.send(Server.fleet.add_skipper(boat_id, id_of(office, name)))
}

pub fn take_off_boat(office: TestClient, name: Str) {
  office.send(Server.fleet.remove_skipper(boat_of(office, name).id, id_of(office, name)))
}

pub fn move_to_new_boat(office: TestClient, name: Str, boat_name: fleet.BoatName) {
  take_off_boat(office, name)
  put_on_new_boat(office, name, boat_name)
}

// Takes the boat's skippers off it first. Returns their ids.
pub fn remove_from_fleet(office: TestClient, id: Str) -> List<Text> {
  boats = office.send(Server.fleet.list())
  boat = boats.first_where(it => it.id == id) else panic("that boat isn't listed")
  for aboard in boat.skippers { office.send(Server.fleet.remove_skipper(id, aboard.id)) }
  office.send(Server.fleet.remove_boat(Seen.of(fleet.Boat { ..boat, skippers: [] })))
  boat.skippers.map(aboard => copy aboard.id)
}

// P and one other boat have reported 140 kg from C3, and `first` sent P's share of that.
pub fn expect_p_counts_once(office: TestClient, first: TestClient, second: TestClient) {
  expect office.send(Server.roll_call.of_open_days()).map(it => it.missing.size) == [0]
  _ = (report(first, "C3", 5), report(second, "C3", 20))
  turnout = open_day(office).turnout
  expect turnout.boats == 2 and turnout.reports == 4

  close(office)
  expect first.send(Server.news.of_day(today)).areas.is_empty()
  expect office.send(Server.ledger.of_month(none))?.entries.map(it => it.withheld) == [165]
}

// ## Reports and notices

pub fn details(at: Str, kilos: Kilos, species: Species = :sardinella) -> Details {
  Details { species, kilos, square: square(at) }
}

// Those of a form that shows the true date.
pub fn terms(promised_boats: Int) -> Terms {
  Terms { today: time.date(Clock.now()), promised_boats }
}

// Returns the report's id.
pub fn report(
  by: TestClient,
  at: Str,
  kilos: Kilos,
  species: Species = :sardinella,
  day: Date = today,
) -> Text {
  by.send(Server.reports.send(terms(2), day, details(at, kilos, species))).id
}

// Corrects one of Monday's reports or late catches.
pub fn correct(by: TestClient, id: Text, was: Details, now: Details) {
  _ = by.send(Server.reports.correct(today, id, Edit.of(was, now)))
}

// Withdraws one of Monday's reports or late catches.
pub fn withdraw(by: TestClient, id: Text) {
  by.send(Server.reports.withdraw(Seen.of(by.send(Server.reports.one(today, id)))))
}

pub fn give_notice(by: TestClient, kind: notices.Kind, day: Date = today) {
  by.send(Server.notices.give(time.date(Clock.now()), day, kind))
}

// The day and the weight of each of a skipper's recent reports, starting with today's.
pub fn own_weights(by: TestClient) -> List<(Date, Int)> {
  by.send(Server.reports.setup()).days
    .flat_map(recent => recent.reports.map(it => (it.day, Int(it.details.kilos))))
}

// ## The office

pub fn agree_on(office: TestClient, was: LeastBoats, now: LeastBoats) {
  saved = office.send(Server.office.set_agreed_boats(Edit.of(was, now)))
  expect saved == now
}

pub fn open_day(by: TestClient, day: Date = today) -> OpenDay {
  open_days = by.send(Server.office.open_days())
  copy (open_days.first_where(it => it.day == day) else panic("{day} has no reports to close"))
}

pub fn close(by: TestClient, day: Date = today) {
  _ = by.send(Server.office.close(Seen.of(open_day(by, day))))
}

// ## Whole days

// P, Q and R report 235 kg from C3–D4, S caught nothing, and T is silent. Returns P's report's
// id.
pub fn Five.start_monday(self) -> Text {
  id = report(@p, "C3", 120)
  _ = (report(@q, "D4", 75), report(@r, "C4", 40))
  give_notice(@s, :caught_nothing)
  id
}

// Four boats report today. Three fish near A1, with one thiof among their yaboy. Three also try a
// stretch from G5 to H8, for a different fish each. Dior's 77 kg, alone in E1, has to be withheld.
// Returns the secretary, and Ami.
pub fn busy_day() -> (TestClient, TestClient) {
  fatou = secretary()
  [ami, badou, coumba, dior] = ["ami", "badou", "coumba", "dior"].map(name => skipper(fatou, name))
    else panic("there are four")
  _ = (
    report(ami, "A1", 100),
    report(badou, "B2", 120),
    report(coumba, "A2", 60),
    report(ami, "B1", 19, :grouper),
  )
  _ = (
    report(ami, "G5", 500, :bonga),
    report(badou, "H8", 400, :mullet),
    report(dior, "G7", 100, :octopus),
  )
  _ = report(dior, "E1", 77)
  (fatou, ami)
}

// ## Forms

pub fn sign_in_by_form(tab: BrowserTab, name: Str, password: Str) {
  tab.type("Email", "{name}@example.com")
  tab.type("Password", password)
  tab.click("Sign in")
}

pub fn fill_in(tab: BrowserTab, species: Str, kilos: Str, square: Str) {
  tab.click(species)
  tab.type("How many kilograms?", kilos)
  tab.click(square)
}
