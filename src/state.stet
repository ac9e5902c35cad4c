// What the server saves. Rows are held in memory, and each change is synced to a log on disk before
// the reply is sent.
part rules
part specs

import time { Date }
import unicode
import server/members
import server/private_rows { Private }
import server/saved_state
import server/store
import ../share/grid { Part, Square }
import ../share/merging { Area, Catch, Kilos, LeastBoats, Summary }
import ../share/species { Species }
import ./calendar { date_in_senegal, is_week_over, recent_days }
import ./roles { Role }

// A form shows the message that follows each `where`.
pub type UserName = Text
  where not it.is_blank() and it.char_count() <= 100, "Enter a name of up to 100 characters."

pub type BoatName = Text
  where not it.is_blank() and it.char_count() <= 40, "Enter a name of up to 40 characters."

pub data Boat { name: BoatName }

pub data BoatIndexes { name: store.Index<Text> }

pub BoatIndexes is store.Indexes<Text, Boat> {
  // A boat that was listed twice would count as two. fleet.stet also refuses a name that only reads
  // the same. This can't, since the server wouldn't start on a fleet that already had such a pair.
  fn add_keys(edit self, _id: Text, boat: Boat) { @name.add_unique(unicode.name_key(boat.name)) }
}

// `order` is higher for a boat that was removed later, and is 0 if that wasn't recorded.
pub data RemovedBoat { name: BoatName, order: Int = 0 }

// `since` is the day that they were put on this boat, or none if that wasn't recorded.
pub data Skipper { boat_id: Text, since: Date? = none }

fn Skipper.was_aboard_by(self, day: Date) -> Bool { @since is not some(since) or since <= day }

pub data SkipperIndexes { boat: store.Index<Text> }

pub SkipperIndexes is store.Indexes<Text, Skipper> {
  fn add_keys(edit self, _id: Text, skipper: Skipper) { @boat.add(skipper.boat_id) }
}

// `promised_boats` is the agreed number when it was sent. It doesn't apply to a late catch.
pub data Report {
  boat_id: Text,
  square: Square,
  species: Species,
  kilos: Kilos,
  promised_boats: LeastBoats,
}

pub type ReportKey = (Date, Text, Text)  // The day, the skipper's id and the report's own.

// Only access.stet and the rules can look inside these rows.
pub type Reports = store.Table<ReportKey, Private<Report>>

pub type NoticeKind = stayed_ashore | caught_nothing

// A skipper's word that they have nothing to report. The roll call needs only its boat.
pub data Notice { boat_id: Text, kind: Private<NoticeKind> }

pub data NoticeIndexes { day: store.Index<Date> }

pub NoticeIndexes is store.Indexes<(Text, Date), Notice> {
  fn add_keys(edit self, key: (Text, Date), _notice: Notice) { @day.add(key.1) }
}

// An open day's figures. They have no weight, since each step in that would be one boat's catch.
pub data Turnout { boats: Int, reports: Int, least_boats: LeastBoats }

// A closed day's figures, which say nothing of where anyone fished.
pub data Tally { boats: Int, reports: Int, kilos: Int, least_boats: LeastBoats }

pub data ClosedDay { tally: Tally, summary: Summary }

pub type State {
  // By user id. Show these to others, and not email addresses.
  pub names: store.Table<Text, UserName> = store.Table(),
  pub boats: store.Table<Text, Boat, store.InMemory, BoatIndexes> = store.Table(),  // by id

  // By id. Reports may still count for one of these, so it gets its id back if it's added again.
  pub removed_boats: store.Table<Text, RemovedBoat> = store.Table(),

  // By user id.
  pub skippers: store.Table<Text, Skipper, store.InMemory, SkipperIndexes> = store.Table(),

  // By user id and day, the id of a boat that a skipper has left. That day's reports count for it.
  pub former_boats: store.Table<(Text, Date), Text> = store.Table(),

  pub agreed_boats: LeastBoats = 3,

  pub reports: Reports = store.Table(),

  // The reports that came after their day was closed. They're kept apart, so that none can reach a
  // day's news or its counts.
  pub late_catches: Reports = store.Table(),

  // By skipper and day.
  pub notices: store.Table<(Text, Date), Notice, store.InMemory, NoticeIndexes> = store.Table(),

  pub closed_days: store.Table<Date, ClosedDay> = store.Table(),

  // Every day up to this one has been marked final. final_days.stet says why that's saved.
  pub final_through: Date? = none,
}

pub State is store.Tables { final_through as "settled_through" }

pub const database = saved_state.Database<State>.new()

// Users sign in with an email address that they've shown is theirs. Their session is in a cookie.
pub const store_options: saved_state.Options = saved_state.Options {
  members: members.Options {
    token_transport: :cookie,
    names: :confirmed_emails,
    // So that an admin who leaves can be removed by another. Any admin can then demote or disable
    // the rest.
    top_role: Role.admin.rank(),
  },
}

// If this is true of an open day, that day is final as soon as it's closed.
pub fn State.is_final(self, day: Date) -> Bool { @final_through is some(last) and day <= last }

// Returns none if this member isn't a skipper.
pub fn State.boat_name_of(self, member_id: Str) -> Text? {
  skipper = try @skippers.get(member_id)
  @boats.get(skipper.boat_id)?.name
}

// The id of the last boat that this member had on a recent day, or none if they had no boat then.
pub fn State.boat_on(self, member_id: Str, day: Date) -> Text? {
  if @skippers.get(member_id) is some(skipper) and skipper.was_aboard_by(day) {
    return skipper.boat_id
  }

  @former_boats.get((member_id, day))
}

// Reports and late catches are saved alike, and differ only in which table has them.
pub fn State.table_for(edit self, is_late: Bool) -> edit Reports {
  if is_late { @late_catches } else { @reports }
}

// Whether this member has a report or a late catch for the day.
pub fn State.has_sent(self, member_id: Str, day: Date) -> Bool {
  claim result == any id: Text {
    @reports.row((day, member_id, id)) is not none
      or @late_catches.row((day, member_id, id)) is not none
  }

  @reports.count_under((day, member_id)) > 0 or @late_catches.count_under((day, member_id)) > 0
}

pub fn State.take_off_boat(edit self, member_id: Str, today: Date) {
  skipper = @skippers.get(member_id) else return
  for day in recent_days(today) {
    if skipper.was_aboard_by(day) { @former_boats.put((member_id, day), skipper.boat_id) }
  }

  @skippers.remove(member_id)
}

// ## Stepping from day to day
// Each of these reads one key, and never a row. With no limit, it gives the last or first of all.

pub fn State.reported_day_before(self, limit: Date?) -> Date? {
  @reports.all().before(limit).reversed().limit(1).keys().first().map(key => key.0)
}

pub fn State.reported_day_after(self, limit: Date?) -> Date? {
  @reports.all().after(limit).limit(1).keys().first().map(key => key.0)
}

pub fn State.notice_day_before(self, member_id: Str, limit: Date?) -> Date? {
  own = @notices.all().under(member_id)
  own.before(limit.map(day => (Text(member_id), day)))
    .reversed()
    .limit(1)
    .keys()
    .first()
    .map(key => key.1)
}

pub fn State.notice_day_after(self, member_id: Str, limit: Date?) -> Date? {
  own = @notices.all().under(member_id)
  own.after(limit.map(day => (Text(member_id), day))).limit(1).keys().first().map(key => key.1)
}

pub fn State.closed_day_before(self, limit: Date?) -> Date? {
  @closed_days.all().before(limit).reversed().limit(1).keys().first()
}

pub fn State.closed_day_after(self, limit: Date?) -> Date? {
  @closed_days.all().after(limit).limit(1).keys().first()
}

// Steps from each day to the next, without reading the reports in between.
pub fn State.reported_days(self) -> List<Date> {
  claim every i in 0..=result.size { @has_step(result.get(i - 1), result.get(i)) }

  var days = List<Date>(), next = @reported_day_after(none)
  while next is some(day) {
    invariant @has_step(days.last(), next)

    days.push(day)
    next = @reported_day_after(day)
  }

  days
}
