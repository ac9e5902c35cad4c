// Plays generated steps on the real server and on plain lists that follow NOTES.md. The two have to
// accept the same steps, and then show everyone the same figures.
import calls { Edit, Seen }
import random
import time { Date }
import unicode
import server/scenarios { TestClient, kill, move_clock, start, wait }
import ../share/grid { Square }
import ../share/merging { Landing, LeastBoats, Summary, plain_summary }
import ../share/species { Species }
import ./cooperative {
  agree_on, give_notice, invited, open_day, remove_from_fleet, secretary, terms,
}
import ./fleet
import ./ledger { Entry }
import ./logbook
import ./main { play }
import ./news
import ./notices { Kind }
import ./office
import ./reports { Details, OwnReport, Receipt }
import ./roll_call
import ./state { Tally, Turnout }

// They're in different months, so that each has a page of the ledger to itself.
const days: [Date; 2] = [
  Date { year: 2027, month: 3, day: 31 },
  Date { year: 2027, month: 4, day: 1 },
]

data Sent {
  id: Text,
  skipper: Int,
  boat: Int,
  day: Date,
  details: Details,
  promised: LeastBoats,
  is_late: Bool,
}

data Given { boat: Int, kind: Kind }

// Skippers and boats are numbered, and a boat's number is its own whatever its id. At first the
// last two skippers share a boat.
data Model {
  today: Date = days[0],
  boat_of: List<Int> = [0, 1, 2, 3, 3],
  past_boats: Map<Date, List<Int>> = Map(),
  agreed: LeastBoats = 3,
  sent: List<Sent> = [],
  notices: Map<(Int, Date), Given> = Map(),  // by skipper and day
  closed: Map<Date, (Tally, Summary)> = Map(),
}

fn Model.boat_on(self, skipper: Int, day: Date) -> Int {
  if @past_boats.get(day) is some(boats) { boats[skipper] } else { @boat_of[skipper] }
}

fn Model.is_in_week(self, day: Date) -> Bool { 0 <= time.days_between(day, @today) < 7 }

fn Model.tally(self, day: Date) -> Tally {
  sent = @sent.filter(it => it.day == day and not it.is_late)
  Tally {
    boats: Set.of(sent.map(it => it.boat)).size,
    reports: sent.size,
    kilos: sent.sum(it => it.details.kilos),
    least_boats: max(@agreed, sent.map(it => it.promised).max() else 2),
  }
}

// Whether a skipper may go from the first of these lists of their day's squares to the second.
pub fn keeps_to_three_parts(had: [Square], would_have: [Square]) -> Bool {
  old_parts = had.map(it => (it.column / 2, it.row / 2))
  new_parts = would_have.map(it => (it.column / 2, it.row / 2))
  new_parts.all(it => old_parts.has(it)) or Set.of(new_parts).size <= 3
}

fn Model.close(edit self, day: Date) {
  tally = @tally(day)
  landings = @sent.filter(it => it.day == day).map(it => {
    Details { species, kilos, square } = it.details
    Landing { boat: it.boat, at: square, species, kilos }
  })

  @closed[day] = (tally, plain_summary(landings, tally.least_boats))
}

const boat_names: [fleet.BoatName; 4] = ["Jàmm", "Ndar", "Teranga", "Yaakaar"]

data Cooperative { fatou: TestClient, crew: List<(TestClient, Text)>, boat_ids: List<Text> }

fn found_cooperative(model: Model) -> Cooperative {
  fatou = secretary()
  crew = ["ami", "badou", "coumba", "dior", "elhadj"].map(name => invited(name))
  boat_ids = boat_names.map(name => {
    // Each boat takes its name from one that has been removed.
    id = fatou.send(Server.fleet.add_boat("Misspelled"))
    _ = remove_from_fleet(fatou, fatou.send(Server.fleet.add_boat(name)))
    _ = fatou.send(Server.fleet.rename_boat(id, Edit.of("Misspelled", name)))
    id
  })

  for i, (_, id) in crew {
    fatou.send(Server.fleet.add_skipper(boat_ids[model.boat_of[i]], id))
  }

  Cooperative { fatou, crew, boat_ids }
}

// All in one corner of the grid, so that most days have areas.
fn any_details(edit rng: random.Rng) -> Details {
  Details {
    species: match rng.below(7) {
      0 => :other
      1 | 2 => :grouper
      else => :bonga
    },
    kilos: 1 + rng.below(30_000),
    square: Square { column: rng.below(6), row: rng.below(4) },
  }
}

fn send(real: Cooperative, edit model: Model, skipper: Int, day: Date, details: Details) {
  boat = model.boat_on(skipper, day)
  own = model.sent.filter(it => it.skipper == skipper and it.day == day)
  had = own.map(it => it.details.square)
  is_allowed = model.is_in_week(day)
    and own.size < 12
    and own.all(it => it.boat == boat)
    and keeps_to_three_parts(had, had + [details.square])
  Receipt { id, is_late } = real.crew[skipper].0.send(
    Server.reports.send(terms(model.agreed), day, details)
  ) catch refusal {
    expect not is_allowed and refusal.kind is :invalid
    return
  }

  expect is_allowed and is_late == model.closed.has(day)
  model.sent.push(Sent { id, skipper, boat, day, details, promised: model.agreed, is_late })
  _ = model.notices.swap_remove((skipper, day))
}

// Takes the notice back if there's no kind.
fn set_notice(real: Cooperative, edit model: Model, skipper: Int, day: Date, kind: Kind?) {
  by = real.crew[skipper].0
  is_allowed = model.is_in_week(day)
    and (kind is none or not model.sent.any(it => it.skipper == skipper and it.day == day))
  {
    if kind is some(given) {
      give_notice(by, given, day: day)
    } else {
      by.send(Server.notices.take_back(day))
    }
  } catch refusal {
    expect not is_allowed and refusal.kind is :invalid
    return
  }

  expect is_allowed
  was = model.notices.swap_remove((skipper, day))
  if kind is some(given) {
    model.notices[(skipper, day)] = Given {
      boat: was?.boat else model.boat_on(skipper, day),
      kind: given,
    }
  }
}

// Withdraws the report if there are no new details.
fn change(real: Cooperative, edit model: Model, at: Int, new_details: Details?) {
  Sent { id, skipper, day, details, promised, is_late, .. } = copy model.sent[at]
  by = real.crew[skipper].0
  reply = if new_details is some(now) {
    by.post_call(Server.reports.correct(day, id, Edit.of(details, now)))
  } else {
    by.post_call(Server.reports.withdraw(Seen.of(OwnReport { id, day, details })))
  }

  own = model.sent.filter(it => it.skipper == skipper and it.day == day)
  is_within_limit = keeps_to_three_parts(
    own.map(it => it.details.square),
    own.filter_map(it => if it.id == id { new_details?.square } else { some(it.details.square) }),
  )

  is_fixed = if is_late { not model.is_in_week(day) } else { model.closed.has(day) }
  expect (reply.status() < 300) == (is_within_limit and not is_fixed)
  if is_fixed {
    expect reply.contains(if is_late { "week is over" } else { "has closed that day" })
  } else if not is_within_limit {
    expect reply.contains("at most 3 parts")
  } else if new_details is some(now) {
    model.sent[at].details = now
    model.sent[at].promised = max(promised, model.agreed)
  } else {
    model.sent.remove(at)
  }
}

fn move_skipper(real: Cooperative, edit model: Model, skipper: Int, boat: Int) {
  id = real.crew[skipper].1
  real.fatou.send(Server.fleet.remove_skipper(real.boat_ids[model.boat_of[skipper]], id))
  real.fatou.send(Server.fleet.add_skipper(real.boat_ids[boat], id))
  model.boat_of[skipper] = boat
}

// Takes a boat off the list and enters it again, with its skippers. It's the same boat on the
// water, so the model doesn't change.
fn list_again(edit real: Cooperative, boat: Int, is_in_capitals: Bool) {
  aboard = remove_from_fleet(real.fatou, real.boat_ids[boat])
  in_capitals = fleet.BoatName.of(unicode.upper(boat_names[boat])) else panic("it's short")
  name = if is_in_capitals { in_capitals } else { copy boat_names[boat] }
  real.boat_ids[boat] = real.fatou.send(Server.fleet.add_boat(name))
  for id in aboard {
    real.fatou.send(Server.fleet.add_skipper(real.boat_ids[boat], id))
  }
}

fn pass_days(edit model: Model, count: Int) {
  move_clock(24h * count)
  wait(2s)
  model.past_boats[model.today] = model.boat_of
  model.today = model.today.plus_days(count) else panic("it's 2027")
}

fn close_if_open(real: Cooperative, edit model: Model, day: Date) {
  if model.closed.has(day) or model.tally(day).reports == 0 { return }
  landed = real.fatou.send(Server.office.close(Seen.of(open_day(real.fatou, day))))
  expect landed == model.tally(day).kilos
  model.close(day)
}

fn take_a_step(edit real: Cooperative, edit model: Model, edit rng: random.Rng) {
  (skipper, day) = (rng.below(5), days[rng.below(2)])
  match rng.below(29) {
    0 | 10 | 11 => move_skipper(real, edit model, skipper, rng.below(4))
    1 | 2 => {
      now: LeastBoats = 2 + rng.below(3)
      agree_on(real.fatou, model.agreed, now)
      model.agreed = now
    }
    3 => {
      kill()
      start([])
    }
    4..=7 if not model.sent.is_empty() => {
      new_details = if rng.below(3) > 0 { some(any_details(edit rng)) } else { none }
      change(real, edit model, rng.below(model.sent.size), new_details)
    }
    8 | 9 => list_again(edit real, rng.below(4), rng.below(2) == 0)
    24..=28 => set_notice(real, edit model, skipper, day, Kind.all.get(rng.below(3)))
    else => send(real, edit model, skipper, day, any_details(edit rng))
  }
}

fn compare_open_days(real: Cooperative, model: Model) {
  open = days.filter(day => not model.closed.has(day) and model.tally(day).reports > 0)
  expect real.fatou.send(Server.office.open_days()).map(it => (it.day, it.turnout))
    == open.map(day => {
      Tally { boats, reports, least_boats, .. } = model.tally(day)
      (day, Turnout { boats, reports, least_boats })
    })
}

fn compare_roll_calls(real: Cooperative, model: Model) {
  to_close = days.reversed()
    .filter(day => day < model.today and model.is_in_week(day) and model.tally(day).reports > 0)
  expected = ([model.today] + to_close).filter(day => not model.closed.has(day)).map(day => {
    missing = [0, 1, 2, 3].filter(boat => {
      [0, 1, 2, 3, 4].any(skipper => model.boat_on(skipper, day) == boat)
        and not model.sent.any(it => it.day == day and it.boat == boat)
        and not model.notices.any((key, given) => key.1 == day and given.boat == boat)
    })

    (day, missing.map(boat => unicode.upper(boat_names[boat])))
  })

  expect real.fatou.send(Server.roll_call.of_open_days())
      .map(it => (it.day, it.missing.map(name => unicode.upper(name))))
    == expected
}

fn compare_notices(real: Cooperative, model: Model, day: Date) {
  for skipper, (member, _) in real.crew {
    shown = member.send(Server.logbook.of_month(day.year_month()))?.notices else []
    expect shown.first().map(it => (it.day, it.kind, it.may_change))
      == model.notices.get((skipper, day)).map(it => (day, it.kind, model.is_in_week(day)))
  }
}

fn compare_ledger(real: Cooperative, model: Model, day: Date) {
  (tally, Summary { withheld_kilos, .. }) = model.closed.get(day) else return

  // Every kilogram that wasn't landed has to be late.
  in_all = model.sent.filter(it => it.day == day).sum(it => it.details.kilos)
  expect real.fatou.send(Server.ledger.of_month(day.year_month()))?.entries == [
    Entry {
      day,
      boats: tally.boats,
      reports: tally.reports,
      published: tally.kilos - withheld_kilos,
      withheld: withheld_kilos,
      landed: tally.kilos,
      late: if model.is_in_week(day) { none } else { some(in_all - tally.kilos) },
    },
  ]
}

// Puts each catch on one line, where the server works out "Other" by subtracting.
fn compare_species(real: Cooperative, model: Model, day: Date) {
  var weights = Map<Species, Int>()
  for sent in model.sent {
    if sent.day != day or not model.closed.has(day) { continue }
    if sent.is_late and model.is_in_week(day) { continue }
    line = if sent.is_late { Species.other } else { sent.details.species }
    weights.get_or_insert(line, 0) += sent.details.kilos
  }

  expected = weights
    .map((species, kilos) => (species, kilos))
    .sorted_by(((species, kilos)) => (species is :other, -kilos, Int(species)))
  expect real.fatou.send(Server.ledger.of_month(day.year_month()))?.by_species
      .map(it => (it.species, it.kilos))
    == expected
}

fn compare_closed_day(real: Cooperative, model: Model, day: Date) {
  (tally, Summary { areas, .. }) = model.closed.get(day) else return
  for skipper, (member, _) in real.crew {
    own = model.sent.filter(it => it.skipper == skipper and it.day == day and not it.is_late)
    shown = member.send(Server.news.of_day(day))
    expect shown.areas == areas.sorted_by(area => -area.kilos)
    expect shown.least_boats == tally.least_boats
    expect Set.of(shown.own_squares) == Set.of(own.map(it => it.details.square))

    lines = member.send(Server.logbook.of_month(day.year_month()))?.lines else []
    expect lines.reversed().map(line => (line.id, line.square, line.kilos, line.is_late, line.area))
      == model.sent.filter(it => it.skipper == skipper and it.day == day).map(it => {
        Details { square, kilos, .. } = it.details
        area = areas.first_where(one => one.block.has(square.part())).map(one => one.block.name())
        (it.id, square, Int(kilos), it.is_late, if it.is_late { none } else { area })
      })
  }
}

// Each day is closed partway through, so that late catches, corrections and crashes follow it. Then
// each gets to the last day of its week, and past it.
test "the server agrees with a plain model of two days" (seed: u64) with scenarios {
  set_time_limit(5m)
  play(() => {
    var rng = random.new(seed), model = Model {}
    move_clock(720h)  // to the first of the days
    var real = found_cooperative(model)
    for step in 0..68 {
      take_a_step(edit real, edit model, edit rng)
      if step == 9 { pass_days(edit model, 1) }
      if step == 34 { close_if_open(real, edit model, days[0]) }
      if step == 44 { close_if_open(real, edit model, days[1]) }
      if step == 49 { pass_days(edit model, 5) }
      if step is 55 | 63 { pass_days(edit model, 1) }
      compare_open_days(real, model)
      compare_roll_calls(real, model)
      for day in days {
        compare_ledger(real, model, day)
        compare_species(real, model, day)
      }
    }

    for day in days {
      compare_closed_day(real, model, day)
      compare_notices(real, model, day)
    }
  })
}
