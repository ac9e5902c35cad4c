import random
import ./grid { Square, square }

fn caught(boat_id: Text, at: Str, kilos: Kilos, species: Species = :sardinella) -> Catch {
  Catch { boat_id, part: square(at).part(), species, kilos }
}

// Gives one line for each area, and then what was withheld.
fn outcome(catches: [Catch], least: LeastBoats = 3) -> List<Text> {
  summary = summarize(catches, least)
  areas = summary.areas.map(area => "{area.block.name()}: {area.boats} boats, {area.kilos} kg")
  areas + ["{summary.withheld_kilos} kg withheld"]
}

// Each of these boats lands twice as much as the one before, so a total shows who is in it.
fn boats_at(squares: [Str]) -> List<Catch> {
  List.filled_by(squares.size, i => caught("boat {i}", squares[i], 1 << i))
}

test "even boats that share a square are published as four squares" {
  expect outcome(boats_at(["C3", "C3", "C3"])) == ["C3–D4: 3 boats, 7 kg", "0 kg withheld"]
}

test "an area widens until it has enough boats, and no further" {
  expect outcome(boats_at(["A1", "B2", "A3"])) == ["A1–B4: 3 boats, 7 kg", "0 kg withheld"]
  expect outcome(boats_at(["A1", "B2", "D1"])) == ["A1–D2: 3 boats, 7 kg", "0 kg withheld"]
  expect outcome(boats_at(["A1", "B2", "D4"])) == ["A1–D4: 3 boats, 7 kg", "0 kg withheld"]
}

test "boats on each side of the grid's middle are merged too" {
  expect outcome(boats_at(["D4", "E4", "E5"])) == ["C3–F6: 3 boats, 7 kg", "0 kg withheld"]
}

test "boats that are too far apart for any block are withheld" {
  expect outcome(boats_at(["A1", "A1", "E1", "H8"])) == ["15 kg withheld"]
  expect outcome([]) == ["0 kg withheld"]
}

test "a stray boat is withheld, and doesn't blur its neighbors' area" {
  expect outcome(boats_at(["A1", "A2", "B1", "C1"])) == ["A1–B2: 3 boats, 7 kg", "8 kg withheld"]
}

test "enough strays take in the area that they surround" {
  expect outcome(boats_at(["A1", "A1", "A1", "C1", "A3", "C3"]))
    == ["A1–D4: 6 boats, 63 kg", "0 kg withheld"]
}

test "strays never cut an area in two" {
  expect outcome(boats_at(["C1", "E1", "E1", "A3", "C3", "A1"]))
    == ["C1–F2: 3 boats, 7 kg", "56 kg withheld"]
}

test "one boat's reports count as one boat" {
  catches = [caught("a", "A1", 1), caught("a", "A2", 2), caught("a", "B1", 4), caught("b", "A1", 8)]
  expect outcome(catches) == ["15 kg withheld"]
  expect outcome(catches, least: 2) == ["A1–B2: 2 boats, 15 kg", "0 kg withheld"]
}

test "a species is named only if enough boats caught it in that area" {
  catches = [
    caught("a", "A1", 10), caught("b", "A1", 10),
    caught("a", "A1", 900, :grouper), caught("a", "B1", 900, :grouper),
    caught("c", "H8", 5, :grouper),
    caught("a", "A1", 1, :other), caught("b", "A1", 1, :other),
  ]
  expect summarize(catches, 2).areas.map(area => area.species) == [[:sardinella]]
}

// Few boats and a small agreed number make it likely that a generated day has areas.
type FewBoats = Int where 0 <= it <= 5
type SmallLeast = Int where 2 <= it <= 4

fn generated_day(reports: [(FewBoats, Part, Kilos)]) -> List<Catch> {
  reports.map(((boat, part, kilos)) => Catch { boat_id: "{boat}", part, species: :bonga, kilos })
}

test "nothing is withheld that could have made an area" (
  reports: [(FewBoats, Part, Kilos)],
  least: SmallLeast,
) {
  catches = generated_day(reports)
  areas = summarize(catches, least).areas
  withheld = catches.filter(one => not areas.any(area => area.block.has(one.part)))
  for frame in allowed_frames() {
    block = frame.as_block()
    if areas.any(area => block.cuts(area.block)) { continue }
    expect Set.of(withheld.filter(it => block.has(it.part)).map(it => it.boat_id)).size < least
  }
}

test "the order of the reports makes no difference" (
  reports: [(FewBoats, Part, Kilos)],
  least: SmallLeast,
) {
  catches = generated_day(reports)
  expect summarize(catches, least) == summarize(catches.reversed(), least)
}

// ## A plain model
// This follows NOTES.md square by square. It has its own list of shapes and its own geometry, so
// that a slip in grid.stet isn't in both.

pub data Landing { boat: Int, at: Square, species: Species, kilos: Kilos }

// A rectangle, measured in squares.
data Frame { left: Int, top: Int, width: Int, height: Int }

fn Frame.holds(self, at: Square) -> Bool {
  @left <= at.column < @left + @width and @top <= at.row < @top + @height
}

fn Frame.squares(self) -> List<Square> {
  List.filled_by(@width * @height, i => Square {
    column: @left + i % @width,
    row: @top + i / @width,
  })
}

fn Frame.as_block(self) -> Block {
  Block {
    west: @left / 2,
    east: (@left + @width) / 2 - 1,
    north: @top / 2,
    south: (@top + @height) / 2 - 1,
  }
}

fn allowed_frames() -> List<Frame> {
  var frames = List<Frame>()
  for (width, height) in [(2, 2), (2, 4), (4, 2), (4, 4)] {
    for top in [0, 2, 4, 6] {
      for left in [0, 2, 4, 6] {
        if left + width <= 8 and top + height <= 8 {
          frames.push(Frame { left, top, width, height })
        }
      }
    }
  }

  frames
}

fn boats_among(landings: [Landing]) -> Int { Set.of(landings.map(it => it.boat)).size }

pub fn plain_summary(landings: [Landing], least: Int) -> Summary {
  var taken = List<Frame>(), waiting: List<Landing> = landings
  for frame in allowed_frames() {
    touched = taken.filter(other => other.squares().any(at => frame.holds(at)))
    if not touched.all(other => other.squares().all(at => frame.holds(at))) { continue }
    if boats_among(waiting.filter(it => frame.holds(it.at))) < least { continue }
    taken = taken.filter(other => not touched.has(other)) + [frame]
    waiting.retain(it => not frame.holds(it.at))
  }

  Summary {
    areas: taken.map(frame => plain_area(frame, landings.filter(it => frame.holds(it.at)), least)),
    withheld_kilos: waiting.sum(it => it.kilos),
  }
}

fn plain_area(frame: Frame, landings: [Landing], least: Int) -> Area {
  common =
    Species.all.filter(named => boats_among(landings.filter(it => it.species == named)) >= least)
  Area {
    block: frame.as_block(),
    boats: boats_among(landings),
    kilos: landings.sum(it => it.kilos),
    species: common.filter(named => named is not :other),
  }
}

fn real_summary(landings: [Landing], least: LeastBoats) -> Summary {
  catches = landings.map(it => caught("{it.boat}", "{it.at}", it.kilos, it.species))
  summarize(catches, least)
}

// Generated lists are mostly too short to fill an area, so this draws a day of up to 60 reports.
test "a busy day is merged as the plain model merges it" (seed: u64, least: LeastBoats) {
  var rng = random.new(seed)
  (boats, spread) = (least + rng.below(12), 3 + rng.below(6))
  (left, top) = (rng.below(9 - spread), rng.below(9 - spread))
  kinds: [Species; 3] = [:bonga, :grouper, :other]
  landings = List.filled_by(rng.below(61), _ => Landing {
    boat: rng.below(boats),
    at: Square { column: left + rng.below(spread), row: top + rng.below(spread) },
    species: kinds[rng.below(3)],
    kilos: 1 + rng.below(30_000),
  })

  expect real_summary(landings, least) == plain_summary(landings, least)
}

test "three boats are merged as the plain model merges them, wherever they are" {
  set_time_limit(2m)
  for placing in 0..16 * 16 * 16 {
    landings = List.filled_by(3, boat => {
      part = placing / 16.pow(boat) % 16
      at = Square { column: part % 4 * 2 + boat % 2, row: part / 4 * 2 + boat / 2 }
      Landing { boat, at, species: :bonga, kilos: 1 << boat }
    })

    for least in 2..=3 {
      expect real_summary(landings, least) == plain_summary(landings, least)
    }
  }
}
