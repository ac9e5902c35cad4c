// Turns a day's catches into areas that are safe to publish. The server closes days with this, and
// the page uses it to show how that works.
import ./grid { Block, Patch }
import ./species { Species }

pub type Kilos = Int where 1 <= it <= 30_000, "Enter whole kilograms, from 1 to 30,000."

// The fewest boats that an area may draw on.
pub type LeastBoats = Int where 2 <= it <= 10, "Choose a number from 2 to 10."

// A report without its square. Merging never sees a square, so it can't give one away.
pub data Catch { boat_id: Text, patch: Patch, species: Species, kilos: Kilos }

// `species` has only those that enough boats caught here, and none of their weights.
pub data Area { block: Block, boats: Int, kilos: Int, species: List<Species> }

pub data Summary { areas: List<Area>, withheld_kilos: Int }

pub fn summarize(catches: [Catch], least: LeastBoats) -> Summary {
  // No patch of sea is in two areas.
  claim every i in 0..result.areas.size {
    every j in 0..i {
      every patch: Patch {
        not (result.areas[i].block.has(patch) and result.areas[j].block.has(patch))
      }
    }
  }

  // Each area has the true figures for its block, from enough different boats.
  claim every area in result.areas {
    area.boats == boats_in(catches, area.block) and area.boats >= least
  }

  claim every area in result.areas {
    area.kilos == catches.filter(it => area.block.has(it.patch)).sum(it => it.kilos)
  }

  // No species is named that few boats landed, since that would show where those boats were.
  claim every area in result.areas {
    every named in area.species {
      boats_in(catches.filter(it => it.species == named), area.block) >= least
    }
  }

  // No kilogram is lost or counted twice.
  claim result.areas.sum(area => area.kilos) + result.withheld_kilos == catches.sum(it => it.kilos)

  chosen = choose_blocks(catches, least)
  areas = chosen.map(block => describe(block, catches, least))
  withheld_kilos = total_kilos(outside(catches, chosen))

  // These tie the figures to the sums that the lemma adds up.
  prove areas.sum(area => area.kilos) == chosen.sum(block => kilos_in(catches, block))
  prove withheld_kilos == kilos_outside(catches, chosen)
  proof kilos_add_up(catches, chosen)
  Summary { areas, withheld_kilos }
}

// Tries each block, from the smallest up, and takes it if the catches that are still waiting in it
// come from enough boats. A block that's taken replaces any smaller ones inside it, so one that
// would cut through an area is passed over.
fn choose_blocks(catches: [Catch], least: LeastBoats) -> List<Block> {
  claim are_apart(result)
  claim every block in result {
    if count_boats(inside(catches, block)) returns boats { boats >= least }
  }

  var chosen = List<Block>()
  for block in grid.blocks {
    invariant are_apart(chosen)

    if chosen.any(earlier => block.cuts(earlier)) { continue }
    waiting = inside(outside(catches, chosen), block)
    if count_boats(waiting) >= least {
      proof fewer_catches_fewer_boats(waiting, inside(catches, block))
      chosen.retain(smaller => not smaller.overlaps(block))
      chosen.push(block)
    }
  }

  chosen
}

fn describe(block: Block, catches: [Catch], least: LeastBoats) -> Area {
  claim result.block == block and result.kilos == kilos_in(catches, block)
  claim every named in result.species {
    boats_in(catches.filter(it => it.species == named), block) >= least
  }

  Area {
    block,
    boats: count_boats(inside(catches, block)),
    kilos: total_kilos(inside(catches, block)),
    species: Species.all.filter(named => {
      named is not :other
        and count_boats(inside(catches.filter(it => it.species == named), block)) >= least
    }),
  }
}

pub fn count_boats(catches: [Catch]) -> Int { Set.of(catches.map(it => it.boat_id)).size }

pub fn total_kilos(catches: [Catch]) -> Int { catches.sum(it => it.kilos) }

fn inside(catches: [Catch], block: Block) -> List<Catch> {
  catches.filter(it => block.has(it.patch))
}

fn outside(catches: [Catch], blocks: [Block]) -> List<Catch> {
  catches.filter(it => not blocks.any(block => block.has(it.patch)))
}

// ## For the proofs

spec fn boats_in(catches: [Catch], block: Block) -> Int {
  Set.of(catches.filter(it => block.has(it.patch)).map(it => it.boat_id)).size
}

spec fn are_apart(blocks: [Block]) -> Bool {
  every i in 0..blocks.size {
    every j in 0..i { not blocks[i].overlaps(blocks[j]) }
  }
}

proof fn fewer_catches_fewer_boats(some_catches: [Catch], all_catches: [Catch]) {
  require every one in some_catches { all_catches.has(one) }
  claim Set.of(some_catches.map(it => it.boat_id)).size
    <= Set.of(all_catches.map(it => it.boat_id)).size

  few = Set.of(some_catches.map(it => it.boat_id))
  many = Set.of(all_catches.map(it => it.boat_id))
  pigeonhole(few.keys(), id => id, many.keys())
}

spec fn kilos_in(catches: [Catch], block: Block) -> Int {
  catches.filter(it => block.has(it.patch)).sum(it => it.kilos)
}

spec fn kilos_outside(catches: [Catch], blocks: [Block]) -> Int {
  catches.filter(it => not blocks.any(block => block.has(it.patch))).sum(it => it.kilos)
}

// Each block moves its own kilograms, and no others, out of what's withheld.
proof fn kilos_add_up(catches: [Catch], blocks: [Block]) {
  require are_apart(blocks)
  claim blocks.sum(block => kilos_in(catches, block)) + kilos_outside(catches, blocks)
    == catches.sum(it => it.kilos)

  if blocks.size > 0 {
    earlier = blocks[..blocks.size - 1]
    kilos_add_up(catches, earlier)
    last_block_adds_up(catches, blocks)
  }
}

proof fn last_block_adds_up(catches: [Catch], blocks: [Block]) {
  require blocks.size > 0 and are_apart(blocks)
  claim kilos_outside(catches, blocks[..blocks.size - 1])
    == kilos_outside(catches, blocks) + kilos_in(catches, blocks[blocks.size - 1])

  if catches.size > 0 { last_block_adds_up(catches[..catches.size - 1], blocks) }
}
