// Turns a day's catches into areas that are safe to publish. The server closes days with this, and
// the page uses it to show how that works.
part merging_lemmas

import ./grid { Block, Part }
import ./species { Species }

pub type Kilos = Int where 1 <= it <= 30_000, "Enter whole kilograms, from 1 to 30,000."

// The fewest boats that an area may draw on.
pub type LeastBoats = Int where 2 <= it <= 10, "Choose a number from 2 to 10."

// A report without its square. Merging never sees a square, so it can't give one away.
pub data Catch { boat_id: Text, part: Part, species: Species, kilos: Kilos }

// `species` has only those that enough boats caught here, and none of their weights.
pub data Area { block: Block, boats: Int, kilos: Int, species: List<Species> }

pub data Summary { areas: List<Area>, withheld_kilos: Int }

pub fn summarize(catches: [Catch], least: LeastBoats) -> Summary {
  // No part of the grid is in two areas.
  claim every i in 0..result.areas.size {
    every j in 0..i {
      every part: Part {
        not (result.areas[i].block.has(part) and result.areas[j].block.has(part))
      }
    }
  }

  // Each area has the true figures for its block, from enough different boats.
  claim every area in result.areas {
    area.boats == boats_in(catches, area.block) and area.boats >= least
  }

  claim every area in result.areas {
    area.kilos == catches.filter(it => area.block.has(it.part)).sum(it => it.kilos)
  }

  // No species is named that few boats landed, since that would show where those boats were.
  claim every area in result.areas {
    every named in area.species {
      boats_in(catches.filter(it => it.species == named), area.block) >= least
    }
  }

  // Each of the others is named.
  claim every area in result.areas {
    every named: Species {
      if is_common(named, area.block, catches, least) { area.species.has(named) }
    }
  }

  // No kilogram is lost or counted twice.
  claim result.areas.sum(area => area.kilos) + result.withheld_kilos == catches.sum(it => it.kilos)

  // An area is at most four squares each way, and widens no further than it must.
  claim every area in result.areas {
    area.block.may_be_published() and is_no_wider_than_needed(area.block, catches, least)
  }

  // Only what falls short is withheld.
  claim leaves_only_too_few(result.areas.map(area => area.block), catches, least)

  // Where enough boats fished side by side, members are always told.
  claim every part: Part {
    if boats_in(catches, part.alone()) >= least { result.areas.any(area => area.block.has(part)) }
  }

  chosen = choose_blocks(catches, least)
  areas = chosen.map(block => describe(block, catches, least))
  withheld_kilos = total_kilos(outside(catches, chosen))

  // This ties the areas' figures to the sum that the lemma adds up.
  prove areas.sum(area => area.kilos) == chosen.sum(block => kilos_in(catches, block))
  proof kilos_add_up(catches, chosen)
  Summary { areas, withheld_kilos }
}

// Tries each block, from the smallest up, and takes it if the catches that are still waiting in it
// come from enough boats. A block that's taken replaces any smaller ones inside it, so one that
// would cut through an area is passed over.
fn choose_blocks(catches: [Catch], least: LeastBoats) -> List<Block> {
  claim are_apart(result)
  claim every block in result { boats_in(catches, block) >= least }

  claim every block in result {
    block.may_be_published() and is_no_wider_than_needed(block, catches, least)
  }

  claim leaves_only_too_few(result, catches, least)
  claim covers_busy_parts(result, catches, least)

  var chosen = List<Block>()
  for at, block in grid.blocks {
    invariant are_apart(chosen)
    invariant are_justified(chosen, catches, least)
    invariant are_ruled_out(grid.blocks[..at], chosen, catches, least)

    proof next_block(at)
    if chosen.any(earlier => block.cuts(earlier)) {
      proof passing_over(block, grid.blocks[..at], chosen, catches, least)
      continue
    }

    waiting = inside(outside(catches, chosen), block)
    if count_boats(waiting) >= least {
      proof taking(block, grid.blocks[..at], chosen, catches, least)
      chosen.retain(smaller => not smaller.overlaps(block))
      chosen.push(block)
    } else {
      proof passing_over(block, grid.blocks[..at], chosen, catches, least)
    }
  }

  proof all_ruled_out(chosen, catches, least)
  chosen
}

fn describe(block: Block, catches: [Catch], least: LeastBoats) -> Area {
  claim result.block == block and result.kilos == kilos_in(catches, block)
  claim every named: Species {
    result.species.has(named) == is_common(named, block, catches, least)
  }

  Area {
    block,
    boats: count_boats(inside(catches, block)),
    kilos: total_kilos(inside(catches, block)),
    species: Species.all.filter(named => may_be_named(named, block, catches, least)),
  }
}

fn may_be_named(named: Species, block: Block, catches: [Catch], least: LeastBoats) -> Bool {
  claim result == is_common(named, block, catches, least)

  named is not :other
    and count_boats(inside(catches.filter(it => it.species == named), block)) >= least
}

pub fn count_boats(catches: [Catch]) -> Int {
  claim result == different_boats(catches)

  boats = Set.of(catches.map(it => it.boat_id))
  spec ids = SpecSet.of(catches.map(it => it.boat_id)).keys()
  proof pigeonhole(boats.keys(), id => id, ids)
  proof pigeonhole(ids, id => id, boats.keys())
  boats.size
}

pub fn total_kilos(catches: [Catch]) -> Int { catches.sum(it => it.kilos) }

fn inside(catches: [Catch], block: Block) -> List<Catch> {
  catches.filter(it => block.has(it.part))
}

fn outside(catches: [Catch], blocks: [Block]) -> List<Catch> {
  catches.filter(it => not blocks.any(block => block.has(it.part)))
}

// ## What the claims mean

pub spec fn different_boats(catches: [Catch]) -> Int {
  opaque
  SpecSet.of(catches.map(it => it.boat_id)).size()
}

spec fn boats_in(catches: [Catch], block: Block) -> Int {
  different_boats(catches.filter(it => block.has(it.part)))
}

spec fn is_common(named: Species, block: Block, catches: [Catch], least: Int) -> Bool {
  opaque
  named is not :other and boats_in(catches.filter(it => it.species == named), block) >= least
}

spec fn left_out(catches: [Catch], blocks: [Block]) -> [Catch] {
  catches.filter(it => not blocks.any(block => block.has(it.part)))
}

// The catches in parts that have too few boats to be an area by themselves.
spec fn strays(catches: [Catch], least: Int) -> [Catch] {
  catches.filter(it => boats_in(catches, it.part.alone()) < least)
}

// No more areas can be made from what's left out, without cutting through one.
spec fn leaves_only_too_few(blocks: [Block], catches: [Catch], least: Int) -> Bool {
  every other: Block {
    if other.may_be_published() and not blocks.any(block => other.cuts(block)) {
      boats_in(left_out(catches, blocks), other) < least
    }
  }
}

// A block is only wider than a part for the sake of its strays. There are enough of them in it,
// and too few in each smaller block inside it.
spec fn is_no_wider_than_needed(block: Block, catches: [Catch], least: Int) -> Bool {
  opaque
  (block.is_one_part() or boats_in(strays(catches, least), block) >= least)
    and every smaller: Block {
      if smaller.lies_in(block) and smaller != block {
        boats_in(strays(catches, least), smaller) < least
      }
    }
}
