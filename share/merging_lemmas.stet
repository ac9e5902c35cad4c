// The steps that prove the claims in merging.stet. None of this runs.
part of merging

// ## The kilograms add up

spec fn are_apart(blocks: [Block]) -> Bool {
  every i in 0..blocks.size {
    every j in 0..i { not blocks[i].overlaps(blocks[j]) }
  }
}

spec fn kilos_in(catches: [Catch], block: Block) -> Int {
  catches.filter(it => block.has(it.part)).sum(it => it.kilos)
}

spec fn kilos_outside(catches: [Catch], blocks: [Block]) -> Int {
  catches.filter(it => not blocks.any(block => block.has(it.part))).sum(it => it.kilos)
}

// Each block moves its own kilograms, and no others, out of what's withheld.
proof fn kilos_add_up(catches: [Catch], blocks: [Block]) {
  require are_apart(blocks)
  claim blocks.sum(block => kilos_in(catches, block)) + kilos_outside(catches, blocks)
    == catches.sum(it => it.kilos)

  if blocks.size > 0 {
    earlier = blocks[..blocks.size - 1]
    kilos_add_up(catches, earlier)
    last_block_adds_up(catches, blocks)
  }
}

proof fn last_block_adds_up(catches: [Catch], blocks: [Block]) {
  require blocks.size > 0 and are_apart(blocks)
  claim kilos_outside(catches, blocks[..blocks.size - 1])
    == kilos_outside(catches, blocks) + kilos_in(catches, blocks[blocks.size - 1])

  if catches.size > 0 { last_block_adds_up(catches[..catches.size - 1], blocks) }
}

// ## Counting boats

proof fn fewer_catches_fewer_boats(few: [Catch], small: Block, many: [Catch], large: Block) {
  require every one in few {
    if small.has(one.part) { many.has(one) and large.has(one.part) }
  }

  claim boats_in(few, small) <= boats_in(many, large)

  subset_has_fewer_boats(
    few.filter(it => small.has(it.part)),
    many.filter(it => large.has(it.part)),
  )
}

proof fn subset_has_fewer_boats(few: [Catch], many: [Catch]) {
  require every one in few { many.has(one) }
  claim different_boats(few) <= different_boats(many)

  few_boats = SpecSet.of(few.map(it => it.boat_id))
  many_boats = SpecSet.of(many.map(it => it.boat_id))
  pigeonhole(few_boats.keys(), id => id, many_boats.keys())
}

proof fn strays_fill_no_part(block: Block, catches: [Catch], least: LeastBoats) {
  require block.is_one_part()
  claim boats_in(strays(catches, least), block) < least

  if boats_in(catches, block) < least {
    fewer_catches_fewer_boats(strays(catches, least), block, catches, block)
  }
}

// ## What choose_blocks keeps true

// Each block that has been taken may be published, and is needed at that size.
spec fn are_justified(chosen: [Block], catches: [Catch], least: Int) -> Bool {
  every block in chosen {
    block.may_be_published()
      and boats_in(catches, block) >= least
      and is_no_wider_than_needed(block, catches, least)
  }
}

// A block that has been tried can't be taken now. If it has enough strays, a wide area is in it.
spec fn is_ruled_out(block: Block, chosen: [Block], catches: [Catch], least: Int) -> Bool {
  opaque
  (chosen.any(area => block.cuts(area)) or boats_in(left_out(catches, chosen), block) < least)
    and (boats_in(strays(catches, least), block) < least
      or chosen.any(area => not area.is_one_part() and area.overlaps(block)))
}

spec fn are_ruled_out(tried: [Block], chosen: [Block], catches: [Catch], least: Int) -> Bool {
  every block in tried { is_ruled_out(block, chosen, catches, least) }
}

spec fn covers_busy_parts(chosen: [Block], catches: [Catch], least: Int) -> Bool {
  every part: Part {
    if boats_in(catches, part.alone()) >= least { chosen.any(area => area.has(part)) }
  }
}

spec fn has_all_smaller(tried: [Block], block: Block) -> Bool {
  every other: Block {
    if other.may_be_published() and other.span() < block.span() { tried.has(other) }
  }
}

spec fn can_be_taken(block: Block, chosen: [Block], catches: [Catch], least: Int) -> Bool {
  not chosen.any(area => block.cuts(area)) and boats_in(left_out(catches, chosen), block) >= least
}

spec fn after_taking(block: Block, chosen: [Block]) -> [Block] {
  chosen.filter(smaller => not smaller.overlaps(block)) + [block]
}

// ## The steps of its loop

proof fn next_block(at: Int) {
  require 0 <= at < grid.blocks.size
  claim grid.blocks[at].may_be_published() and has_all_smaller(grid.blocks[..at], grid.blocks[at])

  prove every later in at..grid.blocks.size { grid.blocks[at].span() <= grid.blocks[later].span() }
}

proof fn passing_over(
  block: Block,
  tried: [Block],
  chosen: [Block],
  catches: [Catch],
  least: LeastBoats,
) {
  require are_justified(chosen, catches, least) and are_ruled_out(tried, chosen, catches, least)
  require not can_be_taken(block, chosen, catches, least)
  claim are_ruled_out(tried + [block], chosen, catches, least)

  if not chosen.any(area => not area.is_one_part() and area.overlaps(block)) {
    // The only areas here are busy parts, so every stray is still waiting.
    fewer_catches_fewer_boats(strays(catches, least), block, left_out(catches, chosen), block)
  }
}

proof fn taking(
  block: Block,
  tried: [Block],
  chosen: [Block],
  catches: [Catch],
  least: LeastBoats,
) {
  require block.may_be_published() and has_all_smaller(tried, block) and are_apart(chosen)
  require are_justified(chosen, catches, least) and are_ruled_out(tried, chosen, catches, least)
  require can_be_taken(block, chosen, catches, least)
  claim are_justified(after_taking(block, chosen), catches, least)
  claim are_ruled_out(tried + [block], after_taking(block, chosen), catches, least)

  fewer_catches_fewer_boats(left_out(catches, chosen), block, catches, block)
  if not block.is_one_part() {
    prove every part: Part { is_ruled_out(part.alone(), chosen, catches, least) }
    busy_parts_are_covered(chosen, catches, least)
    fewer_catches_fewer_boats(left_out(catches, chosen), block, strays(catches, least), block)
  }

  prove every smaller: Block {
    if smaller.lies_in(block) and smaller != block {
      boats_in(strays(catches, least), smaller) < least
    }
  } by {
    no_smaller_block_would_do(smaller, block, tried, chosen, catches, least)
  }

  prove is_no_wider_than_needed(block, catches, least)
  taken_is_ruled_out(block, chosen, catches, least)
  prove every other in tried {
    is_ruled_out(other, after_taking(block, chosen), catches, least)
  } by {
    stays_ruled_out(other, block, chosen, catches, least)
  }
}

proof fn taken_is_ruled_out(block: Block, chosen: [Block], catches: [Catch], least: LeastBoats) {
  claim is_ruled_out(block, after_taking(block, chosen), catches, least)

  if block.is_one_part() { strays_fill_no_part(block, catches, least) }
}

// Taking a block only makes areas larger, and leaves fewer catches waiting.
proof fn stays_ruled_out(
  other: Block,
  block: Block,
  chosen: [Block],
  catches: [Catch],
  least: LeastBoats,
) {
  require is_ruled_out(other, chosen, catches, least) and not chosen.any(area => block.cuts(area))
  claim is_ruled_out(other, after_taking(block, chosen), catches, least)

  now = after_taking(block, chosen)
  fewer_catches_fewer_boats(left_out(catches, now), other, left_out(catches, chosen), other)
}

proof fn busy_parts_are_covered(chosen: [Block], catches: [Catch], least: LeastBoats) {
  require every part: Part { is_ruled_out(part.alone(), chosen, catches, least) }
  claim covers_busy_parts(chosen, catches, least)

  prove every part: Part {
    if not chosen.any(area => area.has(part)) { boats_in(catches, part.alone()) < least }
  } by {
    fewer_catches_fewer_boats(catches, part.alone(), left_out(catches, chosen), part.alone())
  }
}

// If half of a block had enough strays, a pair of parts in it would be an area already. What's
// still waiting would then all be in the other pair, which has been tried and has too few.
proof fn no_smaller_block_would_do(
  smaller: Block,
  block: Block,
  tried: [Block],
  chosen: [Block],
  catches: [Catch],
  least: LeastBoats,
) {
  require block.may_be_published() and has_all_smaller(tried, block) and are_apart(chosen)
  require are_ruled_out(tried, chosen, catches, least)
    and can_be_taken(block, chosen, catches, least)
  require smaller.lies_in(block) and smaller != block
  claim boats_in(strays(catches, least), smaller) < least

  if smaller.is_one_part() {
    strays_fill_no_part(smaller, catches, least)
  } else {
    prove is_ruled_out(smaller, chosen, catches, least)
    if chosen.first_where(area => not area.is_one_part() and area.overlaps(smaller)) is some(area) {
      prove area.lies_in(block)
      if area != block {
        rest = other_half(block, area)
        prove is_ruled_out(rest, chosen, catches, least)
        fewer_catches_fewer_boats(left_out(catches, chosen), block, left_out(catches, chosen), rest)
      }
    }
  }
}

spec fn other_half(block: Block, half: Block) -> Block {
  if half.west > block.west { return Block { ..block, east: block.west } }
  if half.east < block.east { return Block { ..block, west: block.east } }
  if half.north > block.north { return Block { ..block, south: block.north } }
  Block { ..block, north: block.south }
}

proof fn all_ruled_out(chosen: [Block], catches: [Catch], least: LeastBoats) {
  require are_ruled_out(grid.blocks, chosen, catches, least)
  claim leaves_only_too_few(chosen, catches, least) and covers_busy_parts(chosen, catches, least)

  prove every block: Block {
    if block.may_be_published() { is_ruled_out(block, chosen, catches, least) }
  }

  busy_parts_are_covered(chosen, catches, least)
}
