// The lettered grid. A skipper reports a square, and everyone else is only told about blocks.

pub const squares_across = 8
pub const parts_across = 4

pub type SquareLine = Int where 0 <= it < squares_across
pub type PartLine = Int where 0 <= it < parts_across

// Columns run from A in the west to H in the east, and rows from 1 in the north to 8 in the south.
pub data Square { column: SquareLine, row: SquareLine }

pub Square is Shown {
  fn text(self) -> Text { "{column_letter(@column)}{@row + 1}" }
}

pub Square is FromText {
  fn read(text: Str) -> Square? {
    [letter, digit] = text.bytes else return none
    Square {
      column: try SquareLine.of(Int(letter) - 'A'),
      row: try SquareLine.of(Int(digit) - '1'),
    }
  }
}

pub fn column_letter(column: SquareLine) -> Str {
  letters: [Str; 8] = ["A", "B", "C", "D", "E", "F", "G", "H"]
  letters[column]
}

// Two squares by two. Areas are made of whole parts, so none can point to one square.
pub data Part { column: PartLine, row: PartLine }

pub fn Square.part(self) -> Part {
  claim result.column * 2 <= @column <= result.column * 2 + 1
  claim result.row * 2 <= @row <= result.row * 2 + 1

  Part { column: @column / 2, row: @row / 2 }
}

// A rectangle of parts, with its edges included.
pub data Block { west: PartLine, east: PartLine, north: PartLine, south: PartLine }
  where west <= east and north <= south

pub fn Block.has(self, part: Part) -> Bool {
  @west <= part.column <= @east and @north <= part.row <= @south
}

pub fn Block.overlaps(self, other: Block) -> Bool {
  claim result == any part: Part { @has(part) and other.has(part) }

  spec corner = Part { column: max(@west, other.west), row: max(@north, other.north) }
  prove if @west <= other.east
      and other.west <= @east
      and @north <= other.south
      and other.north <= @south {
    @has(corner) and other.has(corner)
  }

  @west <= other.east and other.west <= @east and @north <= other.south and other.north <= @south
}

// Whether this block takes in some of the other, but not all of it.
pub fn Block.cuts(self, other: Block) -> Bool {
  claim result == (@overlaps(other) and not other.lies_in(self))

  is_inside =
    @west <= other.west and other.east <= @east and @north <= other.north and other.south <= @south
  @overlaps(other) and not is_inside
}

pub fn Block.first_square(self) -> Square { Square { column: @west * 2, row: @north * 2 } }
pub fn Block.last_square(self) -> Square { Square { column: @east * 2 + 1, row: @south * 2 + 1 } }

// The block's opposite corners, as in "C3–D4".
pub fn Block.name(self) -> Text { "{@first_square()}–{@last_square()}" }

// Every block that may be published, from the smallest to the largest: single parts, pairs that
// lie along the coast, pairs that lie across it, and two by two.
pub const blocks: List<Block> = shaped(1, 1) + shaped(1, 2) + shaped(2, 1) + shaped(2, 2)

// Blocks of one shape in every position, since a shoal pays no heed to where the grid's middle is.
fn shaped(width: Int, height: Int) -> List<Block> {
  var found = List<Block>()
  for north in 0..=parts_across - height {
    for west in 0..=parts_across - width {
      found.push(Block { west, east: west + width - 1, north, south: north + height - 1 })
    }
  }

  found
}

// ## For the proofs

pub spec fn Block.lies_in(self, other: Block) -> Bool {
  other.west <= @west and @east <= other.east and other.north <= @north and @south <= other.south
}

pub spec fn Block.is_one_part(self) -> Bool { @west == @east and @north == @south }

// At most two parts each way, which is four squares by four.
pub spec fn Block.may_be_published(self) -> Bool { @east - @west <= 1 and @south - @north <= 1 }

pub spec fn Part.alone(self) -> Block {
  Block { west: @column, east: @column, north: @row, south: @row }
}

// A block has just the squares between the two corners that it's named by.
pub proof fn corners_are_true(block: Block, square: Square) {
  claim block.has(square.part())
    == (block.first_square().column <= square.column <= block.last_square().column
      and block.first_square().row <= square.row <= block.last_square().row)
}

// `blocks` has all those that may be published, and no others.
pub proof fn blocks_are_complete(block: Block) {
  claim blocks.has(block) == block.may_be_published()
}

pub spec fn Block.span(self) -> Int { @east - @west + @south - @north }

// A smaller block is always tried before a larger one.
pub proof fn blocks_get_larger(i: Int, j: Int) {
  require 0 <= i <= j < blocks.size
  claim blocks[i].span() <= blocks[j].span()
}
