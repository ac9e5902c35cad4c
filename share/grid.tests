pub fn square(name: Str) -> Square { Square.read(name) else panic("{name} isn't on the grid") }

expect square("C5") == Square { column: 2, row: 4 }
expect Square.read(each("", "A", "A0", "A9", "I1", "a1", "A11", "1A", "é")) is none

test "a square's name reads back" (any_square: Square) {
  expect Square.read("{any_square}") == any_square
}

test "blocks are named by their corners, and get larger" {
  expect blocks.size == 16 + 12 + 12 + 9
  expect [0, 15, 16, 28, 48].map(i => blocks[i].name())
    == ["A1–B2", "G7–H8", "A1–B4", "A1–D2", "E5–H8"]
}

test "blocks overlap if they share a part, and one cuts another if it leaves a part out" (
  a: Block,
  b: Block,
) {
  parts = shaped(1, 1).map(block => block.first_square().part())
  expect a.overlaps(b) == parts.any(part => a.has(part) and b.has(part))
  expect a.cuts(b) == (a.overlaps(b) and parts.any(part => b.has(part) and not a.has(part)))
}
