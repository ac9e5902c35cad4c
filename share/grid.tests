pub fn square(name: Str) -> Square { Square.read(name) else panic("{name} isn't on the grid") }

expect square("C5") == Square { column: 2, row: 4 }
expect Square.read(each("", "A", "A0", "A9", "I1", "a1", "A11", "1A", "é")) is none

test "a square's name reads back" (any_square: Square) {
  expect Square.read("{any_square}") == any_square
}

test "blocks are named by their corners, and get larger" {
  expect blocks.size == 16 + 12 + 12 + 9
  expect [0, 15, 16, 28, 48].map(i => blocks[i].name())
    == ["A1–B2", "G7–H8", "A1–B4", "A1–D2", "E5–H8"]
}

test "blocks overlap if they share a patch, and one cuts another if it leaves a patch out" (
  a: Block,
  b: Block,
) {
  patches = shaped(1, 1).map(block => block.first_square().patch())
  expect a.overlaps(b) == patches.any(patch => a.has(patch) and b.has(patch))
  expect a.cuts(b) == (a.overlaps(b) and patches.any(patch => b.has(patch) and not a.has(patch)))
}
