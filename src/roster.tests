fn encoded(formulas: [Formula]) -> List<u8> {
  var bytes = List<u8>()
  encode(formulas, edit bytes)
  bytes
}

fn decoded(bytes: [u8], size: Size) -> List<Formula> {
  var formulas = List<Formula>()
  open(bytes, size).decode(edit formulas)
  formulas
}

expect encoded([258, 259, 262]) == [2, 1, 0, 0, 1, 0, 2]

test "a roster reads back the same, with gaps of every width" {
  gap = each(0, 255, 256, 65_535, 65_536, max_formula - cell_size)
  formulas = List.filled_by(each(1, 2, cell_size), i => u32(1 + i + if i >= 1 { gap } else { 0 }))
  bytes = encoded(formulas)
  expect decoded(bytes, formulas.size) == formulas
  for offset, formula in formulas {
    expect open(bytes, formulas.size).formula_at(offset) == formula
  }
}

test "a roster of the wrong size or width, or that runs past the highest number, is refused" {
  bytes = encoded([1, 2, 700])
  for size in 0..bytes.size { expect decoded(bytes[..size], 3) fails Malformed {} }
  expect decoded(bytes, 2) fails Malformed {}
  expect decoded([1, 0, 0, 0, 3, 0, 0, 0], 2) fails Malformed {}

  too_high: List<u8> = [255, 255, 255, 255, 1, 0]
  expect decoded(too_high, 2) fails Malformed {}
  expect open(too_high, 2).formula_at(1) fails Malformed {}
}
