import ./samples { encode_list }

// Has every third formula and then every thirtieth, with strengths that rise and fall, and a gap
// of more than a cell.
fn sample(formula_count: Size) -> List<u8> {
  List.filled_by(formula_count, i => {
    step = if i < 600 { 3 } else { 30 }
    if i % step == 0 and not (1000 < i < 1400) { u8(i * i % 251 + 1) } else { 0 }
  })
}

test "the format, worked by hand" {
  var strengths = List.filled(300, u8(0))
  (strengths[258], strengths[260]) = (9, 4)
  expect encode_list(strengths) == concat([[u8(0), 9, 0, 4, 0, 1, 2, 4, 9, 4], [u8(0); room]])
}

test "a list reads back the same, and each label has its block's last formula and highest strength" {
  strengths =
    each(sample(1), sample(256), sample(257), sample(2000), List.filled(max_formulas, u8(255)))
  bytes = encode_list(strengths)
  list = open(bytes, strengths.size)
  expect list.ceiling == strengths.max()
  for cell, expected in strengths.chunks(cell_size).list() {
    expect list.unpack(cell)[..expected.size] == expected
    expect list.label(cell) == Label {
      count: expected.count(strength => strength > 0),
      last: u8(expected.find_last_where(strength => strength > 0) else 0),
      ceiling: expected.max() else 0,
    }
  }
}

test "a writer counts its postings and blocks, and can be used again" {
  var writer = Writer.new(1), first = List<u8>(), second = List<u8>()
  for strength in [u8(3), 0, 5] { writer.add([strength; cell_size]) }
  expect writer.write_list(0, edit first) == Counts { postings: 512, blocks: 2 }
  size = writer.size()
  writer.clear()
  for strength in [u8(3), 0, 5] { writer.add([strength; cell_size]) }
  _ = writer.write_list(0, edit second)
  expect first.size == size and first == second
}

test "a list of the wrong size is refused" {
  bytes = encode_list(sample(700))
  for size in 0..bytes.size { expect open(bytes[..size], 700) fails Malformed {} }
  longer = bytes + [0]
  expect open(longer, 700) fails Malformed {}
}

test "an impossible label is refused" {
  var bytes = encode_list(sample(2000))
  expect open(bytes, 1980) fails Malformed {}  // The last formula doesn't exist.

  // A block has no ceiling, or a cell without one has a ceiling, a last formula or postings.
  (at, byte) = each((1, u8(0)), (4, u8(1)), (8 + 4, u8(1)), (16 + 4, u8(1)))
  bytes[at] = byte
  expect open(bytes, 2000) fails Malformed {}
}
