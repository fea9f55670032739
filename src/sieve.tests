import ./samples { encode_list }

// Returns the positions that pass, in a segment with these strengths for each term.
fn passing(columns: [List<u8>], ranges: [Range?]) -> List<Int> {
  formula_count = columns[0].size
  encoded = columns.map(strengths => encode_list(strengths))
  lists = encoded.map(bytes => posting_list.open(bytes, formula_count))
  sieve = Sieve { ranges, lists, formula_count }
  var positions = List<Int>()
  for cell in 0..lists[0].cell_count() {
    for row, bits in sieve.sift(cell) {
      for k in 0..row_size {
        if (bits >> k) & 1 == 1 { positions.push(cell * cell_size + row * row_size + k) }
      }
    }
  }

  positions
}

fn within(least: u8, most: u8) -> List<Int> {
  passing([[0, 1, 9, 10, 11, 255, 0]], [Range { least, most }])
}

test within {
  0, 0     => [0, 6]
  1, 255   => [1, 2, 3, 4, 5]
  10, 255  => [3, 4, 5]
  0, 10    => [0, 1, 2, 3, 6]
  10, 10   => [3]
  255, 255 => [5]
  12, 254  => []
}

test "nothing passes beyond the segment's last formula" {
  formula_count = each(1, 63, 64, 65, 255, 256, 257, 600)
  ranges: List<Range?> = each([], [none], [Range { most: 0 }])
  expect passing([List.filled(formula_count, u8(0))], ranges)
    == List.filled_by(formula_count, i => i)
}

test "a formula has to meet every condition, in a bitmap, a list of offsets or no block at all" {
  dense = List<u8>.filled_by(700, i => u8(i % 5))
  sparse = List<u8>.filled_by(700, i => if i % 11 == 0 and i / cell_size != 1 { 7 } else { 0 })
  ranges: List<Range?> = [Range { least: 2, most: 3 }, none, Range { most: 6 }]
  expect passing([dense, sparse, sparse], ranges)
    == List.filled_by(700, i => i).filter(i => (dense[i] is 2 | 3) and sparse[i] == 0)
}
