import ./samples { encode_list }

test "a skip passes no posting from its target on, and lands in the block of the next one" {
  // The third cell is empty, and the last is short.
  strengths =
    List.filled_by(1100, i => if i % 7 == 3 and i / cell_size != 2 { u8(1 + i / 5) } else { 0 })
  bytes = encode_list(strengths)
  list = posting_list.open(bytes, strengths.size)
  start = each(0, 10, 300)
  for target in start..1300 {
    var cursor = Cursor.new(1, list)
    for place in [start, target, 0] { cursor.skip_to(place) }

    var next = target
    while strengths.get(next) == 0 { next += 1 }
    if next >= strengths.size {
      expect cursor.at == past_end and cursor.block_ceiling == 0
    } else {
      label = list.label(next / cell_size)
      expect target <= cursor.at <= next
      expect cursor.block_last == next / cell_size * cell_size + label.last
      expect cursor.block_ceiling == label.ceiling
    }
  }
}
