// Facts about bits and their counts, for the proofs in blocks.stet.

part of blocks

proof fn places_add_up(word: u64) {
  claim every k in 0..64 {
    (byte_for(counts_before_bytes(word), k) +% bits_below(byte_for(word, k), k)) % row_size
      == (word & ((u64(1) << k) - 1)).count_ones()
  } by bits

  claim every k in 0..64 {
    (byte_for(word, k) & u8(1 << (k % 8)) != 0) == ((word >> k) & 1 == 1)
  } by bits
}

spec fn ones_below(word: u64, k: Int) -> Int {
  claim 0 <= result <= max(k, 0)

  if k <= 0 { 0 } else { ones_below(word, k - 1) + Int(has_bit(word, k - 1)) }
}

proof fn one_more_bit(word: u64) {
  claim every k in 0..63 {
    (word & ((u64(1) << (k + 1)) - 1)).count_ones()
      == (word & ((u64(1) << k) - 1)).count_ones() + Int(has_bit(word, k))
  } by bits

  claim word.count_ones()
    == (word & ((u64(1) << 63) - 1)).count_ones() + Int(has_bit(word, 63)) by bits
}

proof fn ones_are_counted(word: u64, count: Int) {
  require 0 <= count <= row_size
  claim every k in 0..count {
    (word & ((u64(1) << k) - 1)).count_ones() == ones_below(word, k)
  }

  claim if count == row_size { word.count_ones() == ones_below(word, row_size) }

  one_more_bit(word)
  if count > 0 { ones_are_counted(word, count - 1) }
}

proof fn shifted_out(word: u64, k: Int) {
  require 0 <= k < row_size
  claim ((word <<% (row_size - 1 - k)) >> (row_size - 1) != 0) == has_bit(word, k) by bits
  claim ((word <<% (row_size - 1 - k)) <<% 1).count_ones() == ones_below(word, k)

  ones_are_counted(word, row_size)
  prove ((word <<% (row_size - 1 - k)) <<% 1).count_ones()
    == (word & ((u64(1) << k) - 1)).count_ones()
}

proof fn ranks_in_row(bitmap: Bitmap, r: Int) {
  require 0 <= r < row_count
  claim every k in 0..row_size + 1 {
    rank(bitmap, r * row_size + k) == rank(bitmap, r * row_size) + ones_below(bitmap[r], k)
  }

  claim rank(bitmap, (r + 1) * row_size) == rank(bitmap, r * row_size) + bitmap[r].count_ones()
}

proof fn ranks_of_rows(bitmap: Bitmap) {
  claim every r in 0..row_count {
    rank(bitmap, (r + 1) * row_size) == rank(bitmap, r * row_size) + bitmap[r].count_ones()
  } by {
    ranks_in_row(bitmap, r)
  }

  claim rank(bitmap, cell_size)
    == bitmap[0].count_ones()
      + bitmap[1].count_ones()
      + bitmap[2].count_ones()
      + bitmap[3].count_ones()
}

proof fn ranks_rise(bitmap: Bitmap, end: Int) {
  claim every offset in 0..end {
    rank(bitmap, offset) + Int(has(bitmap, offset)) <= rank(bitmap, end)
  }

  if end > 0 { ranks_rise(bitmap, end - 1) }
}

proof fn spread_by_rank(present: u64, items: Row) {
  claim every k in 0..row_size {
    plain_spread(present, items)[k]
      == if has_bit(present, k) { items[ones_below(present, k)] } else { 0 }
  }

  ones_are_counted(present, row_size)
}

proof fn same_bits(a: u64, b: u64) {
  require every k in 0..64 { has_bit(a, k) == has_bit(b, k) }
  claim a == b by bits
}

proof fn selected_by_rank(items: [u8], present: u64, count: Int) {
  require items.size == row_size, 0 <= count <= row_size
  claim filters.selected(items, present, count).size == ones_below(present, count)
  claim every k in 0..count {
    if has_bit(present, k) {
      ones_below(present, k) < ones_below(present, count)
        and filters.selected(items, present, count)[ones_below(present, k)] == items[k]
    }
  }

  if count > 0 { selected_by_rank(items, present, count - 1) }
}

// Whether the first part of a block has been written.
spec fn has_formulas(packed: [u8], label: Label, bitmap: Bitmap) -> Bool {
  require packed.size == room

  if label.has_bitmap() { return bitmap_of(packed) == bitmap }
  every offset in 0..cell_size {
    if has(bitmap, offset) { packed[rank(bitmap, offset)] == offset }
  }
}

// Whether the strengths of the postings before `end` have been written, from `start` on.
spec fn has_items(packed: [u8], start: Int, bitmap: Bitmap, cell: [u8], end: Int) -> Bool {
  require packed.size == room, 0 <= start <= bitmap_size, end <= cell.size, cell.size == cell_size

  every offset in 0..end {
    if has(bitmap, offset) { packed[start + rank(bitmap, offset)] == cell[offset] }
  }
}

// The offset of a posting that comes before `end`, by its place in the block.
spec fn offset_of(bitmap: Bitmap, place: Int, end: Int) -> Int {
  claim if 0 <= place < rank(bitmap, end) {
    0 <= result < end and has(bitmap, result) and rank(bitmap, result) == place
  }

  if end <= 0 or rank(bitmap, end - 1) <= place {
    end - 1
  } else {
    offset_of(bitmap, place, end - 1)
  }
}

proof fn same_bitmap(a: [u8], b: [u8]) {
  require a.size == room, b.size == room, every i in 0..bitmap_size { a[i] == b[i] }
  claim bitmap_of(a) == bitmap_of(b)
}

proof fn reads_back(cell: [u8], label: Label, bitmap: Bitmap, formulas: [u8], packed: [u8]) {
  require cell.size == cell_size, packed.size == room, formulas.size == room
  require every offset in 0..cell_size { has(bitmap, offset) == (cell[offset] != 0) }
  require every offset in 0..cell_size {
    cell[offset] <= label.ceiling and if has(bitmap, offset) { offset <= label.last }
  }

  require label.count == rank(bitmap, cell_size), label.count == 0 or has(bitmap, label.last)
  require has_formulas(formulas, label, bitmap)
  require every i in 0..label.strengths_start() { packed[i] == formulas[i] }
  require has_items(packed, label.strengths_start(), bitmap, cell, cell_size)
  claim is_sound(label, packed)
  claim every offset in 0..cell_size { stored(label, packed, offset) == cell[offset] }

  ranks_rise(bitmap, cell_size)
  if label.has_bitmap() {
    same_bitmap(packed, formulas)
  } else {
    prove every i in 0..label.count { packed[i] == offset_of(bitmap, i, cell_size) }
    prove every i in 0..label.count { has(bitmap, packed[i]) and rank(bitmap, packed[i]) == i }
    prove every i in 1..label.count { packed[i - 1] < packed[i] }

    if label.count > 0 { ranks_rise(bitmap, label.last) }
  }
}
