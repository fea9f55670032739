// Packs an ingredient's postings in one cell of 256 neighboring formulas into a block, and unpacks
// them again. A formula's place in its cell is its offset. A block has two parts:
//
//   the formulas    with up to 32 postings, a list of their offsets, a byte each. With more, a
//                   bitmap of 32 bytes, lowest bit first
//   the strengths   a byte each, in the same order
//
// Nothing is unpacked without being compared with the block's label.

must not panic

part proofs/blocks

import masks
import cpu/filters
import cpu/simd512

pub const cell_size = 256

const bitmap_size = cell_size / 8
pub const row_size = 64
pub const row_count = cell_size / row_size

const max_size = bitmap_size + cell_size

// Whole rows are loaded and stored, so this many bytes have to follow the start of any block.
pub const room = max_size + row_size

// A strength for each offset, which is 0 where the formula lacks the ingredient.
pub type Cell = [u8; cell_size]

pub type Count = Int where 0 <= it <= cell_size

// What can be known about a block without unpacking it. `last` is its last formula's offset.
pub data Label { count: Count, last: u8, ceiling: u8 }

// The bytes of a block don't agree with its label.
pub data Mislabeled {}

type Row = [u8; row_size]

pub fn Label.has_bitmap(self) -> Bool { @count > bitmap_size }

fn Label.strengths_start(self) -> Int { min(@count, bitmap_size) }

pub fn Label.packed_size(self) -> Size { @strengths_start() + @count }

// What a block says of the formula at `offset`: its strength, or 0 if it has no posting.
pub spec fn stored(label: Label, packed: [u8], offset: Int) -> u8 {
  require packed.size == room

  if label.has_bitmap() {
    place = rank(bitmap_of(packed), offset)
    if has(bitmap_of(packed), offset) and place < label.count {
      packed[bitmap_size + place]
    } else {
      0
    }
  } else if packed[..label.count].find_where(listed => listed == offset) is some(place) {
    packed[label.count + place]
  } else {
    0
  }
}

// Whether a block keeps the promises of its label.
pub spec fn is_sound(label: Label, packed: [u8]) -> Bool {
  require packed.size == room

  if label.has_bitmap() {
    bitmap = bitmap_of(packed)
    rank(bitmap, cell_size) == label.count
      and has(bitmap, label.last)
      and every offset in 0..cell_size {
        if has(bitmap, offset) {
          offset <= label.last and 1 <= packed[bitmap_size + rank(bitmap, offset)] <= label.ceiling
        }
      }
  } else {
    (label.count == 0 or packed[label.count - 1] == label.last)
      and (every i in 1..label.count { packed[i - 1] < packed[i] })
      and every i in 0..label.count { 1 <= packed[label.count + i] <= label.ceiling }
  }
}

// Whether a block is sound, and has exactly this cell's postings.
pub spec fn holds(label: Label, packed: [u8], cell: [u8]) -> Bool {
  packed.size == room
    and cell.size == cell_size
    and is_sound(label, packed)
    and every offset in 0..cell_size { stored(label, packed, offset) == cell[offset] }
}

// Writes a block at the start of `packed`, and may overwrite the rest of its room.
pub inline fn pack(cell: [u8], edit packed: [u8]) -> Label {
  require cell.size == cell_size, packed.size == room

  // The label has the block's highest strength and its last formula.
  claim every strength in cell { strength <= result.ceiling }
  claim any strength in cell { strength == result.ceiling }
  claim every offset in result.last + 1..cell_size { cell[offset] == 0 }
  claim result.ceiling == 0 or cell[result.last] != 0

  // It reads back as it was.
  claim holds(result, packed, cell)
  claim (result.count == 0) == (result.ceiling == 0) and (result.count > 0 or result.last == 0)

  rows = [row_of(cell, 0), row_of(cell, 1), row_of(cell, 2), row_of(cell, 3)]
  bitmap = [nonzero(rows[0]), nonzero(rows[1]), nonzero(rows[2]), nonzero(rows[3])]
  prove every offset in 0..cell_size { cell[offset] == rows[offset / row_size][offset % row_size] }

  label = Label {
    count: count_of(bitmap),
    last: u8(max(end_of(bitmap) - 1, 0)),
    ceiling: highest_of(rows),
  }

  pack_formulas(label, bitmap, edit packed)
  spec formulas = packed
  var at = label.strengths_start()
  for r in 0..row_count {
    invariant at == label.strengths_start() + rank(bitmap, r * row_size)

    at = append_row(rows[r], bitmap, r, edit packed, at)
    proof ranks_rise(bitmap, r * row_size)
  }

  proof ranks_rise(bitmap, cell_size)
  prove label.count == 0 or has(bitmap, offset_of(bitmap, 0, cell_size))
  proof reads_back(cell, label, bitmap, formulas, packed)
  label
}

inline fn pack_formulas(label: Label, bitmap: Bitmap, edit packed: [u8]) {
  require packed.size == room
  claim has_formulas(packed, label, bitmap)

  if label.has_bitmap() {
    for r in 0..row_count { packed.store_le64(r * 8, bitmap[r]) }
  } else {
    var at = 0
    for r in 0..row_count {
      invariant at == rank(bitmap, r * row_size)

      var offsets = [u8(0); row_size]
      for k in 0..row_size { offsets[k] = u8(r * row_size + k) }
      at = append_row(offsets, bitmap, r, edit packed, at)
      proof ranks_rise(bitmap, r * row_size)
    }
  }
}

// Writes the items of the formulas that row `r` of the bitmap has, and returns where they end.
inline fn append_row(items: Row, bitmap: Bitmap, r: Int, edit packed: [u8], at: Int) -> Int {
  require 0 <= r < row_count, 0 <= at <= packed.size - row_size
  spec start = at - rank(bitmap, r * row_size)
  claim result == start + rank(bitmap, (r + 1) * row_size) and at <= result <= at + row_size
  claim every i in 0..at { packed[i] == (old packed)[i] }
  claim every offset in r * row_size..(r + 1) * row_size {
    if has(bitmap, offset) {
      at <= start + rank(bitmap, offset) < result
        and packed[start + rank(bitmap, offset)] == items[offset - r * row_size]
    }
  }

  proof ranks_in_row(bitmap, r)
  proof selected_by_rank(items, bitmap[r], row_size)
  end = filters.append_selected_u8(items, bitmap[r], edit packed, at)

  end
}

inline fn row_of(bytes: [u8], r: Int) -> Row {
  require 0 <= r < row_count, (r + 1) * row_size <= bytes.size
  claim every k in 0..row_size { result[k] == bytes[r * row_size + k] }

  var row = [u8(0); row_size]
  for k in 0..row_size { row[k] = bytes[r * row_size + k] }
  row
}

inline fn highest_of(rows: [Row; row_count]) -> u8 {
  claim every r in 0..row_count {
    every k in 0..row_size { rows[r][k] <= result }
  }

  claim any k in 0..row_size {
    result == max(max(rows[0][k], rows[1][k]), max(rows[2][k], rows[3][k]))
  }

  var lanes = [u8(0); row_size], highest = u8(0)
  for k in 0..row_size {
    lanes[k] = max(max(rows[0][k], rows[1][k]), max(rows[2][k], rows[3][k]))
  }

  for k in 0..row_size {
    invariant highest == 0 or any j in 0..k { lanes[j] == highest }

    highest = max(highest, lanes[k])
  }

  highest
}

inline fn nonzero(row: Row) -> u64 {
  claim every k in 0..row_size { has_bit(result, k) == (row[k] != 0) }

  masks.bitmask_x64(k => row[k] != 0)
}

type Bitmap = [u64; row_count]

spec fn has(bitmap: Bitmap, offset: Int) -> Bool {
  0 <= offset < cell_size and has_bit(bitmap[offset / row_size], offset % row_size)
}

spec fn bitmap_of(packed: [u8]) -> Bitmap {
  require packed.size == room

  [packed.load_le64(0), packed.load_le64(8), packed.load_le64(16), packed.load_le64(24)]
}

// How many postings come before `offset`.
spec fn rank(bitmap: Bitmap, offset: Int) -> Int {
  claim 0 <= result <= max(offset, 0)

  if offset <= 0 { 0 } else { rank(bitmap, offset - 1) + Int(has(bitmap, offset - 1)) }
}

inline fn count_of(bitmap: Bitmap) -> Count {
  claim result == rank(bitmap, cell_size)

  proof ranks_of_rows(bitmap)
  bitmap[0].count_ones() + bitmap[1].count_ones() + bitmap[2].count_ones() + bitmap[3].count_ones()
}

// The offset after the last posting, or 0 if there's none.
inline fn end_of(bitmap: Bitmap) -> Int {
  claim 0 <= result <= cell_size and (result == 0 or has(bitmap, result - 1))
  claim every offset in result..cell_size { not has(bitmap, offset) }

  max(
    max(row_end(0, bitmap[0]), row_end(1, bitmap[1])),
    max(row_end(2, bitmap[2]), row_end(3, bitmap[3])),
  )
}

inline fn row_end(r: Int, present: u64) -> Int {
  require 0 <= r < row_count
  claim result == 0
    or (0 < result - r * row_size <= row_size and has_bit(present, result - r * row_size - 1))
  claim every k in 0..row_size {
    if has_bit(present, k) { r * row_size + k < result }
  }

  (r * row_size + present.bit_width()) * Int(present != 0)
}

pub const max_listed = bitmap_size

// The postings of a block that has no bitmap. After the last, the strengths are 0.
pub data Listed { offsets: [u8], strengths: [u8; max_listed] }

pub inline fn unpack_list(label: Label, packed: [u8]) -> Listed {
  require 1 <= label.count <= max_listed, packed.size == room

  // Whatever the bytes are, a block that's accepted keeps the promises of its label.
  claim if succeeds {
    every strength in result.strengths { strength <= label.ceiling }
  }

  claim if succeeds {
    result.offsets.size == max_listed and result.offsets[label.count - 1] == label.last
  }

  claim if succeeds {
    every i in 1..label.count { result.offsets[i - 1] < result.offsets[i] }
  }

  // It's accepted exactly if it's sound, and then it's read as it was stored.
  claim succeeds == is_sound(label, packed)
  claim if succeeds {
    every i in 0..label.count {
      result.offsets[i] == packed[i] and result.strengths[i] == packed[label.count + i]
    }
  }

  count = u8(label.count)
  var strengths = [u8(0); max_listed]
  for k in 0..max_listed { strengths[k] = packed[label.count + k] }
  for k in 0..max_listed {
    strengths[k] = if u8(k) < count { strengths[k] } else { 0 }
  }

  in_use = u32((1 << label.count) - 1)
  unordered = masks.bitmask_x32(k => packed[k] >= packed[k + 1]) & (in_use >> 1)
  missing = masks.bitmask_x32(k => strengths[k] == 0) & in_use
  too_strong = masks.bitmask_x32(k => strengths[k] > label.ceiling)

  prove every k in 0..32 {
    has_bit32(missing, k) == (k < label.count and strengths[k] == 0)
  }

  if unordered | missing | too_strong != 0 or packed[count - 1] != label.last { fail Mislabeled {} }
  Listed { offsets: packed[..max_listed], strengths }
}

pub inline fn unpack_bitmap(label: Label, packed: [u8], edit cell: Cell) {
  require packed.size == room
  proved require label.has_bitmap()
  claim succeeds == is_sound(label, packed)
  claim if succeeds {
    every offset in 0..cell_size { cell[offset] == stored(label, packed, offset) }
  }

  claim if succeeds {
    every strength in cell { strength <= label.ceiling }
  }

  claim if succeeds { cell[label.last] != 0 }
  claim if succeeds {
    every offset in label.last + 1..cell_size { cell[offset] == 0 }
  }

  bitmap = [packed.load_le64(0), packed.load_le64(8), packed.load_le64(16), packed.load_le64(24)]
  if count_of(bitmap) != label.count or end_of(bitmap) != label.last + Int(1) { fail Mislabeled {} }

  proof ranks_rise(bitmap, cell_size)
  var at = bitmap_size
  for r in 0..row_count {
    invariant every offset in 0..r * row_size {
      cell[offset] <= label.ceiling and (cell[offset] != 0) == has(bitmap, offset)
    }

    invariant at == bitmap_size + rank(bitmap, r * row_size)
    invariant every offset in 0..r * row_size {
      if has(bitmap, offset) { cell[offset] == packed[bitmap_size + rank(bitmap, offset)] }
    }

    row = spread(bitmap[r], row_of(packed[at..], 0))
    proof ranks_in_row(bitmap, r)
    proof spread_by_rank(bitmap[r], row_of(packed[at..], 0))
    prove every k in 0..row_size {
      row[k]
        == if has(bitmap, r * row_size + k) {
          packed[bitmap_size + rank(bitmap, r * row_size + k)]
        } else {
          0
        }
    }

    too_strong = masks.bitmask_x64(k => row[k] > label.ceiling)
    prove if is_sound(label, packed) {
      every k in 0..row_size {
        row[k] <= label.ceiling and (row[k] != 0) == has_bit(bitmap[r], k)
      }
    }

    prove if is_sound(label, packed) { nonzero(row) == bitmap[r] } by {
      same_bits(nonzero(row), bitmap[r])
    }

    prove if is_sound(label, packed) { too_strong == 0 } by { same_bits(too_strong, 0) }
    if nonzero(row) != bitmap[r] or too_strong != 0 { fail Mislabeled {} }

    prove every k in 0..row_size {
      row[k] <= label.ceiling and (row[k] != 0) == has(bitmap, r * row_size + k)
    }

    put_row(row, r, edit cell)
    at += bitmap[r].count_ones()
  }
}

inline fn put_row(row: Row, r: Int, edit cell: Cell) {
  require 0 <= r < row_count
  claim every offset in 0..cell_size {
    cell[offset]
      == if 0 <= offset - r * row_size < row_size {
        row[offset - r * row_size]
      } else {
        (old cell)[offset]
      }
  }

  for k in 0..row_size { cell[r * row_size + k] = row[k] }
}

// Deals `items` out to the lanes whose bits are set.
fn plain_spread(present: u64, items: Row) -> Row {
  var row = [u8(0); row_size]
  for k in 0..row_size {
    if (present >> k) & 1 == 1 { row[k] = items[(present & ((u64(1) << k) - 1)).count_ones()] }
  }

  row
}

inline fn spread(present: u64, items: Row) -> Row {
  claim same as plain_spread

  if has_avx512() { return simd512.expand_u8x64(items, present) }

  // A lane's item comes after those of the earlier bytes of `present`, and of its own byte's lower
  // bits.
  earlier_counts = counts_before_bytes(present)
  var bytes = [u8(0); row_size], places = [u8(0); row_size], row = [u8(0); row_size]
  for k in 0..row_size { bytes[k] = byte_for(present, k) }
  for k in 0..row_size { places[k] = byte_for(earlier_counts, k) }
  for k in 0..row_size { places[k] +%= bits_below(bytes[k], k) }
  for k in 0..row_size { row[k] = items[places[k] % row_size] }
  for k in 0..row_size {
    row[k] = if bytes[k] & u8(1 << (k % 8)) != 0 { row[k] } else { 0 }
  }

  proof places_add_up(present)
  row
}

inline fn byte_for(word: u64, lane: masks.Lane64) -> u8 { u8.wrap(word >> (lane / 8 * 8)) }

inline fn bits_below(byte: u8, lane: masks.Lane64) -> u8 {
  u8((byte & u8((1 << (lane % 8)) - 1)).count_ones())
}

// Each byte of the result counts the bits of the word's lower bytes.
inline fn counts_before_bytes(word: u64) -> u64 {
  pairs = word -% ((word >> 1) & 0x5555_5555_5555_5555)
  fours = (pairs & 0x3333_3333_3333_3333) +% ((pairs >> 2) & 0x3333_3333_3333_3333)
  ((fours +% (fours >> 4)) & 0x0f0f_0f0f_0f0f_0f0f) *% 0x0101_0101_0101_0100
}

// Returns how many postings come before the one at `offset`, or none if there's none there.
inline fn place_in_bitmap(packed: [u8], offset: u8) -> Int? {
  require packed.size == room
  claim result
    == if has(bitmap_of(packed), offset) { rank(bitmap_of(packed), offset) } else { none }

  proof ranks_of_rows(bitmap_of(packed))
  proof ranks_in_row(bitmap_of(packed), offset / row_size)
  proof shifted_out(packed.load_le64(offset / row_size * 8), offset % row_size)
  up_to = packed.load_le64(offset / row_size * 8) <<% (row_size - 1 - offset % row_size)
  if up_to >> (row_size - 1) == 0 { return none }

  var place = (up_to <<% 1).count_ones()
  for r in 0..row_count - 1 {
    invariant place
      == ones_below(bitmap_of(packed)[offset / row_size], offset % row_size)
        + rank(bitmap_of(packed), min(r, offset / row_size) * row_size)

    place += packed.load_le64(r * 8).count_ones() * Int(r < offset / row_size)
  }

  place
}

// Looks in a block that has been unpacked before. Returns 0 if it has no posting at `offset`.
pub inline fn strength_at(label: Label, packed: [u8], offset: u8) -> u8 {
  require packed.size == room
  claim result == stored(label, packed, offset)

  place = if label.has_bitmap() {
    place_in_bitmap(packed, offset) else return 0
  } else {
    masks.bitmask_x32(k => packed[k] == offset).trailing_zeros()
  }

  if place < label.count { packed[label.strengths_start() + place] } else { 0 }
}

// Unpacks a block of either kind.
pub simd fn unpack(label: Label, packed: [u8]) -> Cell {
  require packed.size == room
  claim if succeeds {
    every strength in result { strength <= label.ceiling }
  }

  claim succeeds == is_sound(label, packed)
  claim if succeeds {
    every offset in 0..cell_size { result[offset] == stored(label, packed, offset) }
  }

  var cell = [u8(0); cell_size]
  if label.has_bitmap() {
    unpack_bitmap(label, packed, edit cell)
  } else if label.count > 0 {
    listed = unpack_list(label, packed)
    proof listed_once(label, packed)
    for i, offset in listed.offsets[..label.count] {
      invariant every each in 0..cell_size {
        cell[each] == if is_among(packed, i, each) { stored(label, packed, each) } else { 0 }
      }

      cell[offset] = listed.strengths[i]
    }
  }

  cell
}

// Whether `offset` is one of the first `count` in a block's list.
pub spec fn is_among(packed: [u8], count: Int, offset: Int) -> Bool {
  any i in 0..min(count, packed.size) { packed[i] == offset }
}

// A sound list has each formula once.
pub proof fn listed_once(label: Label, packed: [u8]) {
  require packed.size == room, not label.has_bitmap(), is_sound(label, packed)
  claim every i in 0..label.count {
    stored(label, packed, packed[i]) == packed[label.count + i]
      and not is_among(packed, i, packed[i])
  }

  claim every offset in 0..cell_size {
    is_among(packed, label.count, offset) or stored(label, packed, offset) == 0
  }
}

// Skipping a sound block by its label is safe.
pub proof fn label_is_true(label: Label, packed: [u8]) {
  require packed.size == room, is_sound(label, packed)
  claim every offset in 0..cell_size {
    stored(label, packed, offset) <= label.ceiling
      and if label.count == 0 or offset > label.last { stored(label, packed, offset) == 0 }
  }

  claim label.count == 0 or stored(label, packed, label.last) != 0

  if label.has_bitmap() { ranks_rise(bitmap_of(packed), cell_size) }
}

// Whatever follows a block in its room makes no difference.
pub proof fn only_its_own_bytes(label: Label, a: [u8], b: [u8], cell: [u8]) {
  require holds(label, a, cell), b.size == room, every i in 0..label.packed_size() { a[i] == b[i] }
  claim holds(label, b, cell)

  if label.has_bitmap() { ranks_rise(bitmap_of(a), cell_size) }
}
