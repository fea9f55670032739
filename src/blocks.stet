// Packs an ingredient's postings in one cell of 256 neighboring formulas into a block, and unpacks
// them again. A formula's place in its cell is its offset. A block has two parts:
//
//   the formulas    with up to 32 postings, a list of their offsets, a byte each. With more, a
//                   bitmap of 32 bytes, lowest bit first
//   the strengths   a byte each, in the same order
//
// Nothing is unpacked without being compared with the block's label.

must not panic

import masks
import cpu/filters
import cpu/simd512

pub const cell_size = 256

const bitmap_size = cell_size / 8
pub const row_size = 64
const row_count = cell_size / row_size

// Whole rows are loaded and stored, so this many bytes have to follow the start of any block.
pub const room = bitmap_size + cell_size + row_size

// A strength for each offset, which is 0 where the formula lacks the ingredient.
pub type Cell = [u8; cell_size]

pub type Count = Int where 0 <= it <= cell_size

// What can be known about a block without unpacking it. `last` is its last formula's offset.
pub data Label { count: Count, last: u8, ceiling: u8 }

// The bytes of a block don't agree with its label.
pub data Mislabeled {}

type Row = [u8; row_size]

pub fn Label.has_bitmap(self) -> Bool { @count > bitmap_size }

fn Label.strengths_start(self) -> Int { min(@count, bitmap_size) }

pub fn Label.packed_size(self) -> Size { @strengths_start() + @count }

// Writes a block at the start of `packed`, and may overwrite the rest of its room.
pub inline fn pack(cell: [u8], edit packed: [u8]) -> Label {
  require cell.size == cell_size, packed.size == room

  var rows = [[u8(0); row_size]; row_count], highest = [u8(0); row_size]
  for r in 0..row_count {
    for k in 0..row_size { rows[r][k] = cell[r * row_size + k] }
    for k in 0..row_size { highest[k] = max(highest[k], rows[r][k]) }
  }

  var ceiling = u8(0), count = 0, end = 1
  for k in 0..row_size { ceiling = max(ceiling, highest[k]) }
  for r in 0..row_count {
    present = nonzero(rows[r])
    count += present.count_ones()
    end = max(end, end_of(r, present))
  }

  label = Label { count, last: u8(end - 1), ceiling }
  if label.has_bitmap() {
    for r in 0..row_count { packed.store_le64(r * 8, nonzero(rows[r])) }
  } else {
    var at = 0
    for r in 0..row_count {
      var offsets = [u8(0); row_size]
      for k in 0..row_size { offsets[k] = u8(r * row_size + k) }
      at = filters.append_selected_u8(offsets, nonzero(rows[r]), edit packed, at)
    }
  }

  var at = label.strengths_start()
  for r in 0..row_count {
    at = filters.append_selected_u8(rows[r], nonzero(rows[r]), edit packed, at)
  }

  label
}

inline fn nonzero(row: Row) -> u64 { masks.bitmask_x64(k => row[k] != 0) }

// The offset after a row's last posting, or 0 if it has none.
inline fn end_of(r: Int, present: u64) -> Int {
  require 0 <= r < row_count

  (r * row_size + present.bit_width()) * Int(present != 0)
}

pub const max_listed = bitmap_size

// The postings of a block that has no bitmap. After the last, the strengths are 0.
pub data Listed { offsets: [u8], strengths: [u8; max_listed] }

pub inline fn unpack_list(label: Label, packed: [u8]) -> Listed {
  require 1 <= label.count <= max_listed, packed.size == room

  count = u8(label.count)
  var strengths = [u8(0); max_listed]
  for k in 0..max_listed { strengths[k] = packed[label.count + k] }
  for k in 0..max_listed {
    strengths[k] = if u8(k) < count { strengths[k] } else { 0 }
  }

  in_use = u32((1 << label.count) - 1)
  unordered = masks.bitmask_x32(k => packed[k] >= packed[k + 1]) & (in_use >> 1)
  missing = masks.bitmask_x32(k => strengths[k] == 0) & in_use
  too_strong = masks.bitmask_x32(k => strengths[k] > label.ceiling)
  if unordered | missing | too_strong != 0 or packed[count - 1] != label.last { fail Mislabeled {} }
  Listed { offsets: packed[..max_listed], strengths }
}

pub inline fn unpack_bitmap(label: Label, packed: [u8], edit cell: Cell) {
  require packed.size == room

  var count = 0, end = 0, wrong = u64(0)
  for r in 0..row_count {
    present = packed.load_le64(r * 8)
    var strengths = [u8(0); row_size]
    for k in 0..row_size { strengths[k] = packed[bitmap_size + count + k] }
    row = spread(present, strengths)
    wrong |= (nonzero(row) ^ present) | masks.bitmask_x64(k => row[k] > label.ceiling)
    for k in 0..row_size { cell[r * row_size + k] = row[k] }
    count += present.count_ones()
    end = max(end, end_of(r, present))
  }

  if wrong != 0 or count != label.count or end != label.last + Int(1) { fail Mislabeled {} }
}

// Deals `items` out to the lanes whose bits are set.
fn plain_spread(present: u64, items: Row) -> Row {
  var row = [u8(0); row_size]
  for k in 0..row_size {
    if (present >> k) & 1 == 1 { row[k] = items[(present & ((u64(1) << k) - 1)).count_ones()] }
  }

  row
}

inline fn spread(present: u64, items: Row) -> Row {
  tested claim same as plain_spread

  if has_avx512() { return simd512.expand_u8x64(items, present) }

  var bytes = [u8(0); row_size], flags = [u8(0); row_size]
  for k in 0..row_size { bytes[k] = u8.wrap(present >> (k / 8 * 8)) }
  for k in 0..row_size { flags[k] = min(bytes[k] & u8(1 << (k % 8)), 1) }

  eights = plus_slid(plus_slid(plus_slid(flags, 1), 2), 4)
  so_far = plus_slid(plus_slid(plus_slid(eights, 8), 16), 32)
  var row = [u8(0); row_size]
  for k in 0..row_size { row[k] = items[(so_far[k] -% 1) % row_size] }
  for k in 0..row_size {
    row[k] = if flags[k] != 0 { row[k] } else { 0 }
  }

  row
}

// Adds to each lane the one that's `distance` before it.
inline fn plus_slid(row: Row, distance: Int) -> Row {
  require 1 <= distance < row_size

  var sums = [u8(0); row_size]
  for k in 0..row_size {
    sums[k] = if k >= distance { row[(k - distance) & (row_size - 1)] } else { 0 }
  }

  for k in 0..row_size { sums[k] +%= row[k] }
  sums
}

// Returns how many postings come before the one at `offset`, or none if there's none there.
inline fn place_in_bitmap(packed: [u8], offset: u8) -> Int? {
  require packed.size == room

  up_to = packed.load_le64(offset / row_size * 8) <<% (row_size - 1 - offset % row_size)
  if up_to >> (row_size - 1) == 0 { return none }

  var place = (up_to <<% 1).count_ones()
  for r in 0..row_count - 1 {
    place += packed.load_le64(r * 8).count_ones() * Int(r < offset / row_size)
  }

  place
}

// Looks in a block that has been unpacked before. Returns 0 if it has no posting at `offset`.
pub inline fn strength_at(label: Label, packed: [u8], offset: u8) -> u8 {
  require packed.size == room

  place = if label.has_bitmap() {
    place_in_bitmap(packed, offset) else return 0
  } else {
    masks.bitmask_x32(k => packed[k] == offset).trailing_zeros()
  }

  if place < label.count { packed[label.strengths_start() + place] } else { 0 }
}

// Unpacks a block of either kind.
pub simd fn unpack(label: Label, packed: [u8]) -> Cell {
  require packed.size == room

  var cell = [u8(0); cell_size]
  if label.has_bitmap() {
    unpack_bitmap(label, packed, edit cell)
  } else if label.count > 0 {
    listed = unpack_list(label, packed)
    for i, offset in listed.offsets[..label.count] { cell[offset] = listed.strengths[i] }
  }

  cell
}
