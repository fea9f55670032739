// The postings of one ingredient in one segment of the index. A formula is known here by its
// position in the segment, from 0. The list has a label for each cell, and a block for each cell
// that has any postings. Its bytes are:
//
//   1 byte a cell   the ceilings. 0 means that the cell has no block
//   1 byte a cell   the offset of each block's last formula
//   1 byte a cell   each block's number of postings, less one
//   the blocks      back to back

import ./blocks { Label, cell_size, room }

pub const max_cells = 128
pub const max_formulas = max_cells * cell_size

const label_size = 3

// The number of formulas in a segment.
pub type SegmentSize = Int where 1 <= it <= max_formulas

// The bytes aren't a posting list.
pub data Malformed {}

pub data Counts { postings: Size = 0, blocks: Size = 0 }

pub fn Counts.add(edit self, more: Counts) {
  @postings += more.postings
  @blocks += more.blocks
}

pub type Writer {
  pub readonly counts: Counts = Counts {},
  cell_count: Size = 0,
  labels: [(u8, u8, u8); max_cells] = [(0, 0, 0); max_cells],

  // Only the first `packed_size` bytes are in use.
  packed: List<u8> = [],
  packed_size: Size = 0,
}

pub fn Writer.new() -> Writer { Writer {} }

// Adds the next cell, which has a strength or 0 for each formula.
pub inline fn Writer.add(edit self, cell: [u8]) {
  if @packed.size < @packed_size + room { @packed.grow_to(@packed_size * 17 / 16 + 2 * room, 0) }
  @packed.prefetch(@packed_size + 192)
  label = blocks.pack(cell, edit @packed[@packed_size..@packed_size + room])
  has_block = Int(label.count > 0)
  @labels[@cell_count] = (label.ceiling, label.last, u8(label.count - has_block))
  @cell_count += 1
  @packed_size += label.packed_size()
  @counts.add(Counts { postings: label.count, blocks: has_block })
}

pub fn Writer.size(self) -> Size { @cell_count * label_size + @packed_size }

// Moves the list to the end of `output`, and leaves the writer ready for another.
pub fn Writer.finish(edit self, edit output: List<u8>) {
  for label in @labels[..@cell_count] { output.push(label.0) }
  for label in @labels[..@cell_count] { output.push(label.1) }
  for label in @labels[..@cell_count] { output.push(label.2) }
  output.extend(@packed[..@packed_size])
  (@counts, @cell_count, @packed_size) = (Counts {}, 0, 0)
}

// A list whose labels have been checked, and whose blocks are still packed.
pub type PostingList {
  pub readonly ceiling: u8,

  // This runs on past the ceilings, so that a whole row can be loaded at any cell.
  pub readonly padded_ceilings: [u8],
  lasts: [u8],
  extra_counts: [u8],
  starts: [u16; max_cells],
  packed: [u8],
}

// `padded` has the list, and then `room` bytes of anything.
pub simd fn open(padded: [u8], formula_count: SegmentSize) -> PostingList fails Malformed {
  cell_count = formula_count.ceil_div(cell_size)
  if padded.size < cell_count * label_size + room { fail Malformed {} }

  ceilings = padded[..cell_count]
  lasts = padded[cell_count..2 * cell_count]
  extra_counts = padded[2 * cell_count..3 * cell_count]
  packed = padded[3 * cell_count..]
  if (cell_count - 1) * cell_size + lasts[cell_count - 1] >= formula_count { fail Malformed {} }

  var starts = [u16(0); max_cells], highest = u8(0), stray = u8(0)
  for cell, ceiling in ceilings {
    highest = max(highest, ceiling)
    stray |= if ceiling == 0 { lasts[cell] | extra_counts[cell] } else { 0 }
    count = u16(extra_counts[cell]) + u16(min(ceiling, 1))
    starts[cell] = u16(Label { count, last: lasts[cell], ceiling }.packed_size())
  }

  var end = 0
  for edit start in starts[..cell_count] { (start, end) = (u16(end), end + start) }
  if stray != 0 or end + room != packed.size { fail Malformed {} }
  PostingList { ceiling: highest, padded_ceilings: padded, lasts, extra_counts, starts, packed }
}

pub fn PostingList.cell_count(self) -> Size { @lasts.size }

pub inline fn PostingList.label(self, cell: Size) -> Label {
  require cell < @cell_count()

  ceiling = @padded_ceilings[cell]
  Label { count: @extra_counts[cell] + Int(ceiling > 0), last: @lasts[cell], ceiling }
}

pub fn PostingList.counts(self) -> Counts {
  block_count = @padded_ceilings[..@cell_count()].count(ceiling => ceiling > 0)
  Counts { postings: block_count + @extra_counts.sum(), blocks: block_count }
}

// The cell's block, and the rest of its room.
pub inline fn PostingList.block(self, cell: Size) -> [u8] {
  require cell < @cell_count()

  start = Int(@starts[cell])
  @packed[start..start + room]
}

pub fn PostingList.unpack(self, cell: Size) -> blocks.Cell {
  require cell < @cell_count()

  blocks.unpack(@label(cell), @block(cell))
}

// Looks in a block that has been unpacked before. Returns 0 if the formula lacks the ingredient.
pub inline fn PostingList.strength_at(self, position: Size) -> u8 {
  require position < @cell_count() * cell_size

  cell = position / cell_size
  blocks.strength_at(@label(cell), @block(cell), u8(position % cell_size))
}
