// The postings of one ingredient in one segment of the index. A formula is known here by its
// position in the segment, from 0. The list has a label for each cell, and a block for each cell
// that has any postings. Its bytes are:
//
//   1 byte a cell   the ceilings. 0 means that the cell has no block
//   1 byte a cell   the offset of each block's last formula
//   1 byte a cell   each block's number of postings, less one
//   the blocks      back to back

import ./blocks { Label, cell_size, room, row_size }

pub const max_cells = 128
pub const max_formulas = max_cells * cell_size

const label_size = 3

// The number of formulas in a segment.
pub type SegmentSize = Int where 1 <= it <= max_formulas

// The bytes aren't a posting list.
pub data Malformed {}

pub data Counts { postings: Size = 0, blocks: Size = 0 }

pub fn Counts.add(edit self, more: Counts) {
  @postings += more.postings
  @blocks += more.blocks
}

// A block's label, and where the block is in a writer.
data Written { start: u32, count: u16, last: u8, ceiling: u8 }

fn Written.label(self) -> Label { Label { count: @count, last: @last, ceiling: @ceiling } }

// Packs the lists of a segment side by side. Their blocks stay in the order they came in, so that
// there's only one place in memory to write to.
pub type Writer {
  pub readonly list_count: Size where it >= 1,
  written: List<Written> = [],

  // Only the first `packed_size` bytes are in use.
  packed: List<u8> = [],
  packed_size: Size = 0,
}

pub fn Writer.new(list_count: Size) -> Writer { Writer { list_count } }

// Sets memory aside for a full segment, so that nothing is moved as it fills.
pub fn Writer.reserve(edit self, posting_count: Size) {
  @written.reserve(@list_count * max_cells)
  @packed.reserve(2 * posting_count)
}

// Adds a cell to the next list in turn. It has a strength or 0 for each formula.
pub inline fn Writer.add(edit self, cell: [u8]) {
  start = @packed_size
  if @packed.size < start + room { @packed.grow_to(start + 8 * room, 0) }
  label = blocks.pack(cell, edit @packed[start..start + room])
  @written.push(Written {
    start: u32(start),
    count: u16(label.count),
    last: label.last,
    ceiling: label.ceiling,
  })

  @packed_size = start + label.packed_size()
}

// The size of all the lists together.
pub fn Writer.size(self) -> Int { @written.size * label_size + @packed_size }

// Adds one of the lists to `output`.
pub simd fn Writer.write_list(self, list: Size, edit output: List<u8>) -> Counts {
  require list < @list_count

  cell_count = @written.size / @list_count
  own = List.filled_by(cell_count, cell => @written[cell * @list_count + list])
  var counts = Counts {}, size = cell_count * label_size
  for block in own {
    @packed.prefetch(block.start + row_size)
    counts.add(Counts { postings: block.count, blocks: Int(block.count > 0) })
    size += block.label().packed_size()
  }

  // Blocks are copied by whole rows, which takes no branch on their exact sizes.
  start = output.size
  output.grow_by(size + row_size, 0)
  edit bytes = output[start..]
  var end = cell_count * label_size
  for cell, block in own {
    bytes[cell] = block.ceiling
    bytes[cell_count + cell] = block.last
    bytes[2 * cell_count + cell] = u8(max(block.count, 1) - 1)
    block_size = block.label().packed_size()
    for at in 0..=block_size by row_size {
      bytes[end + at..][..row_size].copy_from(@packed[block.start + at..][..row_size])
    }

    end += block_size
  }

  output.truncate(start + size)
  counts
}

pub fn Writer.clear(edit self) {
  @written.clear()
  @packed_size = 0
}

// A list whose labels have been checked, and whose blocks are still packed.
pub type PostingList {
  pub readonly ceiling: u8,

  // This runs on past the ceilings, so that a whole row can be loaded at any cell.
  pub readonly padded_ceilings: [u8],
  lasts: [u8],
  extra_counts: [u8],
  starts: [u16; max_cells],
  packed: [u8],
}
  claim @lasts.size == @extra_counts.size and @lasts.size <= min(max_cells, @padded_ceilings.size)
  claim every cell in 0..@lasts.size { @starts[cell] + room <= @packed.size }

  // The list's own ceiling is never too low either.
  claim every cell in 0..@lasts.size { @padded_ceilings[cell] <= @ceiling }

// `padded` has the list, and then `room` bytes of anything.
pub simd fn open(padded: [u8], formula_count: SegmentSize) -> PostingList fails Malformed {
  claim never panics

  cell_count = formula_count.ceil_div(cell_size)
  if padded.size < cell_count * label_size + room { fail Malformed {} }

  ceilings = padded[..cell_count]
  lasts = padded[cell_count..2 * cell_count]
  extra_counts = padded[2 * cell_count..3 * cell_count]
  packed = padded[3 * cell_count..]
  if (cell_count - 1) * cell_size + lasts[cell_count - 1] >= formula_count { fail Malformed {} }

  var sizes = [u16(0); max_cells], highest = u8(0), stray = u8(0)
  for cell, ceiling in ceilings {
    highest = max(highest, ceiling)
    stray |= if ceiling == 0 { lasts[cell] | extra_counts[cell] } else { 0 }
    count = u16(extra_counts[cell]) + u16(min(ceiling, 1))
    sizes[cell] = u16(Label { count, last: lasts[cell], ceiling }.packed_size())
  }

  var starts = [u16(0); max_cells], end = 0
  for cell in 0..cell_count {
    invariant every done in 0..cell { starts[done] <= end }

    starts[cell] = u16(end)
    end += sizes[cell]
  }

  if stray != 0 or end + room != packed.size { fail Malformed {} }
  PostingList { ceiling: highest, padded_ceilings: padded, lasts, extra_counts, starts, packed }
}

pub fn PostingList.cell_count(self) -> Size { @lasts.size }

pub inline fn PostingList.label(self, cell: Size) -> Label {
  require cell < @cell_count()

  ceiling = @padded_ceilings[cell]
  Label { count: @extra_counts[cell] + Int(ceiling > 0), last: @lasts[cell], ceiling }
}

pub fn PostingList.counts(self) -> Counts {
  block_count = @padded_ceilings[..@cell_count()].count(ceiling => ceiling > 0)
  Counts { postings: block_count + @extra_counts.sum(), blocks: block_count }
}

// The cell's block, and the rest of its room.
pub inline fn PostingList.block(self, cell: Size) -> [u8] {
  require cell < @cell_count()

  start = Int(@starts[cell])
  @packed[start..start + room]
}

pub fn PostingList.unpack(self, cell: Size) -> blocks.Cell {
  require cell < @cell_count()
  claim never panics
  claim if succeeds {
    every strength in result { strength <= @label(cell).ceiling }
  }

  blocks.unpack(@label(cell), @block(cell))
}

// Looks in a block that has been unpacked before. Returns 0 if the formula lacks the ingredient.
pub inline fn PostingList.strength_at(self, position: Size) -> u8 {
  require position < @cell_count() * cell_size

  cell = position / cell_size
  blocks.strength_at(@label(cell), @block(cell), u8(position % cell_size))
}
