// The postings of one ingredient in one segment of the index. A formula is known here by its
// position in the segment, from 0. The list has a label for each cell, and a block for each cell
// that has any postings. Its bytes are:
//
//   1 byte a cell   the ceilings. 0 means that the cell has no block
//   1 byte a cell   the offset of each block's last formula
//   1 byte a cell   each block's number of postings, less one
//   the blocks      back to back

part proofs/posting_list

import ./blocks { Label, cell_size, room, row_size }

pub const max_cells = 128
pub const max_formulas = max_cells * cell_size

const label_size = 3

// The number of formulas in a segment.
pub type SegmentSize = Int where 1 <= it <= max_formulas

// The bytes aren't a posting list.
pub data Malformed {}

pub data Counts { postings: Size = 0, blocks: Size = 0 }

pub fn Counts.add(edit self, more: Counts) {
  @postings += more.postings
  @blocks += more.blocks
}

// Whether `bytes` are the list of these cells, each of which has a strength or 0 for each formula.
pub spec fn is_list_of(bytes: [u8], cells: [List<u8>]) -> Bool {
  count = cells.size
  if bytes.size < count * label_size { return false }

  labels = range_list(0, count).map(cell => label_in(bytes, count, cell))
  packed = bytes[count * label_size..]
  packed.size == start_of(labels, count) and every cell, label in labels {
    has_block(packed, start_of(labels, cell), label, cells[cell])
  }
}

spec fn label_in(bytes: [u8], cell_count: Int, cell: Int) -> Label {
  require 0 <= cell < cell_count, cell_count * label_size <= bytes.size

  ceiling = bytes[cell]
  Label {
    count: bytes[2 * cell_count + cell] + Int(ceiling > 0),
    last: bytes[cell_count + cell],
    ceiling,
  }
}

spec fn start_of(labels: [Label], cell: Int) -> Int {
  require 0 <= cell <= labels.size
  claim result >= 0

  if cell == 0 { 0 } else { start_of(labels, cell - 1) + labels[cell - 1].packed_size() }
}

spec fn has_block(packed: [u8], start: Int, label: Label, cell: [u8]) -> Bool {
  0 <= start <= packed.size - label.packed_size()
    and is_block(packed[start..start + label.packed_size()], label, cell)
}

spec fn is_block(bytes: [u8], label: Label, cell: [u8]) -> Bool {
  opaque

  (label.count == 0) == (label.ceiling == 0)
    and (label.count > 0 or label.last == 0)
    and bytes.size <= room
    and blocks.holds(label, bytes + repeated_byte(0, room - bytes.size), cell)
}

// A block's label, and where the block is in a writer.
data Written { start: u32, count: u16 where it <= cell_size, last: u8, ceiling: u8 }

fn Written.label(self) -> Label { Label { count: @count, last: @last, ceiling: @ceiling } }

// Packs the lists of a segment side by side. Their blocks stay in the order they came in, so that
// there's only one place in memory to write to.
pub type Writer {
  pub readonly list_count: Size where it >= 1,
  written: List<Written> = [],

  // Only the first `packed_size` bytes are in use.
  packed: List<u8> = [],
  packed_size: Size = 0,

  // The cells that have been added.
  pub readonly cells: ProofOnly<List<List<u8>>> = proof_only([]),
}
  claim @cells.size == @written.size and @packed_size <= @packed.size
  claim every i, block in @written {
    has_block(@packed[..@packed_size], block.start, block.label(), @cells[i])
  }

// The cells that have been added to one of the lists.
pub spec fn Writer.cells_of(self, list: Int) -> [List<u8>] {
  require 0 <= list < @list_count

  range_list(0, @cells.size / @list_count).map(cell => @cells[cell * @list_count + list])
}

pub fn Writer.new(list_count: Size) -> Writer {
  claim result.list_count == list_count and result.cells.size == 0

  Writer { list_count }
}

// Sets memory aside for a full segment, so that nothing is moved as it fills.
pub fn Writer.reserve(edit self, posting_count: Size) {
  @written.reserve(@list_count * max_cells)
  @packed.reserve(2 * posting_count)
}

// Adds a cell to the next list in turn. It has a strength or 0 for each formula.
pub inline fn Writer.add(edit self, cell: [u8]) {
  claim @cells == old @cells + [cell] and @list_count == old @list_count

  start = @packed_size
  if @packed.size < start + room { @packed.grow_to(start + 8 * room, 0) }
  label = blocks.pack(cell, edit @packed[start..start + room])
  @written.push(Written {
    start: u32(start),
    count: u16(label.count),
    last: label.last,
    ceiling: label.ceiling,
  })

  @packed_size = start + label.packed_size()
  @cells = proof_only(@cells + [cell])
  proof cut_to_size(@packed[start..start + room], label, cell)
}

// The size of all the lists together.
pub fn Writer.size(self) -> Int { @written.size * label_size + @packed_size }

// Adds one of the lists to `output`.
pub simd fn Writer.write_list(self, list: Size, edit output: List<u8>) -> Counts {
  require list < @list_count
  claim (old output).is_prefix_of(output) and is_list_of(output[old output.size..], @cells_of(list))

  cell_count = @written.size / @list_count
  own = List.filled_by(cell_count, cell => @written[cell * @list_count + list])
  spec labels = own.map(block => block.label())
  spec cells = @cells_of(list)
  prove every cell, block in own {
    has_block(@packed[..@packed_size], block.start, labels[cell], cells[cell])
  }

  var counts = Counts {}, size = cell_count * label_size
  for cell, block in own {
    invariant size == cell_count * label_size + start_of(labels, cell)

    @packed.prefetch(block.start + row_size)
    counts.add(Counts { postings: block.count, blocks: Int(block.count > 0) })
    size += block.label().packed_size()
  }

  // Blocks are copied by whole rows, which takes no branch on their exact sizes.
  start = output.size
  output.grow_by(size + row_size, 0)
  edit bytes = output[start..]
  var end = cell_count * label_size
  for cell, block in own {
    invariant end == cell_count * label_size + start_of(labels, cell)
    invariant every done in 0..cell { label_in(bytes, cell_count, done) == labels[done] }
    invariant every done in 0..cell {
      has_block(
        bytes[cell_count * label_size..end],
        start_of(labels, done),
        labels[done],
        cells[done],
      )
    }

    bytes[cell] = block.ceiling
    bytes[cell_count + cell] = block.last
    bytes[2 * cell_count + cell] = u8(max(block.count, 1) - 1)
    block_size = block.label().packed_size()
    copy_rows(@packed[block.start..], block_size, edit bytes[end..])
    end += block_size
  }

  spec whole = bytes
  output.truncate(start + size)
  prove output[start..] == whole[..size]
  prove range_list(0, cell_count).map(cell => label_in(output[start..], cell_count, cell)) == labels
  prove output[start..][cell_count * label_size..] == whole[cell_count * label_size..size]
  counts
}

// Copies `size` bytes, and up to a row of those after them.
inline fn copy_rows(from: [u8], size: Size, edit to: [u8]) {
  claim size <= min(from.size, to.size) and every i in 0..size { to[i] == from[i] }

  for row in 0..size / row_size + 1 {
    to[row * row_size..][..row_size].copy_from(from[row * row_size..][..row_size])
  }
}

pub fn Writer.clear(edit self) {
  claim @cells.size == 0 and @list_count == old @list_count

  @cells = proof_only([])
  @written.clear()
  @packed_size = 0
}

// A list whose labels have been checked, and whose blocks are still packed.
pub type PostingList {
  pub readonly ceiling: u8,

  // This runs on past the ceilings, so that a whole row can be loaded at any cell.
  pub readonly padded_ceilings: [u8],
  lasts: [u8],
  extra_counts: [u8],
  starts: [u16; max_cells],
  packed: [u8],
}
  claim @lasts.size == @extra_counts.size and @lasts.size <= min(max_cells, @padded_ceilings.size)
  claim every cell in 0..@lasts.size { @starts[cell] + room <= @packed.size }

  // The list's own ceiling is never too low either.
  claim every cell in 0..@lasts.size { @padded_ceilings[cell] <= @ceiling }

// A formula's strength, or 0 if it lacks the ingredient.
pub spec fn PostingList.strength(self, position: Int) -> u8 {
  if not (0 <= position < @cell_count() * cell_size) { return 0 }

  cell = position / cell_size
  blocks.stored(@label(cell), @block(cell), position % cell_size)
}

// Whether every block keeps the promises of its label.
pub spec fn PostingList.is_sound(self) -> Bool {
  every cell in 0..@cell_count() { blocks.is_sound(@label(cell), @block(cell)) }
}

// A search can trust the labels of a sound list.
pub proof fn labels_are_true(list: PostingList) {
  require list.is_sound()
  claim every position in 0..list.cell_count() * cell_size {
    label = list.label(position / cell_size)
    list.strength(position) <= label.ceiling <= list.ceiling
      and if label.count == 0 or position % cell_size > label.last { list.strength(position) == 0 }
  } by {
    blocks.label_is_true(list.label(position / cell_size), list.block(position / cell_size))
  }
}

// Each list's strength for one formula.
pub spec fn strengths_at(lists: [PostingList], position: Int) -> [u8] {
  lists.map(list => list.strength(position))
}

// Whether these are the cells of a segment with that many formulas.
pub spec fn are_cells(cells: [List<u8>], formula_count: Int) -> Bool {
  cells.size == (formula_count + cell_size - 1) / cell_size and every cell, strengths in cells {
    strengths.size == cell_size and every offset, strength in strengths {
      strength == 0 or cell * cell_size + offset < formula_count
    }
  }
}

// `padded` has the list, and then `room` bytes of anything.
pub simd fn open(padded: [u8], formula_count: SegmentSize) -> PostingList fails Malformed {
  claim never panics
  claim if succeeds { result.cell_count() == formula_count.ceil_div(cell_size) }

  // What a writer wrote is accepted, and each block has its cell's postings under a true label.
  claim every cells: List<List<u8>> {
    if padded.size >= room
        and is_list_of(padded[..padded.size - room], cells)
        and are_cells(cells, formula_count) {
      succeeds and every cell in 0..cells.size {
        blocks.holds(result.label(cell), result.block(cell), cells[cell])
      }
    }
  }

  cell_count = formula_count.ceil_div(cell_size)
  if padded.size < cell_count * label_size + room { fail Malformed {} }

  ceilings = padded[..cell_count]
  lasts = padded[cell_count..2 * cell_count]
  extra_counts = padded[2 * cell_count..3 * cell_count]
  packed = padded[3 * cell_count..]
  spec labels = range_list(0, cell_count).map(cell => label_in(padded, cell_count, cell))
  prove every cells: List<List<u8>> {
    if is_list_of(padded[..padded.size - room], cells) and are_cells(cells, formula_count) {
      opens_as(padded, labels, cells, formula_count)
    }
  } by {
    written_list_opens(padded, labels, cells, formula_count)
  }

  if (cell_count - 1) * cell_size + lasts[cell_count - 1] >= formula_count { fail Malformed {} }

  var sizes = [u16(0); max_cells], highest = u8(0), stray = u8(0)
  for cell, ceiling in ceilings {
    invariant every done in 0..cell { sizes[done] == labels[done].packed_size() }
    invariant if every label in labels {
      label.ceiling > 0 or (label.last == 0 and label.count == 0)
    } {
      stray == 0
    }

    highest = max(highest, ceiling)
    stray |= if ceiling == 0 { lasts[cell] | extra_counts[cell] } else { 0 }
    count = u16(extra_counts[cell]) + u16(min(ceiling, 1))
    sizes[cell] = u16(Label { count, last: lasts[cell], ceiling }.packed_size())
  }

  var starts = [u16(0); max_cells], end = 0
  for cell in 0..cell_count {
    invariant end == start_of(labels, cell)
      and every done in 0..cell { starts[done] == start_of(labels, done) }

    starts[cell] = u16(end)
    end += sizes[cell]
  }

  if stray != 0 or end + room != packed.size { fail Malformed {} }
  PostingList { ceiling: highest, padded_ceilings: padded, lasts, extra_counts, starts, packed }
}

pub fn PostingList.cell_count(self) -> Size { @lasts.size }

pub inline fn PostingList.label(self, cell: Size) -> Label {
  require cell < @cell_count()

  ceiling = @padded_ceilings[cell]
  Label { count: @extra_counts[cell] + Int(ceiling > 0), last: @lasts[cell], ceiling }
}

pub fn PostingList.counts(self) -> Counts {
  block_count = @padded_ceilings[..@cell_count()].count(ceiling => ceiling > 0)
  Counts { postings: block_count + @extra_counts.sum(), blocks: block_count }
}

// The cell's block, and the rest of its room.
pub inline fn PostingList.block(self, cell: Size) -> [u8] {
  require cell < @cell_count()

  start = Int(@starts[cell])
  @packed[start..start + room]
}

pub fn PostingList.unpack(self, cell: Size) -> blocks.Cell {
  require cell < @cell_count()
  claim never panics
  claim if succeeds {
    every strength in result { strength <= @label(cell).ceiling }
  }

  claim succeeds == blocks.is_sound(@label(cell), @block(cell))
  claim if succeeds {
    every offset, strength in result { strength == @strength(cell * cell_size + offset) }
  }

  blocks.unpack(@label(cell), @block(cell))
}

// Looks in a block that has been unpacked before. Returns 0 if the formula lacks the ingredient.
pub inline fn PostingList.strength_at(self, position: Size) -> u8 {
  require position < @cell_count() * cell_size
  claim result == @strength(position)

  cell = position / cell_size
  blocks.strength_at(@label(cell), @block(cell), u8(position % cell_size))
}
