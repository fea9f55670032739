// A segment is an inverted index of up to 32,768 formulas from one tier, in order. It has a part
// for each ingredient's posting list, and then one for each cell's roster. Its bytes are:
//
//   8 bytes a part   the table: where the part ends in the segment, and its checksum
//   the parts        back to back
//
// The table's own checksum is in the index's directory.

part proofs/segment

import cpu/simd512
import ./batch { Recipe, slot_count }
import ./blocks { cell_size }
import ./catalog { ingredient_count }
import ./formula { Formula }
import ./layout { checksum_of }
import ./posting_list { Counts, SegmentSize, Writer }
import ./roster

const entry_size = 8

// What the directory says of a segment. `first` and `last` are formulas.
pub data Summary {
  tier: u8,
  formula_count: SegmentSize,
  first: Formula,
  last: Formula,
  size: u32,
  table_checksum: u32,
}

pub fn Summary.cell_count(self) -> Size { @formula_count.ceil_div(cell_size) }

pub fn Summary.spans(self, formula: Formula) -> Bool { @first <= formula <= @last }

pub fn Summary.formulas_in(self, cell: Size) -> Size {
  require cell < @cell_count()

  min(cell_size, @formula_count - cell * cell_size)
}

pub fn Summary.table_size(self, list_count: Size) -> Int {
  (list_count + @cell_count()) * entry_size
}

// Where one of a segment's `count` parts starts, as its table says. The last ends at `count`.
pub spec fn part_start(bytes: [u8], count: Int, part: Int) -> Int {
  if 1 <= part <= bytes.size / entry_size {
    bytes.load_le32((part - 1) * entry_size)
  } else {
    count * entry_size
  }
}

pub spec fn part_of(bytes: [u8], count: Int, part: Int) -> [u8] {
  start = part_start(bytes, count, part)
  end = part_start(bytes, count, part + 1)
  if 0 <= start <= end <= bytes.size { bytes[start..end] } else { [] }
}

pub spec fn formulas_of(formulas: [Formula], cell: Int) -> [Formula] {
  start = cell * cell_size
  if 0 <= start <= formulas.size {
    formulas[start..min(start + cell_size, formulas.size)]
  } else {
    []
  }
}

// Whether `bytes` are the segment of these formulas. `lists` has each ingredient's cells.
pub spec fn is_segment_of(bytes: [u8], formulas: [Formula], lists: [List<List<u8>>]) -> Bool {
  cell_count = (formulas.size + cell_size - 1) / cell_size
  count = lists.size + cell_count
  bytes.size >= count * entry_size
    and (every part, cells in lists { posting_list.is_list_of(part_of(bytes, count, part), cells) })
    and every cell in 0..cell_count {
      roster.is_roster_of(part_of(bytes, count, lists.size + cell), formulas_of(formulas, cell))
    }
}

// `counts` has one for each ingredient.
pub data Encoded { summary: Summary, counts: List<Counts>, bytes: List<u8> }

// A cell's strengths for each byte that an ingredient can be. The rows are longer than a cell so
// that they don't compete for the same few places in the processor's cache.
type Grid = [[u8; cell_size + 64]; 256]

// Packs one tier's formulas as they come, and keeps its memory from one segment to the next.
pub type Encoder {
  tier: u8,
  grid: Box<Grid>,
  writer: Writer,
  pub readonly formulas: List<Formula> = [],
}

pub fn Encoder.new(tier: u8) -> Encoder {
  var writer = Writer.new(ingredient_count)
  writer.reserve(posting_list.max_formulas * slot_count)
  Encoder { tier, grid: Box.of([[u8(0); cell_size + 64]; 256]), writer }
}

pub fn Encoder.add(edit self, recipes: [Recipe]) {
  require @formulas.size + recipes.size <= posting_list.max_formulas

  var rest = recipes, offset = @formulas.size % cell_size
  while not rest.is_empty() {
    fitting = rest.first_items(cell_size - offset)
    scatter(fitting, offset, edit @grid.value)
    for recipe in fitting { @formulas.push(recipe.formula) }
    rest = rest[fitting.size..]
    offset = (offset + fitting.size) % cell_size
    if offset == 0 { end_cell(edit @grid.value, edit @writer) }
  }
}

// Makes a segment of the formulas that have been added since the last one.
pub fn Encoder.finish(edit self) -> Encoded {
  require not @formulas.is_empty()

  if @formulas.size % cell_size > 0 { end_cell(edit @grid.value, edit @writer) }
  encoded = assemble(@tier, @formulas, edit @writer)
  @formulas.clear()
  encoded
}

fn scatter(recipes: [Recipe], first_offset: Size, edit grid: Grid) {
  require first_offset + recipes.size <= cell_size

  for i, recipe in recipes {
    for slot in 0..slot_count {
      grid[recipe.ingredients[slot]][first_offset + i] = recipe.strengths[slot]
    }
  }
}

simd fn end_cell(edit grid: Grid, edit writer: Writer) {
  simd512.enable()
  for ingredient in 0..ingredient_count {
    writer.add(grid[ingredient][..cell_size])
    for offset in 0..cell_size { grid[ingredient][offset] = 0 }
  }
}

// Makes a segment from the writer's lists, and empties it.
pub fn assemble(tier: u8, formulas: [Formula], edit writer: Writer) -> Encoded {
  spec lists = range_list(0, (old writer).list_count).map(list => (old writer).cells_of(list))
  claim is_segment_of(result.bytes, formulas, lists)
  claim result.summary.tier == tier and result.summary.formula_count == formulas.size
  claim result.summary.first == formulas[0] and result.summary.size == result.bytes.size

  part_count = writer.list_count + formulas.size.ceil_div(cell_size)
  table_size = part_count * entry_size
  var bytes = List.filled(table_size, u8(0)), counts = List<Counts>()
  bytes.reserve(writer.size() + 3 * formulas.size)
  for part in 0..part_count {
    spec before = bytes
    start = bytes.size
    if part < writer.list_count {
      counts.push(writer.write_list(part, edit bytes))
    } else {
      first = (part - writer.list_count) * cell_size
      roster.encode(formulas[first..min(first + cell_size, formulas.size)], edit bytes)
    }

    spec grown = bytes
    bytes.store_le32(part * entry_size, u32(bytes.size))
    bytes.store_le32(part * entry_size + 4, checksum_of(bytes[start..]))
    proof part_is_added(before, grown, bytes, part_count, part, formulas, lists)
  }

  writer.clear()
  summary = Summary {
    tier,
    formula_count: formulas.size,
    first: formulas[0],
    last: formulas[formulas.size - 1],
    size: u32(bytes.size),
    table_checksum: checksum_of(bytes[..table_size]),
  }

  Encoded { summary, counts, bytes }
}

// Where a part is in its segment.
pub data Part { start: u32, size: u32, checksum: u32 }

pub fn Part.end(self) -> Size { Int(@start) + @size }

pub fn Part.matches(self, bytes: [u8]) -> Bool { checksum_of(bytes) == @checksum }

// Returns none if the table is damaged, or its parts don't exactly fill the segment.
pub fn decode_table(summary: Summary, bytes: [u8]) -> List<Part>? {
  claim never panics
  claim if result is some(parts) {
    parts.size == bytes.size / entry_size and every i, part in parts {
      part.start == (if i == 0 { bytes.size } else { part_start(bytes, parts.size, i) })
        and part.end() == part_start(bytes, parts.size, i + 1)
        and part.end() <= summary.size
    }
  }

  if checksum_of(bytes) != summary.table_checksum { return none }

  var parts = List<Part>(), start = try u32.of(bytes.size)
  parts.reserve(bytes.size / entry_size)
  for part in 0..bytes.size / entry_size {
    invariant parts.size == part
      and start == if part == 0 { bytes.size } else { part_start(bytes, 0, part) }
    invariant every i, done in parts {
      done.start == (if i == 0 { bytes.size } else { part_start(bytes, 0, i) })
        and done.end() == part_start(bytes, 0, i + 1)
        and done.end() <= start
    }

    end = bytes.load_le32(part * entry_size)
    if end < start { return none }
    parts.push(Part { start, size: end - start, checksum: bytes.load_le32(part * entry_size + 4) })
    start = end
  }

  if start != summary.size { return none }
  parts
}
