// These tests use small indexes of format 2 that are put together by hand.

import system { FakeDisk }
import ./boldness { Boldness }
import ./layout { Ingredient, Refusal }
import ./posting_list { Writer }
import ./segment { Encoded }

with Fs, Disk, FileInfo, FileControl = FakeDisk.new()

// Every formula has rose, none has oud, and every fifth has sea-salt.
fn recipe(formula: Int) -> List<u8> {
  [u8(formula), 0, if formula % 5 == 0 { 100 } else { 0 }]
}

fn segment_of(tier: u8, formulas: [Formula]) -> Encoded {
  var writer = Writer.new(3)
  for ingredient in 0..3 {
    var cell = [u8(0); 256]
    for offset, formula in formulas { cell[offset] = recipe(formula)[ingredient] }
    writer.add(cell)
  }

  segment.assemble(tier, formulas, edit writer)
}

data Draft { contents: Contents, tiers: List<Boldness>, segments: List<Encoded> }

fn sample() -> Draft {
  formulas = List<Formula>.filled_by(42, i => u32(i + 1))
  ingredients: List<Ingredient> = [
    Ingredient { name: "rose", posting_count: 42, block_count: 2 },
    Ingredient { name: "oud", posting_count: 0, block_count: 0 },
    Ingredient { name: "sea-salt", posting_count: 8, block_count: 1 },
  ]

  Draft {
    contents: Contents { formula_count: 42, ingredients },
    tiers: [
      Boldness { total: 42, energy: 42 * 42 },
      Boldness { total: 140, energy: 40 * 40 + 100 * 100 },
    ],
    segments: [
      segment_of(0, formulas.filter(formula => formula % 5 != 0)),
      segment_of(1, formulas.filter(formula => formula % 5 == 0)),
    ],
  }
}

fn Draft.bytes(self) -> List<u8> {
  directory.encode_front(@contents, @tiers, @segments.map(part => part.summary), capacity: 3)
    + @segments.flat_map(part => part.bytes)
}

fn open_bytes(bytes: [u8]) -> Index {
  Fs.files["index"] = bytes
  open("index")
}

fn check_bytes(bytes: [u8]) { open_bytes(bytes).check() }

fn find_in(bytes: [u8], places: Places = 42) -> Found {
  index = open_bytes(bytes)
  index.find(wishes.parse("rose=2 oud sea-salt", index.ingredient_names()), places)
}

test "an index reads back" {
  index = open_bytes(sample().bytes())
  index.check()
  expect index.contents == sample().contents
  for formula in 1..=42 { expect index.strengths_in(u32(formula)) == recipe(formula) }
  expect find_in(sample().bytes(), 2) == Found {
    matches: [
      Match { formula: 40, score: 180, strengths: recipe(40) },
      Match { formula: 35, score: 170, strengths: recipe(35) },
    ],
    blocks: [2, 0, 1],
    unpacked: [1, 0, 1],
  }
}

test "an index that's cut short anywhere, or has bytes added, is refused" {
  bytes = sample().bytes()
  for size in 0..bytes.size { expect open_bytes(bytes[..size]) fails Refusal.truncated }
  expect open_bytes(bytes + [0]) fails Refusal.too_long
}

test "any one flipped bit is refused by a command that reads it, and changes no other's answer" {
  var bytes = sample().bytes()
  best = find_in(bytes, 2)
  for bit in 0..bytes.size * 8 {
    bytes[bit / 8] ^= u8(1) << (bit % 8)
    expect check_bytes(bytes) fails Refusal(_)
    expect find_in(bytes) fails Refusal(_)
    expect (find_in(bytes, 2) == best) catch Refusal(_) { true }
    expect (open_bytes(bytes).strengths_in(7) == recipe(7)) catch Refusal(_) { true }
    bytes[bit / 8] ^= u8(1) << (bit % 8)
  }
}

test "an impossible directory is refused even if its checksum is right" {
  var draft = sample()
  match each(0..9) {
    0 => draft.contents.formula_count += 1
    1 => draft.contents.ingredients[0].posting_count += 1
    2 => draft.contents.ingredients[1].name = "rose"
    3 => draft.segments[1].summary.tier = 2
    4 => draft.segments[1].summary.formula_count += 1
    5 => draft.segments[1].summary.first = 0
    6 => draft.segments[1].summary.first = 41
    7 => draft.segments[1].summary.last = 43
    else => draft.segments[1].summary.size = 8
  }

  expect open_bytes(draft.bytes()) fails Refusal.damaged_directory
}

test "check refuses a tier's ceiling that's too low, and a formula that's repeated or out of place" {
  var draft = sample()
  match each(0..5) {
    0 => draft.tiers[each(0, 1)].total -= 1
    1 => draft.tiers[each(0, 1)].energy -= 1
    2 => draft.segments[1] = segment_of(1, [5, 10, 15, 20, 25, 30, 35, 39])
    3 => draft.segments[1].summary.first += 1
    else => draft.segments[1].summary.last -= 1
  }

  expect check_bytes(draft.bytes()) fails Refusal.damaged_segment
}

test "check refuses a directory that miscounts postings or blocks" {
  var draft = sample()
  edit rose = draft.contents.ingredients[0]
  if each(false, true) { rose.posting_count -= 1 } else { rose.block_count += 1 }
  expect check_bytes(draft.bytes()) fails Refusal.damaged_directory
}

test "a block whose ceiling is too low is refused, though its checksums are right" {
  var draft = sample()
  number = each(0, 1)  // Rose has a bitmap in one segment, and a list of offsets in the other.
  edit wrong = draft.segments[number]
  table_size = wrong.summary.table_size(3)
  wrong.bytes[table_size] -= 1
  wrong.bytes.store_le32(4, layout.checksum_of(wrong.bytes[table_size..wrong.bytes.load_le32(0)]))
  wrong.summary.table_checksum = layout.checksum_of(wrong.bytes[..table_size])

  index = open_bytes(draft.bytes())
  expect find_in(draft.bytes()) fails Refusal.mislabeled_block
  expect index.check() fails Refusal.damaged_list("rose")
  expect index.strengths_in(u32(4 + number)) fails Refusal.damaged_list("rose")
}
