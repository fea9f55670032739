// These tests use small indexes of format 2 that are put together by hand.

import random
import system { FakeDisk }
import ./boldness { Boldness }
import ./condition { Range }
import ./layout { Ingredient, Refusal }
import ./plan { Weight }
import ./posting_list { Writer }
import ./report
import ./samples {
  Column, Shape, add_conditions, lowest_ceiling, random_column, score_every_formula,
}
import ./segment { Encoded }
import ./wishes

with Fs, Disk, FileInfo, FileControl = FakeDisk.new()

// Every formula has rose, none has oud, and every fifth has sea-salt.
fn recipe(formula: Int) -> List<u8> {
  [u8(formula), 0, if formula % 5 == 0 { 100 } else { 0 }]
}

// Makes a segment with a list for each column.
fn segment_of(columns: [Column], tier: u8, formulas: [Formula]) -> Encoded {
  var writer = Writer.new(columns.size)
  for members in formulas.chunks(256) {
    for column in columns {
      var cell = [u8(0); 256]
      for offset, formula in members { cell[offset] = column.strengths[formula - 1] }
      writer.add(cell)
    }
  }

  segment.assemble(tier, formulas, edit writer)
}

fn sample_segment(tier: u8, formulas: [Formula]) -> Encoded {
  columns = List.filled_by(3, ingredient => Column {
    weight: 1,
    strengths: List.filled_by(42, i => recipe(i + 1)[ingredient]),
  })

  segment_of(columns, tier, formulas)
}

data Draft { contents: Contents, tiers: List<Boldness>, segments: List<Encoded> }

fn sample() -> Draft {
  formulas = List<Formula>.filled_by(42, i => u32(i + 1))
  ingredients: List<Ingredient> = [
    Ingredient { name: "rose", posting_count: 42, block_count: 2 },
    Ingredient { name: "oud", posting_count: 0, block_count: 0 },
    Ingredient { name: "sea-salt", posting_count: 8, block_count: 1 },
  ]

  Draft {
    contents: Contents { formula_count: 42, ingredients },
    tiers: [
      Boldness { total: 42, energy: 42 * 42 },
      Boldness { total: 140, energy: 40 * 40 + 100 * 100 },
    ],
    segments: [
      sample_segment(0, formulas.filter(formula => formula % 5 != 0)),
      sample_segment(1, formulas.filter(formula => formula % 5 == 0)),
    ],
  }
}

fn Draft.bytes(self) -> List<u8> {
  directory.encode_front(
    @contents,
    @tiers,
    @segments.map(part => part.summary),
    capacity: @segments.size + 1,
  ) + @segments.flat_map(part => part.bytes)
}

fn open_bytes(bytes: [u8]) -> Index {
  Fs.files["index"] = bytes
  open("index")
}

fn check_bytes(bytes: [u8]) { open_bytes(bytes).check() }

fn find_in(bytes: [u8], places: Places = 42) -> Found {
  index = open_bytes(bytes)
  index.find(wishes.parse("rose=2 oud sea-salt", index.ingredient_names()), places)
}

test "an index reads back" {
  index = open_bytes(sample().bytes())
  index.check()
  expect index.contents() == sample().contents
  for formula in 1..=42 { expect index.strengths_in(u32(formula)) == recipe(formula) }
  expect find_in(sample().bytes(), 2) == Found {
    matches: [
      Match { formula: 40, score: 180, strengths: recipe(40) },
      Match { formula: 35, score: 170, strengths: recipe(35) },
    ],
    blocks: [2, 0, 1],
    unpacked: [1, 0, 1],
  }
}

test "an index that's cut short anywhere, or has bytes added, is refused" {
  bytes = sample().bytes()
  for size in 0..bytes.size { expect open_bytes(bytes[..size]) fails Refusal.truncated }
  expect open_bytes(bytes + [0]) fails Refusal.too_long
}

test "any one flipped bit is refused by a command that reads it, and changes no other's answer" {
  var bytes = sample().bytes()
  best = find_in(bytes, 2)
  for bit in 0..bytes.size * 8 {
    bytes[bit / 8] ^= u8(1) << (bit % 8)
    expect check_bytes(bytes) fails Refusal(_)
    expect find_in(bytes) fails Refusal(_)
    expect (find_in(bytes, 2) == best) catch Refusal(_) { true }
    expect (open_bytes(bytes).strengths_in(7) == recipe(7)) catch Refusal(_) { true }
    bytes[bit / 8] ^= u8(1) << (bit % 8)
  }
}

// No formula has oud, so every place goes to one that scores 0.
fn find_with_conditions(bytes: [u8], places: Places) -> List<Match> {
  terms = [
    Term { ingredient: "oud", weight: 1 },
    Term { ingredient: "rose", weight: 0, range: Range { least: 4, most: 36 } },
    Term { ingredient: "sea-salt", weight: 0, range: Range { most: 100 } },
  ]

  open_bytes(bytes).find(terms, places).matches
}

test "no flipped bit gets a formula past a condition, or hides one that meets them all" {
  var bytes = sample().bytes()
  expect find_with_conditions(bytes, 42).map(found => Int(found.formula))
    == List.filled_by(33, i => 4 + i)
  first = find_with_conditions(bytes, 1)
  for bit in 0..bytes.size * 8 {
    bytes[bit / 8] ^= u8(1) << (bit % 8)
    expect find_with_conditions(bytes, 42) fails Refusal(_)
    expect (find_with_conditions(bytes, 1) == first) catch Refusal(_) { true }
    bytes[bit / 8] ^= u8(1) << (bit % 8)
  }
}

test "an impossible directory is refused even if its checksum is right" {
  var draft = sample()
  match each(0..9) {
    0 => draft.contents.formula_count += 1
    1 => draft.contents.ingredients[0].posting_count += 1
    2 => draft.contents.ingredients[1].name = "rose"
    3 => draft.segments[1].summary.tier = 2
    4 => draft.segments[1].summary.formula_count += 1
    5 => draft.segments[1].summary.first = 0
    6 => draft.segments[1].summary.first = 41
    7 => draft.segments[1].summary.last = 43
    else => draft.segments[1].summary.size = 8
  }

  expect open_bytes(draft.bytes()) fails Refusal.damaged_directory
}

test "check refuses a tier's ceiling that's too low, and a formula that's repeated or out of place" {
  var draft = sample()
  match each(0..5) {
    0 => draft.tiers[each(0, 1)].total -= 1
    1 => draft.tiers[each(0, 1)].energy -= 1
    2 => draft.segments[1] = sample_segment(1, [5, 10, 15, 20, 25, 30, 35, 39])
    3 => draft.segments[1].summary.first += 1
    else => draft.segments[1].summary.last -= 1
  }

  expect check_bytes(draft.bytes()) fails Refusal.damaged_segment
}

test "check refuses a directory that miscounts postings or blocks" {
  var draft = sample()
  edit rose = draft.contents.ingredients[0]
  if each(false, true) { rose.posting_count -= 1 } else { rose.block_count += 1 }
  expect check_bytes(draft.bytes()) fails Refusal.damaged_directory
}

// Gives a segment the checksums of whatever it now holds, where its table still makes sense.
fn reseal(edit encoded: Encoded, list_count: Size) {
  table_size = encoded.summary.table_size(list_count)
  var start = table_size
  for at in 0..table_size by 8 {
    end = Int(encoded.bytes.load_le32(at))
    if start <= end <= encoded.bytes.size {
      encoded.bytes.store_le32(at + 4, layout.checksum_of(encoded.bytes[start..end]))
    }

    start = end
  }

  encoded.summary.table_checksum = layout.checksum_of(encoded.bytes[..table_size])
}

test "a block whose ceiling is too low is refused, though its checksums are right" {
  var draft = sample()
  number = each(0, 1)  // Rose has a bitmap in one segment, and a list of offsets in the other.
  edit wrong = draft.segments[number]
  wrong.bytes[wrong.summary.table_size(3)] -= 1
  reseal(edit wrong, 3)

  index = open_bytes(draft.bytes())
  expect find_in(draft.bytes()) fails Refusal.mislabeled_block
  expect find_with_conditions(draft.bytes(), 42) fails Refusal.mislabeled_block
  expect index.check() fails Refusal.damaged_list("rose")
  expect index.strengths_in(u32(4 + number)) fails Refusal.damaged_list("rose")
}

const names: List<Text> = ["rose", "oud", "iris", "smoke"]

// Makes an index with an ingredient for each column. Each group of formulas is a segment, in a tier
// of its own whose ceiling is the lowest that it can have.
fn draft_of(columns: [Column], groups: [List<Formula>]) -> Draft {
  tiers = groups.map(formulas => lowest_ceiling(columns, formulas))
  segments = List.filled_by(groups.size, tier => segment_of(columns, u8(tier), groups[tier]))
  ingredients = List.filled_by(columns.size, i => Ingredient {
    name: names[i],
    posting_count: u32(segments.sum(part => part.counts[i].postings)),
    block_count: u32(segments.sum(part => part.counts[i].blocks)),
  })

  Draft {
    contents: Contents { formula_count: u32(columns[0].strengths.size), ingredients },
    tiers,
    segments,
  }
}

// `chosen` has the places of the columns that the search names, in any order.
fn expect_exact(index: Index, columns: [Column], chosen: [Int], places: Places) {
  terms = chosen.map(i => Term {
    ingredient: names[i],
    weight: columns[i].weight,
    range: columns[i].range,
  })

  expect index.find(terms, places).matches
    == score_every_formula(chosen.map(i => columns[i]), places)
}

type Shapes = List<Shape> where 1 <= it.size <= 4

// The proofs stop on either side of the code that hands each segment to the search.
test "a file's ranking is what scoring every formula gives, however they're dealt into segments" (
  shapes: Shapes,
  seed: u64,
) {
  var rng = random.new(seed)
  formula_count = 1 + rng.below(if rng.below(4) == 0 { 20 } else { 1500 })
  columns = shapes.map(shape => random_column(edit rng, shape, formula_count))

  // The first group gets about half of the formulas, and the last few have wide gaps.
  var groups = List.filled(1 + rng.below(10), List<Formula>())
  for formula in 1..=u32(formula_count) {
    groups[min(rng.below(1 << 10).trailing_zeros(), groups.size - 1)].push(formula)
  }

  rng.shuffle(edit groups)
  draft = draft_of(columns, groups.filter(group => not group.is_empty()))
  index = open_bytes(draft.bytes())
  index.check()
  expect index.contents() == draft.contents

  var chosen = List.filled_by(columns.size, i => i)
  rng.shuffle(edit chosen)
  for places in [1, 1 + rng.below(40), formula_count + 1] {
    expect_exact(index, columns, chosen[..1 + rng.below(chosen.size)], places)
  }

  var asked = copy columns
  add_conditions(edit rng, edit asked)
  for places in [1, 1 + rng.below(40), formula_count + 1] {
    expect_exact(index, asked, chosen, places)
  }

  formula = 1 + rng.below(formula_count)
  expect index.strengths_in(u32(formula)) == columns.map(column => column.strengths[formula - 1])
}

// Formula 2 is the bolder, so its segment goes first and sets the threshold.
test "a milder segment's first formula wins by a tie, and a later one by a single point" {
  weight: Weight = each(1, 7, plan.max_weight)
  columns = [
    Column { weight, strengths: [5, 10, 4, each(u8(5), 6)] },
    Column { weight, strengths: [5, 0, 5, 5] },
  ]

  index = open_bytes(draft_of(columns, [[1, 3], [2], [4]]).bytes())
  expect_exact(index, columns, [0, 1], each(1, 2, 3))
}

// Searches, and words the answer as the command does, since a wrong index could crash either.
fn find_and_report(index: Index, terms: [Term], places: Places) -> List<Match> {
  found = index.find(terms, places)
  _ = report.ranking(terms, found.matches)
  _ = report.skipping(terms, found.blocks, found.unpacked)
  found.matches
}

// The search and `show` have to agree on any index that `check` accepts. Returns whether it did.
fn expect_refused_or_consistent(bytes: [u8]) -> Bool {
  index = open_bytes(bytes) catch Refusal(_) { return false }
  terms = index.ingredient_names().map(ingredient => Term { ingredient, weight: 3 })
  var picky = copy terms
  picky[2] = Term { ..picky[2], weight: 0, range: Range { most: 0 } }
  _ = report.ingredients(index.contents())
  _ = report.recipe(index.ingredient_names(), index.strengths_in(40)) catch Refusal(_) {}
  index.check() catch Refusal(_) {
    _ = find_and_report(index, terms, 42) catch Refusal(_) {}
    _ = find_and_report(index, picky, 42) catch Refusal(_) {}
    return false
  }

  _ = report.checked(index.contents())
  recipes = List.filled_by(42, i => index.strengths_in(u32(i + 1)))
  columns = List.filled_by(3, i => Column { weight: 3, strengths: recipes.map(parts => parts[i]) })
  for places in [2, 42] {
    expect find_and_report(index, terms, places) == score_every_formula(columns, places)
  }

  var limited = copy columns
  limited[2] = Column { ..columns[2], weight: 0, range: picky[2].range }
  expect find_and_report(index, picky, 42) == score_every_formula(limited, 42)
  true
}

test "a wrong byte under a right checksum crashes nothing, and can't mislead once check accepts it" {
  good = sample()
  flipped = each(u8(0x01), 0x02, 0x20, 0x80, 0xff)
  var accepted = 0
  for number, encoded in good.segments {
    for at in 0..encoded.bytes.size {
      var draft = copy good
      draft.segments[number].bytes[at] ^= flipped
      reseal(edit draft.segments[number], 3)
      accepted += Int(expect_refused_or_consistent(draft.bytes()))
    }
  }

  bytes = good.bytes()
  end = layout.header_size + bytes.load_le32(12)
  for at in 0..end - layout.header_size {
    var front = copy bytes[layout.header_size..end]
    front[at] ^= flipped
    accepted += Int(expect_refused_or_consistent(concat([
      layout.encode_header(2, front),
      front,
      bytes[end..],
    ])))
  }

  expect accepted > 0
}
