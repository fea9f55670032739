import random
import ./formula { max_formula }
import ./v1/blocks { Posting, block_size }
import ./cursor { max_weight }

// One wish, with its ingredient's strength in each formula. 0 means that it's absent.
data Column { weight: Weight, strengths: List<u8> }

fn Column.encoded(self) -> posting_list.Encoded {
  var writer = posting_list.Writer.new()
  for i, strength in @strengths {
    if strength > 0 { writer.add([Posting { formula: u32(i + 1), strength }]) }
  }

  writer.finish()
}

fn Column.term(self) -> Term {
  Term { weight: @weight, list: posting_list.open(@encoded(), u32(@strengths.size)) }
}

fn search_columns(columns: [Column], places: Places) -> Outcome {
  search(columns.map(column => column.term()), u32(columns[0].strengths.size), places)
}

// The spec's words: score every formula, and let the earlier one win a tie. The sort is stable.
fn score_every_formula(columns: [Column], places: Places) -> List<Match> {
  var all = List.filled_by(columns[0].strengths.size, i => Match {
    formula: u32(i + 1),
    score: columns.sum(column => column.weight * column.strengths[i]),
    strengths: columns.map(column => column.strengths[i]),
  })

  all.sort_by_int(found => -found.score)
  all.truncate(places)
  all
}

fn expect_exact(columns: [Column], places: Places) {
  expect search_columns(columns, places).matches == score_every_formula(columns, places)
}

// How a list's strengths are spread. With `tied` most scores are equal, with `spiky` most blocks
// can be skipped, and with `rising` the leaders keep changing.
type Spread = tied | even | spiky | rising | falling

table Density | one_in: Int {
  full        | 1
  common      | 3
  scarce      | 40
  rare        | 1500
}

type Shape = (Spread, Density, Weight)
type Shapes = List<Shape> where 1 <= it.size <= 6

fn random_column(edit rng: random.Rng, shape: Shape, formula_count: Size) -> Column {
  (spread, density, weight) = shape
  var strengths = List<u8>()
  for i in 0..formula_count {
    strength = match spread {
      :tied => 1 + rng.below(2)
      :even => 1 + rng.below(255)
      :spiky => 1 + rng.below(if rng.below(150) == 0 { 255 } else { 3 })
      :rising => 1 + i * 255 / formula_count
      :falling => 255 - i * 255 / formula_count
    }

    strengths.push(if rng.below(density.one_in) == 0 { u8(strength) } else { 0 })
  }

  Column { weight, strengths }
}

test "the ranking is what scoring every formula gives" (shapes: Shapes, seed: u64) {
  var rng = random.new(seed)
  formula_count = rng.below(if rng.below(4) == 0 { 100 } else { 7000 })
  columns = shapes.map(shape => random_column(edit rng, shape, formula_count))
  expect_exact(columns, 1 + rng.below(if rng.below(4) == 0 { 300 } else { 20 }))
}

// Generated weights are seldom close, and then one list settles nearly everything.
test "the ranking is exact when the weights are alike" (seed: u64) {
  var rng = random.new(seed), columns = List<Column>()
  for _ in 0..2 + rng.below(4) {
    spread = Spread.all[rng.below(3)]
    shape: Shape = (spread, Density.all[rng.below(3)], 1 + rng.below(3))
    columns.push(random_column(edit rng, shape, 5000))
  }

  expect_exact(columns, 1 + rng.below(10))
}

fn level(weight: Weight, strength: u8, formula_count: Size) -> Column {
  Column { weight, strengths: List.filled(formula_count, strength) }
}

test "a formula that wins by one point is found at the edges of blocks" {
  var columns = [level(1, 5, 5000), level(1, 7, 5000)]
  formula = each(2, 32, 33, 63, 64, 65, 66, 67, 2047, 2048, 2049, 2050, 4096, 4097, 5000)
  columns[each(0, 1)].strengths[formula - 1] += 1
  expect search_columns(columns, 1).matches.map(found => Int(found.formula)) == [formula]
}

test "a jump over a weak block stops where another list joins in" {
  var weak = level(1, 0, 6000), strong = level(1, 0, 6000)
  for i in 0..block_size { weak.strengths[i * 100] = 5 }
  weak.strengths[5999] = 50  // The list could win, though its first block can't.
  strong.strengths[0] = 5
  strong.strengths[each(150, 1000, 1050)] = 200
  expect_exact([weak, strong], 1)
}

test "when every formula ties, the earliest win and later blocks stay packed" {
  outcome = search_columns([level(2, 9, 200 * block_size), level(3, 4, 200 * block_size)], 3)
  expect outcome.matches.map(found => (Int(found.formula), found.score))
    == [(1, 30), (2, 30), (3, 30)]
  expect outcome.unpacked == [1, 1]
}

test "formulas with none of the wishes fill the places that are left" {
  expect_exact([Column { weight: 2, strengths: [0, 0, 4, 0, 0] }, level(1, 0, 5)], each(1, 3, 9))
  expect_exact([level(1, 0, each(0, 4))], 2)
}

test "the largest weights don't overflow" {
  expect max_terms * max_weight * 255 <= Int.max_value()
  expect_exact(List.filled(160, level(max_weight, 255, 3)), 2)
}

test "the highest formula number can win" {
  var writer = posting_list.Writer.new()
  writer.add([Posting { formula: 1, strength: 1 }, Posting { formula: max_formula, strength: 2 }])
  term = Term { weight: 1, list: posting_list.open(writer.finish(), max_formula) }
  expect search([term], max_formula, 2).matches.map(found => Int(found.formula)) == [max_formula, 1]
}

// A block with a wrong gap can't be unpacked, so the search fails exactly if it tries.
test "the count of unpacked blocks is the number whose damage the search would meet" {
  formula_count = 9000
  var rng = random.new(each(1, 2))
  columns = [3, 2].map(weight => random_column(edit rng, (:spiky, :common, weight), formula_count))
  terms = columns.map(column => column.term())
  outcome = search(terms, u32(formula_count), 2)
  for i, column in columns {
    var needed = 0
    encoded = column.encoded()
    for block in terms[i].list.blocks {
      var damaged = copy encoded, damaged_terms = copy terms
      gap_bit = u64(block.label.ceiling - 1).bit_width()
      damaged.bytes[block.offset + gap_bit / 8] ^= u8(1) << (gap_bit % 8)
      damaged_terms[i].list = posting_list.open(damaged, u32(formula_count))
      _ = search(damaged_terms, u32(formula_count), 2) catch _ { needed += 1 }
    }

    expect 0 < needed < terms[i].list.blocks.size
    expect outcome.unpacked[i] == needed
  }
}
