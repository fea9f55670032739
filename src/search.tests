import random
import ./blocks { cell_size }
import ./condition { Range }
import ./formula { max_formula }
import ./plan { WeightOrZero, max_weight }
import ./posting_list
import ./samples {
  Column, Density, Shape, Spread, add_conditions, encode_list, lowest_ceiling, plan_for,
  random_column, score_every_formula,
}

// A segment's formulas, and its bytes for each term.
data Shelf { ceiling: Boldness, formulas: List<Formula>, lists: List<List<u8>> }

fn shelf_of(columns: [Column], formulas: [Formula]) -> Shelf {
  lists = columns.map(column => encode_list(formulas.map(formula => column.strengths[formula - 1])))
  Shelf { ceiling: lowest_ceiling(columns, formulas), formulas, lists }
}

// `tier_width` is the range of totals that share a tier.
data Shelving { tier_width: Int = 1 << 16, segment_size: Int = posting_list.max_formulas }

fn shelve(columns: [Column], shelving: Shelving = Shelving {}) -> List<Shelf> {
  formulas = List<Formula>.filled_by(columns[0].strengths.size, i => u32(i + 1))
  var shelves = List<Shelf>()
  for _, tier in formulas.group_by(
    formula => lowest_ceiling(columns, [formula]).total / shelving.tier_width
  ) {
    for run in tier.chunks(shelving.segment_size) { shelves.push(shelf_of(columns, run)) }
  }

  shelves
}

fn search_shelves(request: Request, shelves: [Shelf]) -> Outcome {
  prospects = shelves.map(shelf => Prospect {
    ceiling: shelf.ceiling,
    first: shelf.formulas[0],
    blocks: shelf.lists.size,
  })

  run(request, prospects, (number, goal) => {
    shelf = shelves[number]
    lists = shelf.lists.map(bytes => posting_list.open(bytes, shelf.formulas.size))
    var outcome = wand.search(request.plan, lists, shelf.formulas.size, shelf.ceiling, goal)
    for edit found in outcome.matches { found.formula = shelf.formulas[found.formula] }
    outcome
  })
}

fn request_for(columns: [Column], places: Places) -> Request {
  Request { plan: plan_for(columns), formula_count: u32(columns[0].strengths.size), places }
}

fn search_columns(columns: [Column], places: Places) -> Outcome {
  search_shelves(request_for(columns, places), shelve(columns))
}

// Tries one segment, and then many in tiers, which are searched both alone and in waves.
fn expect_exact(columns: [Column], places: Places) {
  expected = score_every_formula(columns, places)
  expect search_columns(columns, places).matches == expected

  request = Request {
    ..request_for(columns, places),
    pace: Pace { trial: 4, worth_sharing: 4, wave_size: 3 },
  }

  shelves = shelve(columns, Shelving { tier_width: 25, segment_size: 600 })
  expect search_shelves(request, shelves).matches == expected
}

type Shapes = List<Shape> where 1 <= it.size <= 6

test "the ranking is what scoring every formula gives" (shapes: Shapes, seed: u64) {
  var rng = random.new(seed)
  formula_count = rng.below(if rng.below(4) == 0 { 100 } else { 7000 })
  columns = shapes.map(shape => random_column(edit rng, shape, formula_count))
  expect_exact(columns, 1 + rng.below(if rng.below(4) == 0 { 300 } else { 20 }))
}

test "with conditions, it's what striking out those that break one gives" (
  shapes: Shapes,
  seed: u64,
) {
  var rng = random.new(seed)
  formula_count = rng.below(if rng.below(4) == 0 { 100 } else { 7000 })
  var columns = shapes.map(shape => random_column(edit rng, shape, formula_count))
  add_conditions(edit rng, edit columns)
  expect_exact(columns, 1 + rng.below([20, 20, 300, 8000][rng.below(4)]))
}

// Generated weights are seldom close, and then one list settles nearly everything.
test "the ranking is exact when the weights are alike" (seed: u64) {
  var rng = random.new(seed), columns = List<Column>()
  for _ in 0..2 + rng.below(4) {
    spread = Spread.all[rng.below(3)]
    shape: Shape = (spread, Density.all[rng.below(3)], 1 + rng.below(3))
    columns.push(random_column(edit rng, shape, 5000))
  }

  expect_exact(columns, 1 + rng.below(10))
  add_conditions(edit rng, edit columns)
  expect_exact(columns, 1 + rng.below(10))
}

fn level(weight: WeightOrZero, strength: u8, formula_count: Size) -> Column {
  Column { weight, strengths: List.filled(formula_count, strength) }
}

test "a formula that wins by one point is found at the edges of blocks" {
  var columns = [level(1, 5, 5000), level(1, 7, 5000)]
  formula = each(2, 32, 33, 63, 64, 65, 66, 67, 256, 257, 2047, 2048, 2049, 2050, 4096, 4097, 5000)
  columns[each(0, 1)].strengths[formula - 1] += 1
  expect search_columns(columns, 1).matches.map(found => Int(found.formula)) == [formula]
}

test "a jump over a weak block stops where another list joins in" {
  var weak = level(1, 0, 6000), strong = level(1, 0, 6000)
  for i in 0..32 { weak.strengths[i * 100] = 5 }
  weak.strengths[5999] = 50  // The list could win, though its first block can't.
  strong.strengths[0] = 5
  strong.strengths[each(150, 1000, 1050)] = 200
  expect_exact([weak, strong], 1)
}

test "when every formula ties, the earliest win and later blocks stay packed" {
  outcome = search_columns([level(2, 9, 25 * cell_size), level(3, 4, 25 * cell_size)], 3)
  expect outcome.matches.map(found => (Int(found.formula), found.score))
    == [(1, 30), (2, 30), (3, 30)]
  expect outcome.unpacked == [1, 1]
}

test "formulas with none of the wishes fill the places that are left" {
  expect_exact([Column { weight: 2, strengths: [0, 0, 4, 0, 0] }, level(1, 0, 5)], each(1, 3, 9))
  expect_exact([level(1, 0, each(0, 4))], 2)
}

test "formulas that meet the conditions and score 0 fill places, even if they're in no list" {
  formula_count = each(5, 256, 257, 9000)
  var rose = level(2, 0, formula_count), musk = level(0, 0, formula_count)
  rose.strengths[formula_count - 1] = 4
  musk.strengths[1] = 1
  musk.range = each(Range { most: 0 }, Range {}, Range { least: 1 })
  expect_exact([rose, musk], each(1, 3, 10_000))
}

// Formula 3 is the bolder, so its segment goes first and takes the only place with a score of 0.
test "a tie at 0 goes to the earlier formula in a milder tier" {
  columns = [
    level(1, 0, 3),
    Column { weight: 0, strengths: [0, 1, 200], range: Range { least: 1 } },
  ]
  shelves = [shelf_of(columns, [1, 2]), shelf_of(columns, [3])]
  expect search_shelves(request_for(columns, 1), shelves).matches
    == [Match { formula: 2, score: 0, strengths: [0, 1] }]
}

test "formulas that are struck out don't raise the threshold" {
  var rose = Column { ..level(1, 200, 20_000), range: Range { most: 199 } }
  rose.strengths[each(0, 9000, 19_999)] = 1
  expect_exact([rose], each(1, 2))
}

test "the largest weights don't overflow" {
  expect_exact(List.filled(160, level(max_weight, 255, 3)), 2)
}

test "the highest formula number can win" {
  shelf = Shelf {
    ceiling: boldness.unlimited,
    formulas: [1, max_formula],
    lists: [encode_list([1, 2])],
  }

  request = Request { plan: Plan.new([1]), formula_count: max_formula, places: 2 }
  expect search_shelves(request, [shelf]).matches.map(found => Int(found.formula))
    == [max_formula, 1]
}

test "a tie goes to the earlier formula in a milder tier, and a tier that can't win stays packed" {
  columns = [
    Column { weight: 1, strengths: [5, 10, 4] },
    Column { weight: 1, strengths: [5, 0, 5] },
  ]
  shelves = [u32(1), 2, 3].map(formula => shelf_of(columns, [formula]))
  outcome = search_shelves(request_for(columns, 1), shelves)
  expect outcome.matches == [Match { formula: 1, score: 10, strengths: [5, 5] }]
  expect outcome.unpacked == [2, 1]
}

// A block with a strength of 0 can't be unpacked, so the search fails exactly if it tries.
test "the count of unpacked blocks is the number whose damage the search would meet" {
  formula_count = 9000
  var rng = random.new(each(1, 2))
  density = each(Density.common, Density.scarce)
  var columns =
    [3, 2].map(weight => random_column(edit rng, (:spiky, density, weight), formula_count))
  if each(false, true) {
    columns[0].range = Range { most: 250 }
    columns.push(Column { ..columns[1], weight: 0, range: Range { most: 2 } })
  }

  shelves = shelve(columns)
  request = request_for(columns, 2)
  outcome = search_shelves(request, shelves)
  for term, bytes in shelves[0].lists {
    list = posting_list.open(bytes, formula_count)
    var needed = 0, block_end = 3 * list.cell_count()
    for cell in 0..list.cell_count() {
      block_end += list.label(cell).packed_size()
      var damaged = copy shelves
      damaged[0].lists[term][block_end - 1] = 0
      _ = search_shelves(request, damaged) catch _ { needed += 1 }
    }

    expect 0 < needed < list.cell_count()
    expect outcome.unpacked[term] == needed
  }
}
