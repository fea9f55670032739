import random
import ../condition { Range }
import ../formula { max_formula }
import ../plan { Plan }
import ../samples { Column, Density, plan_for, random_column, score_every_formula }
import ./blocks as old_blocks { Posting }

fn encode(column: Column) -> old_list.Encoded {
  var writer = old_list.Writer.new()
  for i, strength in column.strengths {
    if strength > 0 { writer.add([Posting { formula: u32(i + 1), strength }]) }
  }

  writer.finish()
}

test "lists of format 1 give the exact ranking, across the edges of segments" {
  formula_count = u32(2 * max_formulas + 300)
  var rng = random.new(1)
  var columns = [
    random_column(edit rng, (:spiky, :common, 3), formula_count),
    random_column(edit rng, (:even, :rare, 2), formula_count),
  ]

  for i in [max_formulas - 1, max_formulas, formula_count - 1] {
    for edit column in columns { column.strengths[i] = 255 }
  }

  lists = columns.map(column => old_list.open(encode(column), formula_count))
  outcome = search_lists(Request { plan: Plan.new([3, 2]), formula_count, places: 30 }, lists)
  expect outcome.matches == score_every_formula(columns, 30)
  expect outcome.unpacked == lists.map(list => list.blocks.size)
}

test "lists of format 1 take conditions, and each block is counted once" {
  formula_count = u32(2 * max_formulas + 300)
  var rng = random.new(1)
  var columns = [Density.rare, :common].map(
    density => random_column(edit rng, (:even, density, 2), formula_count)
  )
  columns[0].range = Range { most: 200 }
  columns[1].weight = 0
  columns[1].range = each(Range { most: 0 }, Range { least: 255 })

  places = each(5, 100_000)
  lists = columns.map(column => old_list.open(encode(column), formula_count))
  outcome = search_lists(Request { plan: plan_for(columns), formula_count, places }, lists)
  expect outcome.matches == score_every_formula(columns, places)
  expect outcome.unpacked == lists.map(list => list.blocks.size)
}

test "a tie or a single point decides between the formulas on either side of a segment's edge" {
  formula_count = u32(max_formulas + 2)
  var column = Column { weight: 2, strengths: List.filled(formula_count, u8(0)) }
  column.strengths[0] = 1
  for i in max_formulas - 2..formula_count { column.strengths[i] = 9 }
  column.strengths[max_formulas + each(-1, 0, 1)] += each(u8(0), 1)

  places = each(1, 3, 6)
  lists = [old_list.open(encode(column), formula_count)]
  expect search_lists(Request { plan: Plan.new([2]), formula_count, places }, lists).matches
    == score_every_formula([column], places)
}

test "no posting is lost from a block that ends or starts at a segment's edge" {
  formula_count = u32(max_formulas + 40)
  block_end = max_formulas + each(-2..3)
  var column = Column { weight: 1, strengths: List.filled(formula_count, u8(0)) }
  for i in block_end - old_blocks.block_size..formula_count { column.strengths[i] = 9 }

  lists = [old_list.open(encode(column), formula_count)]
  outcome = search_lists(Request { plan: Plan.new([1]), formula_count, places: 80 }, lists)
  expect outcome.matches == score_every_formula([column], 80)
  expect outcome.unpacked == [lists[0].blocks.size]
}

test "the highest formula number can be repacked" {
  var writer = old_list.Writer.new()
  writer.add([Posting { formula: 1, strength: 1 }, Posting { formula: max_formula, strength: 2 }])
  part = repack(old_list.open(writer.finish(), max_formula), max_formula - 9, 10)
  expect posting_list.open(part.bytes, 10).strength_at(9) == 2
}
