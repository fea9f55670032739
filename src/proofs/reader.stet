// Why the parts that are read from a segment give back what it was made from.

part of reader

spec fn is_table_of(table: [Part], bytes: [u8], count: Int) -> Bool {
  table.size == count and every i, part in table {
    part.end() <= bytes.size
      and part.start == segments.part_start(bytes, count, i)
      and part.end() == segments.part_start(bytes, count, i + 1)
  }
}

proof fn table_is_read(table: [Part], read: [u8], bytes: [u8], count: Int) {
  require table.size == count,
    read.size == count * 8,
    every i in 0..min(read.size, bytes.size) { read[i] == bytes[i] }
  require every i, part in table {
    part.start == segments.part_start(read, count, i)
      and part.end() == segments.part_start(read, count, i + 1)
      and part.end() <= bytes.size
  }

  claim is_table_of(table, bytes, count)
}

spec fn is_copied(to: [u8], at: Int, from: [u8], start: Int, size: Int) -> Bool {
  every i in 0..size {
    0 <= at + i < to.size and 0 <= start + i < from.size and to[at + i] == from[start + i]
  }
}

proof fn roster_is_read(
  bytes: [u8],
  start: Int,
  end: Int,
  contents: [u8],
  segment: Segment,
  part: Part,
  formulas: [Formula],
) {
  require 0 <= start <= part.start, part.end() <= end, part.end() - start <= bytes.size
  require is_copied(bytes, 0, contents, segment.offset + start, end - start)
  require part.end() <= segment.bytes_in(contents).size,
    roster.is_roster_of(segment.bytes_in(contents)[part.start..part.end()], formulas)
  claim roster.is_roster_of(bytes[part.start - start..part.end() - start], formulas)
}

spec fn are_read(
  bytes: [u8],
  starts: [Size],
  ingredients: [Size],
  table: [Part],
  contents: [u8],
  segment: Segment,
) -> Bool {
  starts.size > ingredients.size and every term, ingredient in ingredients {
    ingredient < table.size
      and starts[term + 1] == starts[term] + table[ingredient].size
      and is_copied(
        bytes,
        starts[term],
        contents,
        segment.offset + table[ingredient].start,
        table[ingredient].size,
      )
  }
}

spec fn is_padded_list(padded: [u8], cells: [List<u8>], formula_count: Int) -> Bool {
  padded.size >= room
    and posting_list.is_list_of(padded[..padded.size - room], cells)
    and posting_list.are_cells(cells, formula_count)
}

spec fn has_cells(list: PostingList, cells: [List<u8>]) -> Bool {
  list.cell_count() == cells.size and every cell in 0..cells.size {
    blocks.holds(list.label(cell), list.block(cell), cells[cell])
  }
}

spec fn are_lists_of(lists: [PostingList], stock: Stock, ingredients: [Size]) -> Bool {
  lists.size == ingredients.size
    and stock.formulas.size <= posting_list.max_formulas
    and every term, ingredient in ingredients {
      ingredient < stock.lists.size
        and has_cells(lists[term], stock.lists[ingredient])
        and posting_list.are_cells(stock.lists[ingredient], stock.formulas.size)
    }
}

proof fn lists_are_sound(
  lists: [PostingList],
  stock: Stock,
  ingredients: [Size],
  all: Collection,
  number: Int,
  plan: Plan,
  ceiling: Boldness,
) {
  require are_lists_of(lists, stock, ingredients),
    stock.is_part_of(all, number, ingredients, plan, ceiling)
  claim wand.is_sound(lists, ceiling)
  claim every position in 0..stock.formulas.size {
    strengths_at(lists, position) == stock.strengths(ingredients, position)
  }

  prove every position: Formula {
    strengths_at(lists, position) == stock.strengths(ingredients, position)
  }
}

// The same as `Collection.has_best`, while each match still has its position in place of its
// formula.
spec fn Stock.has_best(
  self,
  matches: [Match],
  ingredients: [Size],
  plan: Plan,
  goal: Goal,
) -> Bool {
  (every found in matches {
    found.formula < @formulas.size
      and found.strengths == @strengths(ingredients, found.formula)
      and found.score == plan.score(found.strengths)
      and meets(found.strengths, plan.ranges)
  })
    and (every position: Formula { times_listed(matches, position) <= 1 })
    and every position in 0..@formulas.size {
      not meets(@strengths(ingredients, position), plan.ranges)
        or accounts_for(
          matches,
          goal.places,
          goal.floor,
          position,
          plan.score(@strengths(ingredients, position)),
        )
    }
}

spec fn are_rosters_of(rosters: [Part], bytes: [u8], formulas: [Formula]) -> Bool {
  every cell, part in rosters {
    part.end() <= bytes.size
      and roster.is_roster_of(bytes[part.start..part.end()], segments.formulas_of(formulas, cell))
  }
}

proof fn rosters_are_read(
  reader: Reader,
  contents: [u8],
  segment: Segment,
  stock: Stock,
  table: [Part],
) {
  require reader.has_stock(contents, segment, stock)
  require is_table_of(
    table,
    segment.bytes_in(contents),
    stock.lists.size + segment.summary.cell_count(),
  )
  claim are_rosters_of(table[stock.lists.size..], segment.bytes_in(contents), stock.formulas)
}

// Whether the first `done` matches have their formulas in place of their positions, and are
// otherwise as they were.
spec fn are_named(matches: [Match], placed: [Match], formulas: [Formula], done: Int) -> Bool {
  matches.size == placed.size and every i in 0..min(done, placed.size) {
    placed[i].formula < formulas.size
      and matches[i].formula == formulas[placed[i].formula]
      and matches[i].score == placed[i].score
      and matches[i].strengths == placed[i].strengths
  }
}

// Formulas rise with their positions, so a tie goes the same way by either.
proof fn ties_go_alike(
  matches: [Match],
  placed: [Match],
  formulas: [Formula],
  position: Int,
  score: Int,
) {
  require are_named(matches, placed, formulas, placed.size), 0 <= position < formulas.size
  require every j in 0..formulas.size {
    every i in 0..j { formulas[i] < formulas[j] }
  }

  claim ahead_of(matches, formulas[position], score) == ahead_of(placed, position, score)
  claim times_listed(matches, formulas[position]) == times_listed(placed, position)

  if placed.size > 0 {
    ties_go_alike(matches[..placed.size - 1], placed[..placed.size - 1], formulas, position, score)
  }
}

proof fn names_keep_order(
  stock: Stock,
  placed: [Match],
  matches: [Match],
  ingredients: [Size],
  all: Collection,
  number: Int,
  plan: Plan,
  ceiling: Boldness,
  goal: Goal,
) {
  require stock.has_best(placed, ingredients, plan, goal),
    are_named(matches, placed, stock.formulas, placed.size)
  require stock.is_part_of(all, number, ingredients, plan, ceiling),
    stock.formulas.size <= posting_list.max_formulas
  require every j in 0..stock.formulas.size {
    every i in 0..j { stock.formulas[i] < stock.formulas[j] }
  }

  claim all.has_best(matches, number, goal)

  prove every position, formula in stock.formulas {
    times_listed(matches, formula) <= 1
      and if meets(stock.strengths(ingredients, position), plan.ranges) {
        accounts_for(
          matches,
          goal.places,
          goal.floor,
          formula,
          plan.score(stock.strengths(ingredients, position)),
        )
      }
  } by {
    ties_go_alike(
      matches,
      placed,
      stock.formulas,
      position,
      plan.score(stock.strengths(ingredients, position)),
    )
  }
}

spec fn are_opened(
  lists: [PostingList],
  ingredients: [Size],
  bytes: [u8],
  starts: [Size],
  formula_count: Int,
  ingredient_count: Int,
) -> Bool {
  lists.size == ingredients.size and every term, ingredient in ingredients {
    ingredient < ingredient_count
      and term + 1 < starts.size
      and starts[term] <= starts[term + 1] + room <= bytes.size
      and every cells: List<List<u8>> {
        if is_padded_list(bytes[starts[term]..starts[term + 1] + room], cells, formula_count) {
          has_cells(lists[term], cells)
        }
      }
  }
}
