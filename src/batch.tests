import ./formula { max_formula }

fn expect_plain_formulas(edit made: Batch, seed: u64, first: Formula) {
  made.generate(seed, first)
  for i in 0..min(size, max_formula + 1 - Int(first)) {
    var expected = List<(u8, u8)>()
    generator.each_ingredient(seed, first + u32(i), (ingredient, strength) => {
      expected.push((ingredient, strength))
    })

    expected.grow_to(slot_count, (no_ingredient, 0))
    recipe = made.recipe(u8(i))
    expect recipe.formula == first + i
    expect List.filled_by(slot_count, k => (recipe.ingredients[k], recipe.strengths[k])).sorted()
      == expected.sorted()
  }
}

test "a batch has the plain generator's formulas" (seed: u64, first: Formula) {
  var made = Batch.new()
  expect_plain_formulas(edit made, seed, first)
}

test "a batch can be used again, up to the highest formula number" {
  var made = Batch.new()
  for first in [1, 257, 9_999_873, max_formula - 100] {
    expect_plain_formulas(edit made, 1, u32(first))
  }
}

test "a small lottery gives every ticket the choice that the large one does" {
  var runs = [u8(0); row_size]
  for run in 0..row_size { runs[run] = u8(run) }
  for place in 0..64 {
    chosen_ranks = choices(ranks, runs, [u8(place); row_size])
    chosen_families = choices(families, runs, [u8(place % 4); row_size])
    for run in 0..row_size {
      expect chosen_ranks[run] == rank_lottery[run * 64 + place]
      expect chosen_families[run] == family_lottery[run * 4 + place % 4]
    }
  }
}
