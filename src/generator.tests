fn recipe(seed: u64, formula: Formula) -> List<(Ingredient, Strength)> {
  var parts = List<(Ingredient, Strength)>()
  each_ingredient(seed, formula, (ingredient, strength) => parts.push((ingredient, strength)))
  parts
}

expect lottery([1, 0, 3], 8) == [0, 0, 2, 2, 2, 2, 2, 2]

test "every family, rank and strength can be drawn" {
  expect Set.of(family_lottery).size == Family.all.size
  expect Set.of(rank_lottery).size == family_size
  expect Set.of(strength_lottery).size == 255
}

test "a formula has about a dozen different ingredients" (seed: u64, formula: Formula) {
  parts = recipe(seed, formula)
  expect 9 <= parts.size <= 15
  expect Set.of(parts.map(part => part.0)).size == parts.size
}

test "another seed or another number gives another formula" {
  expect recipe(1, 1) != recipe(2, 1) and recipe(1, 1) != recipe(1, 2)
  expect recipe(1, 2) != recipe(2, 1)
}

test "formulas average a dozen ingredients, whose popularity is uneven" {
  var uses = [0; ingredient_count]
  for formula in 1..=5000 {
    each_ingredient(1, u32(formula), (ingredient, _) => { uses[ingredient] += 1 })
  }

  expect 59_000 < uses.sum() < 61_000
  sorted = uses.sorted()
  expect sorted[0] > 0 and sorted[ingredient_count - 1] > 100 * sorted[0]
}
