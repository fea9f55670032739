test "every family is full, and no name is used twice" {
  for family in Family.all { expect family.ingredients.words().count() == family_size }
  expect names.size == ingredient_count
  expect Set.of(names).size == ingredient_count
}
