import ./generator

fn invert_plainly(seed: u64, formula_count: Formula) -> List<Encoded> {
  var writers = List.filled(ingredient_count, Writer.new())
  for number in 1..=Int(formula_count) {
    generator.each_ingredient(seed, u32(number), (ingredient, strength) => {
      writers[ingredient].add([Posting { formula: u32(number), strength }])
    })
  }

  writers.map(writer => writer.finish())
}

test "no formula is lost or repeated at the edge of a batch or a round" {
  round = batches_per_round * 5
  count = u32(each(0, 1, 5, 6, round - 1, round, round + 1, 3 * round + 7))
  expect invert(7, count, batch_size: 5) == invert_plainly(7, count)
  expect invert(7, count) == invert_plainly(7, count)
}
