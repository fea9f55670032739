import ./batch { slot_count }
import ./generator

// Returns each tier's segments.
fn index_plainly(order: Order) -> List<List<List<u8>>> {
  var groups = List.filled(tier_count, List<Recipe>())
  for formula in 1..=order.formula_count {
    var recipe = Recipe {
      formula,
      ingredients: [batch.no_ingredient; slot_count],
      strengths: [0; slot_count],
    }

    var slot = 0, total = 0, energy = 0
    generator.each_ingredient(order.seed, formula, (ingredient, strength) => {
      (recipe.ingredients[slot], recipe.strengths[slot]) = (ingredient, strength)
      (slot, total, energy) = (slot + 1, total + strength, energy + Int(strength) * strength)
    })

    tier = boldness.tiers.find_where(ceiling => total <= ceiling.total and energy <= ceiling.energy)
      else panic("no tier")
    groups[tier].push(recipe)
  }

  groups.map(tier => tier.chunks(order.segment_size).map(members => {
    var encoder = Encoder.new(0)
    for member in members { encoder.add([member]) }
    encoder.finish().bytes
  }))
}

fn index_in_memory(order: Order) -> List<List<List<u8>>> {
  var written = List<List<u8>>()
  progress = run(order, bytes => written.push(bytes))
  expect written.size <= order.capacity()
  expect order.encode_front(progress).size == order.encode_front(Progress.new()).size

  var tiers = List.filled(tier_count, List<List<u8>>())
  for i, summary in progress.summaries { tiers[summary.tier].push(written[i]) }
  tiers
}

test "no formula is lost, repeated or misplaced at the edge of a batch, a run, a round or a segment" {
  order = Order {
    seed: 7,
    formula_count: u32(each(0, 1, 5, 6, 79, 80, 81, 255, 256, 257, 487)),
    segment_size: 20,
  }

  expected = index_plainly(order)
  expect index_in_memory(Order { ..order, run_size: 5 }) == expected
  expect index_in_memory(order) == expected
}

// The boldest tiers are too rare to turn up in the test above.
test "every tier's segments are saved under that tier" {
  order = Order { seed: 7, formula_count: 10_000 }
  expected = index_plainly(order)
  expect expected.all(segments => not segments.is_empty())
  expect index_in_memory(order) == expected
}
