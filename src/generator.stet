// Invents formulas. Each depends only on the seed and its own number, so they can be made in any
// order and on any core, and a small collection is the start of a larger one.
//
// This is the plain definition. A build makes the same formulas faster, with batch.stet.

import splitmix
import ./formula { Formula, Strength }
import ./catalog { Family, Ingredient, family_size, ingredient_count }

pub const min_ingredients = 9
pub const max_ingredients = 15

// Returns a table in which each position of `weights` fills a share in proportion to its weight, so
// that a weighted choice takes one lookup.
fn lottery(weights: [Int], size: Size) -> List<u8> {
  total = weights.sum()
  var tickets = List<u8>(), so_far = 0
  for choice, weight in weights {
    so_far += weight
    tickets.grow_to(so_far * size / total, u8(choice))
  }

  tickets
}

pub const family_lottery: List<u8> = lottery(Family.all.map(family => family.popularity), 1 << 8)

// The first ingredient of a family is drawn about 70 times as often as the last.
pub const rank_lottery: List<u8> =
  lottery(List.filled_by(family_size, rank => 1_000_000 / (rank + 2).pow(2)), 1 << 12)

// As in real perfumes, most of a formula is small doses, and an overdose is rare. Half of all
// strengths are under 20, and about one in 200 is over 200.
pub const strength_lottery: List<u8> =
  lottery(List.filled_by(255, step => 1_000_000_000_000 / (step + 60).pow(4)), 1 << 16)

// A third of the draws come from the formula's own family, so that it has a character.
pub const theme_chance = (1 << 8) / 3

// Calls `visit` once for each ingredient of the formula.
pub inline fn each_ingredient(seed: u64, formula: Formula, visit: fn(Ingredient, Strength)) {
  var state = splitmix.mix(splitmix.mix(seed) ^ u64(formula))
  opening = splitmix.next(edit state)
  theme = family_lottery[Int(opening & 0xff)]
  var remaining = min_ingredients + Int((opening >> 8) % (max_ingredients - min_ingredients + 1))
  var is_used = [false; ingredient_count]
  while remaining > 0 {
    // Each choice takes its own bits of the draw.
    draw = splitmix.next(edit state)
    any_family = family_lottery[Int(draw & 0xff)]
    family = if (draw >> 8) & 0xff < theme_chance { theme } else { any_family }
    ingredient = family * family_size + rank_lottery[Int((draw >> 16) & 0xfff)]
    if is_used[ingredient] { continue }

    is_used[ingredient] = true
    remaining -= 1
    visit(ingredient, strength_lottery[Int(draw >> 48)] + 1)
  }
}
