import random

// Checks that no bound would rule out a formula that beats the threshold by one point, even under
// the lowest ceiling that it could have.
fn expect_kept(terms: [(Weight, u8)]) {
  score = terms.sum(((weight, strength)) => weight * strength)
  if score == 0 { return }

  ceiling = Boldness {
    total: u32(terms.sum(term => u32(term.1))),
    energy: u32(terms.sum(term => u32(term.1) * u32(term.1))),
  }

  plan = Plan.new(terms.map(term => term.0))
  expect plan.can_win(ceiling, score - 1)
  target = plan.target(score - 1)
  var so_far = u16(0)
  for turn in plan.turns {
    expect so_far >= turn.outlook(ceiling).needed(target)
    so_far += rough(turn.share, terms[turn.term].1)
  }

  expect so_far >= target.score
}

type Terms = List<(Weight, u8)> where it.size <= 255

test "no bound rules out a winner" (terms: Terms) { expect_kept(terms) }

// The bounds are at their tightest when strengths are in proportion to the weights.
test "no bound rules out a winner that follows the weights" (seed: u64) {
  var rng = random.new(seed)
  unit = [1, 3, 1000, max_weight / 256][rng.below(4)]
  noise = 1 + rng.below(2)
  expect_kept(List.filled_by(1 + rng.below(20), _ => {
    strength = 1 + rng.below(255)
    term: (Weight, u8) = (strength * unit + rng.below(noise), u8(strength))
    term
  }))
}

test "the largest weights don't overflow" {
  expect max_terms * max_weight * max_strength <= Int.max_value()
  expect_kept(List<(Weight, u8)>.filled(each(1, 255), (max_weight, 255)))
  expect_kept([(max_weight, 0), (1, 1)])
}

test "a mild tier is ruled out, and so is a weak start in a bold one" {
  plan = Plan.new([3, 4])
  ceiling = Boldness { total: 1000, energy: 100 * 100 }
  expect plan.can_win(ceiling, 499) and not plan.can_win(ceiling, 500)

  // To score 490, the heavier term needs a strength of 66.5. The fraction of a quarter shows
  // that it needs 490 - 100 * sqrt(3 * 3 + 3 * 3), which is 65.7.
  needed = plan.turns[1].outlook(ceiling).needed(plan.target(489))
  expect Int(needed) * 256 / plan.turns[0].share == 65
}
