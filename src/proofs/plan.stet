// Why no bound in plan.stet rules out a winner.

part of plan

proof fn reordered(reach: Reach, shares: [Share], order: [Size]) {
  require reach.holds(shares.map(share => Int(share)))
  require every term in order { term < shares.size }
  require is_permutation(order.map(term => Int(term)), range_list(0, shares.size))
  claim every halvings in 0..fraction_count {
    reach.holds(second_part(order.map(term => Int(shares[term])), 0, halvings))
  }

  permutation_map(
    order.map(term => Int(term)),
    range_list(0, shares.size),
    term => Int(shares.get(term) else 0),
  )
  prove order.map(term => Int(term)).map(term => Int(shares.get(term) else 0))
    == order.map(term => Int(shares[term]))
  prove range_list(0, shares.size).map(term => Int(shares.get(term) else 0))
    == shares.map(share => Int(share))
  prove every halvings in 0..fraction_count {
    second_part(order.map(term => Int(shares[term])), 0, halvings)
      == order.map(term => Int(shares[term]))
  }
}

// The sum of shares times strengths after some of the turns.
spec fn Plan.shared_sum(self, strengths: [u8], done: Int) -> Int {
  require strengths.size == @weights.size, 0 <= done <= @turns.size

  @turns[..done].sum(turn => turn.share * strengths[turn.term])
}

// Taking the terms in turn doesn't change a sum.
proof fn sum_in_turn(plan: Plan, addend: fn(Int) -> Int) {
  claim plan.turns.sum(turn => addend(turn.term)) == range_list(0, plan.weights.size).sum(addend)

  permutation_sum(plan.turns.map(turn => Int(turn.term)), range_list(0, plan.weights.size), addend)
}

pub proof fn score_in_turn(plan: Plan, strengths: [u8]) {
  require strengths.size == plan.weights.size
  claim plan.score(strengths)
    == plan.turns.sum(turn => plan.weights[turn.term] * strengths[turn.term])

  sum_in_turn(plan, term => (plan.weights.get(term) else 1) * (strengths.get(term) else 0))
}

proof fn shares_are_enough_so_far(plan: Plan, strengths: [u8], done: Int) {
  require strengths.size == plan.weights.size, 0 <= done <= plan.turns.size
  claim plan.shared_sum(strengths, done) * plan.total_weight
    >= whole_share * plan.turns[..done].sum(turn => plan.weights[turn.term] * strengths[turn.term])

  if done > 0 { shares_are_enough_so_far(plan, strengths, done - 1) }
}

proof fn shares_are_enough(plan: Plan) {
  claim plan.total_weight >= 1
  claim every strengths: List<u8> {
    if strengths.size == plan.weights.size {
      plan.shared_sum(strengths, plan.turns.size) * plan.total_weight
        >= whole_share * plan.score(strengths)
    }
  } by {
    score_in_turn(plan, strengths)
    shares_are_enough_so_far(plan, strengths, plan.turns.size)
  }
}

proof fn rough_is_enough(plan: Plan, strengths: [u8], done: Int) {
  require strengths.size == plan.weights.size, 0 <= done <= plan.turns.size
  claim 256 * plan.rough_score(strengths, done) >= plan.shared_sum(strengths, done)

  if done > 0 { rough_is_enough(plan, strengths, done - 1) }
}

// What the second part lacks of the first `count` products is at most a fraction of the sum so far.
proof fn parts_add_up(plan: Plan, strengths: [u8], done: Int, halvings: Int, count: Int) {
  require strengths.size == plan.weights.size, 0 <= halvings < fraction_count
  require 0 <= done <= plan.turns.size, 0 <= count <= plan.turns.size

  spec shares = second_part(plan.turns.map(turn => Int(turn.share)), done, halvings)
  spec in_turn = plan.turns.map(turn => strengths[turn.term])
  claim (plan.shared_sum(strengths, count) - range_list(0, count).sum(i => shares[i] * in_turn[i]))
        * (1 << halvings)
      <= plan.shared_sum(strengths, min(count, done)) by {
    cases halvings
  }

  if count > 0 {
    parts_add_up(plan, strengths, done, halvings, count - 1)
    spec turn = plan.turns[count - 1]
    prove (turn.share >> halvings) * (1 << halvings) * strengths[turn.term]
      <= turn.share * strengths[turn.term]
    prove shares[count - 1] * in_turn[count - 1]
      == turn.share * strengths[turn.term]
        - if count <= done { (turn.share >> halvings) * strengths[turn.term] } else { 0 }
  }
}

proof fn first_part_makes_up(
  plan: Plan,
  strengths: [u8],
  ceiling: Boldness,
  done: Int,
  halvings: Int,
  rest: Int,
) {
  require strengths.size == plan.weights.size, ceiling.admits(strengths)
  require 0 <= done < plan.turns.size, 0 <= halvings < fraction_count
  require plan.turns[done].reaches[halvings].is_bound(rest, ceiling)
  claim (plan.shared_sum(strengths, plan.turns.size) - rest) * (1 << halvings)
      <= plan.shared_sum(strengths, done) by {
    cases halvings
  }

  spec shares = second_part(plan.turns.map(turn => Int(turn.share)), done, halvings)
  spec in_turn = plan.turns.map(turn => strengths[turn.term])
  sum_in_turn(plan, term => Int(strengths.get(term) else 0))
  sum_in_turn(plan, term => (strengths.get(term) else 0) * (strengths.get(term) else 0))
  prove in_turn.sum() == strengths.sum()
  prove in_turn.sum(strength => strength * strength)
    == strengths.sum(strength => strength * strength)
  prove every share in shares { 0 <= share <= 0xffff }
  prove weighted_sum(shares, in_turn) <= rest
  parts_add_up(plan, strengths, done, halvings, plan.turns.size)
}

proof fn winners_are_in_reach(plan: Plan, ceiling: Boldness, threshold: Int) {
  claim every strengths: List<u8> {
    if plan.is_winner(strengths, ceiling, threshold) {
      threshold < plan.total_weight * max_strength
    }
  }

  claim every strengths: List<u8> {
    every most: Int {
      if plan.is_winner(strengths, ceiling, threshold)
          and plan.turns[0].reaches[0].is_bound(most, ceiling) {
        plan.shared_sum(strengths, plan.turns.size) <= most
      }
    }
  } by {
    first_part_makes_up(plan, strengths, ceiling, 0, 0, most)
  }
}
