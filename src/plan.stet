// What a search works out from its terms, before it reads any postings. term.stet says what a
// term is.
//
// A score can need 64 bits, which is too wide for quick vector code. So formulas are first sifted
// by a rough score of 16 bits, which has each weight's share of the whole in place of the weight,
// and drops the low byte of each product. Both are rounded up, so the sifting never loses a winner.

part proofs/plan

import ./boldness { Boldness, Reach, Share, whole_share }
import ./condition { Range }
import ./formula { max_strength, weighted_sum }
import ./ranking { blank_floor, no_floor }

pub const max_weight = 1_000_000_000_000

pub type Weight = Int where 1 <= it <= max_weight
pub type WeightOrZero = Int where 0 <= it <= max_weight

// An index has no more ingredients than this. So a score fits in 64 bits, and a rough one in 16.
pub const max_terms = 255

pub inline fn rough(share: Share, strength: u8) -> u16 {
  claim 256 * result >= share * strength and result <= share * strength / 256 + min(strength, 1)

  u16((u32(u16(strength) << 8) * u32(share)) >> 16) + min(strength, 1)
}

// The lowest rough score that goes with a sum of shares times strengths.
fn roughened(sum: Int) -> u32 { u32(sum.ceil_div(256)) }

// A formula's rough score is a fraction of what it has so far, plus what it would score if the
// terms so far had lost that fraction of their shares. The second part is limited by its boldness,
// so the first has to make up the rest. The fractions are 1, a half, a quarter and so on.
const fraction_count = 3

// `reaches` has the second part's terms for each fraction, as this turn begins.
pub type Turn {
  pub readonly term: Size,
  pub readonly share: Share,
  reaches: [Reach; fraction_count],
}

pub type Plan {
  pub readonly weights: List<WeightOrZero>,

  // What each term's conditions allow, if it has any. It may be empty if none has.
  pub readonly ranges: List<Range?>,

  // The order in which terms are scored. The heaviest go first, as they rule out the most.
  pub readonly turns: List<Turn>,
  total_weight: Int,
}
  claim 1 <= @weights.size <= max_terms and @turns.size == @weights.size
  claim @total_weight == @weights.sum() and @total_weight >= 1

  // Each term has one turn, and no less than its share.
  claim is_permutation(@turns.map(turn => Int(turn.term)), range_list(0, @weights.size))
  claim every turn in @turns {
    turn.term < @weights.size and turn.share * @total_weight >= @weights[turn.term] * whole_share
  }
  claim every number, turn in @turns {
    every halvings in 0..fraction_count {
      turn.reaches[halvings].holds(
        second_part(@turns.map(each => Int(each.share)), number, halvings)
      )
    }
  }

// The shares, once the first `done` of them have lost a fraction.
spec fn second_part(shares: [Int], done: Int, halvings: Int) -> [Int] {
  require 0 <= halvings < fraction_count
  claim result.size == shares.size

  range_list(0, shares.size)
    .map(i => if i < done { shares[i] - (shares[i] >> halvings) } else { shares[i] })
}

// The score of a formula that has these strengths, one for each term.
pub spec fn Plan.score(self, strengths: [u8]) -> Int { weighted_sum(@weights, strengths) }

// Its rough score after some of the turns.
pub spec fn Plan.rough_score(self, strengths: [u8], done: Int) -> Int {
  require strengths.size == @weights.size, 0 <= done <= @turns.size

  @turns[..done].sum(turn => rough(turn.share, strengths[turn.term]))
}

pub fn Plan.new(take weights: List<WeightOrZero>, take ranges: List<Range?> = []) -> Plan {
  require 1 <= weights.size <= max_terms, weights.any(weight => weight > 0)
  require ranges.any(range => range is not none) or weights.all(weight => weight > 0)
  claim result.weights == old weights and result.ranges == old ranges

  total_weight = weights.sum(weight => Int(weight))
  shares: List<Share> = weights.map(
    weight => u16(weight.mul_div(whole_share, total_weight, :up) else panic("a share is too large"))
  )
  order = List<Size>.filled_by(weights.size, term => term).sorted_by(term => -weights[term])
  prove range_list(0, weights.size)
    == List<Size>.filled_by(weights.size, term => term).map(term => Int(term))

  var whole = Reach.new(shares[order[0]])
  for done, share in shares {
    invariant whole.holds(shares[..done].map(each => Int(each)))

    whole.add(share)
  }

  spec in_turn = order.map(term => Int(shares[term]))
  proof reordered(whole, shares, order)

  var turns = List<Turn>(), reaches = [whole; fraction_count]
  for done, term in order {
    invariant turns.size == done
    invariant every number, turn in turns {
      turn.term == order[number] and turn.share == in_turn[number]
    }

    invariant every halvings in 0..fraction_count {
      reaches[halvings].holds(second_part(in_turn, done, halvings))
    }

    invariant every number, turn in turns {
      every halvings in 0..fraction_count {
        turn.reaches[halvings].holds(second_part(in_turn, number, halvings))
      }
    }

    share = shares[term]
    turns.push(Turn { term, share, reaches })
    for halvings, edit reach in reaches {
      invariant every each in 0..fraction_count {
        reaches[each].holds(second_part(in_turn, done + Int(each < halvings), each))
      }

      spec before = second_part(in_turn, done, halvings)
      prove reach.holds(before) and before[done] == share and before.size <= max_terms
      prove every each in before { 0 <= each <= 0xffff }
      reach.replace(share, share - (share >> halvings))
      prove reach.holds(before.with_item_at(done, share - (share >> halvings)))
      prove second_part(in_turn, done + 1, halvings)
        == before.with_item_at(done, share - (share >> halvings))
    }
  }

  prove turns.map(turn => Int(turn.share)) == in_turn
  prove turns.map(turn => Int(turn.term)) == order

  Plan { weights, ranges, turns, total_weight }
}

// The floor that a search starts from. With no conditions, all that's shown of a formula that
// scores 0 is known without looking it up.
pub fn Plan.floor(self) -> Int {
  if @ranges.any(range => range is not none) { no_floor } else { blank_floor }
}

// The lowest sum of shares times strengths that a formula can have if it beats the threshold.
fn Plan.least_sum(self, threshold: Int) -> Int {
  claim threshold < no_floor or result >= 0
  claim threshold < blank_floor or result >= 1
  claim every strengths: List<u8> {
    if strengths.size == @weights.size and @score(strengths) > threshold {
      @shared_sum(strengths, @turns.size) >= result
    }
  }

  proof shares_are_enough(self)
  (threshold + 1).mul_div(whole_share, @total_weight, :up) else panic("a threshold is too large")
}

// `score` is the lowest rough score that a winner can have.
pub type Target { sum: Int, pub readonly score: u16 }
  claim (@score >= 1 or @sum == 0) and 0 <= @sum <= 0xffff * 256

pub fn Plan.target(self, threshold: Int) -> Target {
  require no_floor <= threshold < @total_weight * max_strength

  sum = @least_sum(threshold)
  Target { sum, score: u16(roughened(sum)) }
}

// Whether a formula with these strengths is within the ceiling, and beats the threshold.
pub spec fn Plan.is_winner(self, strengths: [u8], ceiling: Boldness, threshold: Int) -> Bool {
  strengths.size == @weights.size and ceiling.admits(strengths) and @score(strengths) > threshold
}

// Whether a formula within the ceiling might beat the threshold.
pub fn Plan.can_win(self, ceiling: Boldness, threshold: Int) -> Bool {
  claim every strengths: List<u8> {
    if @is_winner(strengths, ceiling, threshold) { result }
  }

  proof winners_are_in_reach(self, ceiling, threshold)
  threshold < @total_weight * max_strength
    and @turns[0].reaches[0].most(ceiling) >= @least_sum(threshold)
}

// Whether a formula has what it needs as each turn begins, and reaches the target in the end.
pub spec fn Plan.lets_through(self, strengths: [u8], outlooks: [Outlook], target: Target) -> Bool {
  strengths.size == @weights.size == outlooks.size
    and @rough_score(strengths, @turns.size) >= target.score
    and every done, outlook in outlooks { @rough_score(strengths, done) >= outlook.needed(target) }
}

// The most that the second part can be for each fraction.
pub type Outlook { rests: [Int; fraction_count] }
  claim every rest in @rests { rest >= 0 }

pub spec fn Outlook.is_safe(self, turn: Turn, ceiling: Boldness) -> Bool {
  every halvings in 0..fraction_count { turn.reaches[halvings].is_bound(@rests[halvings], ceiling) }
}

pub fn Turn.outlook(self, ceiling: Boldness) -> Outlook {
  claim result.is_safe(self, ceiling)

  var rests = [0; fraction_count]
  for halvings, reach in @reaches { rests[halvings] = reach.most(ceiling) }
  Outlook { rests }
}

// The lowest rough score that a formula can have as the turn begins, if it's to reach the target.
pub inline fn Outlook.needed(self, target: Target) -> u16 {
  claim never panics
  claim result <= target.score
  claim result == 0 or any halvings in 0..fraction_count {
    256 * (result - 1) < (target.sum - @rests[halvings]) * (1 << halvings)
  }

  var needed = 0
  for halvings, rest in @rests { needed = max(needed, max(target.sum - rest, 0) << halvings) }

  // Scores only rise, so whatever has reached the target already is kept.
  u16(min(roughened(needed), target.score))
}

// The sifting never loses a winner, even one that wins by a single point.
pub proof fn winners_get_through(
  plan: Plan,
  strengths: [u8],
  ceiling: Boldness,
  threshold: Int,
  outlooks: [Outlook],
) {
  require no_floor <= threshold, plan.is_winner(strengths, ceiling, threshold)
  require outlooks.size == plan.turns.size
  require every done, turn in plan.turns { outlooks[done].is_safe(turn, ceiling) }
  claim if plan.target(threshold) returns target { plan.lets_through(strengths, outlooks, target) }

  if plan.target(threshold) returns target {
    prove plan.shared_sum(strengths, plan.turns.size) >= target.sum
    rough_is_enough(plan, strengths, plan.turns.size)
    prove every done, outlook in outlooks {
      plan.rough_score(strengths, done) >= outlook.needed(target)
    } by {
      prove every halvings in 0..fraction_count {
        (target.sum - outlook.rests[halvings]) * (1 << halvings) <= plan.shared_sum(strengths, done)
      } by {
        first_part_makes_up(plan, strengths, ceiling, done, halvings, outlook.rests[halvings])
      }
    }
  }
}
