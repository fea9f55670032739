// What a search works out from the weights, before it reads any postings.
//
// A score can need 64 bits, which is too wide for quick vector code. So formulas are first sifted
// by a rough score of 16 bits, which has each weight's share of the whole in place of the weight,
// and drops the low byte of each product. Both are rounded up, so the sifting never loses a winner.

import ./boldness { Boldness, Reach, Share, whole_share }
import ./formula { max_strength }

pub const max_weight = 1_000_000_000_000

pub type Weight = Int where 1 <= it <= max_weight

// An index has no more ingredients than this. So a score fits in 64 bits, and a rough one in 16.
pub const max_wishes = 255

pub inline fn rough(share: Share, strength: u8) -> u16 {
  u16((u32(u16(strength) << 8) * u32(share)) >> 16) + min(strength, 1)
}

// The lowest rough score that goes with a sum of shares times strengths.
fn roughened(sum: Int) -> u32 { u32(sum.ceil_div(256)) }

// A formula's rough score is a fraction of what it has so far, plus what it would score if the
// wishes so far had lost that fraction of their shares. The second part is limited by its boldness,
// so the first has to make up the rest. The fractions are 1, a half, a quarter and so on.
const fraction_count = 3

// `reaches` has the second part's wishes for each fraction, as this turn begins.
pub type Turn {
  pub readonly wish: Size,
  pub readonly share: Share,
  reaches: [Reach; fraction_count],
}

pub type Plan {
  pub readonly weights: List<Weight>,

  // The order in which wishes are scored. The heaviest go first, as they rule out the most.
  pub readonly turns: List<Turn>,
  total_weight: Int,
}

pub fn Plan.new(take weights: List<Weight>) -> Plan {
  require 1 <= weights.size <= max_wishes

  total_weight = weights.sum(weight => Int(weight))
  shares: List<Share> = weights.map(
    weight => u16(weight.mul_div(whole_share, total_weight, :up) else panic("a share is too large"))
  )
  order = List<Size>.filled_by(weights.size, wish => wish).sorted_by(wish => -weights[wish])
  var whole = Reach.new(shares[order[0]])
  for share in shares { whole.add(share) }

  var turns = List<Turn>(), reaches = [whole; fraction_count]
  for wish in order {
    share = shares[wish]
    turns.push(Turn { wish, share, reaches })
    for halvings, edit reach in reaches {
      reach.remove(share)
      reach.add(share - (share >> halvings))
    }
  }

  Plan { weights, turns, total_weight }
}

// The lowest sum of shares times strengths that a formula can have if it beats the threshold.
fn Plan.least_sum(self, threshold: Int) -> Int {
  (threshold + 1).mul_div(whole_share, @total_weight, :up) else panic("a threshold is too large")
}

// `score` is the lowest rough score that a winner can have.
pub type Target { sum: Int, pub readonly score: u16 }

pub fn Plan.target(self, threshold: Int) -> Target {
  require 0 <= threshold < @total_weight * max_strength

  sum = @least_sum(threshold)
  Target { sum, score: u16(roughened(sum)) }
}

// Whether a formula within the ceiling might beat the threshold.
pub fn Plan.can_win(self, ceiling: Boldness, threshold: Int) -> Bool {
  threshold < @total_weight * max_strength
    and @turns[0].reaches[0].most(ceiling) >= @least_sum(threshold)
}

// The most that the second part can be for each fraction.
pub type Outlook { rests: [Int; fraction_count] }

pub fn Turn.outlook(self, ceiling: Boldness) -> Outlook {
  var rests = [0; fraction_count]
  for halvings, reach in @reaches { rests[halvings] = reach.most(ceiling) }
  Outlook { rests }
}

// The lowest rough score that a formula can have as the turn begins, if it's to reach the target.
pub inline fn Outlook.needed(self, target: Target) -> u16 {
  var needed = 0
  for halvings, rest in @rests { needed = max(needed, max(target.sum - rest, 0) << halvings) }

  // Scores only rise, so whatever has reached the target already is kept.
  u16(min(roughened(needed), target.score))
}
