// How strong a formula is as a whole, and the most that lets it score for any wish list.
//
// Most formulas are mild, and couldn't win even if they had just the right ingredients. So the
// index keeps formulas in tiers of like boldness, and a search passes over whole tiers.

part proofs/boldness

import ./formula { max_strength, weighted_sum }

// The directory counts ingredients in a byte.
const most_ingredients = 255
const max_total = most_ingredients * max_strength
const max_energy = max_total * max_strength

pub type Total = u32 where it <= max_total
pub type Energy = u32 where it <= max_energy

// `total` is the sum of a formula's strengths, and `energy` is the sum of their squares.
pub data Boldness { total: Total, energy: Energy }

// Whether a formula with these strengths is no bolder than this ceiling.
pub spec fn Boldness.admits(self, strengths: [u8]) -> Bool {
  strengths.sum() <= @total and strengths.sum(strength => strength * strength) <= @energy
}

pub const unlimited: Boldness = Boldness { total: max_total, energy: max_energy }

// The ceiling of each tier that a build makes, mildest first. Energy limits the score for a short
// wish list, and the total for a long one. The ratio between them gave the least reading in trials.
pub const tier_count = 24
const mildest_level = 10
const total_step = 30
const energy_step = 144

pub const tiers: List<Boldness> = List.filled_by(tier_count - 1, tier => {
  level = u32(mildest_level + tier)
  Boldness { total: total_step * level, energy: energy_step * level * level }
}) + [unlimited]

// Returns the mildest tier that has room for such a formula.
pub inline fn tier_of(total: Total, energy: Energy) -> u8 {
  claim result < tier_count and total <= tiers[result].total and energy <= tiers[result].energy

  level = u16((total + total_step - 1) / total_step)
  squared_level = u16(min((energy + energy_step - 1) / energy_step, 0xffff))
  var tier = u16(0)
  for step in mildest_level..mildest_level + tier_count - 1 {
    tier += if squared_level > step * step { 1 } else { 0 }
  }

  u8(max(tier, level.clamp(mildest_level, mildest_level + tier_count - 1) - mildest_level))
}

// A term's part of all the weight, which is `whole_share`. That leaves room in 16 bits for
// the rounding in plan.stet.
pub type Share = u16
pub const whole_share = 0xfe00

const cut_count = 8

// What's needed of some terms to bound their score. Cut each share in two at any level. The parts
// below it score at most that level times the formula's total. By the Cauchy-Schwarz inequality,
// those above it score at most the root of the sum of their squares times its energy.
pub type Reach { cut_step: Share, squares: [Int; cut_count] = [0; cut_count] }

spec fn square_above(share: Int, level: Int) -> Int {
  max(share - level, 0) * max(share - level, 0)
}

// Whether these are the shares that have been added, and not removed.
pub spec fn Reach.holds(self, shares: [Int]) -> Bool {
  every cut in 0..cut_count {
    @squares[cut] == shares.sum(share => square_above(share, cut * @cut_step))
  }
}

// The bound is tightest if `largest` is the largest share that will be added.
pub fn Reach.new(largest: Share) -> Reach {
  claim result.holds([])

  Reach { cut_step: largest / cut_count }
}

pub fn Reach.add(edit self, share: Share) {
  claim every shares: List<Int> {
    if (old self).holds(shares) { @holds(shares + [share]) }
  }

  for cut in 0..cut_count {
    above = max(share - cut * @cut_step, 0)
    @squares[cut] += above * above
  }
}

pub fn Reach.replace(edit self, share: Share, other: Share) {
  claim every shares: List<Int> {
    every at in 0..shares.size {
      if (old self).holds(shares) and shares[at] == share { @holds(shares.with_item_at(at, other)) }
    }
  }

  for cut in 0..cut_count {
    (lost, gained) = (max(share - cut * @cut_step, 0), max(other - cut * @cut_step, 0))
    @squares[cut] += gained * gained - lost * lost
  }
}

// No formula within the ceiling has a higher sum of shares times strengths than `most`.
pub spec fn Reach.is_bound(self, most: Int, ceiling: Boldness) -> Bool {
  every shares: List<Int> {
    every strengths: List<u8> {
      if @holds(shares) and shares.size == strengths.size and ceiling.admits(strengths) {
        weighted_sum(shares, strengths) <= most
      }
    }
  }
}

pub fn Reach.most(self, ceiling: Boldness) -> Int {
  claim result >= 0 and @is_bound(result, ceiling)

  var lowest = Int.max_value()
  for cut, squares in @squares {
    root = (squares * ceiling.energy).isqrt()
    proof cut_is_bound(self, ceiling, cut, root)
    lowest = min(lowest, cut * @cut_step * ceiling.total + root)
  }

  lowest
}
