// The numbers that describe a formula.

pub const max_formula = 0xffff_ffff

// Formulas are numbered from 1, so 0 stands for the place before the first.
pub type Formula = u32

pub const max_strength = 255

pub type Strength = u8 where it >= 1

// The sum of each weight times its strength, which is what the spec calls a score.
pub spec fn weighted_sum(weights: [Int], strengths: [u8]) -> Int {
  range_list(0, min(weights.size, strengths.size)).sum(i => weights[i] * strengths[i])
}
