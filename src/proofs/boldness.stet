// Why `Reach.most` is a bound. The comment on Reach has the argument in words.

part of boldness

// The sum of shares times strengths, if each share is lowered by `level` but not below 0.
spec fn sum_above(shares: [Int], strengths: [u8], level: Int, count: Int) -> Int {
  require 0 <= count <= min(shares.size, strengths.size)
  claim result >= 0

  if count == 0 { return 0 }
  sum_above(shares, strengths, level, count - 1)
    + max(shares[count - 1] - level, 0) * strengths[count - 1]
}

proof fn twice_the_product(x: Int, y: Int, a: Int, b: Int) {
  claim 2 * x * y * (a * b) <= x * x * (a * a) + y * y * (b * b)

  // The right side less the left is this square.
  prove (x * a - y * b) * (x * a - y * b) >= 0
}

proof fn terms_add_up(shares: [Int], strengths: [u8], level: Int, count: Int, x: Int, y: Int) {
  require 0 <= count <= min(shares.size, strengths.size)
  claim 2 * x * y * sum_above(shares, strengths, level, count)
    <= x * x * shares[..count].sum(share => square_above(share, level))
      + y * y * strengths[..count].sum(strength => strength * strength)

  if count > 0 {
    terms_add_up(shares, strengths, level, count - 1, x, y)
    twice_the_product(x, y, max(shares[count - 1] - level, 0), strengths[count - 1])
  }
}

proof fn cut_in_two(shares: [Int], strengths: [u8], level: Int, count: Int) {
  require 0 <= count <= min(shares.size, strengths.size)
  claim range_list(0, count).sum(i => shares[i] * strengths[i])
    <= level * strengths[..count].sum() + sum_above(shares, strengths, level, count)

  if count > 0 { cut_in_two(shares, strengths, level, count - 1) }
}

proof fn cauchy_schwarz(shares: [Int], strengths: [u8], level: Int, energy: Int, root: Int) {
  require shares.size == strengths.size,
    strengths.sum(strength => strength * strength) <= energy,
    root >= 0
  require shares.sum(share => square_above(share, level)) * energy < (root + 1) * (root + 1)
  claim sum_above(shares, strengths, level, shares.size) <= root

  spec sum = sum_above(shares, strengths, level, shares.size)
  spec squares = shares.sum(share => square_above(share, level))
  if energy == 0 {
    terms_add_up(shares, strengths, level, shares.size, 1, squares + 1)
  } else {
    terms_add_up(shares, strengths, level, shares.size, energy, sum)
    prove 2 * energy * sum * sum <= energy * energy * squares + sum * sum * energy

    // Dividing by the energy leaves the inequality in its usual form.
    prove sum * sum <= squares * energy
  }
}

proof fn cut_is_bound(reach: Reach, ceiling: Boldness, cut: Int, root: Int) {
  require 0 <= cut < cut_count,
    root >= 0,
    reach.squares[cut] * ceiling.energy < (root + 1) * (root + 1)
  claim reach.is_bound(cut * reach.cut_step * ceiling.total + root, ceiling)

  spec level = cut * reach.cut_step
  prove every shares: List<Int> {
    every strengths: List<u8> {
      if reach.holds(shares) and shares.size == strengths.size and ceiling.admits(strengths) {
        weighted_sum(shares, strengths) <= level * ceiling.total + root
      }
    }
  } by {
    cut_in_two(shares, strengths, level, shares.size)
    cauchy_schwarz(shares, strengths, level, ceiling.energy, root)
  }
}
