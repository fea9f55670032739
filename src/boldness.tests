test "a formula is put in the mildest tier whose ceiling isn't below it" {
  for ceiling in tiers {
    for (more_total, more_energy) in [(u32(0), u32(0)), (1, 0), (0, 1)] {
      total = min(ceiling.total + more_total, max_total)
      energy = min(ceiling.energy + more_energy, max_energy)
      expect tiers.find_where(tier => total <= tier.total and energy <= tier.energy)
        == Int(tier_of(total, energy))
    }
  }
}

test "the bound is met by a formula that follows the wishes, or whose total is the limit" {
  var reach = Reach.new(4)
  for share in [u16(3), 4] { reach.add(share) }
  expect reach.most(Boldness { total: 70, energy: 30 * 30 + 40 * 40 }) == 3 * 30 + 4 * 40

  reach = Reach.new(8)
  for _ in 0..100 { reach.add(7) }
  expect reach.most(Boldness { total: 70, energy: 30 * 30 + 40 * 40 }) == 7 * 70
}
