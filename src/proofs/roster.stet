// Why adding up a roster's gaps gives back its formulas.

part of roster

spec fn Roster.gap(self, i: Int) -> Int {
  if 0 <= i < @size - 1 { gap_at(@gaps, @width, i) } else { 0 }
}

proof fn gaps_are_loaded(roster: Roster) {
  claim every i in 0..roster.size - 1 {
    roster.gap(i) == match roster.width {
      1 => Int(roster.gaps[i])
      2 => Int(roster.gaps.load_le16(2 * i))
      else => Int(roster.gaps.load_le32(4 * i))
    }
  }
}

proof fn gaps_add_up(roster: Roster, formulas: [Formula], offset: Int) {
  require roster.lists(formulas), 0 <= offset < roster.size
  claim formulas[offset] == roster.first + offset + range_list(0, offset).sum(i => roster.gap(i))

  if offset > 0 { gaps_add_up(roster, formulas, offset - 1) }
}
