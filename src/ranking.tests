// Offers formula 1 with the first score, and so on, and returns the winners' numbers. The odd
// formulas go first, so that a tie can come from either side.
fn winners(scores: [Int], places: Places) -> List<Int> {
  var leaders = Leaders.new(places)
  for first in 0..2 {
    for i in first..scores.size by 2 {
      leaders.offer(Match { formula: u32(i + 1), score: scores[i], strengths: [] })
    }
  }

  leaders.finish(u32(scores.size), 0).map(found => Int(found.formula))
}

test winners {
  [5, 9, 7], 2       => [2, 3]
  [4, 4, 4, 4], 2    => [1, 2]
  [4, 4, 5, 4], 2    => [3, 1]
  [0, 0, 3, 0, 0], 3 => [3, 1, 2]
  [0, 2], 20         => [2, 1]
  [], 20             => []
}

// With so few scores, most of them tie.
type FewScores = Int where 0 <= it <= 3
type FewPlaces = Int where 1 <= it <= 8

test "the winners are the start of a stable sort by score" (
  scores: List<FewScores>,
  places: FewPlaces,
) {
  everyone = List.filled_by(scores.size, i => i + 1).sorted_by(formula => -scores[formula - 1])
  expect winners(scores, places) == everyone.first_items(places)
}
