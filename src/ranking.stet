// The order of results, and the best few formulas that a search has seen so far.

import ./formula { Formula }

// `strengths` has one strength for each wish, which is 0 if the formula lacks that ingredient.
pub data Match { formula: Formula, score: Int, strengths: List<u8> }

// A higher score wins, and a tie goes to the earlier formula.
pub fn outranks(a: Match, b: Match) -> Bool {
  (a.score > b.score) | ((a.score == b.score) & (a.formula < b.formula))
}

pub type Places = Int where it >= 1

// Formulas wait in `early` until every place is taken, and then move to the heap. That has the
// worst leader first, since it's the one to be replaced.
pub type Leaders { places: Places, floor: Int, early: List<Match> = [], heap: Heap<Match> }

// No score up to `floor` is of interest, even while there are places left.
pub fn Leaders.new(places: Places, floor: Int = 0) -> Leaders {
  Leaders { places, floor, heap: Heap() }
}

// The score that this formula has to beat. A later one has to beat at least as much.
pub fn Leaders.threshold(self, formula: Formula) -> Int {
  if @heap.size == @places and @heap.peek() is some(worst) {
    worst.score - Int(formula < worst.formula)
  } else {
    @floor
  }
}

// Keeps the formula if it beats its threshold. Formulas may come in any order.
pub fn Leaders.offer(edit self, take found: Match) {
  if found.score <= @threshold(found.formula) { return }
  if @heap.size == @places {
    @heap.replace_first(found, (a, b) => outranks(b, a))
    return
  }

  @early.push(found)
  if @early.size == @places {
    @heap = Heap.of(replace(edit @early, []), (a, b) => outranks(b, a))
  }
}

pub fn Leaders.into_unordered(take self) -> List<Match> {
  Leaders { early, heap, .. } = take self
  if heap.is_empty() { early } else { heap.into_list() }
}

// Returns the leaders, best first. If there are places left, every formula that scores above 0 is a
// leader already, so they go to the earliest of the others.
pub fn Leaders.finish(take self, formula_count: Formula, wish_count: Size) -> List<Match> {
  claim every i in 1..result.size {
    result[i - 1].score >= result[i].score
      and if result[i - 1].score == result[i].score { result[i - 1].formula <= result[i].formula }
  }

  places = @places
  var ranked = @into_unordered()
  if ranked.size < places {
    placed = Set.of(ranked.map(found => found.formula))
    for formula in 1..=formula_count {
      if ranked.size == places { break }
      if placed.has(formula) { continue }
      ranked.push(Match { formula, score: 0, strengths: List.filled(wish_count, 0) })
    }
  }

  ranked.sort_with(outranks)
  ranked
}
