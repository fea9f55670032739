// The order of results, and the best few formulas that a search has seen so far.

import ./blocks { Formula }

// `strengths` has one strength for each wish, which is 0 if the formula lacks that ingredient.
pub data Match { formula: Formula, score: Int, strengths: List<u8> }

// A higher score wins, and a tie goes to the earlier formula.
pub fn outranks(a: Match, b: Match) -> Bool {
  a.score > b.score or (a.score == b.score and a.formula < b.formula)
}

pub type Places = Int where it >= 1

// The heap has the worst match first, since that's the one to be replaced.
pub type Leaders { places: Places, heap: Heap<Match> }

pub fn Leaders.new(places: Places) -> Leaders { Leaders { places, heap: Heap() } }

// The score that the next formula has to beat. Formulas come in order, so one that only equals the
// worst leader has lost the tie.
pub fn Leaders.threshold(self) -> Int {
  if @heap.size == @places and @heap.peek() is some(worst) { worst.score } else { 0 }
}

// The match has to be for a later formula than any that was admitted before it.
pub fn Leaders.admit(edit self, take found: Match) {
  require found.score > @threshold()

  if @heap.size == @places {
    @heap.replace_first(found, (a, b) => outranks(b, a))
  } else {
    @heap.push(found, (a, b) => outranks(b, a))
  }
}

// Returns the leaders, best first. If there are places left, every formula that scores above 0 is a
// leader already, so they go to the earliest of the others.
pub fn Leaders.finish(take self, formula_count: Formula, wish_count: Size) -> List<Match> {
  Leaders { places, heap } = take self
  var matches = heap.into_list()
  if matches.size < places {
    placed = Set.of(matches.map(found => found.formula))
    for formula in 1..=formula_count {
      if matches.size == places { break }
      if not placed.has(formula) {
        matches.push(Match { formula, score: 0, strengths: List.filled(wish_count, 0) })
      }
    }
  }

  matches.sort_with(outranks)
  matches
}
