// The order of results, and the best few formulas that a search has seen so far.

import ./formula { Formula }

pub data Scored { formula: Formula, score: Int }

// A higher score wins, and a tie goes to the earlier formula.
pub fn outranks(a: Scored, b: Scored) -> Bool {
  a.score > b.score or (a.score == b.score and a.formula < b.formula)
}

pub type Places = Int where it >= 1

// The heap has the worst leader first, since that's the one to be replaced.
pub type Leaders { places: Places, heap: Heap<Scored> }

pub fn Leaders.new(places: Places) -> Leaders { Leaders { places, heap: Heap() } }

// The score that the next formula has to beat. Formulas come in order, so one that only equals the
// worst leader has lost the tie.
pub fn Leaders.threshold(self) -> Int {
  if @heap.size == @places and @heap.peek() is some(worst) { worst.score } else { 0 }
}

// The formula has to be later than any that was admitted before it.
pub fn Leaders.admit(edit self, take found: Scored) {
  require found.score > @threshold()

  if @heap.size == @places {
    @heap.replace_first(found, (a, b) => outranks(b, a))
  } else {
    @heap.push(found, (a, b) => outranks(b, a))
  }
}

// Returns the leaders, best first. If there are places left, every formula that scores above 0 is a
// leader already, so they go to the earliest of the others.
pub fn Leaders.finish(take self, formula_count: Formula) -> List<Scored> {
  claim every i in 1..result.size {
    result[i - 1].score >= result[i].score
      and if result[i - 1].score == result[i].score { result[i - 1].formula <= result[i].formula }
  }

  Leaders { places, heap } = take self
  var ranked = heap.into_list()
  if ranked.size < places {
    placed = Set.of(ranked.map(found => found.formula))
    for formula in 1..=formula_count {
      if ranked.size == places { break }
      if not placed.has(formula) { ranked.push(Scored { formula, score: 0 }) }
    }
  }

  ranked.sort_with(outranks)
  ranked
}
