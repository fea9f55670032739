// The order of results, and the best few formulas that a search has seen so far.

part proofs/ranking

import ./formula { Formula }

// `strengths` has one strength for each term, which is 0 if the formula lacks that ingredient.
pub data Match { formula: Formula, score: Int, strengths: List<u8> }

// A higher score wins, and a tie goes to the earlier formula.
pub fn outranks(a: Match, b: Match) -> Bool {
  claim result == (a.score > b.score or (a.score == b.score and a.formula < b.formula))

  (a.score > b.score) | ((a.score == b.score) & (a.formula < b.formula))
}

pub type Places = Int where it >= 1

// A floor is a score that a formula has to beat to be worth finding. It rises as winners are found,
// and starts as one of these two.
//
// Every score beats `no_floor`, so even a formula that's in none of the lists has to be found.
// `blank_floor` passes over those, and they're filled in at the end if places are left.
pub const no_floor = -1
pub const blank_floor = 0

// The spec's rule. `everyone` has a match for every formula that qualifies, as scoring them all
// would give.
pub spec fn is_ranking(ranked: [Match], everyone: [Match], places: Int) -> Bool {
  ranked.size == min(places, everyone.size)
    and (every found in ranked { everyone.has(found) })
    and (every i in 1..ranked.size { outranks(ranked[i - 1], ranked[i]) })
    and every rival in everyone {
      ranked.has(rival) or every found in ranked { outranks(found, rival) }
    }
}

// Whether there's a match for each formula in turn.
pub spec fn is_everyone(everyone: [Match], formula_count: Int, term_count: Int) -> Bool {
  everyone.size == formula_count and every i, found in everyone {
    found.formula == i + 1 and found.score >= 0 and found.strengths.size == term_count
  }
}

// Whether only the formulas with none of the terms' ingredients score 0, as they do when no weight
// is 0.
pub spec fn zeros_are_blank(everyone: [Match]) -> Bool {
  every found in everyone {
    if found.score == 0 {
      every strength in found.strengths { strength == 0 }
    }
  }
}

pub spec fn times_listed(matches: [Match], formula: Int) -> Int {
  matches.count(found => found.formula == formula)
}

// How many of the matches do at least as well as a formula with this score.
pub spec fn ahead_of(matches: [Match], formula: Int, score: Int) -> Int {
  matches.count(found => found.score > score or (found.score == score and found.formula <= formula))
}

// Whether a formula with this score is one of the matches, or has no right to be: it isn't above
// the floor, or enough of them are ahead of it to take every place.
pub spec fn accounts_for(
  matches: [Match],
  places: Int,
  floor: Int,
  formula: Int,
  score: Int,
) -> Bool {
  score <= floor
    or ahead_of(matches, formula, score) >= places
    or matches.any(found => found.formula == formula and found.score == score)
}

// Formulas wait in `early` until every place is taken, and then move to the heap. That has the
// worst leader first, since it's the one to be replaced.
pub type Leaders {
  pub readonly places: Places,
  pub readonly floor: Int,
  early: List<Match> = [],
  heap: Heap<Match>,
}
  claim if @heap.size == 0 {
    @early.size < @places
  } else {
    @heap.size == @places and @early.size == 0
  }
  claim is_heap(@heap.items(), (a, b) => outranks(b, a))
  claim every found in @heap.items() { found.score > @floor }
  claim every found in @early { found.score > @floor }

pub spec fn Leaders.matches(self) -> [Match] {
  if @heap.size == 0 { @early } else { @heap.items() }
}

pub spec fn Leaders.account_for(self, formula: Int, score: Int) -> Bool {
  accounts_for(@matches(), @places, @floor, formula, score)
}

// Whether these leaders account for every formula that the earlier ones did.
pub spec fn Leaders.follow(self, earlier: Leaders) -> Bool {
  @places == earlier.places and @floor == earlier.floor and every formula: Formula {
    every score: Int {
      if earlier.account_for(formula, score) { @account_for(formula, score) }
    }
  }
}

// No score up to `floor` is of interest, even while there are places left.
pub fn Leaders.new(places: Places, floor: Int = blank_floor) -> Leaders {
  claim result.places == places and result.floor == floor and result.matches().size == 0

  Leaders { places, floor, heap: Heap() }
}

// The score that this formula has to beat. A later one has to beat at least as much.
pub fn Leaders.threshold(self, formula: Formula) -> Int {
  claim result >= @floor

  // Passing over a formula that doesn't beat it loses nothing, even in a tie. That also goes for
  // an earlier one, if it's later than all the leaders.
  claim every other: Formula {
    every score: Int {
      if score <= result
          and (other >= formula or every found in @matches() { found.formula <= other }) {
        @account_for(other, score)
      }
    }
  }

  if @heap.size == @places and @heap.peek() is some(worst) {
    worst.score - Int(formula < worst.formula)
  } else {
    @floor
  }
}

// Keeps the formula if it beats its threshold. Formulas may come in any order.
pub fn Leaders.offer(edit self, take found: Match) {
  spec before = (old self).matches()
  spec offered = old found
  claim @follow(old self) and @account_for(offered.formula, offered.score)

  // It takes a place from each formula that it's ahead of, and from no other.
  claim every formula: Formula {
    every score: Int {
      if score > @floor {
        ahead_of(@matches(), formula, score)
          >= min(@places, ahead_of(before + [offered], formula, score))
      }
    }
  }

  // Nothing is made up or repeated.
  claim every kept in @matches() { kept == offered or before.has(kept) }
  claim every formula: Formula {
    times_listed(@matches(), formula) <= times_listed(before + [offered], formula)
  }

  proof worst_is_first(self)
  if found.score <= @threshold(found.formula) { return }
  if @heap.size == @places {
    @heap.replace_first(found, (a, b) => outranks(b, a))
    proof worst_is_replaced(before, offered)
    return
  }

  @early.push(found)
  if @early.size == @places {
    @heap = Heap.of(replace(edit @early, []), (a, b) => outranks(b, a))
  }
}

// Whether these are the earlier leaders with some others merged in: they account for all that
// either did, and nothing is made up or repeated.
pub spec fn Leaders.has_merged(self, earlier: Leaders, others: [Match]) -> Bool {
  @follow(earlier)
    and (every formula: Formula {
      every score: Int {
        if accounts_for(others, @places, @floor, formula, score) { @account_for(formula, score) }
      }
    })
    and (every kept in @matches() { others.has(kept) or earlier.matches().has(kept) })
    and every formula: Formula {
      times_listed(@matches(), formula)
        <= times_listed(earlier.matches(), formula) + times_listed(others, formula)
    }
}

pub fn Leaders.offer_all(edit self, take others: List<Match>) {
  claim @has_merged(old self, old others)

  spec before = @matches()
  spec offered = others
  for done, found in take others {
    invariant @follow(old self)
    invariant every i in 0..done { @account_for(offered[i].formula, offered[i].score) }
    invariant every formula: Formula {
      every score: Int {
        if score > @floor {
          ahead_of(@matches(), formula, score)
            >= min(@places, ahead_of(offered[..done], formula, score))
        }
      }
    }

    invariant every formula: Formula {
      times_listed(@matches(), formula)
        <= times_listed(before, formula) + times_listed(offered[..done], formula)
    }

    @offer(found)
  }
}

pub fn Leaders.into_unordered(take self) -> List<Match> {
  claim result == (old self).matches() and result.size <= (old self).places

  Leaders { early, heap, .. } = take self
  if heap.is_empty() { early } else { heap.into_list() }
}

pub spec fn Leaders.are_best_of(self, everyone: [Match]) -> Bool {
  (every found in @matches() { everyone.has(found) })
    and (every formula: Formula { times_listed(@matches(), formula) <= 1 })
    and every rival in everyone { @account_for(rival.formula, rival.score) }
}

// Whether they're the best of these formulas. With `no_floor` any formulas will do. `blank_floor`
// needs them all, since those that it passes over have to be filled in.
pub spec fn Leaders.can_rank(self, everyone: [Match], formula_count: Int, term_count: Int) -> Bool {
  @are_best_of(everyone)
    and if @floor == blank_floor {
      is_everyone(everyone, formula_count, term_count) and zeros_are_blank(everyone)
    } else {
      everyone.all_distinct(found => Int(found.formula))
        and every found in everyone { found.score > @floor }
    }
}

// Returns the leaders, best first. If there are places left, every formula that scores above the
// floor is a leader already. With `blank_floor`, they go to the earliest of the others.
pub fn Leaders.finish(take self, formula_count: Formula, term_count: Size) -> List<Match> {
  claim every i in 1..result.size {
    result[i - 1].score >= result[i].score
      and if result[i - 1].score == result[i].score { result[i - 1].formula <= result[i].formula }
  }

  // If the leaders are true and account for everyone, that's exactly the spec's ranking.
  claim every everyone: List<Match> {
    if (old self).can_rank(everyone, formula_count, term_count) {
      is_ranking(result, everyone, (old self).places)
    }
  }

  (places, floor) = (@places, @floor)
  var ranked = @into_unordered()
  spec leaders = ranked
  if floor == blank_floor and ranked.size < places {
    fill(edit ranked, places, formula_count, term_count)
  }

  spec unsorted = ranked
  ranked.sort_with(outranks)
  prove every everyone: List<Match> {
    if (old self).can_rank(everyone, formula_count, term_count) {
      is_ranking(ranked, everyone, places)
    }
  } by {
    if floor == blank_floor and leaders.size < places {
      filled_are_best(old self, unsorted, everyone, term_count)
    } else {
      unfilled_are_best(old self, everyone)
    }
  }

  ranked
}

// Gives the places that are left to the earliest formulas that have none.
fn fill(edit ranked: List<Match>, places: Places, formula_count: Formula, term_count: Size) {
  require ranked.size <= places
  claim any end in 0..formula_count + 1 {
    is_filled(ranked, old ranked, end, term_count)
      and ranked.size <= places
      and (end == formula_count or ranked.size == places)
  }

  placed = Set.of(ranked.map(found => found.formula))
  var formula = u32(0)
  while ranked.size < places and formula < formula_count {
    invariant is_filled(ranked, old ranked, formula, term_count)
      and ranked.size <= places
      and formula <= formula_count

    formula += 1
    prove placed.has(formula) == (times_listed(old ranked, formula) > 0)
    if placed.has(formula) { continue }
    ranked.push(Match { formula, score: 0, strengths: List.filled(term_count, 0) })
  }
}
