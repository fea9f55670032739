// Why the leaders end up as the spec's ranking.

part of ranking

proof fn worst_is_first(leaders: Leaders) {
  spec matches = leaders.heap.items()
  claim every found in matches { not outranks(matches[0], found) }
  claim every formula: Formula {
    every score: Int {
      if matches.size > 0 and ahead_of([matches[0]], formula, score) == 1 {
        ahead_of(matches, formula, score) == matches.size
      }
    }
  }
}

pub proof fn counts_are_kept(a: [Match], b: [Match]) {
  require is_permutation(a, b)
  claim every formula: Formula { times_listed(a, formula) == times_listed(b, formula) }
  claim every formula: Formula {
    every score: Int { ahead_of(a, formula, score) == ahead_of(b, formula, score) }
  }

  claim (every found in a { b.has(found) }) and every found in b { a.has(found) }
}

proof fn worst_is_replaced(before: [Match], offered: Match) {
  require before.size > 0,
    outranks(offered, before[0]),
    every found in before { not outranks(before[0], found) }

  spec after = before.with_item_at(0, offered)
  claim every formula: Formula {
    every score: Int {
      ahead_of(after, formula, score)
        >= min(before.size, ahead_of(before + [offered], formula, score))
    }
  }

  claim ahead_of(after, before[0].formula, before[0].score) == before.size
}

// Whether `ranked` has the leaders, and then each other formula up to `end` with a score of 0.
spec fn is_filled(ranked: [Match], leaders: [Match], end: Int, term_count: Int) -> Bool {
  leaders.is_prefix_of(ranked)
    and (every i in leaders.size..ranked.size {
      found = ranked[i]
      1 <= found.formula <= end
        and found.score == 0
        and times_listed(leaders, found.formula) == 0
        and found.strengths.size == term_count
        and every strength in found.strengths { strength == 0 }
    })
    and every formula: Formula {
      times_listed(ranked, formula) == max(times_listed(leaders, formula), Int(1 <= formula <= end))
    }
}

// The same as `is_ranking`, in any order.
spec fn are_best(best: [Match], everyone: [Match], places: Int) -> Bool {
  best.size == min(places, everyone.size)
    and best.all_distinct(found => Int(found.formula))
    and (every found in best { everyone.has(found) })
    and every rival in everyone {
      best.has(rival) or every found in best { outranks(found, rival) }
    }
}

proof fn once_is_distinct(matches: [Match]) {
  require every formula: Formula { times_listed(matches, formula) <= 1 }
  claim matches.all_distinct(found => Int(found.formula))

  if matches.last() is some(last) {
    spec rest = matches[..matches.size - 1]
    prove every formula: Formula {
      times_listed(matches, formula) == times_listed(rest, formula) + Int(last.formula == formula)
    }

    once_is_distinct(rest)
  }
}

proof fn unfilled_are_best(leaders: Leaders, everyone: [Match]) {
  require everyone.all_distinct(found => Int(found.formula)), leaders.are_best_of(everyone)
  require leaders.matches().size >= leaders.places
    or every found in everyone { found.score > leaders.floor }
  claim are_best(leaders.matches(), everyone, leaders.places)

  spec best = leaders.matches()
  once_is_distinct(best)

  pigeonhole(best, found => found, everyone)
  if best.size < leaders.places { pigeonhole(everyone, rival => rival, best) }
}

proof fn filled_up_to(
  leaders: Leaders,
  best: [Match],
  everyone: [Match],
  term_count: Int,
  end: Int,
) {
  require leaders.floor == blank_floor, leaders.can_rank(everyone, everyone.size, term_count)
  require leaders.matches().size < leaders.places,
    is_filled(best, leaders.matches(), end, term_count)
  require 0 <= end <= everyone.size,
    best.size <= leaders.places,
    end == everyone.size or best.size == leaders.places
  claim are_best(best, everyone, leaders.places)

  spec scored = leaders.matches()
  once_is_distinct(best)

  prove every i, found in best {
    1 <= found.formula <= everyone.size and everyone[found.formula - 1] == found
  } by {
    if i >= scored.size { prove everyone[found.formula - 1].score == 0 }
  }

  pigeonhole_in_range(best, found => Int(found.formula), 1, everyone.size + 1)
  prove every rival in everyone {
    if times_listed(best, rival.formula) > 0 { best.has(rival) }
  }

  if end == everyone.size { pigeonhole(everyone, rival => rival, best) }
}

proof fn filled_are_best(leaders: Leaders, best: [Match], everyone: [Match], term_count: Int) {
  require leaders.floor == blank_floor, leaders.can_rank(everyone, everyone.size, term_count)
  require leaders.matches().size < leaders.places
  require any end in 0..everyone.size + 1 {
    is_filled(best, leaders.matches(), end, term_count)
      and best.size <= leaders.places
      and (end == everyone.size or best.size == leaders.places)
  }

  claim are_best(best, everyone, leaders.places)

  prove every end in 0..everyone.size + 1 {
    if is_filled(best, leaders.matches(), end, term_count)
        and best.size <= leaders.places
        and (end == everyone.size or best.size == leaders.places) {
      are_best(best, everyone, leaders.places)
    }
  } by {
    filled_up_to(leaders, best, everyone, term_count, end)
  }
}
