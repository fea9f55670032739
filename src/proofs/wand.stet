// Why each of a search's skips passes over no winner.

part of wand

spec fn are_next_after(cursors: [Cursor], plan: Plan, lists: [PostingList], start: Int) -> Bool {
  cursors.size == lists.size == plan.weights.size and every term, cursor in cursors {
    cursor.weight == plan.weights[term]
      and identical(cursor.list, lists[term])
      and cursor.is_next_after(start)
  }
}

// Whether the leaders are true, and each is a different formula from before `end` that qualifies.
spec fn are_true(leaders: Leaders, plan: Plan, sieve: Sieve, end: Int) -> Bool {
  (every found in leaders.matches() {
    is_true(found, plan, sieve.lists) and sieve.passes(found.formula)
  })
    and every position: Formula {
      times_listed(leaders.matches(), position) <= Int(position < end)
    }
}

spec fn are_settled(leaders: Leaders, plan: Plan, sieve: Sieve, end: Int) -> Bool {
  every position in 0..end {
    if sieve.passes(position) {
      leaders.account_for(position, score_at(plan, sieve.lists, position))
    }
  }
}

// The most that a formula can score from the lists whose cursors aren't past it.
spec fn most_at(cursors: [Cursor], position: Int) -> Int {
  cursors.sum(cursor => if cursor.at <= position { cursor.weight * cursor.list.ceiling } else { 0 })
}

// What it does score.
spec fn held_at(cursors: [Cursor], position: Int) -> Int {
  cursors.sum(cursor => cursor.weight * cursor.list.strength(position))
}

proof fn leaders_come_before(leaders: Leaders, end: Int) {
  require every position: Formula {
    times_listed(leaders.matches(), position) <= Int(position < end)
  }

  claim every found in leaders.matches() { found.formula < end } by {
    prove times_listed(leaders.matches(), found.formula) >= 1
  }
}

proof fn only_earlier_cursors(cursors: [Cursor], order: [Size], done: Int) {
  require is_permutation(order.map(term => Int(term)), range_list(0, cursors.size)),
    0 <= done <= order.size
  require every term in order { term < cursors.size }
  require every j in 0..order.size {
    every i in 0..j { cursors[order[i]].at <= cursors[order[j]].at }
  }

  spec end = if done < order.size { cursors[order[done]].at } else { past_end }
  claim every position in 0..end {
    most_at(cursors, position)
      <= order[..done].sum(term => cursors[term].weight * cursors[term].list.ceiling)
  } by {
    permutation_sum(
      order.map(term => Int(term)),
      range_list(0, cursors.size),
      term => most_from(cursors, term, position),
    )
    prove most_at(cursors, position)
      == range_list(0, cursors.size).sum(term => most_from(cursors, term, position))
    prove every term in order[done..] { most_from(cursors, term, position) == 0 }
    prove order[done..].sum(term => most_from(cursors, term, position)) == 0
    sum_le(
      order[..done],
      term => most_from(cursors, term, position),
      term => cursors[term].weight * cursors[term].list.ceiling,
    )
  }
}

spec fn most_from(cursors: [Cursor], term: Int, position: Int) -> Int {
  if cursors.get(term) is some(cursor) and cursor.at <= position {
    cursor.weight * cursor.list.ceiling
  } else {
    0
  }
}

proof fn held_is_score(
  cursors: [Cursor],
  plan: Plan,
  lists: [PostingList],
  start: Int,
  position: Int,
) {
  require are_next_after(cursors, plan, lists, start)
  claim held_at(cursors, position) == score_at(plan, lists, position) >= 0
}

// Whether the leaders account for each formula from `start` on that doesn't beat the threshold.
spec fn settles(threshold: Int, leaders: Leaders, start: Int) -> Bool {
  every position in start..past_end {
    every score in 0..threshold + 1 { leaders.account_for(position, score) }
  }
}

proof fn nothing_before_pivot(
  leaders: Leaders,
  cursors: [Cursor],
  plan: Plan,
  sieve: Sieve,
  start: Int,
  pivot: Int,
  threshold: Int,
) {
  spec lists = sieve.lists

  require are_next_after(cursors, plan, lists, start), every list in lists { list.is_sound() }
  require are_settled(leaders, plan, sieve, start),
    settles(threshold, leaders, start),
    0 <= start,
    pivot <= past_end
  require every position in 0..pivot { most_at(cursors, position) <= threshold }

  claim are_settled(leaders, plan, sieve, pivot)

  prove every position in start..pivot { 0 <= score_at(plan, lists, position) <= threshold } by {
    held_is_score(cursors, plan, lists, start, position)
    prove every cursor in cursors {
      cursor.weight * cursor.list.strength(position)
        <= if cursor.at <= position { cursor.weight * cursor.list.ceiling } else { 0 }
    } by {
      posting_list.labels_are_true(cursor.list)
    }

    prove held_at(cursors, position) <= most_at(cursors, position)
  }
}

proof fn nothing_in_blocks(
  leaders: Leaders,
  cursors: [Cursor],
  plan: Plan,
  sieve: Sieve,
  pivot: Int,
  end: Int,
  threshold: Int,
) {
  spec lists = sieve.lists

  require are_next_after(cursors, plan, lists, pivot), end <= past_end
  require are_settled(leaders, plan, sieve, pivot), settles(threshold, leaders, pivot)
  require every position in pivot..end { held_at(cursors, position) <= threshold }

  claim are_settled(leaders, plan, sieve, end)

  prove every position in pivot..end { 0 <= score_at(plan, lists, position) <= threshold } by {
    held_is_score(cursors, plan, lists, pivot, position)
  }
}
