// Finds the best formulas of one segment by block-max WAND (Ding and Suel, 2011).
//
// Each term has a cursor on its ingredient's list. In each step:
//
// 1. The lists' ceilings are added up in the order of their cursors until they beat the threshold.
//    That cursor's formula is the pivot, and nothing before it can win.
// 2. The ceilings of the blocks around the pivot are added up. If they can't beat the threshold,
//    nothing can until one of those blocks ends or another list joins in, so the cursors jump
//    there.
// 3. Otherwise a stretch of formulas is scored, starting at the pivot's cell, and its blocks are
//    skipped by their ceilings too. The paper scores just the pivot, but these lists are so dense
//    that the next pivot is usually close by, and finding each one costs more than scoring it.
//
// Those that score enough but break a condition are then struck out, before they can raise the
// threshold. While that's still `no_floor`, even a formula in none of the lists can win, so none is
// skipped.

part proofs/wand

import ./blocks { cell_size }
import ./boldness { Boldness }
import ./condition { meets }
import ./cursor { Cursor, past_end }
import ./formula { Formula }
import ./plan { Plan, rough, score_in_turn, winners_get_through }
import ./posting_list { PostingList, SegmentSize, strengths_at }
import ./ranking { Leaders, Match, Places, accounts_for, blank_floor, no_floor, times_listed }
import ./sieve { Sieve }
import ./stretch { Stretch }

// With many terms some block ends every few formulas, and a stretch passes those more cheaply than
// one jump after another would.
const min_jump = 32

// Asks for the best `places` of the formulas that meet the conditions and score above `floor`.
pub data Goal { places: Places, floor: Int }

// `unpacked` says, for each term, how many of its blocks were unpacked.
pub data Outcome { matches: List<Match>, unpacked: List<Size> }

// What a search takes on trust: the lists are one segment's, they keep the promises of their
// labels, and no formula in them is bolder than the ceiling.
pub spec fn is_sound(lists: [PostingList], ceiling: Boldness) -> Bool {
  (every list in lists {
    list.is_sound() and list.cell_count() == lists[0].cell_count()
  }) and every position in 0..past_end { ceiling.admits(strengths_at(lists, position)) }
}

// Whether a match has the strengths that the lists have at its position, and they give its score.
pub spec fn is_true(found: Match, plan: Plan, lists: [PostingList]) -> Bool {
  found.strengths == strengths_at(lists, found.formula)
    and found.score == plan.score(found.strengths)
}

pub spec fn score_at(plan: Plan, lists: [PostingList], position: Int) -> Int {
  plan.score(strengths_at(lists, position))
}

// `lists` has one for each term, and no formula in them may be bolder than `ceiling`. The matches
// are in no order, and each has its position in the segment in place of its formula.
pub simd fn search(
  plan: Plan,
  lists: [PostingList],
  formula_count: SegmentSize,
  ceiling: Boldness,
  goal: Goal,
) -> Outcome {
  require lists.size == plan.weights.size, goal.floor >= no_floor

  // Whatever the lists hold, each match is true to them and meets the conditions, and none is there
  // twice.
  claim if succeeds {
    every found in result.matches { is_true(found, plan, lists) and found.score > goal.floor }
  }

  claim if succeeds {
    every found in result.matches {
      found.formula < formula_count and meets(found.strengths, plan.ranges)
    }
  }

  claim if succeeds {
    every position: Formula { times_listed(result.matches, position) <= 1 }
  }

  // If they're sound, nothing that it skipped or struck out could have won a place.
  claim if is_sound(lists, ceiling) {
    succeeds and every position in 0..formula_count {
      if meets(strengths_at(lists, position), plan.ranges) {
        accounts_for(
          result.matches,
          goal.places,
          goal.floor,
          position,
          score_at(plan, lists, position),
        )
      }
    }
  }

  outlooks = plan.turns.map(turn => turn.outlook(ceiling))
  inputs = stretch.Inputs { plan, lists, outlooks }
  sieve = Sieve { ranges: plan.ranges, lists, formula_count }
  var cursors = List.filled_by(lists.size, term => Cursor.new(plan.weights[term], lists[term]))
  var order = List<Size>.filled_by(lists.size, term => term)
  var leaders = Leaders.new(goal.places, goal.floor), scorer = Stretch.new(lists.size)

  // Every formula before `settled` has been dealt with, and none from `next_cell` on has been
  // scored.
  var settled = 0
  spec var next_cell = 0
  spec sound = is_sound(lists, ceiling)
  loop {
    invariant 0 <= next_cell * cell_size <= settled <= past_end
    invariant are_next_after(cursors, plan, lists, settled)
    invariant is_permutation(order.map(term => Int(term)), range_list(0, lists.size))
    invariant are_true(leaders, plan, sieve, next_cell * cell_size)
    invariant if sound { are_settled(leaders, plan, sieve, settled) }

    threshold = leaders.threshold(past_end)
    proof leaders_come_before(leaders, next_cell * cell_size)
    prove settles(threshold, leaders, settled)
    order.sort_by(term => cursors[term].at)
    if settled >= formula_count { break }
    found_pivot = if threshold <= no_floor {
      settled
    } else {
      find_pivot(cursors, order, threshold)
    }

    proof if sound and threshold > no_floor {
      nothing_before_pivot(
        leaders,
        cursors,
        plan,
        sieve,
        settled,
        found_pivot else past_end,
        threshold,
      )
    }

    pivot = found_pivot else break
    (bound, bound_end) = block_bound(edit cursors, pivot)
    if bound <= threshold and bound_end - pivot >= min_jump {
      proof if sound {
        nothing_in_blocks(leaders, cursors, plan, sieve, pivot, bound_end, threshold)
      }

      skip_all(edit cursors, bound_end)
      settled = bound_end
      continue
    }

    // Until other segments have raised the floor, the first stretches are short, since the
    // threshold is still rising quickly.
    cell = pivot / cell_size
    length = if goal.floor <= blank_floor {
      cell.clamp(1, stretch.max_cells)
    } else {
      stretch.max_cells
    }

    end_cell = min(cell + length, lists[0].cell_count())
    target = plan.target(threshold)
    scorer.score(inputs, cell, end_cell, target)
    spec before = leaders
    offer_contenders(plan, sieve, scorer, edit leaders)
    prove every position in pivot..end_cell * cell_size {
      if sound and sieve.passes(position) {
        leaders.account_for(position, score_at(plan, lists, position))
      }
    } by {
      if score_at(plan, lists, position) > threshold {
        winners_get_through(plan, strengths_at(lists, position), ceiling, threshold, outlooks)
        prove inputs.let_through(position, target)
      } else {
        prove before.account_for(position, score_at(plan, lists, position))
      }
    }

    skip_all(edit cursors, end_cell * cell_size)
    settled = end_cell * cell_size
    spec next_cell = end_cell
  }

  Outcome { matches: leaders.into_unordered(), unpacked: scorer.unpacked }
}

inline fn offer_contenders(plan: Plan, sieve: Sieve, scorer: Stretch, edit leaders: Leaders) {
  spec lists = sieve.lists
  proved require lists.size == plan.weights.size
  claim leaders.follow(old leaders)
  claim if every list in lists { list.is_sound() } { succeeds }
  claim every position in 0..past_end {
    if succeeds and scorer.has_contender(position) and sieve.passes(position) {
      leaders.account_for(position, score_at(plan, lists, position))
    }
  }

  claim every found in leaders.matches() {
    (old leaders).matches().has(found)
      or (is_true(found, plan, lists) and sieve.passes(found.formula))
  }

  claim every position: Formula {
    times_listed(leaders.matches(), position)
      <= times_listed((old leaders).matches(), position) + Int(scorer.has_contender(position))
  }

  contenders = scorer.contenders(sieve)
  for done, contender in contenders {
    invariant every i in 0..done {
      position = contenders[i].position
      score = score_at(plan, lists, position)
      position < past_end and 0 <= score <= Int.max_value() and leaders.account_for(position, score)
    }

    invariant every position: Formula {
      times_listed(leaders.matches(), position)
        <= times_listed((old leaders).matches(), position)
          + Int(any i in 0..done { contenders[i].position == position })
    }

    leaders.offer(explain(plan, sieve.lists, contender.position, contender.rough_score))
  }
}

inline fn skip_all(edit cursors: [Cursor], target: Size) {
  claim every term, cursor in cursors { cursor.has_skipped((old cursors)[term], target) }

  for edit cursor in cursors { cursor.skip_to(target) }
}

// Returns none if no formula that's left can win.
fn find_pivot(cursors: [Cursor], order: [Size], threshold: Int) -> Int? {
  proved require is_permutation(order.map(term => Int(term)), range_list(0, cursors.size)),
    threshold > no_floor
  proved require every term in order { term < cursors.size }
  proved require every j in 0..order.size {
    every i in 0..j { cursors[order[i]].at <= cursors[order[j]].at }
  }

  claim if result is some(pivot) {
    pivot < past_end and any cursor in cursors { cursor.at == pivot }
  }

  claim every position in 0..(result else past_end) { most_at(cursors, position) <= threshold }

  var bound = 0
  for done, term in order {
    invariant bound == order[..done].sum(each => cursors[each].weight * cursors[each].list.ceiling)
      and bound <= threshold

    cursor = cursors[term]
    if cursor.at == past_end { return none }
    bound += cursor.weight * cursor.list.ceiling
    if bound > threshold { return cursor.at }
  }

  prove every position in 0..past_end { most_at(cursors, position) <= threshold } by {
    only_earlier_cursors(cursors, order, order.size)
  }

  none
}

// Brings the cursors up to the pivot. Returns the most that a formula there can score, and the
// first formula for which that may not hold.
fn block_bound(edit cursors: [Cursor], pivot: Int) -> (Int, Int) {
  proved require 0 <= pivot < past_end
  proved require every cursor in cursors {
    any start in 0..pivot + 1 { cursor.is_next_after(start) }
  }

  claim every term, cursor in cursors { cursor.has_skipped((old cursors)[term], pivot) }
  claim result.1 <= past_end
  claim if every cursor in cursors { cursor.list.is_sound() } {
    every position in pivot..result.1 { held_at(cursors, position) <= result.0 }
  }

  skip_all(edit cursors, pivot)
  var bound = 0, end = past_end
  for done, cursor in cursors {
    invariant if every each in cursors { each.list.is_sound() } {
      every position in pivot..end { held_at(cursors[..done], position) <= bound }
    }

    if cursor.at == pivot {
      bound += cursor.weight * cursor.block_ceiling
      end = min(end, cursor.block_last + 1)
    } else {
      end = min(end, cursor.at)
    }
  }

  (bound, end)
}

// Works out a contender's exact score. Its blocks were all unpacked for its rough score, so this
// looks in no others.
inline fn explain(plan: Plan, lists: [PostingList], position: Size, rough_score: u16) -> Match {
  proved require lists.size == plan.weights.size
  claim result.formula == position
    and position < past_end
    and is_true(result, plan, lists)
    and result.score >= 0
  claim plan.rough_score(result.strengths, plan.turns.size) == rough_score

  strengths = lists.map(list => list.strength_at(position))
  prove lists[0].strength_at(position) == strengths[0]
  proof score_in_turn(plan, strengths)
  var score = 0, rough_total = 0
  for done, turn in plan.turns {
    invariant score
        == plan.turns[..done].sum(each => plan.weights[each.term] * strengths[each.term])
      and score >= 0
    invariant rough_total == plan.rough_score(strengths, done)

    score += plan.weights[turn.term] * strengths[turn.term]
    rough_total += rough(turn.share, strengths[turn.term])
  }

  if rough_total != rough_score {
    panic("a contender's contributions don't add up to its rough score")
  }

  Match { formula: u32(position), score, strengths }
}
