// Finds the best formulas of one segment by block-max WAND (Ding and Suel, 2011).
//
// Each wish has a cursor on its ingredient's list. In each step:
//
// 1. The lists' ceilings are added up in the order of their cursors until they beat the threshold.
//    That cursor's formula is the pivot, and nothing before it can win.
// 2. The ceilings of the blocks around the pivot are added up. If they can't beat the threshold,
//    nothing can until one of those blocks ends or another list joins in, so the cursors jump
//    there.
// 3. Otherwise a stretch of formulas is scored, starting at the pivot's cell, and its blocks are
//    skipped by their ceilings too. The paper scores just the pivot, but these lists are so dense
//    that the next pivot is usually close by, and finding each one costs more than scoring it.

import ./blocks { cell_size }
import ./boldness { Boldness }
import ./cursor { Cursor, past_end }
import ./plan { Plan, rough }
import ./posting_list { PostingList }
import ./ranking { Leaders, Match, Places }
import ./stretch { Stretch }

// With many wishes some block ends every few formulas, and a stretch passes those more cheaply than
// one jump after another would.
const min_jump = 32

// Asks for the best `places` of the formulas that score above `floor`.
pub data Goal { places: Places, floor: Int }

// `unpacked` says, for each wish, how many of its blocks were unpacked.
pub data Outcome { matches: List<Match>, unpacked: List<Size> }

// `lists` has one for each wish, and no formula in them may be bolder than `ceiling`. The matches
// are in no order, and each has its position in the segment in place of its formula.
pub simd fn search(plan: Plan, lists: [PostingList], ceiling: Boldness, goal: Goal) -> Outcome {
  require lists.size == plan.weights.size

  outlooks = plan.turns.map(turn => turn.outlook(ceiling))
  inputs = stretch.Inputs { plan, lists, outlooks }
  var cursors = List.filled_by(lists.size, wish => Cursor.new(plan.weights[wish], lists[wish]))
  var order = List<Size>.filled_by(lists.size, wish => wish)
  var leaders = Leaders.new(goal.places, goal.floor), scorer = Stretch.new(lists.size)
  loop {
    threshold = leaders.threshold(past_end)
    order.sort_by(wish => cursors[wish].at)
    pivot = find_pivot(cursors, order, threshold) else break
    (bound, bound_end) = block_bound(edit cursors, pivot)
    if bound <= threshold and bound_end - pivot >= min_jump {
      for edit cursor in cursors { cursor.skip_to(bound_end) }
      continue
    }

    // With no floor the first stretches are short, since the threshold is still rising quickly.
    cell = pivot / cell_size
    length = if goal.floor == 0 { cell.clamp(1, stretch.max_cells) } else { stretch.max_cells }
    end_cell = min(cell + length, lists[0].cell_count())
    scorer.score(inputs, cell, end_cell, plan.target(threshold))
    scorer.each_contender(
      (position, rough_score) => leaders.offer(explain(plan, lists, position, rough_score))
    )
    for edit cursor in cursors { cursor.skip_to(end_cell * cell_size) }
  }

  Outcome { matches: leaders.into_unordered(), unpacked: scorer.unpacked }
}

// Returns none if no formula that's left can win.
fn find_pivot(cursors: [Cursor], order: [Size], threshold: Int) -> Int? {
  var bound = 0
  for wish in order {
    cursor = cursors[wish]
    if cursor.at == past_end { break }
    bound += cursor.weight * cursor.list.ceiling
    if bound > threshold { return cursor.at }
  }

  none
}

// Brings the cursors up to the pivot. Returns the most that a formula there can score, and the
// first formula for which that may not hold.
fn block_bound(edit cursors: [Cursor], pivot: Int) -> (Int, Int) {
  var bound = 0, end = past_end
  for edit cursor in cursors {
    cursor.skip_to(pivot)
    if cursor.at == pivot {
      bound += cursor.weight * cursor.block_ceiling
      end = min(end, cursor.block_last + 1)
    } else {
      end = min(end, cursor.at)
    }
  }

  (bound, end)
}

// Works out a contender's exact score. Its blocks were all unpacked for its rough score, so this
// looks in no others.
inline fn explain(plan: Plan, lists: [PostingList], position: Size, rough_score: u16) -> Match {
  strengths = lists.map(list => list.strength_at(position))
  var score = 0, rough_total = 0
  for turn in plan.turns {
    score += plan.weights[turn.wish] * strengths[turn.wish]
    rough_total += rough(turn.share, strengths[turn.wish])
  }

  if rough_total != rough_score {
    panic("a contender's contributions don't add up to its rough score")
  }

  Match { formula: u32(position), score, strengths }
}
