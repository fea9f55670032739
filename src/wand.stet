// Finds the best formulas by block-max WAND (Ding and Suel, 2011).
//
// Each wish has a cursor on its ingredient's list. In each step:
//
// 1. The lists' ceilings are added up in the order of their cursors until they beat the threshold.
//    That cursor's formula is the pivot, and nothing before it can win.
// 2. The ceilings of the blocks around the pivot are added up. If they can't beat the threshold,
//    nothing can until one of those blocks ends or another list joins in, so the cursors jump
//    there.
// 3. Otherwise a stretch of formulas is scored, starting at the pivot, and its blocks are skipped
//    by their ceilings too. The paper scores just the pivot, but these lists are so dense that the
//    next pivot is usually close by, and finding each one costs more than scoring it.

import ./formula { Formula }
import ./v1/blocks { block_size }
import ./cursor { Cursor, Weight, past_end }
import ./v1/posting_list { PostingList }
import ./ranking { Leaders, Places, Scored }
import ./stretch { Stretch }

// With no more than this many of the largest weight, a score always fits in 64 bits.
pub const max_terms = 1 << 15

// With many wishes some block ends every few formulas, and a stretch passes those more cheaply than
// one jump after another would.
const min_jump = 32

pub data Term { weight: Weight, list: PostingList }

// `strengths` has one strength for each term, which is 0 if the formula lacks that ingredient.
pub data Match { formula: Formula, score: Int, strengths: List<u8> }

// `unpacked` says, for each term, how many of its blocks were unpacked.
pub data Outcome { matches: List<Match>, unpacked: List<Size> }

spec fn is_in_order(above: Match, below: Match) -> Bool {
  above.score > below.score or (above.score == below.score and above.formula <= below.formula)
}

pub fn search(terms: [Term], formula_count: Formula, places: Places) -> Outcome {
  require terms.size <= max_terms

  // Nobody is listed below a lower score, or below a later formula with the same score.
  claim if succeeds {
    every i in 1..result.matches.size { is_in_order(result.matches[i - 1], result.matches[i]) }
  }

  var cursors = terms.map(term => Cursor.new(term.weight, term.list))
  var order = List<Size>.filled_by(terms.size, wish => wish)
  var leaders = Leaders.new(places), scorer = Stretch.new(cursors)
  loop {
    threshold = leaders.threshold()
    order.sort_by(wish => cursors[wish].at)
    pivot = find_pivot(cursors, order, threshold) else break
    (bound, bound_end) = block_bound(edit cursors, pivot)
    if bound <= threshold and bound_end - pivot >= min_jump {
      for edit cursor in cursors { cursor.skip_to(bound_end) }
      continue
    }

    // The first stretches are short, since the threshold is still rising quickly.
    end = min(pivot + pivot.clamp(block_size, stretch.max_size), past_end)
    scorer.score(edit cursors, pivot, end, threshold)
    scorer.each_above(threshold, (formula, score) => {
      if score > leaders.threshold() { leaders.admit(Scored { formula: u32(formula), score }) }
    })
  }

  Outcome {
    matches: leaders.finish(formula_count).map(scored => explain(terms, scored)),
    unpacked: cursors.map(cursor => cursor.unpacked_count),
  }
}

// Returns none if no formula that's left can win.
fn find_pivot(cursors: [Cursor], order: [Size], threshold: Int) -> Int? {
  var bound = 0
  for wish in order {
    cursor = cursors[wish]
    if cursor.at == past_end { break }
    bound += cursor.weight * cursor.list.ceiling
    if bound > threshold { return cursor.at }
  }

  none
}

// Brings the cursors up to the pivot. Returns the most that a formula there can score, and the
// first formula for which that may not hold.
fn block_bound(edit cursors: [Cursor], pivot: Int) -> (Int, Int) {
  var bound = 0, end = past_end
  for edit cursor in cursors {
    cursor.skip_to(pivot)
    if cursor.at == pivot {
      bound += cursor.weight * cursor.block_ceiling
      end = min(end, cursor.block_last + 1)
    } else {
      end = min(end, cursor.at)
    }
  }

  (bound, end)
}

// Looks up a winner's strengths. Its blocks were all unpacked to score it, so this unpacks no
// others.
fn explain(terms: [Term], scored: Scored) -> Match {
  claim if succeeds {
    result.formula == scored.formula and result.score == scored.score
  }

  Scored { formula, score } = scored

  // A formula that only fills an empty place was never scored.
  if score == 0 {
    return Match { formula, score, strengths: List.filled(terms.size, 0) }
  }

  strengths = terms.map(term => term.list.strength_in(formula))
  var total = 0
  for i, term in terms { total += term.weight * strengths[i] }
  if total != score { panic("a winner's contributions don't add up to its score") }
  Match { formula, score, strengths }
}
