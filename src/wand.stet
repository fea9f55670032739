// Finds the best formulas by block-max WAND (Ding and Suel, 2011).
//
// Each wish has a cursor on its ingredient's list, and the cursors only move forward. In each step:
//
// 1. The lists' ceilings are added up in the order of their cursors until they beat the threshold.
//    That cursor's formula is the pivot, and nothing before it can win.
// 2. The ceilings of the blocks around the pivot are added up. If they can't beat the threshold,
//    nothing can until one of those blocks ends or another list joins in, so the cursors jump
//    there.
// 3. Otherwise the pivot is scored, and blocks are unpacked only while it can still win.

import ./blocks { Formula }
import ./posting_list { Buffer, PostingList }
import ./ranking { Leaders, Match, Places }

// With at most `max_terms` weights of this size, a score always fits in 64 bits.
pub const max_weight = 1_000_000_000_000
pub const max_terms = 1 << 15

pub type Weight = Int where 1 <= it <= max_weight

pub data Term { weight: Weight, list: PostingList }

// `unpacked` says, for each term, how many of its blocks were unpacked.
pub data Outcome { matches: List<Match>, unpacked: List<Size> }

// Where a cursor rests when its list has ended.
const past_end = blocks.max_formula + 1

// A place in a posting list. The list has nothing before `at` that's still of interest. If the
// block is unpacked, `at` is the formula at `buffer[position]`. If not, it's just some number in
// the block's range, which is what lets a cursor pass through a block without unpacking it.
type Cursor {
  weight: Weight,
  list: read PostingList,
  at: Int = 0,
  block: Int = -1,
  block_last: Int = 0,
  block_bound: Int = 0,
  is_unpacked: Bool = false,
  position: Size = 0,
  buffer: Buffer,
  unpacked_count: Size = 0,
}

fn Cursor.new(term: Term) -> Cursor {
  var cursor = Cursor { weight: term.weight, list: term.list, buffer: posting_list.new_buffer() }
  cursor.skip_to(1)
  cursor
}

fn Cursor.list_bound(self) -> Int { @weight * @list.ceiling }

// Never unpacks anything.
inline fn Cursor.skip_to(edit self, target: Int) {
  if target <= @at { return }
  if target > @block_last { return @enter_block_of(target) }
  if not @is_unpacked {
    @at = target
    return
  }

  while @buffer[@position].formula < target { @position += 1 }
  @at = @buffer[@position].formula
}

fn Cursor.enter_block_of(edit self, target: Int) {
  @is_unpacked = false
  @block += 1
  while @block < @list.blocks.size and @list.blocks[@block].label.last < target { @block += 1 }
  if @list.blocks.get(@block) is some(block) {
    (@at, @block_last, @block_bound) = (target, block.label.last, @weight * block.label.ceiling)
  } else {
    (@at, @block_last, @block_bound) = (past_end, past_end, 0)
  }
}

// This is the only place where a search unpacks a block, so the count can't miss one.
fn Cursor.unpack(edit self) {
  @list.unpack(@block, edit @buffer)
  @unpacked_count += 1
  @is_unpacked = true
  @position = 0
  while @buffer[@position].formula < @at { @position += 1 }
  @at = @buffer[@position].formula
}

// Only for a cursor that's unpacked or has passed the formula.
fn Cursor.strength_in(self, formula: Int) -> u8 {
  if @at == formula { @buffer[@position].strength } else { 0 }
}

// Returns how many cursors are at or before the pivot, or none if nothing more can win.
inline fn count_to_pivot(cursors: [Cursor], order: [Size], threshold: Int) -> Size? {
  var bound = 0
  for rank, index in order {
    bound += cursors[index].list_bound()
    if bound > threshold {
      pivot = cursors[index].at
      if pivot == past_end { return none }
      var count = rank + 1
      while count < order.size and cursors[order[count]].at == pivot { count += 1 }
      return count
    }
  }

  none
}

// Returns the pivot's score, or gives up as soon as it's plain that it can't beat the threshold.
inline fn score_pivot(edit cursors: [Cursor], group: [Size], pivot: Int, threshold: Int) -> Int? {
  loop {
    // A packed block counts for its ceiling. The highest is unpacked first, as it can fall
    // furthest.
    var bound = 0, highest_bound = 0, highest: Size? = none
    for index in group {
      cursor = cursors[index]
      if cursor.is_unpacked or cursor.at > pivot {
        bound += cursor.weight * cursor.strength_in(pivot)
      } else {
        bound += cursor.block_bound
        if cursor.block_bound > highest_bound {
          (highest_bound, highest) = (cursor.block_bound, index)
        }
      }
    }

    if bound <= threshold { return none }
    cursors[highest else return bound].unpack()
  }
}

// Puts `order` back in order after its first `count` cursors have moved forward.
inline fn reorder(cursors: [Cursor], edit order: [Size], count: Size) {
  for start in reverse 0..count {
    moved = order[start]
    var rank = start
    while rank + 1 < order.size and cursors[order[rank + 1]].at < cursors[moved].at {
      order[rank] = order[rank + 1]
      rank += 1
    }

    order[rank] = moved
  }
}

pub fn search(terms: [Term], formula_count: Formula, places: Places) -> Outcome {
  require terms.size <= max_terms

  var leaders = Leaders.new(places), threshold = 0
  var cursors = terms.map(term => Cursor.new(term))
  var order = List<Size>.filled_by(terms.size, index => index)
  reorder(cursors, edit order, order.size)
  while count_to_pivot(cursors, order, threshold) is some(count) {
    pivot = cursors[order[count - 1]].at

    // `bound` holds for every formula from the pivot up to, but not including, `next`.
    var bound = 0, next = if count < order.size { cursors[order[count]].at } else { past_end }
    for index in order[..count] {
      edit cursor = cursors[index]
      cursor.skip_to(pivot)
      if cursor.at == pivot {
        bound += cursor.block_bound
        next = min(next, cursor.block_last + 1)
      } else {
        next = min(next, cursor.at)
      }
    }

    if bound > threshold {
      next = pivot + 1
      if score_pivot(edit cursors, order[..count], pivot, threshold) is some(score) {
        strengths = cursors.map(cursor => cursor.strength_in(pivot))
        leaders.admit(Match { formula: u32(pivot), score, strengths })
        threshold = leaders.threshold()
      }
    }

    for index in order[..count] { cursors[index].skip_to(next) }
    reorder(cursors, edit order, count)
  }

  Outcome {
    matches: leaders.finish(formula_count, terms.size),
    unpacked: cursors.map(cursor => cursor.unpacked_count),
  }
}
