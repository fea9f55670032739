// Scores a stretch of neighboring formulas together, one wish at a time.
//
// The stretch is divided into cells. No formula in a cell can score more than the cell's best score
// so far plus the ceilings of the wishes that are still to come, and the cell is live while that
// beats the threshold. A block is unpacked only if it overlaps a live cell.
//
// Skipping a block leaves some scores too low, but only in cells where the true ones can't beat the
// threshold either. So each score that does beat it is exact.

import ./cursor { Cursor, past_end }

const cell_bits = 5
const cell_size = 1 << cell_bits
const cell_count = 64  // A u64 has a bit for each.

pub const max_size = cell_size * cell_count

pub type Stretch {
  start: Int = 0,
  scores: [Int; max_size] = [0; max_size],
  best: [Int; cell_count] = [0; cell_count],
  to_come: [Int; cell_count] = [0; cell_count],

  // For each wish, the highest ceiling of the blocks that overlap each cell.
  ceilings: List<[u8; cell_count]>,

  // The wishes with the fewest blocks for their weight go first, as they rule out cells cheaply.
  turns: List<Size>,
}

pub fn Stretch.new(cursors: [Cursor]) -> Stretch {
  var turns = List<Size>.filled_by(cursors.size, wish => wish)
  turns.sort_by(wish => F64(cursors[wish].list.blocks.size) / F64(cursors[wish].weight))
  Stretch { ceilings: List.filled(cursors.size, [u8(0); cell_count]), turns }
}

// Scores the formulas from `start` up to `end`, and moves the cursors past them. No cursor may be
// before `start`.
pub simd fn Stretch.score(edit self, edit cursors: [Cursor], start: Int, end: Int, threshold: Int) {
  require 1 <= start < end <= past_end, end - start <= max_size

  @start = start
  @scores.fill(0)
  @best.fill(0)
  @to_come.fill(0)
  for wish, cursor in cursors { @add_ceilings(wish, cursor, end) }
  for turn in 0..@turns.size {
    wish = @turns[turn]
    edit cursor = cursors[wish]
    @add_strengths(edit cursor, end, @live_cells(threshold))
    for cell in 0..cell_count { @to_come[cell] -= cursor.weight * @ceilings[wish][cell] }
  }
}

inline fn cell_of(offset: Int) -> Int { offset >> cell_bits }

inline fn Stretch.add_ceilings(edit self, wish: Size, cursor: Cursor, end: Int) {
  start = @start
  edit ceilings = @ceilings[wish]
  ceilings.fill(0)
  cursor.preview(end, (first, last, ceiling) => {
    for cell in cell_of(first - start)..=cell_of(last - start) {
      ceilings[cell] = max(ceilings[cell], ceiling)
    }
  })

  for cell in 0..cell_count { @to_come[cell] += cursor.weight * ceilings[cell] }
}

inline fn Stretch.live_cells(self, threshold: Int) -> u64 {
  var live = u64(0)
  for cell in 0..cell_count {
    live |= if @best[cell] + @to_come[cell] > threshold { u64(1) << cell } else { 0 }
  }

  live
}

inline fn Stretch.add_strengths(edit self, edit cursor: Cursor, end: Int, live: u64) {
  start = @start
  weight = cursor.weight
  while cursor.at < end {
    // The cursor goes straight to the next live cell, past any blocks that end before it.
    first_cell = cell_of(cursor.at - start)
    live_ahead = live >> first_cell
    if live_ahead == 0 { break }
    if live_ahead & 1 == 0 {
      cursor.skip_to(min(start + (first_cell + live_ahead.trailing_zeros()) * cell_size, end))
      continue
    }

    cursor.read_block(end, posting => {
      offset = posting.formula - start
      score = @scores[offset] + weight * posting.strength
      @scores[offset] = score
      @best[cell_of(offset)] = max(@best[cell_of(offset)], score)
    })
  }

  cursor.skip_to(end)
}

// Calls `visit`, in order, with each formula whose score beats the threshold, and that score.
pub inline fn Stretch.each_above(self, threshold: Int, visit: fn(Int, Int)) {
  for cell, best in @best {
    if best <= threshold { continue }
    for offset in cell * cell_size..(cell + 1) * cell_size {
      if @scores[offset] > threshold { visit(@start + offset, @scores[offset]) }
    }
  }
}
