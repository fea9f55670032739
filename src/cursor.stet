// A search's place in the posting list of one term. It only moves forward, and only reads labels.

import ./blocks { cell_size }
import ./plan { WeightOrZero }
import ./posting_list { PostingList }

// Where a cursor rests when its list has ended.
pub const past_end = posting_list.max_formulas

// The list has nothing before `at` that's still of interest. That's just some position in a block's
// range, which is what lets a cursor pass through a block without unpacking it.
pub type Cursor {
  pub readonly weight: WeightOrZero,
  pub readonly list: read PostingList,
  pub readonly at: Int = 0,
  pub readonly block_last: Int = -1,
  pub readonly block_ceiling: u8 = 0,
}
  claim 0 <= @at <= past_end and @at <= @block_last + 1 and @block_last <= past_end
  claim @block_last < past_end or @at == past_end
  claim if @list.is_sound() {
    every position in @at..@block_last + 1 { @list.strength(position) <= @block_ceiling }
  }

// Whether it has got as far as `start`, and has passed no posting since.
pub spec fn Cursor.is_next_after(self, start: Int) -> Bool {
  start <= @at
    and if @list.is_sound() {
      every position in start..@at { @list.strength(position) == 0 }
    }
}

pub fn Cursor.new(weight: WeightOrZero, list: PostingList) -> Cursor {
  claim result.weight == weight and identical(result.list, list) and result.is_next_after(0)

  var cursor = Cursor { weight, list }
  cursor.skip_to(0)
  cursor
}

// Whether it's the earlier cursor, moved on to `target` or to its next posting's block after that.
pub spec fn Cursor.has_skipped(self, earlier: Cursor, target: Int) -> Bool {
  @weight == earlier.weight and identical(@list, earlier.list) and every start in 0..target + 1 {
    if earlier.is_next_after(start) and target <= past_end { @is_next_after(target) }
  }
}

pub inline fn Cursor.skip_to(edit self, target: Size) {
  claim @has_skipped(old self, target)

  proof if @list.is_sound() { posting_list.labels_are_true(@list) }
  if target <= @block_last {
    @at = max(@at, target)
    return
  }

  for cell in target / cell_size..@list.cell_count() {
    label = @list.label(cell)
    last = cell * cell_size + label.last
    if label.count > 0 and last >= target {
      (@at, @block_last, @block_ceiling) = (max(target, cell * cell_size), last, label.ceiling)
      return
    }
  }

  (@at, @block_last, @block_ceiling) = (past_end, past_end, 0)
}
