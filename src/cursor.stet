// A search's place in the posting list of one wish. It only moves forward, and only reads labels.

import ./blocks { cell_size }
import ./plan { Weight }
import ./posting_list { PostingList }

// Where a cursor rests when its list has ended.
pub const past_end = posting_list.max_formulas

// The list has nothing before `at` that's still of interest. That's just some position in a block's
// range, which is what lets a cursor pass through a block without unpacking it.
pub type Cursor {
  pub readonly weight: Weight,
  pub readonly list: read PostingList,
  pub readonly at: Int = 0,
  pub readonly block_last: Int = -1,
  pub readonly block_ceiling: u8 = 0,
}

pub fn Cursor.new(weight: Weight, list: PostingList) -> Cursor {
  var cursor = Cursor { weight, list }
  cursor.skip_to(0)
  cursor
}

pub inline fn Cursor.skip_to(edit self, target: Size) {
  if target <= @block_last {
    @at = max(@at, target)
    return
  }

  for cell in target / cell_size..@list.cell_count() {
    label = @list.label(cell)
    last = cell * cell_size + label.last
    if label.count > 0 and last >= target {
      (@at, @block_last, @block_ceiling) = (max(target, cell * cell_size), last, label.ceiling)
      return
    }
  }

  (@at, @block_last, @block_ceiling) = (past_end, past_end, 0)
}
