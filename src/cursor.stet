// A search's place in the posting list of one wish. It only moves forward.

import ./formula { max_formula }
import ./v1/blocks { Posting }
import ./v1/posting_list { Buffer, PostingList }

pub const max_weight = 1_000_000_000_000

pub type Weight = Int where 1 <= it <= max_weight

// Where a cursor rests when its list has ended.
pub const past_end = max_formula + 1

// The list has nothing before `at` that's still of interest. If the block is unpacked, `at` is the
// formula at `buffer[position]`. If not, it's just some number in the block's range, which is what
// lets a cursor pass through a block without unpacking it.
pub type Cursor {
  pub readonly weight: Weight,
  pub readonly list: read PostingList,
  pub readonly at: Int = 0,
  pub readonly block_last: Int = 0,
  pub readonly block_ceiling: u8 = 0,
  pub readonly unpacked_count: Size = 0,
  block: Int = -1,
  is_unpacked: Bool = false,
  position: Size = 0,
  buffer: Buffer,
}

pub fn Cursor.new(weight: Weight, list: PostingList) -> Cursor {
  var cursor = Cursor { weight, list, buffer: posting_list.new_buffer() }
  cursor.skip_to(1)
  cursor
}

// Never unpacks anything.
pub inline fn Cursor.skip_to(edit self, target: Int) {
  if target <= @at { return }
  if target > @block_last { return @enter_block_of(target) }
  if not @is_unpacked {
    @at = target
    return
  }

  while @buffer[@position].formula < target { @position += 1 }
  @at = @buffer[@position].formula
}

fn Cursor.enter_block_of(edit self, target: Int) {
  @is_unpacked = false
  @block += 1
  while @block < @list.blocks.size and @list.blocks[@block].label.last < target { @block += 1 }
  if @list.blocks.get(@block) is some(block) {
    (@at, @block_last, @block_ceiling) = (target, block.label.last, block.label.ceiling)
  } else {
    (@at, @block_last, @block_ceiling) = (past_end, past_end, 0)
  }
}

// Calls `visit` with the first formula, last formula and ceiling of each block from here up to
// `end`. The first and last blocks are cut to that range.
pub inline fn Cursor.preview(self, end: Int, visit: fn(Int, Int, u8)) {
  var first = @at, number = @block
  while first < end and @list.blocks.get(number) is some(block) {
    visit(first, min(block.label.last, end - 1), block.label.ceiling)
    first = Int(block.label.last) + 1
    number += 1
  }
}

// Calls `visit` with each posting of this block that's before `end`, and moves past them. This is
// the only place where a search unpacks a block, so the count can't miss one.
pub inline fn Cursor.read_block(edit self, end: Int, visit: fn(Posting)) {
  if not @is_unpacked {
    @list.unpack(@block, edit @buffer)
    @unpacked_count += 1
    @is_unpacked = true
    @position = 0
    while @buffer[@position].formula < @at { @position += 1 }
  }

  for i, posting in @buffer[@position..@list.blocks[@block].count] {
    if posting.formula >= end {
      (@at, @position) = (posting.formula, @position + i)
      return
    }

    visit(posting)
  }

  @enter_block_of(@block_last + 1)
}
