// Gives rough scores to a stretch of neighboring cells together, one wish at a time.
//
// No formula in a cell can score more than the cell's best score so far plus the ceilings of the
// wishes that are still to come. The cell is live while that reaches the target, and its best is as
// high as the turn's outlook needs. Only the blocks of live cells are unpacked, so the scores are
// complete in each cell that's still live at the end.

import masks
import cpu/simd512
import ./blocks { cell_size }
import ./plan { Outlook, Plan }
import ./posting_list { PostingList }
import ./boldness

pub const max_cells = 16

pub type Stretch {
  first_cell: Size = 0,
  target: u32 = 0,
  live: u16 = 0,  // This has a bit for each cell.
  scores: [[u32; cell_size]; max_cells] = [[0; cell_size]; max_cells],

  // For each wish, how many of its blocks have been unpacked.
  pub readonly unpacked: List<Size>,
}

pub fn Stretch.new(wish_count: Size) -> Stretch { Stretch { unpacked: List.filled(wish_count, 0) } }

// `lists` has one for each wish, and `outlooks` one for each turn.
pub data Inputs { plan: read Plan, lists: [PostingList], outlooks: [Outlook] }

pub simd fn Stretch.score(
  edit self,
  inputs: Inputs,
  first_cell: Size,
  end_cell: Size,
  target: u32,
) {
  require first_cell < end_cell <= first_cell + max_cells, target >= 1

  simd512.enable()
  var best = [u32(0); max_cells], to_come = [u32(0); max_cells]
  for turn in inputs.plan.turns {
    ceilings = ceilings_in(inputs.lists[turn.wish], first_cell, end_cell)
    for k in 0..max_cells { to_come[k] += turn.share * ceilings[k] }
  }

  var live = masks.bitmask_x16(k => to_come[k] >= target)
  each_bit(live, k => @scores[k].fill(0))
  for number, turn in inputs.plan.turns {
    needed = inputs.outlooks[number].needed(target)
    live &= masks.bitmask_x16(k => best[k] + to_come[k] >= target)
    live &= masks.bitmask_x16(k => best[k] >= needed)
    if live == 0 { break }

    list = inputs.lists[turn.wish]
    ceilings = ceilings_in(list, first_cell, end_cell)
    for k in 0..max_cells { to_come[k] -= turn.share * ceilings[k] }

    // This is the only place where a search unpacks a block, so the count can't miss one.
    wanted = live & masks.bitmask_x16(k => ceilings[k] != 0)
    @unpacked[turn.wish] += wanted.count_ones()
    each_bit(wanted, k => {
      best[k] = max(best[k], add_block(list, first_cell + k, turn.share, edit @scores[k]))
    })
  }

  (@first_cell, @target) = (first_cell, target)
  @live = live & masks.bitmask_x16(k => best[k] >= target)
}

inline fn each_bit<E>(mask: u64, visit: fn(Size) fails E) {
  var rest = mask
  while rest != 0 {
    visit(masks.first_set_bit(rest))
    rest = masks.clear_first_set_bit(rest)
  }
}

inline fn ceilings_in(list: PostingList, first_cell: Size, end_cell: Size) -> [u32; max_cells] {
  window = list.padded_ceilings[first_cell..first_cell + max_cells]
  count = u32(end_cell - first_cell)
  var ceilings = [u32(0); max_cells]
  for k in 0..max_cells { ceilings[k] = window[k] }
  for k in 0..max_cells {
    ceilings[k] = if u32(k) < count { ceilings[k] } else { 0 }
  }

  ceilings
}

// Returns a score that's at least as high as each that it raised.
inline fn add_block(
  list: PostingList,
  cell: Size,
  share: boldness.Share,
  edit scores: [u32; cell_size],
) -> u32 {
  label = list.label(cell)
  var best = u32(0)
  if not label.has_bitmap() {
    listed = blocks.unpack_list(label, list.block(cell))
    for i, offset in listed.offsets {
      score = scores[offset] + share * listed.strengths[i]
      scores[offset] = score
      best = max(best, score)
    }

    return best
  }

  var strengths = [u8(0); cell_size]
  blocks.unpack_bitmap(label, list.block(cell), edit strengths)
  for offset in 0..cell_size {
    score = scores[offset] + share * strengths[offset]
    scores[offset] = score
    best = max(best, score)
  }

  best
}

// Calls `visit`, in order, with the position of each formula whose rough score reached the target.
pub inline fn Stretch.each_contender(self, visit: fn(Size)) {
  target = @target
  each_bit(@live, cell => {
    for at in 0..cell_size by 64 {
      each_bit(masks.bitmask_x64(k => @scores[cell][at + k] >= target), k => {
        visit((@first_cell + cell) * cell_size + at + k)
      })
    }
  })
}
