// Gives rough scores to a stretch of neighboring cells together, one wish at a time.
//
// To reach the target, a formula needs enough as each turn begins to make up what the ceilings of
// the blocks still to come can't give it, and as much as that turn's outlook needs. A cell is live
// while its best formula has that much. Only the blocks of live cells are unpacked, so the scores
// are complete in each cell that's still live at the end.

import masks
import cpu/simd512
import ./blocks { cell_size }
import ./plan { Outlook, Plan, Target, rough }
import ./posting_list { PostingList }
import ./boldness

pub const max_cells = 32

pub type Stretch {
  first_cell: Size = 0,
  target: u16 = 0,
  live: u32 = 0,  // This has a bit for each cell.
  scores: [[u16; cell_size]; max_cells] = [[0; cell_size]; max_cells],

  // For each turn, the score that a formula in each cell needs as it begins.
  needs: List<[u16; max_cells]>,

  // For each wish, how many of its blocks have been unpacked.
  pub readonly unpacked: List<Size>,
}

pub fn Stretch.new(wish_count: Size) -> Stretch {
  Stretch {
    needs: List.filled(wish_count, [u16(0); max_cells]),
    unpacked: List.filled(wish_count, 0),
  }
}

// `lists` has one for each wish, and `outlooks` one for each turn.
pub data Inputs { plan: read Plan, lists: [PostingList], outlooks: [Outlook] }

pub simd fn Stretch.score(
  edit self,
  inputs: Inputs,
  first_cell: Size,
  end_cell: Size,
  target: Target,
) {
  require first_cell < end_cell <= first_cell + max_cells

  simd512.enable()
  var needs = [target.score; max_cells]
  for number, turn in reverse inputs.plan.turns {
    ceilings = ceilings_in(inputs.lists[turn.wish], first_cell, end_cell)
    least = inputs.outlooks[number].needed(target)
    for k in 0..max_cells {
      needs[k] = max(needs[k].saturating_sub(rough(turn.share, ceilings[k])), least)
    }

    @needs[number] = needs
  }

  var best = [u16(0); max_cells], live = masks.bitmask_x32(k => needs[k] == 0)
  each_bit(live, k => @scores[k].fill(0))
  for number, turn in inputs.plan.turns {
    needs = @needs[number]
    live &= masks.bitmask_x32(k => best[k] >= needs[k])
    if live == 0 { break }

    // This is the only place where a search unpacks a block, so the count can't miss one.
    list = inputs.lists[turn.wish]
    ceilings = ceilings_in(list, first_cell, end_cell)
    wanted = live & masks.bitmask_x32(k => ceilings[k] != 0)
    @unpacked[turn.wish] += wanted.count_ones()
    each_bit(wanted, k => {
      best[k] = max(best[k], add_block(list, first_cell + k, turn.share, edit @scores[k]))
    })
  }

  (@first_cell, @target) = (first_cell, target.score)
  @live = live & masks.bitmask_x32(k => best[k] >= target.score)
}

inline fn each_bit<E>(mask: u64, visit: fn(Size) fails E) {
  var rest = mask
  while rest != 0 {
    visit(masks.first_set_bit(rest))
    rest = masks.clear_first_set_bit(rest)
  }
}

inline fn ceilings_in(list: PostingList, first_cell: Size, end_cell: Size) -> [u8; max_cells] {
  window = list.padded_ceilings[first_cell..first_cell + max_cells]
  count = u8(end_cell - first_cell)
  var ceilings = [u8(0); max_cells]
  for k in 0..max_cells { ceilings[k] = window[k] }
  for k in 0..max_cells {
    ceilings[k] = if u8(k) < count { ceilings[k] } else { 0 }
  }

  ceilings
}

// Returns a score that's at least as high as each that it raised.
inline fn add_block(
  list: PostingList,
  cell: Size,
  share: boldness.Share,
  edit scores: [u16; cell_size],
) -> u16 {
  label = list.label(cell)
  var best = u16(0)
  if not label.has_bitmap() {
    listed = blocks.unpack_list(label, list.block(cell))
    var gains = [u16(0); blocks.max_listed]
    for k in 0..blocks.max_listed { gains[k] = rough(share, listed.strengths[k]) }
    for i, offset in listed.offsets[..label.count] {
      score = scores[offset] + gains[i]
      scores[offset] = score
      best = max(best, score)
    }

    return best
  }

  var strengths = [u8(0); cell_size]
  blocks.unpack_bitmap(label, list.block(cell), edit strengths)
  for offset in 0..cell_size {
    score = scores[offset] + rough(share, strengths[offset])
    scores[offset] = score
    best = max(best, score)
  }

  best
}

// Calls `visit`, in order, with the position and rough score of each formula that reached the
// target.
pub inline fn Stretch.each_contender(self, visit: fn(Size, u16)) {
  target = @target
  each_bit(@live, cell => {
    for at in 0..cell_size by 64 {
      each_bit(masks.bitmask_x64(k => @scores[cell][at + k] >= target), k => {
        visit((@first_cell + cell) * cell_size + at + k, @scores[cell][at + k])
      })
    }
  })
}
