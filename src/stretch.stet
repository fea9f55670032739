// Gives rough scores to a stretch of neighboring cells together, one term at a time.
//
// To reach the target, a formula needs enough as each turn begins to make up what the ceilings of
// the blocks still to come can't give it, and as much as that turn's outlook needs. A cell is live
// while its best formula has that much. Only the blocks of live cells are unpacked, so the scores
// are complete in each cell that's still live at the end.

part proofs/stretch

import masks
import cpu/simd512
import ./blocks { cell_size, row_count, row_size }
import ./plan { Outlook, Plan, Target, rough }
import ./posting_list { PostingList, strengths_at }
import ./boldness { Share }
import ./sieve { Sieve }

pub const max_cells = 32

pub type Stretch {
  first_cell: Size = 0,
  target: u16 = 0,
  live: u32 = 0,  // This has a bit for each cell.
  scores: [[u16; cell_size]; max_cells] = [[0; cell_size]; max_cells],

  // For each turn, the score that a formula in each cell needs as it begins.
  needs: List<[u16; max_cells]>,

  // For each term, how many of its blocks have been unpacked.
  pub readonly unpacked: List<Size>,
}

pub fn Stretch.new(term_count: Size) -> Stretch {
  Stretch {
    needs: List.filled(term_count, [u16(0); max_cells]),
    unpacked: List.filled(term_count, 0),
  }
}

// `lists` has one for each term, and `outlooks` one for each turn.
pub data Inputs { plan: read Plan, lists: [PostingList], outlooks: [Outlook] }

// Whether each list keeps the promises of its labels, and reaches as far as `end_cell`.
pub spec fn Inputs.are_sound(self, end_cell: Int) -> Bool {
  @lists.size == @plan.weights.size == @outlooks.size
    and every list in @lists { list.is_sound() and end_cell <= list.cell_count() }
}

pub spec fn Inputs.let_through(self, position: Int, target: Target) -> Bool {
  @plan.lets_through(strengths_at(@lists, position), @outlooks, target)
}

// Whether a formula is in the latest stretch, and reached the target.
pub spec fn Stretch.has_contender(self, position: Int) -> Bool {
  k = position / cell_size - @first_cell
  position >= 0
    and 0 <= k < max_cells
    and has_bit(@live, k)
    and @scores[k][position % cell_size] >= @target
}

pub simd fn Stretch.score(
  edit self,
  inputs: Inputs,
  first_cell: Size,
  end_cell: Size,
  target: Target,
) {
  require first_cell < end_cell <= first_cell + max_cells
  spec is_sound = inputs.are_sound(end_cell)
  claim if is_sound { succeeds }

  // Each formula that the plan lets through is a contender, and none outside the stretch is.
  claim if is_sound {
    every position in first_cell * cell_size..end_cell * cell_size {
      if inputs.let_through(position, target) { @has_contender(position) }
    }
  }

  claim if succeeds {
    every position: Int {
      if @has_contender(position) { first_cell * cell_size <= position < end_cell * cell_size }
    }
  }

  simd512.enable()
  first_needs = find_needs(inputs, first_cell, end_cell, target, edit @needs)
  cell_count = u8(end_cell - first_cell)
  var best = [u16(0); max_cells]
  var live =
    masks.bitmask_x32(k => first_needs[k] == 0) & masks.bitmask_x32(k => u8(k) < cell_count)
  each_bit(live, k => {
    invariant every done in 0..min(k, max_cells) {
      if has_bit(live, done) {
        every score in @scores[done] { score == 0 }
      }
    }

    @scores[k].fill(0)
  })

  for number, turn in inputs.plan.turns {
    invariant every k in end_cell - first_cell..max_cells { not has_bit(live, k) }
    invariant if is_sound { has_hopefuls(inputs, first_cell, end_cell, target, live) }
    invariant if is_sound {
      are_scored(inputs, first_cell, end_cell, number, live, @scores, best)
    }

    needs = @needs[number]
    spec was_live = live
    live &= masks.bitmask_x32(k => best[k] >= needs[k])

    proof if is_sound {
      hopefuls_stay(
        inputs, first_cell, end_cell, target, number, was_live, live, @scores, best, needs,
      )
    }

    if live == 0 { break }

    // A search unpacks no block that it hasn't unpacked here first, so the count can't miss one.
    list = inputs.lists[turn.term]
    ceilings = ceilings_in(list, first_cell, end_cell)
    wanted = live & masks.bitmask_x32(k => ceilings[k] != 0)
    @unpacked[turn.term] += wanted.count_ones()
    spec scores_before = @scores
    spec best_before = best
    prove every k in 0..max_cells {
      has_bit(wanted, k) == (has_bit(live, k) and ceilings[k] != 0)
    }

    add_blocks(list, first_cell, wanted, turn.share, edit @scores, edit best)
    proof if is_sound {
      turn_is_scored(
        inputs, first_cell, end_cell, number, was_live, live, wanted, scores_before, best_before,
        @scores, best,
      )
    }
  }

  (@first_cell, @target) = (first_cell, target.score)
  @live = live & masks.bitmask_x32(k => best[k] >= target.score)

  prove every position in first_cell * cell_size..end_cell * cell_size {
    if is_sound and inputs.let_through(position, target) { @has_contender(position) }
  } by {
    winner_is_live(inputs, first_cell, end_cell, target, live, @scores, best, position)
  }
}

type Needs = [u16; max_cells]
type Scores = [[u16; cell_size]; max_cells]

// Works back from the target to each turn's needs, and returns those of the first.
inline fn find_needs(
  inputs: Inputs,
  first_cell: Size,
  end_cell: Size,
  target: Target,
  edit by_turn: [Needs],
) -> Needs {
  require first_cell < end_cell <= first_cell + max_cells
  spec is_sound = inputs.are_sound(end_cell)
  claim by_turn.size >= inputs.plan.turns.size
  claim if is_sound { are_met(result, inputs, first_cell, end_cell, target, 0) }
  claim if is_sound {
    every number in 0..inputs.plan.turns.size {
      are_met(by_turn[number], inputs, first_cell, end_cell, target, number)
    }
  }

  var needs = [target.score; max_cells]
  for number, turn in reverse inputs.plan.turns {
    invariant number == inputs.plan.turns.size or by_turn.size >= inputs.plan.turns.size

    // What a formula needs before this turn follows from what it needs after it.
    invariant if is_sound { are_met(needs, inputs, first_cell, end_cell, target, number) }

    ceilings = ceilings_in(inputs.lists[turn.term], first_cell, end_cell)
    least = inputs.outlooks[number].needed(target)
    spec after = needs
    for k in 0..max_cells {
      needs[k] = max(needs[k].saturating_sub(rough(turn.share, ceilings[k])), least)
    }

    proof if is_sound {
      needs_work_back(needs, after, inputs, first_cell, end_cell, target, number)
    }

    by_turn[number] = needs
  }

  needs
}

// Adds one term's gains to the cells that are wanted, and keeps `best` as high as their scores.
inline fn add_blocks(
  list: PostingList,
  first_cell: Size,
  wanted: u32,
  share: Share,
  edit scores: Scores,
  edit best: Needs,
) {
  claim if list.is_sound() { succeeds }
  claim if succeeds {
    every k in 0..max_cells {
      if has_bit(wanted, k) {
        is_raised(scores[k], best[k], (old scores)[k], (old best)[k], list, first_cell + k, share)
      } else {
        scores[k] == (old scores)[k] and best[k] == (old best)[k]
      }
    }
  }

  each_bit(wanted, next => {
    invariant every k in 0..max_cells {
      if has_bit(wanted, k) and k < next {
        is_raised(scores[k], best[k], (old scores)[k], (old best)[k], list, first_cell + k, share)
      } else {
        scores[k] == (old scores)[k] and best[k] == (old best)[k]
      }
    }

    best[next] = max(best[next], add_block(list, first_cell + next, share, edit scores[next]))
  })
}

inline fn each_bit<E>(mask: u64, visit: fn(Int) fails E) {
  var rest = mask
  while rest != 0 {
    invariant every k in 0..64 {
      has_bit(rest, k) == (k >= masks.first_set_bit(rest) and has_bit(mask, k))
    }

    visit(masks.first_set_bit(rest))
    rest = masks.clear_first_set_bit(rest)
  }
}

inline fn ceilings_in(list: PostingList, first_cell: Size, end_cell: Size) -> [u8; max_cells] {
  claim every k in 0..max_cells {
    result[k] == if first_cell + k < end_cell { list.padded_ceilings[first_cell + k] } else { 0 }
  }

  window = list.padded_ceilings[first_cell..first_cell + max_cells]
  count = u8(end_cell - first_cell)
  var ceilings = [u8(0); max_cells]
  for k in 0..max_cells { ceilings[k] = window[k] }
  for k in 0..max_cells {
    ceilings[k] = if u8(k) < count { ceilings[k] } else { 0 }
  }

  ceilings
}

// Returns a score that's at least as high as each that it raised.
inline fn add_block(
  list: PostingList,
  cell: Size,
  share: Share,
  edit scores: [u16; cell_size],
) -> u16 {
  claim if list.is_sound() { succeeds }
  claim if succeeds {
    every offset in 0..cell_size {
      scores[offset]
          == (old scores)[offset] + rough(share, list.strength(cell * cell_size + offset))
        and scores[offset] <= max(result, (old scores)[offset])
    }
  }

  label = list.label(cell)
  spec block = list.block(cell)

  var best = u16(0)
  if not label.has_bitmap() {
    listed = blocks.unpack_list(label, list.block(cell))
    var gains = [u16(0); blocks.max_listed]
    for k in 0..blocks.max_listed { gains[k] = rough(share, listed.strengths[k]) }
    proof blocks.listed_once(label, block)
    for i, offset in listed.offsets[..label.count] {
      invariant every each in 0..cell_size {
        scores[each] <= max(best, (old scores)[each])
          and scores[each]
            == (old scores)[each]
              + if blocks.is_among(block, i, each) {
                rough(share, blocks.stored(label, block, each))
              } else {
                0
              }
      }

      score = scores[offset] + gains[i]
      scores[offset] = score
      best = max(best, score)
    }

    return best
  }

  var strengths = [u8(0); cell_size]
  blocks.unpack_bitmap(label, list.block(cell), edit strengths)
  for offset in 0..cell_size {
    score = scores[offset] + rough(share, strengths[offset])
    scores[offset] = score
    best = max(best, score)
  }

  best
}

pub data Contender { position: Size, rough_score: u16 }

// Returns the formulas that reached the target and pass the sieve, in order. Only live cells are
// sifted, and all of their blocks have been counted as unpacked.
pub inline fn Stretch.contenders(self, sieve: Sieve) -> List<Contender> {
  claim if every list in sieve.lists { list.is_sound() } { succeeds }
  claim if succeeds {
    @has_listed(result, sieve, (@first_cell + max_cells) * cell_size)
  }

  claim every position: Int {
    if succeeds and @has_contender(position) and sieve.passes(position) {
      any each in result { each.position == position }
    }
  }

  var found = List<Contender>()
  target = @target
  each_bit(@live, cell => {
    invariant @has_listed(found, sieve, (@first_cell + cell) * cell_size)

    passed = sieve.sift(@first_cell + cell)
    for row in 0..row_count {
      invariant @has_listed(found, sieve, (@first_cell + cell) * cell_size + row * row_size)

      at = row * row_size
      start = (@first_cell + cell) * cell_size + at
      reached = passed[row] & masks.bitmask_x64(k => @scores[cell][at + k] >= target)
      prove every position in start..start + row_size {
        (@has_contender(position) and sieve.passes(position)) == has_bit(reached, position - start)
      }

      each_bit(reached, k => {
        invariant @has_listed(found, sieve, start + k)

        found.push(Contender { position: start + k, rough_score: @scores[cell][at + k] })
      })
    }
  })

  found
}

// Whether these are all of its contenders before `end` that pass the sieve, in order.
pub spec fn Stretch.has_listed(self, found: [Contender], sieve: Sieve, end: Int) -> Bool {
  (every each in found {
    each.position < end and @has_contender(each.position) and sieve.passes(each.position)
  })
    and (every j in 0..found.size {
      every i in 0..j { found[i].position < found[j].position }
    })
    and every position in 0..end {
      if @has_contender(position) and sieve.passes(position) {
        any each in found { each.position == position }
      }
    }
}
