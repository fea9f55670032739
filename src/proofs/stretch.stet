// Why a stretch keeps the cell of each formula that the plan lets through.

part of stretch

// A formula's rough score after some of the turns.
spec fn Inputs.rough_at(self, position: Int, done: Int) -> Int {
  if @lists.size != @plan.weights.size or not (0 <= done <= @plan.turns.size) { return 0 }

  @plan.rough_score(strengths_at(@lists, position), done)
}

spec fn position_of(cell: Int, offset: Int) -> Int { cell * cell_size + offset }

// Whether each formula that the plan lets through has what its cell needs after `done` turns.
spec fn are_met(
  needs: Needs,
  inputs: Inputs,
  first_cell: Int,
  end_cell: Int,
  target: Target,
  done: Int,
) -> Bool {
  every k in 0..min(end_cell - first_cell, max_cells) {
    every offset in 0..cell_size {
      position = position_of(first_cell + k, offset)
      if inputs.let_through(position, target) { inputs.rough_at(position, done) >= needs[k] }
    }
  }
}

// Whether the cell of each formula that the plan lets through is live.
spec fn has_hopefuls(
  inputs: Inputs,
  first_cell: Int,
  end_cell: Int,
  target: Target,
  live: u32,
) -> Bool {
  every k in 0..min(end_cell - first_cell, max_cells) {
    every offset in 0..cell_size {
      if inputs.let_through(position_of(first_cell + k, offset), target) { has_bit(live, k) }
    }
  }
}

// Whether each live cell has its rough scores after `done` turns, and none of them is above its
// best.
spec fn are_scored(
  inputs: Inputs,
  first_cell: Int,
  end_cell: Int,
  done: Int,
  live: u32,
  scores: Scores,
  best: Needs,
) -> Bool {
  every k in 0..min(end_cell - first_cell, max_cells) {
    every offset in 0..cell_size {
      if has_bit(live, k) {
        scores[k][offset] == inputs.rough_at(position_of(first_cell + k, offset), done)
          and scores[k][offset] <= best[k]
      }
    }
  }
}

// Whether a cell's scores have had one term's gains added, and its best has kept up with them.
spec fn is_raised(
  scores: [u16; cell_size],
  best: u16,
  before: [u16; cell_size],
  best_before: u16,
  list: PostingList,
  cell: Int,
  share: Share,
) -> Bool {
  best >= best_before and every offset in 0..cell_size {
    scores[offset] == before[offset] + rough(share, list.strength(position_of(cell, offset)))
      and scores[offset] <= max(best, before[offset])
  }
}

proof fn one_more_turn(inputs: Inputs, cell: Int, offset: Int, number: Int) {
  require inputs.are_sound(cell + 1),
    0 <= cell,
    0 <= offset < cell_size,
    0 <= number < inputs.plan.turns.size

  spec turn = inputs.plan.turns[number]
  spec list = inputs.lists[turn.term]
  spec position = position_of(cell, offset)
  claim inputs.rough_at(position, number + 1)
    == inputs.rough_at(position, number) + rough(turn.share, list.strength(position))
  claim rough(turn.share, list.strength(position)) <= rough(turn.share, list.padded_ceilings[cell])

  posting_list.labels_are_true(list)
}

proof fn needs_work_back(
  needs: Needs,
  after: Needs,
  inputs: Inputs,
  first_cell: Size,
  end_cell: Size,
  target: Target,
  number: Int,
) {
  require inputs.are_sound(end_cell), 0 <= number < inputs.plan.turns.size
  require are_met(after, inputs, first_cell, end_cell, target, number + 1)

  spec turn = inputs.plan.turns[number]

  require every k in 0..min(end_cell - first_cell, max_cells) {
    needs[k] <= max(
      after[k] - rough(turn.share, inputs.lists[turn.term].padded_ceilings[first_cell + k]),
      inputs.outlooks[number].needed(target),
    )
  }

  claim are_met(needs, inputs, first_cell, end_cell, target, number)

  prove every k in 0..min(end_cell - first_cell, max_cells) {
    every offset in 0..cell_size {
      position = position_of(first_cell + k, offset)
      if inputs.let_through(position, target) { inputs.rough_at(position, number) >= needs[k] }
    }
  } by {
    one_more_turn(inputs, first_cell + k, offset, number)
  }
}

proof fn hopefuls_stay(
  inputs: Inputs,
  first_cell: Int,
  end_cell: Int,
  target: Target,
  number: Int,
  was_live: u32,
  live: u32,
  scores: Scores,
  best: Needs,
  needs: Needs,
) {
  require has_hopefuls(inputs, first_cell, end_cell, target, was_live)
  require are_scored(inputs, first_cell, end_cell, number, was_live, scores, best)
  require are_met(needs, inputs, first_cell, end_cell, target, number)
  require every k in 0..max_cells {
    has_bit(live, k) == (has_bit(was_live, k) and best[k] >= needs[k])
  }

  claim has_hopefuls(inputs, first_cell, end_cell, target, live)
}

proof fn turn_is_scored(
  inputs: Inputs,
  first_cell: Size,
  end_cell: Size,
  number: Int,
  was_live: u32,
  live: u32,
  wanted: u32,
  before: Scores,
  best_before: Needs,
  scores: Scores,
  best: Needs,
) {
  require inputs.are_sound(end_cell), 0 <= number < inputs.plan.turns.size
  require are_scored(inputs, first_cell, end_cell, number, was_live, before, best_before)

  spec turn = inputs.plan.turns[number]
  spec list = inputs.lists[turn.term]

  require every k in 0..min(end_cell - first_cell, max_cells) {
    if has_bit(live, k) {
      has_bit(was_live, k)
        and if has_bit(wanted, k) {
          is_raised(scores[k], best[k], before[k], best_before[k], list, first_cell + k, turn.share)
        } else {
          list.padded_ceilings[first_cell + k] == 0
            and scores[k] == before[k]
            and best[k] == best_before[k]
        }
    }
  }

  claim are_scored(inputs, first_cell, end_cell, number + 1, live, scores, best)

  prove every k in 0..min(end_cell - first_cell, max_cells) {
    every offset in 0..cell_size {
      if has_bit(live, k) {
        scores[k][offset] == inputs.rough_at(position_of(first_cell + k, offset), number + 1)
          and scores[k][offset] <= best[k]
      }
    }
  } by {
    one_more_turn(inputs, first_cell + k, offset, number)
  }
}

proof fn winner_is_live(
  inputs: Inputs,
  first_cell: Size,
  end_cell: Size,
  target: Target,
  live: u32,
  scores: Scores,
  best: Needs,
  position: Int,
) {
  require end_cell <= first_cell + max_cells,
    first_cell * cell_size <= position < end_cell * cell_size
  require inputs.are_sound(end_cell), has_hopefuls(inputs, first_cell, end_cell, target, live)
  require are_scored(inputs, first_cell, end_cell, inputs.plan.turns.size, live, scores, best)

  spec k = position / cell_size - first_cell
  claim if inputs.let_through(position, target) {
    has_bit(live, k) and best[k] >= scores[k][position % cell_size] >= target.score
  }

  prove position == position_of(first_cell + k, position % cell_size)
}
