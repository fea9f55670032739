// Searches a whole index, a segment at a time. The boldest go first, since they hold most of the
// winners, and the threshold that they set then rules out most of the others unread.

import cores
import ./boldness { Boldness }
import ./formula { Formula }
import ./plan { Plan }
import ./ranking { Leaders, Match, Places }
import ./wand { Goal, Outcome }

// What's known of a segment before it's read. It has no formula before `first`, and about
// `blocks` of the wishes' blocks.
pub data Prospect { ceiling: Boldness, first: Formula, blocks: Size }

// Starting the other cores takes as long as a whole short search. So segments are searched one at a
// time until `trial` blocks have set a threshold. If that still leaves `worth_sharing` of them,
// the rest go in waves, whose segments share a threshold. None of this depends on the number of
// cores, so neither does the report of unpacked blocks.
pub data Pace { trial: Size = 6000, worth_sharing: Size = 30_000, wave_size: Size = 32 }

pub data Request { plan: Plan, formula_count: Formula, places: Places, pace: Pace = Pace {} }

spec fn is_in_order(above: Match, below: Match) -> Bool {
  above.score > below.score or (above.score == below.score and above.formula <= below.formula)
}

// `search_segment` is given a segment's place in `prospects`.
pub fn run<E: Copy>(
  request: Request,
  prospects: [Prospect],
  search_segment: concurrent fn(Size, Goal) -> Outcome fails E,
) -> Outcome {
  // Nobody is listed below a lower score, or below a later formula with the same score.
  claim if succeeds {
    every i in 1..result.matches.size { is_in_order(result.matches[i - 1], result.matches[i]) }
  }

  Request { plan, formula_count, places, pace } = request
  var waiting = List<Size>.filled_by(prospects.size, number => number)
  waiting.sort_by_int(number => -Int(prospects[number].ceiling.energy))
  waiting.reverse()

  var leaders = Leaders.new(places), unpacked = List<Size>.filled(plan.weights.size, 0)
  var searched = 0, is_shared: Bool? = none
  while not waiting.is_empty() {
    if is_shared is none and searched >= pace.trial {
      var rest = copy waiting
      jobs = next_wave(plan, prospects, leaders, rest.size, edit rest)
      is_shared = jobs.sum(job => job.blocks) >= pace.worth_sharing
    }

    wave = next_wave(
      plan,
      prospects,
      leaders,
      if is_shared == true { pace.wave_size } else { 1 },
      edit waiting,
    )
    searched += wave.sum(job => job.blocks)
    outcomes = if wave.size <= 1 {
      wave.map(job => search_segment(job.number, Goal { places, floor: job.floor }))
    } else {
      cores.map(wave, job => search_segment(job.number, Goal { places, floor: job.floor }))
    }

    for outcome in take outcomes {
      for wish, count in outcome.unpacked { unpacked[wish] += count }
      leaders.offer_all(take outcome.matches)
    }
  }

  Outcome { matches: leaders.finish(formula_count, plan.weights.size), unpacked }
}

data Job { number: Size, floor: Int, blocks: Size }

// Takes segments from the end of `waiting`, and drops those that can't hold a winner.
fn next_wave(
  plan: Plan,
  prospects: [Prospect],
  leaders: Leaders,
  size: Size,
  edit waiting: List<Size>,
) -> List<Job> {
  var wave = List<Job>(), hopeless: (Boldness, Int)? = none
  while wave.size < size and waiting.pop() is some(number) {
    ceiling = prospects[number].ceiling
    floor = leaders.threshold(prospects[number].first)

    // A tier's segments come together, so one verdict usually does for them all.
    if hopeless == (ceiling, floor) { continue }
    if plan.can_win(ceiling, floor) {
      wave.push(Job { number, floor, blocks: prospects[number].blocks })
    } else {
      hopeless = (ceiling, floor)
    }
  }

  wave
}
