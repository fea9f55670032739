// Searches a whole index, a segment at a time. The boldest go first, since they hold most of the
// winners, and the threshold that they set then rules out most of the others unread.

import cores
import ./boldness { Boldness }
import ./formula { Formula }
import ./plan { Plan }
import ./ranking { Leaders, Match, Places }
import ./wand { Goal, Outcome }

// What's known of a segment before it's read. It has no formula before `first`, and about
// `postings` of the wishes' postings.
pub data Prospect { ceiling: Boldness, first: Formula, postings: Size }

// Starting the other cores costs about as much as searching `solo_postings`. So that many are
// searched alone, and the rest in waves, whose segments share a threshold. The waves don't depend
// on the number of cores, so neither does the report of unpacked blocks.
pub data Pace { solo_postings: Size = 400_000, wave_size: Size = 16 }

pub data Request { plan: Plan, formula_count: Formula, places: Places, pace: Pace = Pace {} }

spec fn is_in_order(above: Match, below: Match) -> Bool {
  above.score > below.score or (above.score == below.score and above.formula <= below.formula)
}

// `search_segment` is given a segment's place in `prospects`.
pub fn run<E: Copy>(
  request: Request,
  prospects: [Prospect],
  search_segment: concurrent fn(Size, Goal) -> Outcome fails E,
) -> Outcome {
  // Nobody is listed below a lower score, or below a later formula with the same score.
  tested claim if succeeds {
    every i in 1..result.matches.size { is_in_order(result.matches[i - 1], result.matches[i]) }
  }

  Request { plan, formula_count, places, pace } = request
  var waiting = List<Size>.filled_by(prospects.size, number => number)
  waiting.sort_by_int(number => -Int(prospects[number].ceiling.energy))
  waiting.reverse()

  var leaders = Leaders.new(places), unpacked = List<Size>.filled(plan.weights.size, 0)
  var searched = 0
  while not waiting.is_empty() {
    wave_size = if searched < pace.solo_postings { 1 } else { pace.wave_size }
    wave = next_wave(plan, prospects, leaders, wave_size, edit waiting)
    postings = wave.sum(job => prospects[job.number].postings)
    outcomes = if wave.size == 1 or postings < pace.solo_postings {
      wave.map(job => search_segment(job.number, Goal { places, floor: job.floor }))
    } else {
      cores.map(wave, job => search_segment(job.number, Goal { places, floor: job.floor }))
    }

    searched += postings
    for outcome in take outcomes {
      for wish, count in outcome.unpacked { unpacked[wish] += count }
      for found in take outcome.matches { leaders.offer(found) }
    }
  }

  Outcome { matches: leaders.finish(formula_count, plan.weights.size), unpacked }
}

data Job { number: Size, floor: Int }

// Takes segments from the end of `waiting`, and drops those that can't hold a winner.
fn next_wave(
  plan: Plan,
  prospects: [Prospect],
  leaders: Leaders,
  size: Size,
  edit waiting: List<Size>,
) -> List<Job> {
  var wave = List<Job>(), hopeless: (Boldness, Int)? = none
  while wave.size < size and waiting.pop() is some(number) {
    ceiling = prospects[number].ceiling
    floor = leaders.threshold(prospects[number].first)

    // A tier's segments come together, so one verdict usually does for them all.
    if hopeless == (ceiling, floor) { continue }
    if plan.can_win(ceiling, floor) {
      wave.push(Job { number, floor })
    } else {
      hopeless = (ceiling, floor)
    }
  }

  wave
}
