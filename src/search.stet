// Searches a whole index, a segment at a time. The boldest go first, since they hold most of the
// winners, and the threshold that they set then rules out most of the others unread.

part proofs/search

import cores
import ./boldness { Boldness }
import ./condition { Range, meets }
import ./formula { Formula }
import ./plan { Plan }
import ./ranking {
  Leaders, Match, Places, accounts_for, is_everyone, is_ranking, times_listed, zeros_are_blank,
}
import ./wand { Goal, Outcome }

// What's known of a segment before it's read. It has no formula before `first`, and about
// `blocks` of the terms' blocks.
pub data Prospect { ceiling: Boldness, first: Formula, blocks: Size }

// Starting the other cores takes as long as a whole short search. So segments are searched one at a
// time until `trial` blocks have set a threshold. If that still leaves `worth_sharing` of them,
// the rest go in waves, whose segments share a threshold. None of this depends on the number of
// cores, so neither does the report of unpacked blocks.
pub data Pace { trial: Size = 6000, worth_sharing: Size = 30_000, wave_size: Size = 32 }

pub data Request { plan: Plan, formula_count: Formula, places: Places, pace: Pace = Pace {} }

spec fn is_in_order(above: Match, below: Match) -> Bool {
  above.score > below.score or (above.score == below.score and above.formula <= below.formula)
}

// What scoring every formula would give, the segment that each of them is in, and what they have to
// meet.
pub spec data Collection { everyone: List<Match>, homes: List<Int>, ranges: List<Range?> }

pub spec fn Collection.allows(self, found: Match) -> Bool { meets(found.strengths, @ranges) }

// What's left once those that break a condition are struck out.
pub spec fn Collection.qualifiers(self) -> [Match] { @everyone.filter(found => @allows(found)) }

// Whether each formula has its true score, and is in a segment whose prospect allows for it.
pub spec fn Collection.fits(self, request: Request, prospects: [Prospect]) -> Bool {
  is_everyone(@everyone, request.formula_count, request.plan.weights.size)
    and @ranges == request.plan.ranges
    and ((any range in @ranges { range is not none }) or zeros_are_blank(@everyone))
    and @homes.size == @everyone.size
    and every i, found in @everyone {
      found.score == request.plan.score(found.strengths)
        and 0 <= @homes[i] < prospects.size
        and found.formula >= prospects[@homes[i]].first
        and prospects[@homes[i]].ceiling.admits(found.strengths)
    }
}

// The segment that has a formula, or -1 if there's no such formula.
pub spec fn Collection.home(self, formula: Int) -> Int { @homes.get(formula - 1) else -1 }

// Whether the matches are the best of one segment, as `wand.search` finds them.
pub spec fn Collection.has_best(self, matches: [Match], number: Int, goal: Goal) -> Bool {
  (every found in matches {
    @everyone.has(found) and @allows(found) and @home(found.formula) == number
  })
    and (every formula: Formula { times_listed(matches, formula) <= 1 })
    and every rival in @everyone {
      if @home(rival.formula) == number and @allows(rival) {
        accounts_for(matches, goal.places, goal.floor, rival.formula, rival.score)
      }
    }
}

// `search_segment` is given a segment's place in `prospects`.
pub fn run<E: Copy>(
  request: Request,
  prospects: [Prospect],
  search_segment: concurrent fn(Size, Goal) -> Outcome fails E,
) -> Outcome {
  // Nobody is listed below a lower score, or below a later formula with the same score.
  claim if succeeds {
    every i in 1..result.matches.size { is_in_order(result.matches[i - 1], result.matches[i]) }
  }

  // If each segment that's searched gives its best, the ranking is what scoring every formula,
  // and striking out those that break a condition, gives.
  claim every all: Collection {
    if succeeds and all.fits(request, prospects) and gave_their_best(all) {
      is_ranking(result.matches, all.qualifiers(), request.places)
    }
  }

  Request { plan, formula_count, places, pace } = request
  var waiting = List<Size>.filled_by(prospects.size, number => number)
  spec numbers = waiting
  waiting.sort_by_int(number => -Int(prospects[number].ceiling.energy))
  spec sorted = waiting
  waiting.reverse()
  proof each_is_waiting(numbers, sorted, waiting)

  var leaders = Leaders.new(places, plan.floor())
  var unpacked = List<Size>.filled(plan.weights.size, 0)
  var searched = 0, is_shared: Bool? = none
  while not waiting.is_empty() {
    invariant leaders.places == places and leaders.floor == plan.floor()
    invariant every all: Collection {
      if all.fits(request, prospects) and gave_their_best(all) {
        all.is_led_by(leaders, waiting, [])
      }
    }

    if is_shared is none and searched >= pace.trial {
      var rest = copy waiting
      jobs = next_wave(request, prospects, leaders, rest.size, edit rest)
      is_shared = jobs.sum(job => job.blocks) >= pace.worth_sharing
    }

    wave = next_wave(
      request,
      prospects,
      leaders,
      if is_shared == true { pace.wave_size } else { 1 },
      edit waiting,
    )
    searched += wave.sum(job => job.blocks)
    outcomes = if wave.size <= 1 {
      wave.map(job => search_one(job.number, Goal { places, floor: job.floor }, search_segment))
    } else {
      cores.map(
        wave,
        job => search_one(job.number, Goal { places, floor: job.floor }, search_segment),
      )
    }

    prove every all: Collection {
      if gave_their_best(all) { all.are_best_for(outcomes, wave, places) }
    }

    for outcome in outcomes {
      for term, count in outcome.unpacked { unpacked[term] += count }
    }

    merge(outcomes, proof_only(wave), edit leaders)
  }

  prove every all: Collection {
    if all.fits(request, prospects) and gave_their_best(all) {
      leaders.can_rank(all.qualifiers(), formula_count, plan.weights.size)
    }
  } by {
    qualifiers_are_led(all, request, prospects, leaders)
  }

  Outcome { matches: leaders.finish(formula_count, plan.weights.size), unpacked }
}

spec fn gave_their_best(all: Collection) -> Bool {
  every search_one(number, goal) returned outcome { all.has_best(outcome.matches, number, goal) }
}

// A claim can't name a callback's calls, but it can name this function's.
fn search_one<E>(
  number: Size,
  goal: Goal,
  search_segment: concurrent fn(Size, Goal) -> Outcome fails E,
) -> Outcome {
  search_segment(number, goal)
}

fn merge(take outcomes: List<Outcome>, wave: ProofOnly<List<Job>>, edit leaders: Leaders) {
  claim leaders.follow(old leaders)
  claim every all: Collection {
    every waiting: List<Size> {
      if all.is_led_by(old leaders, waiting, wave)
          and all.are_best_for(old outcomes, wave, leaders.places) {
        all.is_led_by(leaders, waiting, [])
      }
    }
  }

  for done, outcome in take outcomes {
    invariant every all: Collection {
      every waiting: List<Size> {
        if all.is_led_by(old leaders, waiting, wave)
            and all.are_best_for(old outcomes, wave, leaders.places) {
          all.is_led_by(leaders, waiting, wave[done..])
        }
      }
    }

    spec before = leaders
    leaders.offer_all(take outcome.matches)
    prove every all: Collection {
      every waiting: List<Size> {
        if all.is_led_by(old leaders, waiting, wave)
            and all.are_best_for(old outcomes, wave, leaders.places) {
          all.is_led_by(leaders, waiting, wave[done + 1..])
        }
      }
    } by {
      job_is_done(all, before, leaders, (old outcomes)[done].matches, waiting, wave[done..])
    }
  }
}

data Job { number: Size, floor: Int, blocks: Size }

// Takes segments from the end of `waiting`, and drops those that can't hold a winner.
fn next_wave(
  request: Request,
  prospects: [Prospect],
  leaders: Leaders,
  size: Size,
  edit waiting: List<Size>,
) -> List<Job> {
  claim every all: Collection {
    if all.fits(request, prospects) and all.is_led_by(leaders, old waiting, []) {
      all.is_led_by(leaders, waiting, result)
    }
  }

  var wave = List<Job>(), hopeless: (Boldness, Int)? = none
  while wave.size < size and waiting.last() is some(number) {
    invariant if hopeless is some(verdict) { has_no_winner(request.plan, verdict.0, verdict.1) }
    invariant every all: Collection {
      if all.fits(request, prospects) and all.is_led_by(leaders, old waiting, []) {
        all.is_led_by(leaders, waiting, wave)
      }
    }

    ceiling = prospects[number].ceiling
    floor = leaders.threshold(prospects[number].first)

    // A tier's segments come together, so one verdict usually does for them all.
    if hopeless != (ceiling, floor) and request.plan.can_win(ceiling, floor) {
      wave.push(Job { number, floor, blocks: prospects[number].blocks })
    } else {
      hopeless = (ceiling, floor)
    }

    _ = waiting.pop()
  }

  wave
}
