// Why the segments' winners add up to the whole index's.

part of search

// How many times a segment is still to be searched.
spec fn times_due(waiting: [Size], wave: [Job], number: Int) -> Int {
  waiting.count(each => each == number) + wave.count(job => job.number == number)
}

// Whether the leaders are the best of all the segments but those that are due, and no job's floor
// could lose a winner.
spec fn Collection.is_led_by(self, leaders: Leaders, waiting: [Size], wave: [Job]) -> Bool {
  (every number: Int { times_due(waiting, wave, number) <= 1 })
    and (every found in leaders.matches() { @everyone.has(found) and @allows(found) })
    and (every formula: Formula {
      times_listed(leaders.matches(), formula) <= 1 - times_due(waiting, wave, @home(formula))
    })
    and (every rival in @everyone {
      times_due(waiting, wave, @home(rival.formula)) > 0
        or not @allows(rival)
        or leaders.account_for(rival.formula, rival.score)
    })
    and every job in wave { @is_safe_floor(leaders, job.number, job.floor) }
}

spec fn Collection.is_safe_floor(self, leaders: Leaders, number: Int, floor: Int) -> Bool {
  every rival in @everyone {
    if @home(rival.formula) == number and @allows(rival) and rival.score <= floor {
      leaders.account_for(rival.formula, rival.score)
    }
  }
}

spec fn Collection.are_best_for(self, outcomes: [Outcome], wave: [Job], places: Places) -> Bool {
  outcomes.size == wave.size and every i, job in wave {
    @has_best(outcomes[i].matches, job.number, Goal { places, floor: job.floor })
  }
}

spec fn has_no_winner(plan: Plan, ceiling: Boldness, floor: Int) -> Bool {
  every strengths: List<u8> { not plan.is_winner(strengths, ceiling, floor) }
}

proof fn counted_once(numbers: [Size]) {
  require every i, number in numbers { number == i }
  claim every number: Int {
    numbers.count(each => each == number) == Int(0 <= number < numbers.size)
  }

  if numbers.size > 0 { counted_once(numbers[..numbers.size - 1]) }
}

proof fn each_is_waiting(numbers: [Size], sorted: [Size], waiting: [Size]) {
  require every i, number in numbers { number == i }
  require is_permutation(sorted, numbers), waiting == sorted.reversed()
  claim every number: Int {
    times_due(waiting, [], number) == Int(0 <= number < numbers.size)
  }

  counted_once(numbers)
}

proof fn job_is_done(
  all: Collection,
  before: Leaders,
  leaders: Leaders,
  offered: [Match],
  waiting: [Size],
  wave: [Job],
) {
  require wave.size > 0, all.is_led_by(before, waiting, wave), leaders.has_merged(before, offered)

  spec job = wave[0]

  require all.has_best(offered, job.number, Goal { places: before.places, floor: job.floor })

  claim all.is_led_by(leaders, waiting, wave[1..])
}

proof fn qualifiers_are_led(
  all: Collection,
  request: Request,
  prospects: [Prospect],
  leaders: Leaders,
) {
  require all.fits(request, prospects),
    all.is_led_by(leaders, [], []),
    leaders.floor == request.plan.floor()
  claim leaders.can_rank(all.qualifiers(), request.formula_count, request.plan.weights.size)
}
