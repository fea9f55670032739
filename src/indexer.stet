// Turns generated formulas into the segments of an index, on all cores.
//
// It works in rounds, like an assembly line. In each round, some workers generate a run of formulas
// each and sort them by tier. Meanwhile a worker for each tier packs the formulas of the round
// before, and the segments that were finished in that round are written. So little is ever held in
// memory, and the index is the same on any number of cores.

import parallel
import ./batch { Batch, Recipe }
import ./boldness { tier_count }
import ./catalog { ingredient_count }
import ./directory
import ./formula { Formula }
import ./layout { Contents, Ingredient }
import ./posting_list { Counts, SegmentSize, max_formulas }
import ./segment { Encoded, Encoder, Summary }

const runs_per_round = 16

pub data Order {
  seed: u64,
  formula_count: Formula,
  segment_size: SegmentSize = max_formulas,
  run_size: SegmentSize = 4096,
}

// The most segments that the order can need.
pub fn Order.capacity(self) -> Size { @formula_count / @segment_size + tier_count }

// What has been made so far.
pub data Progress { summaries: List<Summary>, counts: List<Counts> }

pub fn Progress.new() -> Progress {
  Progress { summaries: [], counts: List.filled(ingredient_count, Counts {}) }
}

// Returns the header and the directory, whose size doesn't depend on the progress.
pub fn Order.encode_front(self, progress: Progress) -> List<u8> {
  ingredients = List.filled_by(ingredient_count, i => Ingredient {
    name: catalog.names[i],
    posting_count: u32(progress.counts[i].postings),
    block_count: u32(progress.counts[i].blocks),
  })

  contents = Contents { formula_count: @formula_count, ingredients }
  directory.encode_front(contents, boldness.tiers, progress.summaries, @capacity())
}

pub fn Order.file_size(self, progress: Progress) -> Size {
  @encode_front(progress).size + progress.summaries.sum(summary => summary.size)
}

fn Progress.add(edit self, encoded: Encoded) {
  @summaries.push(encoded.summary)
  for ingredient, counts in encoded.counts { @counts[ingredient].add(counts) }
}

// A run's formulas, in a group for each tier.
type Run = List<List<Recipe>>

type Packer { encoder: Encoder, finished: List<Encoded> = [] }

type Worker = packer(Packer) | generator(Run)

// Passes each segment's bytes to `write`.
pub fn run<E>(order: Order, write: nonblocking fn([u8]) fails E) -> Progress {
  var runs = List.filled(runs_per_round, List.filled(tier_count, List<Recipe>()))
  var workers =
    List.filled_by(tier_count, tier => Worker.packer(Packer { encoder: Encoder.new(u8(tier)) }))
  for groups in runs { workers.push(:generator(groups)) }

  var progress = Progress.new(), finished = List<Encoded>()
  round_count = Int(order.formula_count).ceil_div(runs_per_round * order.run_size)
  for round in 0..=round_count {
    _ = parallel.both_complete(
      () => for encoded in finished { write(encoded.bytes) },
      () => workers.parallel_each((number, edit worker) => match edit worker {
        :packer(packer) => {
          for groups in runs { packer.add(groups[number], order.segment_size) }
          if round == round_count { packer.end_segment() }
        }
        :generator(groups) =>
          generate(order, round * runs_per_round + number - tier_count, edit groups)
      }),
    )

    finished.clear()
    for number, edit worker in workers {
      match edit worker {
        :packer(packer) => finished.append(replace(edit packer.finished, []))
        :generator(groups) => swap(edit groups, edit runs[number - tier_count])
      }
    }

    for encoded in finished { progress.add(encoded) }
  }

  for encoded in finished { write(encoded.bytes) }
  progress
}

fn Packer.add(edit self, group: [Recipe], segment_size: SegmentSize) {
  var at = 0
  while at < group.size {
    end = min(at + segment_size - @encoder.formulas.size, group.size)
    @encoder.add(group[at..end])
    if @encoder.formulas.size == segment_size { @end_segment() }
    at = end
  }
}

fn Packer.end_segment(edit self) {
  if not @encoder.formulas.is_empty() { @finished.push(@encoder.finish()) }
}

// No formula is bolder than the ceiling of its group's tier.
spec fn is_sorted_by_tier(groups: [List<Recipe>]) -> Bool {
  every tier in 0..min(groups.size, tier_count) {
    every recipe in groups[tier] { boldness.tiers[tier].admits(recipe.strengths) }
  }
}

// Replaces the groups with those of the order's run of that number, which may be past its end.
simd fn generate(order: Order, number: Int, edit groups: [List<Recipe>]) {
  claim is_sorted_by_tier(groups)

  for edit group in groups { group.clear() }

  var made = Batch.new()
  last = min((number + 1) * order.run_size, order.formula_count)
  for start in number * order.run_size + 1..=last by batch.size {
    made.generate(order.seed, u32(start))
    tiers = made.tiers()
    for i in 0..min(batch.size, last + 1 - start) { groups[tiers[i]].push(made.recipe(u8(i))) }
  }
}
