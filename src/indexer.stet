// Turns generated formulas into the segments of an index, on all cores.
//
// There are two kinds of job. One generates a run of formulas and sorts them by tier, and they then
// wait in a pile for each tier. The other turns a full pile into a segment. Results are taken in
// order, so the index is the same on any number of cores, and only the piles stay in memory.

import cores
import cpu/simd512
import ./batch { Batch, slot_count }
import ./boldness { tier_count }
import ./catalog { ingredient_count }
import ./directory
import ./formula { Formula }
import ./layout { Contents, Ingredient }
import ./posting_list { Counts, SegmentSize, max_formulas }
import ./segment { Encoded, Encoder, Group, Summary }

// `run_size` makes no difference to the index.
pub data Order {
  seed: u64,
  formula_count: Formula,
  segment_size: SegmentSize = max_formulas,
  run_size: SegmentSize = 16_384,
}

// The most segments that the order can need.
pub fn Order.capacity(self) -> Size { @formula_count / @segment_size + tier_count }

// What has been made so far.
pub data Progress { summaries: List<Summary>, counts: List<Counts> }

pub fn Progress.new() -> Progress {
  Progress { summaries: [], counts: List.filled(ingredient_count, Counts {}) }
}

// Returns the header and the directory, whose size doesn't depend on the progress.
pub fn Order.encode_front(self, progress: Progress) -> List<u8> {
  ingredients = List.filled_by(ingredient_count, i => Ingredient {
    name: catalog.names[i],
    posting_count: u32(progress.counts[i].postings),
    block_count: u32(progress.counts[i].blocks),
  })

  contents = Contents { formula_count: @formula_count, ingredients }
  directory.encode_front(contents, boldness.tiers, progress.summaries, @capacity())
}

pub fn Order.file_size(self, progress: Progress) -> Size {
  @encode_front(progress).size + progress.summaries.sum(summary => summary.size)
}

data Pile { tier: u8, formula_count: Size = 0, groups: List<Group> = [] }

type Job = generate(seed: u64, first: Int, last: Int) | encode(Pile)
type Product = groups(List<Group>) | segment(Encoded)

type Backlog {
  order: Order,
  generated: Size = 0,
  open: List<Pile>,
  full: Deque<Pile> = Deque(),
  idle_encoders: List<Encoder> = [],
}

locked port Work = Backlog { next_job, add_groups, close_piles, take_encoder, return_encoder }

fn Backlog.next_job(edit self) -> Job? {
  if @full.pop_front() is some(pile) { return :encode(pile) }
  if @generated == @order.formula_count { return none }

  first = @generated + 1
  @generated = min(@generated + @order.run_size, @order.formula_count)
  :generate(@order.seed, first, @generated)
}

fn Backlog.add_groups(edit self, take groups: List<Group>) {
  for tier, group in take groups {
    var rest = group
    while not rest.formulas.is_empty() {
      edit pile = @open[tier]
      fitting = min(rest.formulas.size, @order.segment_size - pile.formula_count)
      later = Group {
        formulas: rest.formulas.split_off(fitting),
        recipes: rest.recipes.split_off(fitting),
      }

      pile.groups.push(replace(edit rest, later))
      pile.formula_count += fitting
      if pile.formula_count == @order.segment_size { @close_pile(tier) }
    }
  }
}

fn Backlog.close_pile(edit self, tier: Size) {
  @full.push_back(replace(edit @open[tier], Pile { tier: u8(tier) }))
}

fn Backlog.close_piles(edit self) {
  for tier in 0..tier_count {
    if @open[tier].formula_count > 0 { @close_pile(tier) }
  }
}

fn Backlog.take_encoder(edit self) -> Encoder { @idle_encoders.pop() else Encoder.new() }

fn Backlog.return_encoder(edit self, take encoder: Encoder) { @idle_encoders.push(encoder) }

// Passes each segment's bytes to `write`, in order.
pub fn run<S: Owned, E: Copy>(
  order: Order,
  take sink: S,
  write: concurrent fn(edit S, [u8]) fails E,
) -> (S, Progress) {
  open = List.filled_by(tier_count, tier => Pile { tier: u8(tier) })
  with Work = Backlog { order, open } {
    var output = (sink, Progress.new())

    // The first round generates every formula, and the second encodes the piles that are left.
    for _ in 0..2 {
      (output, _) = cores.fold_stream(
        (),
        (edit _) => Work.next_job(),
        :in_order,
        output,
        (take job) => work_on(job),
        (edit so_far, take product) => match take product {
          :groups(groups) => Work.add_groups(groups)
          :segment(encoded) => {
            write(edit so_far.0, encoded.bytes)
            so_far.1.add(encoded)
          }
        },
      )

      Work.close_piles()
    }

    output
  }
}

fn Progress.add(edit self, encoded: Encoded) {
  @summaries.push(encoded.summary)
  for ingredient, counts in encoded.counts { @counts[ingredient].add(counts) }
}

fn work_on(job: Job) -> Product {
  match job {
    :generate(seed, first, last) => :groups(generate(seed, first, last))
    :encode(pile) => {
      var encoder = Work.take_encoder()
      encoded = encoder.encode(pile.tier, pile.groups)
      Work.return_encoder(encoder)
      :segment(encoded)
    }
  }
}

// Returns a group for each tier.
simd fn generate(seed: u64, first: Int, last: Int) -> List<Group> {
  var groups = List.filled(tier_count, Group {}), made = Batch.new()
  for start in first..=last by batch.size {
    made.generate(seed, u32(start))
    tiers = tiers_of(made)
    for i in 0..min(batch.size, last + 1 - start) {
      edit group = groups[tiers[i]]
      group.formulas.push(u32(start + i))
      group.recipes.push(made.recipe(i))
    }
  }

  groups
}

// A formula's total is under this, so one sum can carry its energy above that.
const total_limit = 1 << 12

simd fn tiers_of(made: Batch) -> [u32; batch.size] {
  simd512.enable()
  var sums = [u32(0); batch.size]
  for i in 0..batch.size {
    strengths = made.recipe(i).strengths
    var parts = [u32(0); slot_count], sum = u32(0)
    for k in 0..slot_count {
      parts[k] = u32(strengths[k]) * (u32(strengths[k]) * total_limit + 1)
    }

    for k in 0..slot_count { sum += parts[k] }
    sums[i] = sum
  }

  for edit sum in sums { sum = boldness.tier_of(sum % total_limit, sum / total_limit) }
  sums
}
