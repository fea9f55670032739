// Turns generated formulas into one posting list for each ingredient, on all cores.
//
// It works in rounds, so that only a few megabytes of postings are ever held unpacked. In each
// round the cores first generate a batch of formulas each, and then share out the ingredients to
// pack their postings.

import ./formula { Formula, max_formula }
import ./v1/blocks { Posting }
import ./catalog { ingredient_count }
import ./batch { Batch }
import ./v1/posting_list { Encoded, Writer }

const batches_per_round = 32

// Returns the lists in the catalog's order. `batch_size` makes no difference to them.
pub fn invert(seed: u64, formula_count: Formula, batch_size: Size = 4096) -> List<Encoded> {
  require 1 <= batch_size <= max_formula

  var writers = List.filled(ingredient_count, Writer.new())
  var batches = List.filled(batches_per_round, List.filled(ingredient_count, List<Posting>()))
  for round_start in 1..=Int(formula_count) by batches_per_round * batch_size {
    batches.parallel_each((number, edit postings) => {
      first = round_start + number * batch_size
      generate(seed, first, min(first + batch_size - 1, formula_count), edit postings)
    })

    writers.parallel_each((ingredient, edit writer) => {
      for postings in batches { writer.add(postings[ingredient]) }
    })
  }

  var lists = List<Encoded>()
  for writer in take writers { lists.push(writer.finish()) }
  lists
}

// Replaces each ingredient's postings with those of the formulas from `first` to `last`.
fn generate(seed: u64, first: Int, last: Int, edit lists: [List<Posting>]) {
  for edit postings in lists { postings.clear() }
  var made = Batch.new()
  for start in first..=last by batch.size {
    made.generate(seed, u32(start))
    for i in 0..min(batch.size, last + 1 - start) {
      recipe = made.recipe(i)
      for slot, strength in recipe.strengths {
        if strength == 0 { continue }
        lists[recipe.ingredients[slot]].push(Posting { formula: u32(start + i), strength })
      }
    }
  }
}
