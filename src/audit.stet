// Checks a whole index. Besides every checksum, that covers all that a search takes on trust: the
// labels of the blocks that it skips, the ceilings of the tiers, and that each formula is in
// exactly one segment.

part of reader

import cores
import cpu/simd512
import ./boldness { Boldness }
import ./posting_list { Counts }

// What some segments hold. `members` has a bit for each formula, from word `first_word` on.
data Census { counts: List<Counts>, first_word: Size, members: List<u64> }

fn Census.new(ingredient_count: Size, first: Formula, last: Formula) -> Census {
  Census {
    counts: List.filled(ingredient_count, Counts {}),
    first_word: first / 64,
    members: List.filled(last / 64 - first / 64 + 1, u64(0)),
  }
}

simd fn Census.add(edit self, other: Census) {
  for ingredient, counts in other.counts { @counts[ingredient].add(counts) }

  edit words = @members[other.first_word - @first_word..][..other.members.size]
  var repeated = u64(0)
  for i, word in other.members {
    repeated |= words[i] & word
    words[i] |= word
  }

  if repeated != 0 { fail Refusal.damaged_segment }
}

pub fn Reader.check(self) {
  // The segments have as many formulas as the index, so if none is repeated then none is missing.
  census = cores.fold(
    @segments,
    :in_order,
    Census.new(@contents.ingredients.size, 0, @contents.formula_count),
    segment => @check_segment(segment),
    (edit census, take more) => census.add(more),
  )

  for i, ingredient in @contents.ingredients {
    listed = Counts { postings: ingredient.posting_count, blocks: ingredient.block_count }
    if census.counts[i] != listed { fail Refusal.damaged_directory }
  }
}

fn Reader.check_segment(self, segment: Segment) -> Census {
  summary = segment.summary
  list_count = @contents.ingredients.size
  table = @read_table(segment)
  var bytes = List.filled(Int(summary.size) + room, u8(0))
  @file.read_into(segment.offset, edit bytes[..summary.size])
  lists = List.filled_by(list_count, ingredient => {
    part = table[ingredient]
    @open_list(segment, table, ingredient, bytes[part.start..part.end() + room])
  })

  var census = Census.new(list_count, summary.first, summary.last)
  census.counts = lists.map(list => list.counts())
  var formulas = List<Formula>(), previous = summary.first - 1
  for cell, part in table[list_count..] {
    check_cell(@contents, lists, cell, segment.ceiling)
    formulas.clear()
    open_roster(segment, cell, part, bytes[part.start..part.end()])
        .decode(edit formulas) catch roster.Malformed(_) {
      fail Refusal.damaged_segment
    }

    if formulas[0] <= previous { fail Refusal.damaged_segment }
    previous = formulas[formulas.size - 1]
    if previous > summary.last { fail Refusal.damaged_segment }
    for formula in formulas {
      census.members[formula / 64 - census.first_word] |= u64(1) << (formula % 64)
    }
  }

  census
}

// Unpacks every block of a cell, and refuses any formula that's bolder than the ceiling.
simd fn check_cell(contents: Contents, lists: [PostingList], cell: Size, ceiling: Boldness) {
  simd512.enable()
  var totals = [u32(0); cell_size], energies = [u32(0); cell_size], strengths = [u8(0); cell_size]
  for ingredient, list in lists {
    label = list.label(cell)
    if label.has_bitmap() {
      blocks.unpack_bitmap(label, list.block(cell), edit strengths) catch _ {
        fail Refusal.damaged_list(contents.ingredients[ingredient].name)
      }

      for offset in 0..cell_size {
        totals[offset] += strengths[offset]
        energies[offset] += u32(strengths[offset]) * strengths[offset]
      }
    } else if label.count > 0 {
      listed = blocks.unpack_list(label, list.block(cell)) catch _ {
        fail Refusal.damaged_list(contents.ingredients[ingredient].name)
      }

      for i, offset in listed.offsets[..label.count] {
        totals[offset] += listed.strengths[i]
        energies[offset] += u32(listed.strengths[i]) * listed.strengths[i]
      }
    }
  }

  var total = u32(0), energy = u32(0)
  for offset in 0..cell_size {
    (total, energy) = (max(total, totals[offset]), max(energy, energies[offset]))
  }

  if total > ceiling.total or energy > ceiling.energy { fail Refusal.damaged_segment }
}
