// Checks a whole index. Besides every checksum, that covers all that a search takes on trust: the
// labels of the blocks that it skips, the ceilings of the tiers, and that each formula is in
// exactly one segment.

part of reader

import cores
import cpu/simd512
import ./posting_list { Counts }

// What some segments hold. `members` has a bit for each formula, from word `first_word` on.
data Census { counts: List<Counts>, first_word: Size, members: List<u64> }

fn Census.new(ingredient_count: Size, first: Formula, last: Formula) -> Census {
  Census {
    counts: List.filled(ingredient_count, Counts {}),
    first_word: first / 64,
    members: List.filled(last / 64 - first / 64 + 1, u64(0)),
  }
}

simd fn Census.add(edit self, other: Census) {
  for ingredient, counts in other.counts { @counts[ingredient].add(counts) }

  edit words = @members[other.first_word - @first_word..][..other.members.size]
  var repeated = u64(0)
  for i, word in other.members {
    repeated |= words[i] & word
    words[i] |= word
  }

  if repeated != 0 { fail Refusal.damaged_segment }
}

pub fn Reader.check(self) {
  // The segments have as many formulas as the index, so if none is repeated then none is missing.
  census = with Buffers = BufferPool {} {
    cores.fold(
      @segments,
      :in_order,
      Census.new(@contents.ingredients.size, 0, @contents.formula_count),
      segment => with_buffer((edit bytes) => @check_segment(segment, edit bytes)),
      (edit so_far, take more) => so_far.add(more),
    )
  }

  for i, ingredient in @contents.ingredients {
    listed = Counts { postings: ingredient.posting_count, blocks: ingredient.block_count }
    if census.counts[i] != listed { fail Refusal.damaged_directory }
  }
}

fn Reader.check_segment(self, segment: Segment, edit bytes: List<u8>) -> Census {
  summary = segment.summary
  list_count = @contents.ingredients.size
  table = @read_table(segment)
  bytes.grow_to(Int(summary.size) + room, 0)
  @file.read_into(segment.offset, edit bytes[..summary.size])
  lists = List.filled_by(list_count, ingredient => {
    part = table[ingredient]
    @open_list(segment, table, ingredient, bytes[part.start..part.end() + room])
  })

  check_lists(@contents, lists, summary.cell_count(), segment.ceiling)

  var census = Census.new(list_count, summary.first, summary.last)
  census.counts = lists.map(list => list.counts())
  var formulas = List<Formula>(), previous = summary.first - 1
  for cell, part in table[list_count..] {
    formulas.clear()
    open_roster(segment, cell, part, bytes[part.start..part.end()])
        .decode(edit formulas) catch roster.Malformed(_) {
      fail Refusal.damaged_segment
    }

    if formulas[0] <= previous { fail Refusal.damaged_segment }
    previous = formulas[formulas.size - 1]
    if previous > summary.last { fail Refusal.damaged_segment }
    for formula in formulas {
      census.members[formula / 64 - census.first_word] |= u64(1) << (formula % 64)
    }
  }

  census
}

fn check_lists(contents: Contents, lists: [PostingList], cell_count: Size, ceiling: Boldness) {
  // Lists are accepted only if all that a search takes on trust of them is true.
  claim if succeeds and every list in lists { list.cell_count() == cell_count } {
    wand.is_sound(lists, ceiling)
  }

  for group in 0..cell_count.ceil_div(cells_at_once) {
    invariant every list in lists { has_sound_cells(list, 0, group * cells_at_once) }
    invariant every position in 0..group * cells_at_once * cell_size {
      ceiling.admits(strengths_at(lists, position))
    }

    check_blocks(contents, lists, group * cells_at_once, ceiling)
  }
}

// The sums for this many fit in the processor's nearest cache.
const cells_at_once = 16

// The boldness of each formula in a cell.
data Sums { totals: [u16; cell_size] = [0; cell_size], energies: [u32; cell_size] = [0; cell_size] }

inline fn Sums.add(edit self, offset: Size, strength: u8) {
  @totals[offset] += strength
  @energies[offset] += u32(u16(strength) * u16(strength))
}

spec fn Sums.are_of(self, offset: Int, strengths: [u8]) -> Bool {
  require 0 <= offset < cell_size

  @totals[offset] == strengths.sum()
    and @energies[offset] == strengths.sum(strength => strength * strength)
}

spec fn Sums.have_gained(self, before: Sums, offset: Int, strength: u8) -> Bool {
  require 0 <= offset < cell_size

  @totals[offset] == before.totals[offset] + strength
    and @energies[offset] == before.energies[offset] + strength * strength
}

spec fn has_sound_cells(list: PostingList, first: Size, end: Int) -> Bool {
  every cell in first..min(end, list.cell_count()) {
    blocks.is_sound(list.label(cell), list.block(cell))
  }
}

// Unpacks every block of some cells, and refuses any formula that's bolder than the ceiling.
simd fn check_blocks(
  contents: Contents,
  lists: [PostingList],
  first_cell: Size,
  ceiling: Boldness,
) {
  claim if succeeds {
    every list in lists {
      has_sound_cells(list, first_cell, first_cell + cells_at_once)
    }
  }

  claim if succeeds {
    every position in first_cell * cell_size..(first_cell + cells_at_once) * cell_size {
      ceiling.admits(strengths_at(lists, position))
    }
  }

  var cells = [Sums {}; cells_at_once]
  for ingredient, list in lists {
    invariant every k in 0..cells_at_once {
      every offset in 0..cell_size {
        cells[k].are_of(
          offset,
          strengths_at(lists[..ingredient], (first_cell + k) * cell_size + offset),
        )
      }
    }

    add_blocks(list, first_cell, edit cells) catch _ {
      fail Refusal.damaged_list(contents.ingredients[ingredient].name)
    }
  }

  var total = u16(0), energy = u32(0)
  for k, sums in cells {
    invariant every done in 0..k {
      every offset in 0..cell_size {
        cells[done].totals[offset] <= total and cells[done].energies[offset] <= energy
      }
    }

    for offset in 0..cell_size {
      total = max(total, sums.totals[offset])
      energy = max(energy, sums.energies[offset])
    }
  }

  if total > ceiling.total or energy > ceiling.energy { fail Refusal.damaged_segment }
}

simd fn add_blocks(list: PostingList, first_cell: Size, edit cells: [Sums; cells_at_once]) {
  claim succeeds == has_sound_cells(list, first_cell, first_cell + cells_at_once)
  claim if succeeds {
    every k in 0..cells_at_once {
      every offset in 0..cell_size {
        cells[k].have_gained(
          (old cells)[k],
          offset,
          list.strength((first_cell + k) * cell_size + offset),
        )
      }
    }
  }

  simd512.enable()
  for cell in first_cell..min(first_cell + cells_at_once, list.cell_count()) {
    cells[cell - first_cell].add_block(list.label(cell), list.block(cell))
  }
}

inline fn Sums.add_block(edit self, label: blocks.Label, block: [u8]) {
  require block.size == room
  claim succeeds == blocks.is_sound(label, block)
  claim if succeeds {
    every offset in 0..cell_size {
      @have_gained(old self, offset, blocks.stored(label, block, offset))
    }
  }

  if label.has_bitmap() {
    var strengths = [u8(0); cell_size]
    blocks.unpack_bitmap(label, block, edit strengths)
    for offset, strength in strengths { @add(offset, strength) }
  } else if label.count > 0 {
    listed = blocks.unpack_list(label, block)
    proof blocks.listed_once(label, block)
    for i, offset in listed.offsets[..label.count] {
      invariant every each in 0..cell_size {
        @have_gained(
          old self,
          each,
          if blocks.is_among(block, i, each) { blocks.stored(label, block, each) } else { 0 },
        )
      }

      @add(offset, listed.strengths[i])
    }
  }
}
