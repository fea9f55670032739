// Searches posting lists of format 1, by repacking a segment's worth of them at a time.

import ../blocks { cell_size, room }
import ../boldness
import ../posting_list { max_formulas }
import ../search { Prospect, Request }
import ../wand { Outcome }
import ./posting_list as old_list

// `lists` has one for each term. The counts of unpacked blocks are of these lists' own blocks.
pub fn search_lists(request: Request, lists: [old_list.PostingList]) -> Outcome {
  segment_count = Int(request.formula_count).ceil_div(max_formulas)
  block_count = lists.sum(list => list.blocks.size)
  prospects = List.filled_by(segment_count, number => Prospect {
    ceiling: boldness.unlimited,
    first: u32(number * max_formulas + 1),
    blocks: block_count / segment_count,
  })

  search.run(
    request,
    prospects,
    (number, goal) => search_segment(request, lists, prospects[number].first, goal),
  )
}

fn search_segment(
  request: Request,
  lists: [old_list.PostingList],
  first: u32,
  goal: wand.Goal,
) -> Outcome {
  formula_count = min(max_formulas, Int(request.formula_count) + 1 - first)
  parts = lists.map(list => repack(list, first, formula_count))
  new_lists = parts.map(part => posting_list.open(part.bytes, formula_count))
  var outcome = wand.search(request.plan, new_lists, formula_count, boldness.unlimited, goal)
  for edit found in outcome.matches { found.formula += first }
  outcome.unpacked = parts.map(part => part.unpacked)
  outcome
}

// A block that spans segments is counted as unpacked by the first of them, which is always searched
// if a later one is.
data Repacked { bytes: List<u8>, unpacked: Size }

simd fn repack(list: old_list.PostingList, first: Int, formula_count: Size) -> Repacked {
  var strengths = List.filled(formula_count.round_up(cell_size), u8(0))
  var buffer = old_list.new_buffer(), unpacked = 0
  for number in list.blocks.partition_point(block => block.label.last < first)..list.blocks.size {
    start = if number == 0 { 1 } else { Int(list.blocks[number - 1].label.last) + 1 }
    if start >= first + formula_count { break }

    list.unpack(number, edit buffer)
    unpacked += Int(start >= first)
    for posting in buffer[..list.blocks[number].count] {
      position = posting.formula - first
      if 0 <= position < formula_count { strengths[position] = posting.strength }
    }
  }

  var writer = posting_list.Writer.new(1), bytes = List<u8>()
  for cell in strengths.chunks(cell_size) { writer.add(cell) }
  _ = writer.write_list(0, edit bytes)
  bytes.grow_by(room, 0)
  Repacked { bytes, unpacked }
}
