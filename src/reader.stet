// Answers commands from an index of format 2. It reads only the parts that it needs, and checks
// each against its checksum before using any of it.

part audit

import ./blocks { cell_size, room }
import ./directory { Segment }
import ./formula { Formula }
import ./index_file { IndexFile }
import ./layout { Contents, Refusal }
import ./posting_list { PostingList }
import ./ranking { Match }
import ./roster { Roster }
import ./search { Prospect, Request }
import ./segment as segments { Part }
import ./wand { Goal, Outcome }

pub data Reader { file: read IndexFile, contents: read Contents, segments: [Segment] }

// Fresh memory costs more than the reading does, so each buffer serves many segments.
type BufferPool { idle: List<List<u8>> = [] }

locked port Buffers = BufferPool { lend, take_back }

fn BufferPool.lend(edit self) -> List<u8> {
  if @idle.pop() is some(bytes) { return bytes }

  // This is more than a segment usually needs, and what isn't used costs nothing.
  var bytes = List<u8>()
  bytes.reserve(1 << 20)
  bytes
}

fn BufferPool.take_back(edit self, take bytes: List<u8>) { @idle.push(bytes) }

fn with_buffer<R: Owned, E>(use: fn(edit List<u8>) -> R fails E) -> R {
  var bytes = Buffers.lend()
  answer = use(edit bytes)
  Buffers.take_back(bytes)
  answer
}

fn Reader.read_table(self, segment: Segment) -> List<Part> {
  bytes = @file.read(segment.offset, segment.summary.table_size(@contents.ingredients.size))
  segments.decode_table(segment.summary, bytes) else fail Refusal.damaged_segment
}

// `padded` has the part, and then `room` bytes of anything.
fn Reader.open_list(
  self,
  segment: Segment,
  table: [Part],
  ingredient: Size,
  padded: [u8],
) -> PostingList {
  name = @contents.ingredients[ingredient].name
  if not table[ingredient].matches(padded[..padded.size - room]) { fail Refusal.damaged_list(name) }
  posting_list.open(padded, segment.summary.formula_count) catch _ {
    fail Refusal.damaged_list(name)
  }
}

fn open_roster(segment: Segment, cell: Size, part: Part, bytes: [u8]) -> Roster {
  if not part.matches(bytes) { fail Refusal.damaged_segment }
  roster.open(bytes, segment.summary.formulas_in(cell)) catch _ { fail Refusal.damaged_segment }
}

// `wished` has each wish's place among the ingredients.
pub fn Reader.find(self, wished: [Size], request: Request) -> Outcome {
  block_count = wished.sum(ingredient => @contents.ingredients[ingredient].block_count)
  prospects = @segments.map(segment => Prospect {
    ceiling: segment.ceiling,
    first: segment.summary.first,
    blocks: block_count * segment.summary.formula_count / @contents.formula_count,
  })

  with Buffers = BufferPool {} {
    search.run(request, prospects, (number, goal) => {
      with_buffer(
        (edit bytes) => @search_segment(@segments[number], wished, request, goal, edit bytes)
      )
    })
  }
}

fn Reader.search_segment(
  self,
  segment: Segment,
  wished: [Size],
  request: Request,
  goal: Goal,
  edit bytes: List<u8>,
) -> Outcome {
  table = @read_table(segment)
  bytes.grow_to(wished.sum(ingredient => table[ingredient].size) + room, 0)
  var starts: List<Size> = [0]
  for wish, ingredient in wished {
    starts.push(starts[wish] + table[ingredient].size)
    @file.read_into(
      segment.offset + table[ingredient].start,
      edit bytes[starts[wish]..starts[wish + 1]],
    )
  }

  lists = List.filled_by(wished.size, wish => {
    @open_list(segment, table, wished[wish], bytes[starts[wish]..starts[wish + 1] + room])
  })

  var outcome = wand.search(request.plan, lists, segment.ceiling, goal) catch _ {
    fail Refusal.mislabeled_block
  }

  @name_formulas(segment, table[@contents.ingredients.size..], edit outcome.matches, edit bytes)
  outcome
}

// With this many, one read of all their rosters is quicker than one for each.
const many_matches = 16

// Replaces each match's position with its formula.
fn Reader.name_formulas(
  self,
  segment: Segment,
  rosters: [Part],
  edit matches: [Match],
  edit bytes: List<u8>,
) {
  matches.sort_by(found => found.formula)
  last = rosters[(matches.last() else return).formula / cell_size]
  var done = 0, start = 0, end = 0
  while done < matches.size {
    cell = matches[done].formula / cell_size
    part = rosters[cell]
    if part.end() > end {
      (start, end) = (part.start, if matches.size < many_matches { part.end() } else { last.end() })
      bytes.grow_to(end - start, 0)
      @file.read_into(segment.offset + start, edit bytes[..end - start])
    }

    numbers = open_roster(segment, cell, part, bytes[part.start - start..part.end() - start])
    while edit matches.get(done) is some(found) and found.formula / cell_size == cell {
      found.formula = numbers.formula_at(found.formula % cell_size) catch _ {
        fail Refusal.damaged_segment
      }

      if not segment.summary.spans(found.formula) { fail Refusal.damaged_segment }
      done += 1
    }
  }
}

// Returns the formula's strength for each ingredient, which is 0 for most.
pub fn Reader.strengths_in(self, formula: Formula) -> List<u8> {
  // It's usually a winner that's asked for, so the boldest segments are tried first.
  var likely = @segments.filter(segment => segment.summary.spans(formula))
  likely.sort_by(segment => -Int(segment.ceiling.energy))
  for segment in likely {
    table = @read_table(segment)
    position = @position_of(formula, segment, table[@contents.ingredients.size..]) else continue
    var bytes = List<u8>()
    return List.filled_by(
      @contents.ingredients.size,
      ingredient => @strength_at(segment, table, ingredient, position, edit bytes),
    )
  }

  fail Refusal.damaged_segment
}

fn Reader.position_of(self, formula: Formula, segment: Segment, rosters: [Part]) -> Size? {
  var low = 0, high = rosters.size
  while low < high {
    cell = (low + high) / 2
    bytes = @file.read(segment.offset + rosters[cell].start, rosters[cell].size)
    var formulas = List<Formula>()
    open_roster(segment, cell, rosters[cell], bytes)
        .decode(edit formulas) catch roster.Malformed(_) {
      fail Refusal.damaged_segment
    }

    if formulas.find(formula) is some(offset) { return cell * cell_size + offset }
    if formula < formulas[0] { high = cell } else { low = cell + 1 }
  }

  none
}

fn Reader.strength_at(
  self,
  segment: Segment,
  table: [Part],
  ingredient: Size,
  position: Size,
  edit bytes: List<u8>,
) -> u8 {
  part = table[ingredient]
  bytes.grow_to(Int(part.size) + room, 0)
  @file.read_into(segment.offset + part.start, edit bytes[..part.size])
  list = @open_list(segment, table, ingredient, bytes[..Int(part.size) + room])
  cell = list.unpack(position / cell_size) catch _ {
    fail Refusal.damaged_list(@contents.ingredients[ingredient].name)
  }

  cell[position % cell_size]
}
