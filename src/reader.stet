// Answers commands from an index of format 2. It reads only the parts that it needs, and checks
// each against its checksum before using any of it.

part audit, proofs/reader

import ./blocks { cell_size, room }
import ./boldness { Boldness }
import ./condition { meets }
import ./directory { Segment }
import ./formula { Formula }
import ./disk/index_file { IndexFile }
import ./layout { Contents, Refusal }
import ./plan { Plan }
import ./posting_list { PostingList, strengths_at }
import ./ranking { Match, accounts_for, ahead_of, is_everyone, times_listed }
import ./roster { Roster }
import ./search { Collection, Prospect, Request }
import ./segment as segments { Part }
import ./wand { Goal, Outcome }

pub data Reader { file: IndexFile, contents: Contents, segments: List<Segment> }

// Fresh memory costs more than the reading does, so each buffer serves many segments.
type BufferPool { idle: List<List<u8>> = [] }

locked port Buffers = BufferPool { lend, take_back }

fn BufferPool.lend(edit self) -> List<u8> {
  if @idle.pop() is some(bytes) { return bytes }

  // This is more than a segment usually needs, and what isn't used costs nothing.
  var bytes = List<u8>()
  bytes.reserve(1 << 20)
  bytes
}

fn BufferPool.take_back(edit self, take bytes: List<u8>) { @idle.push(bytes) }

fn with_buffer<R: Owned, E>(use: fn(edit List<u8>) -> R fails E) -> R {
  var bytes = Buffers.lend()
  answer = use(edit bytes)
  Buffers.take_back(bytes)
  answer
}

fn Reader.read_table(self, segment: Segment) -> List<Part> {
  spec count = @contents.ingredients.size + segment.summary.cell_count()
  claim every contents: List<u8> {
    if succeeds and @file.holds(contents) and segment.is_inside(contents) {
      is_table_of(result, segment.bytes_in(contents), count)
    }
  }

  bytes = @file.read(segment.offset, segment.summary.table_size(@contents.ingredients.size))
  table = segments.decode_table(segment.summary, bytes) else fail Refusal.damaged_segment
  prove every contents: List<u8> {
    if @file.holds(contents) and segment.is_inside(contents) {
      is_table_of(table, segment.bytes_in(contents), count)
    }
  } by {
    table_is_read(table, bytes, segment.bytes_in(contents), count)
  }

  table
}

// `padded` has the part, and then `room` bytes of anything.
fn Reader.open_list(
  self,
  segment: Segment,
  table: [Part],
  ingredient: Size,
  padded: [u8],
) -> PostingList {
  claim if succeeds { ingredient < @contents.ingredients.size }
  claim every cells: List<List<u8>> {
    if succeeds and is_padded_list(padded, cells, segment.summary.formula_count) {
      has_cells(result, cells)
    }
  }

  name = @contents.ingredients[ingredient].name
  if not table[ingredient].matches(padded[..padded.size - room]) { fail Refusal.damaged_list(name) }
  posting_list.open(padded, segment.summary.formula_count) catch _ {
    fail Refusal.damaged_list(name)
  }
}

fn open_roster(segment: Segment, cell: Size, part: Part, bytes: [u8]) -> Roster {
  claim every formulas: List<Formula> {
    if succeeds and roster.is_roster_of(bytes, formulas) { result.lists(formulas) }
  }

  if not part.matches(bytes) { fail Refusal.damaged_segment }
  roster.open(bytes, segment.summary.formulas_in(cell)) catch _ { fail Refusal.damaged_segment }
}

// `ingredients` has each term's ingredient, by its place in the directory.
pub fn Reader.find(self, ingredients: [Size], request: Request) -> Outcome {
  block_count = ingredients.sum(ingredient => @contents.ingredients[ingredient].block_count)
  prospects = @segments.map(segment => Prospect {
    ceiling: segment.ceiling,
    first: segment.summary.first,
    blocks: block_count * segment.summary.formula_count / @contents.formula_count,
  })

  with Buffers = BufferPool {} {
    search.run(request, prospects, (number, goal) => {
      with_buffer(
        (edit bytes) => @search_segment(@segments[number], ingredients, request, goal, edit bytes)
      )
    })
  }
}

// What a segment was made from: its formulas, and the cells of each ingredient's list.
spec data Stock { formulas: List<Formula>, lists: List<List<List<u8>>> }

spec fn Stock.strengths(self, ingredients: [Size], position: Int) -> [u8] {
  ingredients.map(ingredient => strength_in(@lists.get(ingredient) else [], position))
}

spec fn strength_in(cells: [List<u8>], position: Int) -> u8 {
  cells.get(position / cell_size)?.get(position % cell_size) else 0
}

// Whether a file with these contents has the segment that `segment.assemble` made of the stock.
spec fn Reader.has_stock(self, contents: [u8], segment: Segment, stock: Stock) -> Bool {
  segment.is_inside(contents)
    and segments.is_segment_of(segment.bytes_in(contents), stock.formulas, stock.lists)
    and stock.formulas.size == segment.summary.formula_count
    and stock.lists.size == @contents.ingredients.size
    and (every cells in stock.lists { posting_list.are_cells(cells, stock.formulas.size) })
    and every j in 0..stock.formulas.size {
      every i in 0..j { stock.formulas[i] < stock.formulas[j] }
    }
}

// Whether the stock has just the formulas of one segment, with their true strengths and scores, and
// its ceiling admits them.
spec fn Stock.is_part_of(
  self,
  all: Collection,
  number: Int,
  ingredients: [Size],
  plan: Plan,
  ceiling: Boldness,
) -> Bool {
  is_everyone(all.everyone, all.everyone.size, ingredients.size)
    and all.ranges == plan.ranges
    and (every rival in all.everyone {
      all.home(rival.formula) != number or @formulas.has(rival.formula)
    })
    and every position, formula in @formulas {
      all.home(formula) == number
        and all.everyone.get(formula - 1) is some(found)
        and found.strengths == @strengths(ingredients, position)
        and found.score == plan.score(found.strengths)
        and ceiling.admits(found.strengths)
    }
}

fn Reader.search_segment(
  self,
  segment: Segment,
  ingredients: [Size],
  request: Request,
  goal: Goal,
  edit bytes: List<u8>,
) -> Outcome {
  claim never uses files except [files.read]

  // From the bytes of a segment, it returns the best of the formulas that it was made from.
  claim every contents: List<u8> {
    every stock: Stock {
      every all: Collection {
        every number: Int {
          if succeeds
              and @file.holds(contents)
              and @has_stock(contents, segment, stock)
              and stock.is_part_of(all, number, ingredients, request.plan, segment.ceiling) {
            all.has_best(result.matches, number, goal)
          }
        }
      }
    }
  }

  table = @read_table(segment)
  starts = @read_lists(segment, table, ingredients, edit bytes)
  lists = @open_lists(segment, table, ingredients, bytes, starts)

  prove every contents: List<u8> {
    every stock: Stock {
      if @file.holds(contents) and @has_stock(contents, segment, stock) {
        are_lists_of(lists, stock, ingredients)
      }
    }
  }

  var outcome = wand.search(
    request.plan, lists, segment.summary.formula_count, segment.ceiling, goal,
  ) catch _ {
    fail Refusal.mislabeled_block
  }

  spec unsorted = outcome.matches
  outcome.matches.sort_by(found => found.formula)
  spec placed = outcome.matches
  prove every stock: Stock {
    every all: Collection {
      every number: Int {
        if are_lists_of(lists, stock, ingredients)
            and stock.formulas.size == segment.summary.formula_count
            and stock.is_part_of(all, number, ingredients, request.plan, segment.ceiling) {
          stock.has_best(placed, ingredients, request.plan, goal)
        }
      }
    }
  } by {
    lists_are_sound(lists, stock, ingredients, all, number, request.plan, segment.ceiling)
    ranking.counts_are_kept(placed, unsorted)
  }

  @name_formulas(segment, table[@contents.ingredients.size..], edit outcome.matches, edit bytes)
  prove every contents: List<u8> {
    every stock: Stock {
      every all: Collection {
        every number: Int {
          if @file.holds(contents)
              and @has_stock(contents, segment, stock)
              and stock.is_part_of(all, number, ingredients, request.plan, segment.ceiling) {
            all.has_best(outcome.matches, number, goal)
          }
        }
      }
    }
  } by {
    rosters_are_read(self, contents, segment, stock, table)
    names_keep_order(
      stock, placed, outcome.matches, ingredients, all, number, request.plan, segment.ceiling, goal,
    )
  }

  outcome
}

fn Reader.open_lists(
  self,
  segment: Segment,
  table: [Part],
  ingredients: [Size],
  bytes: [u8],
  starts: [Size],
) -> List<PostingList> {
  claim if succeeds {
    are_opened(
      result, ingredients, bytes, starts, segment.summary.formula_count, @contents.ingredients.size,
    )
  }

  var lists = List<PostingList>()
  lists.reserve(ingredients.size)
  for term, ingredient in ingredients {
    lists.push(@open_list(segment, table, ingredient, bytes[starts[term]..starts[term + 1] + room]))
  }

  lists
}

// Reads the terms' lists back to back, and returns where each one starts and the last one ends.
fn Reader.read_lists(
  self,
  segment: Segment,
  table: [Part],
  ingredients: [Size],
  edit bytes: List<u8>,
) -> List<Size> {
  claim if succeeds { result.size == ingredients.size + 1 }
  claim every contents: List<u8> {
    if succeeds and @file.holds(contents) {
      are_read(bytes, result, ingredients, table, contents, segment)
    }
  }

  bytes.grow_to(ingredients.sum(ingredient => table[ingredient].size) + room, 0)
  var starts: List<Size> = [0]
  for term, ingredient in ingredients {
    invariant starts.size == term + 1 and every start in starts { start <= starts[term] }
    invariant every contents: List<u8> {
      if @file.holds(contents) {
        are_read(bytes, starts, ingredients[..term], table, contents, segment)
      }
    }

    starts.push(starts[term] + table[ingredient].size)
    @file.read_into(
      segment.offset + table[ingredient].start,
      edit bytes[starts[term]..starts[term + 1]],
    )
  }

  starts
}

// With this many, one read of all their rosters is quicker than one for each.
const many_matches = 16

// Replaces each match's position with its formula. They have to be in order of position.
fn Reader.name_formulas(
  self,
  segment: Segment,
  rosters: [Part],
  edit matches: [Match],
  edit bytes: List<u8>,
) {
  claim every contents: List<u8> {
    every formulas: List<Formula> {
      if succeeds
          and @file.holds(contents)
          and are_rosters_of(rosters, segment.bytes_in(contents), formulas) {
        are_named(matches, old matches, formulas, matches.size)
      }
    }
  }

  last = rosters[(matches.last() else return).formula / cell_size]
  var done = 0, start = 0, end = 0
  while done < matches.size {
    invariant 0 <= done <= matches.size
      and every i in done..matches.size { matches[i] == (old matches)[i] }
    invariant start >= 0 and every contents: List<u8> {
      if @file.holds(contents) {
        is_copied(bytes, 0, contents, segment.offset + start, end - start)
      }
    }

    invariant every contents: List<u8> {
      every formulas: List<Formula> {
        if @file.holds(contents) and are_rosters_of(rosters, segment.bytes_in(contents), formulas) {
          are_named(matches, old matches, formulas, done)
        }
      }
    }

    cell = matches[done].formula / cell_size
    part = rosters[cell]
    if part.end() > end {
      (start, end) = (part.start, if matches.size < many_matches { part.end() } else { last.end() })
      bytes.grow_to(end - start, 0)
      @file.read_into(segment.offset + start, edit bytes[..end - start])
    }

    numbers =
      open_roster(segment, cell, part, bytes[..end - start][part.start - start..part.end() - start])
    prove every contents: List<u8> {
      every formulas: List<Formula> {
        if @file.holds(contents) and are_rosters_of(rosters, segment.bytes_in(contents), formulas) {
          numbers.lists(segments.formulas_of(formulas, cell))
        }
      }
    } by {
      prove is_copied(bytes, 0, contents, segment.offset + start, end - start)
      prove 0 <= start <= part.start and part.end() <= end and part.end() - start <= bytes.size
      prove part == rosters[cell]
      prove roster.is_roster_of(
        segment.bytes_in(contents)[part.start..part.end()],
        segments.formulas_of(formulas, cell),
      )
      prove bytes[..end - start][part.start - start..part.end() - start]
        == bytes[part.start - start..part.end() - start]
      roster_is_read(
        bytes,
        start,
        end,
        contents,
        segment,
        part,
        segments.formulas_of(formulas, cell),
      )
    }

    while edit matches.get(done) is some(found) and found.formula / cell_size == cell {
      invariant 0 <= done <= matches.size
        and every i in done..matches.size { matches[i] == (old matches)[i] }
      invariant every contents: List<u8> {
        every formulas: List<Formula> {
          if @file.holds(contents)
              and are_rosters_of(rosters, segment.bytes_in(contents), formulas) {
            are_named(matches, old matches, formulas, done)
          }
        }
      }

      found.formula = numbers.formula_at(found.formula % cell_size) catch _ {
        fail Refusal.damaged_segment
      }

      if not segment.summary.spans(found.formula) { fail Refusal.damaged_segment }
      done += 1
    }
  }
}

// Returns the formula's strength for each ingredient, which is 0 for most.
pub fn Reader.strengths_in(self, formula: Formula) -> List<u8> {
  // It's usually a winner that's asked for, so the boldest segments are tried first.
  var likely = @segments.filter(segment => segment.summary.spans(formula))
  likely.sort_by(segment => -Int(segment.ceiling.energy))
  for segment in likely {
    table = @read_table(segment)
    position = @position_of(formula, segment, table[@contents.ingredients.size..]) else continue
    var bytes = List<u8>()
    return List.filled_by(
      @contents.ingredients.size,
      ingredient => @strength_at(segment, table, ingredient, position, edit bytes),
    )
  }

  fail Refusal.damaged_segment
}

fn Reader.position_of(self, formula: Formula, segment: Segment, rosters: [Part]) -> Size? {
  var low = 0, high = rosters.size
  while low < high {
    cell = (low + high) / 2
    bytes = @file.read(segment.offset + rosters[cell].start, rosters[cell].size)
    var formulas = List<Formula>()
    open_roster(segment, cell, rosters[cell], bytes)
        .decode(edit formulas) catch roster.Malformed(_) {
      fail Refusal.damaged_segment
    }

    if formulas.find(formula) is some(offset) { return cell * cell_size + offset }
    if formula < formulas[0] { high = cell } else { low = cell + 1 }
  }

  none
}

fn Reader.strength_at(
  self,
  segment: Segment,
  table: [Part],
  ingredient: Size,
  position: Size,
  edit bytes: List<u8>,
) -> u8 {
  part = table[ingredient]
  bytes.grow_to(Int(part.size) + room, 0)
  @file.read_into(segment.offset + part.start, edit bytes[..part.size])
  list = @open_list(segment, table, ingredient, bytes[..Int(part.size) + room])
  cell = list.unpack(position / cell_size) catch _ {
    fail Refusal.damaged_list(@contents.ingredients[ingredient].name)
  }

  cell[position % cell_size]
}
