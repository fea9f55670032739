// Words what the commands print.

import ./layout { Contents }
import ./ranking { Match, Places }
import ./term { Term }

// Rounds down, so that 100% always means all.
fn percent(part: Size, whole: Size) -> Text {
  if whole == 0 { return "-" }
  tenths = part * 1000 / whole
  "{tenths / 10}.{tenths % 10}%"
}

fn counted(count: Int, noun: Str) -> Text {
  "{count.with_commas()} {noun}{if count == 1 { "" } else { "s" }}"
}

pub fn built(formula_count: Size, posting_count: Size, file_size: Size) -> Text {
  "Indexed {counted(formula_count, "formula")}: "
    + "{counted(posting_count, "posting")} in {counted(file_size, "byte")}.\n"
}

pub fn kept(path: Str) -> Text { "Kept the previous index as {path}.\n" }

pub fn took(elapsed: Duration) -> Text { "Took {elapsed.ms().with_commas()} ms.\n" }

pub fn checked(contents: Contents) -> Text {
  block_count = contents.ingredients.sum(ingredient => ingredient.block_count)
  "The index is sound: {counted(contents.formula_count, "formula")}, "
    + "{counted(contents.ingredients.size, "ingredient")} and {counted(block_count, "block")}.\n"
}

// The most popular come first.
pub fn ingredients(contents: Contents) -> Text {
  var rows: List<List<Text>> = [["ingredient", "formulas", "share"]]
  for entry in contents.ingredients.sorted_by(entry => -Int(entry.posting_count)) {
    count = Int(entry.posting_count)
    rows.push([entry.name, count.with_commas(), percent(count, contents.formula_count)])
  }

  table_of(rows)
}

// The strongest ingredients come first.
pub fn recipe(names: [Text], strengths: [u8]) -> Text {
  var rows: List<List<Text>> = [["ingredient", "strength"]]
  for i in List.filled_by(names.size, i => i).sorted_by(i => -Int(strengths[i])) {
    if strengths[i] > 0 { rows.push([names[i], "{strengths[i]}"]) }
  }

  table_of(rows)
}

const column_gap = 2

// The first column is aligned left, and the rest right. Every cell is ASCII.
fn table_of(rows: [List<Text>]) -> Text {
  var widths = List.filled(rows[0].size, 0)
  for row in rows {
    for column, cell in row { widths[column] = max(widths[column], cell.size) }
  }

  var text = ""
  for row in rows { text.add(line_of(row, widths)) }
  text
}

fn line_of(cells: [Text], widths: [Int]) -> Text {
  var line = cells[0].pad_end(widths[0])
  for column in 1..cells.size {
    line.add(cells[column].pad_start(column_gap + widths[column]))
  }

  line.push('\n')
  line
}

// Writes a number so that its digits end at the end of `field`.
inline fn write_number(number: Int, edit field: [u8]) {
  var rest = u64(number)
  for edit byte in reverse field {
    byte = '0' + u8(rest % 10)
    rest /= 10
    if rest == 0 { return }
  }

  panic("a number is wider than its column")
}

// A wish's cells all have one form, which lines up the signs. `after_strength` is how much of it
// follows the strength.
data Form { blank: Text, after_strength: Size }

fn form_of(weight: Int) -> Form {
  ending = " = " + " ".repeat("{weight * 255}".size)
  Form { blank: "{weight} x    {ending}", after_strength: ending.size }
}

// Shows each contribution as its weight times its strength, and the bare strength of an ingredient
// that has only conditions. A formula's number has no commas, so that it can be pasted into a
// command. There can be millions of cells, so they're written in place.
pub fn ranking(terms: [Term], matches: [Match]) -> Text {
  forms = terms.map(term => form_of(term.weight))
  var heading: List<Text> = ["rank", "formula", "score"]
  var widths: List<Int> = [
    "{matches.size}".size,
    "{matches.max_by(found => found.formula)?.formula else 0}".size,
    "{matches.max_by(found => found.score)?.score else 0}".size,
  ]

  // An ingredient that's forbidden would have nothing in its column.
  shown = List.filled_by(terms.size, i => i).filter(i => not terms[i].is_forbidden())
  for i in shown {
    heading.push(terms[i].ingredient)
    widths.push(
      if not terms[i].is_wished_for() {
        "{matches.max_by(found => found.strengths[i])?.strengths[i] else 0}".size
      } else if matches.any(found => found.strengths[i] > 0) {
        forms[i].blank.size
      } else {
        1
      }
    )
  }

  var ends = List<Int>()
  for column, edit width in widths {
    width = max(width, heading[column].size)
    ends.push(if column == 0 { width } else { ends[column - 1] + column_gap + width })
  }

  var bytes = line_of(heading, widths).into_bytes()
  line_size = bytes.size
  bytes.grow_by(matches.size * line_size, ' ')
  for i, found in matches {
    // Sorting has left the matches' strengths scattered through memory.
    if matches.get(i + 8) is some(later) { later.strengths.prefetch(0) }

    edit line = bytes.chunk(i + 1, line_size)
    write_number(i + 1, edit line[..u64(i + 1).ilog10() + 1])
    write_number(found.formula, edit line[..ends[1]])
    write_number(found.score, edit line[..ends[2]])
    for column, term in shown {
      write_contribution(
        forms[term],
        terms[term].weight,
        found.strengths[term],
        edit line[..ends[3 + column]],
      )
    }

    line[line_size - 1] = '\n'
  }

  bytes.into_text() else panic("the table isn't text")
}

fn write_contribution(form: Form, weight: Int, strength: u8, edit field: [u8]) {
  if strength == 0 {
    field[field.size - 1] = '-'
    return
  }

  if weight == 0 { return write_number(strength, edit field) }

  field[field.size - form.blank.size..].copy_from(form.blank)
  write_number(strength, edit field[..field.size - form.after_strength])
  write_number(weight * strength, edit field)
}

// Says how many formulas meet the conditions, if there are any and too few do.
pub fn shortfall(terms: [Term], found_count: Size, places: Places) -> Text {
  if found_count >= places or not terms.any(term => term.has_conditions()) { return "" }
  match found_count {
    0 => "No formula meets the conditions.\n"
    1 => "Only 1 formula meets the conditions.\n"
    else => "Only {found_count.with_commas()} formulas meet the conditions.\n"
  }
}

pub fn skipping(terms: [Term], blocks: [Size], unpacked: [Size]) -> Text {
  var rows: List<List<Text>> = [["ingredient", "blocks", "never unpacked", "share"]]
  for i, term in terms {
    rows.push(skipping_row(term.ingredient, blocks[i], unpacked[i]))
  }

  rows.push(skipping_row("in all", blocks.sum(), unpacked.sum()))
  table_of(rows)
}

fn skipping_row(title: Str, block_count: Size, unpacked: Size) -> List<Text> {
  skipped = block_count - unpacked
  [title, block_count.with_commas(), skipped.with_commas(), percent(skipped, block_count)]
}
