// Words what the commands print.

import unicode
import ./layout { Contents }
import ./ranking { Match }
import ./wishes { Wish }

// Rounds down, so that 100% always means all.
fn percent(part: Size, whole: Size) -> Text {
  if whole == 0 { return "-" }
  tenths = part * 1000 / whole
  "{tenths / 10}.{tenths % 10}%"
}

fn counted(count: Int, noun: Str) -> Text {
  "{count.with_commas()} {noun}{if count == 1 { "" } else { "s" }}"
}

pub fn built(formula_count: Size, posting_count: Size, file_size: Size) -> Text {
  "Indexed {counted(formula_count, "formula")}: "
    + "{counted(posting_count, "posting")} in {counted(file_size, "byte")}.\n"
}

pub fn took(elapsed: Duration) -> Text { "Took {elapsed.ms().with_commas()} ms.\n" }

pub fn checked(contents: Contents) -> Text {
  block_count = contents.ingredients.sum(ingredient => ingredient.block_count)
  "The index is sound: {counted(contents.formula_count, "formula")}, "
    + "{counted(contents.ingredients.size, "ingredient")} and {counted(block_count, "block")}.\n"
}

// The most popular come first.
pub fn ingredients(contents: Contents) -> Text {
  var rows: List<List<Text>> = [["ingredient", "formulas", "share"]]
  for entry in contents.ingredients.sorted_by(entry => -Int(entry.posting_count)) {
    count = Int(entry.posting_count)
    rows.push([entry.name, count.with_commas(), percent(count, contents.formula_count)])
  }

  table_of(rows)
}

// The strongest ingredients come first.
pub fn recipe(names: [Text], strengths: [u8]) -> Text {
  var rows: List<List<Text>> = [["ingredient", "strength"]]
  for i in List.filled_by(names.size, i => i).sorted_by(i => -Int(strengths[i])) {
    if strengths[i] > 0 { rows.push([names[i], "{strengths[i]}"]) }
  }

  table_of(rows)
}

// The first column is aligned left, and the rest right.
fn table_of(rows: [List<Text>]) -> Text {
  unicode.format_table(rows, List.filled_by(rows[0].size, i => if i == 0 {
    unicode.Align.left
  } else {
    :right
  }))
}

// Shows each contribution as its weight times its strength. A formula's number has no commas, so
// that it can be pasted into a command.
pub fn ranking(wish_list: [Wish], matches: [Match]) -> Text {
  var heading: List<Text> = ["rank", "formula", "score"]
  for wish in wish_list { heading.push(wish.ingredient) }

  var rows: List<List<Text>> = [heading]
  for i, found in matches {
    var row: List<Text> = ["{i + 1}", "{found.formula}", "{found.score}"]
    for column, wish in wish_list { row.push(contribution(wish.weight, found.strengths[column])) }
    rows.push(row)
  }

  table_of(rows)
}

// The padding lines up the signs in a column.
fn contribution(weight: Int, strength: u8) -> Text {
  if strength == 0 { return "-" }
  product = "{weight * strength}".pad_start("{weight * 255}".size)
  "{weight} x {"{strength}".pad_start(3)} = {product}"
}

pub fn skipping(wish_list: [Wish], blocks: [Size], unpacked: [Size]) -> Text {
  var rows: List<List<Text>> = [["ingredient", "blocks", "never unpacked", "share"]]
  for i, wish in wish_list {
    rows.push(skipping_row(wish.ingredient, blocks[i], unpacked[i]))
  }

  rows.push(skipping_row("in all", blocks.sum(), unpacked.sum()))
  table_of(rows)
}

fn skipping_row(title: Str, block_count: Size, unpacked: Size) -> List<Text> {
  skipped = block_count - unpacked
  [title, block_count.with_commas(), skipped.with_commas(), percent(skipped, block_count)]
}
