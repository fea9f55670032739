// Words what the commands print.

import unicode
import ./layout { Directory }

// Rounds down, so that 100% always means all.
fn percent(part: Size, whole: Size) -> Text {
  if whole == 0 { return "-" }
  tenths = part * 1000 / whole
  "{tenths / 10}.{tenths % 10}%"
}

fn counted(count: Int, noun: Str) -> Text {
  "{count.with_commas()} {noun}{if count == 1 { "" } else { "s" }}"
}

pub fn built(formula_count: Size, posting_count: Size, file_size: Size) -> Text {
  "Indexed {counted(formula_count, "formula")}: "
    + "{counted(posting_count, "posting")} in {counted(file_size, "byte")}.\n"
}

pub fn took(elapsed: Duration) -> Text { "Took {elapsed.ms().with_commas()} ms.\n" }

pub fn checked(directory: Directory, block_count: Size) -> Text {
  "The index is sound: {counted(directory.formula_count, "formula")}, "
    + "{counted(directory.entries.size, "ingredient")} and {counted(block_count, "block")}.\n"
}

// The most popular come first.
pub fn ingredients(directory: Directory) -> Text {
  var rows: List<List<Text>> = [["ingredient", "formulas", "share"]]
  for entry in directory.entries.sorted_by(entry => -Int(entry.posting_count)) {
    count = Int(entry.posting_count)
    rows.push([entry.name, count.with_commas(), percent(count, directory.formula_count)])
  }

  unicode.format_table(rows, [:left, :right, :right])
}
