import unicode
import ./plan { Weight }

fn plain_table(rows: [List<Text>]) -> Text {
  unicode.format_table(rows, List.filled_by(rows[0].size, i => if i == 0 {
    unicode.Align.left
  } else {
    :right
  }))
}

fn plain_ranking(wish_list: [Wish], matches: [Match]) -> Text {
  var heading: List<Text> = ["rank", "formula", "score"]
  for wish in wish_list { heading.push(wish.ingredient) }

  var rows: List<List<Text>> = [heading]
  for i, found in matches {
    var row: List<Text> = ["{i + 1}", "{found.formula}", "{found.score}"]
    for column, wish in wish_list { row.push(contribution(wish.weight, found.strengths[column])) }
    rows.push(row)
  }

  plain_table(rows)
}

// The padding lines up the signs in a column.
fn contribution(weight: Int, strength: u8) -> Text {
  if strength == 0 { return "-" }
  product = "{weight * strength}".pad_start("{weight * 255}".size)
  "{weight} x {"{strength}".pad_start(3)} = {product}"
}

type Row = (u32, [u8; 3])

test "the ranking is laid out as a table of its cells would be" (
  weights: [Weight; 3],
  rows: List<Row>,
  is_absent: [Bool; 3],
) {
  names = ["oud", "dragons-blood", "a-name-that-is-longer-than-a-small-cell"]
  wish_list = List.filled_by(3, i => Wish { ingredient: names[i], weight: weights[i] })
  matches = rows.map(((formula, drawn)) => {
    strengths = List<u8>.filled_by(3, i => if is_absent[i] { 0 } else { drawn[i] })
    Match { formula, score: List.filled_by(3, i => weights[i] * strengths[i]).sum(), strengths }
  })

  expect ranking(wish_list, matches) == plain_ranking(wish_list, matches)
}

test "the column of ranks widens past its heading" {
  wish_list = [Wish { ingredient: "rose", weight: 3 }]
  matches =
    List.filled_by(10_000, i => Match { formula: u32(i), score: i, strengths: [u8(i % 256)] })
  expect ranking(wish_list, matches) == plain_ranking(wish_list, matches)
}

test "other tables are laid out plainly too" {
  rows: List<List<Text>> = [["a", "long heading", "b"], ["sea-salt", "1", "100.0%"]]
  expect table_of(rows) == plain_table(rows)
}
