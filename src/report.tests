import unicode
import ./condition { Range }
import ./plan { Weight }

fn plain_table(rows: [List<Text>]) -> Text {
  unicode.format_table(rows, List.filled_by(rows[0].size, i => if i == 0 {
    unicode.Align.left
  } else {
    :right
  }))
}

fn has_column(term: Term) -> Bool { term.weight > 0 or term.range != Range { least: 0, most: 0 } }

fn plain_ranking(terms: [Term], matches: [Match]) -> Text {
  var heading: List<Text> = ["rank", "formula", "score"]
  for term in terms {
    if has_column(term) { heading.push(term.ingredient) }
  }

  var rows: List<List<Text>> = [heading]
  for i, found in matches {
    var row: List<Text> = ["{i + 1}", "{found.formula}", "{found.score}"]
    for column, term in terms {
      if has_column(term) { row.push(contribution(term.weight, found.strengths[column])) }
    }

    rows.push(row)
  }

  plain_table(rows)
}

// The padding lines up the signs in a column.
fn contribution(weight: Int, strength: u8) -> Text {
  if strength == 0 { return "-" }
  if weight == 0 { return "{strength}" }
  product = "{weight * strength}".pad_start("{weight * 255}".size)
  "{weight} x {"{strength}".pad_start(3)} = {product}"
}

type Row = (u32, [u8; 3])

test "the ranking is laid out as a table of its cells would be" (
  weights: [Weight; 3],
  rows: List<Row>,
  is_absent: [Bool; 3],
) {
  names = ["oud", "dragons-blood", "a-name-that-is-longer-than-a-small-cell"]
  terms = List.filled_by(3, i => Term { ingredient: names[i], weight: weights[i] })
  matches = rows.map(((formula, drawn)) => {
    strengths = List<u8>.filled_by(3, i => if is_absent[i] { 0 } else { drawn[i] })
    Match { formula, score: List.filled_by(3, i => weights[i] * strengths[i]).sum(), strengths }
  })

  expect ranking(terms, matches) == plain_ranking(terms, matches)
}

test "an ingredient with only conditions has a column of bare strengths, unless it's forbidden" (
  rows: List<Row>,
) {
  terms = [
    Term { ingredient: "rose", weight: 3, range: Range { most: 255 } },
    Term { ingredient: "musk", weight: 0, range: Range { most: 0 } },
    Term { ingredient: "x", weight: 0, range: Range {} },
    Term { ingredient: "saffron", weight: 0, range: Range {} },
  ]

  matches = rows.map(((formula, drawn)) => Match {
    formula,
    score: 3 * Int(drawn[0]),
    strengths: [drawn[0], 0, drawn[1], drawn[2]],
  })

  expect ranking(terms, matches) == plain_ranking(terms, matches)
}

fn shortfall_with(range: Range?, found_count: Size, places: Places) -> Text {
  shortfall(
    [Term { ingredient: "oud", weight: 1 }, Term { ingredient: "rose", weight: 1, range }],
    found_count,
    places,
  )
}

test shortfall_with {
  Range {}, 1234, 1235 => "Only 1,234 formulas meet the conditions.\n"
  Range {}, 2, 20      => "Only 2 formulas meet the conditions.\n"
  Range {}, 1, 20      => "Only 1 formula meets the conditions.\n"
  Range {}, 0, 1       => "No formula meets the conditions.\n"
  Range {}, 20, 20     => ""
  none, 3, 20          => ""
}

test "the column of ranks widens past its heading" {
  terms = [Term { ingredient: "rose", weight: 3 }]
  matches =
    List.filled_by(10_000, i => Match { formula: u32(i), score: i, strengths: [u8(i % 256)] })
  expect ranking(terms, matches) == plain_ranking(terms, matches)
}

test "other tables are laid out plainly too" {
  rows: List<List<Text>> = [["a", "long heading", "b"], ["sea-salt", "1", "100.0%"]]
  expect table_of(rows) == plain_table(rows)
}
