// What `find` prints for wishes alone.

import server/scenarios { CommandResult, run_command, write_file }
import ../catalog
import ../generator
import ../main { build_index, failure, on_machine, shortlist, untimed }
import ../ranking { Places }
import ./indexes { add_index, saved_earlier }

with scenarios

test "the spec's wish list shows each contribution, and the blocks that stayed packed" {
  on_machine(() => {
    add_index()
    expect untimed("find index plenty of vetiver, some iris and a trace of smoke --top 3") == """
      rank  formula  score         vetiver            iris  smoke
      1         112   2020  8 x 249 = 1992  4 x   7 =   28      -
      2           5   1680  8 x 210 = 1680               -      -
      3           6    876  8 x  18 =  144  4 x 183 =  732      -

      ingredient  blocks  never unpacked  share
      vetiver         12               5  41.6%
      iris            15               7  46.6%
      smoke           14               9  64.2%
      in all          41              21  51.2%

      """
  })
}

test "a small index is listed whole, with ties in order and the formulas that score 0 last" {
  on_machine(() => {
    build_index("index --formulas 12 --seed 21")
    expect shortlist("rose") == """
      rank  formula  score           rose
      1           7    133  1 x 133 = 133
      2          11     45  1 x  45 =  45
      3           1     37  1 x  37 =  37
      4           5     28  1 x  28 =  28
      5           6      6  1 x   6 =   6
      6           8      5  1 x   5 =   5
      7           4      2  1 x   2 =   2
      8           9      1  1 x   1 =   1
      9          10      1  1 x   1 =   1
      10          2      0              -
      11          3      0              -
      12         12      0              -

      """
  })
}

test "the largest weight is taken, and the next is refused" {
  on_machine(() => {
    build_index("index --formulas 12 --seed 21")
    expect shortlist("iris=1000000000000 a little smoke --top 5") == """
      rank  formula          score                                   iris          smoke
      1           9  8000000000316  1000000000000 x   8 =   8000000000000  2 x 158 = 316
      2          11  8000000000000  1000000000000 x   8 =   8000000000000              -
      3           7  2000000000000  1000000000000 x   2 =   2000000000000              -
      4           8  1000000000000  1000000000000 x   1 =   1000000000000              -
      5           6             16                                      -  2 x   8 =  16

      """
    expect run_command("find index iris=1000000000001")
      == failure(2, "the weight of iris has to be a whole number from 1 to 1,000,000,000,000")
  })
}

test "an ingredient can't be wished for twice, in any letter case" {
  on_machine(() => {
    build_index("index --formulas 12 --seed 21")
    expect run_command("find index rose, some iris and a little Rose")
      == failure(2, "rose is in the wish list twice")
  })
}

test "an index with no formulas has no results" {
  on_machine(() => {
    build_index("empty --formulas 0")
    expect untimed("find empty rose").lines()[..2] == ["rank  formula  score  rose", ""]
  })
}

// Returns the words of each row that `find` should print, from the formulas and not from an index.
fn rank_plainly(wish_list: [(Int, Int)], places: Int) -> List<Text> {
  var rows = List<(Int, Text)>()
  for formula in 1..=300 {
    var strengths = [0; catalog.ingredient_count], score = 0, cells = ""
    generator.each_ingredient(1, u32(formula), (ingredient, strength) => {
      strengths[ingredient] = strength
    })

    for (ingredient, weight) in wish_list {
      strength = strengths[ingredient]
      score += weight * strength
      cells += if strength == 0 { " -" } else { " {weight} x {strength} = {weight * strength}" }
    }

    rows.push((score, "{formula} {score}{cells}"))
  }

  rows.sort_by(row => -row.0)
  List.filled_by(min(places, rows.size), i => "{i + 1} {rows[i].1}")
}

fn printed_ranking(path: Str, wish_list: [(Int, Int)], places: Int) -> List<Text> {
  words = wish_list.map(wish => "{catalog.names[wish.0]}={wish.1}").join(" ")
  output = untimed("find {path} {words} --top {places}")
  output.cut_text("\n\n").0.lines()[1..].map(line => line.words().list().join(" "))
}

type SmallWeight = Int where 1 <= it <= 20

test "the printed ranking is what scoring every formula gives" (
  picks: [(catalog.Ingredient, SmallWeight); 4],
  places: Places,
) {
  var wish_list = List<(Int, Int)>()
  for (ingredient, weight) in picks {
    if not wish_list.any(wish => wish.0 == ingredient) { wish_list.push((ingredient, weight)) }
  }

  on_machine(() => {
    add_index(format: each(1, 2))
    expect printed_ranking("index", wish_list, places) == rank_plainly(wish_list, places)
  })
}

test "an index that an earlier version saved in format 2 gives the same answers" {
  on_machine(() => {
    add_index()
    write_file("old", saved_earlier)
    expect run_command("check old") == CommandResult {
      stdout: "The index is sound: 300 formulas, 160 ingredients and 1,033 blocks.\n",
    }

    expect run_command("ingredients old") == run_command("ingredients index")
    for formula in [1, 112, 300] {
      expect run_command("show old {formula}") == run_command("show index {formula}")
    }

    wish_list = List.filled_by(each(3, catalog.ingredient_count), i => (i, 1 + i % 5))
    for places in [1, 20, 300] {
      expect printed_ranking("old", wish_list, places) == rank_plainly(wish_list, places)
    }
  })
}
