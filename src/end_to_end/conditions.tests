// What `find` prints for a wish list that has conditions.

import server/scenarios { run_command, write_file }
import ../catalog
import ../generator
import ../main { build_index, failure, on_machine, shortlist, untimed }
import ../ranking { Places }
import ./indexes { add_index, index_of_format_1, saved_earlier }

with scenarios

test "a limit allows a formula that lacks the ingredient, and a forbidden one has no column" {
  brief = "plenty of vetiver, some iris, a trace of smoke, at most 7 of iris and no musk --top 5"
  on_machine(() => {
    build_index("index --formulas 20000")
    expect shortlist(brief) == """
      rank  formula  score         vetiver            iris          smoke
      1        5194   2032  8 x 254 = 2032               -              -
      2         112   2020  8 x 249 = 1992  4 x   7 =   28              -
      3       18698   2008  8 x 251 = 2008               -              -
      4        8642   1944  8 x 243 = 1944               -              -
      5        6245   1886  8 x 234 = 1872               -  1 x  14 =  14

      """
  })
}

test "conditions add columns in the order first named, and nothing to a score" {
  brief = "must have saffron rose=8 at least 22 patchouli no musk at most 10 oakmoss oud=2 "
    + "at most 48 patchouli --top 5"
  on_machine(() => {
    build_index("index --formulas 20000")
    expect shortlist(brief) == """
      rank  formula  score            rose  oud  saffron  patchouli  oakmoss
      1       10704    112  8 x  14 =  112    -       11         39        -
      2        8712     96  8 x  12 =   96    -       86         25        -
      3        5872     56  8 x   7 =   56    -        8         48        -
      4        2153      0               -    -       21         28        -
      5        2284      0               -    -       25         22        -

      """
  })
}

test "a line says how few formulas meet the conditions" {
  brief = "gunpowder=3, must have tar, must have oud --top 8"
  on_machine(() => {
    build_index("index --formulas 20000")
    expect shortlist(brief) == """
      rank  formula  score  gunpowder  tar  oud
      1        2592      0          -    6    8
      2        4293      0          -   33   14
      3        5843      0          -   12   12
      4        7584      0          -   21   57
      5        8001      0          -   30   20
      6       16517      0          -   13   33
      7       18499      0          -   38   46
      Only 7 formulas meet the conditions.

      """
  })
}

test "--all requires every wish, along with its other conditions" {
  brief = "No Musk, plenty of vetiver, some iris, at most 120 iris, a trace of smoke, "
    + "at most 28 smoke --all --top 5"
  on_machine(() => {
    build_index("index --formulas 20000")
    expect shortlist(brief) == """
      rank  formula  score         vetiver            iris          smoke
      1        3714   1111  8 x 125 = 1000  4 x  24 =   96  1 x  15 =  15
      2        8386   1072  8 x 129 = 1032  4 x   6 =   24  1 x  16 =  16
      3        9924   1044  8 x 120 =  960  4 x  14 =   56  1 x  28 =  28
      4        7255    906  8 x 110 =  880  4 x   4 =   16  1 x  10 =  10
      5       18770    784  8 x  78 =  624  4 x  37 =  148  1 x  12 =  12

      """
  })
}

test "--all counts as a condition, even if there's no other" {
  brief = "some oud, saffron, a little honey --all"
  on_machine(() => {
    build_index("index --formulas 20000")
    expect shortlist(brief) == """
      rank  formula  score  oud  saffron  honey
      No formula meets the conditions.

      """
  })
}

test "the report of blocks follows that line, with a row for each ingredient named" {
  on_machine(() => {
    add_index()
    expect untimed("find index no musk, at least 200 iris, rose, at most 9 rose") == """
      rank  formula  score  rose  iris
      No formula meets the conditions.

      ingredient  blocks  never unpacked  share
      rose            16               0   0.0%
      musk            15               0   0.0%
      iris            15               0   0.0%
      in all          46               0   0.0%

      """
  })
}

test "conditions that can't be met print only an error, which names the ingredient" {
  on_machine(() => {
    add_index()
    expect run_command("find index plenty of rose, at least 100 iris, at most 99 iris")
      == failure(2, "no strength of iris could meet all of its conditions")
    expect run_command("find index some musk, rose, at most 0 musk")
      == failure(2, "musk is wished for, but its conditions forbid it")
    expect run_command("find index no musk")
      == failure(2, "the wish list has conditions, but no wish to rank by")
  })
}

test "a bare ingredient that `and` joins to a condition is refused" {
  (arguments, ingredient) = each(
    ("rose, no musk and amber", "amber"),
    ("plenty of rose, Must Have oud, AND a saffron, some iris", "saffron"),
    ("at most 10 of oakmoss and vetiver --all", "vetiver"),
  )
  on_machine(() => {
    build_index("index --formulas 5000 --seed 3")
    outcome = run_command("find index {arguments}")
    expect outcome.exit_code == 2 and outcome.stdout == ""
    expect outcome.stderr.contains(ingredient)
  })
}

test "an ingredient after a condition is accepted if it can only be read one way" {
  (brief, stdout) = each(
    (
      "rose, no musk and no amber",
      """
        rank  formula  score           rose
        1        4815    228  1 x 228 = 228
        2        4339    225  1 x 225 = 225
        3        1712    223  1 x 223 = 223

        """,
    ),
    (
      "rose, no musk, amber",
      """
        rank  formula  score           rose          amber
        1        1456    352  1 x 220 = 220  1 x 132 = 132
        2        2025    289  1 x 235 = 235  1 x  54 =  54
        3        4853    280  1 x  72 =  72  1 x 208 = 208

        """,
    ),
    (
      "no musk and a little rose and iris, at least 20 cedar and amber=1",
      """
        rank  formula  score           rose  iris          amber  cedar
        1        1712    446  2 x 223 = 446     -              -    103
        2        2579    427  2 x 185 = 370     -  1 x  57 =  57     72
        3        4573    424  2 x 202 = 404     -  1 x  20 =  20     60

        """,
    ),
  )
  on_machine(() => {
    build_index("index --formulas 5000 --seed 3")
    expect shortlist("{brief} --top 3") == stdout
  })
}

type Rule = no | must_have | at_least(Limit) | at_most(Limit)

// Most strengths are this low.
type Limit = Int where 0 <= it <= 40

fn Rule.words(self) -> Text {
  match self {
    :no => "no"
    :must_have => "must have"
    :at_least(limit) => "at least {limit}"
    :at_most(limit) => "at most {limit} of"
  }
}

// The table of conditions in README.md.
fn Rule.allows(self, strength: Int) -> Bool {
  match self {
    :no => strength == 0
    :must_have => strength >= 1
    :at_least(limit) => strength >= limit
    :at_most(limit) => strength <= limit
  }
}

// Cedar, rose, bergamot, musk or amber, which many formulas have.
type Common = Int where 0 <= it < 5

type Conditions = List<(Rule, Common)> where 1 <= it.size <= 4

// Returns the words of each line that `find --quiet` should print after its heading, or none for a
// mistake. The one wish has a weight of 3.
fn shortlist_plainly(wished: Int, conditions: [(Rule, Int)], places: Int) -> List<Text>? {
  var columns = [wished].list()
  for (_, ingredient) in conditions {
    allowed = List
      .filled_by(256, i => i)
      .filter(
        strength => conditions.all(other => other.1 != ingredient or other.0.allows(strength))
      )
    if allowed.is_empty() or (allowed == [0] and ingredient == wished) { return none }
    if allowed != [0] { columns.push_unique(ingredient) }
  }

  var rows = List<(Int, Text)>()
  for formula in 1..=300 {
    var strengths = [0; catalog.ingredient_count]
    generator.each_ingredient(1, u32(formula), (ingredient, strength) => {
      strengths[ingredient] = strength
    })

    if not conditions.all(((rule, ingredient)) => rule.allows(strengths[ingredient])) { continue }
    score = 3 * strengths[wished]
    cells: List<Text> = columns.map(ingredient => match strengths[ingredient] {
      0 => "-"
      strength if ingredient == wished => "3 x {strength} = {score}"
      strength => "{strength}"
    })

    rows.push((score, "{formula} {score} {cells.join(" ")}"))
  }

  rows.sort_by(row => -row.0)
  var lines = List.filled_by(min(places, rows.size), i => "{i + 1} {rows[i].1}")
  if rows.size < places {
    lines.push(match rows.size {
      0 => "No formula meets the conditions."
      1 => "Only 1 formula meets the conditions."
      count => "Only {count} formulas meet the conditions."
    })
  }

  lines
}

test "with conditions, what's printed is what scoring every formula and striking some out gives" (
  wish: Common,
  drawn: Conditions,
  places: Places,
) {
  wished = wish * catalog.family_size
  conditions = drawn.map(((rule, family)) => (rule, family * catalog.family_size))
  words = conditions.map(((rule, ingredient)) => "{rule.words()} {catalog.names[ingredient]}")
  asked = "{words[0]} {catalog.names[wished]}=3 {words[1..].join(", ")}"
  on_machine(() => {
    add_index()
    write_file("format-1", index_of_format_1())
    write_file("format-2", saved_earlier)
    for path in ["index", "format-1", "format-2"] {
      outcome = run_command("find {path} {asked} --top {places} --quiet")
      if shortlist_plainly(wished, conditions, places) is some(expected) {
        expect outcome.exit_code == 0
        expect outcome.stdout.lines()[1..].map(line => line.words().list().join(" ")) == expected
      } else {
        expect outcome.exit_code == 2 and outcome.stdout == ""
      }
    }
  })
}
