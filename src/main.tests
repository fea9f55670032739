// These tests run the real main on a simulated machine.
import file_details
import sim
import server/scenarios {
  CommandResult, check_all_or_nothing, check_concurrent, main_host, run_command, start_command,
  write_file,
}
import ./directory as v2_directory
import ./generator
import ./segment
import ./v1/directory as v1_directory
import ./v1/posting_list
import ./v1/blocks

with scenarios

// Runs a test's commands on a machine that has the program, and no files yet.
fn on_machine(scene: fn()) { scenarios.run(main, autostart: false, scene) }

fn build_index(arguments: Str) { _ = untimed("build {arguments}") }

// Makes the file "index", which has 300 formulas.
fn add_index(format: Int = 2) {
  if format == 1 {
    write_file("index", index_of_format_1())
  } else {
    build_index("index --formulas 300")
  }
}

// The same formulas, as the program saved them before it had format 2.
fn index_of_format_1() -> List<u8> {
  var writers = List.filled(catalog.ingredient_count, posting_list.Writer.new())
  for formula in 1..=u32(300) {
    generator.each_ingredient(1, formula, (ingredient, strength) => {
      writers[ingredient].add([blocks.Posting { formula, strength }])
    })
  }

  lists = writers.map(writer => writer.finish())
  v1_directory.encode_front(300, catalog.names, lists) + lists.flat_map(list => list.bytes)
}

// The header's checksum, which covers the whole file, is the one that that program wrote.
expect index_of_format_1().load_le32(20) == 0x6fcc_c77f

// Unlike `read_file_bytes`, this follows links, and finds a file by any of its names.
fn bytes_of(path: Path) -> List<u8> { main_host().run_function(() => io.read(path)) }

fn exists(path: Path) -> Bool { main_host().run_function(() => io.stat(path) is not none) }

fn names_in(folder: Path) -> List<Text> { main_host().run_function(() => io.list_names(folder)) }

fn make_folder(path: Path, mode: Int) {
  main_host().run_function(() => {
    io.make_folders(path)
    file_details.chmod(path, mode)
    io.sync_tree(".")  // Or a power cut could undo that.
  })
}

// Runs a command that has to succeed, and returns what it printed before its time.
fn untimed(command: Str) -> Text {
  outcome = run_command(command)
  expect outcome.exit_code == 0 and outcome.stderr == ""
  (output, time) = outcome.stdout.cut_text("Took ")
  expect time?.ends_with(" ms.\n") == true
  output
}

fn failure(exit_code: Int, message: Str) -> CommandResult {
  CommandResult { exit_code, stderr: "fragrance: {message}\n" }
}

fn refusal(reason: Str) -> CommandResult { failure(1, "the index is refused: {reason}") }

test "an index is built, checked and listed" {
  on_machine(() => {
    add_index()
    expect untimed("build other --formulas 300")
      == "Indexed 300 formulas: 3,602 postings in 40,570 bytes.\n"
    expect run_command("check index") == CommandResult {
      stdout: "The index is sound: 300 formulas, 160 ingredients and 1,033 blocks.\n",
    }

    expect run_command("ingredients index").stdout.lines()[..3] == [
      "ingredient     formulas  share",
      "bergamot            178  59.3%",
      "cedar               176  58.6%",
    ]
  })
}

test "an index of format 1 is checked and listed" {
  on_machine(() => {
    add_index()
    write_file("old", index_of_format_1())
    expect run_command("check old") == CommandResult {
      stdout: "The index is sound: 300 formulas, 160 ingredients and 220 blocks.\n",
    }

    expect run_command("ingredients old") == run_command("ingredients index")
  })
}

test "the spec's wish list shows each contribution, and the blocks that stayed packed" {
  on_machine(() => {
    add_index()
    expect untimed("find index plenty of vetiver, some iris and a trace of smoke --top 3") == """
      rank  formula  score         vetiver            iris  smoke
      1         112   2020  8 x 249 = 1992  4 x   7 =   28      -
      2           5   1680  8 x 210 = 1680               -      -
      3           6    876  8 x  18 =  144  4 x 183 =  732      -

      ingredient  blocks  never unpacked  share
      vetiver         12               5  41.6%
      iris            15               7  46.6%
      smoke           14               9  64.2%
      in all          41              21  51.2%

      """
  })
}

test "with --quiet, find prints only its table, build prints nothing, and errors are the same" {
  on_machine(() => {
    add_index()
    expect run_command("build same --formulas 300 --quiet") == CommandResult {}
    expect bytes_of("same") == bytes_of("index")

    table = untimed("find index some iris, rose").cut_text("\n\n").0 + "\n"
    expect run_command("find index some iris, rose --quiet") == CommandResult { stdout: table }

    for command in ["find index some", "find missing rose", "build no/folder --formulas 1"] {
      expect run_command("{command} --quiet") == run_command(command)
    }
  })
}

// Runs a search of "index" that has to succeed, and returns what it prints with --quiet.
fn shortlist(arguments: Str) -> Text {
  outcome = run_command("find index {arguments} --quiet")
  expect outcome.exit_code == 0 and outcome.stderr == ""
  outcome.stdout
}

test "a limit allows a formula that lacks the ingredient, and a forbidden one has no column" {
  brief = "plenty of vetiver, some iris, a trace of smoke, at most 7 of iris and no musk --top 5"
  on_machine(() => {
    build_index("index --formulas 20000")
    expect shortlist(brief) == """
      rank  formula  score         vetiver            iris          smoke
      1        5194   2032  8 x 254 = 2032               -              -
      2         112   2020  8 x 249 = 1992  4 x   7 =   28              -
      3       18698   2008  8 x 251 = 2008               -              -
      4        8642   1944  8 x 243 = 1944               -              -
      5        6245   1886  8 x 234 = 1872               -  1 x  14 =  14

      """
  })
}

test "conditions add columns in the order first named, and nothing to a score" {
  brief = "must have saffron rose=8 at least 22 patchouli no musk at most 10 oakmoss oud=2 "
    + "at most 48 patchouli --top 5"
  on_machine(() => {
    build_index("index --formulas 20000")
    expect shortlist(brief) == """
      rank  formula  score            rose  oud  saffron  patchouli  oakmoss
      1       10704    112  8 x  14 =  112    -       11         39        -
      2        8712     96  8 x  12 =   96    -       86         25        -
      3        5872     56  8 x   7 =   56    -        8         48        -
      4        2153      0               -    -       21         28        -
      5        2284      0               -    -       25         22        -

      """
  })
}

test "a line says how few formulas meet the conditions" {
  brief = "gunpowder=3, must have tar, must have oud --top 8"
  on_machine(() => {
    build_index("index --formulas 20000")
    expect shortlist(brief) == """
      rank  formula  score  gunpowder  tar  oud
      1        2592      0          -    6    8
      2        4293      0          -   33   14
      3        5843      0          -   12   12
      4        7584      0          -   21   57
      5        8001      0          -   30   20
      6       16517      0          -   13   33
      7       18499      0          -   38   46
      Only 7 formulas meet the conditions.

      """
  })
}

test "--all requires every wish, along with its other conditions" {
  brief = "No Musk, plenty of vetiver, some iris, at most 120 iris, a trace of smoke, "
    + "at most 28 smoke --all --top 5"
  on_machine(() => {
    build_index("index --formulas 20000")
    expect shortlist(brief) == """
      rank  formula  score         vetiver            iris          smoke
      1        3714   1111  8 x 125 = 1000  4 x  24 =   96  1 x  15 =  15
      2        8386   1072  8 x 129 = 1032  4 x   6 =   24  1 x  16 =  16
      3        9924   1044  8 x 120 =  960  4 x  14 =   56  1 x  28 =  28
      4        7255    906  8 x 110 =  880  4 x   4 =   16  1 x  10 =  10
      5       18770    784  8 x  78 =  624  4 x  37 =  148  1 x  12 =  12

      """
  })
}

test "--all counts as a condition, even if there's no other" {
  brief = "some oud, saffron, a little honey --all"
  on_machine(() => {
    build_index("index --formulas 20000")
    expect shortlist(brief) == """
      rank  formula  score  oud  saffron  honey
      No formula meets the conditions.

      """
  })
}

test "conditions that can't be met print only an error, which names the ingredient" {
  on_machine(() => {
    add_index()
    expect run_command("find index plenty of rose, at least 100 iris, at most 99 iris")
      == failure(2, "no strength of iris could meet all of its conditions")
    expect run_command("find index some musk, rose, at most 0 musk")
      == failure(2, "musk is wished for, but its conditions forbid it")
    expect run_command("find index no musk")
      == failure(2, "the wish list has conditions, but no wish to rank by")
  })
}

test "a bare ingredient that `and` joins to a condition is refused" {
  (arguments, ingredient) = each(
    ("rose, no musk and amber", "amber"),
    ("plenty of rose, Must Have oud, AND a saffron, some iris", "saffron"),
    ("at most 10 of oakmoss and vetiver --all", "vetiver"),
  )
  on_machine(() => {
    build_index("index --formulas 5000 --seed 3")
    outcome = run_command("find index {arguments}")
    expect outcome.exit_code == 2 and outcome.stdout == ""
    expect outcome.stderr.contains(ingredient)
  })
}

test "an ingredient after a condition is accepted if it can only be read one way" {
  (brief, stdout) = each(
    (
      "rose, no musk and no amber",
      """
        rank  formula  score           rose
        1        4815    228  1 x 228 = 228
        2        4339    225  1 x 225 = 225
        3        1712    223  1 x 223 = 223

        """,
    ),
    (
      "rose, no musk, amber",
      """
        rank  formula  score           rose          amber
        1        1456    352  1 x 220 = 220  1 x 132 = 132
        2        2025    289  1 x 235 = 235  1 x  54 =  54
        3        4853    280  1 x  72 =  72  1 x 208 = 208

        """,
    ),
    (
      "no musk and a little rose and iris, at least 20 cedar and amber=1",
      """
        rank  formula  score           rose  iris          amber  cedar
        1        1712    446  2 x 223 = 446     -              -    103
        2        2579    427  2 x 185 = 370     -  1 x  57 =  57     72
        3        4573    424  2 x 202 = 404     -  1 x  20 =  20     60

        """,
    ),
  )
  on_machine(() => {
    build_index("index --formulas 5000 --seed 3")
    expect shortlist("{brief} --top 3") == stdout
  })
}

test "the report of blocks follows that line, with a row for each ingredient named" {
  on_machine(() => {
    add_index()
    expect untimed("find index no musk, at least 200 iris, rose, at most 9 rose") == """
      rank  formula  score  rose  iris
      No formula meets the conditions.

      ingredient  blocks  never unpacked  share
      rose            16               0   0.0%
      musk            15               0   0.0%
      iris            15               0   0.0%
      in all          46               0   0.0%

      """
  })
}

// Returns the words of each row that `find` should print, from the formulas and not from an index.
fn rank_plainly(wish_list: [(Int, Int)], places: Int) -> List<Text> {
  var rows = List<(Int, Text)>()
  for formula in 1..=300 {
    var strengths = [0; catalog.ingredient_count], score = 0, cells = ""
    generator.each_ingredient(1, u32(formula), (ingredient, strength) => {
      strengths[ingredient] = strength
    })

    for (ingredient, weight) in wish_list {
      strength = strengths[ingredient]
      score += weight * strength
      cells += if strength == 0 { " -" } else { " {weight} x {strength} = {weight * strength}" }
    }

    rows.push((score, "{formula} {score}{cells}"))
  }

  rows.sort_by(row => -row.0)
  List.filled_by(min(places, rows.size), i => "{i + 1} {rows[i].1}")
}

fn printed_ranking(path: Str, wish_list: [(Int, Int)], places: Int) -> List<Text> {
  words = wish_list.map(wish => "{catalog.names[wish.0]}={wish.1}").join(" ")
  output = untimed("find {path} {words} --top {places}")
  output.cut_text("\n\n").0.lines()[1..].map(line => line.words().list().join(" "))
}

type SmallWeight = Int where 1 <= it <= 20

test "the printed ranking is what scoring every formula gives" (
  picks: [(catalog.Ingredient, SmallWeight); 4],
  places: Places,
) {
  var wish_list = List<(Int, Int)>()
  for (ingredient, weight) in picks {
    if not wish_list.any(wish => wish.0 == ingredient) { wish_list.push((ingredient, weight)) }
  }

  on_machine(() => {
    add_index(format: each(1, 2))
    expect printed_ranking("index", wish_list, places) == rank_plainly(wish_list, places)
  })
}

// An earlier version saved this with `build --formulas 300`. Never make it again: the other tests
// would all pass if the writer and the reader changed together.
const saved_earlier: [u8] = embed "golden/format-2.index"

test "an index that an earlier version saved in format 2 gives the same answers" {
  on_machine(() => {
    add_index()
    write_file("old", saved_earlier)
    expect run_command("check old") == CommandResult {
      stdout: "The index is sound: 300 formulas, 160 ingredients and 1,033 blocks.\n",
    }

    expect run_command("ingredients old") == run_command("ingredients index")
    for formula in [1, 112, 300] {
      expect run_command("show old {formula}") == run_command("show index {formula}")
    }

    wish_list = List.filled_by(each(3, catalog.ingredient_count), i => (i, 1 + i % 5))
    for places in [1, 20, 300] {
      expect printed_ranking("old", wish_list, places) == rank_plainly(wish_list, places)
    }
  })
}

type Rule = no | must_have | at_least(Limit) | at_most(Limit)

// Most strengths are this low.
type Limit = Int where 0 <= it <= 40

fn Rule.words(self) -> Text {
  match self {
    :no => "no"
    :must_have => "must have"
    :at_least(limit) => "at least {limit}"
    :at_most(limit) => "at most {limit} of"
  }
}

// The table of conditions in README.md.
fn Rule.allows(self, strength: Int) -> Bool {
  match self {
    :no => strength == 0
    :must_have => strength >= 1
    :at_least(limit) => strength >= limit
    :at_most(limit) => strength <= limit
  }
}

// Cedar, rose, bergamot, musk or amber, which many formulas have.
type Common = Int where 0 <= it < 5

type Conditions = List<(Rule, Common)> where 1 <= it.size <= 4

// Returns the words of each line that `find --quiet` should print after its heading, or none for a
// mistake. The one wish has a weight of 3.
fn shortlist_plainly(wished: Int, conditions: [(Rule, Int)], places: Int) -> List<Text>? {
  var columns = [wished].list()
  for (_, ingredient) in conditions {
    allowed = List
      .filled_by(256, i => i)
      .filter(
        strength => conditions.all(other => other.1 != ingredient or other.0.allows(strength))
      )
    if allowed.is_empty() or (allowed == [0] and ingredient == wished) { return none }
    if allowed != [0] { columns.push_unique(ingredient) }
  }

  var rows = List<(Int, Text)>()
  for formula in 1..=300 {
    var strengths = [0; catalog.ingredient_count]
    generator.each_ingredient(1, u32(formula), (ingredient, strength) => {
      strengths[ingredient] = strength
    })

    if not conditions.all(((rule, ingredient)) => rule.allows(strengths[ingredient])) { continue }
    score = 3 * strengths[wished]
    cells: List<Text> = columns.map(ingredient => match strengths[ingredient] {
      0 => "-"
      strength if ingredient == wished => "3 x {strength} = {score}"
      strength => "{strength}"
    })

    rows.push((score, "{formula} {score} {cells.join(" ")}"))
  }

  rows.sort_by(row => -row.0)
  var lines = List.filled_by(min(places, rows.size), i => "{i + 1} {rows[i].1}")
  if rows.size < places {
    lines.push(match rows.size {
      0 => "No formula meets the conditions."
      1 => "Only 1 formula meets the conditions."
      count => "Only {count} formulas meet the conditions."
    })
  }

  lines
}

test "with conditions, what's printed is what scoring every formula and striking some out gives" (
  wish: Common,
  drawn: Conditions,
  places: Places,
) {
  wished = wish * catalog.family_size
  conditions = drawn.map(((rule, family)) => (rule, family * catalog.family_size))
  words = conditions.map(((rule, ingredient)) => "{rule.words()} {catalog.names[ingredient]}")
  asked = "{words[0]} {catalog.names[wished]}=3 {words[1..].join(", ")}"
  on_machine(() => {
    add_index()
    write_file("format-1", index_of_format_1())
    write_file("format-2", saved_earlier)
    for path in ["index", "format-1", "format-2"] {
      outcome = run_command("find {path} {asked} --top {places} --quiet")
      if shortlist_plainly(wished, conditions, places) is some(expected) {
        expect outcome.exit_code == 0
        expect outcome.stdout.lines()[1..].map(line => line.words().list().join(" ")) == expected
      } else {
        expect outcome.exit_code == 2 and outcome.stdout == ""
      }
    }
  })
}

test "show lists a formula as it was generated, strongest first" {
  formula = each(1, 112, 300)
  var parts = List<(Int, Int)>()
  generator.each_ingredient(
    1,
    u32(formula),
    (ingredient, strength) => parts.push((ingredient, strength)),
  )
  parts.sort_by(part => (-part.1, part.0))
  on_machine(() => {
    add_index(format: each(1, 2))
    lines = run_command("show index {formula}").stdout.lines()
    expect lines[1..].map(line => line.words().list().join(" "))
      == parts.map(part => "{catalog.names[part.0]} {part.1}")
  })
}

test "show refuses a formula that the index doesn't have" {
  formula = each(0, 301)
  on_machine(() => {
    add_index()
    expect run_command("show index {formula}")
      == failure(2, "there's no formula {formula}: the index has 300, numbered from 1")
  })
}

test "an index with no formulas has no results" {
  on_machine(() => {
    build_index("empty --formulas 0")
    expect untimed("find empty rose").lines()[..2] == ["rank  formula  score  rose", ""]
  })
}

// Returns where an ingredient's list starts and ends in each segment, with the boldest last.
fn places_of_lists(bytes: [u8], ingredient: Size) -> List<(Int, Int)> {
  header = layout.decode_header(bytes[..layout.header_size], bytes.size)
  front = bytes[layout.header_size..][..header.directory_size]
  v2_directory.decode(header, front, bytes.size).segments.map(found => {
    table = bytes[found.offset..][..found.summary.table_size(catalog.ingredient_count)]
    parts = segment.decode_table(found.summary, table) else panic("no table")
    (found.offset + parts[ingredient].start, found.offset + parts[ingredient].end())
  })
}

fn write_damaged(good: [u8], at: Size) {
  var bytes = copy good
  bytes[at] ^= 0x10
  write_file("bad", bytes)
}

test "damage is refused by any search that reads it, and changes no other's answer" {
  on_machine(() => {
    add_index()
    good = bytes_of("index")
    answer = untimed("find index cedar")
    (start, end) = places_of_lists(good, 0).last() else panic("no segments")
    for at in start..=end {
      write_damaged(good, at)
      if at < end {
        expect run_command("find bad cedar") == refusal("its list for cedar is damaged")
      } else {
        expect untimed("find bad cedar") == answer
      }
    }
  })
}

test "damage to a list that only a condition uses is refused" {
  condition = each("no", "must have", "at least 255", "at most 255")
  on_machine(() => {
    add_index(format: each(1, 2))
    good = bytes_of("index")
    var places = [good.size - 1].list()
    if good.load_le32(8) == 2 {
      places = places_of_lists(good, catalog.ingredient_count - 1)
        .flat_map(((start, end)) => [start, end - 1].list())
    }

    for at in places {
      write_damaged(good, at)
      expect run_command("find bad rose, {condition} gunpowder --top 300 --quiet")
        == refusal("its list for gunpowder is damaged")
    }
  })
}

test "check finds damage in any segment, and show in the one that has its formula" {
  on_machine(() => {
    add_index()
    good = bytes_of("index")
    answer = run_command("show index 1")
    refused = refusal("its list for gunpowder is damaged")
    var changed = List<CommandResult>()
    for (start, _) in places_of_lists(good, catalog.ingredient_count - 1) {
      write_damaged(good, start)
      expect run_command("check bad") == refused
      shown = run_command("show bad 1")
      if shown != answer { changed.push(shown) }
    }

    expect changed == [refused]
  })
}

test "in format 1, damage is refused by any search that reads it, and changes no other's answer" {
  on_machine(() => {
    add_index(format: 1)
    good = bytes_of("index")
    answer = untimed("find index cedar")
    header = layout.decode_header(good[..layout.header_size], good.size)
    directory = good[layout.header_size..][..header.directory_size]
    cedar = v1_directory.decode_directory(header, directory, good.size).entries[0]
    cedar_end = cedar.offset + cedar.size
    for at in [cedar.offset, cedar.offset + 4, cedar.offset + 100, cedar_end - 1, cedar_end] {
      write_damaged(good, at)
      if at < cedar_end {
        expect run_command("find bad cedar") == refusal("its list for cedar is damaged")
      } else {
        expect untimed("find bad cedar") == answer
      }
    }
  })
}

test "a block that was written wrongly is refused, though its checksum is right" {
  var writer = posting_list.Writer.new()
  writer.add([blocks.Posting { formula: 5, strength: 9 }])
  var list = writer.finish()
  list.bytes[0] = 6  // The label's last formula.
  on_machine(() => {
    write_file("bad", v1_directory.encode_front(10, ["rose"], [list]) + list.bytes)
    expect run_command("find bad rose") == refusal("one of its blocks doesn't match its label")
    expect run_command("check bad") == refusal("its list for rose is damaged")
  })
}

test "a directory that counts fewer blocks than a search unpacks is refused" {
  on_machine(() => {
    add_index()
    good = bytes_of("index")
    end = layout.header_size + good.load_le32(12)
    var front = copy good[layout.header_size..end]
    name = front.find_bytes("cedar") else panic("no cedar")
    front.store_le32(name + "cedar".size + 4, 0)
    write_file("bad", concat([layout.encode_header(2, front), front, good[end..]]))
    expect run_command("find bad cedar") == refusal("its directory is damaged")
  })
}

test "the seed decides the formulas" {
  on_machine(() => {
    add_index()
    _ = run_command("build same --formulas 300 --seed 1")
    _ = run_command("build other --formulas 300 --seed 2")
    expect bytes_of("same") == bytes_of("index")
    expect bytes_of("other") != bytes_of("index")
  })
}

test "a file that isn't a whole index is refused, and nothing is printed" {
  command = each("check bad", "ingredients bad", "find bad rose", "show bad 1")
  on_machine(() => {
    add_index(format: each(1, 2))
    good = bytes_of("index")
    for size in [0, 10, 100, good.size - 1] {
      write_file("bad", good[..size])
      expect run_command(command) == refusal("it's truncated")
    }

    write_file("bad", good + [0])
    expect run_command(command) == refusal("it has extra bytes at the end")
    write_file("bad", "rose, jasmine and a little musk\n")
    expect run_command(command) == refusal("it isn't a fragrance index")
  })
}

test "in format 1, check and show find damage in any list" {
  command = each("check bad", "show bad 1")
  on_machine(() => {
    add_index(format: 1)
    var bytes = bytes_of("index")
    bytes[bytes.size - 1] ^= 1
    write_file("bad", bytes)
    expect run_command(command) == refusal("its list for gunpowder is damaged")
  })
}

test "mistakes in the command, and files that can't be used" {
  on_machine(() => {
    add_index()
    expect run_command("check missing") == failure(3, "\"missing\": no such file or folder")
    expect run_command("build no/folder --formulas 1").exit_code == 3
    expect run_command("build index --formulas 4294967296").exit_code == 2
    expect run_command("find index some")
      == failure(2, "\"some\" has to be followed by an ingredient")
    expect run_command("find index rose --top 0").exit_code == 2
    expect run_command("find index").exit_code == 2
    expect run_command("").exit_code == 2
    expect run_command("--help").stdout.contains("usage")
  })
}

test "the help explains each kind of condition" {
  on_machine(() => {
    help = run_command(each("--help", "find --help")).stdout
    for words in ["no musk", "must have", "at least 20", "at most 10"] {
      expect help.contains(words)
    }
  })
}

test "whatever fails during a build, the index is the old one or the new one" {
  on_machine(() => {
    add_index()
    check_all_or_nothing("build index --formulas 20", reads: ["check index"])
  })
}

test "two commands at once act as if one ran after the other" {
  other = each("build index --formulas 9", "check index", "find index rose")
  on_machine(() => {
    add_index()
    check_concurrent("build index --formulas 20", other, reads: ["check index"])
  })
}

test "a reader that goes away ends the tool with 141" {
  on_machine(() => {
    add_index()
    process = start_command("ingredients index")
    process.close_output()
    expect process.wait_for_exit(1m) == 141
  })
}

test "--backup keeps one step back, and a build without it leaves that alone" {
  brief = "plenty of vetiver, some iris, no musk --top 3 --quiet"
  on_machine(() => {
    expect run_command("build spring.idx --formulas 3000 --seed 7 --backup --quiet")
      == CommandResult {}
    expect run_command("check spring.idx.old")
      == failure(3, "\"spring.idx.old\": no such file or folder")

    for options in ["--formulas 5000 --seed 8", "--formulas 1000 --seed 9"] {
      expect run_command("build spring.idx {options} --backup --quiet") == CommandResult {}
    }

    expect run_command("find spring.idx {brief}") == CommandResult {
      stdout: """
        rank  formula  score         vetiver            iris
        1         791   1608  8 x 201 = 1608               -
        2         310   1564  8 x 162 = 1296  4 x  67 =  268
        3         754   1056  8 x 132 = 1056               -

        """,
    }

    expect run_command("build spring.idx --formulas 200 --seed 10 --quiet") == CommandResult {}
    expect run_command("find spring.idx.old {brief}") == CommandResult {
      stdout: """
        rank  formula  score         vetiver            iris
        1        1216   1736  8 x 217 = 1736               -
        2        1876   1684  8 x 191 = 1528  4 x  39 =  156
        3        4825   1664  8 x 208 = 1664               -

        """,
    }
  })
}

test "any file is kept byte for byte, and the new index is the same as without --backup" {
  previous: List<u8> = each(index_of_format_1(), copy saved_earlier, copy "no index".bytes, [])
  on_machine(() => {
    add_index()
    write_file("other", previous)
    build_index("other --formulas 300 --backup")
    expect bytes_of("other.old") == previous
    expect bytes_of("other") == bytes_of("index")
  })
}

test "a line names the backup by the path that was given, if a file was kept" {
  path = each("spring.idx", "./shelf//spring", "shelf/../spring.old", "/tmp/spring")
  indexed = "Indexed 300 formulas: 3,602 postings in 40,570 bytes.\n"
  on_machine(() => {
    add_index()
    write_file("shelf/brief.txt", "rose")
    expect untimed("build {path} --formulas 300 --backup") == indexed
    expect untimed("build {path} --formulas 300 --backup")
      == "{indexed}Kept the previous index as {path}.old.\n"
    expect run_command("check {path}.old") == run_command("check index")
    expect untimed("build /dev/null --formulas 300 --backup") == indexed
  })
}

test "with nothing to keep, --backup leaves an earlier backup alone" {
  on_machine(() => {
    add_index()
    write_file("other.old", "earlier")
    build_index("other --formulas 300 --backup")
    expect bytes_of("other") == bytes_of("index")
    expect bytes_of("other.old") == "earlier".bytes
  })
}

test "--backup never moves a folder" {
  on_machine(() => {
    write_file("shelf/brief.txt", "plenty of rose\n")
    expect run_command("build shelf --formulas 10 --backup")
      == failure(3, "\"shelf\": it's a folder")
    expect bytes_of("shelf/brief.txt") == "plenty of rose\n".bytes
  })
}

test "the help explains --backup" {
  on_machine(() => {
    help = run_command(each("--help", "build --help")).stdout
    expect help.contains("--backup") and help.contains("INDEX.old")
  })
}

test "a backup is kept on a disk that has no hard links" {
  on_machine(() => {
    add_index()
    previous = bytes_of("index")
    write_file("index.old", "earlier")
    main_host().edit_disk((edit disk) => { disk.supports_links = false })
    build_index("index --formulas 20 --backup")
    expect bytes_of("index.old") == previous
  })
}

test "a folder at the backup's name is refused, and the index stays" {
  on_machine(() => {
    add_index()
    previous = bytes_of("index")
    write_file("index.old/brief.txt", "rose")
    expect run_command("build index --formulas 20 --backup")
      == failure(3, "\"index.old\": it's a folder")
    expect bytes_of("index") == previous
  })
}

test "whatever fails during a build with --backup, the index that I had isn't lost" {
  has_links = each(true, false)
  on_machine(() => {
    add_index()
    build_index("plain --formulas 20")
    build_index("index.old --formulas 5")
    (earlier, previous, built) = (bytes_of("index.old"), bytes_of("index"), bytes_of("plain"))
    main_host().edit_disk((edit disk) => { disk.supports_links = has_links })
    names = (names_in(".") + [".fragrance-lock-1"]).sorted()

    outcome = simulate(() => run_command("build index --formulas 20 --backup"))
    files = (bytes_of("index"), bytes_of("index.old"))
    expect [(previous, earlier), (previous, previous), (built, previous)].has(files)
    if outcome.exit_code == 0 { expect files == (built, previous) }

    // The next build works, and clears away whatever was left.
    build_index("index --formulas 20 --backup")
    expect (bytes_of("index"), bytes_of("index.old")) == (built, files.0)
    expect names_in(".") == names
  })
}

test "a build that fills the disk leaves both the index and its earlier backup" {
  on_machine(() => {
    add_index()
    previous = bytes_of("index")
    write_file("index.old", "earlier")
    main_host().edit_disk((edit disk) => { disk.free_bytes = 1000 })
    expect run_command("build index --formulas 20 --backup").exit_code == 3
    expect bytes_of("index") == previous
    expect bytes_of("index.old") == "earlier".bytes
  })
}

test "a build with --backup and another command act as if one ran after the other" {
  other = each("build index --formulas 9 --backup --quiet", "check index", "check index.old")
  on_machine(() => {
    // Start with neither file, or with both.
    for count in 0..each(0, 2) { build_index("index --formulas {count} --backup") }
    check_concurrent("build index --formulas 20 --backup --quiet", other, reads: [
      "check index", "check index.old",
    ])
  })
}

test "a build whose summary can't be written exits with 0, and says that it saved the index" {
  option = each("", "--backup")
  on_machine(() => {
    add_index()
    build_index("plain --formulas 20")
    process = start_command("build index --formulas 20 {option}")
    process.close_output()
    expect process.wait_for_exit(1m) == 0
    expect process.stderr().contains("the index was saved")
    expect bytes_of("index") == bytes_of("plain")
  })
}

test "if the disk fails once the new index is in place, the error says so" {
  on_machine(() => {
    add_index()
    build_index("plain --formulas 20")

    // The first sync is of the new file, and the next comes after it has its name.
    main_host().edit_disk((edit disk) => { disk.syncs_before_failure = 1 })
    outcome = run_command("build index --formulas 20")
    expect bytes_of("index") == bytes_of("plain")
    expect outcome.exit_code == 3 and outcome.stderr.contains("the index was replaced")
  })
}

test "whichever call to the disk fails, a build says truly whether it replaced the index" {
  set_time_limit(120s)
  command = "build {each("index", "link")} --formulas 0 {each("", "--backup")}"
  stays_broken = each(false, true)
  on_machine(() => {
    main_host().run_function(() => file_details.make_symlink("index", "link"))
    var good_calls = 0
    loop {
      main_host().run_function(() => {
        io.save("index", "previous")

        // Each round has to make the same calls, or counting them would skip some or never end.
        for name in io.list_names(".") {
          if name.starts_with(".fragrance-lock") { io.remove("./{name}") }
        }
      })

      failures = [good_calls].list() + List.filled(if stays_broken { 1000 } else { 0 }, 0)
      main_host().edit_disk((edit disk) => { disk.failing_calls = failures })
      outcome = run_command(command)
      unused = main_host().edit_disk((edit disk) => replace(edit disk.failing_calls, []))

      expect outcome.exit_code is 0 | 3
      is_said =
        outcome.exit_code == 0 or outcome.stderr.contains("fragrance: the index was replaced")
      expect is_said == (bytes_of("index") != "previous".bytes)

      // A partial file that's left behind may be one that the next user can't remove.
      if not stays_broken {
        expect survey(".").filter((name, bytes) => name.starts_with(".") and bytes.size > 0).keys()
          == []
      }

      if unused.size == failures.size { break }
      good_calls += 1
    }

    expect good_calls > 10
  })
}

test "an index is rebuilt in a folder that can be written but not listed" {
  on_machine(() => {
    add_index()
    make_folder("drop", 0o333)
    write_file("drop/index", "previous")
    build_index("drop/index --formulas 300")
    expect bytes_of("drop/index") == bytes_of("index")
    build_index("drop/index --formulas 20 --backup")
    expect bytes_of("drop/index.old") == bytes_of("index")
  })
}

test "a path that ends in a slash is refused, and replaces no file" {
  on_machine(() => {
    add_index()
    previous = bytes_of("index")
    expect run_command("build {each("index/", "index/.", "other/")} --formulas 20").exit_code == 3
    expect bytes_of("index") == previous and not exists("other")
  })
}

// How a build ended, and what was done while it was paused before that file operation.
data Paused<T> { operation: Int, outcome: CommandResult, meanwhile: T }

// Runs a build once for each of its file operations, and pauses it just before that one for someone
// else to act. Each run starts with `set_up`.
fn at_each_pause<T: Owned>(
  arguments: Str,
  set_up: fn(),
  meanwhile: concurrent fn() -> T,
  check_run: fn(Paused<T>),
) {
  var operation = 1
  loop {
    set_up()
    (outcome, done) = sim.pause_at_file_operation(
      operation,
      1m,
      () => run_command("build {arguments}"),
      _ => meanwhile(),
    )
    check_run(Paused { operation, outcome, meanwhile: done else break })
    operation += 1
  }

  // Any build makes more than this, so fewer would mean that it wasn't being paused.
  expect operation > 20
}

// Whether a build has begun its new file in this folder, and not finished it. The header is last.
fn is_half_built(folder: Path) -> Bool {
  names_in(folder).any(name => {
    name.ends_with(".saving~") and not bytes_of("{folder}/{name}").starts_with("FRAGIDX")
  })
}

test "if its folder is renamed or its link is changed as it's written, a build changes nothing" {
  set_time_limit(120s)
  (index, move) = each(("top/a/i", Move.swap_folders), ("top/cur", Move.point_link))
  on_machine(() => {
    unbuilt = survey_after(move)
    var tried = 0
    at_each_pause(
      "{index} --formulas 300 --backup",
      set_up: () => lay_out("top"),
      meanwhile: () => {
        is_due = is_half_built("top/a")
        if is_due { move.make("top") }
        is_due
      },
      check_run: paused => if paused.meanwhile {
        tried += 1
        expect differences(unbuilt, survey("top")) == []
        expect paused.outcome == failure(
          3,
          "\"{index}\" no longer leads where it did when the build began, so the index is as it was",
        )
      },
    )

    expect tried > 0
  })
}

// As `ln -sfn` does.
fn point(link: Path, target: Path) {
  file_details.make_symlink(target, "{link}.new")
  io.rename("{link}.new", link)
}

// Two folders with an index, a backup and a link in each, and links to the first folder and its
// index. Each file holds the name that it starts with.
fn lay_out(top: Path) {
  main_host().run_function(() => {
    io.remove_tree(top)
    for folder in ["a", "b"] {
      io.make_folders("{top}/{folder}")
      for name in ["i", "i.old", "link.old"] { io.save("{top}/{folder}/{name}", "{folder}/{name}") }
    }

    file_details.make_symlink("i", "{top}/a/link")
    file_details.make_symlink("i", "{top}/b/link")
    file_details.make_symlink("a", "{top}/door")
    file_details.make_symlink("a/i", "{top}/cur")
    io.save("{top}/cur.old", "cur.old")
  })
}

// Returns what each file holds and where each link leads, for all that's below a folder.
fn survey(top: Path) -> Map<Text, List<u8>> {
  main_host().run_function(() => {
    folder = io.Folder.open_to_read(top)
    var found = Map<Text, List<u8>>()
    for entry in folder.walk("", _ => true) {
      found[entry.name] = match entry.stat.kind {
        :file => folder.read(entry.name)
        :link => concat(["link to ", file_details.link_target_in(folder, entry.name)])
        else => copy "{entry.stat.kind}".bytes
      }
    }

    found
  })
}

// Returns what was added, changed or removed, apart from an empty lock.
fn differences(before: Map<Text, List<u8>>, after: Map<Text, List<u8>>) -> List<Text> {
  names = Set.of(before.keys() + after.keys()).keys()
  names
    .filter(name => before.get(name) != after.get(name))
    .filter(name => not (name.ends_with("/.fragrance-lock-1") and after.get(name) == "".bytes))
    .sorted()
}

type Move = rename_folder | renew_folder | swap_folders | point_door | point_link

fn Move.make(self, top: Path) {
  main_host().run_function(() => match self {
    :rename_folder => io.rename("{top}/a", "{top}/c")
    :renew_folder => {
      io.rename("{top}/a", "{top}/c")
      io.make_folders("{top}/a")
    }
    :swap_folders => {
      io.rename("{top}/a", "{top}/c")
      io.rename("{top}/b", "{top}/a")
    }
    :point_door => point("{top}/door", "b")
    :point_link => point("{top}/cur", "b/i")
  })
}

// Returns what the move leaves of the usual layout if there's no build.
fn survey_after(move: Move) -> Map<Text, List<u8>> {
  lay_out("unbuilt")
  move.make("unbuilt")
  survey("unbuilt")
}

test "whenever a path comes to lead elsewhere, a build keeps the file that it replaces, or changes none" {
  set_time_limit(120s)
  (index, move) = each(
    ("a/i", Move.rename_folder),
    ("a/i", Move.renew_folder),
    ("a/i", Move.swap_folders),
    ("a/link", Move.swap_folders),
    ("cur", Move.swap_folders),
    ("cur", Move.point_link),
    ("door/i", Move.point_door),
    ("door/link", Move.point_door),
  )
  on_machine(() => {
    build_index("plain --formulas 0")
    unbuilt = survey_after(move)
    at_each_pause(
      "top/{index} --formulas 0 --backup",
      set_up: () => lay_out("top"),
      meanwhile: () => move.make("top"),
      check_run: paused => {
        built = survey("top")
        changed = differences(unbuilt, built)
        if paused.outcome.exit_code != 0 {
          expect paused.outcome.exit_code == 3 and changed == []
          return
        }

        [replaced] = changed.filter(name => built.get(name) == bytes_of("plain")) else {
          panic("no new index among {changed}")
        }

        beside = if index == "cur" { "" } else { "{replaced.cut('/').0}/" }
        backup = "{beside}{index.split('/').last() else index}.old"
        expect changed
          == if unbuilt.has(replaced) { [replaced, backup].sorted() } else { [replaced] }
        expect built.get(backup) == unbuilt.get(replaced)
      },
    )
  })
}

test "a file that's moved over the index is kept, unless it lands just before the build's rename" {
  set_time_limit(120s)
  index = each("top/a/i", "top/cur")
  on_machine(() => {
    var lost_at = List<Int>(), last_replaced_at = 0
    at_each_pause(
      "{index} --formulas 0 --backup",
      set_up: () => lay_out("top"),
      meanwhile: () => main_host().run_function(() => io.rename("top/b/i", "top/a/i")),
      check_run: paused => {
        expect paused.outcome.exit_code == 0
        kept = survey("top").get("{index.trim_prefix("top/")}.old")
        if bytes_of("top/a/i") == "b/i".bytes {
          expect kept == "a/i".bytes
        } else {
          last_replaced_at = paused.operation
          if kept != "b/i".bytes { lost_at.push(paused.operation) }
        }
      },
    )

    // These are the operations of `commit_unsynced`, of which the last is the rename.
    expect lost_at == [last_replaced_at - 2, last_replaced_at - 1, last_replaced_at]
  })
}

test "a backup that has to be copied has the index's permissions and time" {
  index = each("top/a/i", "top/cur")
  on_machine(() => {
    lay_out("top")
    original = main_host().run_function(() => {
      file_details.chmod("top/a/i", 0o640)
      file_details.metadata("top/a/i", follow: false)
    })

    main_host().edit_disk((edit disk) => {
      disk.supports_links = false
      disk.time += 1_000_000_000
    })

    build_index("{index} --formulas 0 --backup")
    backup: Path = if index == "top/cur" { "top/cur.old" } else { "top/a/i.old" }
    kept = main_host().run_function(() => file_details.metadata(backup, follow: false))
    expect kept?.mode == 0o640 and kept?.modified == original?.modified
  })
}

test "two builds with --backup take turns, by whichever paths they reach the index" {
  (first, second) = each(("top/cur", "top/a/i"), ("top/a/i", "top/cur"), ("top/cur", "top/a/link"))
  on_machine(() => {
    lay_out("top")
    check_concurrent(
      "build {first} --formulas 0 --backup --quiet",
      "build {second} --formulas 1 --backup --quiet",
      reads: ["check top/a/i", "check {first}.old", "check {second}.old"],
    )
  })
}

// The fake disk enforces only a file's owner's permissions. So what earlier users left is made
// read-only, and a build that ignores permissions stands for one of those users.
fn ignore_permissions(are_ignored: Bool) {
  main_host().edit_disk((edit disk) => { disk.ignores_modes = are_ignored })
}

// Makes the folder "top", with the index "i" and the locks that another user's build left.
fn leave_locks() {
  main_host().run_function(() => io.remove_tree("top"))
  write_file("top/i", "original")
  build_index("top/other --formulas 0 --backup")
  for name in names_in("top").filter(name => name.starts_with(".")) {
    main_host().run_function(() => file_details.chmod("top/{name}", 0o444))
  }
}

test "two builds take turns, whether or not each may write what earlier builds left" {
  set_time_limit(120s)
  (is_first_free, is_second_free) = each((true, false), (false, true), (false, false))
  on_machine(() => {
    for count in 0..=1 { build_index("plain{count} --formulas {count}") }
    (first_index, second_index) = (bytes_of("plain0"), bytes_of("plain1"))
    at_each_pause(
      "top/i --formulas 0 --backup --quiet",
      set_up: () => {
        leave_locks()
        ignore_permissions(is_first_free)
      },
      meanwhile: () => {
        ignore_permissions(is_second_free)
        second = start_command("build top/i --formulas 1 --backup --quiet")
        _ = second.wait_for_exit(20ms)
        ignore_permissions(is_first_free)
        second
      },
      check_run: paused => {
        expect paused.outcome.exit_code == 0 and paused.meanwhile.wait_for_exit(1m) == 0
        files = (bytes_of("top/i"), bytes_of("top/i.old"))
        expect [(first_index, second_index), (second_index, first_index)].has(files)
      },
    )
  })
}

test "everyone may read a lock from the moment that it has its name, whatever the umask" {
  folder_mode = each(0o700, 0o770, 0o1777)
  on_machine(() => {
    make_folder("shelf", folder_mode)
    main_host().edit_disk((edit disk) => { disk.default_umask = 0o077 })
    outcome = simulate(() => run_command("build shelf/index --formulas 0 --backup"))
    lock = main_host()
      .run_function(() => file_details.metadata("shelf/.fragrance-lock-1", follow: false))
    if outcome.exit_code == 0 or lock is not none { expect lock?.mode == 0o644 and lock?.size == 0 }
  })
}

test "a lock that can't be read is refused before any formula is made" {
  on_machine(() => {
    add_index()
    previous = bytes_of("index")
    write_file("shelf/index", previous)
    write_file("shelf/.fragrance-lock-1", "")
    main_host().run_function(() => file_details.chmod("shelf/.fragrance-lock-1", 0))
    expect run_command("build shelf/index --formulas 4294967295 --backup")
      == failure(3, "\"shelf/.fragrance-lock-1\": access is denied")
    expect bytes_of("shelf/index") == previous and not exists("shelf/index.old")
  })
}

test "one lock does for every build on a disk whose files all have the same permissions" {
  mode = each(0o700, 0o777)
  on_machine(() => {
    main_host().edit_disk((edit disk) => {
      disk.fixed_mode = mode
      disk.supports_links = false
      disk.supports_new_renames = false
    })

    main_host().run_function(() => io.make_folders("stick"))
    for _ in 0..3 { build_index("stick/index --formulas 0 --backup") }
    expect names_in("stick") == [".fragrance-lock-1", "index", "index.old"]
  })
}

test "builds go ahead in a folder where an earlier version left its lock" {
  brief = "plenty of rose, some iris, no musk --top 3 --quiet"
  on_machine(() => {
    write_file("shared/.fragrance-lock", "")
    for order in [
      "a --formulas 900 --seed 11",
      "b --formulas 700 --seed 12",
      "b --formulas 400 --seed 13",
    ] {
      expect run_command("build shared/{order} --backup --quiet") == CommandResult {}
    }

    expect run_command("find shared/b {brief}") == CommandResult {
      stdout: """
        rank  formula  score            rose            iris
        1          65   1336  8 x 167 = 1336               -
        2         139    880  8 x 110 =  880               -
        3         131    836  8 x  45 =  360  4 x 119 =  476

        """,
    }

    expect run_command("find shared/b.old {brief}") == CommandResult {
      stdout: """
        rank  formula  score            rose            iris
        1         574   1072  8 x 134 = 1072               -
        2         589    984  8 x 123 =  984               -
        3         652    980  8 x 121 =  968  4 x   3 =   12

        """,
    }

    expect run_command("find shared/a {brief}") == CommandResult {
      stdout: """
        rank  formula  score            rose            iris
        1         676   2084  8 x 252 = 2016  4 x  17 =   68
        2         743   1728  8 x 216 = 1728               -
        3         730   1676  8 x 202 = 1616  4 x  15 =   60

        """,
    }

    expect run_command("check shared/a.old")
      == failure(3, "\"shared/a.old\": no such file or folder")
  })
}

// The limits in package.stet allow any file, so this is what holds a build to its own.
test "whatever fails, a build changes only the index, its backup and its own hidden files" {
  set_time_limit(120s)
  index = each("a/i", "cur", "door/link")
  wants_backup = each(false, true)
  backup = if index == "door/link" { "a/link.old" } else { "{index}.old" }
  on_machine(() => {
    lay_out("top")
    main_host().run_function(() => {
      for name in [".hidden", "i.old.old", "i.new", "i~", ".partial-backup-1"] {
        io.save("top/{name}", "a bystander")
        io.save("top/a/{name}", "a bystander")
      }

      // Writing into the index or its backup, and not replacing it, would change these.
      file_details.make_hard_link("top/a/i", "top/b/twin")
      file_details.make_hard_link("top/a/i.old", "top/b/twin.old")
      io.sync_tree("top")  // Or a power cut could take these away.
    })

    before = survey(".")
    option = if wants_backup { "--backup" } else { "" }
    outcome = simulate(() => run_command("build top/{index} --formulas 0 {option}"))
    strays = differences(before, survey(".")).filter(name => {
      (folder, last) = name.cut_last('/')
      is_own_hidden =
        not before.has(name) and folder is "top" | "top/a" and last?.starts_with(".") == true
      name != "top/a/i"
        and not (wants_backup and name == "top/{backup}")
        and not (outcome.exit_code != 0 and is_own_hidden)
    })

    expect strays == []
  })
}

test "two builds with --backup take turns in a folder that everyone may write" {
  on_machine(() => {
    make_folder("shelf", 0o1777)
    build_index("shelf/i --formulas 2")
    check_concurrent(
      "build shelf/i --formulas 0 --backup --quiet",
      "build shelf/i --formulas 1 --backup --quiet",
      reads: ["check shelf/i", "check shelf/i.old"],
    )
  })
}
