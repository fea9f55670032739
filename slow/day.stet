// Times a perfumer's day of work: a build, a check, 300 wish lists and a show of 50 winners.
//
//   stet build -o tmp/fragrance && stet build slow/day.stet -o tmp/day
//   cd tmp && PROGRAM=./fragrance ./day
//
// It prints a checksum of all the rankings and recipes, so that two builds can be compared.

import crc
import exec
import random

const amounts: List<Text> = ["plenty", "some", "little", "trace"]
const least_time = 5s

table Length | lists: Int | fewest: Int | most: Int {
  short      | 200        | 2           | 4
  medium     | 80         | 5           | 12
  long       | 20         | 20          | 40
}

// How many formulas have an ingredient.
data Popularity { ingredient: Text, uses: Int }

fn run(arguments: Str) -> Text {
  program = Env.get("PROGRAM") else panic("PROGRAM isn't set")
  (operands, top) = arguments.cut_text(" --top ")
  words: List<Text> = operands.words().map(word => "{word}")
  exec.output("{program} {exec.any_argument(words)} --top={exec.any_argument(top)}", timeout: 5m)
}

fn read_catalog() -> List<Popularity> {
  run("ingredients index").lines()[1..].map(line => {
    words = line.words().list()
    Popularity {
      ingredient: words[0],
      uses: words[1].replace(",", "").to_int() else panic("no count"),
    }
  })
}

// Four picks in five go by popularity, and the fifth is one of the hundred rarest.
fn pick(edit rng: random.Rng, catalog: [Popularity]) -> Text {
  if rng.below(5) == 0 { return catalog[catalog.size - 1 - rng.below(100)].ingredient }

  var ticket = rng.below(catalog.sum(entry => entry.uses)), i = 0
  while ticket >= catalog[i].uses {
    ticket -= catalog[i].uses
    i += 1
  }

  catalog[i].ingredient
}

fn wish_list(edit rng: random.Rng, catalog: [Popularity], length: Length) -> Text {
  size = length.fewest + rng.below(length.most - length.fewest + 1)
  var names = Set<Text>()
  while names.size < size { names.add(pick(edit rng, catalog)) }

  is_in_words = rng.below(2) == 0
  names
    .map(name => if is_in_words {
      "{amounts[rng.below(amounts.size)]} {name}"
    } else {
      "{name}={1 + rng.below(100)}"
    })
    .join(" ")
}

fn searches(catalog: [Popularity]) -> List<Text> {
  var rng = random.new(1), commands = List<Text>()
  for length in Length.all {
    for i in 0..length.lists {
      places = if i % 10 == 9 { 1000 } else { 20 }
      commands.push("find index {wish_list(edit rng, catalog, length)} --top {places}")
    }
  }

  commands
}

fn run_timed(commands: [Text], edit times: Map<Text, Duration>) -> List<Text> {
  start = Clock.monotonic()
  outputs = commands.map(command => run(command))
  times.get_or_insert(commands[0].cut(' ').0, 0s) += Clock.monotonic() - start
  outputs
}

// Returns the checksum of the day's answers.
fn work_a_day(finds: [Text], edit times: Map<Text, Duration>) -> u32 {
  _ = run_timed(["build index"], edit times)
  _ = run_timed(["check index"], edit times)
  rankings: List<Text> = run_timed(finds, edit times).map(output => "{output.cut_text("\n\n").0}")
  shows = List.filled_by(50, i => "show index {rankings[i * 6].lines()[1].words().list()[1]}")
  crc.crc32c(0, (rankings + run_timed(shows, edit times)).join(""))
}

fn main() {
  _ = run("build index")
  finds = searches(read_catalog())
  var times = Map<Text, Duration>(), days = 0, checksums = Set<u32>()
  start = Clock.monotonic()
  while Clock.monotonic() - start < least_time {
    checksums.add(work_a_day(finds, edit times))
    days += 1
  }

  var total = 0s
  for command, time in times {
    Console.print("{command}: {(time / days).ms()} ms")
    total += time
  }

  Console.print(
    "a day: {(total / days).ms()} ms, with answers {checksums.map(sum => sum.hex(8)).join(" ")}"
  )
}
