// Indexes ten million formulas with the built program, and compares its rankings and recipes with
// those from the plain generator, scoring every formula.

import exec
import parallel
import /src/catalog
import /src/generator

const formula_count = 10_000_000
const places = 1000
const usual_places = 20

// Each wish is an ingredient's position in the catalog, and its weight.
type WishList = List<(Int, Int)>

fn place_of(name: Str) -> Int {
  catalog.names.find_where(known => known == name) else panic("no such ingredient")
}

fn named(wishes: [(Str, Int)]) -> WishList {
  wishes.map(((name, weight)) => (place_of(name), weight))
}

data Limit { ingredient: Int, least: Int, most: Int }

fn limit(name: Str, least: Int, most: Int) -> Limit {
  Limit { ingredient: place_of(name), least, most }
}

data Brief { wishes: WishList, limits: List<Limit> = [] }

fn Brief.words(self) -> Text {
  wishes: List<Text> = @wishes.map(((ingredient, weight)) => "{catalog.names[ingredient]}={weight}")
  limits: List<Text> = @limits.map(entry => {
    name = catalog.names[entry.ingredient]
    "at least {entry.least} {name} at most {entry.most} {name}"
  })

  (wishes + limits).join(" ")
}

fn wish_lists() -> List<WishList> {
  [
    named([("vetiver", 8), ("iris", 4), ("smoke", 1)]),
    named([("rose", 1)]),  // More than twenty formulas tie for first place.
    named([("gunpowder", 3), ("steam", 3)]),
    named([("rose", 1), ("musk", 1), ("cedar", 1), ("bergamot", 1), ("amber", 1), ("vanilla", 1)]),
    named([("oud", 1_000_000_000_000), ("saffron", 1)]),
    List.filled_by(catalog.ingredient_count, i => (i, 1 + i % 3)),
  ]
}

fn briefs() -> List<Brief> {
  wish_lists().map(wishes => Brief { wishes }) + [
    // Every wish is required, two have limits, and musk is forbidden.
    Brief {
      wishes: named([("vetiver", 8), ("iris", 4), ("smoke", 1)]),
      limits: [
        limit("vetiver", 1, 255),
        limit("iris", 1, 120),
        limit("smoke", 1, 30),
        limit("musk", 0, 0),
      ],
    },
    // Most of the best 1,000 score 0.
    Brief {
      wishes: named([("gunpowder", 3)]),
      limits: [limit("tar", 1, 255), limit("oud", 1, 255)],
    },
    // Few qualify.
    Brief {
      wishes: named([("rose", 8)]),
      limits: [limit("saffron", 130, 255), limit("tar", 1, 255), limit("musk", 0, 0)],
    },
  ]
}

// Returns the numbers and scores of the best formulas that are within the limits.
fn score_every_formula(brief: Brief) -> List<Text> {
  var weights = [0; catalog.ingredient_count]
  for (ingredient, weight) in brief.wishes { weights[ingredient] = weight }

  var best = List<(Int, Int)>()
  for formula in 1..=formula_count {
    var score = 0, strengths = [u8(0); catalog.ingredient_count]
    generator.each_ingredient(1, u32(formula), (ingredient, strength) => {
      score += weights[ingredient] * strength
      strengths[ingredient] = strength
    })

    if not brief.limits.all(entry => entry.least <= strengths[entry.ingredient] <= entry.most) {
      continue
    }

    // It goes after all that score as much, since those are earlier.
    if best.size < places or score > best[places - 1].1 {
      best.insert(best.count(entry => entry.1 >= score), (formula, score))
      best.truncate(places)
    }
  }

  best.map(((formula, score)) => "{formula} {score}")
}

fn winners(output: Str) -> List<Text> {
  rows = output.cut_text("\n\n").0.lines()[1..].filter(line => not line.ends_with("conditions."))
  rows.map(line => line.words().list()[1..3].join(" "))
}

// Returns the lines that `show` should print, strongest first.
fn recipe(formula: Int) -> List<Text> {
  var parts = List<(Int, Int)>()
  generator.each_ingredient(
    1,
    u32(formula),
    (ingredient, strength) => parts.push((ingredient, strength)),
  )
  parts.sort_by(part => (-part.1, part.0))
  parts.map(part => "{catalog.names[part.0]} {part.1}")
}

fn main() -> u8 {
  program = Env.get("PROGRAM") else panic("PROGRAM isn't set")
  Console.print(exec.output("{program} build index", timeout: 5m))
  Console.print(exec.output("{program} check index", timeout: 5m))

  for formula in 1..=formula_count by (formula_count - 1) / 239 {
    output = exec.output("{program} show index {formula}", timeout: 5m)
    if output.lines()[1..].map(line => line.words().list().join(" ")) != recipe(formula) {
      Console.print("for formula {formula}, expected {recipe(formula)} but found {output}")
      return 1
    }
  }

  lists = briefs()
  for i, expected in parallel.map(lists, brief => score_every_formula(brief)) {
    words = lists[i].words()
    output = exec.output("{program} find index {exec.any_argument(words)}", timeout: 5m)
    longer =
      exec.output("{program} find index {exec.any_argument(words)} --top {places}", timeout: 5m)
    found = winners(output) + winners(longer)
    if found != expected.first_items(usual_places).list() + expected {
      Console.print("for {words}, expected {expected} but found {found}")
      return 1
    }

    if expected.size < places and not longer.contains("\nOnly {expected.size} formulas meet") {
      Console.print("for {words}, expected to hear that {expected.size} qualify in {longer}")
      return 1
    }

    // The spec's own wish list has to leave most of its blocks packed.
    totals = output.lines().first_where(line => line.starts_with("in all")) else panic("no totals")
    share = totals.words().last()?.trim_suffix("%").to_float() else panic("no share")
    if i == 0 and share < 70.0 {
      Console.print("too few blocks were skipped: {totals}")
      return 1
    }
  }

  0
}
