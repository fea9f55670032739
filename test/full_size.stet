// Indexes ten million formulas with the built program, and compares its rankings and recipes with
// those from the plain generator, scoring every formula.

import exec
import parallel
import /src/catalog
import /src/generator

const formula_count = 10_000_000
const places = 1000
const usual_places = 20

// Each wish is an ingredient's position in the catalog, and its weight.
type WishList = List<(Int, Int)>

fn named(wishes: [(Str, Int)]) -> WishList {
  wishes.map(
    ((name, weight)) => (
      catalog.names.find_where(known => known == name) else panic("no such ingredient"),
      weight,
    )
  )
}

fn wish_lists() -> List<WishList> {
  [
    named([("vetiver", 8), ("iris", 4), ("smoke", 1)]),
    named([("rose", 1)]),  // More than twenty formulas tie for first place.
    named([("gunpowder", 3), ("steam", 3)]),
    named([("rose", 1), ("musk", 1), ("cedar", 1), ("bergamot", 1), ("amber", 1), ("vanilla", 1)]),
    named([("oud", 1_000_000_000_000), ("saffron", 1)]),
    List.filled_by(catalog.ingredient_count, i => (i, 1 + i % 3)),
  ]
}

// Returns the best formulas' numbers and scores.
fn score_every_formula(wishes: WishList) -> List<Text> {
  var weights = [0; catalog.ingredient_count]
  for (ingredient, weight) in wishes { weights[ingredient] = weight }

  var best = List<(Int, Int)>()
  for formula in 1..=formula_count {
    var score = 0
    generator.each_ingredient(1, u32(formula), (ingredient, strength) => {
      score += weights[ingredient] * strength
    })

    // It goes after all that score as much, since those are earlier.
    if best.size < places or score > best[places - 1].1 {
      best.insert(best.count(entry => entry.1 >= score), (formula, score))
      best.truncate(places)
    }
  }

  best.map(((formula, score)) => "{formula} {score}")
}

fn winners(output: Str) -> List<Text> {
  output.cut_text("\n\n").0.lines()[1..].map(line => line.words().list()[1..3].join(" "))
}

// Returns the lines that `show` should print, strongest first.
fn recipe(formula: Int) -> List<Text> {
  var parts = List<(Int, Int)>()
  generator.each_ingredient(
    1,
    u32(formula),
    (ingredient, strength) => parts.push((ingredient, strength)),
  )
  parts.sort_by(part => (-part.1, part.0))
  parts.map(part => "{catalog.names[part.0]} {part.1}")
}

fn main() -> u8 {
  program = Env.get("PROGRAM") else panic("PROGRAM isn't set")
  Console.print(exec.output("{program} build index", timeout: 5m))
  Console.print(exec.output("{program} check index", timeout: 5m))

  for formula in 1..=formula_count by (formula_count - 1) / 239 {
    output = exec.output("{program} show index {formula}", timeout: 5m)
    if output.lines()[1..].map(line => line.words().list().join(" ")) != recipe(formula) {
      Console.print("for formula {formula}, expected {recipe(formula)} but found {output}")
      return 1
    }
  }

  lists = wish_lists()
  for i, expected in parallel.map(lists, wishes => score_every_formula(wishes)) {
    words = lists[i].map(((ingredient, weight)) => "{catalog.names[ingredient]}={weight}").join(" ")
    output = exec.output("{program} find index {exec.any_argument(words)}", timeout: 5m)
    longer =
      exec.output("{program} find index {exec.any_argument(words)} --top {places}", timeout: 5m)
    found = winners(output) + winners(longer)
    if found != expected[..usual_places].list() + expected {
      Console.print("for {words}, expected {expected} but found {found}")
      return 1
    }

    // The spec's own wish list has to leave most of its blocks packed.
    totals = output.lines().first_where(line => line.starts_with("in all")) else panic("no totals")
    share = totals.words().last()?.trim_suffix("%").to_float() else panic("no share")
    if i == 0 and share < 70.0 {
      Console.print("too few blocks were skipped: {totals}")
      return 1
    }
  }

  0
}
