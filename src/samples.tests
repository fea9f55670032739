// Helpers that several modules' tests share.

import random
import ./boldness { Boldness }
import ./condition { Range }
import ./formula { Formula }
import ./plan { Plan, Weight, WeightOrZero }
import ./ranking { Match, Places }
import ./blocks { cell_size, room }
import ./posting_list

// Returns what `posting_list.open` takes. `strengths` has one for each formula, or 0.
pub fn encode_list(strengths: [u8]) -> List<u8> {
  var writer = posting_list.Writer.new(1), bytes = List<u8>()
  for run in strengths.chunks(cell_size) {
    writer.add(concat([run, List.filled(cell_size - run.size, u8(0))]))
  }

  _ = writer.write_list(0, edit bytes)
  bytes.grow_by(room, 0)
  bytes
}

// One term, with its ingredient's strength in each formula. 0 means that it's absent.
pub data Column { weight: WeightOrZero, strengths: List<u8>, range: Range? = none }

pub fn plan_for(columns: [Column]) -> Plan {
  Plan.new(columns.map(column => column.weight), columns.map(column => column.range))
}

// Returns the lowest ceiling that admits all of these formulas.
pub fn lowest_ceiling(columns: [Column], formulas: [Formula]) -> Boldness {
  recipes = formulas.map(formula => columns.map(column => u32(column.strengths[formula - 1])))
  Boldness {
    total: u32(recipes.map(parts => parts.sum()).max() else 0),
    energy: u32(recipes.map(parts => parts.sum(part => part * part)).max() else 0),
  }
}

// The spec's words: score every formula, strike out those that break a condition, and let the
// earlier one win a tie. The sort is stable.
pub fn score_every_formula(columns: [Column], places: Places) -> List<Match> {
  var all = List.filled_by(columns[0].strengths.size, i => Match {
    formula: u32(i + 1),
    score: columns.sum(column => column.weight * column.strengths[i]),
    strengths: columns.map(column => column.strengths[i]),
  })

  for i, column in columns {
    range = column.range else continue
    all.retain(found => range.least <= found.strengths[i] <= range.most)
  }

  all.sort_by_int(found => -found.score)
  all.truncate(places)
  all
}

// How a list's strengths are spread. With `tied` most scores are equal, with `spiky` most blocks
// can be skipped, and with `rising` the leaders keep changing.
pub type Spread = tied | even | spiky | rising | falling

pub table Density | one_in: Int {
  full            | 1
  common          | 3
  scarce          | 40
  rare            | 1500
}

pub type Shape = (Spread, Density, Weight)

pub fn random_column(edit rng: random.Rng, shape: Shape, formula_count: Size) -> Column {
  (spread, density, weight) = shape
  var strengths = List<u8>()
  for i in 0..formula_count {
    strength = match spread {
      :tied => 1 + rng.below(2)
      :even => 1 + rng.below(255)
      :spiky => 1 + rng.below(if rng.below(150) == 0 { 255 } else { 3 })
      :rising => 1 + i * 255 / formula_count
      :falling => 255 - i * 255 / formula_count
    }

    strengths.push(if rng.below(density.one_in) == 0 { u8(strength) } else { 0 })
  }

  Column { weight, strengths }
}

// Its ends are mostly strengths that the column has, so that some formulas are right on them.
fn random_range(edit rng: random.Rng, strengths: [u8]) -> Range {
  (one, other) = (rng.choice(strengths) else 1, rng.choice(strengths) else 2)
  match rng.below(5) {
    0 => Range { most: 0 }
    1 => Range { least: 1 }
    2 => Range { least: one }
    3 => Range { most: one }
    else => Range { least: min(one, other), most: max(one, other) }
  }
}

// Gives one to three of the columns a condition. Any but the first may then lose its weight.
pub fn add_conditions(edit rng: random.Rng, edit columns: [Column]) {
  for _ in 0..1 + rng.below(3) {
    i = rng.below(columns.size)
    columns[i].range = random_range(edit rng, columns[i].strengths)
    if i > 0 and rng.below(2) == 0 { columns[i].weight = 0 }
  }
}
