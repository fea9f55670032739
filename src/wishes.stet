// Reads a wish list, such as "plenty of vetiver, some iris and a trace of smoke" or "rose=7 oud=2".

import ./condition { Condition, Range }
import ./plan { Plan, Weight, WeightOrZero, max_weight }

// All that a wish list asks of one ingredient. Its weight is 0 if it has only conditions, and
// `range` is what they allow, if it has any.
pub data Wish { ingredient: Text, weight: WeightOrZero, range: Range? = none }

pub fn plan_for(wish_list: [Wish]) -> Plan {
  var conditions = List<Condition>()
  for number, wish in wish_list {
    if wish.range is some(range) { conditions.push(Condition { wish: number, range }) }
  }

  Plan.new(wish_list.map(wish => wish.weight), conditions)
}

// A word that stands for a weight.
data Amount { word: Text, weight: Weight }

const amounts: List<Amount> = [
  Amount { word: "plenty", weight: 8 },
  Amount { word: "some", weight: 4 },
  Amount { word: "little", weight: 2 },
  Amount { word: "trace", weight: 1 },
]

// The weight of an ingredient that's only named.
const plain_weight = 1

pub type Mistake =
  | empty
  | amount_alone(word: Text)
  | bad_weight(ingredient: Text)
  | two_weights(ingredient: Text)
  | repeated(ingredient: Text)
  | unknown(ingredient: Text)

Mistake is Shown {
  fn text(self) -> Text {
    match self {
      :empty => "the wish list names no ingredient"
      :amount_alone(word) => "\"{word}\" has to be followed by an ingredient"
      :bad_weight(ingredient) =>
        "the weight of {ingredient} has to be a whole number from 1 to {max_weight.with_commas()}"
      :two_weights(ingredient) => "{ingredient} has both an amount and a weight"
      :repeated(ingredient) => "{ingredient} is in the wish list twice"
      :unknown(ingredient) =>
        "there's no ingredient called \"{ingredient}\". The ingredients command lists them, "
          + "and a weight is written as in rose=7"
    }
  }
}

// `known` has the names of the ingredients that can be wished for.
pub fn parse(text: Str, known: [Text]) -> List<Wish> fails Mistake {
  claim if succeeds {
    result.size >= 1 and every wish in result { known.has(wish.ingredient) }
  }

  // A repeated ingredient would count twice, and could take a score past its tier's bound.
  claim if succeeds { result.all_distinct(wish => wish.ingredient) }

  var wishes = List<Wish>(), amount: Amount? = none
  spaced = text.lower_ascii().replace(",", " and ")
  for word in spaced.words() {
    if word == "a" or word == "of" { continue }
    next_amount = amounts.first_where(entry => entry.word == word)
    if word == "and" or next_amount is not none {
      if amount is some(unused) { fail :amount_alone(unused.word) }
      amount = next_amount
      continue
    }

    (ingredient, digits) = word.cut('=')
    if not known.any(name => name == ingredient) { fail :unknown(ingredient) }
    if wishes.any(wish => wish.ingredient == ingredient) { fail :repeated(ingredient) }
    wishes.push(Wish { ingredient, weight: weight_of(ingredient, amount, digits) })
    amount = none
  }

  if amount is some(unused) { fail :amount_alone(unused.word) }
  if wishes.is_empty() { fail :empty }
  wishes
}

fn weight_of(ingredient: Str, amount: Amount?, digits: Str?) -> Weight fails Mistake {
  written = digits else return amount?.weight else plain_weight
  if amount is not none { fail :two_weights(ingredient) }
  number = written.parse_digits(10) else fail :bad_weight(ingredient)
  Weight.of(number) else fail :bad_weight(ingredient)
}
