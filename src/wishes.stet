// Reads a wish list, such as "plenty of vetiver, some iris and a trace of smoke" or "rose=7 oud=2".
// It can have conditions anywhere among its wishes, such as "no musk" or "at most 120 iris".

import ./condition { Condition, Range }
import ./formula { max_strength }
import ./plan { Weight, max_weight }
import ./term { Term }

// A word that stands for a weight.
data Amount { word: Text, weight: Weight }

const amounts: List<Amount> = [
  Amount { word: "plenty", weight: 8 },
  Amount { word: "some", weight: 4 },
  Amount { word: "little", weight: 2 },
  Amount { word: "trace", weight: 1 },
]

// The weight of an ingredient that's only named.
const plain_weight = 1

pub type Mistake =
  | empty
  | amount_alone(word: Text)
  | bad_weight(ingredient: Text)
  | two_weights(ingredient: Text)
  | repeated(ingredient: Text)
  | unknown(ingredient: Text)
  | only_conditions
  | unfinished_condition(opening: Text)
  | bad_number
  | weighted_condition(word: Text)
  | two_meanings(condition: Text, ingredient: Text)
  | impossible(ingredient: Text)
  | forbidden_wish(ingredient: Text)

Mistake is Shown {
  fn text(self) -> Text {
    match self {
      :empty => "the wish list names no ingredient"
      :amount_alone(word) => "\"{word}\" has to be followed by an ingredient"
      :bad_weight(ingredient) =>
        "the weight of {ingredient} has to be a whole number from 1 to {max_weight.with_commas()}"
      :two_weights(ingredient) => "{ingredient} has both an amount and a weight"
      :repeated(ingredient) => "{ingredient} is in the wish list twice"
      :unknown(ingredient) =>
        "there's no ingredient called \"{ingredient}\". The ingredients command lists them, "
          + "and a weight is written as in rose=7"
      :only_conditions => "the wish list has conditions, but no wish to rank by"
      :unfinished_condition(opening) =>
        "the condition that begins with \"{opening}\" is unfinished. Write one as in \"no musk\", "
          + "\"must have saffron\", \"at least 20 patchouli\" or \"at most 10 oakmoss\""
      :bad_number => "\"at least\" and \"at most\" have to be followed by a whole number from 0 to {max_strength}"
      :weighted_condition(word) =>
        "a condition can't have an amount or a weight, such as \"{word}\""
      :two_meanings(condition, ingredient) =>
        "{ingredient} follows a condition and \"and\", so it can be read two ways. Write "
          + "\"and {condition} {ingredient}\" for a condition, or \"and {ingredient}=1\" for a wish"
      :impossible(ingredient) => "no strength of {ingredient} could meet all of its conditions"
      :forbidden_wish(ingredient) => "{ingredient} is wished for, but its conditions forbid it"
    }
  }
}

const present: Range = Range { least: 1 }

// Something to rank by.
data Wish { ingredient: Text, weight: Weight }

// What was asked for, in the order that it was written.
data WishList { wishes: List<Wish> = [], conditions: List<Condition> = [] }

spec fn WishList.names_only(self, known: [Text]) -> Bool {
  (every wish in @wishes { known.has(wish.ingredient) })
    and every condition in @conditions { known.has(condition.ingredient) }
}

spec fn is_possible(term: Term) -> Bool {
  if term.range is some(range) {
    range.least <= range.most and (term.weight == 0 or range.most >= 1)
  } else {
    true
  }
}

// `known` has the names of the ingredients that can be asked for. The wishes' terms come first,
// and then those that have only conditions, in the order first named. `needs_all` adds `must have`
// for every wish.
pub fn parse(text: Str, known: [Text], needs_all: Bool = false) -> List<Term> fails Mistake {
  claim if succeeds {
    result.size >= 1 and every term in result { known.has(term.ingredient) }
  }

  // A repeated ingredient would count twice, and could take a score past its tier's bound.
  claim if succeeds { result.all_distinct(term => term.ingredient) }

  // There's something to rank by, and nothing is asked that no strength could give.
  claim if succeeds {
    result[0].weight > 0 and every term in result { is_possible(term) }
  }

  var wish_list = read_words(words_of(text), known)
  if needs_all { wish_list.require_every_wish() }
  terms = wish_list.terms()
  if terms.is_empty() { fail :empty }
  if not terms[0].is_wished_for() { fail :only_conditions }
  terms
}

// Returns the words that matter, in lower case. A comma is a word of its own.
fn words_of(text: Str) -> List<Text> {
  spaced = text.lower_ascii().replace(",", " , ")
  spaced.words().filter(word => word != "a" and word != "of").map(word => "{word}")
}

fn read_words(words: [Text], known: [Text]) -> WishList fails Mistake {
  claim if succeeds {
    result.names_only(known) and result.wishes.all_distinct(wish => wish.ingredient)
  }

  var wishes = List<Wish>(), conditions = List<Condition>(), amount: Amount? = none, at = 0
  while words.get(at) is some(word) {
    at += 1
    next_amount = amounts.first_where(entry => entry.word == word)
    if is_separator(word) or next_amount is not none or opens_condition(word) {
      if amount is some(unused) { fail :amount_alone(unused.word) }
      amount = next_amount
      if opens_condition(word) {
        (condition, size) = read_condition(word, words[at..], known)
        conditions.push(condition)
        at += size
      }

      continue
    }

    (ingredient, digits) = word.cut('=')
    if not known.any(name => name == ingredient) { fail :unknown(ingredient) }
    if wishes.any(wish => wish.ingredient == ingredient) { fail :repeated(ingredient) }
    wishes.push(Wish { ingredient, weight: weight_of(ingredient, amount, digits) })
    amount = none
  }

  if amount is some(unused) { fail :amount_alone(unused.word) }
  WishList { wishes, conditions }
}

fn weight_of(ingredient: Str, amount: Amount?, digits: Str?) -> Weight fails Mistake {
  written = digits else return amount?.weight else plain_weight
  if amount is not none { fail :two_weights(ingredient) }
  number = written.parse_digits(10) else fail :bad_weight(ingredient)
  Weight.of(number) else fail :bad_weight(ingredient)
}

fn is_separator(word: Str) -> Bool { word is "and" | "," }

fn opens_condition(word: Str) -> Bool { word is "no" | "must" | "at" }

// Returns the condition, and how many of the words after its opening belong to it.
fn read_condition(opening: Str, rest: [Text], known: [Text]) -> (Condition, Size) fails Mistake {
  (range, size) = match (opening, rest) {
    ("no", _) => (Range { most: 0 }, 0)
    ("must", ["have", ..]) => (present, 1)
    ("at", ["least", number, ..]) => (Range { least: strength_of(number) }, 2)
    ("at", ["most", number, ..]) => (Range { most: strength_of(number) }, 2)
    else => fail :unfinished_condition(opening)
  }

  word = rest.get(size) else fail :unfinished_condition(opening)
  if is_separator(word) or opens_condition(word) { fail :unfinished_condition(opening) }
  if word.has('=') or amounts.any(entry => entry.word == word) { fail :weighted_condition(word) }
  if not known.any(name => name == word) { fail :unknown(word) }

  // In "no musk and amber", the condition may or may not be meant for amber too.
  if word_after_and(rest[size + 1..]) is some(next) and known.any(name => name == next) {
    fail :two_meanings("{opening} {rest[..size].join(" ")}".trim_end(), next)
  }

  (Condition { ingredient: word, range }, size + 1)
}

// Returns the first word that isn't a separator, if an "and" comes before it.
fn word_after_and(words: [Text]) -> Str? {
  at = try words.find_where(word => not is_separator(word))
  if words[..at].has("and") { words[at] } else { none }
}

fn strength_of(digits: Str) -> u8 fails Mistake {
  number = digits.parse_digits(10) else fail :bad_number
  u8.of(number) else fail :bad_number
}

fn WishList.require_every_wish(edit self) {
  claim @wishes == old @wishes
  claim every known: List<Text> {
    if (old self).names_only(known) { @names_only(known) }
  }

  @conditions += @wishes.map(wish => Condition { ingredient: wish.ingredient, range: present })
}

// Gathers what's asked of each ingredient, and fails if no strength could give it.
fn WishList.terms(self) -> List<Term> fails Mistake {
  proved require @wishes.all_distinct(wish => wish.ingredient)
  claim if succeeds {
    result.all_distinct(term => term.ingredient) and every term in result { is_possible(term) }
  }

  claim every known: List<Text> {
    if succeeds and @names_only(known) {
      every term in result { known.has(term.ingredient) }
    }
  }

  var terms = @wishes.map(wish => Term { ingredient: wish.ingredient, weight: wish.weight })
  for condition in @conditions { impose(condition, edit terms) }
  terms
}

spec fn allows(terms: [Term], ingredient: Str, strength: u8) -> Bool {
  every term in terms { term.ingredient != ingredient or term.allows(strength) }
}

// Narrows what the wish list allows of an ingredient.
fn impose(condition: Condition, edit terms: List<Term>) fails Mistake {
  // A condition never changes a score, since it changes no weight, and brings none of its own.
  claim terms.size >= old terms.size and every i, term in terms {
    if i < old terms.size {
      term.ingredient == (old terms)[i].ingredient and term.weight == (old terms)[i].weight
    } else {
      term.ingredient == condition.ingredient and term.weight == 0
    }
  }

  // It applies along with all those before it, and to its own ingredient alone.
  claim every name: Text {
    every strength: u8 {
      if succeeds {
        allows(terms, name, strength)
          == (allows(old terms, name, strength)
            and (name != condition.ingredient
              or condition.range.least <= strength <= condition.range.most))
      }
    }
  }

  Condition { ingredient, range } = condition
  at = terms.find_where(term => term.ingredient == ingredient) else {
    terms.push(Term { ingredient, weight: 0, range })
    return
  }

  before = terms[at].range else Range {}
  both = Range { least: max(before.least, range.least), most: min(before.most, range.most) }
  if both.least > both.most { fail :impossible(ingredient) }
  if both.most == 0 and terms[at].weight > 0 { fail :forbidden_wish(ingredient) }
  terms[at].range = both
}
