// A wish list has wishes, which formulas are ranked by, and conditions, which they have to meet. A
// term is all that it asks of one ingredient, and a search is given one for each that's named.
//
// Whatever a search keeps for each term is in a list, in the order of the terms. So within a search
// a term is known by its place in that order.

import ./condition { Range, meets }
import ./plan { Plan, WeightOrZero }

// `weight` is 0 if the ingredient isn't wished for, and `range` is what its conditions allow, if it
// has any.
pub data Term { ingredient: Text, weight: WeightOrZero, range: Range? = none }

pub fn Term.is_wished_for(self) -> Bool { @weight > 0 }

pub fn Term.has_conditions(self) -> Bool { @range is not none }

// Whether its conditions allow only formulas that lack the ingredient.
pub fn Term.is_forbidden(self) -> Bool { @range is some(range) and range.most == 0 }

pub spec fn Term.allows(self, strength: u8) -> Bool {
  if @range is some(range) { range.least <= strength <= range.most } else { true }
}

pub fn plan_for(terms: [Term]) -> Plan {
  // The search strikes out just the formulas that the wish list does, and scores by its weights
  // alone.
  claim every strengths: List<u8> {
    if strengths.size == terms.size {
      meets(strengths, result.ranges) == every i, term in terms { term.allows(strengths[i]) }
    }
  }

  claim result.weights == terms.map(term => term.weight)

  Plan.new(terms.map(term => term.weight), terms.map(term => term.range))
}
