// What a formula has to meet to be ranked at all.

import ./formula { max_strength }

// The strengths that an ingredient may have, where 0 stands for its absence. It can be empty.
pub data Range { least: u8 = 0, most: u8 = max_strength }

pub fn Range.has(self, strength: u8) -> Bool {
  claim result == (@least <= strength <= @most)

  (strength >= @least) & (strength <= @most)
}

// `term` is the ingredient's place among those of a search.
pub data Condition { term: Size, range: Range }

// Whether a formula with these strengths, one for each term, meets every condition.
pub spec fn meets(strengths: [u8], conditions: [Condition]) -> Bool {
  every condition in conditions {
    condition.term < strengths.size
      and condition.range.least <= strengths[condition.term] <= condition.range.most
  }
}
