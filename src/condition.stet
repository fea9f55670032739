// What a formula has to meet to be ranked at all.

import ./formula { max_strength }

// The strengths that an ingredient may have, where 0 stands for its absence. It can be empty.
pub data Range { least: u8 = 0, most: u8 = max_strength }

pub fn Range.has(self, strength: u8) -> Bool {
  claim result == (@least <= strength <= @most)

  (strength >= @least) & (strength <= @most)
}

// One condition of a wish list, such as "at most 10 oakmoss".
pub data Condition { ingredient: Text, range: Range } where range.least <= range.most

// Whether a formula meets every condition. `strengths` has one for each term, and `ranges` has what
// that term's conditions allow, if it has any.
pub spec fn meets(strengths: [u8], ranges: [Range?]) -> Bool {
  every term, allowed in ranges {
    if allowed is some(range) {
      term < strengths.size and range.least <= strengths[term] <= range.most
    }
  }
}
