// Finds which formulas of a segment meet the conditions, a cell at a time.

import masks
import ./blocks { cell_size, row_count, row_size }
import ./condition { Range, meets }
import ./posting_list { PostingList, SegmentSize, strengths_at }

// `ranges` and `lists` have one for each term.
pub data Sieve { ranges: [Range?], lists: [PostingList], formula_count: SegmentSize }

// The last cell can run past the segment's end, where nothing qualifies, even for `no musk`.
pub spec fn Sieve.passes(self, position: Int) -> Bool {
  0 <= position < @formula_count and meets(strengths_at(@lists, position), @ranges)
}

// Returns a bit for each formula in the cell, which is set if it qualifies. It unpacks the cell's
// block for each term that has conditions.
pub simd fn Sieve.sift(self, cell: Size) -> [u64; row_count] {
  claim if every list in @lists { list.is_sound() } { succeeds }
  claim if succeeds {
    every row in 0..row_count {
      every k in 0..row_size {
        has_bit(result[row], k) == @passes(cell * cell_size + row * row_size + k)
      }
    }
  }

  var passed = [u64(0); row_count]
  for row in 0..row_count {
    invariant every done in 0..row {
      every k in 0..row_size {
        has_bit(passed[done], k) == (cell * cell_size + done * row_size + k < @formula_count)
      }
    }

    count = u8((@formula_count - cell * cell_size - row * row_size).clamp(0, row_size))
    passed[row] = masks.bitmask_x64(k => u8(k) < count)
  }

  for term, allowed in @ranges {
    invariant every row in 0..row_count {
      @is_sifted(passed[row], cell * cell_size + row * row_size, term)
    }

    range = allowed else continue
    strengths = @lists[term].unpack(cell)
    for row in 0..row_count {
      invariant every each in 0..row_count {
        @is_sifted(passed[each], cell * cell_size + each * row_size, term + Int(each < row))
      }

      passed[row] &= masks.bitmask_x64(k => range.has(strengths[row * row_size + k]))
    }
  }

  passed
}

// Whether the bits are those of the formulas from `start` on that meet the conditions of the first
// `done` terms.
spec fn Sieve.is_sifted(self, bits: u64, start: Int, done: Int) -> Bool {
  0 <= done <= @ranges.size and every k in 0..row_size {
    has_bit(bits, k)
      == (start + k < @formula_count and meets(strengths_at(@lists, start + k), @ranges[..done]))
  }
}
