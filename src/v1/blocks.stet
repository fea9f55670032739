// Packs a run of postings into a compressed block, and unpacks it again.
//
// Each posting is one code, and the codes of a block all have the same width. They're written
// lowest bit first, and padded with zeros to a whole byte. A code has two parts:
//
//   low bits   the shortfall: how far the strength is below the block's ceiling
//   high bits  the gap: how many formulas lie between this one and the one before it
//
// Strengths count down from the ceiling, so there are no bytes that unpack to a strength above it.

must not panic

import ../formula { Formula, Strength }

pub const block_size = 32

// Unpacking loads eight bytes at a time, so it needs this many after the end of a block.
pub const padding = 8

pub type GapWidth = u8 where it <= 32
pub type Count = Int where 1 <= it <= block_size

// Says that a formula has the ingredient whose list this is in.
pub data Posting { formula: Formula, strength: Strength }

// What can be known about a block without unpacking it.
pub data Label { last: Formula, ceiling: Strength, gap_width: GapWidth }

// The bytes of a block don't agree with its label.
pub data Mislabeled {}

fn Label.shortfall_width(self) -> Int {
  claim 0 <= result <= 8

  u64(@ceiling - 1).bit_width()
}

fn Label.code_width(self) -> Int { @gap_width + @shortfall_width() }

pub fn Label.packed_size(self, count: Count) -> Size { (count * @code_width() + 7) / 8 }

// Whether the formulas rise strictly, starting above `previous`.
pub fn is_rising(previous: Formula, postings: [Posting]) -> Bool {
  every i in 0..postings.size {
    postings[i].formula > if i == 0 { previous } else { postings[i - 1].formula }
  }
}

fn label_of(previous: Formula, postings: [Posting]) -> Label {
  proved require postings.size >= 1, is_rising(previous, postings)
  claim every posting in postings { posting.strength <= result.ceiling }
  claim any posting in postings { posting.strength == result.ceiling }
  claim result.last == postings[postings.size - 1].formula

  var ceiling = postings[0].strength, gap_bits = u32(0), before = previous
  for posting in postings {
    ceiling = max(ceiling, posting.strength)
    gap_bits |= posting.formula - before - 1
    before = posting.formula
  }

  Label { last: before, ceiling, gap_width: u8(u64(gap_bits).bit_width()) }
}

// Adds a block to `output`. `previous` is the last formula of the block before it.
pub fn pack(previous: Formula, postings: [Posting], edit output: List<u8>) -> Label {
  require 1 <= postings.size <= block_size, is_rising(previous, postings)

  // The label has the block's last formula and its highest strength.
  claim every posting in postings { posting.strength <= result.ceiling }
  claim any posting in postings { posting.strength == result.ceiling }
  claim result.last == postings[postings.size - 1].formula

  label = label_of(previous, postings)
  shortfall_width = label.shortfall_width()
  width = label.code_width()

  // Each code is stored together with the bits before it that don't yet fill a byte.
  var packed = [u8(0); block_size * 5 + padding]
  var pending = u64(0), before = previous
  for i, posting in postings {
    gap = u64(posting.formula - before - 1)
    code = (gap << shortfall_width) | u64(label.ceiling - posting.strength)
    first_bit = i * width
    pending |= code << (first_bit % 8)
    packed.store_le64(first_bit / 8, pending)
    pending >>= (first_bit % 8 + width) / 8 * 8
    before = posting.formula
  }

  output.extend(packed[..label.packed_size(postings.size)])
  label
}

// Fills `postings` from the block at the start of `packed`.
pub fn unpack(previous: Formula, label: Label, packed: [u8], edit postings: [Posting]) {
  require 1 <= postings.size <= block_size
  require packed.size >= label.packed_size(postings.size) + padding

  // Whatever the bytes are, a block that's accepted keeps the promises of its label.
  claim if succeeds {
    every posting in postings { posting.strength <= label.ceiling }
  }

  claim if succeeds { postings[postings.size - 1].formula == label.last }
  claim if succeeds { is_rising(previous, postings) }

  shortfall_width = label.shortfall_width()
  width = label.code_width()
  shortfall_mask = (u64(1) << shortfall_width) - 1
  gap_mask = (u64(1) << label.gap_width) - 1
  var formula = Int(previous)
  for i in 0..postings.size {
    invariant formula == if i == 0 { previous } else { postings[i - 1].formula }

    first_bit = i * width
    code = packed.load_le64(first_bit >> 3) >> (first_bit & 7)
    shortfall = code & shortfall_mask
    formula += Int((code >> shortfall_width) & gap_mask) + 1
    if shortfall >= label.ceiling or formula > label.last { fail Mislabeled {} }
    postings[i] = Posting { formula: u32(formula), strength: label.ceiling - u8(shortfall) }
  }

  if formula != label.last { fail Mislabeled {} }
}
