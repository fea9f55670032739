// The numbers of the formulas in one cell, which rise. Its bytes are:
//
//   4 bytes   the first number
//   1 byte    the width of a gap, which is 1, 2 or 4 bytes
//   the gaps  for each later formula, how many numbers lie between it and the one before it

must not panic

part proofs/roster

import ./blocks { cell_size }
import ./formula { Formula, max_formula }

const gaps_start = 5

// The bytes aren't a roster.
pub data Malformed {}

spec fn gap_at(gaps: [u8], width: Int, i: Int) -> Int {
  require width is 1 | 2 | 4, 0 <= i, (i + 1) * width <= gaps.size

  little_endian(gaps[i * width..(i + 1) * width])
}

spec fn has_gaps(gaps: [u8], width: Int, formulas: [Formula]) -> Bool {
  (width is 1 | 2 | 4)
    and gaps.size == (formulas.size - 1) * width
    and every i in 0..formulas.size - 1 {
      formulas[i + 1] == formulas[i] + 1 + gap_at(gaps, width, i)
    }
}

// Whether `bytes` are the roster of these formulas.
pub spec fn is_roster_of(bytes: [u8], formulas: [Formula]) -> Bool {
  bytes.size >= gaps_start
    and has_gaps(bytes[gaps_start..], bytes[4], formulas)
    and bytes.load_le32(0) == formulas[0]
}

pub simd fn encode(formulas: [Formula], edit output: List<u8>) {
  require 1 <= formulas.size <= cell_size
  require every i in 1..formulas.size { formulas[i - 1] < formulas[i] }
  claim (old output).is_prefix_of(output) and is_roster_of(output[old output.size..], formulas)

  var gaps = [u32(0); cell_size], widest = u32(0)
  count = formulas.size - 1
  for i in 0..count {
    gaps[i] = formulas[i + 1] - formulas[i] - 1
    widest = max(widest, gaps[i])
  }

  output.put_le32(formulas[0])
  if widest <= 0xff {
    output.push(1)
    put_gaps(gaps[..count], 1, edit output)
  } else if widest <= 0xffff {
    output.push(2)
    put_gaps(gaps[..count], 2, edit output)
  } else {
    output.push(4)
    put_gaps(gaps[..count], 4, edit output)
  }
}

inline fn put_gaps(gaps: [u32], width: Int, edit output: List<u8>) {
  require width is 1 | 2 | 4
  proved require every gap in gaps {
    width == 4 or gap <= if width == 1 { 0xff } else { 0xffff }
  }

  spec start = old output.size
  claim (old output).is_prefix_of(output) and output.size == start + gaps.size * width
  claim every i, gap in gaps { gap_at(output[start..], width, i) == gap }

  for gap in gaps {
    match width {
      1 => output.push(u8(gap))
      2 => output.put_le16(u16(gap))
      else => output.put_le32(gap)
    }
  }
}

pub type Roster { pub readonly first: Formula, pub readonly size: Size, width: u8, gaps: [u8] }
  claim 1 <= @size <= cell_size and (@width is 1 | 2 | 4) and @gaps.size == (@size - 1) * @width

// Whether these are its formulas.
pub spec fn Roster.lists(self, formulas: [Formula]) -> Bool {
  formulas.size == @size and formulas[0] == @first and has_gaps(@gaps, @width, formulas)
}

pub fn open(bytes: [u8], size: Size) -> Roster fails Malformed {
  require 1 <= size <= cell_size
  claim every formulas: List<Formula> {
    if is_roster_of(bytes, formulas) {
      succeeds == (formulas.size == size) and if succeeds { result.lists(formulas) }
    }
  }

  if bytes.size < gaps_start { fail Malformed {} }
  width = bytes[4]
  if width is not 1 | 2 | 4 or bytes.size != gaps_start + (size - 1) * width { fail Malformed {} }
  Roster { first: bytes.load_le32(0), size, width, gaps: bytes[gaps_start..] }
}

pub simd fn Roster.formula_at(self, offset: Size) -> Formula fails Malformed {
  require offset < @size
  claim every formulas: List<Formula> {
    if @lists(formulas) { succeeds and result == formulas[offset] }
  }

  skipped = match @width {
    1 => narrow_sum(offset, i => @gaps[i])
    2 => narrow_sum(offset, i => @gaps.load_le16(2 * i))
    else => @gaps[..4 * offset].load_le32s(gap => gap).sum()
  }

  prove skipped == range_list(0, offset).sum(i => @gap(i)) by { gaps_are_loaded(self) }
  prove every formulas: List<Formula> {
    if @lists(formulas) { formulas[offset] == @first + offset + skipped }
  } by {
    gaps_add_up(self, formulas, offset)
  }

  u32.of(@first + offset + skipped) else fail Malformed {}
}

inline fn narrow_sum(count: Size, item: fn(Size) -> u16) -> Int {
  require count < cell_size

  var sum = u32(0)
  for i in 0..count {
    invariant sum == range_list(0, i).sum(k => item(k))

    sum += item(i)
  }

  sum
}

// Adds all the numbers to `formulas`.
pub fn Roster.decode(self, edit formulas: List<Formula>) fails Malformed {
  claim every listed: List<Formula> {
    if @lists(listed) { succeeds and formulas == old formulas + listed }
  }

  proof gaps_are_loaded(self)
  var number = Int(@first)
  formulas.push(@first)
  for i in 0..@size - 1 {
    invariant every listed: List<Formula> {
      if @lists(listed) {
        number == listed[i] and formulas == old formulas + listed[..i + 1]
      }
    }

    number += 1 + match @width {
      1 => Int(@gaps[i])
      2 => Int(@gaps.load_le16(2 * i))
      else => Int(@gaps.load_le32(4 * i))
    }

    if number > max_formula { fail Malformed {} }
    formulas.push(u32(number))
  }
}
