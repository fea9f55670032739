// The numbers of the formulas in one cell, which rise. Its bytes are:
//
//   4 bytes   the first number
//   1 byte    the width of a gap, which is 1, 2 or 4 bytes
//   the gaps  for each later formula, how many numbers lie between it and the one before it

must not panic

import ./blocks { cell_size }
import ./formula { Formula, max_formula }

const gaps_start = 5

// The bytes aren't a roster.
pub data Malformed {}

pub simd fn encode(formulas: [Formula], edit output: List<u8>) {
  require 1 <= formulas.size <= cell_size
  require every i in 1..formulas.size { formulas[i - 1] < formulas[i] }

  var gaps = [u32(0); cell_size], widest = u32(0)
  count = formulas.size - 1
  for i in 0..count {
    gaps[i] = formulas[i + 1] - formulas[i] - 1
    widest = max(widest, gaps[i])
  }

  output.put_le32(formulas[0])
  if widest <= 0xff {
    output.push(1)
    for gap in gaps[..count] { output.push(u8(gap)) }
  } else if widest <= 0xffff {
    output.push(2)
    for gap in gaps[..count] { output.put_le16(u16(gap)) }
  } else {
    output.push(4)
    for gap in gaps[..count] { output.put_le32(gap) }
  }
}

pub type Roster { pub readonly first: Formula, pub readonly size: Size, width: u8, gaps: [u8] }
  claim 1 <= @size <= cell_size and (@width is 1 | 2 | 4) and @gaps.size == (@size - 1) * @width

pub fn open(bytes: [u8], size: Size) -> Roster fails Malformed {
  require 1 <= size <= cell_size

  if bytes.size < gaps_start { fail Malformed {} }
  width = bytes[4]
  if width is not 1 | 2 | 4 or bytes.size != gaps_start + (size - 1) * width { fail Malformed {} }
  Roster { first: bytes.load_le32(0), size, width, gaps: bytes[gaps_start..] }
}

pub simd fn Roster.formula_at(self, offset: Size) -> Formula fails Malformed {
  require offset < @size

  skipped = match @width {
    1 => narrow_sum(offset, i => @gaps[i])
    2 => narrow_sum(offset, i => @gaps.load_le16(2 * i))
    else => @gaps[..4 * offset].load_le32s(gap => gap).sum()
  }

  u32.of(@first + offset + skipped) else fail Malformed {}
}

inline fn narrow_sum(count: Size, item: fn(Size) -> u16) -> Int {
  require count < cell_size

  var sum = u32(0)
  for i in 0..count { sum += item(i) }
  sum
}

// Adds all the numbers to `formulas`.
pub fn Roster.decode(self, edit formulas: List<Formula>) fails Malformed {
  var number = Int(@first)
  formulas.push(@first)
  for i in 0..@size - 1 {
    number += 1 + match @width {
      1 => Int(@gaps[i])
      2 => Int(@gaps.load_le16(2 * i))
      else => Int(@gaps.load_le32(4 * i))
    }

    if number > max_formula { fail Malformed {} }
    formulas.push(u32(number))
  }
}
