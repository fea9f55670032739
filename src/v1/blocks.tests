import ../formula { max_formula }

fn unpacked(previous: Formula, label: Label, packed: [u8], count: Count) -> List<Posting> {
  var postings = List.filled(count, Posting { formula: 0, strength: 1 })
  unpack(previous, label, concat([packed, [u8(0); padding]]), edit postings)
  postings
}

fn expect_round_trip(previous: Formula, postings: [Posting]) -> Label {
  var packed = List<u8>()
  label = pack(previous, postings, edit packed)
  expect packed.size == label.packed_size(postings.size)
  expect unpacked(previous, label, packed, postings.size) == postings
  label
}

test "the format, worked by hand" {
  // The gaps are 0, 3 and 1, and the shortfalls are 2, 0 and 5. So a code has 2 + 3 bits.
  postings = [
    Posting { formula: 11, strength: 4 },
    Posting { formula: 15, strength: 6 },
    Posting { formula: 17, strength: 1 },
  ]

  var packed = List<u8>()
  expect pack(10, postings, edit packed) == Label { last: 17, ceiling: 6, gap_width: 2 }
  expect packed == [0b000_00010, 0b0_01101_11]
}

type Steps = List<(u16, Strength)> where 1 <= it.size <= block_size

test "unpacking undoes packing" (previous: u16, steps: Steps) {
  var postings = List<Posting>(), formula = u32(previous)
  for (gap, strength) in steps {
    formula += u32(gap) + 1
    postings.push(Posting { formula, strength })
  }

  _ = expect_round_trip(previous, postings)
}

test "every width of gap and shortfall, with the widest code at each bit of a byte" {
  for gap_width in 0..=32 {
    for ceiling in [u8(1), 2, 3, 5, 9, 17, 33, 65, 129, 255] {
      for wide_at in [0, 1, 2, 3, 4, 5, 6, 7, block_size - 1] {
        gap = min((1 << gap_width) - 1, max_formula - block_size)
        postings = List.filled_by(block_size, i => Posting {
          formula: u32(i + 1 + if i >= wide_at { gap } else { 0 }),
          strength: if i % 3 == 0 { ceiling } else { 1 },
        })

        label = expect_round_trip(0, postings)
        expect label.gap_width == gap_width and label.ceiling == ceiling
      }
    }
  }
}

test "a block that disagrees with its label is refused" {
  label = Label { last: 4, ceiling: 3, gap_width: 2 }
  expect unpacked(0, label, [0b11_10], 1) == [Posting { formula: 4, strength: 1 }]
  expect unpacked(0, label, [0b11_11], 1) fails Mislabeled {}  // The strength would be 0.
  expect unpacked(0, label, [0b10_10], 1) fails Mislabeled {}  // It ends too early.
  expect unpacked(1, label, [0b11_10], 1) fails Mislabeled {}  // It ends too late.
}
