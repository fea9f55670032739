import random

fn cell_of(postings: [(Int, Int)]) -> Cell {
  var cell = [u8(0); cell_size]
  for (offset, strength) in postings { cell[offset] = u8(strength) }
  cell
}

// Whatever follows a block has to make no difference.
fn with_room(bytes: [u8], filler: u8 = 7) -> List<u8> {
  var packed = copy bytes
  packed.grow_to(room, filler)
  packed
}

fn packed_block(cell: Cell) -> (Label, List<u8>) {
  var packed = with_room([])
  label = pack(cell, edit packed)
  (label, copy packed[..label.packed_size()])
}

fn pack_plainly(cell: Cell) -> (Label, List<u8>) {
  var offsets = List<u8>(), strengths = List<u8>(), bitmap = List.filled(32, u8(0))
  for offset, strength in cell {
    if strength == 0 { continue }
    offsets.push(u8(offset))
    strengths.push(strength)
    bitmap[offset / 8] |= u8(1) << (offset % 8)
  }

  label = Label { count: offsets.size, last: offsets.last() else 0, ceiling: cell.max() else 0 }
  (label, if offsets.size > 32 { bitmap + strengths } else { offsets + strengths })
}

fn expect_round_trip(cell: Cell, filler: u8) {
  (label, bytes) = packed_block(cell)
  expect (label, bytes) == pack_plainly(cell)
  packed = with_room(bytes, filler)
  expect unpack(label, packed) == cell
  for offset, strength in cell { expect strength_at(label, packed, u8(offset)) == strength }
}

test "the format, worked by hand" {
  (label, bytes) = packed_block(cell_of([(1, 4), (70, 6), (200, 1)]))
  expect label == Label { count: 3, last: 200, ceiling: 6 }
  expect bytes == [1, 70, 200, 4, 6, 1]
}

test "unpacking undoes packing" (postings: List<(u8, u8)>, filler: u8) {
  expect_round_trip(cell_of(postings.map(posting => (Int(posting.0), Int(posting.1)))), filler)
}

test "a block can have any number of postings" {
  var rng = random.new(1), cell = [u8(0); cell_size]
  var offsets = List.filled_by(cell_size, offset => offset)
  if each(false, true) { rng.shuffle(edit offsets) }
  for offset in offsets {
    cell[offset] = u8(1 + rng.below(255))
    expect_round_trip(cell, u8(rng.below(256)))
  }
}

test "a list of offsets that disagrees with its label is refused" {
  label = Label { count: 2, last: 9, ceiling: 3 }
  expect unpack(label, with_room([4, 9, 3, 1])) == cell_of([(4, 3), (9, 1)])
  expect unpack(label, with_room([4, 9, 3, 0])) fails Mislabeled {}   // A strength is 0.
  expect unpack(label, with_room([4, 9, 3, 4])) fails Mislabeled {}   // One is above the ceiling.
  expect unpack(label, with_room([4, 8, 3, 1])) fails Mislabeled {}   // It ends too early.
  expect unpack(label, with_room([4, 10, 3, 1])) fails Mislabeled {}  // It ends too late.
  expect unpack(label, with_room([9, 9, 3, 1])) fails Mislabeled {}   // A formula is repeated.
}

test "a bitmap that disagrees with its label is refused" {
  (label, bytes) = packed_block(cell_of(List.filled_by(40, i => (i * 6, 5))))
  for i in 0..label.count {
    for strength in [u8(0), 6] {
      var packed = with_room(bytes)
      packed[bitmap_size + i] = strength
      expect unpack(label, packed) fails Mislabeled {}
    }
  }

  for bit in 0..cell_size {
    var packed = with_room(bytes, 5)
    packed[bit / 8] ^= u8(1) << (bit % 8)
    expect unpack(label, packed) fails Mislabeled {}
    if bit != label.last {
      expect unpack(Label { ..label, last: u8(bit) }, with_room(bytes)) fails Mislabeled {}
    }
  }
}
