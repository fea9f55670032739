import ../formula { max_formula }

fn encode(postings: [Posting], piece_size: Int = 1000) -> Encoded {
  var writer = Writer.new()
  for piece in postings.chunks(piece_size) { writer.add(piece) }
  writer.finish()
}

fn all_postings(list: PostingList) -> List<Posting> {
  var postings = List<Posting>(), buffer = new_buffer()
  for number, block in list.blocks {
    list.unpack(number, edit buffer)
    postings.extend(buffer[..block.count])
  }

  postings
}

// Has every third formula, with strengths that rise and fall.
fn sample(count: Size) -> List<Posting> {
  List.filled_by(count, i => Posting { formula: u32(3 * i + 1), strength: u8(i * i % 251 + 1) })
}

test "the format, worked by hand" {
  expect encode([]) == Encoded { posting_count: 0, bytes: [0, 0, 0, 0, 0, 0, 0, 0] }
  expect encode([Posting { formula: 258, strength: 1 }]).bytes
    == [2, 1, 0, 0, 1, 9, 1, 1, 0, 0, 0, 0, 0, 0, 0, 0]
}

test "a list reads back the same, however it was fed to the writer" {
  postings = sample(each(0, 1, block_size - 1, block_size, block_size + 1, 3 * block_size + 7))
  list = open(encode(postings, each(1, 7, block_size, 1000)), 1000)
  expect all_postings(list) == postings
}

test "each label has its block's last formula and highest strength" {
  postings = sample(3 * block_size + 7)
  list = open(encode(postings), 1000)
  expect list.blocks.map(block => (block.label.last, block.label.ceiling))
    == postings.chunks(block_size).map(
      run => (
        run[run.size - 1].formula,
        run.map(posting => posting.strength).sorted()[run.size - 1],
      )
    )
  expect list.ceiling == postings.map(posting => posting.strength).max()
}

test "a formula's strength is looked up" {
  postings = sample(2 * block_size + 1)
  list = open(encode(postings), 1000)
  for formula in 1..1000 {
    expected = postings.first_where(posting => posting.formula == formula)?.strength else 0
    expect list.strength_in(u32(formula)) == expected
  }
}

test "the highest formula number can be stored" {
  postings = [Posting { formula: max_formula, strength: 255 }]
  expect all_postings(open(encode(postings), max_formula)) == postings
}

test "a list of the wrong size is refused" {
  encoded = encode(sample(block_size + 1))
  for size in 0..encoded.bytes.size {
    expect open(Encoded { ..encoded, bytes: copy encoded.bytes[..size] }, 1000) fails Malformed {}
  }

  expect open(
    Encoded { ..encoded, bytes: concat([encoded.bytes, [u8(0)]]) },
    1000,
  ) fails Malformed {}
  expect open(Encoded { ..encoded, posting_count: 0xffff_ffff }, 1000) fails Malformed {}
}

test "an impossible label is refused" {
  encoded = encode(sample(block_size + 1))
  expect open(encoded, 3 * block_size) fails Malformed {}  // The last formula doesn't exist.

  // The second block ends too early, has no ceiling, or has gaps that are too wide.
  (at, byte) = each((label_size, u8(1)), (label_size + 4, u8(0)), (label_size + 5, u8(33)))
  var changed = copy encoded
  changed.bytes[at] = byte
  expect open(changed, 1000) fails Malformed {}
}
