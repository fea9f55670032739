import ./v1/blocks { block_size }

// Two full blocks and a short one, with every third formula.
fn sample() -> List<Posting> {
  List.filled_by(2 * block_size + 5, i => Posting { formula: u32(3 * i + 2), strength: u8(i + 1) })
}

fn list_of(postings: [Posting]) -> PostingList {
  var writer = posting_list.Writer.new()
  writer.add(postings)
  posting_list.open(writer.finish(), 1000)
}

fn read_until(edit cursor: Cursor, end: Int) -> List<Posting> {
  var seen = List<Posting>()
  while cursor.at < end { cursor.read_block(end, posting => seen.push(posting)) }
  seen
}

test "a skip passes just the postings before its target, and unpacks nothing" {
  postings = sample()
  list = list_of(postings)
  read_first = each(1, 10)
  for target in read_first..220 {
    var cursor = Cursor.new(1, list)
    expect read_until(edit cursor, read_first) == postings.filter(p => p.formula < read_first)
    unpacked = cursor.unpacked_count
    cursor.skip_to(target)
    expect cursor.unpacked_count == unpacked
    expect read_until(edit cursor, past_end) == postings.filter(p => p.formula >= target)
  }
}
