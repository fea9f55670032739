import ../layout { decode_header, encode_header }
import ./blocks { Posting }

fn list_of(count: Size, step: Size) -> Encoded {
  var writer = posting_list.Writer.new()
  writer.add(List.filled_by(count, i => Posting {
    formula: u32(i * step + 1),
    strength: u8(i + 1),
  }))

  writer.finish()
}

fn sample() -> List<u8> {
  lists = [list_of(40, 2), list_of(0, 1), list_of(3, 30)]
  encode_front(100, ["rose", "oud", "sea-salt"], lists) + lists.flat_map(list => list.bytes)
}

// Reads a whole index, and returns each ingredient's name and number of blocks.
fn read_all(file: [u8]) -> List<(Text, Int)> {
  header = decode_header(file.first_items(header_size), file.size)
  directory = decode_directory(header, file[header_size..][..header.directory_size], file.size)
  directory.entries.map(entry => {
    list = directory.decode_list(entry, copy file[entry.offset..][..entry.size])
    ("{entry.name}", list.blocks.size)
  })
}

test "an index reads back" {
  expect read_all(sample()) == [("rose", 2), ("oud", 0), ("sea-salt", 1)]
}

test "an index that's cut short anywhere is refused" {
  file = sample()
  for size in 0..file.size { expect read_all(file[..size]) fails Refusal.truncated }
}

test "an index with bytes added is refused" {
  expect read_all(sample() + [0]) fails Refusal.too_long
}

test "an index with any one bit flipped is refused" {
  var file = sample()
  for bit in 0..file.size * 8 {
    file[bit / 8] ^= u8(1) << (bit % 8)
    expect read_all(file) fails Refusal(_)
    file[bit / 8] ^= u8(1) << (bit % 8)
  }
}

test "a refusal says whether the directory or a list is damaged" {
  var file = sample()
  file[header_size] ^= 1
  expect read_all(file) fails Refusal.damaged_directory

  file = sample()
  file[file.size - 1] ^= 1
  expect read_all(file) fails Refusal.damaged_list("sea-salt")
}

test "an impossible directory is refused even if its checksum is right" {
  good = encode_front(100, ["ab", "ac"], [list_of(2, 1), list_of(2, 1)])[header_size..]
  lists = concat([list_of(2, 1).bytes, list_of(2, 1).bytes])
  expect read_all(concat([encode_header(1, good), good, lists])).size == 2

  // Too few formulas, too few or too many entries, an escape in a name, and a repeated name.
  (at, byte) = each((0, u8(1)), (4, u8(1)), (4, u8(3)), (6, u8(27)), (7, u8('c')))
  var directory = copy good
  directory[at] = byte
  expect read_all(concat([
    encode_header(1, directory),
    directory,
    lists,
  ])) fails Refusal.damaged_directory
}
