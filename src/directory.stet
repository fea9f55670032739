// The directory of format 2. The segments follow it back to back, up to the very end of the file.
//
//   4 bytes   the number of formulas
//   1 byte    the number of ingredients, and then for each one:
//     1 byte    the size of its name, and then the name
//     8 bytes   its numbers of postings and of blocks
//   1 byte    the number of tiers, and then for each one:
//     8 bytes   its ceiling's total and energy
//   4 bytes   the number of segments, and then for each one:
//     1 byte    its tier
//     2 bytes   its number of formulas
//     16 bytes  its first formula, its last formula, its size and its table's checksum
//   zeros     since its size has to be settled before the segments are made

import cursor
import ./boldness { Boldness, Energy, Total }
import ./layout { Contents, Header, Ingredient, Name, Refusal, checksum_of, header_size }
import ./posting_list { SegmentSize }
import ./segment { Summary }

const summary_size = 19

// `offset` is where it starts in the file, and `ceiling` is its tier's.
pub data Segment { summary: Summary, offset: Size, ceiling: Boldness }

pub spec fn Segment.is_inside(self, contents: [u8]) -> Bool {
  @offset + @summary.size <= contents.size
}

pub spec fn Segment.bytes_in(self, contents: [u8]) -> [u8] {
  if @is_inside(contents) { contents[@offset..@offset + @summary.size] } else { [] }
}

pub data Directory { contents: Contents, segments: List<Segment> }

// Returns the header and the directory, with space for `capacity` segments.
pub fn encode_front(
  contents: Contents,
  tiers: [Boldness],
  summaries: [Summary],
  capacity: Size,
) -> List<u8> {
  require contents.ingredients.size <= 255, tiers.size <= 255, summaries.size <= capacity

  var bytes = List<u8>()
  bytes.put_le32(contents.formula_count)
  bytes.push(u8(contents.ingredients.size))
  for ingredient in contents.ingredients {
    bytes.push(u8(ingredient.name.size))
    bytes.extend(ingredient.name)
    bytes.put_le32(ingredient.posting_count)
    bytes.put_le32(ingredient.block_count)
  }

  bytes.push(u8(tiers.size))
  for ceiling in tiers {
    bytes.put_le32(ceiling.total)
    bytes.put_le32(ceiling.energy)
  }

  bytes.put_le32(u32(summaries.size))
  for summary in summaries {
    bytes.push(summary.tier)
    bytes.put_le16(u16(summary.formula_count))
    for number in [summary.first, summary.last, summary.size, summary.table_checksum] {
      bytes.put_le32(number)
    }
  }

  bytes.grow_by((capacity - summaries.size) * summary_size, 0)
  layout.encode_header(2, bytes) + bytes
}

pub fn decode(header: Header, bytes: [u8], file_size: Size) -> Directory fails Refusal {
  claim never panics

  // A file is accepted only if its size is exactly what its directory accounts for.
  claim if succeeds {
    file_size == header_size + bytes.size + result.segments.sum(found => found.summary.size)
  }

  if checksum_of(bytes) != header.directory_checksum { fail :damaged_directory }
  read_directory(bytes, file_size) catch cursor.Error(_) { fail :damaged_directory }
}

fn read_directory(bytes: [u8], file_size: Size) -> Directory {
  var input = cursor.new(bytes)
  contents = read_contents(edit input)
  tiers = read_tiers(edit input)
  var segments = List<Segment>(), offset = header_size + bytes.size
  var unplaced = Int(contents.formula_count)
  segments.reserve(input.rest.size / summary_size)
  for _ in 0..input.le32() {
    invariant offset == header_size + bytes.size + segments.sum(found => found.summary.size)

    summary =
      decode_summary(input.bytes(summary_size), contents) else fail Refusal.damaged_directory
    ceiling = tiers.get(summary.tier) else fail Refusal.damaged_directory
    if summary.formula_count > unplaced { fail Refusal.damaged_directory }
    if summary.size > file_size - offset { fail Refusal.truncated }
    segments.push(Segment { summary, offset, ceiling })
    offset += summary.size
    unplaced -= summary.formula_count
  }

  if unplaced != 0 or input.rest.any(byte => byte != 0) { fail Refusal.damaged_directory }
  if offset != file_size { fail Refusal.too_long }
  Directory { contents, segments }
}

fn read_contents(edit input: cursor.Cursor) -> Contents {
  formula_count = input.le32()
  count = input.u8()
  var ingredients = List<Ingredient>(), hashes = List<u32>()
  ingredients.reserve(count)
  hashes.reserve(count)
  for _ in 0..count {
    text = input.bytes(input.u8()).utf8() else fail Refusal.damaged_directory
    name = Name.of(text) else fail Refusal.damaged_directory

    // Comparing every pair of names would take as long as a short search.
    hash = checksum_of(name)
    if hashes.has(hash) and ingredients.any(ingredient => ingredient.name == name) {
      fail Refusal.damaged_directory
    }

    hashes.push(hash)
    posting_count = input.le32()
    if posting_count > formula_count { fail Refusal.damaged_directory }
    ingredients.push(Ingredient { name, posting_count, block_count: input.le32() })
  }

  Contents { formula_count, ingredients }
}

fn read_tiers(edit input: cursor.Cursor) -> List<Boldness> {
  var tiers = List<Boldness>()
  for _ in 0..input.u8() {
    total = Total.of(input.le32()) else fail Refusal.damaged_directory
    energy = Energy.of(input.le32()) else fail Refusal.damaged_directory
    tiers.push(Boldness { total, energy })
  }

  tiers
}

fn decode_summary(bytes: [u8], contents: Contents) -> Summary? {
  require bytes.size == summary_size

  summary = Summary {
    tier: bytes[0],
    formula_count: try SegmentSize.of(bytes.load_le16(1)),
    first: bytes.load_le32(3),
    last: bytes.load_le32(7),
    size: bytes.load_le32(11),
    table_checksum: bytes.load_le32(15),
  }

  // A formula takes at least a byte of a roster.
  least_size = summary.table_size(contents.ingredients.size) + summary.formula_count
  if summary.size < least_size { return none }
  if not (1 <= summary.first <= summary.last <= contents.formula_count) { return none }
  summary
}
