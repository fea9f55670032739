// The postings of one ingredient, in order of formula. Its bytes are:
//
//   6 bytes a block   the labels: the last formula (4 bytes, lowest first), the ceiling, and the
//                     width of the gaps
//   the blocks        back to back. All but the last are full
//   8 bytes           padding
//
// The number of postings is kept outside, in the index's directory.
//
// The program only reads this format now. The code that writes it is kept for the tests.

import ../formula { Formula, Strength }
import ./blocks { Count, GapWidth, Label, Posting, block_size, padding }

const label_size = 6

// The bytes aren't a posting list.
pub data Malformed {}

// A list as it's stored.
pub data Encoded { posting_count: u32, bytes: List<u8> }

// Compresses postings as they come, so that only those of the last block are held unpacked.
pub type Writer {
  labels: List<u8> = [],
  packed: List<u8> = [],
  previous: Formula = 0,
  posting_count: u32 = 0,
  waiting: List<Posting> = [],
}

pub fn Writer.new() -> Writer { Writer {} }

// Each posting has to be for a later formula than all that came before it.
pub fn Writer.add(edit self, postings: [Posting]) {
  var rest = postings
  while not rest.is_empty() {
    fitting = rest.first_items(block_size - @waiting.size)
    @waiting.extend(fitting)
    rest = rest[fitting.size..]
    if @waiting.size == block_size { @end_block() }
  }
}

fn Writer.end_block(edit self) {
  label = blocks.pack(@previous, @waiting, edit @packed)
  @labels.put_le32(label.last)
  @labels.extend([label.ceiling, label.gap_width])
  @previous = label.last
  @posting_count += u32(@waiting.size)
  @waiting.clear()
}

pub fn Writer.finish(take self) -> Encoded {
  var writer = self
  if not writer.waiting.is_empty() { writer.end_block() }
  Encoded {
    posting_count: writer.posting_count,
    bytes: concat([writer.labels, writer.packed, [u8(0); padding]]),
  }
}

pub data Block { label: Label, count: Count, offset: Size }

spec fn Block.end(self) -> Int { @offset + @label.packed_size(@count) }

// A list whose labels have been read, and whose blocks are still packed.
pub type PostingList { pub readonly blocks: List<Block>, pub readonly ceiling: u8, bytes: List<u8> }
  claim every block in @blocks { block.end() + padding <= @bytes.size }

  // The list's own ceiling is never too low either.
  claim every block in @blocks { block.label.ceiling <= @ceiling }

pub fn open(take encoded: Encoded, formula_count: Formula) -> PostingList fails Malformed {
  claim never panics

  Encoded { posting_count, bytes } = take encoded
  block_count = Int(posting_count).ceil_div(block_size)
  if block_count * label_size > bytes.size { fail Malformed {} }

  var found = List<Block>(), offset = block_count * label_size
  var previous = u32(0), highest = u8(0)
  found.reserve(block_count)
  for number in 0..block_count {
    invariant every block in found { block.end() <= offset }

    at = number * label_size
    ceiling = Strength.of(bytes[at + 4]) else fail Malformed {}
    gap_width = GapWidth.of(bytes[at + 5]) else fail Malformed {}
    label = Label { last: bytes.load_le32(at), ceiling, gap_width }
    if not (previous < label.last <= formula_count) { fail Malformed {} }

    count = min(block_size, posting_count - number * block_size)
    found.push(Block { label, count, offset })
    offset += label.packed_size(count)
    previous = label.last
    highest = max(highest, ceiling)
  }

  if offset + padding != bytes.size { fail Malformed {} }
  PostingList { blocks: found, ceiling: highest, bytes }
}

// Room for one block. Its first `count` postings are those that were unpacked into it.
pub type Buffer = [Posting; block_size]

pub fn new_buffer() -> Buffer { [Posting { formula: 0, strength: 1 }; block_size] }

pub fn PostingList.unpack(self, number: Size, edit buffer: Buffer) fails Malformed {
  require number < @blocks.size
  claim never panics
  claim if succeeds {
    every posting in buffer[..@blocks[number].count] {
      posting.strength <= @blocks[number].label.ceiling
    }
  }

  block = @blocks[number]
  previous = if number == 0 { 0 } else { @blocks[number - 1].label.last }
  blocks.unpack(previous, block.label, @bytes[block.offset..], edit buffer[..block.count]) catch _ {
    fail Malformed {}
  }
}

// Returns 0 if the formula doesn't have the ingredient.
pub fn PostingList.strength_in(self, formula: Formula) -> u8 fails Malformed {
  claim never panics

  number = @blocks.partition_point(block => block.label.last < formula)
  if number == @blocks.size { return 0 }

  var buffer = new_buffer()
  @unpack(number, edit buffer)
  buffer[..@blocks[number].count].first_where(posting => posting.formula == formula)?.strength
    else 0
}
