// Saves and reads index files. layout.stet says what's in them.

import cores
import io
import ./formula { Formula }
import ./layout { Directory, Entry, Refusal, header_size }
import ./v1/posting_list { Encoded, PostingList }
import ./plan { Plan }
import ./ranking { Match, Places }
import ./search { Request }
import ./v1/convert
import ./wishes { Wish }

// Replaces the file in one step, and returns its size.
pub fn save(path: Path, formula_count: Formula, names: [Text], lists: [Encoded]) -> Size {
  front = layout.encode_front(formula_count, names, lists)
  io.save_with(path, add => {
    add(front)
    for list in lists { add(list.bytes) }
  })

  front.size + lists.sum(list => list.bytes.size)
}

// An open index, whose size, header and directory have been checked.
pub type Index { file: io.File, pub readonly directory: Directory }

pub fn open(path: Path) -> Index {
  file = io.open(path)
  size = file.size()
  header = layout.decode_header(read_part(file, 0, min(header_size, size)), size)
  bytes = read_part(file, header_size, header.directory_size)
  Index { directory: layout.decode_directory(header, bytes, size), file }
}

fn read_part(file: io.File, offset: Size, size: Size) -> List<u8> {
  file.read_exact(offset, size) else fail Refusal.truncated
}

fn Index.read_list(self, entry: Entry) -> PostingList {
  @directory.decode_list(entry, read_part(@file, entry.offset, entry.size))
}

pub fn Index.ingredient_names(self) -> List<Text> { @directory.entries.map(entry => entry.name) }

// `blocks` and `unpacked` have a count for each wish.
pub data Found { matches: List<Match>, blocks: List<Size>, unpacked: List<Size> }

// Reads just the lists that the wishes name, which have to be among `ingredient_names`.
pub fn Index.find(self, wish_list: [Wish], places: Places) -> Found {
  lists = cores.map(wish_list, wish => {
    entry = @directory.entries.first_where(entry => entry.name == wish.ingredient)
      else panic("a wish names an ingredient that the index lacks")
    @read_list(entry)
  })

  plan = Plan.new(wish_list.map(wish => wish.weight))
  request = Request { plan, formula_count: @directory.formula_count, places }
  outcome = convert.search_lists(request, lists) catch _ { fail Refusal.mislabeled_block }
  Found {
    matches: outcome.matches,
    blocks: lists.map(list => list.blocks.size),
    unpacked: outcome.unpacked,
  }
}

// Returns what `use` makes of each ingredient's list. Only one list for each core is held at a
// time.
fn Index.map_lists<R: Copy + Owned>(
  self,
  use: concurrent fn(PostingList) -> R fails posting_list.Malformed,
) -> List<R> {
  cores.map(@directory.entries, entry => {
    list = @read_list(entry)
    use(list) catch _ { fail Refusal.damaged_list(entry.name) }
  })
}

// Returns the formula's strength for each ingredient in the directory, which is 0 for most.
pub fn Index.strengths_in(self, formula: Formula) -> List<u8> {
  @map_lists(list => list.strength_in(formula))
}

// Unpacks every block of every list, and returns how many there are.
pub fn Index.check(self) -> Size {
  @map_lists(list => {
    var buffer = posting_list.new_buffer()
    for number in 0..list.blocks.size { list.unpack(number, edit buffer) }
    list.blocks.size
  }).sum()
}
