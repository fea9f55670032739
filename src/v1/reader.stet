// Answers commands from an index of format 1. Each list that's needed is read and checked whole.

import cores
import ../formula { Formula }
import ../disk/index_file { IndexFile }
import ../layout { Contents, Ingredient, Refusal }
import ../search { Request }
import ../wand { Outcome }
import ./blocks { block_size }
import ./convert
import ./directory { Directory, Entry }
import ./posting_list { PostingList }

pub data Reader { file: IndexFile, directory: Directory, contents: Contents }

pub fn Reader.new(take file: IndexFile, take directory: Directory) -> Reader {
  Reader { file, contents: contents_of(directory), directory }
}

fn contents_of(directory: Directory) -> Contents {
  ingredients = directory.entries.map(entry => Ingredient {
    name: entry.name,
    posting_count: entry.posting_count,
    block_count: entry.posting_count.ceil_div(block_size),
  })

  Contents { formula_count: directory.formula_count, ingredients }
}

fn Reader.read_list(self, entry: Entry) -> PostingList {
  @directory.decode_list(entry, @file.read(entry.offset, entry.size))
}

// `ingredients` has each term's ingredient, by its place in the directory.
pub fn Reader.find(self, ingredients: [Size], request: Request) -> Outcome {
  lists = cores.map(ingredients, ingredient => @read_list(@directory.entries[ingredient]))
  convert.search_lists(request, lists) catch _ { fail Refusal.mislabeled_block }
}

// Returns what `use` makes of each ingredient's list. Only one list for each core is held at a
// time.
fn Reader.map_lists<R: Copy + Owned>(
  self,
  use: concurrent fn(PostingList) -> R fails posting_list.Malformed,
) -> List<R> {
  cores.map(@directory.entries, entry => {
    list = @read_list(entry)
    use(list) catch _ { fail Refusal.damaged_list(entry.name) }
  })
}

// Returns the formula's strength for each ingredient in the directory, which is 0 for most.
pub fn Reader.strengths_in(self, formula: Formula) -> List<u8> {
  @map_lists(list => list.strength_in(formula))
}

// Unpacks every block of every list.
pub fn Reader.check(self) {
  _ = @map_lists(list => {
    var buffer = posting_list.new_buffer()
    for number in 0..list.blocks.size { list.unpack(number, edit buffer) }
  })
}
