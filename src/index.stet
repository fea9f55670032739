// An open index of any version, whose size, header and directory have been checked.

import ./formula { Formula }
import ./index_file
import ./layout { Contents, header_size }
import ./plan { Plan }
import ./ranking { Match, Places }
import ./search { Request }
import ./v1/directory as v1_directory
import ./v1/reader as v1_reader
import ./wishes { Wish }

pub type Index { pub readonly contents: Contents, reader: v1_reader.Reader }

pub fn open(path: Path) -> Index {
  file = index_file.open(path)
  header = layout.decode_header(file.read(0, min(header_size, file.size)), file.size)
  bytes = file.read(header_size, header.directory_size)
  reader = v1_reader.Reader {
    directory: v1_directory.decode_directory(header, bytes, file.size),
    file,
  }

  Index { contents: reader.contents(), reader }
}

pub fn Index.ingredient_names(self) -> List<Text> {
  @contents.ingredients.map(ingredient => ingredient.name)
}

// `blocks` and `unpacked` have a count for each wish.
pub data Found { matches: List<Match>, blocks: List<Size>, unpacked: List<Size> }

// The wishes have to be among `ingredient_names`.
pub fn Index.find(self, wish_list: [Wish], places: Places) -> Found {
  wished: List<Size> = wish_list.map(wish => {
    @contents.ingredients.find_where(ingredient => ingredient.name == wish.ingredient)
      else panic("a wish names an ingredient that the index lacks")
  })

  plan = Plan.new(wish_list.map(wish => wish.weight))
  request = Request { plan, formula_count: @contents.formula_count, places }
  outcome = @reader.find(wished, request)
  blocks: List<Size> = wished.map(ingredient => @contents.ingredients[ingredient].block_count)
  Found { matches: outcome.matches, blocks, unpacked: outcome.unpacked }
}

// Returns the formula's strength for each ingredient, which is 0 for most.
pub fn Index.strengths_in(self, formula: Formula) -> List<u8> { @reader.strengths_in(formula) }

// Reads the whole index, and unpacks every block.
pub fn Index.check(self) { @reader.check() }
