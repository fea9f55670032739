// An open index of any version, whose size, header and directory have been checked.

import ./directory { Directory, Segment }
import ./reader { Reader }
import ./formula { Formula }
import ./disk/index_file
import ./layout { Contents, Refusal, header_size }
import ./ranking { Match, Places }
import ./search { Request }
import ./v1/directory as v1_directory
import ./v1/reader as v1_reader
import ./wishes { Wish }

type Format = v1(v1_directory.Directory) | v2(List<Segment>)

pub type Index { file: index_file.IndexFile, pub readonly contents: Contents, format: Format }

pub fn open(path: Path) -> Index {
  file = index_file.open(path)
  header = layout.decode_header(file.read(0, min(header_size, file.size)), file.size)
  bytes = file.read(header_size, header.directory_size)
  if header.version == 1 {
    lists = v1_directory.decode_directory(header, bytes, file.size)
    return Index { file, contents: v1_reader.contents_of(lists), format: :v1(lists) }
  }

  Directory { contents, segments } = directory.decode(header, bytes, file.size)
  Index { file, contents, format: :v2(segments) }
}

pub fn Index.ingredient_names(self) -> List<Text> {
  @contents.ingredients.map(ingredient => ingredient.name)
}

// `blocks` and `unpacked` have a count for each wish.
pub data Found { matches: List<Match>, blocks: List<Size>, unpacked: List<Size> }

// The wishes have to be among `ingredient_names`.
pub fn Index.find(self, wish_list: [Wish], places: Places) -> Found {
  // Whatever the index holds, the number of blocks that were never unpacked isn't negative.
  claim if succeeds {
    every wish, count in result.unpacked { count <= result.blocks[wish] }
  }

  wished: List<Size> = wish_list.map(wish => {
    @contents.ingredients.find_where(ingredient => ingredient.name == wish.ingredient)
      else panic("a wish names an ingredient that the index lacks")
  })

  plan = wishes.plan_for(wish_list)
  request = Request { plan, formula_count: @contents.formula_count, places }
  outcome = match @format {
    :v1(lists) => v1_reader.Reader { file: @file, directory: lists }.find(wished, request)
    :v2(segments) => Reader { file: @file, contents: @contents, segments }.find(wished, request)
  }

  blocks: List<Size> = wished.map(ingredient => @contents.ingredients[ingredient].block_count)
  for wish, count in outcome.unpacked {
    if count > blocks[wish] { fail Refusal.damaged_directory }
  }

  Found { matches: outcome.matches, blocks, unpacked: outcome.unpacked }
}

// Returns the formula's strength for each ingredient, which is 0 for most.
pub fn Index.strengths_in(self, formula: Formula) -> List<u8> {
  match @format {
    :v1(lists) => v1_reader.Reader { file: @file, directory: lists }.strengths_in(formula)
    :v2(segments) => Reader { file: @file, contents: @contents, segments }.strengths_in(formula)
  }
}

// Reads the whole index, and unpacks every block.
pub fn Index.check(self) {
  match @format {
    :v1(lists) => v1_reader.Reader { file: @file, directory: lists }.check()
    :v2(segments) => Reader { file: @file, contents: @contents, segments }.check()
  }
}
