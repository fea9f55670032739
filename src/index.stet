// An open index of any version, whose size, header and directory have been checked.

import ./directory { Directory, Segment }
import ./reader { Reader }
import ./formula { Formula }
import ./disk/index_file
import ./layout { Contents, Refusal, header_size }
import ./ranking { Match, Places }
import ./search { Request }
import ./term { Term, plan_for }
import ./v1/directory as v1_directory
import ./v1/reader as v1_reader

type Format = v1(v1_directory.Directory) | v2(List<Segment>)

pub type Index { file: index_file.IndexFile, pub readonly contents: Contents, format: Format }

pub fn open(path: Path) -> Index {
  file = index_file.open(path)
  header = layout.decode_header(file.read(0, min(header_size, file.size)), file.size)
  bytes = file.read(header_size, header.directory_size)
  if header.version == 1 {
    lists = v1_directory.decode_directory(header, bytes, file.size)
    return Index { file, contents: v1_reader.contents_of(lists), format: :v1(lists) }
  }

  Directory { contents, segments } = directory.decode(header, bytes, file.size)
  Index { file, contents, format: :v2(segments) }
}

pub fn Index.ingredient_names(self) -> List<Text> {
  @contents.ingredients.map(ingredient => ingredient.name)
}

// `blocks` and `unpacked` have a count for each term.
pub data Found { matches: List<Match>, blocks: List<Size>, unpacked: List<Size> }

// The terms have to be among `ingredient_names`.
pub fn Index.find(self, terms: [Term], places: Places) -> Found {
  // Whatever the index holds, the number of blocks that were never unpacked isn't negative.
  claim if succeeds {
    every term, count in result.unpacked { count <= result.blocks[term] }
  }

  ingredients: List<Size> = terms.map(term => {
    @contents.ingredients.find_where(ingredient => ingredient.name == term.ingredient)
      else panic("a term names an ingredient that the index lacks")
  })

  plan = plan_for(terms)
  request = Request { plan, formula_count: @contents.formula_count, places }
  outcome = match @format {
    :v1(lists) => v1_reader.Reader { file: @file, directory: lists }.find(ingredients, request)
    :v2(segments) =>
      Reader { file: @file, contents: @contents, segments }.find(ingredients, request)
  }

  blocks: List<Size> = ingredients.map(ingredient => @contents.ingredients[ingredient].block_count)
  for term, count in outcome.unpacked {
    if count > blocks[term] { fail Refusal.damaged_directory }
  }

  Found { matches: outcome.matches, blocks, unpacked: outcome.unpacked }
}

// Returns the formula's strength for each ingredient, which is 0 for most.
pub fn Index.strengths_in(self, formula: Formula) -> List<u8> {
  match @format {
    :v1(lists) => v1_reader.Reader { file: @file, directory: lists }.strengths_in(formula)
    :v2(segments) => Reader { file: @file, contents: @contents, segments }.strengths_in(formula)
  }
}

// Reads the whole index, and unpacks every block.
pub fn Index.check(self) {
  match @format {
    :v1(lists) => v1_reader.Reader { file: @file, directory: lists }.check()
    :v2(segments) => Reader { file: @file, contents: @contents, segments }.check()
  }
}
