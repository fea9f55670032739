// An open index of any version, whose size, header and directory have been checked.

import ./directory { Directory }
import ./disk/index_file
import ./formula { Formula }
import ./layout { Contents, Refusal, header_size }
import ./ranking { Match, Places }
import ./reader { Reader }
import ./search { Request }
import ./term { Term, plan_for }
import ./v1/directory as v1_directory
import ./v1/reader as v1_reader

type AnyReader = v1(v1_reader.Reader) | v2(Reader)

pub type Index { reader: AnyReader }

pub fn open(path: Path) -> Index {
  file = index_file.open(path)
  header = layout.decode_header(file.read(0, min(header_size, file.size)), file.size)
  bytes = file.read(header_size, header.directory_size)
  if header.version == 1 {
    lists = v1_directory.decode_directory(header, bytes, file.size)
    return Index { reader: :v1(v1_reader.Reader.new(file, lists)) }
  }

  Directory { contents, segments } = directory.decode(header, bytes, file.size)
  Index { reader: :v2(Reader { file, contents, segments }) }
}

pub fn Index.contents(self) -> read Contents {
  match @reader {
    :v1(reader) => reader.contents
    :v2(reader) => reader.contents
  }
}

pub fn Index.ingredient_names(self) -> List<Text> {
  @contents().ingredients.map(ingredient => ingredient.name)
}

// `blocks` and `unpacked` have a count for each term.
pub data Found { matches: List<Match>, blocks: List<Size>, unpacked: List<Size> }

// The terms have to be among `ingredient_names`.
pub fn Index.find(self, terms: [Term], places: Places) -> Found {
  // Whatever the index holds, the number of blocks that were never unpacked isn't negative.
  claim if succeeds {
    every term, count in result.unpacked { count <= result.blocks[term] }
  }

  contents = @contents()
  ingredients: List<Size> = terms.map(term => {
    contents.ingredients.find_where(ingredient => ingredient.name == term.ingredient)
      else panic("a term names an ingredient that the index lacks")
  })

  plan = plan_for(terms)
  request = Request { plan, formula_count: contents.formula_count, places }
  outcome = match @reader {
    :v1(reader) => reader.find(ingredients, request)
    :v2(reader) => reader.find(ingredients, request)
  }

  blocks: List<Size> = ingredients.map(ingredient => contents.ingredients[ingredient].block_count)
  for term, count in outcome.unpacked {
    if count > blocks[term] { fail Refusal.damaged_directory }
  }

  Found { matches: outcome.matches, blocks, unpacked: outcome.unpacked }
}

// Returns the formula's strength for each ingredient, which is 0 for most.
pub fn Index.strengths_in(self, formula: Formula) -> List<u8> {
  match @reader {
    :v1(reader) => reader.strengths_in(formula)
    :v2(reader) => reader.strengths_in(formula)
  }
}

// Reads the whole index, and unpacks every block.
pub fn Index.check(self) {
  match @reader {
    :v1(reader) => reader.check()
    :v2(reader) => reader.check()
  }
}
