// Helpers that make the same 300 formulas in each form that an index has been saved in.

import server/scenarios { write_file }
import ../catalog
import ../generator
import ../main { build_index }
import ../v1/blocks
import ../v1/directory as v1_directory
import ../v1/posting_list

// Makes the file "index", which has 300 formulas.
pub fn add_index(format: Int = 2) {
  if format == 1 {
    write_file("index", index_of_format_1())
  } else {
    build_index("index --formulas 300")
  }
}

// The same formulas, as the program saved them before it had format 2.
pub fn index_of_format_1() -> List<u8> {
  var writers = List.filled(catalog.ingredient_count, posting_list.Writer.new())
  for formula in 1..=u32(300) {
    generator.each_ingredient(1, formula, (ingredient, strength) => {
      writers[ingredient].add([blocks.Posting { formula, strength }])
    })
  }

  lists = writers.map(writer => writer.finish())
  v1_directory.encode_front(300, catalog.names, lists) + lists.flat_map(list => list.bytes)
}

// The header's checksum, which covers the whole file, is the one that that program wrote.
expect index_of_format_1().load_le32(20) == 0x6fcc_c77f

// An earlier version saved this with `build --formulas 300`. Never make it again: the other tests
// would all pass if the writer and the reader changed together.
pub const saved_earlier: [u8] = embed "../golden/format-2.index"
