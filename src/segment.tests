import ./batch { Batch }
import ./generator

// Every other formula of `count` batches, in a group for each.
fn sample(count: Size) -> List<Group> {
  var made = Batch.new()
  List.filled_by(count, number => {
    first = 1 + number * batch.size
    made.generate(1, u32(first))
    Group {
      formulas: List.filled_by(100, i => u32(first + 2 * i)),
      recipes: List.filled_by(100, i => made.recipe(2 * i)),
    }
  })
}

test "a segment has its formulas' numbers and strengths, even from an encoder that's been used" {
  var encoder = Encoder.new()
  _ = encoder.encode(0, sample(1))
  groups = sample(3)
  Encoded { summary, bytes, .. } = encoder.encode(7, groups)
  expect (summary.tier, summary.formula_count, summary.first, summary.last) == (7, 300, 1, 711)

  parts =
    decode_table(summary, bytes[..summary.table_size(ingredient_count)]) else panic("no table")
  expect parts.all(part => part.matches(bytes[part.start..part.end()]))

  var formulas = List<Formula>()
  for cell, part in parts[ingredient_count..] {
    roster.open(bytes[part.start..part.end()], summary.formulas_in(cell)).decode(edit formulas)
  }

  expect formulas == groups.flat_map(group => group.formulas)

  var columns = List.filled(ingredient_count, List.filled(300, u8(0)))
  for position, formula in formulas {
    generator.each_ingredient(1, formula, (ingredient, strength) => {
      columns[ingredient][position] = strength
    })
  }

  padded = concat([bytes, [u8(0); blocks.room]])
  for ingredient, part in parts[..ingredient_count] {
    list = posting_list.open(padded[part.start..part.end() + blocks.room], 300)
    expect concat([list.unpack(0), list.unpack(1)])[..300] == columns[ingredient]
  }
}

test "a table whose parts overlap or don't fill the segment is refused, though its checksum is right" {
  var encoder = Encoder.new()
  Encoded { summary, bytes, .. } = encoder.encode(0, sample(1))
  var table = copy bytes[..summary.table_size(ingredient_count)]
  (at, end) = each((0, u32(0)), (8, summary.size), (table.size - 8, summary.size + 1))
  table.store_le32(at, end)
  expect decode_table(Summary { ..summary, table_checksum: crc.crc32c(0, table) }, table) is none
}
