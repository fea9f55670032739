import ./batch { Batch }
import ./generator

// Encodes every other formula of the first 200 in each of `count` batches.
fn encode_sample(edit encoder: Encoder, count: Size) -> Encoded {
  var made = Batch.new()
  for first in 1..count * batch.size by batch.size {
    made.generate(1, u32(first))
    encoder.add(List.filled_by(100, i => made.recipe(u8(2 * i))))
  }

  encoder.finish()
}

test "a segment has its formulas' numbers and strengths, even from an encoder that's been used" {
  var encoder = Encoder.new(7)
  _ = encode_sample(edit encoder, 1)
  Encoded { summary, bytes, .. } = encode_sample(edit encoder, 3)
  expect (summary.tier, summary.formula_count, summary.first, summary.last) == (7, 300, 1, 711)

  parts =
    decode_table(summary, bytes[..summary.table_size(ingredient_count)]) else panic("no table")
  expect parts.all(part => part.matches(bytes[part.start..part.end()]))

  var formulas = List<Formula>()
  for cell, part in parts[ingredient_count..] {
    roster.open(bytes[part.start..part.end()], summary.formulas_in(cell)).decode(edit formulas)
  }

  expect formulas == List.filled_by(300, i => u32(1 + i / 100 * batch.size + i % 100 * 2))

  var columns = List.filled(ingredient_count, List.filled(300, u8(0)))
  for position, formula in formulas {
    generator.each_ingredient(1, formula, (ingredient, strength) => {
      columns[ingredient][position] = strength
    })
  }

  padded = concat([bytes, [u8(0); blocks.room]])
  for ingredient, part in parts[..ingredient_count] {
    list = posting_list.open(padded[part.start..part.end() + blocks.room], 300)
    expect concat([list.unpack(0), list.unpack(1)])[..300] == columns[ingredient]
  }
}

test "a table whose parts overlap or don't fill the segment is refused, though its checksum is right" {
  var encoder = Encoder.new(7)
  Encoded { summary, bytes, .. } = encode_sample(edit encoder, 1)
  var table = copy bytes[..summary.table_size(ingredient_count)]
  (at, end) = each((0, u32(0)), (8, summary.size), (table.size - 8, summary.size + 1))
  table.store_le32(at, end)
  expect decode_table(Summary { ..summary, table_checksum: checksum_of(table) }, table) is none
}
