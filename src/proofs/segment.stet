// Why writing one part of a segment leaves the earlier ones as they were.

part of segment

spec fn is_part(bytes: [u8], part: Int, formulas: [Formula], lists: [List<List<u8>>]) -> Bool {
  if 0 <= part < lists.size { return posting_list.is_list_of(bytes, lists[part]) }

  roster.is_roster_of(bytes, formulas_of(formulas, part - lists.size))
}

// Whether the first `done` parts are written and in the table, with nothing after them.
spec fn has_parts(
  bytes: [u8],
  count: Int,
  done: Int,
  formulas: [Formula],
  lists: [List<List<u8>>],
) -> Bool {
  count * entry_size <= bytes.size
    and part_start(bytes, count, done) == bytes.size
    and every part in 0..done {
      count * entry_size
          <= part_start(bytes, count, part)
          <= part_start(bytes, count, part + 1)
          <= bytes.size
        and is_part(part_of(bytes, count, part), part, formulas, lists)
    }
}

proof fn part_is_added(
  before: [u8],
  grown: [u8],
  bytes: [u8],
  count: Int,
  done: Int,
  formulas: [Formula],
  lists: [List<List<u8>>],
) {
  require 0 <= done < count, has_parts(before, count, done, formulas, lists)
  require before.is_prefix_of(grown), is_part(grown[before.size..], done, formulas, lists)
  require bytes.size == grown.size, bytes.load_le32(done * entry_size) == bytes.size
  require every i in 0..bytes.size { i / entry_size == done or bytes[i] == grown[i] }
  claim has_parts(bytes, count, done + 1, formulas, lists)

  prove every part in 0..done + 1 {
    part_start(bytes, count, part) == part_start(before, count, part)
  }

  prove every part in 0..done { part_of(bytes, count, part) == part_of(before, count, part) }
}
