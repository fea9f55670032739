// Why a block survives being written into a list and read from it.

part of posting_list

proof fn cut_to_size(packed: [u8], label: Label, cell: [u8]) {
  require blocks.holds(label, packed, cell)
  require (label.count == 0) == (label.ceiling == 0), label.count > 0 or label.last == 0
  claim is_block(packed[..label.packed_size()], label, cell)

  spec size = label.packed_size()
  blocks.only_its_own_bytes(label, packed, packed[..size] + repeated_byte(0, room - size), cell)
}

proof fn with_any_room(packed: [u8], label: Label, cell: [u8]) {
  require packed.size == room, is_block(packed[..label.packed_size()], label, cell)
  claim blocks.holds(label, packed, cell)
}

// Whether the list passes each of `open`'s tests, and has these cells where it will look for them.
spec fn opens_as(padded: [u8], labels: [Label], cells: [List<u8>], formula_count: Int) -> Bool {
  count = labels.size
  count == cells.size
    and count >= 1
    and padded.size == count * label_size + start_of(labels, count) + room
    and (count - 1) * cell_size + labels[count - 1].last < formula_count
    and (every label in labels { label.ceiling > 0 or (label.last == 0 and label.count == 0) })
    and every cell, label in labels {
      start = start_of(labels, cell)
      start <= start_of(labels, count)
        and blocks.holds(label, padded[count * label_size..][start..start + room], cells[cell])
    }
}

proof fn written_list_opens(
  padded: [u8],
  labels: [Label],
  cells: [List<u8>],
  formula_count: SegmentSize,
) {
  require padded.size >= cells.size * label_size + room, are_cells(cells, formula_count)
  require is_list_of(padded[..padded.size - room], cells)
  require labels == range_list(0, cells.size).map(cell => label_in(padded, cells.size, cell))
  claim opens_as(padded, labels, cells, formula_count)

  spec count = cells.size
  spec bytes = padded[..padded.size - room]
  prove range_list(0, count).map(cell => label_in(bytes, count, cell)) == labels

  prove every cell, label in labels {
    blocks.holds(
      label,
      padded[count * label_size..][start_of(labels, cell)..start_of(labels, cell) + room],
      cells[cell],
    )
  } by {
    spec start = start_of(labels, cell)
    spec block = padded[count * label_size..][start..start + room]
    with_any_room(block, label, cells[cell])
  }

  spec last_start = start_of(labels, count - 1)
  blocks.label_is_true(
    labels[count - 1],
    padded[count * label_size..][last_start..last_start + room],
  )
}
