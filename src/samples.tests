// Helpers that several modules' tests share.

import ./blocks { cell_size, room }
import ./posting_list

// Returns what `posting_list.open` takes. `strengths` has one for each formula, or 0.
pub fn encode_list(strengths: [u8]) -> List<u8> {
  var writer = posting_list.Writer.new(), bytes = List<u8>()
  for run in strengths.chunks(cell_size) {
    writer.add(concat([run, List.filled(cell_size - run.size, u8(0))]))
  }

  writer.finish(edit bytes)
  bytes.grow_by(room, 0)
  bytes
}
