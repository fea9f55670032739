// Saves and reads index files. layout.stet says what's in them.

import io
import ./formula { Formula }
import ./layout { Refusal }
import ./v1/directory
import ./v1/posting_list { Encoded }

// Replaces the file in one step, and returns its size.
pub fn save(path: Path, formula_count: Formula, names: [Text], lists: [Encoded]) -> Size {
  front = directory.encode_front(formula_count, names, lists)
  io.save_with(path, add => {
    add(front)
    for list in lists { add(list.bytes) }
  })

  front.size + lists.sum(list => list.bytes.size)
}

pub type IndexFile { file: io.File, pub readonly size: Size }

pub fn open(path: Path) -> IndexFile {
  file = io.open(path)
  IndexFile { size: file.size(), file }
}

pub fn IndexFile.read_into(self, offset: Size, edit bytes: [u8]) {
  if @file.read_at(offset, edit bytes) != bytes.size { fail Refusal.truncated }
}

pub fn IndexFile.read(self, offset: Size, size: Size) -> List<u8> {
  var bytes = List.filled(size, u8(0))
  @read_into(offset, edit bytes)
  bytes
}
