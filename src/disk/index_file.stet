// Reads the bytes of an index file. layout.stet says what's in them.

import io
import ../layout { Refusal }

pub type IndexFile { file: io.File, pub readonly size: Size }

pub fn open(path: Path) -> IndexFile {
  file = io.open(path)
  IndexFile { size: file.size(), file }
}

// Whether every read so far has agreed with `contents`, as it does if nothing changes the file.
pub spec fn IndexFile.holds(self, contents: [u8]) -> Bool { io.holds(@file.name, contents) }

pub fn IndexFile.read_into(self, offset: Size, edit bytes: [u8]) {
  claim every contents: List<u8> {
    if succeeds and @holds(contents) {
      every i, byte in bytes { offset + i < contents.size and byte == contents[offset + i] }
    }
  }

  if @file.read_at(offset, edit bytes) != bytes.size { fail Refusal.truncated }
}

pub fn IndexFile.read(self, offset: Size, size: Size) -> List<u8> {
  claim if succeeds { result.size == size }
  claim every contents: List<u8> {
    if succeeds and @holds(contents) {
      every i, byte in result { offset + i < contents.size and byte == contents[offset + i] }
    }
  }

  var bytes = List.filled(size, u8(0))
  @read_into(offset, edit bytes)
  bytes
}
