// Saves and reads index files. layout.stet says what's in them.

import file_changes
import io
import ./indexer { Order, Progress }
import ./layout { Refusal }

// Builds an index, writing it as it goes, and then replaces the file in one step.
pub fn save(path: Path, order: Order) -> Progress {
  // A writer refuses anything that isn't a file, but /dev/null is a way to time a build.
  if is_dev_null(path) {
    return indexer.run(order, _ => {})
  }

  var progress = Progress.new()
  file_changes.save_by_writer(path, (edit output) => {
    output.add(order.encode_front(progress))
    progress = indexer.run(order, bytes => output.add(bytes))
    output.rewrite(0, order.encode_front(progress))
  })

  progress
}

fn is_dev_null(path: Path) -> Bool {
  io.stat(path)?.kind == :char_device and io.real_path(path) == "/dev/null"
}

pub type IndexFile { file: io.File, pub readonly size: Size }

pub fn open(path: Path) -> IndexFile {
  file = io.open(path)
  IndexFile { size: file.size(), file }
}

// Whether every read so far has agreed with `contents`, as it does if nothing changes the file.
pub spec fn IndexFile.holds(self, contents: [u8]) -> Bool { io.holds(@file.name, contents) }

pub fn IndexFile.read_into(self, offset: Size, edit bytes: [u8]) {
  claim every contents: List<u8> {
    if succeeds and @holds(contents) {
      every i, byte in bytes { offset + i < contents.size and byte == contents[offset + i] }
    }
  }

  if @file.read_at(offset, edit bytes) != bytes.size { fail Refusal.truncated }
}

pub fn IndexFile.read(self, offset: Size, size: Size) -> List<u8> {
  claim if succeeds { result.size == size }
  claim every contents: List<u8> {
    if succeeds and @holds(contents) {
      every i, byte in result { offset + i < contents.size and byte == contents[offset + i] }
    }
  }

  var bytes = List.filled(size, u8(0))
  @read_into(offset, edit bytes)
  bytes
}
