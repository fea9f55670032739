// Saves and reads index files. layout.stet says what's in them.

import file_changes
import file_details
import io
import system { Setting }
import ./indexer { Order, Progress }
import ./layout { Refusal }

pub data Saved { progress: Progress, has_kept_previous: Bool = false }

// Builds an index, writing it as it goes, and then replaces the file in one step.
pub fn save(index: Setting, order: Order, wants_backup: Bool) -> Saved {
  // Nothing is kept unless that was asked for, or before the new index is on the disk.
  claim before keep(_) { wants_backup and indexer.run returned _ }
  claim before keep(_) { file_changes.Writer.sync returned _ }
  claim never uses files except [
    files.read,
    io.lock,
    keep,
    file_changes.save_by_writer,
    file_changes.Writer.add,
    file_changes.Writer.rewrite,
    file_changes.Writer.sync,
  ]

  path: Path = "{index}"

  // A writer refuses anything that isn't a file, but /dev/null is a way to time a build.
  if is_dev_null(path) {
    return Saved { progress: indexer.run(order, _ => {}) }
  }

  // This is held until the new index is in place, so that the next build keeps that one.
  var turn: io.Lock? = none
  var progress = Progress.new(), has_kept_previous = false
  file_changes.save_by_writer(path, (edit output) => {
    // Refuse a backup that can't be made before any formula is.
    if wants_backup and has_file_to_keep(index) { check_backup_name(index) }

    output.add(order.encode_front(progress))
    progress = indexer.run(order, bytes => output.add(bytes))
    output.rewrite(0, order.encode_front(progress))

    if wants_backup {
      // A full disk may only show here, and mustn't cost the earlier backup.
      output.sync()
      turn = io.lock("{index.parent_folder()}/")
      has_kept_previous = has_file_to_keep(index)
      if has_kept_previous { keep(index) }
    }
  })

  _ = take turn
  Saved { progress, has_kept_previous }
}

pub fn backup_name(index: Setting) -> Setting { "{index}.old" }

fn has_file_to_keep(index: Setting) -> Bool { io.stat("{index}")?.kind == :file }

fn is_link(path: Path) -> Bool { io.stat_no_follow(path)?.kind == :link }

// Fails if the backup's name is taken by something that mustn't be replaced.
fn check_backup_name(index: Setting) {
  path: Path = "{index}"
  backup: Path = "{backup_name(index)}"
  earlier = io.stat_no_follow(backup) else return
  if earlier.kind == :folder { fail io.error(backup, :is_folder) }
  if earlier.kind is not :file | :link { fail io.error(backup, :not_file) }

  // The new index goes where the link leads, which would be over the file that was just kept.
  if is_link(path)
      and io.is_same_file(path, backup)
      and io.real_path(path) == io.real_path(backup) {
    fail io.error(path, :link)
  }
}

// Gives the file a second name, in place of any earlier backup. Moving it would leave no index if
// the build then failed.
fn keep(index: Setting) {
  partial = partial_backup(index)
  io.remove(partial, durable: false)
  link_or_copy("{index}", partial)
  io.rename(partial, "{backup_name(index)}")

  // A rename does nothing if both names are already the same file.
  io.remove(partial)
}

fn link_or_copy(from: Path, to: Path) {
  // A hard link to a symbolic one would lead to the new index.
  if is_link(from) { return file_details.copy_new(from, to) }

  // Some disks, such as FAT, have no hard links.
  file_details.make_hard_link(from, to) catch io.Error { reason: :unsupported | :denied, .. } {
    file_details.copy_new(from, to)
  }
}

// A hidden name beside the index. It's the same for every build of that index, so that one can
// clear away what another left, and it fits however long the index's own name is.
fn partial_backup(index: Setting) -> Path {
  path: Path = "{index}"
  name = path.name() else panic("a file has a name")
  "{index.parent_folder()}/.partial-backup-{layout.checksum_of(name.bytes)}"
}

fn is_dev_null(path: Path) -> Bool {
  io.stat(path)?.kind == :char_device and io.real_path(path) == "/dev/null"
}

pub type IndexFile { file: io.File, pub readonly size: Size }

pub fn open(path: Path) -> IndexFile {
  file = io.open(path)
  IndexFile { size: file.size(), file }
}

// Whether every read so far has agreed with `contents`, as it does if nothing changes the file.
pub spec fn IndexFile.holds(self, contents: [u8]) -> Bool { io.holds(@file.name, contents) }

pub fn IndexFile.read_into(self, offset: Size, edit bytes: [u8]) {
  claim every contents: List<u8> {
    if succeeds and @holds(contents) {
      every i, byte in bytes { offset + i < contents.size and byte == contents[offset + i] }
    }
  }

  if @file.read_at(offset, edit bytes) != bytes.size { fail Refusal.truncated }
}

pub fn IndexFile.read(self, offset: Size, size: Size) -> List<u8> {
  claim if succeeds { result.size == size }
  claim every contents: List<u8> {
    if succeeds and @holds(contents) {
      every i, byte in result { offset + i < contents.size and byte == contents[offset + i] }
    }
  }

  var bytes = List.filled(size, u8(0))
  @read_into(offset, edit bytes)
  bytes
}
