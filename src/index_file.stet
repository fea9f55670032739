// Saves and reads index files. layout.stet says what's in them.

import file_changes { PendingFile, SaveOptions }
import file_details
import io
import system { OpenFile, Setting }
import ./indexer { Order, Progress }
import ./layout { Refusal }

pub data Saved { progress: Progress, has_kept_previous: Bool = false }

// The only failures after which the index may not be the one that the user had.
pub type LateFailure = replaced(io.Error) | perhaps_replaced(io.Error)

LateFailure is Shown {
  fn text(self) -> Text {
    match self {
      :replaced(cause) => "the index was replaced, but may not survive a power cut: {cause}"
      :perhaps_replaced(cause) =>
        "assume that the index was replaced, since the disk failed at that step: {cause}"
    }
  }
}

// A name in a folder that's held open, so it's the same place even if its path comes to lead
// elsewhere.
type Place { folder: io.Folder, name: Text }

// `file_details.with_parent` would refuse a folder that can be written but not listed.
fn Place.of(path: Path) -> Place {
  name = path.name() else fail io.error(path, :invalid)
  if path.display().ends_with("/") { fail io.error(path, :invalid) }
  folder = io.Folder.open_to_edit(path.parent() else ".") catch e { fail io.error(path, e.reason) }
  Place { folder, name: system.decode_file_name(name.bytes) }
}

fn Place.stat(self) -> io.Stat? { @folder.stat(@name) }

// Builds an index, writing it as it goes, and then replaces the file in one step.
pub fn save(index: Setting, order: Order, wants_backup: Bool) -> Saved {
  // Nothing is kept unless that was asked for, or before the new index is on the disk.
  claim before keep(_) { wants_backup and indexer.run returned _ }
  claim before keep(_) { OpenFile.sync returned _ }
  claim never uses files except [
    files.read,
    io.lock,
    keep,
    io.Folder.open_to_edit,
    file_changes.with_uncommitted_file_in,
    OpenFile.write_at,
    OpenFile.sync,
    put_in_place,
  ]

  path: Path = "{index}"

  // A save refuses anything that isn't a file, but /dev/null is a way to time a build.
  if is_dev_null(path) {
    return Saved { progress: indexer.run(order, _ => {}) }
  }

  place = Place.of(file_details.resolve_link(path))
  options = SaveOptions { mode: 0o666 }
  file_changes.with_uncommitted_file_in(place.folder, place.name, options, draft => {
    // Refuse a backup that can't be made before any formula is.
    if wants_backup and has_file_to_keep(index) { check_backup_name(index) }

    progress = write(order, draft) catch reason { fail io.error(path, reason) }

    // This is held until the new index is in place, so that the next build keeps that one.
    _turn: io.Lock? = if wants_backup { io.lock("{index.parent_folder()}/") } else { none }
    has_kept_previous = wants_backup and has_file_to_keep(index)
    if has_kept_previous { keep(index) }
    put_in_place(draft, place)
    Saved { progress, has_kept_previous }
  })
}

fn write(order: Order, draft: PendingFile) -> Progress {
  var end = order.encode_front(Progress.new()).size
  progress = indexer.run(order, bytes => {
    draft.file.write_at(end, bytes)
    end += bytes.size
  })

  draft.file.write_at(0, order.encode_front(progress))

  // A full disk may only show here, and mustn't cost the earlier backup.
  draft.file.sync()
  progress
}

// Renames and then syncs, as two steps, so that a failure can say which index the user has.
fn put_in_place(draft: PendingFile, place: Place) {
  previous = place.stat()
  draft.commit_unsynced() catch cause {
    if cause.reason != :other { fail cause }

    // A failing disk may have made the rename all the same.
    found = place.stat() catch _ { fail LateFailure.perhaps_replaced(cause) }
    if found != previous { fail LateFailure.replaced(cause) }
    fail cause
  }

  sync_name(draft, place) catch cause { fail LateFailure.replaced(cause) }
}

fn sync_name(draft: PendingFile, place: Place) {
  // A commit syncs even in a folder that can't be listed, but fails if another build has replaced
  // the file since.
  place.folder.sync() catch io.Error { reason: :unsupported, .. } { draft.commit() }
}

pub fn backup_name(index: Setting) -> Setting { "{index}.old" }

fn has_file_to_keep(index: Setting) -> Bool { io.stat("{index}")?.kind == :file }

fn is_link(path: Path) -> Bool { io.stat_no_follow(path)?.kind == :link }

// Fails if the backup's name is taken by something that mustn't be replaced.
fn check_backup_name(index: Setting) {
  path: Path = "{index}"
  backup: Path = "{backup_name(index)}"
  earlier = io.stat_no_follow(backup) else return
  if earlier.kind == :folder { fail io.error(backup, :is_folder) }
  if earlier.kind is not :file | :link { fail io.error(backup, :not_file) }

  // The new index goes where the link leads, which would be over the file that was just kept.
  if is_link(path)
      and io.is_same_file(path, backup)
      and io.real_path(path) == io.real_path(backup) {
    fail io.error(path, :link)
  }
}

// Gives the file a second name, in place of any earlier backup. Moving it would leave no index if
// the build then failed.
fn keep(index: Setting) {
  partial = partial_backup(index)
  io.remove(partial, durable: false)
  link_or_copy("{index}", partial)
  io.rename(partial, "{backup_name(index)}")

  // A rename does nothing if both names are already the same file.
  io.remove(partial)
}

fn link_or_copy(from: Path, to: Path) {
  // A hard link to a symbolic one would lead to the new index.
  if is_link(from) { return file_details.copy_new(from, to) }

  // Some disks, such as FAT, have no hard links.
  file_details.make_hard_link(from, to) catch io.Error { reason: :unsupported | :denied, .. } {
    file_details.copy_new(from, to)
  }
}

// A hidden name beside the index. It's the same for every build of that index, so that one can
// clear away what another left, and it fits however long the index's own name is.
fn partial_backup(index: Setting) -> Path {
  path: Path = "{index}"
  name = path.name() else panic("a file has a name")
  "{index.parent_folder()}/.partial-backup-{layout.checksum_of(name.bytes)}"
}

fn is_dev_null(path: Path) -> Bool {
  io.stat(path)?.kind == :char_device and io.real_path(path) == "/dev/null"
}

pub type IndexFile { file: io.File, pub readonly size: Size }

pub fn open(path: Path) -> IndexFile {
  file = io.open(path)
  IndexFile { size: file.size(), file }
}

// Whether every read so far has agreed with `contents`, as it does if nothing changes the file.
pub spec fn IndexFile.holds(self, contents: [u8]) -> Bool { io.holds(@file.name, contents) }

pub fn IndexFile.read_into(self, offset: Size, edit bytes: [u8]) {
  claim every contents: List<u8> {
    if succeeds and @holds(contents) {
      every i, byte in bytes { offset + i < contents.size and byte == contents[offset + i] }
    }
  }

  if @file.read_at(offset, edit bytes) != bytes.size { fail Refusal.truncated }
}

pub fn IndexFile.read(self, offset: Size, size: Size) -> List<u8> {
  claim if succeeds { result.size == size }
  claim every contents: List<u8> {
    if succeeds and @holds(contents) {
      every i, byte in result { offset + i < contents.size and byte == contents[offset + i] }
    }
  }

  var bytes = List.filled(size, u8(0))
  @read_into(offset, edit bytes)
  bytes
}
