// Saves and reads index files. layout.stet says what's in them.

import file_changes { PendingFile, SaveOptions }
import file_details
import io
import system { OpenFile, Setting }
import unix { Process }
import ./indexer { Order, Progress }
import ./layout { Refusal }

pub data Saved { progress: Progress, has_kept_previous: Bool = false }

// The only failures after which the index may not be the one that the user had.
pub type LateFailure = replaced(io.Error) | perhaps_replaced(io.Error)

LateFailure is Shown {
  fn text(self) -> Text {
    match self {
      :replaced(cause) => "the index was replaced, but may not survive a power cut: {cause}"
      :perhaps_replaced(cause) =>
        "assume that the index was replaced, since the disk failed at that step: {cause}"
    }
  }
}

// A folder was renamed or a link was changed while a build with a backup ran.
pub data Moved { path: Text }

// A name in a folder that's held open, so it's the same place even if its path comes to lead
// elsewhere.
type Place { folder: io.Folder, name: Text }

// `file_details.with_parent` would refuse a folder that can be written but not listed.
fn Place.of(path: Path) -> Place {
  name = path.name() else fail io.error(path, :invalid)
  if path.display().ends_with("/") { fail io.error(path, :invalid) }
  folder = io.Folder.open_to_edit(path.parent() else ".") catch e { fail io.error(path, e.reason) }
  Place { folder, name: system.decode_file_name(name.bytes) }
}

fn Place.stat(self) -> io.Stat? { @folder.stat(@name) }

fn Place.backup_name(self) -> Text { "{@name}.old" }

fn Place.has(self, file: OpenFile) -> Bool {
  @stat() is some(found) and (found.device, found.inode) == identity(file)
}

fn Place.is_at(self, path: Path) -> Bool {
  other = Place.of(path)
  @name == other.name and identity(@folder.handle) == identity(other.folder.handle)
}

fn identity(file: OpenFile) -> (Int, Int) {
  details = file_details.metadata_of(file)
  (details.device, details.inode)
}

// Builds an index, writing it as it goes, and then replaces the file in one step.
pub fn save(index: Setting, order: Order, wants_backup: Bool) -> Saved {
  // Nothing is kept unless that was asked for, or before the new index is on the disk.
  claim before keep(_, _, _) { wants_backup and indexer.run returned _ }
  claim before keep(_, _, _) { OpenFile.sync returned _ }

  // With --backup, nothing is replaced until the build has had its turn and kept what's there.
  claim before keep(_, _, _) { io.File.lock(shared: false) returned _ }
  claim before put_in_place(_, _) { not wants_backup or keep returned _ }

  // A plain `io.Error` would tell the user that the old index is still there.
  claim if put_in_place returned _ { succeeds or fails LateFailure }

  // Every change goes through an open folder or file, since a path may come to lead elsewhere.
  claim never uses files except [
    files.read,
    io.Folder.open_to_edit,
    io.Folder.create_new,
    io.Folder.open_to_write,
    io.Folder.remove,
    io.Folder.rename,
    io.Folder.rename_new,
    io.Folder.sync,
    io.File.lock,
    OpenFile.write_at,
    OpenFile.sync,
    file_changes.with_uncommitted_file_in,
    PendingFile.commit,
    PendingFile.commit_unsynced,
    file_details.make_hard_link_in,
    file_details.set_metadata,
    file_details.copy_permissions,
  ]

  path: Path = "{index}"

  // A save refuses anything that isn't a file, but /dev/null is a way to time a build.
  if is_dev_null(path) {
    return Saved { progress: indexer.run(order, _ => {}) }
  }

  resolved = file_details.resolve_link(path)
  place = Place.of(resolved)
  is_linked = resolved.display() != path.display()
  link: Place? = if wants_backup and is_linked { Place.of(path) } else { none }

  // In a public folder Stet won't begin to replace a file that has two names, as the index does
  // while another build is keeping it.
  var first_turn: Turn? = none
  if wants_backup and is_public(place.folder) { first_turn = take_turn(place.folder) }

  var is_in_place = false
  options = SaveOptions { mode: 0o666 }
  file_changes.with_uncommitted_file_in(place.folder, place.name, options, draft => {
    first_turn = none

    // Refuse a backup that can't be made before any formula is.
    if wants_backup and has_file_to_keep(index) { check_backup_name(index) }
    if wants_backup { _ = Turn.open(place.folder) }

    progress = write(order, draft) catch reason { fail io.error(path, reason) }

    // This is held until the new index is in place, so that the next build keeps that one.
    _turn: Turn? = if wants_backup { take_turn(place.folder) } else { none }
    has_kept_previous = wants_backup and keep(index, place, link)
    put_in_place(draft, place)
    is_in_place = true
    sync_name(draft, place)
    Saved { progress, has_kept_previous }
  }) catch io.Error(cause) {
    if is_in_place { fail LateFailure.replaced(cause) }
    fail cause
  }
}

fn write(order: Order, draft: PendingFile) -> Progress {
  var end = order.encode_front(Progress.new()).size
  progress = indexer.run(order, bytes => {
    draft.file.write_at(end, bytes)
    end += bytes.size
  })

  draft.file.write_at(0, order.encode_front(progress))

  // A full disk may only show here, and mustn't cost the earlier backup.
  draft.file.sync()
  progress
}

// Builds take turns by hidden files, since a lock on the folder itself would wait for the user's
// own, as in `flock . fragrance build`.
//
// One file won't do. Locking it alone takes the right to write it, which its maker can't give to
// everyone who may ever build here. But sharing its lock takes only the right to read it. So the
// files are numbered, and a build locks the first that it may write, and shares all those before.
// Of any two builds, both then need the lower of their own two files, and one needs it alone.
type Turn { passed: List<io.File>, own: io.File }

// Earlier versions lock this one alone. It can't be one of the row, since it may be private.
const earlier_lock_name = ".fragrance-lock"

// Opens the files, and makes one if this user may write none. It doesn't lock them.
fn Turn.open(folder: io.Folder) -> Turn {
  var passed = List<io.File>()
  passed.push(folder.open(earlier_lock_name)) catch io.Error { reason: :missing | :denied, .. } {}

  var number = 1
  loop {
    name = ".fragrance-lock-{number}"
    if not folder.exists(name) and create_lock(folder, name) {
      return Turn { passed, own: folder.open_to_write(name, create: false) }
    }

    if take open_if_writable(folder, name) is some(own) { return Turn { passed, own } }
    passed.push(folder.open(name))
    number += 1
  }
}

// Waits for other builds that are keeping a file in this folder. The turn lasts until the result
// is dropped.
fn take_turn(folder: io.Folder) -> Turn {
  turn = Turn.open(folder)

  // Every build locks them in this order, so no two can wait for each other.
  for file in turn.passed { file.lock(shared: true) }
  turn.own.lock()
  turn
}

// Returns false if another build made it first. It only gets its name once everyone may read it,
// whatever the umask and whoever the folder is shared with today. A save can't do that, since
// another user's private partial file would block it.
fn create_lock(folder: io.Folder, name: Str, attempt: Int = 1) -> Bool {
  draft = "{name}.new-{attempt}"
  is_ours = {
    let_everyone_read(folder.create_new(draft, replacing: none))
    rename_if_first(folder, draft, name)
  } catch io.Error { reason: :exists, .. } {
    create_lock(folder, name, attempt + 1)
  }

  // Now that the lock is there, no build needs this, even one that's still running.
  folder.remove(draft, durable: false) catch io.Error { reason: :denied, .. } {}
  is_ours
}

fn let_everyone_read(file: io.File) {
  file_details.set_metadata(file, mode: 0o644) catch e {
    // Some disks, such as FAT, give every file the same permissions.
    if e.reason is not :unsupported | :denied { fail e }
  }
}

fn rename_if_first(folder: io.Folder, draft: Str, name: Str) -> Bool {
  // A build that came first may have removed the draft too.
  folder.rename_new(draft, name) catch io.Error { reason: :exists | :missing, .. } { return false }
  true
}

const sticky = 0o1000

// Whether it's sticky and everyone may write it, like /tmp.
fn is_public(folder: io.Folder) -> Bool {
  bits = sticky | 0o002
  (file_details.metadata_of(folder).mode & bits) == bits
}

fn open_if_writable(folder: io.Folder, name: Str) -> io.File? {
  // In a public folder Stet refuses to write another user's file, and prints a warning if we try.
  if is_public(folder) and file_details.metadata_in(folder, name)?.user != Process.user() {
    return none
  }

  folder.open_to_write(name, create: false) catch io.Error { reason: :denied, .. } { none }
}

// Renames without syncing, so that a failure can say which index the user has.
fn put_in_place(draft: PendingFile, place: Place) {
  claim if PendingFile.commit_unsynced returned _ { succeeds }

  draft.commit_unsynced() catch cause {
    if cause.reason != :other { fail cause }

    // A failing disk may have made the rename all the same.
    is_replaced = place.has(draft.file) catch _ { fail LateFailure.perhaps_replaced(cause) }
    if is_replaced { fail LateFailure.replaced(cause) }
    fail cause
  }
}

fn sync_name(draft: PendingFile, place: Place) {
  // A commit syncs even in a folder that can't be listed, but fails if another build has replaced
  // the file since.
  place.folder.sync() catch io.Error { reason: :unsupported, .. } { draft.commit() }
}

pub fn backup_name(index: Setting) -> Setting { "{index}.old" }

fn has_file_to_keep(index: Setting) -> Bool { io.stat("{index}")?.kind == :file }

fn is_link(path: Path) -> Bool { io.stat_no_follow(path)?.kind == :link }

// Fails if the backup's name is taken by something that mustn't be replaced.
fn check_backup_name(index: Setting) {
  path: Path = "{index}"
  backup: Path = "{backup_name(index)}"
  earlier = io.stat_no_follow(backup) else return
  if earlier.kind == :folder { fail io.error(backup, :is_folder) }
  if earlier.kind is not :file | :link { fail io.error(backup, :not_file) }

  // The new index goes where the link leads, which would be over the file that was just kept.
  if is_link(path)
      and io.is_same_file(path, backup)
      and io.real_path(path) == io.real_path(backup) {
    fail io.error(path, :link)
  }
}

// Keeps whatever is at `place`, and returns false if there's nothing. If INDEX is a symbolic link,
// `link` is where that is.
fn keep(index: Setting, place: Place, link: Place?) -> Bool {
  var kept: io.Stat? = none

  // Look again after keeping it, since another file may have taken its place meanwhile.
  while place.stat() is some(found) and found != kept {
    check_backup_name(index)
    check_unmoved("{index}", place, link)
    if found.kind != :file { fail io.error("{index}", :not_file) }
    if place.is_reserved_for_another_user() { fail io.error("{index}", :denied) }
    if link is some(beside) { save_copy(place, beside) } else { link_or_copy(place) }
    kept = found
  }

  kept is not none
}

// In a sticky folder, only a file's owner, the folder's owner and root may replace it. Anyone else
// who gave it a second name couldn't remove that again.
fn Place.is_reserved_for_another_user(self) -> Bool {
  folder = file_details.metadata_of(@folder)
  if (folder.mode & sticky) == 0 { return false }
  file = file_details.metadata_in(@folder, @name) else return false
  not [file.user, folder.user, 0].has(Process.user())
}

// If INDEX has come to lead elsewhere, its user wouldn't find the backup at INDEX.old.
fn check_unmoved(path: Path, place: Place, link: Place?) {
  has_link_moved = link is some(named) and not named.is_at(path)
  if has_link_moved or not place.is_at(file_details.resolve_link(path)) {
    fail Moved { path: path.display() }
  }
}

// Gives the file a second name, in place of any earlier backup. Moving it would leave no index if
// the build then failed.
fn link_or_copy(place: Place) {
  // This is the same for every build of the index, so that one can clear away what another left,
  // and it fits however long the index's own name is.
  partial = ".partial-backup-{layout.checksum_of(system.raw_name_bytes(place.name))}"
  {
    place.folder.remove(partial, durable: false)
    file_details.make_hard_link_in(place.folder, place.name, partial)
  } catch e {
    // Some disks, such as FAT, have no hard links. Or that name may be another user's.
    if e.reason is :unsupported | :denied { return save_copy(place, place) }
    fail e
  }

  place.folder.rename(partial, place.backup_name()) catch e {
    // The user needs to hear of the first failure.
    place.folder.remove(partial) catch _ {}
    fail e
  }

  // A rename does nothing if both names are already the same file.
  place.folder.remove(partial)
}

// Saves a copy of the file as the backup of the name `beside`.
fn save_copy(place: Place, beside: Place) {
  original = place.folder.open(place.name)
  name = beside.backup_name()
  options = SaveOptions { overwrite: :anything }
  file_changes.with_uncommitted_file_in(beside.folder, name, options, draft => {
    var end = 0
    original.read_with(bytes => {
      draft.file.write_at(end, bytes) catch reason { fail beside.folder.error(name, reason) }
      end += bytes.size
    })

    copy_details(original, draft.file)
    draft.commit()
  })
}

fn copy_details(from: io.File, to: OpenFile) {
  details = file_details.metadata_of(from)
  file_details.set_metadata(to, modified: details.modified, accessed: details.accessed)

  _ = file_details.copy_permissions(from, to) catch e {
    // A copy stays private if the disk can't give it these.
    if e.reason is :unsupported | :denied { return }
    fail e
  }
}

fn is_dev_null(path: Path) -> Bool {
  io.stat(path)?.kind == :char_device and io.real_path(path) == "/dev/null"
}

pub type IndexFile { file: io.File, pub readonly size: Size }

pub fn open(path: Path) -> IndexFile {
  file = io.open(path)
  IndexFile { size: file.size(), file }
}

// Whether every read so far has agreed with `contents`, as it does if nothing changes the file.
pub spec fn IndexFile.holds(self, contents: [u8]) -> Bool { io.holds(@file.name, contents) }

pub fn IndexFile.read_into(self, offset: Size, edit bytes: [u8]) {
  claim every contents: List<u8> {
    if succeeds and @holds(contents) {
      every i, byte in bytes { offset + i < contents.size and byte == contents[offset + i] }
    }
  }

  if @file.read_at(offset, edit bytes) != bytes.size { fail Refusal.truncated }
}

pub fn IndexFile.read(self, offset: Size, size: Size) -> List<u8> {
  claim if succeeds { result.size == size }
  claim every contents: List<u8> {
    if succeeds and @holds(contents) {
      every i, byte in result { offset + i < contents.size and byte == contents[offset + i] }
    }
  }

  var bytes = List.filled(size, u8(0))
  @read_into(offset, edit bytes)
  bytes
}
