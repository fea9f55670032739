// Builds take turns by hidden files, since a lock on the folder itself would wait for the user's
// own, as in `flock . fragrance build`.
//
// One file won't do. Locking it alone takes the right to write it, which its maker can't give to
// everyone who may ever build here. But sharing its lock takes only the right to read it. So the
// files are numbered, and a build locks the first that it may write, and shares all those before.
// Of any two builds, both then need the lower of their own two files, and one needs it alone.

import file_details
import io
import unix { Process }
import ./place { is_public }

// A build's turn among those that keep a file in one folder. It ends by itself when it's dropped.
pub type Turn { folder: read io.Folder, held: Locks? = none }

// Makes a turn that hasn't begun.
pub fn Turn.new(folder: io.Folder) -> Turn { Turn { folder } }

// Makes sure that the turn can be taken later, without waiting for it.
pub fn Turn.prepare(self) { _ = Locks.open(@folder) }

// Waits until no other build is having its turn.
pub fn Turn.begin(edit self) {
  locks = Locks.open(@folder)

  // Every build locks them in this order, so no two can wait for each other.
  for file in locks.passed { file.lock(shared: true) }
  locks.own.lock()
  @held = locks
}

pub fn Turn.end(edit self) { @held = none }

type Locks { passed: List<io.File>, own: io.File }

// Earlier versions lock this one alone. It can't be one of the row, since it may be private.
const earlier_lock_name = ".fragrance-lock"

// Opens the files, and makes one if this user may write none. It doesn't lock them.
fn Locks.open(folder: io.Folder) -> Locks {
  var passed = List<io.File>()
  passed.push(folder.open(earlier_lock_name)) catch io.Error { reason: :missing | :denied, .. } {}

  var number = 1
  loop {
    name = ".fragrance-lock-{number}"
    if not folder.exists(name) and create_lock(folder, name) {
      return Locks { passed, own: folder.open_to_write(name, create: false) }
    }

    if take open_if_writable(folder, name) is some(own) { return Locks { passed, own } }
    passed.push(folder.open(name))
    number += 1
  }
}

// Returns false if another build made it first. It only gets its name once everyone may read it,
// whatever the umask and whoever the folder is shared with today. A save can't do that, since
// another user's private partial file would block it.
fn create_lock(folder: io.Folder, name: Str, attempt: Int = 1) -> Bool {
  draft = "{name}.new-{attempt}"
  is_ours = {
    let_everyone_read(folder.create_new(draft, replacing: none))
    rename_if_first(folder, draft, name)
  } catch io.Error { reason: :exists, .. } {
    create_lock(folder, name, attempt + 1)
  }

  // Now that the lock is there, no build needs this, even one that's still running.
  folder.remove(draft, durable: false) catch io.Error { reason: :denied, .. } {}
  is_ours
}

fn let_everyone_read(file: io.File) {
  file_details.set_metadata(file, mode: 0o644) catch e {
    // Some disks, such as FAT, give every file the same permissions.
    if e.reason is not :unsupported | :denied { fail e }
  }
}

fn rename_if_first(folder: io.Folder, draft: Str, name: Str) -> Bool {
  // A build that came first may have removed the draft too.
  folder.rename_new(draft, name) catch io.Error { reason: :exists | :missing, .. } { return false }
  true
}

fn open_if_writable(folder: io.Folder, name: Str) -> io.File? {
  // In a public folder Stet refuses to write another user's file, and prints a warning if we try.
  if is_public(folder) and file_details.metadata_in(folder, name)?.user != Process.user() {
    return none
  }

  folder.open_to_write(name, create: false) catch io.Error { reason: :denied, .. } { none }
}
