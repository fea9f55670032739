// Builds an index into a file, and puts that in place of the old one in a single step.

import file_changes { PendingFile, SaveOptions }
import file_details
import io
import system { OpenFile, Setting }
import ../indexer { Order, Progress }
import ./backup { check_backup_name, has_file_to_keep, keep }
import ./place as places { Place, is_public }
import ./turns { Turn, take_turn }

pub data Saved { progress: Progress, has_kept_previous: Bool = false }

// The only failures after which the index may not be the one that the user had.
pub type LateFailure = replaced(io.Error) | perhaps_replaced(io.Error)

LateFailure is Shown {
  fn text(self) -> Text {
    match self {
      :replaced(cause) => "the index was replaced, but may not survive a power cut: {cause}"
      :perhaps_replaced(cause) =>
        "assume that the index was replaced, since the disk failed at that step: {cause}"
    }
  }
}

// Builds an index, writing it as it goes, and then replaces the file in one step.
pub fn save(index: Setting, order: Order, wants_backup: Bool) -> Saved {
  // Nothing is kept unless that was asked for, or before the new index is on the disk.
  claim before keep(_, _, _) { wants_backup and indexer.run returned _ }
  claim before keep(_, _, _) { OpenFile.sync returned _ }

  // With --backup, nothing is replaced until the build has had its turn and kept what's there.
  claim before keep(_, _, _) { io.File.lock(shared: false) returned _ }
  claim before put_in_place(_, _) { not wants_backup or keep returned _ }

  // A plain `io.Error` would tell the user that the old index is still there.
  claim if put_in_place returned _ { succeeds or fails LateFailure }

  // Every change goes through an open folder or file, since a path may come to lead elsewhere.
  claim never uses files except [
    files.read,
    io.Folder.open_to_edit,
    io.Folder.create_new,
    io.Folder.open_to_write,
    io.Folder.remove,
    io.Folder.rename,
    io.Folder.rename_new,
    io.Folder.sync,
    io.File.lock,
    OpenFile.write_at,
    OpenFile.sync,
    file_changes.with_uncommitted_file_in,
    PendingFile.commit,
    PendingFile.commit_unsynced,
    file_details.make_hard_link_in,
    file_details.set_metadata,
    file_details.copy_permissions,
  ]

  path: Path = "{index}"

  // A save refuses anything that isn't a file, but /dev/null is a way to time a build.
  if is_dev_null(path) {
    return Saved { progress: indexer.run(order, _ => {}) }
  }

  resolved = file_details.resolve_link(path)
  place = Place.of(resolved)
  is_linked = resolved.display() != path.display()
  link: Place? = if wants_backup and is_linked { Place.of(path) } else { none }

  // In a public folder Stet won't begin to replace a file that has two names, as the index does
  // while another build is keeping it.
  var first_turn: Turn? = none
  if wants_backup and is_public(place.folder) { first_turn = take_turn(place.folder) }

  var is_in_place = false
  options = SaveOptions { mode: 0o666 }
  file_changes.with_uncommitted_file_in(place.folder, place.name, options, draft => {
    first_turn = none

    // Refuse a backup that can't be made before any formula is.
    if wants_backup and has_file_to_keep(index) { check_backup_name(index) }
    if wants_backup { _ = Turn.open(place.folder) }

    progress = write(order, draft) catch reason { fail io.error(path, reason) }

    // This is held until the new index is in place, so that the next build keeps that one.
    _turn: Turn? = if wants_backup { take_turn(place.folder) } else { none }
    has_kept_previous = wants_backup and keep(index, place, link)
    put_in_place(draft, place)
    is_in_place = true
    sync_name(draft, place)
    Saved { progress, has_kept_previous }
  }) catch io.Error(cause) {
    if is_in_place { fail LateFailure.replaced(cause) }
    fail cause
  }
}

fn write(order: Order, draft: PendingFile) -> Progress {
  var end = order.encode_front(Progress.new()).size
  progress = indexer.run(order, bytes => {
    draft.file.write_at(end, bytes)
    end += bytes.size
  })

  draft.file.write_at(0, order.encode_front(progress))

  // A full disk may only show here, and mustn't cost the earlier backup.
  draft.file.sync()
  progress
}

// Renames without syncing, so that a failure can say which index the user has.
fn put_in_place(draft: PendingFile, place: Place) {
  claim if PendingFile.commit_unsynced returned _ { succeeds }

  draft.commit_unsynced() catch cause {
    if cause.reason != :other { fail cause }

    // A failing disk may have made the rename all the same.
    is_replaced = place.has(draft.file) catch _ { fail LateFailure.perhaps_replaced(cause) }
    if is_replaced { fail LateFailure.replaced(cause) }
    fail cause
  }
}

fn sync_name(draft: PendingFile, place: Place) {
  // A commit syncs even in a folder that can't be listed, but fails if another build has replaced
  // the file since.
  place.folder.sync() catch io.Error { reason: :unsupported, .. } { draft.commit() }
}

fn is_dev_null(path: Path) -> Bool {
  io.stat(path)?.kind == :char_device and io.real_path(path) == "/dev/null"
}
