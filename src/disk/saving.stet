// Builds an index into a file, and puts that in place of the old one in a single step.

import file_changes { PendingFile, SaveOptions }
import file_details
import io
import system { OpenFile }
import ../indexer { Order, Progress }
import ./backup as backups { Backup }
import ./place as places { Destination, Place, is_public }
import ./turns { Turn }

pub data Saved { progress: Progress, has_kept_previous: Bool = false }

// The only failures after which the index may not be the one that the user had.
pub type LateFailure = replaced(io.Error) | perhaps_replaced(io.Error)

LateFailure is Shown {
  fn text(self) -> Text {
    match self {
      :replaced(cause) => "the index was replaced, but may not survive a power cut: {cause}"
      :perhaps_replaced(cause) =>
        "assume that the index was replaced, since the disk failed at that step: {cause}"
    }
  }
}

// Builds an index, writing it as it goes, and then replaces the file in one step.
pub fn save(path: Path, order: Order, wants_backup: Bool) -> Saved {
  // Nothing is kept unless that was asked for, or before the new index is on the disk.
  claim before Backup.keep(_) { wants_backup and indexer.run returned _ }
  claim before Backup.keep(_) { OpenFile.sync returned _ }

  // With --backup, nothing is replaced until the build has had its turn and kept what's there.
  claim before Backup.keep(_) { io.File.lock(shared: false) returned _ }
  claim before PendingFile.commit_unsynced(_) { not wants_backup or Backup.keep returned _ }

  // A plain `io.Error` would tell the user that the old index is still there.
  claim if PendingFile.commit_unsynced returned _ { succeeds or fails LateFailure }

  // Every change goes through an open folder or file, since a path may come to lead elsewhere.
  claim never uses files except [
    files.read,
    io.Folder.open_to_edit,
    io.Folder.create_new,
    io.Folder.open_to_write,
    io.Folder.remove,
    io.Folder.rename,
    io.Folder.rename_new,
    io.Folder.sync,
    io.File.lock,
    OpenFile.write_at,
    OpenFile.sync,
    file_changes.with_uncommitted_file_in,
    PendingFile.commit,
    PendingFile.commit_unsynced,
    file_details.make_hard_link_in,
    file_details.set_metadata,
    file_details.copy_permissions,
  ]

  // A save refuses anything that isn't a file, but /dev/null is a way to time a build.
  if is_dev_null(path) {
    return Saved { progress: indexer.run(order, _ => {}) }
  }

  index = Destination.of(path)
  if wants_backup { return save_with_backup(index, order) }
  replace_file(index.place, draft => Saved { progress: write(index, order, draft) })
}

fn save_with_backup(index: Destination, order: Order) -> Saved {
  backup = Backup.of(index)
  var turn = Turn.new(index.place.folder)

  // In a public folder Stet won't begin to replace a file that has two names, as the index does
  // while another build is keeping it.
  if is_public(index.place.folder) { turn.begin() }
  replace_file(index.place, draft => {
    turn.end()

    // Refuse a backup that can't be made before any formula is.
    backup.check()
    turn.prepare()

    progress = write(index, order, draft)

    // This turn lasts until the new index is in place, so that the next build keeps that one.
    turn.begin()
    Saved { progress, has_kept_previous: backup.keep() }
  })
}

fn write(index: Destination, order: Order, draft: PendingFile) -> Progress {
  {
    var end = order.encode_front(Progress.new()).size
    progress = indexer.run(order, bytes => {
      draft.file.write_at(end, bytes)
      end += bytes.size
    })

    draft.file.write_at(0, order.encode_front(progress))

    // A full disk may only show here, and mustn't cost the earlier backup.
    draft.file.sync()
    progress
  } catch reason {
    fail io.error(index.path, reason)
  }
}

// What has become of the file that a build is to replace.
type Fate = untouched | replaced | unknown

// Has `fill` make a draft, and renames that over the file. A failure says which of them is there.
fn replace_file<E>(place: Place, fill: fn(PendingFile) -> Saved fails E | io.Error) -> Saved {
  var fate = Fate.untouched
  options = SaveOptions { mode: 0o666 }
  file_changes.with_uncommitted_file_in(place.folder, place.name, options, draft => {
    saved = fill(draft)

    // The sync comes apart from the rename, so that it's known which of them failed.
    draft.commit_unsynced() catch cause {
      fate = fate_after(cause, draft, place)
      fail cause
    }

    fate = :replaced
    sync_name(draft, place)
    saved
  }) catch io.Error(cause) {
    match fate {
      :untouched => fail cause
      :replaced => fail LateFailure.replaced(cause)
      :unknown => fail LateFailure.perhaps_replaced(cause)
    }
  }
}

// A failing disk may have made the rename, though it reported a failure.
fn fate_after(failure: io.Error, draft: PendingFile, place: Place) -> Fate {
  if failure.reason != :other { return :untouched }
  is_replaced = place.has(draft.file) catch _ { return :unknown }
  if is_replaced { :replaced } else { :untouched }
}

fn sync_name(draft: PendingFile, place: Place) {
  // A commit syncs even in a folder that can't be listed, but fails if another build has replaced
  // the file since.
  place.folder.sync() catch io.Error { reason: :unsupported, .. } { draft.commit() }
}

fn is_dev_null(path: Path) -> Bool {
  io.stat(path)?.kind == :char_device and io.real_path(path) == "/dev/null"
}
