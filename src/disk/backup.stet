// Keeps the file that a build is about to replace, as INDEX.old.

import file_changes { SaveOptions }
import file_details
import io
import system { OpenFile }
import ../layout
import ./place as places { Destination, Place }

// A backup's name is the index's with this added.
pub const suffix: Literal = ".old"

// A folder was renamed or a link was changed while a build with a backup ran.
pub data Moved { path: Text }

// If INDEX is a symbolic link, `link` is where that is, and the backup goes beside it.
pub type Backup { index: read Destination, link: Place? }

pub fn Backup.of(index: Destination) -> Backup {
  Backup { index, link: if index.is_link { Place.of(index.path) } else { none } }
}

// Fails if there's a file to keep, and it's clear already that it can't be kept.
pub fn Backup.check(self) {
  if @index.place.stat() is not none { @check_name() }
}

// Keeps the file that the new index will replace, and returns false if there's none.
pub fn Backup.keep(self) -> Bool {
  Destination { path, place, .. } = @index
  var kept: io.Stat? = none

  // Look again after keeping it, since another file may have taken its place meanwhile.
  while place.stat() is some(found) and found != kept {
    @check_name()
    @check_unmoved()
    if found.kind != :file { fail io.error(path, :not_file) }
    if place.is_reserved_for_another_user() { fail io.error(path, :denied) }
    if @link is some(beside) { save_copy(place, beside) } else { link_or_copy(place) }
    kept = found
  }

  kept is not none
}

// Fails if the backup's name is taken by something that mustn't be replaced.
fn Backup.check_name(self) {
  path = @index.path
  backup: Path = "{path}{suffix}"
  earlier = io.stat_no_follow(backup) else return
  if earlier.kind == :folder { fail io.error(backup, :is_folder) }
  if earlier.kind is not :file | :link { fail io.error(backup, :not_file) }

  // The new index goes where the link leads, which would be over the file that was just kept.
  if io.stat_no_follow(path)?.kind == :link
      and io.is_same_file(path, backup)
      and io.real_path(path) == io.real_path(backup) {
    fail io.error(path, :link)
  }
}

// If INDEX has come to lead elsewhere, its user wouldn't find the backup at INDEX.old.
fn Backup.check_unmoved(self) {
  has_link_moved = @link is some(link) and not link.is_at(@index.path)
  if has_link_moved or @index.has_moved() { fail Moved { path: @index.path.display() } }
}

fn name_beside(place: Place) -> Text { "{place.name}{suffix}" }

// Gives the file a second name, in place of any earlier backup. Moving it would leave no index if
// the build then failed.
fn link_or_copy(place: Place) {
  // This is the same for every build of the index, so that one can clear away what another left,
  // and it fits however long the index's own name is.
  partial = ".partial-backup-{layout.checksum_of(system.raw_name_bytes(place.name))}"
  {
    place.folder.remove(partial, durable: false)
    file_details.make_hard_link_in(place.folder, place.name, partial)
  } catch e {
    // Some disks, such as FAT, have no hard links. Or that name may be another user's.
    if e.reason is :unsupported | :denied { return save_copy(place, place) }
    fail e
  }

  place.folder.rename(partial, name_beside(place)) catch e {
    // The user needs to hear of the first failure.
    place.folder.remove(partial) catch _ {}
    fail e
  }

  // A rename does nothing if both names are already the same file.
  place.folder.remove(partial)
}

// Saves a copy of the file as the backup of the name `beside`.
fn save_copy(place: Place, beside: Place) {
  original = place.folder.open(place.name)
  name = name_beside(beside)
  options = SaveOptions { overwrite: :anything }
  file_changes.with_uncommitted_file_in(beside.folder, name, options, draft => {
    var end = 0
    original.read_with(bytes => {
      draft.file.write_at(end, bytes) catch reason { fail beside.folder.error(name, reason) }
      end += bytes.size
    })

    copy_details(original, draft.file)
    draft.commit()
  })
}

fn copy_details(from: io.File, to: OpenFile) {
  details = file_details.metadata_of(from)
  file_details.set_metadata(to, modified: details.modified, accessed: details.accessed)

  _ = file_details.copy_permissions(from, to) catch e {
    // A copy stays private if the disk can't give it these.
    if e.reason is :unsupported | :denied { return }
    fail e
  }
}
