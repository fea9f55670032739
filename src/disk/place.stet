// Where a file is, and what its folder allows.

import file_details
import io
import system { OpenFile }
import unix { Process }

// A name in a folder that's held open, so it's the same place even if its path comes to lead
// elsewhere.
pub type Place { pub readonly folder: io.Folder, pub readonly name: Text }

// `file_details.with_parent` would refuse a folder that can be written but not listed.
pub fn Place.of(path: Path) -> Place {
  name = path.name() else fail io.error(path, :invalid)
  if path.display().ends_with("/") { fail io.error(path, :invalid) }
  folder = io.Folder.open_to_edit(path.parent() else ".") catch e { fail io.error(path, e.reason) }
  Place { folder, name: system.decode_file_name(name.bytes) }
}

pub fn Place.stat(self) -> io.Stat? { @folder.stat(@name) }

pub fn Place.has(self, file: OpenFile) -> Bool {
  @stat() is some(found) and (found.device, found.inode) == identity(file)
}

pub fn Place.is_at(self, path: Path) -> Bool {
  other = Place.of(path)
  @name == other.name and identity(@folder.handle) == identity(other.folder.handle)
}

fn identity(file: OpenFile) -> (Int, Int) {
  details = file_details.metadata_of(file)
  (details.device, details.inode)
}

// INDEX as it was given, and the place that it led to when the build began.
pub type Destination {
  pub readonly path: Path,
  pub readonly place: Place,
  pub readonly is_link: Bool,
}

pub fn Destination.of(path: Path) -> Destination {
  resolved = file_details.resolve_link(path)
  Destination { path, place: Place.of(resolved), is_link: resolved.display() != path.display() }
}

// Whether the path has come to lead elsewhere.
pub fn Destination.has_moved(self) -> Bool { not @place.is_at(file_details.resolve_link(@path)) }

const sticky = 0o1000

// Whether it's sticky and everyone may write it, like /tmp.
pub fn is_public(folder: io.Folder) -> Bool {
  bits = sticky | 0o002
  (file_details.metadata_of(folder).mode & bits) == bits
}

// In a sticky folder, only a file's owner, the folder's owner and root may replace it. Anyone else
// who gave it a second name couldn't remove that again.
pub fn Place.is_reserved_for_another_user(self) -> Bool {
  folder = file_details.metadata_of(@folder)
  if (folder.mode & sticky) == 0 { return false }
  file = file_details.metadata_in(@folder, @name) else return false
  not [file.user, folder.user, 0].has(Process.user())
}
