// The directory of format 1, which has a single posting list for each ingredient.
//
//   4 bytes   the number of formulas
//   1 byte    the number of ingredients, and then for each one:
//     1 byte    the size of its name, and then the name
//     4 bytes   the number of postings in its list
//     8 bytes   its list's size
//     4 bytes   its list's checksum
//
// The lists follow it back to back, in the same order, up to the very end of the file.

import cursor
import ../formula { Formula }
import ../layout { Header, Name, Refusal, checksum_of, header_size }
import ./posting_list { Encoded, PostingList }

// Where an ingredient's list is in the file.
pub data Entry { name: Name, posting_count: u32, offset: Size, size: Size, checksum: u32 }

pub data Directory { formula_count: Formula, entries: List<Entry> }

// Returns the header and the directory, which are all that goes before the lists.
pub fn encode_front(formula_count: Formula, names: [Text], lists: [Encoded]) -> List<u8> {
  require names.size == lists.size, names.size <= 255

  var directory = List<u8>()
  directory.put_le32(formula_count)
  directory.push(u8(names.size))
  for i, list in lists {
    name: Name = names[i]
    directory.push(u8(name.size))
    directory.extend(name)
    directory.put_le32(list.posting_count)
    directory.put_le64(u64(list.bytes.size))
    directory.put_le32(checksum_of(list.bytes))
  }

  layout.encode_header(1, directory) + directory
}

pub fn decode_directory(header: Header, bytes: [u8], file_size: Size) -> Directory fails Refusal {
  claim never panics

  // A file is accepted only if its size is exactly what its directory accounts for.
  claim if succeeds {
    file_size == header_size + bytes.size + result.entries.sum(entry => entry.size)
  }

  if checksum_of(bytes) != header.directory_checksum { fail :damaged_directory }
  read_entries(bytes, file_size) catch cursor.Error(_) { fail :damaged_directory }
}

fn read_entries(bytes: [u8], file_size: Size) -> Directory {
  var input = cursor.new(bytes), entries = List<Entry>(), offset = header_size + bytes.size
  formula_count = input.le32()
  for _ in 0..input.u8() {
    invariant offset == header_size + bytes.size + entries.sum(entry => entry.size)

    text = input.bytes(input.u8()).utf8() else fail Refusal.damaged_directory
    name = Name.of(text) else fail Refusal.damaged_directory
    if entries.any(entry => entry.name == name) { fail Refusal.damaged_directory }
    posting_count = input.le32()
    size = input.le64()
    checksum = input.le32()
    if posting_count > formula_count { fail Refusal.damaged_directory }
    if size > file_size - offset { fail Refusal.truncated }
    entries.push(Entry { name, posting_count, offset, size: Int(size), checksum })
    offset += Int(size)
  }

  if not input.is_at_end() { fail Refusal.damaged_directory }
  if offset != file_size { fail Refusal.too_long }
  Directory { formula_count, entries }
}

pub fn Directory.decode_list(self, entry: Entry, take bytes: List<u8>) -> PostingList
    fails Refusal {
  claim never panics

  if checksum_of(bytes) != entry.checksum { fail :damaged_list(entry.name) }
  posting_list.open(Encoded { posting_count: entry.posting_count, bytes }, @formula_count) catch _ {
    fail :damaged_list(entry.name)
  }
}
