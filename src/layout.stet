// The layout of an index file. Numbers have their lowest byte first, and checksums are CRC-32C.
//
//   header     8 bytes   "FRAGIDX" and a line feed
//              4 bytes   the version of the format
//              4 bytes   the directory's size
//              4 bytes   the directory's checksum
//              4 bytes   the checksum of the 20 bytes above
//   directory  4 bytes   the number of formulas
//              1 byte    the number of ingredients, and then for each one:
//                1 byte    the size of its name, and then the name
//                4 bytes   the number of postings in its list
//                8 bytes   its list's size
//                4 bytes   its list's checksum
//   lists      back to back, in the directory's order, up to the very end of the file
//
// So every byte is under a checksum, and a search can check what it reads without reading the rest.

import crc
import cursor
import ./formula { Formula }
import ./v1/posting_list { Encoded, PostingList }

const magic = "FRAGIDX\n"
const version = 1

pub const header_size = 24

pub type Refusal =
  | not_an_index
  | unknown_version(u32)
  | truncated
  | too_long
  | damaged_header
  | damaged_directory
  | damaged_list(ingredient: Text)
  | mislabeled_block

Refusal is Shown {
  fn text(self) -> Text {
    match self {
      :not_an_index => "it isn't a fragrance index"
      :unknown_version(found) => "its format is version {found}, and only {version} can be read"
      :truncated => "it's truncated"
      :too_long => "it has extra bytes at the end"
      :damaged_header => "its header is damaged"
      :damaged_directory => "its directory is damaged"
      :damaged_list(ingredient) => "its list for {ingredient} is damaged"
      :mislabeled_block => "one of its blocks doesn't match its label"
    }
  }
}

// Names are printed, so they can't hold anything that a terminal would act on.
pub type Name = Text where 1 <= it.size <= 255, it.bytes.all(byte => byte is 'a'..='z' | '-')

// Where an ingredient's list is in the file.
pub data Entry { name: Name, posting_count: u32, offset: Size, size: Size, checksum: u32 }

pub data Directory { formula_count: Formula, entries: List<Entry> }

pub data Header { directory_size: u32, directory_checksum: u32 }

fn checksum_of(bytes: [u8]) -> u32 { crc.crc32c(0, bytes) }

// Returns the header and the directory, which are all that goes before the lists.
pub fn encode_front(formula_count: Formula, names: [Text], lists: [Encoded]) -> List<u8> {
  require names.size == lists.size, names.size <= 255

  var directory = List<u8>()
  directory.put_le32(formula_count)
  directory.push(u8(names.size))
  for i, list in lists {
    name: Name = names[i]
    directory.push(u8(name.size))
    directory.extend(name)
    directory.put_le32(list.posting_count)
    directory.put_le64(u64(list.bytes.size))
    directory.put_le32(checksum_of(list.bytes))
  }

  encode_header(directory) + directory
}

fn encode_header(directory: [u8]) -> List<u8> {
  var header = copy magic.bytes
  header.put_le32(version)
  header.put_le32(u32(directory.size))
  header.put_le32(checksum_of(directory))
  header.put_le32(checksum_of(header))
  header
}

// `bytes` are the first `header_size` bytes of the file, or all of it if it's shorter.
pub fn decode_header(bytes: [u8], file_size: Size) -> Header fails Refusal {
  claim never panics

  if not magic.bytes.starts_with(bytes.first_items(magic.size)) { fail :not_an_index }
  if bytes.size < header_size { fail :truncated }
  if bytes.load_le32(20) != checksum_of(bytes[..20]) { fail :damaged_header }
  if bytes.load_le32(8) != version { fail :unknown_version(bytes.load_le32(8)) }

  directory_size = bytes.load_le32(12)
  if directory_size > file_size - header_size { fail :truncated }
  Header { directory_size, directory_checksum: bytes.load_le32(16) }
}

pub fn decode_directory(header: Header, bytes: [u8], file_size: Size) -> Directory fails Refusal {
  claim never panics

  // A file is accepted only if its size is exactly what its directory accounts for.
  claim if succeeds {
    file_size == header_size + bytes.size + result.entries.sum(entry => entry.size)
  }

  if checksum_of(bytes) != header.directory_checksum { fail :damaged_directory }
  read_entries(bytes, file_size) catch cursor.Error(_) { fail :damaged_directory }
}

fn read_entries(bytes: [u8], file_size: Size) -> Directory {
  var input = cursor.new(bytes), entries = List<Entry>(), offset = header_size + bytes.size
  formula_count = input.le32()
  for _ in 0..input.u8() {
    invariant offset == header_size + bytes.size + entries.sum(entry => entry.size)

    text = input.bytes(input.u8()).utf8() else fail Refusal.damaged_directory
    name = Name.of(text) else fail Refusal.damaged_directory
    if entries.any(entry => entry.name == name) { fail Refusal.damaged_directory }
    posting_count = input.le32()
    size = input.le64()
    checksum = input.le32()
    if posting_count > formula_count { fail Refusal.damaged_directory }
    if size > file_size - offset { fail Refusal.truncated }
    entries.push(Entry { name, posting_count, offset, size: Int(size), checksum })
    offset += Int(size)
  }

  if not input.is_at_end() { fail Refusal.damaged_directory }
  if offset != file_size { fail Refusal.too_long }
  Directory { formula_count, entries }
}

pub fn Directory.decode_list(self, entry: Entry, take bytes: List<u8>) -> PostingList
    fails Refusal {
  claim never panics

  if checksum_of(bytes) != entry.checksum { fail :damaged_list(entry.name) }
  posting_list.open(Encoded { posting_count: entry.posting_count, bytes }, @formula_count) catch _ {
    fail :damaged_list(entry.name)
  }
}
