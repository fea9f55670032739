// The layout of an index file. Numbers have their lowest byte first, and checksums are CRC-32C.
//
//   header     8 bytes   "FRAGIDX" and a line feed
//              4 bytes   the version of the format
//              4 bytes   the directory's size
//              4 bytes   the directory's checksum
//              4 bytes   the checksum of the 20 bytes above
//   directory            what's in the rest of the file, with its sizes and checksums
//   the rest             as directory.stet says, or v1/directory.stet for an older index
//
// So every byte is under a checksum, and a search can check what it reads without reading the rest.

import crc
import ./formula { Formula }

const magic = "FRAGIDX\n"

pub const latest_version = 2

pub type Version = u32 where 1 <= it <= latest_version

pub const header_size = 24

pub type Refusal =
  | not_an_index
  | unknown_version(u32)
  | truncated
  | too_long
  | damaged_header
  | damaged_directory
  | damaged_segment
  | damaged_list(ingredient: Text)
  | mislabeled_block

Refusal is Shown {
  fn text(self) -> Text {
    match self {
      :not_an_index => "it isn't a fragrance index"
      :unknown_version(found) =>
        "its format is version {found}, and the latest that can be read is {latest_version}"
      :truncated => "it's truncated"
      :too_long => "it has extra bytes at the end"
      :damaged_header => "its header is damaged"
      :damaged_directory => "its directory is damaged"
      :damaged_segment => "one of its segments is damaged"
      :damaged_list(ingredient) => "its list for {ingredient} is damaged"
      :mislabeled_block => "one of its blocks doesn't match its label"
    }
  }
}

// Names are printed, so they can't hold anything that a terminal would act on.
pub type Name = Text where 1 <= it.size <= 255, it.bytes.all(byte => byte is 'a'..='z' | '-')

pub data Ingredient { name: Name, posting_count: u32, block_count: u32 }

// What the directory of any version says that the index has.
pub data Contents { formula_count: Formula, ingredients: List<Ingredient> }

pub data Header { version: Version, directory_size: u32, directory_checksum: u32 }

pub fn checksum_of(bytes: [u8]) -> u32 { crc.crc32c(0, bytes) }

pub fn encode_header(version: Version, directory: [u8]) -> List<u8> {
  var header = copy magic.bytes
  header.put_le32(version)
  header.put_le32(u32(directory.size))
  header.put_le32(checksum_of(directory))
  header.put_le32(checksum_of(header))
  header
}

// `bytes` are the first `header_size` bytes of the file, or all of it if it's shorter.
pub fn decode_header(bytes: [u8], file_size: Size) -> Header fails Refusal {
  claim never panics

  if not magic.bytes.starts_with(bytes.first_items(magic.size)) { fail :not_an_index }
  if bytes.size < header_size { fail :truncated }
  if bytes.load_le32(20) != checksum_of(bytes[..20]) { fail :damaged_header }

  version = Version.of(bytes.load_le32(8)) else fail :unknown_version(bytes.load_le32(8))
  directory_size = bytes.load_le32(12)
  if directory_size > file_size - header_size { fail :truncated }
  Header { version, directory_size, directory_checksum: bytes.load_le32(16) }
}
