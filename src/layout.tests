// Tests of the header, which both formats share.

const directory = "a directory"

fn decode(header: [u8]) -> Header { decode_header(header, header_size + directory.size) }

test "a header reads back" {
  version: Version = each(1, 2)
  expect decode(encode_header(version, directory)) == Header {
    version,
    directory_size: u32(directory.size),
    directory_checksum: checksum_of(directory),
  }
}

test "a refusal says whether it's no index, or its header is damaged" {
  var header = encode_header(each(1, 2), directory)
  at = each(0..header_size)
  header[at] ^= 1
  if at < magic.size {
    expect decode(header) fails Refusal.not_an_index
  } else {
    expect decode(header) fails Refusal.damaged_header
  }
}

test "another version of the format is refused" {
  var header = encode_header(each(1, 2), directory)
  header.store_le32(8, 3)
  header.store_le32(20, checksum_of(header[..20]))
  expect decode(header) fails Refusal.unknown_version(3)
}
