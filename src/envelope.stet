// What every version of a saved map has around its contents: a signature, a version and a checksum.

import crc

const signature: [u8] = "OCCSPACE"
const version: u32 = 1
const header_size = 12

// Why some bytes were refused.
pub type LoadError = not_a_map | unknown_version | damaged

pub spec fn sealed(contents: [u8]) -> [u8] {
  front = signature + version.le_bytes() + contents
  front + crc.crc32_of(0, front).le_bytes()
}

pub fn seal(contents: [u8]) -> List<u8> {
  claim result == sealed(contents)

  var out = copy signature
  out.put_le32(version)
  out.extend(contents)
  out.put_le32(crc.crc32(0, out))
  out
}

// Returns the contents. The checksum is tested first, so that a damaged version isn't taken for a
// later one.
pub fn open(bytes: [u8]) -> [u8] fails LoadError {
  claim every contents: List<u8> {
    if bytes == sealed(contents) { succeeds and result == contents }
  }

  claim if succeeds { bytes == sealed(result) }

  if not bytes.starts_with(signature) { fail :not_a_map }

  end = bytes.size - 4
  if end < header_size or bytes.le32(end) != crc.crc32(0, bytes[..end]) { fail :damaged }
  if bytes.le32(signature.size) != version { fail :unknown_version }
  bytes[header_size..end]
}

pub proof fn a_changed_byte_breaks_the_seal(contents: [u8], other: [u8], at: Int, byte: u8) {
  require 0 <= at < sealed(contents).size, byte != sealed(contents)[at]

  claim sealed(contents).with_item_at(at, byte) != sealed(other)

  spec end = sealed(contents).size - 4
  if at < end { crc.crc32_shows_change(0, sealed(contents)[..end], at, byte) }
}
