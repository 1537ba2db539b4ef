// What every version of a saved map has around its contents: a signature, a version and a checksum.

import crc

const signature: [u8] = "OCCSPACE"
const version: u32 = 1

pub fn seal(contents: [u8]) -> List<u8> {
  var out = copy signature
  out.put_le32(version)
  out.extend(contents)
  out.put_le32(crc.crc32(0, out))
  out
}
