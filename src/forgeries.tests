// Damaged files for the tests of several modules. The checksum stops accidents, but someone could
// forge it, so these have one that matches.
import ./packed { checksum_size, header_size, with_checksum }

fn without_checksum(file: [u8]) -> List<u8> { file[..file.size - checksum_size] }

pub fn with_bit_flipped(file: [u8], bit: Int) -> List<u8> {
  var bytes = without_checksum(file)
  bytes[bit / 8] ^= u8(1) << (bit % 8)
  with_checksum(bytes)
}

// Makes up to three changes, each of which is a place after the header and its new byte.
pub fn with_bytes_changed(file: [u8], changes: [(u16, u8)]) -> List<u8> {
  var bytes = without_checksum(file)
  for (at, byte) in changes.first_items(3) {
    bytes[header_size + Int(at) % (bytes.size - header_size)] = byte
  }

  with_checksum(bytes)
}

pub fn with_extra_byte(file: [u8]) -> List<u8> {
  with_checksum(concat([without_checksum(file), [u8(0)]]))
}
