// Stores labels as bytes, as FORMAT.md describes.
import ./labels { Labels }

pub fn encode(labels: Labels) -> List<u8> {
  var bytes = List<u8>()
  put_flags(labels.is_multi, edit bytes)
  put_flags(labels.ends_part, edit bytes)
  bytes
}

// Returns none unless the bytes are some labels, with nothing left over.
pub fn decode(bytes: [u8]) -> Labels? {
  claim never panics

  (is_multi, after_parcels) = try read_flags(bytes)
  (ends_part, rest) = try read_flags(after_parcels)
  if rest.is_empty() { Labels { is_multi, ends_part } } else { none }
}

fn put_flags(flags: [Bool], edit bytes: List<u8>) {
  bytes.put_le64(u64(flags.size))
  for at in 0..(flags.size + 7) / 8 { bytes.push(byte_of(flags, 8 * at)) }
}

// Returns eight flags, with the first in the lowest bit.
fn byte_of(flags: [Bool], first: Size) -> u8 {
  var byte = u8(0)
  for bit in 0..8 {
    if flags.get(first + bit) == true { byte |= u8(1) << bit }
  }

  byte
}

// Returns the flags at the start of some bytes, and the bytes after them.
fn read_flags(bytes: [u8]) -> (List<Bool>, [u8])? {
  count = try Size.of(try bytes.le64(0))
  bits = try bytes.slice(8, 8 + (count + 7) / 8)
  (List.filled_by(count, at => has_bit(bits[at / 8], at % 8)), bytes[8 + bits.size..])
}

fn has_bit(byte: u8, bit: Int) -> Bool { (byte >> bit) & 1 == 1 }
