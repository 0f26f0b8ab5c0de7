// Stores labels as bytes, as FORMAT.md describes.
import ./groups { Groups }
import ./labels { Labels, first_repeat, max_number_size, number_size }

pub fn encode(labels: Labels) -> List<u8> {
  var bytes = List<u8>()
  put_flags(labels.is_multi, edit bytes)
  put_flags(labels.ends_part, edit bytes)
  bytes.push(u8(labels.is_numbered))
  put_numbers(labels.numbers, edit bytes)
  bytes
}

// Returns none unless the bytes are some labels, with nothing left over.
pub fn decode(bytes: [u8]) -> Labels? {
  claim never panics

  (is_multi, after_parcels) = try read_flags(bytes)
  (ends_part, rest) = try read_flags(after_parcels)
  if rest.first() is not some(0 | 1) { return none }
  is_numbered = rest[0] == 1
  numbers = try read_numbers(rest[1..], if is_numbered { is_multi.size } else { 0 })
  Labels { is_numbered, numbers, is_multi, ends_part }
}

fn put_flags(flags: [Bool], edit bytes: List<u8>) {
  bytes.put_le64(u64(flags.size))
  for at in 0..(flags.size + 7) / 8 { bytes.push(byte_of(flags, 8 * at)) }
}

// Returns eight flags, with the first in the lowest bit.
fn byte_of(flags: [Bool], first: Size) -> u8 {
  var byte = u8(0)
  for bit in 0..8 {
    if flags.get(first + bit) == true { byte |= u8(1) << bit }
  }

  byte
}

// Returns the flags at the start of some bytes, and the bytes after them.
fn read_flags(bytes: [u8]) -> (List<Bool>, [u8])? {
  count = try Size.of(try bytes.le64(0))
  bits = try bytes.slice(8, 8 + (count + 7) / 8)
  (List.filled_by(count, at => has_bit(bits[at / 8], at % 8)), bytes[8 + bits.size..])
}

fn has_bit(byte: u8, bit: Int) -> Bool { (byte >> bit) & 1 == 1 }

// A number is stored as a change to the one before it.
fn put_numbers(numbers: Groups<u8>, edit bytes: List<u8>) {
  for index in 0..numbers.count() {
    put_change(
      if index == 0 { [] } else { numbers.group(index - 1) },
      numbers.group(index),
      edit bytes,
    )
  }
}

fn read_numbers(bytes: [u8], count: Size) -> Groups<u8>? {
  var numbers = Groups.new<u8>(), number = List<u8>(), at: Size = 0
  for _ in 0..count {
    at += try apply_change(bytes[at..], edit number)
    if number.is_empty() or number_size(number) < number.size { return none }
    numbers.add(number)
  }

  if at == bytes.size and first_repeat(numbers) is none { numbers } else { none }
}

// A change's first byte says what kind it is. Those below `count_up` are the last two digits.
const count_up = 100
const respell = count_up + max_number_size

fn put_change(previous: [u8], number: [u8], edit bytes: List<u8>) {
  require number.size <= max_number_size

  same = previous.common_prefix(number).size
  if new_ending(previous, number, same) is some(ending) { return bytes.push(ending) }
  if counts_up_at(same, previous, number) { return bytes.push(u8(count_up + same)) }
  bytes.push(u8(respell + same))
  bytes.push(u8(number.size - same))
  bytes.extend(number[same..])
}

// Returns a number's last two digits, if nothing else about it has changed.
fn new_ending(previous: [u8], number: [u8], same: Size) -> u8? {
  if previous.size != number.size or not 2 <= number.size <= same + 2 { return none }
  (tens, units) = (number[number.size - 2], number[number.size - 1])
  if tens.is_digit() and units.is_digit() { 10 * (tens - '0') + (units - '0') } else { none }
}

fn counts_up_at(place: Size, previous: [u8], number: [u8]) -> Bool {
  if not (place < number.size == previous.size) { return false }
  end = end_of_nines(previous, place)
  Int(number[place]) == Int(previous[place]) + 1
    and number[place + 1..end].all(byte => byte == '0')
    and number[end..] == previous[end..]
}

// Returns where the run of nines after a place ends.
fn end_of_nines(number: [u8], place: Size) -> Size { number.skip(place + 1, "9") }

// Makes the change that some bytes start with, and returns its size.
fn apply_change(bytes: [u8], edit number: List<u8>) -> Size? {
  code = try bytes.first()
  if code < count_up {
    if number.size < 2 { return none }
    number[number.size - 2] = '0' + code / 10
    number[number.size - 1] = '0' + code % 10
    return 1
  }

  if code < respell {
    place = Int(code) - count_up
    if place >= number.size or number[place] >= '~' { return none }
    end = end_of_nines(number, place)
    number[place] += 1
    number[place + 1..end].fill('0')
    return 1
  }

  kept = Int(code) - respell
  added = try bytes.slice(2, 2 + Int(try bytes.get(1)))
  if kept > number.size { return none }
  number.truncate(kept)
  number.extend(added)
  2 + added.size
}
