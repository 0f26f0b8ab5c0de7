// Stores labels as bytes, as FORMAT.md describes.
part proofs/label_coding

import ./groups { Groups }
import ./labels { Labels, are_numbers, first_repeat, max_number_size, number_size }

pub fn encode(labels: Labels) -> List<u8> {
  claim is_coding_of(result, labels)

  var bytes = List<u8>()
  put_flags(labels.is_multi, edit bytes)
  put_flags(labels.ends_part, edit bytes)
  bytes.push(u8(labels.is_numbered))
  put_numbers(labels.numbers, edit bytes)
  bytes
}

fn unknown_labels() -> ProofOnly<Labels> { proof_only(Labels {}) }

// Returns none unless the bytes are some labels, with nothing left over. Only proofs see `sent`,
// which is what the writer is thought to have had.
pub fn decode(bytes: [u8], sent: ProofOnly<Labels> = unknown_labels()) -> Labels? {
  claim never panics
  claim if result is some(labels) { are_numbers(labels.numbers) }
  claim if is_coding_of(bytes, sent) and sent.are_sound() {
    result is some(labels) and identical(labels, sent)
  }

  (is_multi, after_parcels) = try read_flags(bytes, proof_only(sent.is_multi))
  (ends_part, rest) = try read_flags(after_parcels, proof_only(sent.ends_part))
  if rest.first() is not some(0 | 1) { return none }
  is_numbered = rest[0] == 1
  numbers = try read_numbers(
    rest[1..],
    if is_numbered { is_multi.size } else { 0 },
    proof_only(sent.numbers),
  )
  Labels { is_numbered, numbers, is_multi, ends_part }
}

fn put_flags(flags: [Bool], edit bytes: List<u8>) {
  claim (old bytes).is_prefix_of(bytes) and are_flags(bytes[old bytes.size..], flags)

  bytes.put_le64(u64(flags.size))
  spec counted = bytes
  for at in 0..(flags.size + 7) / 8 {
    invariant bytes.size == counted.size + at and counted.is_prefix_of(bytes)
    invariant every done in 0..min(8 * at, flags.size) {
      has_bit(bytes[counted.size + done / 8], done % 8) == flags[done]
    }

    bytes.push(byte_of(flags, 8 * at))
  }
}

// Returns eight flags, with the first in the lowest bit.
fn byte_of(flags: [Bool], first: Size) -> u8 {
  claim every bit in 0..8 { has_bit(result, bit) == (flags.get(first + bit) == true) }

  var byte = u8(0)
  for bit in 0..8 {
    if flags.get(first + bit) == true { byte |= u8(1) << bit }
  }

  byte
}

// Returns the flags at the start of some bytes, and the bytes after them.
fn read_flags(bytes: [u8], sent: ProofOnly<List<Bool>>) -> (List<Bool>, [u8])? {
  spec size = flags_size(sent)
  claim never panics
  claim if size <= bytes.size and are_flags(bytes[..size], sent) {
    result is some((flags, rest)) and flags == sent and rest == bytes[size..]
  }

  count = try Size.of(try bytes.le64(0))
  bits = try bytes.slice(8, 8 + (count + 7) / 8)
  (List.filled_by(count, at => has_bit(bits[at / 8], at % 8)), bytes[8 + bits.size..])
}

fn has_bit(byte: u8, bit: Int) -> Bool { (byte >> bit) & 1 == 1 }

// A number is stored as a change to the one before it.
fn put_numbers(numbers: Groups<u8>, edit bytes: List<u8>) {
  claim (old bytes).is_prefix_of(bytes)
    and are_changes(bytes[old bytes.size..], [], numbers.closed())

  for index in 0..numbers.count() {
    // The reader takes changes off the front, so a lemma shows that one can be added at the end.
    invariant (old bytes).is_prefix_of(bytes)
      and are_changes(bytes[old bytes.size..], [], numbers.closed()[..index])

    spec before = bytes
    put_change(
      if index == 0 { [] } else { numbers.group(index - 1) },
      numbers.group(index),
      edit bytes,
    )
    proof change_is_added(
      before[old bytes.size..],
      [],
      numbers.closed()[..index],
      bytes[before.size..],
      numbers.closed()[index],
    )
  }
}

fn read_numbers(bytes: [u8], count: Size, sent: ProofOnly<Groups<u8>>) -> Groups<u8>? {
  spec is_sent =
    are_numbers(sent) and count == sent.count() and are_changes(bytes, [], sent.closed())
  claim never panics
  claim if result is some(numbers) { are_numbers(numbers) }
  claim if is_sent { result is some(numbers) and identical(numbers, sent) }

  var numbers = Groups.new<u8>(), number = List<u8>(), at: Size = 0
  for index in 0..count {
    invariant at <= bytes.size
      and numbers.open().size == 0
      and every each in numbers.closed() { labels.is_number(each) }
    invariant if is_sent {
      numbers.closed() == sent.closed()[..index]
        and are_changes(bytes[at..], number, sent.closed()[index..])
    }

    at += try apply_change(bytes[at..], edit number, proof_only(sent.closed().get(index) else []))
    if number.is_empty() or number_size(number) < number.size { return none }
    numbers.add(number)
  }

  proof if is_sent { numbers.same_groups_are_equal(sent) }
  if at == bytes.size and first_repeat(numbers) is none { numbers } else { none }
}

// A change's first byte says what kind it is. Those below `count_up` are the last two digits.
const count_up = 100
const respell = count_up + max_number_size

fn put_change(previous: [u8], number: [u8], edit bytes: List<u8>) {
  require number.size <= max_number_size
  claim (old bytes).is_prefix_of(bytes) and is_change(bytes[old bytes.size..], previous, number)
  claim bytes.size - old bytes.size == change_size(bytes[old bytes.size..])

  same = previous.common_prefix(number).size
  if new_ending(previous, number, same) is some(ending) { return bytes.push(ending) }
  if counts_up_at(same, previous, number) { return bytes.push(u8(count_up + same)) }
  bytes.push(u8(respell + same))
  bytes.push(u8(number.size - same))
  bytes.extend(number[same..])
}

// Returns a number's last two digits, if nothing else about it has changed.
fn new_ending(previous: [u8], number: [u8], same: Size) -> u8? {
  if previous.size != number.size or not 2 <= number.size <= same + 2 { return none }
  (tens, units) = (number[number.size - 2], number[number.size - 1])
  if tens.is_digit() and units.is_digit() { 10 * (tens - '0') + (units - '0') } else { none }
}

fn counts_up_at(place: Size, previous: [u8], number: [u8]) -> Bool {
  claim if result and number[..place] == previous[..place] {
    is_counted_up(place, previous, number)
  }

  if not (place < number.size == previous.size) { return false }
  end = end_of_nines(previous, place)
  Int(number[place]) == Int(previous[place]) + 1
    and number[place + 1..end].all(byte => byte == '0')
    and number[end..] == previous[end..]
}

// Returns where the run of nines after a place ends.
fn end_of_nines(number: [u8], place: Size) -> Size {
  require place < number.size
  claim never panics
  claim place < result <= number.size and result == nines_end(number, place)

  number.skip(place + 1, "9")
}

// Makes the change that some bytes start with, and returns its size.
fn apply_change(bytes: [u8], edit number: List<u8>, sent: ProofOnly<[u8]>) -> Size? {
  spec size = change_size(bytes)
  claim never panics
  claim result is none or result == size and size <= bytes.size
  claim if size <= bytes.size
      and is_change(bytes[..size], old number, sent)
      and labels.is_number(sent) {
    result is not none and number == sent
  }

  code = try bytes.first()
  if code < count_up {
    if number.size < 2 { return none }
    number[number.size - 2] = '0' + code / 10
    number[number.size - 1] = '0' + code % 10
    return 1
  }

  if code < respell {
    place = Int(code) - count_up
    if place >= number.size or number[place] >= '~' { return none }
    end = end_of_nines(number, place)
    number[place] += 1
    number[place + 1..end].fill('0')
    return 1
  }

  kept = Int(code) - respell
  added = try bytes.slice(2, 2 + Int(try bytes.get(1)))
  if kept > number.size { return none }
  number.truncate(kept)
  number.extend(added)
  2 + added.size
}
