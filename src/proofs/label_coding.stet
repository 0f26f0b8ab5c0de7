part of label_coding

// Whether some bytes are just these labels, as FORMAT.md has them.
pub spec fn is_coding_of(bytes: [u8], labels: Labels) -> Bool {
  rings_at = flags_size(labels.is_multi)
  numbers_at = rings_at + flags_size(labels.ends_part)
  numbers_at < bytes.size
    and are_flags(bytes[..rings_at], labels.is_multi)
    and are_flags(bytes[rings_at..numbers_at], labels.ends_part)
    and bytes[numbers_at] == Int(labels.is_numbered)
    and are_changes(bytes[numbers_at + 1..], [], labels.numbers.closed())
}

spec fn flags_size(flags: [Bool]) -> Int { 8 + (flags.size + 7) / 8 }

spec fn are_flags(bytes: [u8], flags: [Bool]) -> Bool {
  bytes.size == flags_size(flags)
    and bytes.load_le64(0) == flags.size
    and every at in 0..flags.size { has_bit(bytes[8 + at / 8], at % 8) == flags[at] }
}

spec fn are_changes(bytes: [u8], previous: [u8], numbers: [[u8]]) -> Bool {
  decreases numbers.size

  first = numbers.first() else return bytes.size == 0
  size = change_size(bytes)
  size <= bytes.size
    and is_change(bytes[..size], previous, first)
    and are_changes(bytes[size..], first, numbers[1..])
}

spec fn change_size(bytes: [u8]) -> Int {
  if bytes.size == 0 or bytes[0] < respell { 1 } else { 2 + Int(bytes.get(1) else 0) }
}

spec fn is_change(change: [u8], previous: [u8], number: [u8]) -> Bool {
  if change.size == 0 { return false }
  code = Int(change[0])
  if code < count_up {
    2 <= number.size == previous.size
      and number[..number.size - 2] == previous[..number.size - 2]
      and number[number.size - 2] == '0' + code / 10
      and number[number.size - 1] == '0' + code % 10
  } else if code < respell {
    is_counted_up(code - count_up, previous, number)
  } else {
    code - respell <= previous.size
      and change.size >= 2
      and number == previous[..code - respell] + change[2..]
  }
}

spec fn is_counted_up(place: Int, previous: [u8], number: [u8]) -> Bool {
  0 <= place < number.size == previous.size
    and number[place] == Int(previous[place]) + 1
    and every at in 0..number.size {
      at == place
        or number[at] == if place < at < nines_end(previous, place) { '0' } else { previous[at] }
    }
}

spec fn nines_end(number: [u8], place: Int) -> Int {
  if not 0 <= place < number.size { return 0 }
  after = number[place + 1..]
  place + 1 + (after.find_where(byte => byte != '9') else after.size)
}

proof fn change_is_added(bytes: [u8], previous: [u8], numbers: [[u8]], change: [u8], number: [u8]) {
  require are_changes(bytes, previous, numbers)
  require change.size == change_size(change),
    is_change(change, numbers.last() else previous, number)
  decreases numbers.size
  claim are_changes(bytes + change, previous, numbers + [number])

  if numbers.size > 0 {
    size = change_size(bytes)
    change_is_added(bytes[size..], numbers[0], numbers[1..], change, number)
  }
}
