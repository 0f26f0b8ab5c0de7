part of printing

spec fn digit(number: Int) -> u8 {
  require number >= 0

  u8('0' + number % 10)
}

spec fn four_of(number: Int) -> [u8] {
  require number >= 0

  [digit(number / 1000), digit(number / 100), digit(number / 10), digit(number)]
}

spec fn eight_of(number: Int) -> [u8] {
  require number >= 0

  four_of(number / 10_000) + four_of(number % 10_000)
}

spec fn bytes_of(word: u64) -> [u8] {
  claim result.size == 8 and every at in 0..8 { result[at] == u8.wrap(word >> (8 * at)) }

  range_list(0, 8).map(at => u8.wrap(word >> (8 * at)))
}

fn spells_four(word: u32, number: Int) -> Bool {
  u8.wrap(word) == 48 + number / 1000 % 10
    and u8.wrap(word >> 8) == 48 + number / 100 % 10
    and u8.wrap(word >> 16) == 48 + number / 10 % 10
    and u8.wrap(word >> 24) == 48 + number % 10
}

fn is_right(table: [u32; 10_000]) -> Bool {
  every number in 0..10_000 { spells_four(table[number], number) }
}

// The build tries every entry.
const table_is_right: Bool = is_right(four_digits)

proof fn table_has(number: Int) {
  require 0 <= number < 10_000
  claim spells_four(four_digits[number], number)

  prove table_is_right
}

proof fn halves_join(low: u32, high: u32) {
  claim bytes_of(u64(low) | (u64(high) << 32)) == [
    u8.wrap(low),
    u8.wrap(low >> 8),
    u8.wrap(low >> 16),
    u8.wrap(low >> 24),
    u8.wrap(high),
    u8.wrap(high >> 8),
    u8.wrap(high >> 16),
    u8.wrap(high >> 24),
  ]
}

proof fn short_number(number: Int) {
  require 0 <= number < 10_000
  claim decimal(number) == four_of(number)[zeros_in(number)..]
}

proof fn four_more_digits(number: Int) {
  require number >= 10_000
  claim decimal(number) == decimal(number / 10_000) + four_of(number % 10_000)
}

proof fn eight_more_digits(number: Int) {
  require number >= eight_digits
  claim decimal(number) == decimal(number / eight_digits) + eight_of(number % eight_digits)

  four_more_digits(number)
}

proof fn zeros_are_counted(digits: u64, zeros: Int) {
  require zeros == min((digits ^ 0x3030_3030_3030_3030).trailing_zeros() / 8, 7)
  claim 0 <= zeros <= 7
  claim every at in 0..8 { at >= zeros or bytes_of(digits)[at] == '0' }
  claim zeros == 7 or bytes_of(digits)[zeros] != '0'
  claim bytes_of(digits >> (8 * zeros))[..8 - zeros] == bytes_of(digits)[zeros..]

  prove every at in 0..8 { at >= zeros or u8.wrap(digits >> (8 * at)) == '0' } by bits
  prove every at in 0..8 {
    at + zeros >= 8
      or u8.wrap((digits >> (8 * zeros)) >> (8 * at)) == u8.wrap(digits >> (8 * (at + zeros)))
  }
}

proof fn zeros_are_dropped(number: Int, zeros: Int) {
  require 0 <= number < eight_digits, 0 <= zeros <= 7
  require every at in 0..8 { at >= zeros or eight_of(number)[at] == '0' }
  require zeros == 7 or eight_of(number)[zeros] != '0'
  claim decimal(number) == eight_of(number)[zeros..]

  (high, low) = (number / 10_000, number % 10_000)
  short_number(high)

  if number >= 10_000 { four_more_digits(number) }
}

spec fn zeros_in(number: Int) -> Int { Int(number < 10) + Int(number < 100) + Int(number < 1000) }

proof fn comma_is_dropped(out: [u8], end: Int, text: [u8]) {
  require 0 <= end <= out.size, out[..end] == text + ", ".bytes
  claim end >= 2 and out[..end - 2] == text
}
