part of reading

spec fn is_right(
  entry: Entry,
  index: Int,
  field: Field,
  code: Code,
  flips: [Flips; token_count],
) -> Bool {
  (word, length) = (code.words[entry.class], code.lengths[entry.class])
  entry.width == 0
    or length <= index_bits
      and index >> (index_bits - length) == word
      and entry.width == length + middle_width(entry.class) <= quick_bits(field)
      and flips[token_of(field, entry.class)]
        == from_parts(entry.class, 0) ^ (u64(word) <<% (middle_width(entry.class) + 1))
}

spec fn word_of(code: Code, class: Int) -> [Int] {
  if 0 <= class < symbol_count { bits_of(code.words[class], code.lengths[class]) } else { [] }
}

spec fn words_of(codes: [Code; field_count]) -> Words {
  claim result.list.size == token_count
  claim every token in 0..token_count {
    result.list[token] == word_of(codes[token / symbol_count], token % symbol_count)
  }

  Words {
    list: range_list(0, token_count).map(
      token => word_of(
        codes[(token / symbol_count).clamp(0, field_count - 1)],
        token % symbol_count,
      )
    ),
  }
}

proof fn load_matches(input: [u8], position: Position) {
  require position / 8 + 8 <= input.size
  claim word_matches(input.load_be64(position / 8) <<% (position % 8), input, position, window_bits)

  bits.swapped_word_matches(input, position / 8)
  bits.shift_matches(input.load_be64(position / 8), input, 8 * (position / 8), 64, position % 8)
}

proof fn number_has_bits(codes: [Code; field_count], field: Field, class: Class, middle: u64) {
  require middle >> middle_width(class) == 0
  claim words_of(codes).number_bits(field, from_parts(class, middle))
    == word_of(codes[Int(field)], class) + bits_of(middle, middle_width(class))

  parts_make_number(class, middle)
}

// The flips take away the word, and add the number's highest and lowest bits.
proof fn flips_give_number(class: Class, word: u64, taken: u64) {
  spec width = middle_width(class)
  spec middle = taken & ((u64(1) << width) - 1)

  require width <= 28, taken < 1 << 28, taken >> width == word

  claim middle >> width == 0 and taken == (word <<% width) | middle
  claim (2 * taken) ^ (from_parts(class, 0) ^ (word <<% (width + 1))) == from_parts(class, middle)
}

proof fn entry_has_number(
  tables: Tables,
  field: Field,
  window: u64,
  input: [u8],
  position: Int,
  fresh: Int,
) {
  spec entry = tables.entries[Int(field)][Int(window >> (64 - index_bits))]

  require entry.width > 0, quick_bits(field) <= fresh, word_matches(window, input, position, fresh)

  claim entry.width <= quick_bits(field)
  claim word_matches(window <<% entry.width, input, position + entry.width, fresh - entry.width)
  claim bits_in(input, position, position + entry.width) == words_of(tables.codes).number_bits(
    field,
    (2 * (window >> (64 - entry.width))) ^ tables.flips[token_of(field, entry.class)],
  )

  code = tables.codes[Int(field)]
  prove is_right(entry, Int(window >> (64 - index_bits)), field, code, tables.flips)
  (word, length, width) =
    (u64(code.words[entry.class]), Int(code.lengths[entry.class]), middle_width(entry.class))
  taken = window >> (64 - entry.width)
  middle = taken & ((u64(1) << width) - 1)
  shifts_agree(window, length, width)
  prove taken == window >> 1 >> (63 - entry.width) and taken < 1 << 28
  bits.shift_matches(window, input, position, fresh, entry.width)
  window_has_bits(window, input, position, entry.width)
  flips_give_number(entry.class, word, taken)
  bits_join(word, length, middle, width)
  number_has_bits(tables.codes, field, entry.class, middle)
}

proof fn shifts_agree(window: u64, length: Int, width: Int) {
  require 0 <= length <= index_bits, 0 <= width, 0 < length + width <= 28
  claim (window >> (64 - length - width)) >> width
    == (window >> (64 - index_bits)) >> (index_bits - length)
}

proof fn flips_are_small(class: Class, word: Int, length: Int) {
  require 0 <= length <= index_bits,
    0 <= word < 1 << length,
    length + middle_width(class) <= 28,
    length > 0
  claim word << (middle_width(class) + 1) < 1 << 29
  claim from_parts(class, 0) ^ u64(word << (middle_width(class) + 1)) < 1 << 29
}
