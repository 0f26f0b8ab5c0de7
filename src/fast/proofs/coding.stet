part of coding

spec fn Tables.word(self, token: Token) -> [Int] {
  bits_of(@words[token], @widths[token] - middle_widths[token % symbol_count])
}

spec fn Tables.all_words(self) -> Words {
  claim result.list.size == token_count
    and every token in 0..token_count { result.list[token] == @word(token) }

  Words {
    list: range_list(0, token_count)
      .map(token => if 0 <= token < token_count { @word(token) } else { [] }),
  }
}

spec fn Tables.has_code(self, token: Token, word: u32, length: Int) -> Bool {
  class = token % symbol_count
  0 <= length <= 22
    and word >> length == 0
    and @words[token] == word
    and @widths[token] == length + middle_widths[class]
    and @flips[token] == (u64(word) <<% middle_widths[class]) ^ highest_bits[class]
}

spec fn Tables.is_right(self, token: Token) -> Bool {
  @has_code(token, @words[token], @widths[token] - middle_widths[token % symbol_count])
}

spec fn Tables.are_right(self) -> Bool {
  every token in 0..token_count { @is_right(token) }
}

spec fn Tables.has_same(self, token: Token, other: Tables) -> Bool {
  @words[token] == other.words[token]
    and @widths[token] == other.widths[token]
    and @flips[token] == other.flips[token]
}

spec fn is_half_for(token: Token, half: u64) -> Bool {
  half.bit_width() == token % symbol_count / 2
}

// The word, and then the bits of the half below its highest.
spec fn Tables.bits_for(self, token: Token, half: u64) -> [Int] {
  @word(token)
    + bits_of(half ^ highest_bits[token % symbol_count], middle_widths[token % symbol_count])
}

proof fn class_has_parts(class: Int) {
  require 0 <= class < symbol_count
  claim middle_widths[class] == middle_width(class)
  claim highest_bits[class] == (u64(1) << (class / 2)) >> 1
}

// A number's token and half give the bits that FORMAT.md does.
proof fn number_is_spelled(tables: Tables, token: Token, half: u64, field: Field, number: u64) {
  require stand_for(token, half, field, number)
  claim is_half_for(token, half)
    and tables.bits_for(token, half) == tables.all_words().number_bits(field, number)

  class_has_parts(class_of(number))
  prove (number >> 1) ^ ((u64(1) << (class_of(number) / 2)) >> 1) == middle_of(number) by bits
}

proof fn flips_give_bits(tables: Tables, token: Token, half: u64) {
  require tables.is_right(token), is_half_for(token, half)

  spec class = token % symbol_count
  spec width = tables.widths[token]
  claim middle_widths[class] < 63 and (half ^ highest_bits[class]) >> middle_widths[class] == 0
  claim tables.bits_for(token, half).size == width
  claim if width <= max_store {
    (half ^ tables.flips[token]) >> width == 0
      and bits_of(half ^ tables.flips[token], width) == tables.bits_for(token, half)
  }

  (word, middle, shift) =
    (u64(tables.words[token]), half ^ highest_bits[class], Int(middle_widths[class]))
  if width <= max_store {
    join_fits(word, width - shift, middle, shift)
    prove half ^ tables.flips[token] == (word <<% shift) ^ middle
    bits_join(word, width - shift, middle, shift)
  }
}

proof fn join_fits(high: u64, high_width: Int, low: u64, low_width: Int) {
  require 0 <= high_width,
    0 <= low_width,
    high_width + low_width < 64,
    high >> high_width == 0,
    low >> low_width == 0
  claim (high <<% low_width) ^ low == (high <<% low_width) | low
  claim ((high <<% low_width) | low) >> (high_width + low_width) == 0
}

proof fn two_numbers_join(
  tables: Tables,
  first: Token,
  first_half: u64,
  second: Token,
  second_half: u64,
) {
  require tables.are_right(), is_half_for(first, first_half), is_half_for(second, second_half)

  spec width = tables.widths[first] + tables.widths[second]

  require width <= max_store

  spec bits = ((first_half ^ tables.flips[first]) <<% tables.widths[second])
    | (second_half ^ tables.flips[second])
  claim bits >> width == 0
    and bits_of(bits, width)
      == tables.bits_for(first, first_half) + tables.bits_for(second, second_half)

  flips_give_bits(tables, first, first_half)
  flips_give_bits(tables, second, second_half)
  (high, low) = (first_half ^ tables.flips[first], second_half ^ tables.flips[second])
  join_fits(high, tables.widths[first], low, tables.widths[second])
  bits_join(high, tables.widths[first], low, tables.widths[second])
}

proof fn store_adds_bits(before: [u8], after: [u8], size: Size, latest: u64, filled: Int) {
  require 0 < filled < 64,
    before.size == after.size,
    size + 8 <= after.size,
    after[..size] == before[..size]
  require every byte in 0..8 {
    after[size + byte] == u8.wrap((latest <<% (64 - filled)) >> (56 - 8 * byte))
  }

  claim bits_in(after, 0, 8 * (size + filled / 8)) + bits_of(latest, filled % 8)
    == bits_in(before, 0, 8 * size) + bits_of(latest, filled)

  prove every at in 0..8 * size { bit_at(after, at) == bit_at(before, at) }

  prove every at in 0..filled {
    bit_at(after, 8 * size + at) == bit_of(latest, filled - 1 - at)
  } by {
    word = latest <<% (64 - filled)
    prove (8 * size + at) / 8 == size + at / 8 and (8 * size + at) % 8 == at % 8
    prove Int(u8.wrap(word >> (56 - 8 * (at / 8))) >> (7 - at % 8)) % 2
      == Int(has_bit(word, 63 - at))
  }
}

// An arc's strides, and how many of its points come before the offers in question.
data Place { strides: List<Stride>, done: Int }

spec fn steps_of(strides: [Stride]) -> [Step] {
  claim result.size == strides.size
    and every at, stride in strides { result[at] == step_of(stride) }

  strides.map(stride => step_of(stride))
}

spec fn are_for(offers: Offers, strides: [Stride]) -> Bool {
  every at in 0..min(strides.size - 2, window) {
    offers.are_right(at, strides[at], strides[at + 1], strides[at + 2])
  }
}

spec fn has_point(offers: Offers, at: Int, strides: [Stride], point: Int) -> Bool {
  opaque
  0 <= point < strides.size - lead
    and offers.are_right(at, strides[point], strides[point + 1], strides[point + 2])
}

spec fn have_points(offers: Offers, start: Int, end: Int, strides: [Stride], done: Int) -> Bool {
  done >= 0 and every at in start..end { has_point(offers, at, strides, done + at - start) }
}

proof fn offers_are_for_arc(offers: Offers, all: [Stride], start: Size, strides: [Stride]) {
  require are_for(offers, all),
    start + strides.size <= min(all.size, window + lead),
    strides == all[start..start + strides.size]
  claim have_points(offers, start, start + strides.size - lead, strides, 0)
}

proof fn offers_are_for_part(offers: Offers, strides: [Stride], done: Size, size: Size) {
  require done + size + lead <= strides.size, size <= window, are_for(offers, strides[done..])
  claim have_points(offers, 0, size, strides, done)
}

spec fn predictor_for(choice: Choice) -> Predictor {
  claim Int(result) == choice

  if choice == 0 { :straight } else if choice == 1 { :square } else { :parallelogram }
}

spec fn Tables.predictor_bits(self, choice: Choice) -> [Int] {
  @all_words().number_bits(:predictor, u64(choice))
}

spec fn Tables.points_bits(self, choice: Choice, strides: [Stride], count: Int) -> [Int] {
  @all_words().points_bits(predictor_for(choice), steps_of(strides), count)
}

spec fn Costs.are_for(self, tables: Tables, strides: [Stride], count: Int) -> Bool {
  @straight == tables.predictor_bits(0).size + tables.points_bits(0, strides, count).size
    and @square == tables.predictor_bits(1).size + tables.points_bits(1, strides, count).size
    and @parallelogram == tables.predictor_bits(2).size + tables.points_bits(2, strides, count).size
}

spec fn Model.offer_bits(self, row: Int, at: Int) -> [Int] {
  require 0 <= row < 6, 0 <= at < window

  @tables.bits_for(@offers.tokens[row][at], @offers.halves[row][at])
}

proof fn offer_is_spelled(model: Model, row: Int, at: Int, field: Field, number: Int) {
  require model.tables.are_right(), model.offers.has_number(row, at, field, number)
  claim is_half_for(model.offers.tokens[row][at], model.offers.halves[row][at])
  claim model.offer_bits(row, at)
    == model.tables.all_words().number_bits(field, leb128.zigzag(number))
  claim model.offer_bits(row, at).size == model.tables.widths[model.offers.tokens[row][at]]

  number_is_spelled(
    model.tables,
    model.offers.tokens[row][at],
    model.offers.halves[row][at],
    field,
    leb128.zigzag(number),
  )
}

proof fn point_is_spelled(model: Model, choice: Choice, at: Int, strides: [Stride], point: Int) {
  require model.tables.are_right(), 0 <= at < window, has_point(model.offers, at, strides, point)

  spec row = 2 * choice
  claim is_half_for(model.offers.tokens[row][at], model.offers.halves[row][at])
  claim is_half_for(model.offers.tokens[row + 1][at], model.offers.halves[row + 1][at])
  claim model.tables.points_bits(choice, strides, point + 1)
    == model.tables.points_bits(choice, strides, point)
      + model.offer_bits(row, at)
      + model.offer_bits(row + 1, at)
  claim model.point_cost(choice, at)
    == model.offer_bits(row, at).size + model.offer_bits(row + 1, at).size

  heading = Heading { last: step_of(strides[point + 1]), before_last: step_of(strides[point]) }
  (predicted, step) = (predictor_for(choice).predict(heading), step_of(strides[point + 2]))
  offer_is_spelled(model, row, at, fields_for(predicted).0, predicted.residual(step).first)
  offer_is_spelled(model, row + 1, at, fields_for(predicted).1, predicted.residual(step).second)
  prove model.tables.all_words().point_bits(predictor_for(choice), heading, step)
    == model.offer_bits(row, at) + model.offer_bits(row + 1, at)
}

proof fn cheapest_is_added(
  tables: Tables,
  costs: Costs,
  choice: Choice,
  strides: [Stride],
  before: [Int],
  after: [Int],
) {
  require costs.are_for(tables, strides, strides.size - lead), choice == cheapest(costs)
  require after
    == before
      + tables.predictor_bits(choice)
      + tables.points_bits(choice, strides, strides.size - lead)
  claim tables.all_words().add_cheapest(before, steps_of(strides), after)
}
