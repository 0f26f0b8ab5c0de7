// Reads the stream of numbers that entropy_coding.stet describes, with one table lookup for most of
// them.
part proofs/reading

import hint
import cursor/bits { word_matches }
import /src/bitstream { Words, bits_in, bits_join, bits_of, parts_make_number, window_has_bits }
import /src/entropy_coding { Field, from_parts, middle_width, too_many_numbers }
import /src/huffman { symbol_count }
import ./giving_up { GaveUp }
import ./learning { Class, Code, Learner, field_count, token_count, token_of }

// A cursor holds at least this many bits after `refill`.
pub const window_bits = 57

// A number is *quick* if its word has up to `index_bits`, and it takes no more bits than this in
// all. Between refills, a caller may read any fields whose limits add up to `window_bits`.
const index_bits = 9

pub table quick_bits(field: Field) -> QuickWidth {
  :predictor                         => 9
  :ring_count or :leg_count or :move => 14
  else                               => 28
}

type QuickWidth = u8 where it <= 28

// What a number's first bits say about it. A `width` of 0 means that it isn't a quick one.
data Entry { width: QuickWidth, class: Class }

const not_quick = Entry { width: 0, class: 0 }

type Tables {
  entries: [[Entry; 1 << index_bits]; field_count] = [[not_quick; 1 << index_bits]; field_count],

  // A quick number is twice its bits, the word included, with its token's flips applied.
  flips: [Flips; token_count] = [0; token_count],
  codes: [Code; field_count] = [learning.untrained; field_count],
}
  claim every field: Field {
    every index in 0..1 << index_bits {
      is_right(@entries[Int(field)][index], index, field, @codes[Int(field)], @flips)
    }
  }

type Flips = u64 where it < 1 << 29

inline fn Tables.install(edit self, field: Field, code: Code) {
  require code.has_short_words()
  claim never panics

  edit entries = @entries[Int(field)]
  entries.fill(not_quick)
  for class in reverse code.order {
    invariant every index in 0..1 << index_bits {
      is_right(entries[index], index, field, code, @flips)
    }

    invariant every token in 0..token_count {
      token / symbol_count == Int(field) or @flips[token] == (old @flips)[token]
    }

    (word, length) = (Int(code.words[class]), Int(code.lengths[class]))
    if length > index_bits { break }
    width = length + middle_width(class)
    if length == 0 or width > quick_bits(field) { continue }
    entries.chunk(word, 1 << (index_bits - length)).fill(Entry { width: u8(width), class })
    proof flips_are_small(class, word, length)
    @flips[token_of(field, class)] = from_parts(class, 0) ^ u64(word << (middle_width(class) + 1))
  }

  @codes[Int(field)] = code
}

// The codes of all fields.
pub type Model { learner: Learner = Learner.new(), tables: Tables = Tables {} }

pub spec fn Model.words(self) -> Words { words_of(@tables.codes) }

pub fn Model.new() -> Box<Model> {
  var model = Box.of(Model {})
  for field in Field.all { model.tables.install(field, learning.untrained) }
  model
}

// Rebuilds the codes that are due.
pub inline fn Model.adapt(edit self) {
  if @learner.due == 0 { return }
  hint.cold_path()
  @rebuild()
}

simd fn Model.rebuild(edit self) {
  hint.no_inline()
  @learner.adapt((field, code) => if Field.all.get(field) is some(known) {
    @tables.install(known, code)
  })
}

// A count of bits. A refill fails once it's past the end of the stream, which stops a false count
// before it costs time or memory.
pub type Position = Int where 0 <= it <= 1 << 60

// A place in a stream. It's kept apart from the Model so that it can stay in registers.
pub type Cursor {
  pub readonly position: Position,
  window: u64 = 0,
  // how many of the window's bits are sure to be the stream's
  fresh: ProofOnly<Int> = proof_only(0),
}

// Whether at least `count` bits can be read before the next refill.
pub spec fn Cursor.holds(self, input: [u8], count: Int) -> Bool {
  count <= @fresh <= window_bits
    and @position <= 8 * input.size + window_bits - @fresh
    and word_matches(@window, input, @position, @fresh)
}

// Whether the cursor has moved over just the bits of a number, and used no more of its window than
// the field allows.
pub spec fn Cursor.has_read(
  self,
  before: Cursor,
  input: [u8],
  model: Model,
  field: Field,
  number: u64,
) -> Bool {
  before.position < @position
    and bits_in(input, before.position, @position) == model.words().number_bits(field, number)
    and @holds(input, before.fresh - quick_bits(field))
}

pub inline fn Cursor.at(position: Position) -> Cursor { Cursor { position } }

pub inline fn Cursor.refill(edit self, input: [u8]) fails GaveUp {
  claim @position == old @position
  claim if succeeds { @holds(input, window_bits) }

  byte = @position >> 3
  if byte + 8 <= input.size {
    @window = input.load_be64(byte) <<% (@position & 7)
    proof load_matches(input, @position)
  } else {
    hint.cold_path()
    if @position > 8 * input.size { fail GaveUp {} }
    @window = window_at(input, @position)
  }

  @fresh = proof_only(window_bits)
}

// Past its end, the input reads as zeros.
fn window_at(input: [u8], position: Int) -> u64 {
  require position >= 0
  claim word_matches(result, input, position, window_bits)

  hint.no_inline()
  bits.peek_at(input, position)
}

// Reads a number that has to fit in 32 bits.
pub inline fn Cursor.get(edit self, edit model: Model, input: [u8], field: Field) -> u32 {
  claim never panics except [too_many_numbers]
  proved require @holds(input, quick_bits(field))
  claim model.tables == old model.tables
  claim if succeeds { @has_read(old self, input, model, field, result) }

  entry = model.tables.entries[Int(field)][Int(@window >> (64 - index_bits))]
  if entry.width == 0 {
    hint.cold_path()
    return u32.of(@get_slowly(edit model, input, field)) else fail GaveUp {}
  }

  proof entry_has_number(model.tables, field, @window, input, @position, @fresh)
  @take_quick(edit model, field, entry)
}

// Reads a number of any size.
pub inline fn Cursor.get_wide(edit self, edit model: Model, input: [u8], field: Field) -> u64 {
  claim never panics except [too_many_numbers]
  proved require @holds(input, quick_bits(field))
  claim model.tables == old model.tables
  claim if succeeds { @has_read(old self, input, model, field, result) }

  entry = model.tables.entries[Int(field)][Int(@window >> (64 - index_bits))]
  if entry.width == 0 {
    hint.cold_path()
    return @get_slowly(edit model, input, field)
  }

  proof entry_has_number(model.tables, field, @window, input, @position, @fresh)
  @take_quick(edit model, field, entry)
}

inline fn Cursor.take_quick(edit self, edit model: Model, field: Field, entry: Entry) -> u32 {
  require entry.width > 0

  token = token_of(field, entry.class)
  taken = @window >> (64 - entry.width)
  @window = @window <<% entry.width
  @position += entry.width
  @fresh = proof_only(max(@fresh, entry.width) - entry.width)
  model.learner.count(Int(field), token)
  u32((2 * taken) ^ model.tables.flips[token])
}

inline fn Cursor.get_slowly(edit self, edit model: Model, input: [u8], field: Field) -> u64 {
  (number, end) = read_at(edit model, input, @position, field)
  @position = end
  @refill(input)
  number
}

// Returns a number of any size, and the position after it.
simd fn read_at(edit model: Model, input: [u8], position: Int, field: Field) -> (u64, Int) {
  require 0 <= position <= 1 << 60
  claim model.tables == old model.tables
  claim if succeeds {
    position < result.1 <= position + 84
      and bits_in(input, position, result.1) == model.words().number_bits(field, result.0)
  }

  hint.no_inline()
  code = model.tables.codes[Int(field)]
  class = code.decode(window_at(input, position)) else fail GaveUp {}
  model.learner.count(Int(field), token_of(field, class))
  (length, width) = (code.lengths[class], middle_width(class))
  middle = bits_at(input, position + length) >> 1 >> (63 - width)
  proof window_has_bits(bits_at(input, position + length), input, position + length, width)
  proof number_has_bits(model.tables.codes, field, class, middle)
  (from_parts(class, middle), position + length + width)
}

// Returns the 64 bits from a position on.
inline fn bits_at(input: [u8], position: Int) -> u64 {
  require 0 <= position <= 1 << 61
  claim word_matches(result, input, position, 64)

  (high, low) = (window_at(input, position), window_at(input, position + 32))
  both = (high & 0xffff_ffff_0000_0000) | (low >> 32)

  both
}
