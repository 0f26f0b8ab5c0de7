// Reads the stream of numbers that numbers.stet describes, with one table lookup for most of them.
import hint
import /src/numbers { Field, from_parts, middle_width }
import ./learning { Class, Code, Learner, field_count, token_count, token_of }

// A cursor holds at least this many bits after `refill`.
const window_bits = 57

// A number is *quick* if its word has up to `index_bits`, and it takes no more bits than this in
// all. Between refills, a caller may read any fields whose limits add up to `window_bits`.
const index_bits = 9

table quick_bits(field: Field) -> QuickWidth {
  :predictor                         => 9
  :ring_count or :leg_count or :move => 14
  else                               => 28
}

type QuickWidth = u8 where it <= 28

// What a number's first bits say about it. A `width` of 0 means that it isn't a quick one.
data Entry { width: QuickWidth, class: Class }

const not_quick = Entry { width: 0, class: 0 }

type Tables {
  entries: [[Entry; 1 << index_bits]; field_count] = [[not_quick; 1 << index_bits]; field_count],

  // A quick number is twice its bits, the word included, with its token's flips applied.
  flips: [Flips; token_count] = [0; token_count],
  codes: [Code; field_count] = [learning.untrained; field_count],
}

type Flips = u64 where it < 1 << 29

inline fn Tables.install(edit self, field: Field, code: Code) {
  edit entries = @entries[Int(field)]
  entries.fill(not_quick)
  for class in reverse code.order {
    (word, length) = (Int(code.words[class]), Int(code.lengths[class]))
    if length > index_bits { break }
    width = length + middle_width(class)
    if width > quick_bits(field) { continue }
    entries.chunk(word, 1 << (index_bits - length)).fill(Entry { width: u8(width), class })
    @flips[token_of(field, class)] = from_parts(class, 0) ^ u64(word << (middle_width(class) + 1))
  }

  @codes[Int(field)] = code
}

// The codes of all fields.
pub type Model { learner: Learner = Learner {}, tables: Tables = Tables {} }

pub fn Model.new() -> Box<Model> {
  var model = Box.of(Model {})
  for field in Field.all { model.tables.install(field, learning.untrained) }
  model
}

// Rebuilds the codes that are due.
pub inline fn Model.adapt(edit self) {
  if @learner.due == 0 { return }
  hint.cold_path()
  @rebuild()
}

simd fn Model.rebuild(edit self) {
  hint.no_inline()
  @learner.adapt((field, code) => @tables.install(field, code))
}

// The fast path doesn't handle this input, so the plain code has to unpack it, or refuse it.
pub data Unusual {}

// A count of bits. A refill fails once it's past the end of the stream, which stops a false count
// before it costs time or memory.
pub type Position = Int where 0 <= it <= 1 << 60

// A place in a stream. It's kept apart from the Model so that it can stay in registers.
pub type Cursor { pub readonly position: Position, window: u64 = 0 }

pub inline fn Cursor.at(position: Position) -> Cursor { Cursor { position } }

pub inline fn Cursor.refill(edit self, input: [u8]) fails Unusual {
  byte = @position >> 3
  if byte + 8 <= input.size {
    @window = input.load_be64(byte) <<% (@position & 7)
  } else {
    hint.cold_path()
    if @position > 8 * input.size { fail Unusual {} }
    @window = word_at(input, byte) <<% (@position & 7)
  }
}

// Past its end, the input reads as zeros.
fn word_at(input: [u8], at: Int) -> u64 {
  hint.no_inline()
  input.be64(at) else input[min(at, input.size)..].load_le64_padded().swap_bytes()
}

// Reads a number that has to fit in 32 bits.
pub inline fn Cursor.get(edit self, edit model: Model, input: [u8], field: Field) -> u32 {
  entry = model.tables.entries[Int(field)][Int(@window >> (64 - index_bits))]
  if entry.width == 0 {
    hint.cold_path()
    return u32.of(@get_slowly(edit model, input, field)) else fail Unusual {}
  }

  @take_quick(edit model, field, entry)
}

// Reads a number of any size.
pub inline fn Cursor.get_wide(edit self, edit model: Model, input: [u8], field: Field) -> u64 {
  entry = model.tables.entries[Int(field)][Int(@window >> (64 - index_bits))]
  if entry.width == 0 {
    hint.cold_path()
    return @get_slowly(edit model, input, field)
  }

  @take_quick(edit model, field, entry)
}

inline fn Cursor.take_quick(edit self, edit model: Model, field: Field, entry: Entry) -> u32 {
  require entry.width > 0

  token = token_of(field, entry.class)
  bits = @window >> (64 - entry.width)
  @window = @window <<% entry.width
  @position += entry.width
  model.learner.count(Int(field), token)
  u32((2 * bits) ^ model.tables.flips[token])
}

inline fn Cursor.get_slowly(edit self, edit model: Model, input: [u8], field: Field) -> u64 {
  (number, end) = read_at(edit model, input, @position, field)
  @position = end
  @refill(input)
  number
}

// Returns a number of any size, and the position after it.
simd fn read_at(edit model: Model, input: [u8], position: Int, field: Field) -> (u64, Int) {
  hint.no_inline()
  code = model.tables.codes[Int(field)]
  class = code.decode(bits_at(input, position))
  model.learner.count(Int(field), token_of(field, class))
  (length, width) = (code.lengths[class], middle_width(class))
  middle = bits_at(input, position + length) >> 1 >> (63 - width)
  (from_parts(class, middle), position + length + width)
}

// Returns the 64 bits from a position on.
inline fn bits_at(input: [u8], position: Int) -> u64 {
  (byte, skipped) = (position >> 3, position & 7)
  (word_at(input, byte) <<% skipped) | (word_at(input, byte + 8) >> 1 >> (63 - skipped))
}
