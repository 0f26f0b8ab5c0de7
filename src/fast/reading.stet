// Reads the stream of numbers that numbers.stet describes, with one table lookup for most of them.
import hint
import /src/numbers { Field, from_parts, middle_width }
import ./learning { Class, Code, Learner, field_count, token_count, token_of }

// A number is *quick* if its word has up to `index_bits`, and it takes up to `quick_bits` in all.
// Two of those fit in the bits that one refill leaves.
const index_bits = 9
const quick_bits = 28

// What a number's first bits say about it. A `width` of 0 means that it isn't a quick one.
data Entry { width: QuickWidth, class: Class }
type QuickWidth = u8 where it <= quick_bits

const not_quick = Entry { width: 0, class: 0 }

pub type Tables {
  entries: [[Entry; 1 << index_bits]; field_count] = [[not_quick; 1 << index_bits]; field_count],

  // A quick number is twice its bits, the word included, plus its token's offset.
  offsets: [Int; token_count] = [0; token_count],
  codes: [Code; field_count] = [learning.untrained; field_count],
}

simd fn Tables.install(edit self, field: Field, code: Code) {
  edit entries = @entries[Int(field)]
  var filled = 0
  code.each_word((class, word, length) => {
    if length > index_bits { return }
    width = length + middle_width(class)
    end = (word + 1) << (index_bits - length)
    entries[filled..end].fill(
      if width > quick_bits { not_quick } else { Entry { width: u8(width), class } }
    )
    filled = end
    if width <= quick_bits {
      @offsets[token_of(field, class)] =
        Int(from_parts(class, 0)) - (word << (middle_width(class) + 1))
    }
  })

  entries[filled..].fill(not_quick)
  @codes[Int(field)] = code
}

// The codes of all fields.
pub type Model { learner: Learner = Learner {}, tables: Tables = Tables {} }

pub fn Model.new() -> Box<Model> {
  var model = Box.of(Model {})
  for field in Field.all { model.tables.install(field, learning.untrained) }
  model
}

fn Model.adapt(edit self) {
  hint.no_inline()
  @learner.adapt((field, code) => @tables.install(field, code))
}

// A place in a stream. It's kept apart from the Model so that it can stay in registers. The stream
// reads as zeros past its end, so the caller has to compare `position` with the stream's size.
pub type Cursor {
  // The next bits, of which `held` are counted as read from the bytes before `next_byte`.
  window: u64 = 0,
  held: Held = 0,
  next_byte: Size = 0,

  // This is negative if a code may be due to be rebuilt.
  due: Int = -1,
}

type Held = Int where 0 <= it < 64

pub inline fn Cursor.at(input: [u8], position: Size) -> Cursor {
  var cursor = Cursor {}
  cursor.seek(input, position)
  cursor
}

inline fn Cursor.seek(edit self, input: [u8], position: Size) {
  @window = word_at(input, position / 8) <<% (position % 8)
  @held = 56 - position % 8
  @next_byte = position / 8 + 7
}

// Returns how many bits have been read.
pub inline fn Cursor.position(self) -> Size { 8 * @next_byte - @held }

inline fn word_at(input: [u8], at: Size) -> u64 {
  if at + 8 <= input.size { return input.load_be64(at) }
  hint.cold_path()
  last_word(input, at)
}

fn last_word(input: [u8], at: Size) -> u64 {
  hint.no_inline()
  input[min(at, input.size)..].load_le64_padded().swap_bytes()
}

inline fn Cursor.refill(edit self, input: [u8]) {
  claim @held >= 56

  @window |= word_at(input, @next_byte) >> @held
  @next_byte += (63 - @held) >> 3
  @held |= 56
}

// Reads a number from the bits that are held.
inline fn Cursor.take_number(edit self, edit model: Model, input: [u8], field: Field) -> u64 {
  require @held >= quick_bits

  entry = model.tables.entries[Int(field)][Int(@window >> (64 - index_bits))]
  if entry.width == 0 {
    hint.cold_path()
    (number, end) = read_slowly(edit model, input, @position(), field)
    @seek(input, end)
    @due = -1
    return number
  }

  token = token_of(field, entry.class)
  bits = Int(@window >> (64 - entry.width))
  @window = @window <<% entry.width
  @held -= entry.width
  @due |= model.learner.count(Int(field), token)
  u64(2 * bits + model.tables.offsets[token])
}

// Returns a number of any size, and the position after it.
fn read_slowly(edit model: Model, input: [u8], position: Size, field: Field) -> (u64, Size) {
  hint.no_inline()
  (class, length) = model.tables.codes[Int(field)].decode(bits_at(input, position))
  _ = model.learner.count(Int(field), token_of(field, class))
  width = middle_width(class)
  middle = bits_at(input, position + length) >> 1 >> (63 - width)
  (from_parts(class, middle), position + length + width)
}

// Returns the 64 bits from a position on.
fn bits_at(input: [u8], position: Size) -> u64 {
  skipped = position % 8
  (word_at(input, position / 8) <<% skipped)
    | (word_at(input, position / 8 + 8) >> 1 >> (63 - skipped))
}

pub inline fn Cursor.get(edit self, edit model: Model, input: [u8], field: Field) -> u64 {
  @refill(input)
  @take_number(edit model, input, field)
}

pub inline fn Cursor.get_two(
  edit self,
  edit model: Model,
  input: [u8],
  first_field: Field,
  second_field: Field,
) -> (u64, u64) {
  @refill(input)
  first = @take_number(edit model, input, first_field)
  second = @take_number(edit model, input, second_field)
  (first, second)
}

// Rebuilds the codes that are due.
pub inline fn Cursor.adapt(edit self, edit model: Model) {
  if @due >= 0 { return }
  hint.cold_path()
  model.adapt()
  @due = 0
}
