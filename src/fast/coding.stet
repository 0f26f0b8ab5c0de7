// The second stage of packing, which writes a script's numbers as numbers.stet would, and gives
// each arc its cheapest predictor.
import hint
import /src/huffman { symbol_count }
import /src/numbers { Field, class_of, from_parts, middle_of, middle_width }
import ./learning { Code, Learner, Token, token_count, token_of }
import ./offers { Offers, lanes, make_offers }
import ./scripting { Script, field_of, lead, number_of }

type Model { learner: Learner = Learner {}, tables: Tables = Tables {} }

type Tables {
  // A number takes its token's width, in bits. Those bits are half of it, plus its token's offset.
  widths: [Width; token_count] = [0; token_count],
  offsets: [Int; token_count] = [0; token_count],

  // Only numbers that are too wide for one store need their word by itself.
  words: [u32; token_count] = [0; token_count],
}

type Width = u8 where it < 128
const max_store = 56

inline fn Tables.install(edit self, field: Field, code: Code) {
  for class in 0..symbol_count {
    (word, length) = (Int(code.words[class]), Int(code.lengths[class]))
    token = token_of(field, u8(class))
    width = length + middle_width(class)
    @widths[token] = u8(width)
    @words[token] = u32(word)
    if width <= max_store {
      @offsets[token] = (word << middle_width(class)) - Int(from_parts(class, 0) >> 1)
    }
  }
}

simd fn Model.adapt(edit self) {
  hint.no_inline()
  @learner.adapt((field, code) => @tables.install(field, code))
}

// The end of the output. The last `held` bits of `latest` don't fill a byte yet.
type Pen { latest: u64 = 0, held: Held = 0, size: Size = 0 }
type Held = Int where 0 <= it < 8

inline fn Pen.put_bits(edit self, edit out: [u8], bits: u64, width: Int) {
  require 1 <= width <= max_store

  @latest = (@latest <<% width) | bits
  filled = @held + width
  out.store_be64(@size, @latest <<% (64 - filled))
  @size += filled >> 3
  @held = filled & 7
}

inline fn Pen.put_token(edit self, edit model: Model, edit out: [u8], token: Token, number: u64) {
  width = model.tables.widths[token]
  model.learner.count(token / symbol_count, token)
  if 1 <= width <= max_store {
    @put_bits(edit out, u64(Int(number >> 1) + model.tables.offsets[token]), width)
  } else {
    hint.cold_path()
    middle = middle_width(token % symbol_count)
    @put_bits(edit out, model.tables.words[token], width - middle)
    @put_bits(edit out, middle_of(number) >> 32, middle - 32)
    @put_bits(edit out, middle_of(number) & 0xffff_ffff, 32)
  }
}

pub type Coder { model: Box<Model>, pen: Pen = Pen {}, offers: List<Offers> = [] }

pub fn Coder.new() -> Coder {
  var model = Box.of(Model {})
  for field in Field.all { model.tables.install(field, learning.untrained) }
  Coder { model }
}

// The most bytes that a number can take.
const room_for_number = 11

// Replaces `out` with the whole bytes that a script adds to the stream.
pub simd fn Coder.write(edit self, script: Script, edit out: List<u8>) {
  make_offers(script.strides, edit @offers)
  out.grow_to(room_for_number * (script.items.size + 2 * script.strides.size) + 8, 0)

  var pen = Pen { ..@pen, size: 0 }, next_step: Size = 0
  for item in script.items {
    field = field_of(item)
    number = number_of(item)
    if field is :predictor {
      end = next_step + Int(number)
      pen.put_points(edit @model, edit out, @offers, next_step, end)
      next_step = end + lead
      continue
    }

    if @model.learner.due != 0 and field is :move {
      hint.cold_path()
      @model.adapt()
    }

    pen.put_token(edit @model, edit out, token_of(field, u8(class_of(number))), number)
  }

  out.truncate(pen.size)
  @pen = pen
}

// Returns the bits that haven't been written, padded with zeros to a byte, if there are any.
pub fn Coder.last_byte(self) -> u8? {
  if @pen.held == 0 { none } else { u8.wrap(@pen.latest <<% (8 - @pen.held)) }
}

inline fn Pen.put_points(
  edit self,
  edit model: Model,
  edit out: [u8],
  offers: [Offers],
  start: Size,
  end: Size,
) {
  var straight = Int(model.tables.widths[predictor_token(0)])
  var square = Int(model.tables.widths[predictor_token(1)])
  var parallelogram = Int(model.tables.widths[predictor_token(2)])
  for step in start..end {
    tokens = offers[step / lanes].tokens
    lane = step % lanes
    straight += model.tables.widths[tokens[0][lane]] + model.tables.widths[tokens[1][lane]]
    square += model.tables.widths[tokens[2][lane]] + model.tables.widths[tokens[3][lane]]
    parallelogram += model.tables.widths[tokens[4][lane]] + model.tables.widths[tokens[5][lane]]
  }

  predictor = cheapest(straight, square, parallelogram)
  @put_token(edit model, edit out, predictor_token(predictor), u64(predictor))
  for step in start..end {
    block = offers[step / lanes]
    lane = step % lanes
    for row in 2 * predictor..2 * predictor + 2 {
      @put_token(edit model, edit out, block.tokens[row][lane], block.numbers[row][lane])
    }
  }
}

inline fn predictor_token(predictor: Int) -> Token {
  token_of(:predictor, u8(class_of(u64(predictor))))
}

// Returns the position of the lowest of three costs. A tie goes to the earlier.
inline fn cheapest(straight: Int, square: Int, parallelogram: Int) -> Int {
  claim 0 <= result < 3

  Int(min(square, parallelogram) < straight) * (1 + Int(parallelogram < square))
}
