// The second stage of packing, which writes a script's numbers as numbers.stet would, and gives
// each arc its cheapest predictor.
import hint
import /src/huffman { symbol_count }
import /src/numbers { Field, class_of, middle_width }
import ./learning { Code, Learner, Token, token_count, token_of }
import ./offers { Offers, window }
import ./scripting { Script, half_of, is_in, lead, token_for }
import ./spots { Stride }

type Tables {
  // A number takes its token's width, in bits. The lowest 64 of those are half of the number, with
  // its token's flips applied.
  widths: [Width; token_count] = [1; token_count],
  flips: [u64; token_count] = [0; token_count],

  // Only numbers that are too wide for one store need their word by itself.
  words: [u32; token_count] = [0; token_count],
}

type Width = u8 where 0 < it < 128
const max_store = 56

// For each class, how many bits follow the word, and the highest bit of half of a number.
const middle_widths: List<u8> = List.filled_by(symbol_count, class => u8(middle_width(class)))
const highest_bits: List<u64> = List.filled_by(symbol_count, class => (u64(1) << (class / 2)) >> 1)

inline fn Tables.install(edit self, field: Field, code: Code) {
  for class in 0..symbol_count {
    token = token_of(field, u8(class))
    @widths[token] = code.lengths[class] + middle_widths[class]
    @flips[token] = (u64(code.words[class]) <<% middle_widths[class]) ^ highest_bits[class]
    @words[token] = code.words[class]
  }
}

// All that a number's bits depend on, in one block.
type Model { learner: Learner = Learner {}, tables: Tables = Tables {}, offers: Offers = Offers {} }

simd fn Model.adapt(edit self) {
  hint.no_inline()
  @learner.adapt((field, code) => @tables.install(field, code))
}

// The end of the output. The last `held` bits of `latest` don't fill a byte yet.
type Pen { latest: u64 = 0, held: Held = 0, size: Size = 0 }
type Held = Int where 0 <= it < 8

inline fn Pen.put_bits(edit self, edit out: [u8], bits: u64, width: Int) {
  require 0 < width <= max_store

  @latest = (@latest <<% width) | bits
  filled = @held + width
  out.store_be64(@size, @latest <<% (64 - filled))
  @size += filled >> 3
  @held = filled & 7
}

inline fn Pen.put(edit self, edit model: Model, edit out: [u8], token: Token, half: u64) {
  width = model.tables.widths[token]
  model.learner.count(token / symbol_count, token)
  if width <= max_store {
    @put_bits(edit out, half ^ model.tables.flips[token], width)
  } else {
    hint.cold_path()
    self = after_wide_number(self, model.tables, edit out, token, half)
  }
}

fn after_wide_number(start: Pen, tables: Tables, edit out: [u8], token: Token, half: u64) -> Pen {
  hint.no_inline()
  class = token % symbol_count
  var pen = start
  pen.put_bits(edit out, tables.words[token], tables.widths[token] - middle_widths[class])
  pen.put_bits(edit out, half ^ highest_bits[class], middle_widths[class])
  pen
}

pub type Coder { model: Box<Model>, pen: Pen = Pen {} }

pub fn Coder.new() -> Coder {
  var model = Box.of(Model {})
  for field in Field.all { model.tables.install(field, learning.untrained) }
  Coder { model }
}

// The most bytes that an item can take, and that a point's two numbers can.
const room_for_item = 10
const room_for_point = 14

// Writes the whole bytes that a script adds to the stream at the start of `buffer`, which grows if
// it has to. Returns how many there are. The last script's last byte is padded with zeros.
pub fn Coder.write(edit self, script: Script, is_last: Bool, edit buffer: List<u8>) -> Size {
  buffer.grow_to(room_for_item * script.items.size + room_for_point * script.strides.size + 16, 0)
  @pen = after_script(Pen { ..@pen, size: 0 }, edit @model.value, edit buffer, script)
  if is_last and @pen.held > 0 { @pen.put_bits(edit buffer, 0, 8 - @pen.held) }
  @pen.size
}

simd fn after_script(start: Pen, edit model: Model, edit out: [u8], script: Script) -> Pen {
  // The next arc's strides start `next` places after those of the offers that have been made.
  var pen = start, offered = -window, next = window
  for item in script.items {
    if is_in(item, :predictor) {
      count = Int(half_of(item))
      if next + count > window {
        hint.cold_path()
        (offered, next) = (offered + next, 0)
        if count > window {
          pen = after_long_arc(pen, edit model, edit out, script.strides[offered..][..lead + count])
          next = lead + count
          continue
        }

        model.offers.make(script.strides[offered..])
      }

      predictor = cheapest(add_costs(model.predictor_costs(), model, next, next + count))
      pen.put_predictor(edit model, edit out, predictor)
      pen.put_points(edit model, edit out, predictor, next, next + count)
      next += count + lead
      continue
    }

    if model.learner.due != 0 and is_in(item, :move) {
      hint.cold_path()
      model.adapt()
    }

    pen.put(edit model, edit out, token_for(item), half_of(item))
  }

  pen
}

// An arc that's longer than the window has its offers made twice, to price it and to write it.
simd fn after_long_arc(start: Pen, edit model: Model, edit out: [u8], strides: [Stride]) -> Pen {
  hint.no_inline()
  count = strides.size - lead
  var costs = model.predictor_costs(), pen = start
  for at in 0..count by window {
    model.offers.make(strides[at..])
    costs = add_costs(costs, model, 0, min(count - at, window))
  }

  pen.put_predictor(edit model, edit out, cheapest(costs))
  for at in 0..count by window {
    model.offers.make(strides[at..])
    pen.put_points(edit model, edit out, cheapest(costs), 0, min(count - at, window))
  }

  pen
}

// The bits that each predictor would take.
data Costs { straight: Int, square: Int, parallelogram: Int }

// A predictor's number. With a number this small, it's also its class.
type Choice = Int where 0 <= it < 3

inline fn Model.predictor_costs(self) -> Costs {
  Costs {
    straight: @tables.widths[token_of(:predictor, 0)],
    square: @tables.widths[token_of(:predictor, 1)],
    parallelogram: @tables.widths[token_of(:predictor, 2)],
  }
}

inline fn add_costs(before: Costs, model: Model, start: Int, end: Int) -> Costs {
  require 0 <= start <= end <= window

  var costs = before
  for at in start..end {
    costs.straight += model.point_cost(0, at)
    costs.square += model.point_cost(1, at)
    costs.parallelogram += model.point_cost(2, at)
  }

  costs
}

inline fn Model.point_cost(self, predictor: Choice, at: Int) -> Int {
  Int(@tables.widths[@offers.tokens[2 * predictor][at]])
    + @tables.widths[@offers.tokens[2 * predictor + 1][at]]
}

// A tie goes to the earlier predictor.
inline fn cheapest(costs: Costs) -> Choice {
  claim every other: Choice { cost_of(costs, result) <= cost_of(costs, other) }
  claim every other: Choice {
    other >= result or cost_of(costs, result) < cost_of(costs, other)
  }

  Costs { straight, square, parallelogram } = costs
  Int(min(square, parallelogram) < straight) << Int(parallelogram < square)
}

fn cost_of(costs: Costs, predictor: Choice) -> Int {
  [costs.straight, costs.square, costs.parallelogram][predictor]
}

inline fn Pen.put_predictor(edit self, edit model: Model, edit out: [u8], predictor: Choice) {
  @put(edit model, edit out, token_of(:predictor, u8(predictor)), u64(predictor >> 1))
}

inline fn Pen.put_points(
  edit self,
  edit model: Model,
  edit out: [u8],
  predictor: Choice,
  start: Int,
  end: Int,
) {
  require 0 <= start <= end <= window

  for at in start..end {
    (first, second) =
      (model.offers.tokens[2 * predictor][at], model.offers.tokens[2 * predictor + 1][at])
    (first_half, second_half) =
      (model.offers.halves[2 * predictor][at], model.offers.halves[2 * predictor + 1][at])
    second_width = model.tables.widths[second]
    width = Int(model.tables.widths[first]) + second_width
    if width > max_store {
      hint.cold_path()
      @put(edit model, edit out, first, first_half)
      @put(edit model, edit out, second, second_half)
      continue
    }

    model.learner.count(first / symbol_count, first)
    model.learner.count(second / symbol_count, second)
    first_bits = first_half ^ model.tables.flips[first]
    @put_bits(
      edit out,
      (first_bits <<% second_width) | (second_half ^ model.tables.flips[second]),
      width,
    )
  }
}
