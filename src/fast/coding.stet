// The second stage of packing, which writes a script's numbers as entropy_coding.stet would, and
// gives each arc its cheapest predictor.
part proofs/coding

import hint
import leb128
import cursor/bits { bit_at }
import /src/bitstream { Words, bit_of, bits_in, bits_join, bits_of }
import /src/corners { fields_for }
import /src/entropy_coding { Field, class_of, middle_of, middle_width }
import /src/prediction { Heading, Predictor, Step }
import /src/huffman { symbol_count }
import ./learning { Code, Learner, Token, field_count, stand_for, token_count, token_of }
import ./offers { Offers, window }
import ./scripting { Script, half_of, is_in, lead, token_for }
import ./spots { Stride, step_of }

type Tables {
  // A number takes its token's width, in bits. The lowest 64 of those are half of the number, with
  // its token's flips applied.
  widths: [Width; token_count] = [1; token_count],
  flips: [u64; token_count] = [0; token_count],

  // Only numbers that are too wide for one store need their word by itself.
  words: [u32; token_count] = [0; token_count],
}

type Width = u8 where 0 < it < 128
const max_store = 56

// For each class, how many bits follow the word, and the highest bit of half of a number.
const middle_widths: List<u8> = List.filled_by(symbol_count, class => u8(middle_width(class)))
const highest_bits: List<u64> = List.filled_by(symbol_count, class => (u64(1) << (class / 2)) >> 1)

inline fn Tables.install(edit self, field: Int, code: Code) {
  require 0 <= field < field_count, code.has_short_words()
  claim every token in 0..token_count {
    if token / symbol_count == field {
      @is_right(token)
        and @word(token)
          == bits_of(code.words[token % symbol_count], code.lengths[token % symbol_count])
    } else {
      @has_same(token, old self)
    }
  }

  for class in 0..symbol_count {
    token = field * symbol_count + class
    @widths[token] = code.lengths[class] + middle_widths[class]
    @flips[token] = (u64(code.words[class]) <<% middle_widths[class]) ^ highest_bits[class]
    @words[token] = code.words[class]
  }
}

// All that a number's bits depend on, in one block.
type Model {
  learner: Learner = Learner.new(),
  tables: Tables = Tables {},
  offers: Offers = Offers {},
}

simd fn Model.adapt(edit self) {
  proved require @tables.are_right()
  claim @tables.are_right() and @offers == old @offers

  hint.no_inline()
  @learner.adapt((field, code) => { @tables.install(field, code) })
}

// The end of the output. The last `held` bits of `latest` don't fill a byte yet.
type Pen { latest: u64 = 0, held: Held = 0, size: Size = 0 }
type Held = Int where 0 <= it < 8

// The bits that have been written to this buffer, and any that were held over from the last.
spec fn Pen.stream(self, out: [u8]) -> [Int] {
  bits_in(out, 0, 8 * @size) + bits_of(@latest, @held)
}

inline fn Pen.put_bits(edit self, edit out: [u8], bits: u64, width: Int) {
  require 0 < width <= max_store
  claim if bits >> width == 0 { @stream(out) == old @stream(out) + bits_of(bits, width) }

  @latest = (@latest <<% width) | bits
  filled = @held + width
  out.store_be64(@size, @latest <<% (64 - filled))
  proof if bits >> width == 0 { bits_join(old @latest, @held, bits, width) }
  proof store_adds_bits(old out, out, @size, @latest, filled)
  @size += filled >> 3
  @held = filled & 7
}

inline fn Pen.put(edit self, edit model: Model, edit out: [u8], token: Token, half: u64) {
  claim model.tables == old model.tables and model.offers == old model.offers
  claim if model.tables.are_right() and is_half_for(token, half) {
    @stream(out) == old @stream(out) + model.tables.bits_for(token, half)
  }

  proof if model.tables.are_right() and is_half_for(token, half) {
    flips_give_bits(model.tables, token, half)
  }

  width = model.tables.widths[token]
  model.learner.count(token / symbol_count, token)
  if width <= max_store {
    @put_bits(edit out, half ^ model.tables.flips[token], width)
  } else {
    hint.cold_path()
    self = after_wide_number(self, model.tables, edit out, token, half)
  }
}

fn after_wide_number(start: Pen, tables: Tables, edit out: [u8], token: Token, half: u64) -> Pen {
  spec middle = half ^ highest_bits[token % symbol_count]
  spec width = middle_widths[token % symbol_count]
  claim if tables.is_right(token) and middle >> width == 0 {
    result.stream(out) == start.stream(old out) + tables.word(token) + bits_of(middle, width)
  }

  hint.no_inline()
  class = token % symbol_count
  var pen = start
  pen.put_bits(edit out, tables.words[token], tables.widths[token] - middle_widths[class])
  pen.put_bits(edit out, half ^ highest_bits[class], middle_widths[class])
  pen
}

pub type Coder { model: Box<Model>, pen: Pen = Pen {} }
  claim @model.tables.are_right()

pub fn Coder.new() -> Coder {
  var model = Box.of(Model {})
  for field in 0..field_count {
    invariant every token in 0..field * symbol_count { model.tables.is_right(token) }

    model.tables.install(field, learning.untrained)
  }

  Coder { model }
}

// The most bytes that an item can take, and that a point's two numbers can.
const room_for_item = 10
const room_for_point = 14

// Writes the whole bytes that a script adds to the stream at the start of `buffer`, which grows if
// it has to. Returns how many there are. The last script's last byte is padded with zeros.
pub fn Coder.write(edit self, script: Script, is_last: Bool, edit buffer: List<u8>) -> Size {
  buffer.grow_to(room_for_item * script.items.size + room_for_point * script.strides.size + 16, 0)
  @pen = after_script(Pen { ..@pen, size: 0 }, edit @model.value, edit buffer, script)
  if is_last and @pen.held > 0 { @pen.put_bits(edit buffer, 0, 8 - @pen.held) }
  @pen.size
}

simd fn after_script(start: Pen, edit model: Model, edit out: [u8], script: Script) -> Pen {
  proved require model.tables.are_right()
  claim model.tables.are_right()

  // The next arc's strides start `next` places after those of the offers that have been made.
  var pen = start, offered = -window, next = window
  for item in script.items {
    invariant model.tables.are_right() and next >= 0 and offered + next >= 0
    invariant next >= window
      or 0 <= offered <= script.strides.size and are_for(model.offers, script.strides[offered..])

    if is_in(item, :predictor) {
      count = Int(half_of(item))
      strides = script.strides[offered + next..][..lead + count]
      if next + count > window {
        hint.cold_path()
        (offered, next) = (offered + next, 0)
        if count > window {
          pen = after_long_arc(pen, edit model, edit out, strides)
          next = lead + count
          continue
        }

        model.offers.make(script.strides[offered..])
      }

      proof if count > 0 {
        offers_are_for_arc(model.offers, script.strides[offered..], next, strides)
      }

      pen.put_arc(edit model, edit out, strides, next)
      next += count + lead
      continue
    }

    if model.learner.due != 0 and is_in(item, :move) {
      hint.cold_path()
      model.adapt()
    }

    pen.put(edit model, edit out, token_for(item), half_of(item))
  }

  pen
}

// Writes an arc whose offers are at `start`.
inline fn Pen.put_arc(edit self, edit model: Model, edit out: [u8], strides: [Stride], start: Int) {
  proved require model.tables.are_right(), strides.size >= lead
  proved require have_points(model.offers, start, start + strides.size - lead, strides, 0)
  claim model.tables == old model.tables and model.offers == old model.offers
  claim model.tables.all_words().add_cheapest(old @stream(out), steps_of(strides), @stream(out))

  end = start + strides.size - lead
  costs =
    add_costs(model.predictor_costs(), model, start, end, proof_only(Place { strides, done: 0 }))
  predictor = cheapest(costs)
  @put_predictor(edit model, edit out, predictor)
  @put_points(edit model, edit out, predictor, start, end, proof_only(Place { strides, done: 0 }))
  proof cheapest_is_added(model.tables, costs, predictor, strides, old @stream(out), @stream(out))
}

// An arc that's longer than the window has its offers made twice, to price it and to write it.
simd fn after_long_arc(start: Pen, edit model: Model, edit out: [u8], strides: [Stride]) -> Pen {
  proved require model.tables.are_right(), strides.size >= lead
  claim model.tables == old model.tables
  claim model.tables.all_words()
    .add_cheapest(start.stream(old out), steps_of(strides), result.stream(out))

  hint.no_inline()
  count = strides.size - lead
  var costs = model.predictor_costs(), pen = start
  var at = 0
  while at < count {
    size = min(count - at, window)
    model.offers.make(strides[at..])
    proof offers_are_for_part(model.offers, strides, at, size)
    costs = add_costs(costs, model, 0, size, proof_only(Place { strides, done: at }))
    at += size
  }

  predictor = cheapest(costs)
  pen.put_predictor(edit model, edit out, predictor)
  spec head = pen.stream(out)
  at = 0
  while at < count {
    invariant pen.stream(out) == head + model.tables.points_bits(predictor, strides, at)

    size = min(count - at, window)
    model.offers.make(strides[at..])
    pen.put_points(
      edit model,
      edit out,
      predictor,
      0,
      size,
      proof_only(Place { strides, done: at }),
    )
    at += size
  }

  proof cheapest_is_added(
    model.tables,
    costs,
    predictor,
    strides,
    start.stream(old out),
    pen.stream(out),
  )
  pen
}

// The bits that each predictor would take.
data Costs { straight: Int, square: Int, parallelogram: Int }

// A predictor's number. With a number this small, it's also its class.
type Choice = Int where 0 <= it < 3

inline fn Model.predictor_costs(self) -> Costs {
  claim if @tables.are_right() {
    every choice: Choice {
      cost_of(result, choice) == @tables.predictor_bits(choice).size
    }
  }

  Costs {
    straight: @tables.widths[token_of(:predictor, 0)],
    square: @tables.widths[token_of(:predictor, 1)],
    parallelogram: @tables.widths[token_of(:predictor, 2)],
  }
}

inline fn add_costs(
  before: Costs,
  model: Model,
  start: Int,
  end: Int,
  place: ProofOnly<Place>,
) -> Costs {
  require 0 <= start <= end <= window
  proved require model.tables.are_right(),
    have_points(model.offers, start, end, place.strides, place.done)
  proved require before.are_for(model.tables, place.strides, place.done)
  claim result.are_for(model.tables, place.strides, place.done + end - start)

  var costs = before
  for at in start..end {
    spec point = place.done + at - start
    proof {
      point_is_spelled(model, 0, at, place.strides, point)
      point_is_spelled(model, 1, at, place.strides, point)
      point_is_spelled(model, 2, at, place.strides, point)
    }

    costs.straight += model.point_cost(0, at)
    costs.square += model.point_cost(1, at)
    costs.parallelogram += model.point_cost(2, at)
  }

  costs
}

inline fn Model.point_cost(self, predictor: Choice, at: Int) -> Int {
  Int(@tables.widths[@offers.tokens[2 * predictor][at]])
    + @tables.widths[@offers.tokens[2 * predictor + 1][at]]
}

// A tie goes to the earlier predictor.
inline fn cheapest(costs: Costs) -> Choice {
  claim every other: Choice { cost_of(costs, result) <= cost_of(costs, other) }
  claim every other: Choice {
    other >= result or cost_of(costs, result) < cost_of(costs, other)
  }

  // The winner changes from arc to arc, so a branch would often be mispredicted. The first
  // comparison gives 0 for straight and 1 for square, and the shift turns that 1 into 2 for a
  // parallelogram.
  Costs { straight, square, parallelogram } = costs
  Int(min(square, parallelogram) < straight) << Int(parallelogram < square)
}

fn cost_of(costs: Costs, predictor: Choice) -> Int {
  [costs.straight, costs.square, costs.parallelogram][predictor]
}

inline fn Pen.put_predictor(edit self, edit model: Model, edit out: [u8], predictor: Choice) {
  claim model.tables == old model.tables and model.offers == old model.offers
  claim if model.tables.are_right() {
    @stream(out) == old @stream(out) + model.tables.predictor_bits(predictor)
  }

  @put(edit model, edit out, token_of(:predictor, u8(predictor)), u64(predictor >> 1))
}

inline fn Pen.put_points(
  edit self,
  edit model: Model,
  edit out: [u8],
  predictor: Choice,
  start: Int,
  end: Int,
  place: ProofOnly<Place>,
) {
  require 0 <= start <= end <= window
  proved require model.tables.are_right(),
    have_points(model.offers, start, end, place.strides, place.done)
  spec earlier = (old model).tables.points_bits(predictor, place.strides, place.done)
  claim model.tables == old model.tables and model.offers == old model.offers
  claim earlier.is_prefix_of(
    model.tables.points_bits(predictor, place.strides, place.done + end - start)
  )
  claim @stream(out)
    == old @stream(out)
      + model.tables.points_bits(predictor, place.strides, place.done + end - start)[earlier.size..]

  spec var added = List<Int>()
  for at in start..end {
    invariant @stream(out) == old @stream(out) + added
    invariant model.tables.points_bits(predictor, place.strides, place.done + at - start)
      == earlier + added

    proof point_is_spelled(model, predictor, at, place.strides, place.done + at - start)
    spec added =
      added + model.offer_bits(2 * predictor, at) + model.offer_bits(2 * predictor + 1, at)
    (first, second) =
      (model.offers.tokens[2 * predictor][at], model.offers.tokens[2 * predictor + 1][at])
    (first_half, second_half) =
      (model.offers.halves[2 * predictor][at], model.offers.halves[2 * predictor + 1][at])
    second_width = model.tables.widths[second]
    width = Int(model.tables.widths[first]) + second_width
    if width > max_store {
      hint.cold_path()
      @put(edit model, edit out, first, first_half)
      @put(edit model, edit out, second, second_half)
      continue
    }

    model.learner.count(first / symbol_count, first)
    model.learner.count(second / symbol_count, second)
    first_bits = first_half ^ model.tables.flips[first]
    proof two_numbers_join(model.tables, first, first_half, second, second_half)
    @put_bits(
      edit out,
      (first_bits <<% second_width) | (second_half ^ model.tables.flips[second]),
      width,
    )
  }
}
