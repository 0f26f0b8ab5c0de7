// Writes and reads a stream of 64-bit numbers, in few bits for the sizes that are common.
//
// A number is the Huffman word of its class, and then the bits that the class leaves open. Each
// field has a code of its own, which both sides learn from the numbers so far, so a file needs no
// tables. The codes only change in `adapt`, so until then a number's cost is known exactly.
import cursor
import leb128
import cursor/bits
import ./huffman { Code, Symbol, Weights }

// What a number stands for. FORMAT.md says where each one is used.
pub type Field =
  | parcel_count
  | ring_count
  | start
  | jump
  | leg_count
  | start_offset
  | move
  | ending
  | predictor
  | blind
  | straight_run
  | straight_miss
  | square_run
  | square_miss
  | parallelogram_miss

// A class gives a number's width and its lowest bit, which is the sign of a zigzagged one.
pub fn class_of(number: u64) -> Symbol { 2 * (number >> 1).bit_width() + Int(number & 1) }

// Returns how many bits lie between the highest and the lowest of a number in this class.
pub fn middle_width(class: Symbol) -> Int { max(class / 2 - 1, 0) }

pub fn middle_of(number: u64) -> u64 {
  claim from_parts(class_of(number), result) == number by bits
  claim result >> middle_width(class_of(number)) == 0 by bits

  (number >> 1) & ((u64(1) << middle_width(class_of(number))) - 1)
}

pub fn from_parts(class: Symbol, middle: u64) -> u64 {
  highest = if class < 2 { u64(0) } else { u64(1) << (class / 2) }
  highest | (middle <<% 1) | u64(class % 2)
}

// A class that hasn't been seen has a weight of 1, and gains this much each time that it is.
pub const weight_per_use = 16

// A code is rebuilt after this many uses, then after twice as many, and so on up to the longest.
pub const first_interval = 2
pub const longest_interval = 2048

type Learner {
  code: Code,
  weights: Weights = [1; huffman.symbol_count],
  uses: Int = 0,  // since the code was built
  interval: Int = first_interval,
}

fn Learner.rebuild(edit self) {
  // Halving also lets the code follow the data, as it passes from a town into farmland.
  while @weights.sum() > huffman.max_total_weight {
    for edit weight in @weights { weight = (weight + 1) / 2 }
  }

  @code = Code.new(@weights)
  @uses = 0
  @interval = min(2 * @interval, longest_interval)
}

const untrained = Learner { code: Code.new([1; huffman.symbol_count]) }

// The codes of all fields. `is_stale` says that at least one is due to be rebuilt.
type Model { learners: List<Learner>, is_stale: Bool = false }

fn Model.new() -> Model { Model { learners: List.filled(Field.all.size, untrained) } }

fn Model.code(self, field: Field) -> read Code { @learners[Int(field)].code }

fn Model.count(edit self, field: Field, class: Symbol) {
  edit learner = @learners[Int(field)]
  learner.weights[class] += weight_per_use
  learner.uses += 1
  if learner.uses == learner.interval { @is_stale = true }
}

fn Model.adapt(edit self) {
  if not @is_stale { return }
  for edit learner in @learners {
    if learner.uses >= learner.interval { learner.rebuild() }
  }

  @is_stale = false
}

pub type Writer { model: Model, output: bits.Writer }

// Returns a writer whose numbers follow the bytes of `header`.
pub fn Writer.new(take header: List<u8>) -> Writer {
  Writer { model: Model.new(), output: bits.Writer.append_to(header) }
}

// Returns how many bits `put` would write.
pub fn Writer.cost(self, field: Field, number: u64) -> Int {
  class = class_of(number)
  @model.code(field).length(class) + middle_width(class)
}

pub fn Writer.signed_cost(self, field: Field, number: Int) -> Int {
  @cost(field, leb128.zigzag(number))
}

pub fn Writer.put(edit self, field: Field, number: u64) {
  class = class_of(number)
  code = @model.code(field)
  @output.put(code.word(class), code.length(class))

  middle = Int(middle_of(number))
  width = middle_width(class)
  if width > 32 { @output.put(middle >> 32, width - 32) }
  @output.put(middle, min(width, 32))
  @model.count(field, class)
}

pub fn Writer.put_signed(edit self, field: Field, number: Int) {
  @put(field, leb128.zigzag(number))
}

// Rebuilds the codes that are due. The reader has to do so at the same places in the stream.
pub fn Writer.adapt(edit self) { @model.adapt() }

// Returns the header and the numbers, padded with zeros to a whole byte.
pub fn Writer.finish(take self) -> List<u8> { (take @output).finish() }

pub type Reader { model: Model, input: bits.Reader }

pub fn Reader.new(bytes: [u8]) -> Reader {
  Reader { model: Model.new(), input: bits.reader(bytes) }
}

// One peek gives this many bits, which hold all but the largest numbers.
const window_bits = 57

// Fails if the stream stops in the middle of the number.
pub fn Reader.get(edit self, field: Field) -> u64 fails cursor.Error {
  window = @input.peek()
  (class, length) = @model.code(field).decode(window)
  width = middle_width(class)
  middle = if length + width <= window_bits {
    @input.skip(length + width)
    (window >> (64 - length - width)) & ((u64(1) << width) - 1)
  } else {
    @input.skip(length)
    high = @input.unsigned(width - 32)
    (u64(high) << 32) | u64(@input.unsigned(32))
  }

  @model.count(field, class)
  from_parts(class, middle)
}

pub fn Reader.get_signed(edit self, field: Field) -> Int { leb128.from_zigzag(@get(field)) }

pub fn Reader.adapt(edit self) { @model.adapt() }

// Whether only the padding is left.
pub fn Reader.is_at_end(self) -> Bool { @input.remaining() < 8 and @input.peek() == 0 }
