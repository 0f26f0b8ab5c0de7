// Writes and reads a stream of 64-bit numbers, in few bits for the sizes that are common.
//
// A number is the Huffman word of its class, and then the bits that the class leaves open. Each
// field has a code of its own, which both sides learn from the numbers so far, so a file needs no
// tables. The codes only change in `adapt`, so until then a number's cost is known exactly.
part proofs/entropy_coding

import leb128
import cursor/bits
import ./bitstream { Words, bits_in, bits_join, bits_of, window_has_bits }
import ./huffman { Code, Symbol, Weights, symbol_count }

// What a number stands for. FORMAT.md says where each one is used.
pub type Field =
  | parcel_count
  | ring_count
  | start
  | jump
  | leg_count
  | start_offset
  | move
  | ending
  | predictor
  | blind
  | straight_run
  | straight_miss
  | square_run
  | square_miss
  | parallelogram_miss

// A class gives a number's width and its lowest bit, which is the sign of a zigzagged one.
pub fn class_of(number: u64) -> Symbol { 2 * (number >> 1).bit_width() + Int(number & 1) }

// Returns how many bits lie between the highest and the lowest of a number in this class.
pub fn middle_width(class: Symbol) -> Int { max(class / 2 - 1, 0) }

pub fn middle_of(number: u64) -> u64 {
  claim from_parts(class_of(number), result) == number by bits
  claim result >> middle_width(class_of(number)) == 0 by bits

  (number >> 1) & ((u64(1) << middle_width(class_of(number))) - 1)
}

pub fn from_parts(class: Symbol, middle: u64) -> u64 {
  highest = if class < 2 { u64(0) } else { u64(1) << (class / 2) }
  highest | (middle <<% 1) | u64(class % 2)
}

// A class that hasn't been seen has a weight of 1, and gains this much each time that it is.
pub const weight_per_use = 16

// A code is rebuilt after this many uses, then after twice as many, and so on up to the longest.
pub const first_interval = 2
pub const longest_interval = 2048

type Learner {
  code: Code,
  weights: Weights = [1; huffman.symbol_count],
  uses: Int = 0,  // since the code was built
  interval: Int = first_interval,
}
  claim 0 <= @uses <= max_count and 0 <= @interval <= longest_interval
  claim every weight in @weights { 0 < weight <= max_count }

// No count gets this high in a stream of less than 256 TB.
pub const max_count = 1 << 55

pub type Weight = Int where 0 < it <= max_count

pub fn too_many_numbers() -> never { panic("a stream has fewer than 2^51 numbers") }

fn Learner.count(edit self, class: Symbol) {
  claim @code == old @code

  if max(@weights[class], @uses) > max_count - weight_per_use { too_many_numbers() }
  @weights[class] += weight_per_use
  @uses += 1
}

fn Learner.rebuild(edit self) {
  claim never panics

  // Halving also lets the code follow the data, as it passes from a town into farmland.
  while total_of(@weights) > huffman.max_total_weight {
    for edit weight in @weights { weight = (weight + 1) / 2 }
  }

  @code = Code.new(@weights)
  @uses = 0
  @interval = min(2 * @interval, longest_interval)
}

pub inline fn total_of(weights: [Int]) -> Int {
  proved require weights.size == symbol_count
  proved require every weight in weights { 0 < weight <= max_count }
  claim never panics
  claim result == weights.sum()

  var total = 0
  for weight in weights { total += weight }

  total
}

const untrained = Learner { code: Code.new([1; huffman.symbol_count]) }

// The codes of all fields. `is_stale` says that at least one is due to be rebuilt.
type Model { learners: List<Learner>, is_stale: Bool = false }
  claim @learners.size == Field.all.size

fn Model.new() -> Model { Model { learners: List.filled(Field.all.size, untrained) } }

fn Model.code(self, field: Field) -> read Code { @learners[Int(field)].code }

fn Model.count(edit self, field: Field, class: Symbol) {
  claim @words() == old @words()

  edit learner = @learners[Int(field)]
  learner.count(class)
  if learner.uses == learner.interval { @is_stale = true }
}

fn Model.adapt(edit self) {
  if not @is_stale { return }
  for edit learner in @learners {
    if learner.uses >= learner.interval { learner.rebuild() }
  }

  @is_stale = false
}

// What a writer does, and a reader has to do in the same order.
pub type Event = number(Field, u64) | adapt

// The last `held` bits of `latest` don't fill a byte yet.
type Output { bytes: List<u8> = [], latest: u64 = 0, held: Held = 0 }
type Held = Int where 0 <= it < 8

spec fn Output.stream(self) -> [Int] {
  bits_in(@bytes, 0, 8 * @bytes.size) + bits_of(@latest, @held)
}

fn Output.put(edit self, value: u64, width: Int) {
  require 0 <= width <= 32
  proved require value >> width == 0
  claim @stream() == old @stream() + bits_of(value, width)

  proof bits_join(@latest, @held, value, width)
  @latest = (@latest <<% width) | value
  var held = @held + width
  while held >= 8 {
    invariant 0 <= held <= 40
      and bits_in(@bytes, 0, 8 * @bytes.size) + bits_of(@latest, held)
        == old @stream() + bits_of(value, width)

    proof byte_is_moved(@bytes, @latest, held)
    held -= 8
    @bytes.push(u8.wrap(@latest >> held))
  }

  @held = held
}

pub type Writer {
  model: Model = Model.new(),
  output: Output = Output {},
  pub readonly log: ProofOnly<List<Event>> = proof_only([]),
}
  claim model_after(@log) == @model and @output.stream() == bits_for(@log)

pub fn Writer.new() -> Writer {
  claim result.log.size == 0

  Writer {}
}

// The bits that have been written.
pub spec fn Writer.stream(self) -> [Int] { @output.stream() }

pub spec fn Writer.words(self) -> Words {
  claim result == words_after(@log)

  @model.words()
}

// Returns how many bits `put` would write.
pub fn Writer.cost(self, field: Field, number: u64) -> Int {
  claim result == @words().number_bits(field, number).size

  class = class_of(number)
  @model.code(field).length(class) + middle_width(class)
}

pub fn Writer.put(edit self, field: Field, number: u64) {
  claim @stream() == old @stream() + @words().number_bits(field, number)
  claim @words() == old @words() and @log == old @log + [:number(field, number)]

  class = class_of(number)
  code = @model.code(field)
  proof {
    code.word_fits(class)
    word_is_listed(@model, field, number)
  }

  @output.put(code.word(class), code.length(class))

  middle = middle_of(number)
  width = middle_width(class)
  if width > 32 {
    proof halves_make_middle(middle, width)
    @output.put(middle >> 32, width - 32)
    @output.put(middle & 0xffff_ffff, 32)
  } else {
    @output.put(middle, width)
  }

  @model.count(field, class)
  prove (old @model).after(:number(field, number)) == @model
  proof one_more_event(@log, :number(field, number))
  @log = proof_only(@log + [:number(field, number)])
}

pub fn Writer.put_signed(edit self, field: Field, number: Int) {
  @put(field, leb128.zigzag(number))
}

// Rebuilds the codes that are due. The reader has to do so at the same places in the stream.
pub fn Writer.adapt(edit self) {
  claim @log == old @log + [:adapt]

  @model.adapt()
  @log = proof_only(@log + [:adapt])
}

// Returns the numbers, padded with zeros to a whole byte.
pub fn Writer.finish(take self) -> List<u8> {
  claim is_stream_for(result, old @log)

  var output = take @output
  padding = (8 - output.held) % 8
  output.put(0, padding)
  take output.bytes
}

// The stream stops in the middle of a number.
pub data CutShort {}

// For proofs, `plan` is what the writer is thought to have done, and `log` is what has been read.
pub type Reader {
  model: Model = Model.new(),
  bytes: [u8],
  position: Int = 0,
  pub readonly plan: ProofOnly<List<Event>>,
  pub readonly log: ProofOnly<List<Event>> = proof_only([]),
}
  claim 0 <= @position <= 8 * @bytes.size

pub fn no_plan() -> ProofOnly<List<Event>> { proof_only([]) }

pub fn Reader.new(bytes: [u8], plan: ProofOnly<List<Event>> = no_plan()) -> Reader {
  claim result.plan == plan and result.log.size == 0
  claim if is_stream_for(bytes, plan) { result.is_on_plan() }

  Reader { bytes, plan }
}

// Whether the stream is the plan's, and the reader is where the writer was after the same events.
pub spec fn Reader.is_on_plan(self) -> Bool {
  opaque
  is_stream_for(@bytes, @plan)
    and @log.is_prefix_of(@plan)
    and model_after(@log) == @model
    and @position == bits_for(@log).size
}

// Whether the reader is on plan, and that goes on to `log`.
pub spec fn Reader.is_bound_for(self, log: [Event]) -> Bool {
  @is_on_plan() and log.is_prefix_of(@plan)
}

pub spec fn Reader.has_reached(self, log: [Event]) -> Bool { @is_on_plan() and @log == log }

pub fn Reader.get(edit self, field: Field) -> u64 fails CutShort {
  claim never panics except [too_many_numbers]
  claim @plan == old @plan

  // It gets the number that was put, whatever the codes have learned by now.
  claim if (old self).is_on_plan()
      and @plan.get(old @log.size) is some(:number(planned, number))
      and planned == field {
    succeeds and result == number and @has_reached(old @log + [:number(field, number)])
  }

  window = bits.peek_at(@bytes, @position)
  (class, length) = @model.code(field).decode(window)
  width = middle_width(class)
  middle = bits_at(@bytes, @position + length, width)
  proof if @is_on_plan()
      and @plan.get(@log.size) is some(:number(planned, number))
      and planned == field {
    planned_number_is_next(self, field, number)
    number_is_found(@model, field, number, @bytes, @position, window, class, middle)
  }

  if @position + length + width > 8 * @bytes.size { fail CutShort {} }
  @position += length + width
  @model.count(field, class)
  found = from_parts(class, middle)
  prove class_of(found) != class or (old @model).after(:number(field, found)) == @model
  @log = proof_only(@log + [:number(field, found)])
  proof {
    unfold @is_on_plan()
    unfold (old self).is_on_plan()
    one_more_event(old @log, :number(field, found))
  }

  found
}

// Returns the number that some bits make. One peek has enough for all but the widest.
inline fn bits_at(bytes: [u8], start: Int, width: Int) -> u64 {
  proved require 0 <= start < 1 << 60, 0 <= width < 64
  claim never panics
  claim result >> width == 0 and bits_of(result, width) == bits_in(bytes, start, start + width)

  if width <= 32 { return short_bits_at(bytes, start, width) }
  (high, low) =
    (short_bits_at(bytes, start, width - 32), short_bits_at(bytes, start + width - 32, 32))
  proof bits_join(high, width - 32, low, 32)
  (high <<% 32) | low
}

inline fn short_bits_at(bytes: [u8], start: Int, width: Int) -> u64 {
  proved require 0 <= start, 0 <= width <= 32
  claim never panics
  claim result >> width == 0 and bits_of(result, width) == bits_in(bytes, start, start + width)

  proof window_has_bits(bits.peek_at(bytes, start), bytes, start, width)
  bits.peek_at(bytes, start) >> 1 >> (63 - width)
}

pub fn Reader.get_signed(edit self, field: Field) -> Int { leb128.from_zigzag(@get(field)) }

pub fn Reader.adapt(edit self) {
  claim never panics
  claim @plan == old @plan
  claim if (old self).is_bound_for(old @log + [:adapt]) { @has_reached(old @log + [:adapt]) }

  @model.adapt()
  @log = proof_only(@log + [:adapt])
}

// Whether only the padding is left.
pub fn Reader.is_at_end(self) -> Bool {
  claim never panics
  claim if @has_reached(@plan) { result }

  padding = 8 * @bytes.size - @position
  if padding >= 8 { return false }
  rest = short_bits_at(@bytes, @position, padding)
  proof if @has_reached(@plan) { same_bits_are_same_number(rest, 0, padding) }
  rest == 0
}
