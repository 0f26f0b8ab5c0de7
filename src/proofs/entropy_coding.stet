part of entropy_coding

spec fn word_of(code: Code, class: Int) -> [Int] {
  if 0 <= class < symbol_count { bits_of(code.word(class), code.length(class)) } else { [] }
}

spec fn Model.words(self) -> Words {
  spec count = Field.all.size * symbol_count
  claim result.list.size == count
  claim every token in 0..count {
    result.list[token] == word_of(@learners[token / symbol_count].code, token % symbol_count)
  }

  Words {
    list: range_list(0, Field.all.size * symbol_count).map(
      token => word_of(
        @learners[(token / symbol_count).clamp(0, Field.all.size - 1)].code,
        token % symbol_count,
      )
    ),
  }
}

proof fn word_is_listed(model: Model, field: Field, number: u64) {
  spec code = model.learners[Int(field)].code
  claim model.words().of(field, number)
    == bits_of(code.word(class_of(number)), code.length(class_of(number)))
}

// To a proof, this is none if it would panic.
fn Model.after(self, event: Event) -> Model? {
  var model = copy self
  match event {
    :number(field, number) => model.count(field, class_of(number))
    :adapt => model.adapt()
  }

  model
}

fn first_model() -> Model? { Model.new() }

spec fn model_after(log: [Event]) -> Model? {
  last = log.last() else return first_model()
  (try model_after(log[..log.size - 1])).after(last)
}

pub spec fn words_after(log: [Event]) -> Words {
  if model_after(log) is some(model) { model.words() } else { Words { list: [] } }
}

spec fn event_bits(earlier: [Event], event: Event) -> [Int] {
  if event is :number(field, number) { words_after(earlier).number_bits(field, number) } else { [] }
}

spec fn bits_for(log: [Event]) -> [Int] {
  last = log.last() else return []
  bits_for(log[..log.size - 1]) + event_bits(log[..log.size - 1], last)
}

// Whether some bytes are what a writer gives for some events.
pub spec fn is_stream_for(bytes: [u8], log: [Event]) -> Bool {
  size = bits_for(log).size
  model_after(log) is not none
    and 0 <= 8 * bytes.size - size < 8
    and bits_in(bytes, 0, size) == bits_for(log)
    and bits_in(bytes, size, 8 * bytes.size) == bits_of(0, 8 * bytes.size - size)
}

proof fn one_more_event(log: [Event], event: Event) {
  claim bits_for(log + [event]) == bits_for(log) + event_bits(log, event)
  claim model_after(log + [event])
    == if model_after(log) is some(model) { model.after(event) } else { none }
}

proof fn earlier_events_are_written(log: [Event], count: Int) {
  require 0 <= count <= log.size, model_after(log) is not none
  decreases log.size - count
  claim model_after(log[..count]) is not none and bits_for(log[..count]).is_prefix_of(bits_for(log))

  if count < log.size { earlier_events_are_written(log, count + 1) }
}

proof fn byte_is_moved(bytes: [u8], latest: u64, held: Int) {
  require 8 <= held <= 40

  spec longer = bytes + [u8.wrap(latest >> (held - 8))]
  claim bits_in(longer, 0, 8 * longer.size) + bits_of(latest, held - 8)
    == bits_in(bytes, 0, 8 * bytes.size) + bits_of(latest, held)

  prove every at in 0..8 {
    bits.bit_at(longer, 8 * bytes.size + at) == bitstream.bit_of(latest, held - 1 - at)
  } by {
    prove Int(u8.wrap(latest >> (held - 8)) >> (7 - at)) % 2 == Int(has_bit(latest, held - 1 - at))
  }
}

proof fn halves_make_middle(middle: u64, width: Int) {
  require 32 < width < 64, middle >> width == 0
  claim (middle >> 32) >> (width - 32) == 0
  claim bits_of(middle, width)
    == bits_of(middle >> 32, width - 32) + bits_of(middle & 0xffff_ffff, 32)

  bits_join(middle >> 32, width - 32, middle & 0xffff_ffff, 32)
}

proof fn same_bits_are_same_number(a: u64, b: u64, width: Int) {
  require 0 <= width < 64, a >> width == 0, b >> width == 0, bits_of(a, width) == bits_of(b, width)
  claim a == b

  prove every place in 0..64 { has_bit(a, place) == has_bit(b, place) }
}

proof fn planned_number_is_next(reader: Reader, field: Field, number: u64) {
  require reader.is_on_plan(), reader.plan.get(reader.log.size) == :number(field, number)

  spec expected = reader.model.words().number_bits(field, number)
  claim reader.position + expected.size <= 8 * reader.bytes.size
  claim bits_in(reader.bytes, reader.position, reader.position + expected.size) == expected

  earlier_events_are_written(reader.plan, reader.log.size + 1)
}

proof fn number_is_found(
  model: Model,
  field: Field,
  number: u64,
  bytes: [u8],
  start: Int,
  window: u64,
  class: Symbol,
  middle: u64,
) {
  spec code = model.learners[Int(field)].code
  spec expected = model.words().number_bits(field, number)
  spec (length, width) = (code.length(class), middle_width(class))

  require bits_in(bytes, start, start + expected.size) == expected,
    bits.word_matches(window, bytes, start, 57)
  require every symbol: Symbol { code.starts(window, symbol) == (symbol == class) }
  require middle >> width == 0,
    bits_of(middle, width) == bits_in(bytes, start + length, start + length + width)

  claim class == class_of(number)
    and from_parts(class, middle) == number
    and expected.size == length + width

  word_is_listed(model, field, number)
  (word, size) = (u64(code.word(class_of(number))), code.length(class_of(number)))
  code.word_fits(class_of(number))
  window_has_bits(window, bytes, start, size)
  same_bits_are_same_number(window >> 1 >> (63 - size), word, size)
  prove code.starts(window, class_of(number))
  same_bits_are_same_number(middle, middle_of(number), width)
}
