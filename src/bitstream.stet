// The bits that FORMAT.md gives for a number and for an arc's points, as lists of 0 and 1. The
// plain code and the fast path are both proved against these. None of this is run.
import leb128
import cursor/bits { bit_at }
import ./corners { fields_for }
import ./entropy_coding { Field, class_of, from_parts, middle_of, middle_width }
import ./huffman { Symbol, symbol_count }
import ./prediction { Heading, Predictor, Step }

// The lowest `width` bits of a value, highest first.
pub spec fn bits_of(value: u64, width: Int) -> [Int] {
  claim result.size == max(width, 0)
  claim every at in 0..width { result[at] == bit_of(value, width - 1 - at) }

  range_list(0, width).map(at => bit_of(value, width - 1 - at))
}

pub spec fn bit_of(value: u64, place: Int) -> Int { Int(0 <= place < 64 and has_bit(value, place)) }

// Past their end, bytes read as zeros.
pub spec fn bits_in(bytes: [u8], start: Int, end: Int) -> [Int] {
  claim result.size == max(end - start, 0)
  claim every at in 0..end - start { result[at] == bit_at(bytes, start + at) }

  range_list(start, end).map(at => bit_at(bytes, at))
}

// The Huffman words of all fields at some moment, with 128 for each field in turn.
pub spec data Words { list: List<List<Int>> }

pub spec fn Words.of(self, field: Field, number: u64) -> [Int] {
  @list.get(Int(field) * symbol_count + class_of(number)) else []
}

pub spec fn middle_bits(number: u64) -> [Int] {
  bits_of(middle_of(number), middle_width(class_of(number)))
}

pub spec fn Words.number_bits(self, field: Field, number: u64) -> [Int] {
  @of(field, number) + middle_bits(number)
}

pub spec fn Words.point_bits(self, predictor: Predictor, heading: Heading, step: Step) -> [Int] {
  predicted = predictor.predict(heading)
  @number_bits(fields_for(predicted).0, leb128.zigzag(predicted.residual(step).first))
    + @number_bits(fields_for(predicted).1, leb128.zigzag(predicted.residual(step).second))
}

// `steps` has the two steps before an arc, and then the step to each point. This is the bits of the
// first `count` points.
pub spec fn Words.points_bits(self, predictor: Predictor, steps: [Step], count: Int) -> [Int] {
  if not 0 < count <= steps.size - 2 { return [] }
  heading = Heading { last: steps[count], before_last: steps[count - 1] }
  @points_bits(predictor, steps, count - 1) + @point_bits(predictor, heading, steps[count + 1])
}

pub spec fn Words.arc_bits(self, predictor: Predictor, steps: [Step]) -> [Int] {
  @number_bits(:predictor, u64(Int(predictor))) + @points_bits(predictor, steps, steps.size - 2)
}

// Whether a stream has gained an arc's bits under a predictor than which none would take fewer.
pub spec fn Words.add_cheapest(self, before: [Int], steps: [Step], after: [Int]) -> Bool {
  any chosen: Predictor {
    after == before + @arc_bits(chosen, steps) and every other: Predictor {
      @arc_bits(chosen, steps).size <= @arc_bits(other, steps).size
    }
  }
}

pub proof fn bits_join(high: u64, high_width: Int, low: u64, low_width: Int) {
  require 0 <= high_width, 0 <= low_width < 64, high_width + low_width <= 64, low >> low_width == 0
  claim bits_of((high <<% low_width) | low, high_width + low_width)
    == bits_of(high, high_width) + bits_of(low, low_width)

  prove every place in 0..64 {
    has_bit((high <<% low_width) | low, place)
      == if place < low_width { has_bit(low, place) } else { has_bit(high, place - low_width) }
  }
}

pub proof fn window_has_bits(window: u64, bytes: [u8], start: Int, width: Int) {
  require 0 <= width < 64, bits.word_matches(window, bytes, start, width)
  claim bits_in(bytes, start, start + width) == bits_of(window >> 1 >> (63 - width), width)

  prove every at in 0..width {
    has_bit(window >> 1 >> (63 - width), width - 1 - at) == has_bit(window, 63 - at)
  }
}

// A class and a middle that fits it are the parts of the number that they make.
pub proof fn parts_make_number(class: Symbol, middle: u64) {
  require middle >> middle_width(class) == 0
  claim class_of(from_parts(class, middle)) == class by bits
  claim middle_of(from_parts(class, middle)) == middle
}
