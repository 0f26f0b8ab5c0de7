// What the lines of an extract say besides their rings. Cutting and predicting never look at this:
// to them, a parcel is just the rings of all its parts.
import ./groups { Groups }

pub const max_number_size = 64

pub spec fn is_number(text: [u8]) -> Bool {
  1 <= text.size <= 64 and every byte in text { ' ' <= byte <= '~' }
}

// Returns how much of the start of a text could be a parcel number.
pub inline fn number_size(text: [u8]) -> Size {
  claim result <= text.size and (result == 0 or is_number(text[..result]))
  claim if is_number(text) { result == text.size }

  longest = text.first_items(max_number_size)
  longest.find_where(byte => byte is not ' '..='~') else longest.size
}

// The labels of some consecutive parcels.
pub data Labels {
  // Either every parcel has a number, or none has.
  is_numbered: Bool = false,
  numbers: Groups<u8> = Groups.new(),

  // For each parcel, whether it's a MULTIPOLYGON.
  is_multi: List<Bool> = [],

  // For each ring, whether it's the last in a part of a MULTIPOLYGON.
  ends_part: List<Bool> = [],
}

// One parcel's share of those. `number` is empty if it has none.
pub data Label { number: [u8], is_multi: Bool, ends_part: [Bool] }

// Returns the labels of parcels that are just POLYGONs, with no numbers.
pub fn Labels.blank(parcel_count: Size, ring_count: Size) -> Labels {
  Labels { is_multi: List.filled(parcel_count, false), ends_part: List.filled(ring_count, false) }
}

pub fn Labels.are_blank(self) -> Bool {
  not (@is_numbered or @is_multi.has(true) or @ends_part.has(true))
}

// Whether these are the labels of just so many parcels and rings.
pub fn Labels.are_for(self, parcel_count: Int, ring_count: Int) -> Bool {
  @is_multi.size == parcel_count
    and @ends_part.size == ring_count
    and @numbers.count() == if @is_numbered { parcel_count } else { 0 }
}

// Returns the label of a parcel, whose rings are `first_ring..end_ring`.
pub inline fn Labels.label(self, parcel: Size, first_ring: Size, end_ring: Size) -> Label {
  claim result == @label_at(parcel, first_ring, end_ring)

  Label {
    number: if @is_numbered { @numbers.group(parcel) } else { [] },
    is_multi: @is_multi[parcel],
    ends_part: @ends_part[first_ring..end_ring],
  }
}

pub spec fn Labels.label_at(self, parcel: Int, first_ring: Int, end_ring: Int) -> Label {
  Label {
    number: if @is_numbered { @numbers.closed().get(parcel) else [] } else { [] },
    is_multi: @is_multi.get(parcel) == true,
    ends_part: if 0 <= first_ring <= end_ring <= @ends_part.size {
      @ends_part[first_ring..end_ring]
    } else {
      []
    },
  }
}

// Returns the labels of the parcels in `first..end`, whose rings are `first_ring..end_ring`.
pub fn Labels.slice(self, first: Size, end: Size, first_ring: Size, end_ring: Size) -> Labels {
  claim result.are_for(end - first, end_ring - first_ring) and result.is_numbered == @is_numbered
  claim if @is_numbered and first < end { result.numbers.closed() == @numbers.closed()[first..end] }
  claim result.is_multi == @is_multi[first..end]
    and result.ends_part == @ends_part[first_ring..end_ring]

  var numbers = Groups.new<u8>()
  if @is_numbered {
    for parcel in first..end { numbers.add(@numbers.group(parcel)) }
  }

  Labels {
    is_numbered: @is_numbered,
    numbers,
    is_multi: @is_multi[first..end],
    ends_part: @ends_part[first_ring..end_ring],
  }
}

pub fn Labels.clear(edit self) {
  @numbers.clear()
  @is_multi.clear()
  @ends_part.clear()
}

pub fn Labels.append(edit self, more: Labels) {
  claim @is_multi == old @is_multi + more.is_multi and @ends_part == old @ends_part + more.ends_part
  claim if old @numbers.open().size == 0 {
    @numbers.closed() == old @numbers.closed() + more.numbers.closed()
  }

  @numbers.append(more.numbers)
  @is_multi.extend(more.is_multi)
  @ends_part.extend(more.ends_part)
}

// A number that's on two lines, which are counted from 1.
pub data Repeat { number: List<u8>, line: Int, first_line: Int }

pub spec fn are_distinct(numbers: [[u8]]) -> Bool {
  every later in 0..numbers.size {
    every earlier in 0..later { numbers[earlier] != numbers[later] }
  }
}

// Whether the numbers are ones that `pack` accepts.
pub spec fn are_numbers(numbers: Groups<u8>) -> Bool {
  numbers.open().size == 0
    and are_distinct(numbers.closed())
    and every number in numbers.closed() { is_number(number) }
}

pub spec fn Labels.are_sound(self) -> Bool {
  are_numbers(@numbers) and @are_for(@is_multi.size, @ends_part.size)
}

pub fn first_repeat(numbers: Groups<u8>) -> Repeat? {
  spec all = numbers.closed()
  claim never panics
  claim if result is none { are_distinct(all) }
  claim if result is some(repeat) {
    1 <= repeat.first_line < repeat.line <= all.size
      and all[repeat.first_line - 1] == repeat.number
      and all[repeat.line - 1] == repeat.number
      and are_distinct(all[..repeat.line - 1])
  }

  var seen = Map<[u8], Bool>()
  seen.reserve(numbers.count())
  for index in 0..numbers.count() {
    invariant seen.size == index and every at in 0..index { seen.entry_list()[at].key == all[at] }

    number = numbers.group(index)
    first = seen.position_or_insert(number, true)
    if first < index {
      return Repeat { number, line: index + 1, first_line: first + 1 }
    }
  }

  none
}

// A reader calls this where it stops, at the end or at a bad line, so the earliest mistake wins.
pub fn refuse_repeat(numbers: Groups<u8>) fails Repeat {
  if first_repeat(numbers) is some(repeat) { fail repeat }
}
