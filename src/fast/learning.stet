// Learns the same codes as numbers.stet. A canton rebuilds them 9,000 times, so each rebuild starts
// from the order that the last one found.
import /src/huffman { max_length, max_total_weight, symbol_count }
import /src/numbers { Field, first_interval, longest_interval, weight_per_use }

pub const field_count = Field.all.size

pub type Class = u8 where it < symbol_count

// A field and a class in one number, which indexes the tables of all the fields at once.
pub const token_count = field_count * symbol_count
pub type Token = u16 where it < token_count

pub inline fn token_of(field: Field, class: Class) -> Token {
  u16(Int(field) * symbol_count + class)
}

type Length = u8 where it <= max_length
type Order = [Class; symbol_count]

// A canonical code. The words of each length are consecutive, and stand for consecutive `classes`.
pub data Code { classes: Order, word_counts: [u8; max_length + 1] }

pub data Learner {
  weights: [Int; token_count] = [1; token_count],

  // How many more uses each field's code can have before it's due. It's negative once it is.
  slack: [Int; field_count] = [first_interval - 1; field_count],
  intervals: [Int; field_count] = [first_interval; field_count],

  // Each field's classes, from the lightest to the heaviest at its last rebuild.
  orders: [Order; field_count] = [ascending; field_count],
}

const ascending = ascending_order()

fn ascending_order() -> Order {
  var order: Order = [0; symbol_count]
  for class in 0..symbol_count { order[class] = u8(class) }
  order
}

// The code that every field starts with.
pub const untrained = code_for([1; symbol_count], ascending)

// Counts a use, and returns a negative number if its field's code is due. So a caller that combines
// the results with `|` can tell from one sign whether to call `adapt`.
pub inline fn Learner.count(edit self, field: Int, token: Token) -> Int {
  @weights[token] += weight_per_use
  @slack[field] -= 1
  @slack[field]
}

// Passes a new code to `install` for each field that's due.
pub fn Learner.adapt(edit self, install: fn(Field, Code)) {
  for field in Field.all {
    at = Int(field)
    if @slack[at] >= 0 { continue }
    install(field, rebuild(edit @weights.chunk(at, symbol_count), edit @orders[at]))
    @intervals[at] = min(2 * @intervals[at], longest_interval)
    @slack[at] = @intervals[at] - 1
  }
}

simd fn rebuild(edit weights: [Int], edit order: Order) -> Code {
  require weights.size == symbol_count

  while weights.sum() > max_total_weight {
    for edit weight in weights { weight = (weight + 1) >> 1 }
  }

  // Few classes have changed places, which suits an insertion sort. A key is a weight and a class.
  var keys = [0; symbol_count]
  for at in 0..symbol_count {
    key = weights[order[at]] * symbol_count + order[at]
    var place = at
    while place > 0 and keys[place - 1] > key {
      keys[place] = keys[place - 1]
      place -= 1
    }

    keys[place] = key
  }

  for at in 0..symbol_count {
    order[at] = u8(keys[at] & (symbol_count - 1))
    keys[at] >>= 7
  }

  code_for(keys, order)
}

// `weights` is in ascending order, and `order` says which class has each.
inline fn code_for(weights: [Int; symbol_count], order: Order) -> Code {
  word_counts = leaves_by_depth(weights)
  var lengths: [Length; symbol_count] = [0; symbol_count]
  var places = [0; max_length + 1], placed = 0
  for length in 1..=max_length {
    places[length] = placed
    for _ in 0..Int(word_counts[length]) {
      placed += 1
      lengths[order[symbol_count - placed]] = u8(length)
    }
  }

  var classes = ascending
  for class, length in lengths {
    classes[places[length]] = u8(class)
    places[length] += 1
  }

  Code { classes, word_counts }
}

// Returns how many leaves a Huffman tree has at each depth. A leaf is never deeper than one before
// it in `weights`, so that's all that is needed of the tree.
inline fn leaves_by_depth(weights: [Int; symbol_count]) -> [u8; max_length + 1] {
  unmade = max_total_weight + 1  // heavier than any leaf

  // `joined[n]` is how many branches have a parent once there are n of them.
  var branches = [unmade; symbol_count], joined = [0; symbol_count]
  var next_leaf = 0, next_branch = 0
  for branch in 0..symbol_count - 1 {
    var weight = 0
    for _ in 0..2 {
      if next_leaf < symbol_count and weights[next_leaf] <= branches[next_branch] {
        weight += weights[next_leaf]
        next_leaf += 1
      } else {
        weight += branches[next_branch]
        next_branch += 1
      }
    }

    branches[branch] = weight
    joined[branch + 1] = next_branch
  }

  // The branches at one depth are consecutive, and those of their children that aren't branches
  // are leaves.
  var counts = [u8(0); max_length + 1], first = symbol_count - 2, end = symbol_count - 1, depth = 0
  while first < end {
    depth += 1
    counts[depth] = u8(2 * (end - first) - (joined[end] - joined[first]))
    (first, end) = (joined[first], joined[end])
  }

  counts
}

// Calls `visit` with each class, its word and the word's length, in the order of the words.
pub inline fn Code.each_word(self, visit: fn(Class, Int, Int)) {
  var word = 0, at = 0
  for length in 1..=max_length {
    for _ in 0..Int(@word_counts[length]) {
      visit(@classes[at], word, length)
      word += 1
      at += 1
    }

    word *= 2
  }
}

// Returns the class whose word is in the highest bits of `window`, and the word's length.
pub fn Code.decode(self, window: u64) -> (Class, Int) {
  var first_word = 0, at = 0
  for length in 1..=max_length {
    place = Int(window >> (64 - length)) - first_word
    if place < @word_counts[length] { return (@classes[at + place], length) }
    at += @word_counts[length]
    first_word = 2 * (first_word + @word_counts[length])
  }

  panic("a Huffman code has a word for any bits")
}
