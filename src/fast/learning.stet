// Learns the same codes as numbers.stet. A canton rebuilds them 9,000 times, so each rebuild starts
// from the order that the last one found, and hurries through the many classes that are unused.
import hint
import /src/huffman { max_length, max_total_weight, symbol_count }
import /src/numbers { Field, class_of, first_interval, longest_interval, weight_per_use }

// There's room for one more field than there is, so that any 11 bits are a token.
pub const field_count = 16

pub type Class = u8 where it < symbol_count

// A field and a class in one number, which indexes the tables of all the fields at once.
pub const token_count = field_count * symbol_count
pub type Token = Int where 0 <= it < token_count

pub inline fn token_of(field: Field, class: Class) -> Token { Int(field) * symbol_count + class }

type Length = u8 where it <= max_length
type Order = [Class; symbol_count]

// A token has a number's lowest bit, so with the rest of the number it stands for all of it.
pub spec fn stand_for(token: Token, half: u64, field: Field, number: u64) -> Bool {
  token == Int(field) * symbol_count + class_of(number) and half == number >> 1
}

// `order` has the classes from the lightest to the heaviest, so their words get no longer.
pub data Code { lengths: [Length; symbol_count], words: [u32; symbol_count], order: Order }

pub inline fn Code.has_short_words(self) -> Bool {
  every class in 0..symbol_count { @words[class] >> @lengths[class] == 0 }
}

pub data Learner {
  weights: [Int; token_count] = [1; token_count],

  // How many more uses each field's code can have without becoming due.
  slack: [u32; field_count] = [first_interval - 1; field_count],
  intervals: [u32; field_count] = [first_interval; field_count],
  due: u32 = 0,  // a bit for each field

  // Each field's order at its last rebuild.
  orders: [Order; field_count] = [ascending; field_count],
}

const ascending = ascending_order()

fn ascending_order() -> Order {
  var order: Order = [0; symbol_count]
  for class in 0..symbol_count { order[class] = u8(class) }
  order
}

// The code that every field starts with.
pub const untrained = code_for([1; symbol_count], ascending)

pub inline fn Learner.count(edit self, field: Int, token: Token) {
  @weights[token] += weight_per_use
  if @slack[field] > 0 {
    @slack[field] -= 1
  } else {
    hint.cold_path()
    @due |= u32(1) << field
  }
}

// Passes a new code to `install` for each field that's due.
pub inline fn Learner.adapt(edit self, install: fn(Field, Code)) {
  while @due != 0 {
    at = @due.trailing_zeros()
    install(Field.all[at], rebuild(edit @weights.chunk(at, symbol_count), edit @orders[at]))
    @intervals[at] = min(2 * @intervals[at], longest_interval)
    @slack[at] = @intervals[at] - 1
    @due &= @due - 1
  }
}

simd fn rebuild(edit weights: [Int], edit order: Order) -> Code {
  require weights.size == symbol_count

  while weights.sum() > max_total_weight {
    for edit weight in weights { weight = (weight + 1) >> 1 }
  }

  // A key is a weight and a class.
  var keys_by_class = [u32(0); symbol_count], keys = [u32(0); symbol_count]
  for class in 0..symbol_count {
    keys_by_class[class] = u32(weights[class]) * symbol_count + u32(class)
  }

  for at in 0..symbol_count { keys[at] = keys_by_class[order[at]] }

  // Few classes have changed places, which suits an insertion sort.
  for at in 1..symbol_count {
    key = keys[at]
    if keys[at - 1] < key { continue }
    var place = at
    while place > 0 and keys[place - 1] > key {
      keys[place] = keys[place - 1]
      place -= 1
    }

    keys[place] = key
  }

  for at in 0..symbol_count {
    order[at] = u8(keys[at] % symbol_count)
    keys[at] /= symbol_count
  }

  code_for(keys, order)
}

// `weights` is in ascending order, and `order` says which class has each.
inline fn code_for(weights: [u32; symbol_count], order: Order) -> Code {
  var code = Code { lengths: [0; symbol_count], words: [0; symbol_count], order }
  var next_words = [u32(0); max_length + 1], word: u32 = 0, end = symbol_count, length = 0
  each_depth(weights, leaf_count => {
    length += 1
    short_length: Length = u8(length)
    for class in order[end - leaf_count..end] { code.lengths[class] = short_length }
    next_words[length] = word
    word = 2 * (word + u32(leaf_count))
    end -= leaf_count
  })

  for class in 0..symbol_count {
    code.words[class] = next_words[code.lengths[class]]
    next_words[code.lengths[class]] += 1
  }

  code
}

// Calls `visit` with the number of leaves at each depth of a Huffman tree, from depth 1. A leaf is
// never deeper than one before it in `weights`, so that's all that is needed of the tree.
inline fn each_depth(weights: [u32; symbol_count], visit: fn(Int)) {
  heavy = u32(max_total_weight + 1)  // It stands for a node that isn't there.

  // `joined[n]` is how many branches have a parent once there are n of them. The tree starts with
  // the unused classes, in pairs.
  var branches = [heavy; symbol_count], joined = [u8(0); symbol_count]
  var made = weights.count(weight => weight == 1) / 2, next_leaf = 2 * made, next_branch = 0
  for at in 0..symbol_count / 2 {
    branches[at] = if at < made { 2 } else { heavy }
  }

  while made < symbol_count - 1 {
    leaf = weights.get(next_leaf) else heavy
    while branches[next_branch + 1] < leaf {
      branches[made] = branches[next_branch] + branches[next_branch + 1]
      (made, next_branch) = (made + 1, next_branch + 2)
      joined[made] = u8(next_branch)
    }

    if leaf == heavy { break }

    // The next branch has this leaf, and the lighter of the next leaf and the next branch.
    other_leaf = weights.get(next_leaf + 1) else heavy
    takes_branch = Int(branches[next_branch] < other_leaf)
    branches[made] = leaf + min(other_leaf, branches[next_branch])
    (made, next_leaf, next_branch) =
      (made + 1, next_leaf + 2 - takes_branch, next_branch + takes_branch)
    joined[made] = u8(next_branch)
  }

  // The branches at one depth are consecutive, and those of their children that aren't branches
  // are leaves.
  var first = symbol_count - 2, end = symbol_count - 1
  while first < end {
    visit(2 * (end - first) - (joined[end] - joined[first]))
    (first, end) = (joined[first], joined[end])
  }
}

// Returns the class whose word is in the highest bits of `window`.
pub fn Code.decode(self, window: u64) -> Class {
  claim @lengths[result] > 0 and window >> (64 - @lengths[result]) == @words[result]

  @order.last_where(class => window >> (64 - @lengths[class]) == @words[class])
    else panic("a Huffman code has a word for any bits")
}
