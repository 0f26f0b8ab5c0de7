// Learns the same codes as entropy_coding.stet. A canton rebuilds them 9,000 times, so each rebuild
// starts from the order that the last one found, and hurries through the many classes that are
// unused.
part proofs/learning

import hint
import /src/entropy_coding {
  Field, Weight, class_of, first_interval, longest_interval, max_count, too_many_numbers, total_of,
  weight_per_use,
}
import /src/huffman {
  least_weights, least_weights_add_up, max_length, max_total_weight, symbol_count,
}

// There's room for one more field than there is, so that any 11 bits are a token.
pub const field_count = 16

pub type Class = u8 where it < symbol_count

// A field and a class in one number, which indexes the tables of all the fields at once.
pub const token_count = field_count * symbol_count
pub type Token = Int where 0 <= it < token_count

pub inline fn token_of(field: Field, class: Class) -> Token { Int(field) * symbol_count + class }

type Interval = u32 where 0 < it <= longest_interval
type Length = u8 where it <= max_length
type Order = [Class; symbol_count]

// A token has a number's lowest bit, so with the rest of the number it stands for all of it.
pub spec fn stand_for(token: Token, half: u64, field: Field, number: u64) -> Bool {
  token == Int(field) * symbol_count + class_of(number) and half == number >> 1
}

// `order` has the classes from the lightest to the heaviest, so their words get no longer.
pub data Code { lengths: [Length; symbol_count], words: [u32; symbol_count], order: Order }

pub inline fn Code.has_short_words(self) -> Bool {
  every class in 0..symbol_count { @words[class] >> @lengths[class] == 0 }
}

pub type Learner {
  weights: [Weight; token_count] = [1; token_count],

  // How many more uses each field's code can have without becoming due.
  slack: [u32; field_count] = [first_interval - 1; field_count],
  intervals: [Interval; field_count] = [first_interval; field_count],
  pub readonly due: u16 = 0,  // a bit for each field

  // Each field's order at its last rebuild.
  orders: [Order; field_count] = [ascending; field_count],
}
  claim every order in @orders { has_each_class(order) }

pub fn Learner.new() -> Learner { Learner {} }

const ascending = ascending_order()

fn ascending_order() -> Order {
  var order: Order = [0; symbol_count]
  for class in 0..symbol_count { order[class] = u8(class) }
  order
}

// The code that every field starts with.
pub const untrained = code_for([1; symbol_count], ascending)

pub inline fn Learner.count(edit self, field: Int, token: Token) {
  if @weights[token] > max_count - weight_per_use { too_many_numbers() }
  @weights[token] += weight_per_use
  if @slack[field] > 0 {
    @slack[field] -= 1
  } else {
    hint.cold_path()
    @due |= u16(1) << field
  }
}

// Passes a new code to `install` for each field that's due.
pub inline fn Learner.adapt(edit self, install: fn(Int, Code)) {
  while @due != 0 {
    at = @due.trailing_zeros()
    install(at, rebuild(edit @weights.chunk(at, symbol_count), edit @orders[at]))
    @intervals[at] = min(2 * @intervals[at], longest_interval)
    @slack[at] = @intervals[at] - 1
    @due &= @due - 1
  }
}

simd fn rebuild(edit weights: [Weight], edit order: Order) -> Code {
  require weights.size == symbol_count
  proved require has_each_class(order)
  claim never panics
  claim has_each_class(order) and result.has_short_words()

  while total_of(weights) > max_total_weight {
    for edit weight in weights { weight = (weight + 1) >> 1 }
  }

  // A key is a weight and a class.
  proof each_weight_is_small(weights)
  var keys_by_class = [u32(0); symbol_count], keys = [u32(0); symbol_count]
  for class in 0..symbol_count {
    keys_by_class[class] = u32(weights[class]) * symbol_count + u32(class)
  }

  for at in 0..symbol_count { keys[at] = keys_by_class[order[at]] }
  spec unsorted = keys
  sort(edit keys)
  spec sorted = keys
  for at in 0..symbol_count {
    order[at] = u8(keys[at] % symbol_count)
    keys[at] /= symbol_count
  }

  proof keys_come_apart(weights, old order, unsorted, sorted, order, keys)
  code_for(keys, order)
}

// Few classes have changed places, which suits an insertion sort.
inline fn sort(edit keys: [u32; symbol_count]) {
  claim never panics
  claim is_ascending(keys) and is_permutation(keys, old keys)

  for at in 1..symbol_count {
    invariant is_ascending(keys[..at]) and is_permutation(keys, old keys)

    key = keys[at]
    if keys[at - 1] < key { continue }
    spec before = keys
    var place = at
    while place > 0 and keys[place - 1] > key {
      keys[place] = keys[place - 1]
      place -= 1
    }

    keys[place] = key
    proof key_is_moved(before, keys, place, at)
  }
}

// `weights` is in ascending order, and `order` says which class has each.
inline fn code_for(weights: [u32; symbol_count], order: Order) -> Code {
  proved require are_leaves(weights), has_each_class(order)
  claim never panics
  claim result.has_short_words()

  var code = Code { lengths: [0; symbol_count], words: [0; symbol_count], order }
  var next_words = [u32(0); max_length + 1], word: u32 = 0, length = 0

  // The branches at one depth are consecutive, and those of their children that aren't branches
  // are leaves. A leaf is never deeper than one before it in `weights`.
  tree = tree_of(weights)
  var end = symbol_count - 1
  while end > 0 {
    invariant 0 <= end < symbol_count and length >= 0 and length + tree.heights[end] <= max_length
    invariant word + 2 * (end - tree.joined[end]) == 1 << (length + 1)
    invariant every at in tree.leaves(end)..symbol_count { code.lengths[order[at]] > 0 }
    invariant every other in 1..max_length + 1 {
      next_words[other] + count_of(code.lengths, other)
        <= if other <= length { 1 << other } else { 0 }
    }

    first = Int(tree.joined[end])
    proof leaves_grow(tree, first, end)
    (first_leaf, leaf_end) = (2 * first - tree.joined[first], 2 * end - tree.joined[end])
    length += 1
    give_length(edit code.lengths, order[first_leaf..leaf_end], u8(length))
    next_words[length] = word
    word = 2 * (word + u32(leaf_end - first_leaf))
    end = first
  }

  proof every_class_has_length(order, code.lengths)
  spec first_words = next_words
  for class in 0..symbol_count {
    invariant every other in 1..max_length + 1 {
      next_words[other] == first_words[other] + count_of(code.lengths[..class], other)
    }

    code.words[class] = next_words[code.lengths[class]]
    next_words[code.lengths[class]] += 1
  }

  code
}

inline fn give_length(edit lengths: [Length; symbol_count], classes: [Class], length: Length) {
  claim never panics
  claim every class in classes { lengths[class] == length }
  claim every class in 0..symbol_count {
    lengths[class] == length or lengths[class] == (old lengths)[class]
  }

  claim every other in 1..max_length + 1 {
    count_of(lengths, other)
      <= count_of(old lengths, other) + if other == length { classes.size } else { 0 }
  }

  for at, class in classes {
    invariant every other in 1..max_length + 1 {
      count_of(lengths, other)
        <= count_of(old lengths, other) + if other == length { at } else { 0 }
    }

    lengths[class] = length
  }
}

// `joined[n]` is how many branches have a parent once there are n of them. That's all that is
// needed of a Huffman tree.
data Tree { joined: [u8; symbol_count], heights: ProofOnly<List<Int>> }

// It stands for a node that isn't there.
const heavy = u32(max_total_weight + 1)

type Builder {
  branches: [u32; symbol_count] = [heavy; symbol_count],
  joined: [u8; symbol_count] = [0; symbol_count],
  heights: ProofOnly<List<Int>>,
  floor: ProofOnly<Int> = proof_only(1),
}

// How many branches have been made, and the first leaf and the first branch that have no parent.
data Progress { made: Int, leaf: Int, branch: Int }

inline fn tree_of(weights: [u32; symbol_count]) -> Tree {
  proved require are_leaves(weights)
  claim never panics
  claim result.is_whole()

  // The tree starts with the unused classes, in pairs.
  pairs = weights.count(weight => weight == 1) / 2
  var builder = Builder {
    heights: proof_only(range_list(0, symbol_count).map(made => Int(made > 0))),
  }

  for at in 0..symbol_count / 2 {
    builder.branches[at] = if at < pairs { 2 } else { heavy }
  }

  var next = Progress { made: pairs, leaf: 2 * pairs, branch: 0 }
  proof pairs_are_made(weights, builder, next)

  while next.made < symbol_count - 1 {
    invariant builder.is_at(next, weights)

    leaf = weights.get(next.leaf) else heavy
    while builder.branches[next.branch + 1] < leaf {
      invariant builder.is_at(next, weights) and leaf == (weights.get(next.leaf) else heavy)

      builder.join(
        edit next,
        builder.branches[next.branch],
        builder.branches[next.branch + 1],
        2,
        weights,
      )
    }

    if leaf == heavy { break }

    // The next branch has this leaf, and the lighter of the next leaf and the next branch.
    (other_leaf, branch) = (weights.get(next.leaf + 1) else heavy, builder.branches[next.branch])
    builder.join(edit next, leaf, min(other_leaf, branch), Int(branch < other_leaf), weights)
  }

  Tree { joined: builder.joined, heights: builder.heights }
}

// Makes a branch of the two lightest nodes, `branch_count` of which are branches.
inline fn Builder.join(
  edit self,
  edit next: Progress,
  first: u32,
  second: u32,
  branch_count: Int,
  weights: [u32; symbol_count],
) {
  proved require @is_at(next, weights), @are_lightest(next, weights, first, second, branch_count)
  claim never panics
  claim @is_at(next, weights) and next.leaf == old next.leaf + 2 - branch_count

  @branches[next.made] = first + second
  next = Progress {
    made: next.made + 1,
    leaf: next.leaf + 2 - branch_count,
    branch: next.branch + branch_count,
  }

  @joined[next.made] = u8(next.branch)
  @heights = proof_only(@heights.with_item_at(next.made, @heights[next.branch] + 1))
  @floor = proof_only(max(first, second))
  proof branch_is_made(old self, old next, self, next, weights, first, second, branch_count)
}

// Returns the class whose word is in the highest bits of `window`. It's only tested that there
// always is one.
pub fn Code.decode(self, window: u64) -> Class? {
  claim never panics
  claim if result is some(class) {
    @lengths[class] > 0 and window >> (64 - @lengths[class]) == @words[class]
  }

  @order.last_where(
    class => @lengths[class] > 0 and window >> (64 - @lengths[class]) == @words[class]
  )
}
