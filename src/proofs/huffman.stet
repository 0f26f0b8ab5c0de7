part of huffman

// The least that a tree of each height can weigh, after one more 1. They're the Fibonacci numbers.
pub const least_weights = [
  1, 1, 2, 3, 5, 8, 13, 21, 34, 55, 89, 144, 233, 377, 610, 987, 1597, 2584, 4181, 6765, 10_946,
  17_711, 28_657, 46_368, 75_025,
]

pub proof fn least_weights_add_up(height: Int) {
  require 1 <= height <= max_length + 1
  claim least_weights[height + 1] == least_weights[height] + least_weights[height - 1]
}

// Each node's height, and how many leaves had a parent before each branch was made.
spec data Shape { heights: List<Int>, leaves_taken: List<Int> }

spec fn branches_taken(leaves_taken: [Int], made: Int) -> Int {
  require 0 <= made < leaves_taken.size

  symbol_count + 2 * made - leaves_taken[made]
}

spec fn has_children(parents: [Int; node_count], leaves_taken: [Int], made: Int) -> Bool {
  0 <= made < leaves_taken.size - 1
    and 0
      <= leaves_taken[made]
      <= leaves_taken[made + 1]
      <= min(leaves_taken[made] + 2, symbol_count)
    and symbol_count <= branches_taken(leaves_taken, made)
    and branches_taken(leaves_taken, made + 1) <= symbol_count + made < node_count
    and (every node in leaves_taken[made]..leaves_taken[made + 1] {
      parents[node] == symbol_count + made
    })
    and every node in branches_taken(leaves_taken, made)..branches_taken(leaves_taken, made + 1) {
      parents[node] == symbol_count + made
    }
}

spec fn Tree.is_whole(self) -> Bool {
  Shape { heights, leaves_taken } = @shape
  heights.size == node_count
    and leaves_taken.size == symbol_count
    and leaves_taken[0] == 0
    and leaves_taken[symbol_count - 1] == symbol_count
    and (every node in 0..node_count { 0 <= heights[node] <= max_length })
    and (every node in 0..node_count - 1 {
      node < @parents[node] < node_count and heights[node] < heights[@parents[node]]
    })
    and every made in 0..symbol_count - 1 { has_children(@parents, leaves_taken, made) }
}

// How many of the longest words start with a word of each depth.
spec fn shares_of(depths: [u8]) -> [Int] {
  claim result.size == depths.size
    and every at, depth in depths { result[at] == share(depth, max_length) }

  depths.map(depth => share(depth, max_length))
}

spec fn share(depth: Int, length: Int) -> Int {
  claim result >= 0

  if 0 <= depth <= length { 1 << (length - depth) } else { 0 }
}

proof fn leaves_share_root(tree: Tree, depths: [u8; node_count]) {
  require tree.is_whole(), depths[node_count - 1] == 0
  require every node in 0..node_count - 1 {
    depths[node] == depths[tree.parents[node]] + 1 <= max_length
  }

  claim shares_of(depths)[..symbol_count].sum() == 1 << max_length

  shares = shares_of(depths)

  children_share_branches(tree, shares, symbol_count - 1)
}

proof fn children_share_branches(tree: Tree, shares: [Int], made: Int) {
  spec taken = tree.shape.leaves_taken

  require tree.is_whole(), shares.size == node_count, 0 <= made < symbol_count
  require every node in 0..node_count - 1 { 2 * shares[node] == shares[tree.parents[node]] }
  decreases made

  claim 0 <= taken[made] <= symbol_count <= branches_taken(taken, made) < node_count
  claim shares[..taken[made]].sum() + shares[symbol_count..branches_taken(taken, made)].sum()
    == shares[symbol_count..symbol_count + made].sum()

  if made > 0 {
    children_share_branches(tree, shares, made - 1)
    whole = shares[symbol_count + made - 1]
    halves_add_up(shares, 0, taken[made - 1], taken[made], whole)
    halves_add_up(
      shares,
      symbol_count,
      branches_taken(taken, made - 1),
      branches_taken(taken, made),
      whole,
    )
  }
}

proof fn halves_add_up(shares: [Int], first: Int, start: Int, end: Int, whole: Int) {
  require 0 <= first <= start <= end <= min(start + 2, shares.size),
    every node in start..end { 2 * shares[node] == whole }
  claim 2 * (shares[first..end].sum() - shares[first..start].sum())
    == if end == start { 0 } else if end == start + 1 { whole } else { 2 * whole }
}

proof fn order_has_each_symbol(order: [Int]) {
  require is_permutation(order, range_list(0, symbol_count))
  claim every at, symbol in order {
    0 <= symbol < symbol_count and every before in 0..at { order[before] != symbol }
  }
}

pub proof fn sum_in_order(order: [Int], ordered: [Int], by_symbol: [Int]) {
  require is_permutation(order, range_list(0, symbol_count)),
    ordered.size == order.size,
    by_symbol.size == symbol_count
  require every at, symbol in order {
    0 <= symbol < symbol_count and ordered[at] == by_symbol[symbol]
  }

  claim ordered.sum() == by_symbol.sum()

  prove ordered == order.map(symbol => by_symbol.get(symbol) else 0)
}

// How many words of a length are taken, or start with a shorter one.
spec fn words_up_to(lengths: [u8], length: Int) -> Int {
  claim result >= 0

  last = lengths.last() else return 0
  words_up_to(lengths[..lengths.size - 1], length) + share(last, length)
}

spec fn is_complete(lengths: [u8]) -> Bool {
  words_up_to(lengths, max_length) == 1 << max_length
    and words_up_to(lengths, 0) == 0
    and every length in lengths { 1 <= length <= max_length }
}

proof fn shares_add_up(lengths: [u8]) {
  require every length in lengths { length >= 1 }
  decreases lengths.size
  claim words_up_to(lengths, max_length) == shares_of(lengths).sum()
    and words_up_to(lengths, 0) == 0

  if lengths.last() is some(last) { shares_add_up(lengths[..lengths.size - 1]) }
}

proof fn one_more_length(lengths: [u8], length: Int) {
  require 1 <= length <= max_length
  decreases lengths.size
  claim words_up_to(lengths, length)
    == 2 * words_up_to(lengths, length - 1) + lengths.count(each => each == length)
  claim lengths.count(each => each < length + 1)
    == lengths.count(each => each < length) + lengths.count(each => each == length)

  if lengths.last() is some(last) { one_more_length(lengths[..lengths.size - 1], length) }
}

proof fn words_fit(lengths: [u8], length: Int) {
  require is_complete(lengths), 1 <= length <= max_length
  decreases max_length - length
  claim words_up_to(lengths, length) <= 1 << length <= 1 << max_length

  if length < max_length {
    words_fit(lengths, length + 1)
    one_more_length(lengths, length + 1)
  }
}

type Tiers = [Tier; max_length + 1]
type Bytes = [u8; symbol_count]
type WordList = [u32; symbol_count]

// Whether each word of up to a length leads to its symbol, among the first `count`.
spec fn are_tiers(
  tiers: Tiers,
  lengths: Bytes,
  words: WordList,
  symbols: Bytes,
  longest: Int,
  count: Int,
) -> Bool {
  longest <= max_length and 0 <= count <= symbol_count and every length in 1..longest + 1 {
    shift = tiers[length].shift
    0 <= 2 * tiers[length - 1].end <= tiers[length].end <= 1 << length
      and 0 <= 2 * tiers[length - 1].end + shift
      and tiers[length].end + shift <= count
      and every place in 2 * tiers[length - 1].end + shift..tiers[length].end + shift {
        symbols[place] < symbol_count
          and lengths[symbols[place]] == length
          and words[symbols[place]] == place - shift
      }
  }
}

spec fn is_listed(
  tiers: Tiers,
  lengths: Bytes,
  words: WordList,
  symbols: Bytes,
  symbol: Symbol,
) -> Bool {
  length = lengths[symbol]
  1 <= length <= max_length
    and 2 * tiers[length - 1].end <= words[symbol] < tiers[length].end
    and 0 <= words[symbol] + tiers[length].shift < symbol_count
    and symbols[words[symbol] + tiers[length].shift] == symbol
}

spec fn Code.has_tiers(self, longest: Int) -> Bool {
  @tiers[0].end == 0 and are_tiers(@tiers, @lengths, @words, @symbols, longest, symbol_count)
}

spec fn Code.lists(self, symbol: Symbol) -> Bool {
  is_listed(@tiers, @lengths, @words, @symbols, symbol)
}

proof fn one_more_bit(window: u64, length: Int) {
  require 1 <= length <= max_length
  claim window >> (64 - length) < 1 << length
  claim length == 1 or (window >> (64 - length)) / 2 == window >> (65 - length)
}

// Once a window's first bits are below their tier's end, it starts with no longer word.
proof fn no_longer_word(code: Code, window: u64, length: Int, longer: Int) {
  require 1 <= length < longer <= max_length, window >> (64 - length) < code.tiers[length].end
  decreases longer
  claim window >> (64 - longer) < 2 * code.tiers[longer - 1].end <= code.tiers[longer].end

  if longer > length + 1 { no_longer_word(code, window, length, longer - 1) }
}

proof fn word_is_found(code: Code, window: u64, length: Int) {
  require 1 <= length <= max_length,
    2 * code.tiers[length - 1].end <= window >> (64 - length) < code.tiers[length].end

  spec place = Int(window >> (64 - length)) + code.tiers[length].shift
  claim 0 <= place < symbol_count
    and code.symbols[place] < symbol_count
    and code.lengths[code.symbols[place]] == length
  claim every symbol: Symbol {
    code.starts(window, symbol) == (symbol == code.symbols[place])
  } by {
    other = Int(code.lengths[symbol])
    if other > length { no_longer_word(code, window, length, other) }
    if other < length and code.starts(window, symbol) {
      no_longer_word(code, window, other, length)
    }
  }
}
