// Canonical Huffman codes for 128 symbols. Shorter words come first, and words of one length are in
// the order of their symbols.
part proofs/huffman

pub const symbol_count = 128
pub type Symbol = Int where 0 <= it < symbol_count

// A tree that's 23 deep has weights that add up to at least 75,025, the 25th Fibonacci number.
pub const max_total_weight = 1 << 16
pub const max_length = 22
const node_count = 2 * symbol_count - 1

pub type Weights = [Int; symbol_count]

pub type Code {
  lengths: [u8; symbol_count],
  words: [u32; symbol_count],

  // For reading: the symbols in the order of their words, and the words of each length.
  symbols: [u8; symbol_count],
  tiers: [Tier; max_length + 1],
}
  claim @has_tiers(max_length) and @tiers[max_length].end == 1 << max_length
  claim every symbol in 0..symbol_count { @lists(symbol) }

// The words of one length are consecutive numbers below `end`. Adding `shift` to one gives its
// position among all the words.
data Tier { end: Int, shift: Int }

pub fn Code.new(weights: Weights) -> Code {
  require weights.all(weight => weight > 0), weights.sum() <= max_total_weight
  claim never panics

  lengths = depths(weights)
  var words = [u32(0); symbol_count], symbols = [u8(0); symbol_count]
  var tiers = [Tier { end: 0, shift: 0 }; max_length + 1], word = 0, position = 0
  for length in 1..max_length + 1 {
    invariant tiers[0].end == 0
      and tiers[length - 1].end == words_up_to(lengths, length - 1)
      and word == 2 * tiers[length - 1].end
    invariant position == lengths.count(each => each < length)
    invariant are_tiers(tiers, lengths, words, symbols, length - 1, position)
    invariant every symbol in 0..symbol_count {
      lengths[symbol] >= length or is_listed(tiers, lengths, words, symbols, symbol)
    }

    proof {
      one_more_length(lengths, length)
      words_fit(lengths, length)
    }

    spec (first_word, first_position) = (word, position)
    for symbol in 0..symbol_count {
      invariant word - first_word
        == position - first_position
        == lengths[..symbol].count(each => each == length)
      invariant are_tiers(tiers, lengths, words, symbols, length - 1, first_position)
      invariant every other in 0..symbol_count {
        lengths[other] >= length or is_listed(tiers, lengths, words, symbols, other)
      }

      invariant every place in first_position..position {
        place < symbol_count
          and symbols[place] < symbol
          and lengths[symbols[place]] == length
          and words[symbols[place]] == place - first_position + first_word
      }

      if lengths[symbol] != length { continue }
      words[symbol] = u32(word)
      symbols[position] = u8(symbol)
      word += 1
      position += 1
    }

    tiers[length] = Tier { end: word, shift: position - word }
    word *= 2
  }

  Code { lengths, words, symbols, tiers }
}

// Returns each symbol's depth in a Huffman tree.
fn depths(weights: Weights) -> [u8; symbol_count] {
  proved require every weight in weights { weight > 0 }
  proved require weights.sum() <= max_total_weight
  claim never panics
  claim is_complete(result)

  leaves = List.filled_by(symbol_count, symbol => symbol).sorted_by(symbol => weights[symbol])
  proof order_has_each_symbol(leaves)
  prove every node in 0..symbol_count { 0 <= leaves[node] < symbol_count }
  leaf_weights = leaves.map(symbol => weights[symbol])
  proof sum_in_order(leaves, leaf_weights, weights)
  node_depths = depths_in(tree_of(leaf_weights))

  var symbol_depths = [u8(1); symbol_count]
  for node, symbol in leaves {
    invariant every done in 0..node { symbol_depths[leaves[done]] == node_depths[done] }
    invariant every depth in symbol_depths { 1 <= depth <= max_length }

    symbol_depths[symbol] = node_depths[node]
  }

  proof sum_in_order(leaves, shares_of(node_depths)[..symbol_count], shares_of(symbol_depths))
  proof shares_add_up(symbol_depths)
  symbol_depths
}

// The leaves are the first nodes, and the root is the last.
data Tree { parents: [Int; node_count], shape: ProofOnly<Shape> }

// The leaves and the branches that have no parent yet start here.
data Orphans { leaf: Int = 0, branch: Int = symbol_count }

// Branches are made in order of weight, so the lightest node that's left is always the next leaf or
// the next branch. A tie goes to the leaf.
inline fn Orphans.take_lightest(edit self, weights: [Int; node_count], end: Int) -> Int {
  takes_leaf = @leaf < symbol_count and (@branch == end or weights[@leaf] <= weights[@branch])
  child = if takes_leaf { @leaf } else { @branch }
  if takes_leaf { @leaf += 1 } else { @branch += 1 }
  child
}

fn tree_of(leaf_weights: [Int]) -> Tree {
  proved require leaf_weights.size == symbol_count, leaf_weights.sum() <= max_total_weight
  proved require every node in 0..symbol_count {
    leaf_weights[node] > 0
      and every before in 0..node { leaf_weights[before] <= leaf_weights[node] }
  }

  claim never panics
  claim result.is_whole()

  var weights = [0; node_count], parents = [0; node_count], orphans = Orphans {}
  weights[..symbol_count].copy_from(leaf_weights)
  spec var heights = range_list(0, node_count).map(_ => 0), leaves_taken: List<Int> = [0], floor = 1
  for branch in symbol_count..node_count {
    invariant 0 <= orphans.leaf <= symbol_count <= orphans.branch <= branch
    invariant orphans.leaf + orphans.branch - symbol_count == 2 * (branch - symbol_count)
    invariant branch == symbol_count or orphans.branch < branch
    invariant weights[..symbol_count] == leaf_weights and every weight in weights { weight >= 0 }
    invariant weights[orphans.leaf..symbol_count].sum() + weights[orphans.branch..branch].sum()
      <= max_total_weight

    // No orphan is lighter than `floor`, the last node to get a parent.
    invariant floor >= 1 and every node in orphans.leaf..symbol_count { weights[node] >= floor }
    invariant every node in orphans.branch..branch {
      floor <= weights[node] <= 2 * floor
        and every before in orphans.branch..node { weights[before] <= weights[node] }
    }

    invariant heights.size == node_count and every node in 0..branch {
      0 <= heights[node] <= max_length
        and weights[node] >= least_weights[heights[node] + 1]
        and floor >= least_weights[heights[node]]
    }

    invariant every node in 0..orphans.branch {
      orphans.leaf <= node < symbol_count
        or node < parents[node] < branch and heights[node] < heights[parents[node]]
    }

    invariant leaves_taken.size == branch - symbol_count + 1
      and leaves_taken[0] == 0
      and leaves_taken[branch - symbol_count] == orphans.leaf
    invariant every made in 0..branch - symbol_count {
      has_children(parents, leaves_taken, made)
        and leaves_taken[made + 1] <= orphans.leaf
        and branches_taken(leaves_taken, made + 1) <= orphans.branch
    }

    spec (before, old_weights) = (orphans, weights)
    first = orphans.take_lightest(weights, branch)
    second = orphans.take_lightest(weights, branch)
    prove 0 <= first < branch
      and 0 <= second < branch
      and floor <= weights[first] <= weights[second]
    prove weights[before.leaf..symbol_count].sum() + weights[before.branch..branch].sum()
      == weights[first]
        + weights[second]
        + weights[orphans.leaf..symbol_count].sum()
        + weights[orphans.branch..branch].sum()
    prove weights[orphans.leaf..symbol_count].sum() >= 0
      and weights[orphans.branch..branch].sum() >= 0
    weights[branch] = weights[first] + weights[second]
    prove weights[orphans.leaf..symbol_count] == old_weights[orphans.leaf..symbol_count]
    prove weights[orphans.branch..branch + 1]
      == old_weights[orphans.branch..branch] + [weights[branch]]
    (parents[first], parents[second]) = (branch, branch)

    spec height = max(heights[first], heights[second]) + 1
    proof least_weights_add_up(height)
    prove weights[branch] >= least_weights[height + 1] and height <= max_length
    spec heights = heights.with_item_at(branch, height)
    spec floor = weights[second]
    spec leaves_taken = leaves_taken + [orphans.leaf]
  }

  Tree { parents, shape: proof_only(Shape { heights, leaves_taken }) }
}

fn depths_in(tree: Tree) -> [u8; node_count] {
  proved require tree.is_whole()
  claim never panics
  claim every node in 0..symbol_count { 1 <= result[node] <= max_length }
  claim shares_of(result)[..symbol_count].sum() == 1 << max_length

  var node_depths = [u8(0); node_count]
  for node in reverse 0..node_count - 1 {
    invariant every done in node..node_count {
      node_depths[done] + tree.shape.heights[done] <= max_length
    }

    node_depths[node] = node_depths[tree.parents[node]] + 1
  }

  proof leaves_share_root(tree, node_depths)
  node_depths
}

pub fn Code.length(self, symbol: Symbol) -> Int {
  claim 1 <= result <= max_length

  @lengths[symbol]
}

pub fn Code.word(self, symbol: Symbol) -> u32 { @words[symbol] }

pub spec fn Code.starts(self, window: u64, symbol: Symbol) -> Bool {
  window >> (64 - @length(symbol)) == @word(symbol)
}

pub proof fn Code.word_fits(self, symbol: Symbol) { claim @word(symbol) >> @length(symbol) == 0 }

// Returns the symbol whose word is in the highest bits of `window`, and the word's length.
pub fn Code.decode(self, window: u64) -> (Symbol, Int) {
  claim never panics
  claim result.1 == @length(result.0)

  // Any bits start with just one word.
  claim every symbol: Symbol { @starts(window, symbol) == (symbol == result.0) }

  for length in 1..max_length + 1 {
    invariant length == 1 or window >> (65 - length) >= @tiers[length - 1].end

    word = Int(window >> (64 - length))
    tier = @tiers[length]
    proof one_more_bit(window, length)
    if word < tier.end {
      proof word_is_found(self, window, length)
      return (Int(@symbols[word + tier.shift]), length)
    }
  }

  never
}
