// Canonical Huffman codes for 128 symbols. Shorter words come first, and words of one length are in
// the order of their symbols.

pub const symbol_count = 128
pub type Symbol = Int where 0 <= it < symbol_count

// A tree that's 23 deep has weights that add up to at least 75,025, the 25th Fibonacci number.
pub const max_total_weight = 1 << 16
pub const max_length = 22
const node_count = 2 * symbol_count - 1

pub type Weights = [Int; symbol_count]

pub type Code {
  lengths: [u8; symbol_count],
  words: [u32; symbol_count],

  // For reading: the symbols in the order of their words, and the words of each length.
  symbols: [u8; symbol_count],
  tiers: [Tier; max_length + 1],
}

// The words of one length are consecutive numbers below `end`. Adding `shift` to one gives its
// position among all the words.
data Tier { end: Int, shift: Int }

pub fn Code.new(weights: Weights) -> Code {
  require weights.all(weight => weight > 0), weights.sum() <= max_total_weight

  var code = Code {
    lengths: depths(weights),
    words: [0; symbol_count],
    symbols: [0; symbol_count],
    tiers: [Tier { end: 0, shift: 0 }; max_length + 1],
  }

  var word = 0, position = 0
  for length in 1..=max_length {
    for symbol in 0..symbol_count {
      if code.lengths[symbol] != length { continue }
      code.words[symbol] = u32(word)
      code.symbols[position] = u8(symbol)
      word += 1
      position += 1
    }

    code.tiers[length] = Tier { end: word, shift: position - word }
    word *= 2
  }

  code
}

// Returns each symbol's depth in a Huffman tree. Branches are made in order of weight, so the
// lightest node that's left is always the next leaf or the next branch. A tie goes to the leaf.
fn depths(weights: Weights) -> [u8; symbol_count] {
  leaves = List.filled_by(symbol_count, symbol => symbol).sorted_by(symbol => weights[symbol])
  var node_weights = [0; node_count], parents = [0; node_count]
  for node, symbol in leaves { node_weights[node] = weights[symbol] }

  var next_leaf = 0, next_branch = symbol_count
  for branch in symbol_count..node_count {
    for _ in 0..2 {
      takes_leaf = next_leaf < symbol_count
        and (next_branch == branch or node_weights[next_leaf] <= node_weights[next_branch])
      child = if takes_leaf { next_leaf } else { next_branch }
      if takes_leaf { next_leaf += 1 } else { next_branch += 1 }
      node_weights[branch] += node_weights[child]
      parents[child] = branch
    }
  }

  var node_depths = [u8(0); node_count], symbol_depths = [u8(0); symbol_count]
  for node in reverse 0..node_count - 1 { node_depths[node] = node_depths[parents[node]] + 1 }
  for node, symbol in leaves { symbol_depths[symbol] = node_depths[node] }
  symbol_depths
}

pub fn Code.length(self, symbol: Symbol) -> Int { @lengths[symbol] }

pub fn Code.word(self, symbol: Symbol) -> Int { @words[symbol] }

// Returns the symbol whose word is in the highest bits of `window`, and the word's length.
pub fn Code.decode(self, window: u64) -> (Symbol, Int) {
  for length in 1..=max_length {
    word = Int(window >> (64 - length))
    tier = @tiers[length]
    if word < tier.end { return (Int(@symbols[word + tier.shift]), length) }
  }

  panic("a Huffman code has a word for any bits")
}
