fn weights_from(first: [Int]) -> Weights {
  var weights = [1; symbol_count]
  weights[..first.size].copy_from(first)
  weights
}

// Checks that each word is read back whatever follows it, and that no bits are left without one.
fn expect_complete(code: Code) {
  var covered = 0
  for symbol in 0..symbol_count {
    length = code.length(symbol)
    window = u64(code.word(symbol)) << (64 - length)
    expect code.decode(window) == (symbol, length)
    expect code.decode(window | (u64.max_value() >> length)) == (symbol, length)
    covered += 1 << (max_length - length)
  }

  expect covered == 1 << max_length
}

test "with equal weights, a symbol's word is its number" {
  code = Code.new([1; symbol_count])
  for symbol in 0..symbol_count {
    expect (code.word(symbol), code.length(symbol)) == (symbol, 7)
  }
}

test "common symbols get short words" {
  code = Code.new(weights_from([1000, 4000, 2000]))
  expect [0, 1, 2].map(symbol => (code.word(symbol), code.length(symbol)))
    == [(0b110, 3), (0b0, 1), (0b10, 2)]
}

test "the most lopsided weights fit in the longest word" {
  var first: List<Int> = [each(1, 40, 128), 128]
  while first.sum() + first.last_items(2).sum() <= max_total_weight - symbol_count {
    first.push(first.last_items(2).sum())
  }

  expect_complete(Code.new(weights_from(first)))
}

test "a code is complete, and as short as the textbook's" (counts: List<u8>) {
  weights = weights_from(counts.first_items(symbol_count).map(count => 2 * Int(count) + 1))
  code = Code.new(weights)
  expect_complete(code)

  // Each merge of the two lightest trees adds a bit to every symbol in them.
  var trees = weights.sorted(), best_bits = 0
  while trees.size > 1 {
    merged = trees.remove(0) + trees.remove(0)
    best_bits += merged
    trees.insert(trees.partition_point(weight => weight < merged), merged)
  }

  var bits = 0
  for symbol, weight in weights { bits += weight * code.length(symbol) }
  expect bits == best_bits
}
