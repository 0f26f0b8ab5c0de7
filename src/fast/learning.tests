import /src/huffman

fn expect_same_code(code: Code, weights: [Weight; symbol_count]) {
  var plain_weights = [0; symbol_count]
  for class, weight in weights { plain_weights[class] = weight }
  plain = huffman.Code.new(plain_weights)
  for class, length in code.lengths {
    expect (code.words[class], length) == (plain.word(class), plain.length(class))
    expect code.decode(u64(code.words[class]) << (64 - length)) == class
  }
}

test "the untrained code is the plain one" { expect_same_code(untrained, [1; symbol_count]) }

test "each rebuild gives the plain code, whatever order the last one left" (
  rounds: List<List<(Class, u16)>>,
) {
  var weights: [Weight; symbol_count] = [1; symbol_count], order = ascending
  for gains in rounds.first_items(6) {
    for (class, gain) in gains { weights[class] += gain }
    code = rebuild(edit weights, edit order)
    expect_same_code(code, weights)
  }
}

test "so do small weights, which have many ties" (gains: [u8; symbol_count], limit: u8) {
  var weights: [Weight; symbol_count] = [1; symbol_count], order = ascending
  for class, gain in gains { weights[class] += gain % (limit % 8 + 1) }
  code = rebuild(edit weights, edit order)
  expect_same_code(code, weights)
}

test "the most lopsided weights give the plain code" {
  var weights: [Weight; symbol_count] = [1; symbol_count], order = ascending
  weights[1] = 128
  for class in 2..13 { weights[class] = weights[class - 1] + weights[class - 2] }
  code = rebuild(edit weights, edit order)
  expect_same_code(code, weights)
}

test "a code is due after 2 uses, and then after twice as many, up to 2,048" {
  var learner = Learner.new(), rebuilt_at = List<Int>()
  for uses in 1..=6200 {
    learner.count(Int(Field.move), token_of(:move, 3))
    learner.adapt((field, _) => {
      expect field == Int(Field.move)
      rebuilt_at.push(uses)
    })
  }

  expect rebuilt_at == [2, 6, 14, 30, 62, 126, 254, 510, 1022, 2046, 4094, 6142]
}
