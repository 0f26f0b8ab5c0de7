import /src/huffman

fn expect_same_code(code: Code, weights: huffman.Weights) {
  plain = huffman.Code.new(weights)
  var count = 0
  code.each_word((class, word, length) => {
    expect (word, length) == (plain.word(class), plain.length(class))
    expect code.decode(u64(word) << (64 - length)) == (class, length)
    count += 1
  })

  expect count == symbol_count
}

test "the untrained code is the plain one" { expect_same_code(untrained, [1; symbol_count]) }

test "each rebuild gives the plain code, whatever order the last one left" (
  rounds: List<List<(Class, u16)>>,
) {
  var weights = [1; symbol_count], order = ascending
  for gains in rounds.first_items(6) {
    for (class, gain) in gains { weights[class] += gain }
    code = rebuild(edit weights, edit order)
    expect_same_code(code, weights)
  }
}

test "the most lopsided weights give the plain code" {
  var weights = [1; symbol_count], order = ascending
  weights[1] = 128
  for class in 2..13 { weights[class] = weights[class - 1] + weights[class - 2] }
  code = rebuild(edit weights, edit order)
  expect_same_code(code, weights)
}

test "a code is due after 2 uses, and then after twice as many, up to 2,048" {
  var learner = Learner {}, rebuilt_at = List<Int>()
  for uses in 1..=6200 {
    if learner.count(Int(Field.move), token_of(:move, 3)) < 0 {
      learner.adapt((field, _) => {
        expect field == :move
        rebuilt_at.push(uses)
      })
    }
  }

  expect rebuilt_at == [2, 6, 14, 30, 62, 126, 254, 510, 1022, 2046, 4094, 6142]
}
