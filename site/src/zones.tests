fn block(ends: [(Int, Int)]) -> Block {
  Block { spans: ends.map(((low, high)) => Span { low, high }) }
}

test "counts stay exact beyond 64 bits" {
  word = (0, 4_294_967_295)
  huge = block([word, word, word])
  expect huge.count().decimal() == "79228162514264337593543950336"
  expect huge.zone().count() == huge.count()
}

test "a zone's count adds up the pieces of each cell" {
  ends = Values.from(Span { low: -2, high: 0 }).plus(Span.only(9))
  expect Zone { cells: [ends, ends] }.count().decimal() == "16"
}

test "zones share a point only if they meet in every input" {
  square = block([(0, 5), (0, 5)]).zone()
  expect square.shared_with(block([(5, 9), (3, 9)]).zone()) == some([5, 3])
  expect square.shared_with(block([(5, 9), (6, 9)]).zone()) is none
}
