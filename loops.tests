import ./helpers { edges_of }

fn confirms(parts: Str) -> Bool {
  edges = edges_of("top 1 a, a 1 b, b 1 c, c 0 a, c 1 leaf, yeast 1 yeast")
  is_simple_loop<Text>(parts.words().map(word => "{word}"), edges)
}

test "a real loop is confirmed, wherever it starts" {
  expect confirms(each("a b c", "c a b", "yeast"))
}

test "a loop that's empty, open, backward, padded or repeated isn't" {
  expect not confirms(each("", "a", "a b", "c b a", "top a b c", "a b c a", "a b c a b c"))
}
