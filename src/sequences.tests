// For the tests that try every short input.

// Every list of this length that can be made from the items, with repeats.
pub fn every_sequence<T: Copy>(items: [T], length: Size) -> List<List<T>> {
  if length == 0 { return [[]] }
  every_sequence(items, length - 1).flat_map(start => items.map(item => start + [item]))
}

test "every sequence is listed once" {
  expect every_sequence(["a", "b"], 3).map(letters => letters.join(""))
    == ["aaa", "aab", "aba", "abb", "baa", "bab", "bba", "bbb"]
}
