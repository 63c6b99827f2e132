// With so few letters, words often start alike.
type Letter = u8 where it <= 2

test "a tree finds just the words that a text starts with" (
  drawn: List<List<Letter>>,
  ending: List<Letter>,
) {
  words = drawn.map(word => word.map(letter => u8(letter)))
  var tree = PrefixTree.new()
  for word in words { tree.add(word) }

  for start in drawn {
    for size in 0..=start.size {
      text = (start[..size] + ending).map(letter => u8(letter))
      expected = Set.of(words.filter(word => text.starts_with(word)).map(word => Size(word.size)))
      expect tree.prefix_sizes(text) == expected.keys().sorted()
    }
  }
}
