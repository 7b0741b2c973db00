const vocabulary = words.list("really all some the big cows people like that and of never are")

type Word = Int where 0 <= it < 13

test "no jumble of words crashes it, or leaves nothing to say" (jumble: List<Word>) {
  described = jumble.map(word => vocabulary[word])
  expect of_one(described).is_empty() == described.is_empty()
}

test "the noun is the last plural before any new subject" {
  expect of_one(words.list("sports utility vehicles people love")).join(" ")
    == "a sports utility vehicle people love"
}
