fn skipped(line: Str) -> Text { without_hedges(words.split(line)).join(" ") }

test "a hedge can come just before a because" {
  expect skipped("cows moo probably because hay is dull") == "cows moo because hay is dull"
}

test "a hedge between commas is no reason of its own" {
  expect skipped("cows moo, I think, and hay is dull") == "cows moo , and hay is dull"
}

test "that goes with the hedge, unless it points at something" {
  reason = each("the hay is dull", "it is dull", "big cows are sad")
  expect skipped("I think that {reason}") == reason
  pointed = each("that cow is sad", "that is life", "that cow's legs are long")
  expect skipped("I think {pointed}") == pointed
}

test "well is a hedge only by itself, and with its comma" {
  line = each("cows moo because well water is cold", "cows eat well , so they are big")
  expect skipped(line) == line
}
