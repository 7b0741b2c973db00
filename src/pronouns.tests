fn meant(question: Str, answer: Str) -> Text {
  said = clause.parse(words.split(answer)) else panic("the answer is a sentence")
  fact.of_clause(resolved(said, fact.of(question))).stated(:driver)
}

test "it and they point back to the question" {
  lobster = "there is a giant lobster"
  expect meant(lobster, "it is famous") == "the giant lobster is famous"
  expect meant(lobster, "the town built it") == "the town built the giant lobster"
  expect meant(lobster, "its claws are stuck") == "the giant lobster's claws are stuck"
  expect meant("the town wants money", "they have no fish") == "the town has no fish"
  expect meant("a man built the lobster", "he loved it") == "the man loved the lobster"
}

test "a description goes to the object, and a feeling or a deed to the subject" {
  question = "people eat lobsters"
  expect meant(question, "they are tasty") == "lobsters are tasty"
  expect meant(question, "they are hungry") == "people are hungry"
  expect meant(question, "they like them") == "people like lobsters"
  expect meant("people want to see big things", "they are rare") == "big things are rare"
}

test "a pronoun that points at nothing stays" {
  answer = each("it is raining", "it is fun to stop", "they wanted tourists")
  expect meant("there is a giant lobster", answer) == answer
  expect meant("cows run fast", "it is fun") == "it is fun"
}
