fn is_against(claimed: Str, answer: Str) -> Bool? {
  read(words.split(answer))?.goes_against(fact.of(claimed))
}

test "a short answer can be typed loosely" {
  answer = each("nope, its not", "Actually, no, It isn't", "no one is", "nothing is")
  expect is_against("the town is poor", answer) == true
}

test "anything more is no short answer" {
  line = each("it is not poor", "cows do", "it rains", "it always was", "no", "not", "")
  expect read(words.split(line)) is none
}

test "a claim can be negative without a not" {
  claimed = each("there is no money", "there is just nothing here", "no money", "nobody is rich")
  expect is_against(claimed, "there isn't") == false and is_against(claimed, "there is") == true
}

test "it just is brushes off a claim, unless it echoes the verb that was denied" {
  expect is_against(each("cows can't fly", "there is no money"), "it just is") == false
  expect is_against("the town isn't rich", "it just is") == true
}
