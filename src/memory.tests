import ./helpers { remembering }

fn next_question(memory: Memory) -> Text? {
  memory.least_explained(memory.claims()).map(chosen => chosen.stated(:driver))
}

test "she picks the claim whose subject she knows least about" {
  memory = remembering([
    "lobsters have claws because grass is dull",
    "lobsters have claws because lobsters fight",
  ])
  expect next_question(memory) == "grass is dull"
}

test "the newest claim wins a tie" {
  memory =
    remembering(["the sky is blue because grass is dull", "the sky is blue because days are long"])
  expect next_question(memory) == "days are long"
}

test "a claim that was answered in other words isn't picked" {
  memory =
    remembering(["the sky is blue because cows are big", "cows are big because all cows are huge"])
  expect next_question(memory) is none
}

test "a shrug is an answer" {
  var memory = remembering(["the sky is blue because grass is dull"])
  memory.learn(Told { mile: 2, about: fact.of("grass is dull"), answer: :shrug(:unknown) })
  expect next_question(memory) is none
}

test "she knows an answer that she's heard in other words" {
  memory = remembering(["cows moo because cows are big"])
  about = fact.of("cows moo")
  expect memory.knows(Link { about, answer: :because(fact.of("cows are huge")) })
  expect not memory.knows(Link { about, answer: :because(fact.of("cows are small")) })
}

test "what explained a claim that was taken back no longer stands, until the claim is made again" {
  var memory = remembering(["the sky is blue because a", "a because b", "b because c"])
  memory.take_back(:reason(fact.of("a")))
  expect memory.standing().is_empty() and next_question(memory) is none

  memory.learn(Told { mile: 2, about: fact.of("the sky is blue"), answer: :because(fact.of("a")) })
  expect memory.standing().size == 3 and next_question(memory) == "\"c\""
}
