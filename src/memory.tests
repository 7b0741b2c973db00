import ./helpers { remembering }

fn next_question(memory: Memory) -> Text? {
  memory.least_explained(memory.claims()).map(chosen => chosen.stated(:driver))
}

test "she picks the claim whose subject she knows least about" {
  memory = remembering(["cows moo because grass is dull", "cows moo because cows are bored"])
  expect next_question(memory) == "grass is dull"
}

test "the newest claim wins a tie" {
  memory = remembering(["cows moo because grass is dull", "cows moo because days are long"])
  expect next_question(memory) == "days are long"
}

test "a claim that was answered in other words isn't picked" {
  memory = remembering(["cows are big because cows eat", "cows eat because all cows are huge"])
  expect next_question(memory) is none
}

test "a shrug is an answer" {
  var memory = remembering(["cows moo because grass is dull"])
  memory.learn(Told { mile: 2, about: fact.of("grass is dull"), answer: :shrug(:unknown) })
  expect next_question(memory) is none
}

test "she knows an answer that she's heard in other words" {
  memory = remembering(["cows moo because cows are big"])
  about = fact.of("cows moo")
  expect memory.knows(Link { about, answer: :because(fact.of("cows are huge")) })
  expect not memory.knows(Link { about, answer: :because(fact.of("cows are small")) })
}
