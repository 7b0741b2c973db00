import ./helpers { remembering }

fn guess_from(sight: Sight, lines: [Str]) -> Guess? { best(remembering(lines), [sight], []) }

fn asked(sight: Sight, claimed: Str) -> Text? {
  guess_from(sight, ["there is a lobster because {claimed}"])?.hunch.if_yes.asked()
}

test "a rule is tried on a thing that it covers, as its subject or its object" {
  expect asked(:truck, "all red things are spicy") == "is that truck spicy"
  expect asked(:cow, "people like to climb on big things") == "do people like to climb on that cow"
}

test "a rule that doesn't cover the thing is tried anyway" {
  guess = guess_from(:cow, ["there is a lobster because lobsters like cold water"])
  expect guess?.leap == :stretch and guess?.hunch.if_yes.asked() == "does that cow like cold water"
}

test "a cause that the thing shares should have the same effect" {
  lines = ["there is a lobster because the town is sad", "the town is sad because the town is old"]
  guess = guess_from(:barn, lines)
  expect guess?.leap is some(:same_reason(_, "is old"))
    and guess?.hunch.if_yes.asked() == "is that barn sad"
}

test "a denial is asked without its not" {
  guess = guess_from(:cow, ["there is a lobster because animals can't drive"]) else panic("a guess")
  expect guess.hunch.if_yes.asked() == "can that cow drive" and not guess.hunch.expects_yes()
}

test "the sight that a rule covers is chosen" {
  memory = remembering(["there is a lobster because birds are rude"])
  expect best(memory, Sight.all, [])?.sight == :seagull
  expect best(memory, Sight.all, [fact.of("birds are rude").key]) is none
}

test "she doesn't guess what she's been told, or from what she can't parse" {
  expect asked(:cow, each("the cow is sad", "the cow isn't sad", "money", "nobody cares")) is none
}

test "only what the things are becomes singular" {
  expect asked(:truck, "cows are animals") == "is that truck an animal"
  expect asked(:cow, "cows have horns") == "does that cow have horns"
}

test "she doesn't ask a question that a no could answer either way" {
  expect asked(:cow, "cows have no wings") is none
}

test "whatever denies a claim, her guess from it has no denial" {
  claimed = each(
    "cows are no good",
    "cows eat nothing",
    "cows like nobody",
    "cows go nowhere",
    "cows have none",
    "cows are neither red nor blue",
    "cows seem not to care",
    "cows do not like nobody",
    "none of us like big things",
    "people with no cars like big things",
  )
  denials = ["no", "not", "nothing", "nobody", "nowhere", "none", "neither"]
  for sight in Sight.all {
    question = asked(sight, claimed) else continue
    expect not question.words().any(word => denials.has(word))
  }
}
