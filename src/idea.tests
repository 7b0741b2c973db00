import ./helpers { remembering }

// Each of the claims is given as a reason for the lobster, and so stands.
fn knowing(claims: [Str], links: [Str] = []) -> Memory {
  lines = claims.map(claimed => "there is a lobster because {claimed}")
  remembering(lines.map(line => line[..]) + links)
}

fn idea_for(asked: Str, memory: Memory) -> Text? {
  best(memory, fact.of(asked))?.hunch.if_yes.stated(:driver)
}

test "she moves a claim onto her subject, and makes the verb agree" {
  for (claimed, asked, idea) in [
    ("grass is wet", "trucks are slow", "trucks are wet"),
    ("people like pie", "the town is poor", "the town likes pie"),
    ("the town has a mayor", "cows can't fly", "cows have a mayor"),
    ("the town was rich", "cows often moo", "cows were rich"),
    ("the mayor has gone", "cows moo", "cows have gone"),
    ("the fish left", "the town is poor", "the town left"),
    ("birds can fly", "that truck isn't lucky", "that truck can fly"),
    ("grass is wet", "I am tired", "you are wet"),
    ("I am tired", "you can't drive", "I am tired"),
    ("cows are animals", "trucks are slow", "trucks are animals"),
    ("cows are animals", "the town is poor", "the town is an animal"),
    ("cows are animals", "you can't drive", "I am an animal"),
    ("things that don't move are dull", "cows moo", "cows are dull"),
    ("grass is wet", "nobody cares", "nobody is wet"),
  ] {
    expect (claimed, idea_for(asked, knowing([claimed]))) == (claimed, idea)
  }
}

test "the newest claim wins" {
  expect idea_for("trucks are slow", knowing(["grass is wet", "hay is dull"])) == "trucks are dull"
}

test "she prefers a reason for the same thing about another subject" {
  for (effect, cause, asked, idea) in [
    ("cows are slow", "cows are heavy", "trucks are slow", "trucks are heavy"),
    ("all cows are huge", "the cows eat", "the town is big", "the town eats"),
    ("cows can't fly", "cows are heavy", "trucks can't fly", "trucks are heavy"),
    ("cows are animals", "cows eat", "the dog is an animal", "the dog eats"),
    ("the dog is an animal", "the dog eats", "cows are animals", "cows eat"),
  ] {
    memory = knowing([effect], ["{effect} because {cause}", "{cause} because grass is wet"])
    expect (effect, idea_for(asked, memory)) == (effect, idea)
    expect best(memory, fact.of(asked))?.precedent == fact.of(effect)
  }
}

test "the newest such reason wins" {
  links = ["cows are slow because cows are heavy", "snails are slow because snails are small"]
  expect idea_for("trucks are slow", knowing(["cows are slow", "snails are slow"], links))
    == "trucks are small"
}

test "a reason about something else, or for something else, is like any other claim" {
  (effect, cause) = each(
    ("cows are slow", "hay is dull"),
    ("cows are sad", "cows are heavy"),
    ("cows aren't slow", "cows are heavy"),
    ("cows were slow", "cows are heavy"),
  )
  memory = knowing([effect], ["{effect} because {cause}", "{cause} because grass is wet"])
  expect idea_for("trucks are slow", memory) == "trucks are wet"
  expect best(memory, fact.of("trucks are slow"))?.precedent is none
}

test "she borrows nothing that she couldn't guess from, or that has a not" {
  claimed = each(
    "money",
    "there is a fair",
    "it is raining",
    "that cow is sad",
    "this is fun",
    "nobody cares",
    "no cows fly",
    "none of us like pie",
    "cows can't fly",
    "cows never moo",
    "cows have no wings",
  )
  expect idea_for("trucks are slow", knowing([claimed])) is none
}

test "she borrows nothing that has fallen" {
  expect idea_for("trucks are slow", knowing([], ["cows are slow because cows are heavy"])) is none
}

test "her idea isn't her question, or a claim that has come up, with or without a not" {
  expect idea_for(each("trucks are slow", "trucks aren't slow"), knowing(["cows are slow"])) is none
  link = each(
    "a because trucks are wet",
    "a because trucks aren't wet",
    "a because the trucks are never wet",
    "trucks are wet because a",
  )
  expect idea_for("trucks are slow", knowing(["hay is dull", "grass is wet"], [link]))
    == "trucks are dull"
}

test "she has no idea about a question in quotes, or one about there or it" {
  asked = each("money", "there is a fair", "it is raining")
  expect idea_for(asked, knowing(["grass is wet"])) is none
}
