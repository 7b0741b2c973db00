test "a statement becomes a question" {
  expect of("There is a giant lobster.").asked() == "is there a giant lobster"
  expect of("People really like big things").asked() == "do people really like big things"
  expect of("The town built a statue").asked() == "did the town build a statue"
  expect of("The mayor has a boat").asked() == "does the mayor have a boat"
  expect of("The fish have left").asked() == "have the fish left"
  expect of("Cows can't swim").asked() == "can't cows swim"
  expect of("Cows never fly").asked() == "don't cows ever fly"
  expect of("Lobsters may not vote").asked() == "may lobsters not vote"
  expect of("Money!").asked() == "\"money\""
}

test "she says it from her own side" {
  expect of("I like my car").asked() == "do you like your car"
  expect of("I like my car").stated(:grandma) == "my grown-up likes my grown-up's car"
  expect of("You're five").asked() == "am I five"
  expect of("I love you").stated(:driver) == "you love me"
  expect of("Food helps when you are hungry").stated(:driver) == "food helps when I am hungry"
}

test "a word stays before its don't" {
  expect of("People just don't care").stated(:grandma) == "people just don't care"
}

test "the same claim in other words has the same key" {
  lobster = each("there's a lobster", "the huge lobster is there", "the lobster exists")
  expect of(lobster).key == of("there is a giant lobster").key
  expect of("All people really love giant things").key == of("people like big things").key
  expect of("cows usually are big").key == of("cows are usually big").key
}

test "two wordings that make the same question are the same claim" {
  for (one, other) in [
    ("is so have is", "is is so have"),
    ("the town grow can", "the town can grow"),
  ] {
    expect of(one).asked() == of(other).asked() and of(one).key == of(other).key
  }
}

test "different claims have different keys" {
  keys = [
    "the lobster is big",
    "lobsters are big",
    "the lobster isn't big",
    "the lobster can be big",
    "the lobster was always big",
    "the lobster will be big",
    "people eat lobsters",
    "lobsters eat people",
    "some people eat lobsters",
  ].map(sentence => of(sentence).key)
  expect Set.of(keys).size == keys.size
}

test "a fact's topic is the noun of its subject" {
  expect of(each("there is a giant lobster", "lobsters in Maine are red")).topic == "lobster"
}

test "a title's period doesn't make a new claim" {
  expect of("Mr Brown built it").key == of("Mr. Brown built it").key
}

test "a word stays before its not, and never doesn't come before its verb as ever" {
  expect of("The town is still not rich").stated(:grandma) == "the town is still not rich"
  expect of("The town never was rich").stated(:grandma) == "the town wasn't ever rich"
}

test "a word stays before its not in a why" {
  expect of("People just don't care").asked() == "do people just not care"
}
