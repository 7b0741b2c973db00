fn among(phrase: Str) -> Text {
  Sight.all.filter(sight => sight.is_among(words.list(phrase))).map(sight => sight.name).join(" ")
}

test "a general phrase covers the things that fit all of it" {
  expect among("giant red things") == "truck barn"
  expect among("all animals") == "cow seagull dog"
  expect among("anything that flies") == "seagull cloud"
  expect among("things with wheels") == "truck"
  expect among("every town") == "village"
  expect among("everyone") == "cow farmer seagull dog"
}

test "other phrases cover nothing" {
  expect among(each("the cow", "some cows", "no cows", "lobsters", "things that are not big")) == ""
}

test "she can say why a thing counts" {
  expect Sight.cow.evidence(words.list("huge animals")) == "is huge"
  expect Sight.cow.evidence(words.list("animals")) == "is an animal"
  expect Sight.cow.evidence(words.list("things that eat")) == "counts"
}
