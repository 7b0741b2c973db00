// Shows the subject, the verb and the rest, between bars.
fn parts(sentence: Str) -> Text {
  clause = parse(words.list(sentence)) else return "no sentence"
  denial = if clause.is_denied { "not " } else { "" }
  "{clause.subject.join(" ")}|{denial}{clause.verb.base}|{clause.rest.join(" ")}"
}

test "the verb is found after the whole subject" {
  expect parts("the people in the town really like big things")
    == "the people in the town|like|big things"
  expect parts("things that eat grass are slow") == "things that eat grass|be|slow"
  expect parts("everything that is red goes fast") == "everything that is red|go|fast"
  expect parts("the red paint costs a lot") == "the red paint|cost|a lot"
  expect parts("lobster rolls are tasty") == "lobster rolls|be|tasty"
  expect parts("that is life") == "that|be|life"
}

test "a verb that she's never heard is found by its shape" {
  expect parts("lobsters molt") == "lobsters|molt|"
  expect parts("the sea shimmers") == "the sea|shimmer|"
  expect parts("a welder donated it") == "a welder|donate|it"
}

test "a denial is kept apart from the verb" {
  expect parts("cows do not fly") == "cows|not fly|"
  expect parts("cows never fly") == "cows|not fly|"
  expect parts("the town was not rich") == "the town|not be|rich"
  expect parts("people do silly things") == "people|do|silly things"
}

test "a phrase isn't a sentence" {
  expect parts(each("", "money", "the giant lobsters", "lobster pots", "for people to look at"))
    == "no sentence"
}

test "a parsed clause has a subject" (heard: List<Text>) {
  if parse(heard) is some(clause) { expect not clause.subject.is_empty() }
}
