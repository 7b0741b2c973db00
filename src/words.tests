import ./driving { after, transcript }

fn spaced(line: Str) -> Text { split(line).join(" ") }

test "words are in lower case, apart from names" {
  expect spaced("People in Shediac LOVE lobsters!") == "people in Shediac love lobsters"
  expect spaced("ASK GRANDMA") == "ask Grandma"
}

test "contractions are spelled out, and owners are left alone" {
  expect spaced("It’s big and they can't stop") == "it is big and they can not stop"
  expect spaced("it's been said the town's a mess") == "it has been said the town is a mess"
  expect spaced("the town's mayor doesn't care") == "the town's mayor does not care"
}

test "only the punctuation between clauses is kept" {
  expect spaced("... \"Well\", it cost $3.50!! Really.") == "well , it cost $3.50 . really"
  expect split(" \t?! ").is_empty()
}

test "no word is empty or could control the terminal" (line: Text) {
  for word in split("a\u{1b}[2Jb {line}") { expect not word.is_empty() and not word.has_controls() }
}

test "plurals" {
  expect list("cows berries boxes buses grass people Paris").map(noun => singular(noun))
    == list("cow berry box bus grass people Paris")
  expect is_plural("people") and is_plural("fishermen") and not is_plural("octopus")
}

test "only the period of one of the six titles is part of its word" {
  expect spaced("ask mrs. Brown on Main St., not (DR. Lee)")
    == "ask Mrs. Brown on Main St. , not Dr. Lee"
  expect spaced("Prof. Lee came 1st. Ask the dr! He knows")
    == "prof . lee came 1st . ask the dr . he knows"
}

test "a number keeps its minus sign and its point" {
  expect spaced("it's -5 degrees, or .5 more") == "it is -5 degrees , or .5 more"
}

test "a number is heard as it was typed" (digits: u16) {
  number = "{each("", "-", "−", ".", "-.", "$", "-$")}{digits}{each("", ".5", "%")}"
  for (before, after) in [("", ""), ("(", ")"), ("\"", "\"!")] {
    expect split("about {before}{number}{after}").last() == number
  }

  expect spaced("well ...{digits}") == "well {digits}"
}

// The @ stands for a name.
const about_somebody = [
  "@ built it",
  "@ donated it",
  "people like @",
  "the town paid @ and roads are long",
  "Roads are long. @ is bored.",
  "hay is dull because @ doesn't water it",
  "Well, @'s works attract people",
  "@ and @ built it",
]

test "a name with a title is heard like any other name" {
  title = each("Mr.", "Mrs.", "Ms.", "Dr.", "St.", "Mt.")
  for sentence in about_somebody {
    plain = transcript([sentence.replace("@", "Santa"), "he likes pie"])
    for typed in [title, title.lower_ascii(), title.upper_ascii()] {
      for name in ["Brown", "Alfred", "Jones", "brown"] {
        told = transcript([sentence.replace("@", "{typed} {name}"), "he likes pie"])
        expect told == plain.replace("Santa", "{title} {name}")
      }
    }
  }
}
