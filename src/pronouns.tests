import ./driving { after, becauses, transcript }

fn meant(question: Str, answer: Str) -> Text {
  said = clause.parse(words.split(answer)) else panic("the answer is a sentence")
  fact.of_clause(resolved(said, fact.of(question))).stated(:driver)
}

test "it and they point back to the question" {
  lobster = "there is a giant lobster"
  expect meant(lobster, "it is famous") == "the giant lobster is famous"
  expect meant(lobster, "the town built it") == "the town built the giant lobster"
  expect meant(lobster, "its claws are stuck") == "the giant lobster's claws are stuck"
  expect meant("the town wants money", "they have no fish") == "the town has no fish"
  expect meant("a man built the lobster", "he loved it") == "the man loved the lobster"
}

test "a description goes to the object, and a feeling or a deed to the subject" {
  question = "people eat lobsters"
  expect meant(question, "they are tasty") == "lobsters are tasty"
  expect meant(question, "they are hungry") == "people are hungry"
  expect meant(question, "they like them") == "people like lobsters"
  expect meant("people want to see big things", "they are rare") == "big things are rare"
}

test "a pronoun that points at nothing stays" {
  answer = each("it is raining", "it is fun to stop", "they wanted tourists")
  expect meant("there is a giant lobster", answer) == answer
  expect meant("cows run fast", "it is fun") == "it is fun"
}

test "a line full of pronouns doesn't multiply the claim before it" {
  line = "people like{" it".repeat(48)}"
  expect after([line, line, line]).size < 100_000
}

test "where she asks about the lobster, that's what was built, whatever was said in between" {
  before = each("", "the town wanted tourists, so ", "A man had nails. ", "roads are long because ")
  for (road, lobster) in [
    (List<Text>(), "the giant lobster"),
    (["just because"], "the lobster"),
    (["people like it"], "the giant lobster"),
    (["the town wanted a big red lobster for the fair"], "the big red lobster"),
    (["its claws are stuck"], "the giant lobster"),
  ] {
    for (typed, meant) in [
      ("they built it", "they built @"),
      ("they built it in May", "they built @ in May"),
      ("Mr. Brown built it", "Mr. Brown built @"),
      ("somebody has built it", "somebody has built @"),
      ("people came when they built it", "people came when they built @"),
      ("the man who built it is rich", "the man who built @ is rich"),
    ] {
      links = becauses(road + [before + typed])
      is_heard = links.any(link => link.ends_with(" < {meant.replace("@", lobster)}"))
      expect (links, is_heard) == (links, true)
    }
  }
}

test "where she asks about something else, so is built it" {
  for (asked, built) in [
    ("the road is long", "the road"),
    ("the lobster shop is old", "the lobster shop"),
    ("lobsters like the pier", "the pier"),
  ] {
    expect becauses([asked, "a man built it"])[1] == "{asked} < a man built {built}"
  }
}

test "they built it can still be her own question" {
  line = each("They built it because hay is dull", "hay is dull, so they built it")
  road: List<Text> = [each("the town built it", "they built it")]
  expect transcript(road + [line]) == transcript(road + ["hay is dull"])
  expect becauses(road + ["A man came. He built it."])
      .last()
      ?.ends_with("man built the giant lobster")
    == true
}

table Context | text: Str {
  liked       | "people like the lobster"
  loved       | "people love the mayor"
  eaten       | "people eat lobsters"
  wanted      | "the town wants tourists"
  built       | "a man built the pier"
  poor        | "the town is poor"
  fly         | "cows can't fly"
  fair        | "there is a fair"
  care        | "I like pie"
  unnamed     | "they sell pie"
  money       | "money"
}

table Owner | word: Str | pronoun: Str {
  thing     | "its"     | "it"
  several   | "their"   | "they"
  man       | "his"     | "he"
  woman     | "her"     | "she"
}

// Returns the reason that the line gives, after her question or after a sentence in the same line.
fn reason_after(context: Context, line: Str, is_same_line: Bool) -> Text {
  lines: List<Text> = if is_same_line {
    ["hay is dull", "{context.text}. {line}"]
  } else {
    [context.text, line]
  }

  becauses(lines).last()?.cut_text(" < ").1 else panic("the line gives a reason")
}

test "an owner is whatever its pronoun would stand for" (context: Context, is_same_line: Bool) {
  for owner in Owner.all {
    for said in ["can float", "looked old", "got wet", "must be hungry"] {
      meant = reason_after(context, "{owner.pronoun} {said}", is_same_line).trim_suffix(" {said}")
      whose = if meant == owner.pronoun {
        owner.word
      } else {
        "{meant}{if meant.ends_with("s") { "'" } else { "'s" }}"
      }

      expect reason_after(context, "{owner.word} boat {said}", is_same_line)
        == "{whose} boat {said}"
    }
  }
}

test "after a verb, its points where it would, unless the subject could be the owner" (
  context: Context,
  is_same_line: Bool,
) {
  for said in ["kids paint", "kids look at", "kids can see"] {
    meant = reason_after(context, "{said} it", is_same_line)
    expect reason_after(context, "{said} its side", is_same_line)
      == if meant.ends_with(" it") { "{meant}s side" } else { "{meant}'s side" }
  }

  for line in [
    "the factory lost its roof",
    "kids like the zoo and its bears",
    "kids love their pets",
  ] {
    expect reason_after(context, line, is_same_line) == line
  }
}
