import ./driving { after, becauses, transcript }
import ./phrasebook { Claim }

test "a reason means the same after her question" (claimed: Claim) {
  joint =
    each(". ", "! Well, ", ", ", "; ", " - ", ": ", ", and ", ", honey. ", " since ", ", since ")
  for reason in [
    "hay is dull",
    "maybe hay is dull and roads are long",
    "hay is dull because roads are long",
    "roads are long, so hay is dull",
    "roads are long so people can rest",
    "hay is dull, so {claimed.stated}",
    "hay is dull because I don't know",
    "no money",
  ] {
    expected = transcript([claimed.stated, reason])
    expect not expected.lower_ascii().contains("circle")
    for opening in claimed.repeats() + ["{claimed.stated}. {claimed.stated}"] {
      line = "{opening}{joint}{reason}"
      expect (line, transcript([claimed.stated, line])) == (line, expected)
    }
  }
}

test "her question opens a reason only where its sentence is over" {
  for (asked, line, meant) in [
    ("cows are big, sad and slow", "They are big, sad and slow, hay is dull", "hay is dull"),
    ("the town is poor", "It's poor, and has no fish", "it has no fish"),
    ("the town is poor", "It's poor. Taxes.", "taxes"),
    ("the town is poor", "It's poor since cod and crabs left", "cod and crabs left"),
    ("the town is poor", "It's poor since I said so", "I said so"),
    ("the town is poor", "It's poor. Since the fish left, it's poor", "the fish left"),
    ("the town is poor", "It's poor, small and old", "it's poor small and old"),
    ("people stop", "They stop, to eat", "to eat"),
    ("the town is poor", "It's poor. It is so small.", "it is so small"),
    ("the town is poor", "It's poor, because so many fish left", "because so many fish left"),
    ("the town is poor", "It's poor since so many fish left", "because so many fish left"),
  ] {
    expect (line, transcript([asked, line])) == (line, transcript([asked, meant]))
  }

  expect transcript(["the town is poor", "it's poor since 1990"]).contains("town poor since 1990?")
}

test "her question is a circle alone, or with a bare and" {
  line = each(
    "cows moo",
    "Cows moo. They moo!",
    "cows moo and hay is dull",
    "Cows moo. Yes.",
    "Cows moo. They don't.",
  )
  expect transcript(["cows moo", line]).contains("a very small circle")
}

test "her question with only a result after it is no answer" {
  expect after(["the town is poor", "The town is poor, so people moved"])
    == "Winnie: That's not a because.\nWinnie: Why is the town poor?"
}

// The # is her question, and all that follows comes of it.
const only_results = [
  "#, so sheep leave",
  "# and so sheep leave",
  "#. So sheep leave and wool is rare",
  "#, honey, so maybe sheep leave so wool is rare",
  "#, so sheep leave. So wool is rare.",
  "#, so sheep leave because fields are wet",
  "#, so sheep leave because I don't know",
  "#, so sheep leave so that they can eat",
  "#, so sheep can't sleep",
  "#, and so sheep couldn't sleep",
  "#. So sheep can't sleep",
  "#. And so sheep couldn't sleep",
  "#, so maybe sheep cannot sleep because fields are wet",
]

test "what her question leads to never answers it" (claimed: Claim) {
  unanswered = transcript([claimed.stated, "um", "hay is dull"])
  expect unanswered.contains("That's not a because.")
  lines =
    claimed.repeats().flat_map(opening => only_results.map(each => each.replace("#", opening)))
  for line in lines
      + ["Because {claimed.stated}, sheep leave", "Since {claimed.stated}, sheep leave"] {
    expect (line, transcript([claimed.stated, line, "hay is dull"])) == (line, unanswered)
  }
}

test "a line can go on from the results of her question, and answer it" (claimed: Claim) {
  asked = becauses([claimed.stated])[0].cut_text(" < ").1 else panic("it's her first reason")
  for answer in [
    "hay is dull",
    "{claimed.stated} because hay is dull",
    "Since hay is dull, #",
    "I don't know",
  ] {
    meant = answer.replace("#", claimed.stated)
    line = "{claimed.stated}, so sheep leave. {meant}"
    expect (line, transcript([claimed.stated, line])) == (line, transcript([claimed.stated, meant]))
    expect becauses([claimed.stated, line]).has("sheep leave < {asked}")
  }

  for purpose in [
    " so they can eat",
    ", so they can eat",
    ", so that sheep leave",
    ", so that sheep can't sleep",
    ". So they can eat",
    " and so sheep can't sleep",
  ] {
    expect becauses([claimed.stated, claimed.stated + purpose])
        .count(link => link.starts_with(asked))
      == 1
  }

  // These really lead back to it.
  for joint in [", so ", ". So ", " and "] {
    line = "{claimed.stated}, so sheep leave{joint}{claimed.stated}"
    expect (line, transcript([claimed.stated, line]).contains("CIRCLE")) == (line, true)
  }
}
