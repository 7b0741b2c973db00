import ./driving { after, at_her_idea, at_the_truck, to_a_guess_from, to_an_idea_from, to_her_idea }

test "she asks about the reason that you gave" {
  expect after(["Because people like big things."])
    == "\n-- LOBSTER 38 MILES --\nWinnie: Huh. Why do people like big things?"
}

test "she skips what you've already explained, and comes back for what you haven't" {
  expect after(["people are bored because roads are long"]).ends_with("are roads long?")
  expect after(["people are bored and roads are long", "I don't know"])
    .ends_with("Wait, go back. Why are people bored?")
}

test "with nothing left to ask, she thinks of something" {
  expect after(["just because"]).ends_with("Why is the lobster so big?")
}

test "silence takes two miles, and a muddle takes none" {
  expect after([""]).ends_with("38 MILES --\nWinnie: Why is there a giant lobster?")
  expect after(["why not a crab?"])
    == "Winnie: I asked first.\nWinnie: Why is there a giant lobster?"
  expect after([each("help", "why not a crab?"), ""]).contains("38 MILES")
}

test "near the end she asks about the universe" {
  lines: List<Text> = List.filled(16, "") + ["people like lobsters"]
  expect after(lines).ends_with("is there a universe?")
}

test "she recites a circle, and then moves on" {
  printed = after(["people like it", "it is famous", "people love it"])
  expect printed.lines()[0]
    == "Winnie: Wait. The giant lobster is famous because people love the giant lobster, and people "
      + "like the giant lobster because the giant lobster is famous. That's a CIRCLE!"
  expect after(["people like it", "it is famous", "people love it", "maybe"])
    .ends_with("Why is the lobster so big?")
}

test "a claim can't be its own reason" {
  expect after(["because it's there"]).contains("That's a very small circle.")
  expect not after(["the town is poor", "it was always poor"]).contains("circle")
}

test "she tries a rule on a passing truck" {
  expect at_the_truck([]).ends_with(
    "34 MILES --\n(A red truck roars past.)\n"
      + "Winnie: TRUCK! You said red things are lucky. And that truck is red. So is that truck lucky?"
  )
  expect at_the_truck(["trucks are loud"])
    == "Winnie: Is that a yes or a no?\nWinnie: Is that truck lucky?"
}

test "a yes explains itself, and a no needs explaining" {
  expect not at_the_truck([each("yes", "maybe", "no, because I said so")])
    .contains("that truck lucky?")
  expect at_the_truck(["no"]).starts_with("Winnie: But you SAID red things are lucky.")
  expect at_the_truck(["no"]).ends_with("isn't that truck lucky?")
}

test "she notices a contradiction, and a reason that she can already explain" {
  expect after(["cows are sad", "grass is dull because cows aren't sad"])
    .starts_with("Winnie: But at mile 40 you said cows are sad.")
  expect after(["cows are sad because grass is dull", "dunno", "cows are sad"])
    .starts_with("Winnie: I know that one! That's because grass is dull.")
}

test "turning down a stretch contradicts nothing" {
  road = to_a_guess_from("lobsters are lucky") + ["no"]
  expect not after(road).contains("SAID")
  expect after(road + ["take that back"]).contains("the part where that cow isn't lucky")
}

test "help tells of both ways to ask her back" {
  expect after(["help"]).contains("why are cows big?")
    and after(["help"]).contains("what do you think?")
}

test "when she has to repeat her idea, she only asks it" {
  expect at_her_idea([]) == "Winnie: You said grass is wet. Is it because trucks are wet?"
  expect after([to_her_idea[0], "what do you think?"]) == at_her_idea([])
  for (line, remark) in [
    ("you tell me", "Is that a yes or a no?"),
    ("yes, no", "Is that a yes or a no?"),
    ("why?", "I asked first."),
    ("why are trucks slow?", "I asked first."),
    ("why are trucks wet?", "You haven't told me."),
    ("take back trucks are wet", "You never said that. I would remember."),
  ] {
    expect at_her_idea([line]) == "Winnie: {remark}\nWinnie: Is it because trucks are wet?"
  }
}

test "she has no idea to offer during a guess" {
  expect at_the_truck([each("what do you think?", "why do you think?", "you tell me")])
    == "Winnie: Is that a yes or a no?\nWinnie: Is that truck lucky?"
}

test "a maybe or an empty line leaves her why open, and her idea too" {
  line = each("maybe", "I don't know", "it might", "")
  expect at_her_idea([line]).ends_with("36 MILES --\nWinnie: Okay, but WHY are trucks slow?")
  expect at_her_idea([line, "you tell me"]) == at_her_idea([])
}

test "a no without a reason goes on as an empty line does" {
  no = each("no", "it isn't", "they aren't", "trucks aren't wet", "No, silly")
  expect at_her_idea([no]) == at_her_idea([""]).replace(voice.silence, says(voice.on_refusal))
}

test "a no holds for its own question, until its line is taken back" {
  expect at_her_idea(["no", "you tell me"]).starts_with("Winnie: I don't know. I'm FIVE.")
  expect at_her_idea(["no", each("oops", "take that back"), "you tell me"]) == at_her_idea([])

  road = to_an_idea_from("grass is wet and trucks are loud and trucks are slow") + ["no"]
  expect after(road + ["take back trucks are slow", "you tell me"]) == at_her_idea([])
}

test "a no outlasts its reason, its question and what she borrowed" {
  detours: List<List<Text>> = [
    ["no, because hay isn't cheap", "take back hay isn't cheap"],
    ["no", "they aren't", "oops"],
    [
      "no",
      "take back trucks are slow",
      "trucks are slow",
      "take that back",
      "grass is wet and trucks are slow",
      "maybe",
    ],
  ]

  for detour in detours {
    expect at_her_idea(detour + ["you tell me"]).ends_with("FIVE.\nWinnie: Why are trucks slow?")
  }
}

test "she reacts to the reason for a no as to any answer" {
  expect at_her_idea(["no, because there is a lobster"]).lines()[1].ends_with("That's a CIRCLE!")
  expect at_her_idea(["no, but I don't know why"]).lines()[1] == "Winnie: But you're a GROWN-UP."
}
