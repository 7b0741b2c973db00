// Plays the lines, and returns all that's printed after the last of them.
fn after(lines: [Str]) -> Text {
  var ride = Ride.new(), printed = List<Text>()
  for line in lines { printed = (play(edit ride, line) else []) + prompt(ride) }
  printed.join("\n")
}

test "she asks about the reason that you gave" {
  expect after(["Because people like big things."])
    == "\n-- LOBSTER 38 MILES --\nWinnie: Huh. Why do people like big things?"
}

test "she skips what you've already explained, and comes back for what you haven't" {
  expect after(["people are bored because roads are long"]).ends_with("are roads long?")
  expect after(["people are bored and roads are long", "I don't know"])
    .ends_with("Wait, go back. Why are people bored?")
}

test "with nothing left to ask, she thinks of something" {
  expect after(["just because"]).ends_with("Why is the lobster so big?")
}

test "silence takes two miles, and a muddle takes none" {
  expect after([""]).ends_with("38 MILES --\nWinnie: Why is there a giant lobster?")
  expect after([each("help", "why not a crab?")])
    .ends_with("40 MILES --\nWinnie: Why is there a giant lobster?")
}

test "near the end she asks about the universe" {
  lines = List.filled(16, "") + ["people like lobsters"]
  expect after(lines.map(line => line[..])).ends_with("is there a universe?")
}

test "she recites a circle, and then moves on" {
  printed = after(["people like it", "it is famous", "people love it"])
  expect printed.lines()[0]
    == "Winnie: Wait. The giant lobster is famous because people like the giant lobster, and people "
      + "like the giant lobster because the giant lobster is famous. That's a CIRCLE!"
  expect printed.ends_with("Why is the lobster so big?")
}

test "a claim can't be its own reason" {
  expect after(["because it's there"]).contains("That's a very small circle.")
}

test "she asks again once you take an answer back" {
  expect after(["people like it", "it is famous and it is red", each("Take that back.", "oops")])
    == "Winnie: Okay. I'm un-knowing that the giant lobster is famous.\n\n-- LOBSTER 36 MILES --\n"
      + "Winnie: Okay, but WHY do people like the giant lobster?"
  expect after(["dunno", "never mind"]).ends_with("Why is there a giant lobster?")
}

test "an older claim can be taken back by name" {
  expect after(["towns need money", "roads are long", "I take back that all towns need money"])
    .ends_with("is there a giant lobster?")
}

test "you can't take back what you never said" {
  expect after(["oops"]).contains("You haven't told me anything.")
  expect after(["towns need money", "take back there is a lobster"])
    .contains("You never said that.")
}
