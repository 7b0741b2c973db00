// Plays the lines, and returns all that's printed after the last of them.
fn after(lines: [Str]) -> Text {
  var ride = Ride.new(), printed = List<Text>()
  for line in lines { printed = (play(edit ride, line) else []) + prompt(ride) }
  printed.join("\n")
}

test "she asks about the reason that you gave" {
  expect after(["Because people like big things."])
    == "\n-- LOBSTER 38 MILES --\nWinnie: Huh. Why do people like big things?"
}

test "she skips what you've already explained, and comes back for what you haven't" {
  expect after(["people are bored because roads are long"]).ends_with("are roads long?")
  expect after(["people are bored and roads are long", "I don't know"])
    .ends_with("Wait, go back. Why are people bored?")
}

test "with nothing left to ask, she thinks of something" {
  expect after(["just because"]).ends_with("Why is the lobster so big?")
}

test "silence takes two miles, and a muddle takes none" {
  expect after([""]).ends_with("38 MILES --\nWinnie: Why is there a giant lobster?")
  expect after([each("help", "why not a crab?")])
    .ends_with("40 MILES --\nWinnie: Why is there a giant lobster?")
}

test "near the end she asks about the universe" {
  lines = List.filled(16, "") + ["people like lobsters"]
  expect after(lines.map(line => line[..])).ends_with("is there a universe?")
}

test "she recites a circle, and then moves on" {
  printed = after(["people like it", "it is famous", "people love it"])
  expect printed.lines()[0]
    == "Winnie: Wait. The giant lobster is famous because people like the giant lobster, and people "
      + "like the giant lobster because the giant lobster is famous. That's a CIRCLE!"
  expect printed.ends_with("Why is the lobster so big?")
}

test "a claim can't be its own reason" {
  expect after(["because it's there"]).contains("That's a very small circle.")
}
