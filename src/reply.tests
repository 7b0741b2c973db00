import ./helpers { heard, reason_in }

test "some lines are no answer" {
  expect heard("  ") == :silence and heard("Help!") == :help and heard("quit") == :quit
  expect heard(each("What for?", "are you hungry?")) == :muddle(:asked_back)
  expect heard("Are we there yet?") == :muddle(:there_yet) and heard("shh") == :muddle(:hush)
  expect heard(each("yes", "um...", "?!", "and")) == :muddle(:no_reason)
}

test "a sentence has to be short" {
  expect heard("moo ".repeat(50)) is :answer(_)
  expect heard(each("moo ", "moo\u{2003}").repeat(51)) == :muddle(:too_long)
}

test "there are three ways to ask for her idea" {
  said = each("what do you think", "Why do you think", "you tell me", "What do YOU think")
  for shape in ["@", "@?", "Well, @, Winnie?", "So @, darling", "I don't know, @?", "@? No idea."] {
    line = shape.replace("@", said)
    expect (line, heard(line)) == (line, :your_idea)
  }

  expect reason_in("because you tell me") == "I tell you"
  expect reason_in("you tell me stories") == "I tell you stories"
  expect heard("what do you think of cows?") == :muddle(:asked_back)
}
