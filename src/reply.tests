import ./helpers { heard, reason_in }
import ./memory { Shrug }

test "what's said around an answer is dropped" {
  line = each(
    "grass is dull",
    "Well, honey, it's because grass is dull, I guess.",
    "I don't know, maybe grass is dull?",
    "Good question. Apparently grass is dull",
    "just because grass is dull",
  )
  expect reason_in(line) == "grass is dull"
}

test "an aside leaves just the reason" {
  line = each(
    "Grass is dull, though I don't know why",
    "I don't know why they do it, but grass is dull",
    "Grass is dull. Ask Grandma.",
    "Grass is dull, maybe",
  )
  expect heard(line) == heard("grass is dull")
}

test "giving up is an answer" {
  shrugs: List<(Text, Shrug)> = [
    ("I dunno", :unknown),
    ("I don't know, sweetie.", :unknown),
    ("That's a good question!", :unknown),
    ("Because.", :just_because),
    ("Because they just do", :just_because),
    ("Because I said so!", :said_so),
    ("ask grandma", :ask_grandma),
    ("I'll tell you when you're older", :when_older),
  ]
  for (line, shrug) in shrugs {
    expect heard(line) == :answer(Explanation { answer: :shrug(shrug) })
  }
}

test "some lines are no answer" {
  expect heard("  ") == :silence and heard("Help!") == :help and heard("quit") == :quit
  expect heard(each("What for?", "are you hungry?")) == :muddle(:asked_back)
  expect heard("Are we there yet?") == :muddle(:there_yet) and heard("shh") == :muddle(:hush)
  expect heard(each("yes", "um...", "?!", "and")) == :muddle(:no_reason)
}

test "a sentence has to be short" {
  expect heard("moo ".repeat(50)) is :answer(_)
  expect heard(each("moo ", "moo\u{2003}").repeat(51)) == :muddle(:too_long)
}

test "a reason can be about not knowing, and keeps its words" {
  line = each("cows really like that", "nobody really knows the way", "farmers do not know why")
  expect reason_in(line) == line.replace("do not", "don't")
}

test "repeating the question is no reason to drop a doubt for" {
  expect heard("cows moo, but I don't know why") == heard("I don't know")
}

test "a doubt hides no denial or question" {
  expect heard("No idea. They don't!") == :denial
  expect heard("I don't know. Why do you think?") == :your_idea
  expect heard("I don't know. What for?") == :muddle(:asked_back)
}

test "a yes or a no is no reason" {
  expect heard("No. Hay is dull.") == heard("hay is dull")
  expect heard("yep") == :muddle(:no_reason)
}

test "a capital after a comma doesn't make a small word a name" {
  expect heard("Well, Because hay is dull") == heard("hay is dull")
  expect heard("Sorry, Take that back") == :take_back_that
}

test "a pet name can be what a reason is about" {
  line = each("honey is dear", "Winnie likes cows", "Grandma loves Winnie")
  expect reason_in(line) == line
}

test "the it is of a doubt leads into no because" {
  expect heard("I don't know why it is because I don't know") == heard("I don't know")
}

test "there are three ways to ask for her idea" {
  said = each("what do you think", "Why do you think", "you tell me", "What do YOU think")
  for shape in ["@", "@?", "Well, @, Winnie?", "So @, darling", "I don't know, @?", "@? No idea."] {
    line = shape.replace("@", said)
    expect (line, heard(line)) == (line, :your_idea)
  }

  expect reason_in("because you tell me") == "I tell you"
  expect reason_in("you tell me stories") == "I tell you stories"
  expect heard("what do you think of cows?") == :muddle(:asked_back)
}
