import ./driving { after, transcript }
import ./helpers { heard }
import ./phrasebook { Claim, Length, ShortWording }

fn is_against(claimed: Str, answer: Str) -> Bool? {
  read(words.split(answer))?.goes_against(fact.of(claimed))
}

test "a short answer can be typed loosely" {
  answer = each("nope, its not", "Actually, no, It isn't", "no one is", "nothing is")
  expect is_against("the town is poor", answer) == true
}

test "anything more is no short answer" {
  line = each("it is not poor", "cows do", "it rains", "it always was", "no", "not", "")
  expect read(words.split(line)) is none
}

test "a claim can be negative without a not" {
  claimed = each("there is no money", "there is just nothing here", "no money", "nobody is rich")
  expect is_against(claimed, "there isn't") == false and is_against(claimed, "there is") == true
}

test "it just is brushes off a claim, unless it echoes the verb that was denied" {
  expect is_against(each("cows can't fly", "there is no money"), "it just is") == false
  expect is_against("the town isn't rich", "it just is") == true
}

test "a short answer is a full denial, or else just because" (short: ShortWording, length: Length) {
  for claimed in Claim.all {
    meant = if short.agrees_with(claimed, length) { "just because" } else { claimed.denied }
    expect transcript([claimed.stated, short.about(claimed, length)])
      == transcript([claimed.stated, meant])
  }
}

test "a short answer is no reason when the line goes on" (
  claimed: Claim,
  short: ShortWording,
  length: Length,
) {
  meant = if short.agrees_with(claimed, length) { "hay is dull" } else { claimed.denied }
  bare = ShortWording { ..short, tail: :bare }.about(claimed, length)
  for joint in [". ", ", ", ", because "] {
    expect transcript([claimed.stated, "{bare}{joint}hay is dull"])
      == transcript([claimed.stated, meant])
  }

  // With no comma, "it isn't because" only rules a cause out, and "it was because" gives one.
  has_it = claimed is :life or (claimed is :poor | :rich and not length.has_subject)
  leads_in = has_it and not length.has_anymore
  is_not_just = bare.ends_with("n't just")
  unpaused = if not leads_in {
    meant
  } else if short.polarity is :affirmed or is_not_just {
    "hay is dull"
  } else {
    "not because hay is dull"
  }

  expect transcript([claimed.stated, "{bare} because hay is dull"])
    == transcript([claimed.stated, unpaused])
}

test "a short answer is no reason after another one" (
  claimed: Claim,
  short: ShortWording,
  length: Length,
) {
  bare = ShortWording { ..short, lead: :bare }.about(claimed, length)
  for joint in [". ", " and ", " because "] {
    told = transcript([claimed.stated, "hay is dull{joint}{bare}"])
    expect told.count("[mile 38]") - told.count("hay is dull, just because") == 1
  }
}

test "a short answer can name the subject in other words" {
  for (claimed, line) in [
    ("a huge fair came", "the big fair didn't"),
    ("cows and sheep are loud", "No, cows and sheep aren't any more"),
    ("there is a fair", "the fair isn't"),
    ("still water is deep", "still water isn't"),
    ("no cows fly", "they do"),
    ("cows fly", "no cows do"),
  ] {
    expect (line, after([claimed, line]).contains("un-knowing")) == (line, true)
  }

  expect after([each("no cows fly", "cows can't fly"), "no cows do"]).contains("Just because.")
  expect after(["the town is poor", "the mayor isn't"]).ends_with("isn't the mayor?")
}

test "a yes or a no is no reason" {
  expect heard("No. Hay is dull.") == heard("hay is dull")
  expect heard("yep") == :muddle(:no_reason)
}

test "an answer to a why means the same after a yes or a no" (claimed: Claim) {
  word = each("Yes", "yeah", "Yep", "yup", "No", "nope", "Nah")
  for rest in ["hay is dull", "because hay is dull", claimed.denied, "money", "I don't know"] {
    for mark in [". ", "! ", ", ", " - "] {
      line = "{word}{mark}{rest}"
      expect (line, transcript([claimed.stated, line]))
        == (line, transcript([claimed.stated, rest]))
    }
  }

  expect transcript([claimed.stated, word]).contains("That's not a because.")
  expect transcript([claimed.stated, "Hay is dull. {word}."])
    == transcript([claimed.stated, "hay is dull"])
}
