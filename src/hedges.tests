import ./driving { becauses, to_a_why, to_the_truck, transcript }

fn skipped(line: Str) -> Text { without_hedges(words.split(line)).join(" ") }

test "a hedge can come just before a because" {
  expect skipped("cows moo probably because hay is dull") == "cows moo because hay is dull"
}

test "a hedge between commas is no reason of its own" {
  expect skipped("cows moo, I think, and hay is dull") == "cows moo , and hay is dull"
}

test "that goes with the hedge, unless it points at something" {
  reason = each("the hay is dull", "it is dull", "big cows are sad")
  expect skipped("I think that {reason}") == reason
  pointed = each("that cow is sad", "that is life", "that cow's legs are long")
  expect skipped("I think {pointed}") == pointed
}

test "well is a hedge only by itself, and with its comma" {
  line = each("cows moo because well water is cold", "cows eat well , so they are big")
  expect skipped(line) == line
}

const ways_to_hedge = [
  "maybe",
  "Perhaps",
  "probably",
  "I think",
  "I guess",
  "I suppose",
  "I mean",
  "I mean,",
  "well,",
  "Well, I think, maybe",
]

// A reason starts at each @.
const with_reasons = [
  "@the town is poor",
  "Roads are long. @the town is poor.",
  "Roads are long; @money",
  "roads are long, @the town is poor",
  "@roads are long and @the town is poor but @it has a beach",
  "Roads are long. And so people stop and @the town is poor",
  "roads are long and also @the town is poor",
  "roads are long and @have bumps",
  "roads are long and then @people got bored",
  "roads are long because @the town is poor",
  "roads are long because @of money",
  "roads are long, @because the town is poor",
  "the town is poor, so @roads are long",
  "people stop so @they can eat",
  "people stop so that @they can eat",
  "Roads are long. @it is.",
  "No, @it is a truck",
  "no because @it is a truck. @trucks are loud",
]

test "a reason means the same after a hedge, wherever it stands" {
  hedge = ways_to_hedge[each(0..ways_to_hedge.size)]
  for road in [["the town is poor", "just because"], to_the_truck] {
    for sentence in with_reasons {
      if road == to_the_truck and sentence.starts_with("@") { continue }  // That would be a maybe.
      line = sentence.replace("@", "{hedge} ")
      expect (line, transcript(road + [line]))
        == (line, transcript(road + [sentence.replace("@", "")]))
    }
  }
}

// A reason ends at each @.
const with_ends = [
  "the town is poor@",
  "money@",
  "the town is poor@, sweetie",
  "Roads are long@. The town is poor@!",
  "roads are long@, and the town is poor",
  "roads are long@, but it has a beach",
  "roads are long@, because the town is poor@",
  "the town is poor@, so roads are long@",
  "roads are long@, but I don't know why",
]

test "a reason means the same with a comma and a hedge at its end" {
  hedge = each(
    "maybe",
    "Perhaps",
    "probably",
    "I think",
    "I guess",
    "I suppose",
    "I mean",
    "I think, maybe",
  )
  for sentence in with_ends {
    line = sentence.replace("@", ", {hedge}")
    expect (line, transcript(to_a_why + [line]))
      == (line, transcript(to_a_why + [sentence.replace("@", "")]))
  }
}

test "a hedge inside a reason is kept" {
  line = each(
    "people like lobsters and maybe crabs",
    "tourists and perhaps locals like lobsters",
    "people probably like lobsters",
    "lobsters sell well",
    "people like lobsters maybe",
  )
  expect transcript([line]).contains("In the beginning, {line}, and THAT")
}

test "she skips I mean wherever she skips I think" {
  road = each(to_a_why, to_the_truck)
  for sentence in [
    "@, yes",
    "no, @ it isn't",
    "@ that the town is poor",
    "the town is poor @",
    "@ I don't know",
    "ask Grandma, @",
    "the town is poor. @ that's why roads are long",
    "@ take that back",
    "take back @ hay is dull",
    "@ you tell me",
  ] {
    line = sentence.replace("@", "I mean")
    expect (line, transcript(road + [line]))
      == (line, transcript(road + [sentence.replace("@", "I think")]))
  }
}

test "I really mean is no padding" {
  said = each("I really mean", "I honestly mean", "I really really mean")
  expect becauses(["{said} I don't know"]).size == 1
  expect becauses(["{said}, ask Grandma"]).size == 1
}
