import ./driving { ride_after, to_a_why, to_the_truck, transcript }
import ./grandma
import ./helpers { heard, reason_in }
import ./phrasebook { Candor, Dressing, Place, Tail, not_knowing }
import ./reasons { Explanation }

test "giving up is an answer" {
  shrugs: List<(Text, Shrug)> = [
    ("I dunno", :unknown),
    ("I don't know, sweetie.", :unknown),
    ("That's a good question!", :unknown),
    ("Because.", :just_because),
    ("Because they just do", :just_because),
    ("Because I said so!", :said_so),
    ("ask grandma", :ask_grandma),
    ("I'll tell you when you're older", :when_older),
  ]
  for (line, shrug) in shrugs {
    expect heard(line) == :answer(Explanation { answer: :shrug(shrug) })
  }
}

test "an aside leaves just the reason" {
  line = each(
    "Grass is dull, though I don't know why",
    "I don't know why they do it, but grass is dull",
    "Grass is dull. Ask Grandma.",
    "Grass is dull, maybe",
  )
  expect heard(line) == heard("grass is dull")
}

test "a reason can be about not knowing, and keeps its words" {
  line = each("cows really like that", "nobody really knows the way", "farmers do not know why")
  expect reason_in(line) == line.replace("do not", "don't")
}

test "repeating the question is no reason to drop a doubt for" {
  expect heard("cows moo, but I don't know why") == heard("I don't know")
}

test "a doubt hides no denial or question" {
  expect heard("No idea. They don't!") == :denial
  expect heard("I don't know. Why do you think?") == :your_idea
  expect heard("I don't know. What for?") == :muddle(:asked_back)
}

test "the it is of a doubt leads into no because" {
  expect heard("I don't know why it is because I don't know") == heard("I don't know")
}

test "every way of not knowing means the same" (dressing: Dressing, tail: Tail) {
  for road in [to_a_why, to_the_truck] {
    meant = transcript(road + ["I don't know"])
    for phrase in not_knowing.split('/') {
      line = dressing.on(phrase) + tail.text
      expect (line, transcript(road + [line])) == (line, meant)
    }
  }
}

test "not knowing means the same before an answer" (dressing: Dressing) {
  for (road, answer) in [(to_a_why, "roads are long"), (to_the_truck, "yes")] {
    meant = transcript(road + [answer])
    for (phrase, joint) in [("I don't know", ", "), ("I dunno", " but "), ("good question", ". ")] {
      line = dressing.on(phrase) + joint + answer
      expect (line, transcript(road + [line])) == (line, meant)
    }
  }
}

// Expects each line to make the same ride as the one beside it, with any phrase for "I don't know"
// in place of its @.
fn expect_same_with_doubt(road: [Text], dressing: Dressing, pairs: [(Text, Text)]) {
  for (typed, meant) in pairs {
    expected = transcript(road + [meant])
    for phrase in not_knowing.split('/') {
      line = typed.replace("@", dressing.on(phrase))
      expect (line, transcript(road + [line])) == (line, expected)
    }
  }
}

table Joint | text: Str {
  stop      | ". "
  query     | "? "
  comma     | ", "
  semicolon | "; "
  dash      | " - "
  long_dash | "—"
  dots      | "..."
  plus      | " and "
  but       | " but "
  comma_but | ", but "
  though    | " though "
  although  | ", although "
  even      | ", even though "
  padded    | ", honey. Well, "
}

test "not knowing is dropped beside a real reason" (dressing: Dressing, joint: Joint) {
  apart = joint.text
  expect_same_with_doubt(to_a_why, dressing, [
    ("@{apart}it is dry", "it is dry"),
    ("it is dry{if joint is :padded { ". Well, " } else { apart }}@", "it is dry"),
    ("Roads are long. @{apart}they are flat", "Roads are long. They are flat"),
    ("roads are long because @{apart}they are flat", "roads are long because they are flat"),
  ])
}

const other_closers: List<Text> = [
  "just because", "because I said so", "ask Grandma", "when you're older", "it just is",
]

test "of several ways to close a question, the last counts" (dressing: Dressing, joint: Joint) {
  for closer in other_closers {
    expect_same_with_doubt(to_a_why, dressing, [
      ("@{joint.text}{closer}", closer),
      ("{closer}{joint.text}@", "I don't know"),
    ])
  }
}

// Every way to close a question but the phrases for "I don't know", and what Grandma hears of it.
const ways_to_close = [
  ("just because/it's just because/no reason/why not", "just because"),
  ("that's just how it is/that's how it is/that's the way it is", "just because"),
  ("I said so/I say so", "because my grown-up said so"),
  ("ask Grandma/Ask your grandma/go ask Grandma", "and YOU'RE supposed to know why"),
  ("I'll tell you when you're older/when you're older", "and I get to find out why when I'm older"),
  (
    "you'll understand when you're older/I'll tell you later",
    "and I get to find out why when I'm older",
  ),
]

test "every way to close a question is dropped beside a real reason" (joint: Joint, tail: Tail) {
  apart = joint.text
  for closer in ways_to_close.flat_map(((listed, _)) => listed.split('/').list()) {
    for (line, meant) in [
      ("{closer}{apart}it is dry", "it is dry"),
      ("it is dry{apart}{closer}{tail.text}", "it is dry"),
      ("it is dry ({closer})", "it is dry"),
      ("it is dry so {closer}", "it is dry"),
      ("Roads are long. {closer}{apart}they are flat", "Roads are long. They are flat"),
      (
        "roads are long because {closer}{apart}they are flat",
        "roads are long because they are flat",
      ),
    ] {
      if joint is :padded and line.starts_with("it is dry, honey") { continue }
      expect (line, transcript(to_a_why + [line])) == (line, transcript(to_a_why + [meant]))
    }
  }
}

test "every way to close a question closes the claim before its because" (tail: Tail) {
  for (listed, ending) in ways_to_close {
    for closer in listed.split('/') {
      for claimed in ["roads are long", "cows can't fly"] {
        line = "{claimed} because {closer}{tail.text}"
        expect (line, grandma.steps_in(transcript([line]).lines().map(row => "{row}")))
          == (line, ["[40] {claimed}, {ending}", "[40] {claimed}, so there is a giant lobster"])
        for repeated in [line, "{claimed}. {closer}"] {
          expect (repeated, transcript([claimed, repeated]))
            == (repeated, transcript([claimed, closer]))
        }
      }
    }
  }
}

test "not knowing closes the claim before its because" (dressing: Dressing) {
  expect_same_with_doubt(to_a_why, dressing, [("hay is dull because @", "I don't know")])
  for phrase in not_knowing.split('/') {
    told = transcript(["roads are long because {dressing.on(phrase)}"])
    expect told.contains("roads are long, and even grown-ups don't know why.\n[mile 40] And THAT")
    expect told.count("[mile ") == 2
  }
}

test "not knowing closes the result of a so, and not its cause" {
  expect transcript(["hay is dull, so cows are sad because I don't know"])
    .contains("cows are sad, and even grown-ups don't know why")
}

test "a dropped doubt doesn't move the because after it" {
  expect transcript(["cows are sad because no idea and because hay is dull"])
    == transcript(["cows are sad because hay is dull"])
}

test "not knowing why goes on to the end of its sentence, or a comma and a but" (
  candor: Candor,
  place: Place,
) {
  dressing = Dressing { candor, place, has_comma: false, ending: :why }
  for more in ["they cut it", "it is dry, and cows eat it because it's cheap"] {
    expect_same_with_doubt(to_a_why, dressing, [
      ("@ {more}", "I don't know"),
      ("@ {more}. Roads are long.", "roads are long"),
      ("@ {more}, but roads are long", "roads are long"),
      ("@ {more}, though roads are long", "roads are long"),
      ("roads are long but @ {more}", "roads are long"),
      ("roads are long because @ {more}", "roads are long because I don't know"),
    ])
  }
}

table Bond | text: Str {
  stop     | ". "
  comma    | ", "
  plus     | " and "
  but      | " but "
  also     | ", also "
  because  | " because "
  so       | ", so "
  then     | ". Then "
  hedged   | " and maybe "
}

// `choice` picks one of the ways to close a question, or else a real reason.
data Part { bond: Bond, choice: u8, has_why: Bool }

test "no way to close a question is ever a reason" (parts: [Part; 4]) {
  doubts = not_knowing.split('/').map(phrase => phrase.trim())
  others = ways_to_close.flat_map(((listed, _)) => listed.split('/').list())
  real = ["roads are long", "people like pie", "the town is poor"]
  var line = ""
  for at, part in parts {
    if at > 0 { line.add(part.bond.text) }
    pick = part.choice / 3
    line.add(match part.choice % 3 {
      0 => doubts[pick % doubts.size] + (if part.has_why { " why it is" } else { "" })
      1 => others[pick % others.size]
      else => real[pick % real.size]
    })
  }

  for (road, lead) in [(to_a_why, ""), (to_the_truck, "nope, ")] {
    ride = ride_after(road + [lead + line])
    for reason in ride.memory.told.filter_map(told => told.reason()) {
      stated = reason.stated(:driver)
      expect real.has(stated) or stated is "hay is dull" | "red things are lucky"
    }
  }
}
