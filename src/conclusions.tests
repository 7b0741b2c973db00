import ./driving { becauses, transcript }
import ./phrasebook { Claim, Tail }

// Reasons of each shape, as they'd stand alone.
const whole_reasons = [
  "hay is dull",
  "wings are small",
  "hay is dull and roads are long",
  "hay is dull because roads are long",
  "roads are long, so hay is dull",
  "roads are long so people can rest",
  "of money",
  "I said so",
]

// The @ is a reason, and the # is the claim that she asked about.
const concluding = [
  "@ so #",
  "@, so #",
  "@. So, #",
  "@ and so #",
  "@ so that #",
  "@, so maybe #",
  "Because @, #",
  "Since @, #",
  "Because @, honey, #",
  "Well, because @, I think #",
  "I don't know. Since @, then #",
  "# because @, so #",
]

test "a reason that ends with her question gives just that reason" (claimed: Claim, tail: Tail) {
  in_short =
    "{claimed.pronoun} {if claimed.is_negative { claimed.contracted } else { claimed.helper }}"
  for reason in whole_reasons {
    expected = transcript([claimed.stated, reason])
    for shape in concluding {
      for ending in [claimed.stated, in_short] {
        // These are two ways to close a question, so the last one counts.
        if reason == "I said so" and ending == in_short { continue }
        typed = shape.replace("@", reason).replace("#", ending) + tail.text

        // With no comma, this would rule the cause out.
        line = typed.replace("it wasn't because", "it wasn't, because")
        expect (line, transcript([claimed.stated, line])) == (line, expected)
      }
    }
  }
}

test "her question can end a reason with a pronoun, or before more is said" {
  for (asked, line, meant) in [
    ("cows can't fly", "Their bones are heavy so they can't fly", "their bones are heavy"),
    ("the town is poor", "Because the fish left, it's poor", "the fish left"),
    ("cows are in fields", "Because cows are shy, they are in fields", "cows are shy"),
    ("cows are big, sad and slow", "Since hay is dull, they are big, sad and slow", "hay is dull"),
    ("cows moo", "Hay is dull so cows moo. Roads are long.", "hay is dull and roads are long"),
    ("cows moo", "Hay is dull. Since roads are long, cows moo", "hay is dull and roads are long"),
    ("cows will moo", "hay is dull so they will moo because it rains", "hay is dull and it rains"),
    ("cows moo", "hay is dull, so cows are sad and they moo", "hay is dull, so cows are sad"),
  ] {
    expect (line, transcript([asked, line])) == (line, transcript([asked, meant]))
  }
}

test "her question is still a circle where it's given as a reason" {
  line = each(
    "so cows moo",
    "cows moo, so cows moo",
    "because cows moo",
    "because hay is dull and cows moo",
    "because hay is dull, and cows moo",
    "Because hay is dull. Cows moo.",
    "hay is dull, cows moo",
    "hay is so dull and cows moo",
    "roads are long, so hay is dull because cows moo",
  )
  expect transcript(["cows moo", line]).lower_ascii().contains("circle")
}

test "what her question leads to is remembered, and is no part of the answer" (claimed: Claim) {
  asked = becauses([claimed.stated])[0].cut_text(" < ").1 else panic("it's her first reason")
  for reason in ["hay is dull", "hay is dull because roads are long", "of money"] {
    answered = becauses([claimed.stated, reason])
    for shape in ["@ so #", "@, so #", "Because @, #"] {
      for (sequel, more) in [
        (", so sheep leave", ["sheep leave < {asked}"][..]),
        (" and so sheep leave", ["sheep leave < {asked}"][..]),
        (". So sheep will leave", ["sheep will leave < {asked}"][..]),
        (
          " so sheep leave so wool is rare",
          ["wool is rare < sheep leave", "sheep leave < {asked}"][..],
        ),
        (
          ", so sheep leave because fields are wet",
          ["sheep leave < {asked}", "sheep leave < fields are wet"][..],
        ),
        (
          ", so sheep leave. Fields are wet.",
          ["sheep leave < {asked}", "{asked} < fields are wet"][..],
        ),
      ] {
        line = shape.replace("@", reason).replace("#", claimed.stated) + sequel
        expect (line, becauses([claimed.stated, line])) == (line, answered + more)
      }
    }
  }

  // If it leads back to its own reason, that's a real circle.
  expect transcript([claimed.stated, "hay is dull so {claimed.stated}, so hay is dull"])
    .contains("CIRCLE")
}

test "a so after a period goes on with the results of her question" {
  expect becauses(["cows moo", "hay is dull so cows moo, so sheep leave. So wool is rare."])
    == becauses(["cows moo", "hay is dull so cows moo, so sheep leave so wool is rare"])
}
