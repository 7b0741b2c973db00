import ./driving { becauses, reported, to_a_why, to_her_idea, to_the_truck, transcript }

const tag_helpers = [
  "is", "are", "was", "were", "do", "does", "did", "has", "had", "could", "would", "should",
]

const tag_pronouns = ["I", "you", "we", "they", "he", "she", "it", "there", "that"]

type TagForm = you_see | right | affirmed | contracted | no_apostrophe | spelled_out | irregular

data DrawnTag { form: TagForm, helper: u8, pronoun: u8, is_capitalized: Bool }

fn DrawnTag.text(self) -> Text {
  helper = tag_helpers[Int(@helper) % tag_helpers.size]
  pronoun = tag_pronouns[Int(@pronoun) % tag_pronouns.size]
  said = match @form {
    :you_see => "you see"
    :right => "right"
    :affirmed => "{helper} {pronoun}"
    :contracted => "{helper}n't {pronoun}"
    :no_apostrophe => "{helper}nt {pronoun}"
    :spelled_out => "{helper} {pronoun} not"
    :irregular => "{["can't", "won't", "ain't"][Int(@helper) % 3]} {pronoun}"
  }

  if @is_capitalized { said[..1].upper_ascii() + said[1..] } else { said }
}

// The @ is the tag.
table Setting | text: Str {
  comma       | ", @?"
  stop        | ". @?"
  dash        | " - @?!"
  long_dash   | "—@?"
  glued       | ",@?"
  dots        | "... @?"
  brackets    | " (@?)"
  fond        | ", @, Winnie?"
  named       | ", @ honey?"
  twice       | ", you see, @?"
}

// Answers to a why, and then to a guess or an idea. A tag goes at each #.
const tagged_whys = [
  "people like lobsters#",
  "PEOPLE LIKE PIE#",
  "money#",
  "to get tourists#",
  "it just is#",
  "No, it isn't#",
  "hay is dull#",
  "it is dry because roads are long#",
  "when it rains, people stop#",
  "roads are long, so hay is dull#",
  "Roads are long#. People like pie#",
  "people live on Main St.#",
  "not because pie is cheap#",
  "ask Grandma#",
  "just because#",
  "it's a mystery#",
  "take back hay is dull#",
  "no wait, I mean roads are long#",
]

const tagged_verdicts = [
  "it is#",
  "they aren't#",
  "it might#",
  "Yes, it is#",
  "that truck isn't lucky#",
  "trucks are wet#",
  "No, it's old#",
  "okay, it's red#",
  "yes, because roads are long#",
  "No, that's silly#",
  "that's right#",
  "No, it isn't#. Roads are long#",
]

test "a tag never changes what she makes of a line" (tag: DrawnTag, setting: Setting) {
  for road in [to_a_why, to_the_truck, to_her_idea] {
    for typed in if road == to_a_why { tagged_whys[..] } else { tagged_verdicts[..] } {
      line = typed.replace("#", setting.text.replace("@", tag.text()))
      expect (line, transcript(road + [line]))
        == (line, transcript(road + [typed.replace("#", "")]))
    }
  }
}

test "a tag needs no question mark, and may have more of its sentence after it" (tag: DrawnTag) {
  if tag.form is :right or tag.text().lower_ascii() is "do it" | "do that" { return }
  for (road, typed) in [
    (to_a_why, "people like lobsters#"),
    (to_a_why, "people like lobsters#, because they are tasty"),
    (to_a_why, "roads are long#, so people stop"),
    (to_a_why, "it isn't#, because roads are long"),
    (to_the_truck, "no, it's old#, and it's slow"),
    (to_the_truck, "no#, it's old"),
  ] {
    line = typed.replace("#", ", {tag.text()}")
    expect (line, transcript(road + [line])) == (line, transcript(road + [typed.replace("#", "")]))
  }
}

test "a tag doesn't make a line too long" {
  line = "people like {"very ".repeat(46)}big things"
  expect transcript(["{line}, don't they?"]) == transcript([line])
}

test "what only looks like a tag is kept" {
  for (line, kept) in [
    ("roads go left, right, and up", "right"),
    ("the mayor is right?", "is right"),
    ("Grandma met Mr. Right?", "Mr. right"),
    ("roads go left-right?", "left-right"),
    ("roads are long, you see cows", "I see cows"),
    ("the town is poor, has nothing", "has nothing"),
    ("people buy pie, have it, and leave", "have"),
  ] {
    expect (line, becauses([line]).any(link => link.contains(kept))) == (line, true)
  }

  for line in ["is it?", "Well, isn't it?", "I don't know, do you?", "Is it dry, is it?"] {
    expect (line, transcript(to_a_why + [line]).contains("I asked first.")) == (line, true)
  }

  expect reported("no, right?") is none
}
