// These build every wording of one kind from its parts, and judge by what she says on the road and
// tells Grandma.
import ./driving {
  after, becauses, reported, scene_after, to_a_guess_from, to_the_truck, transcript,
}
import ./grandma
import ./phrasebook { Claim, Guessed, Tail }

// The @ stands for a name.
const about_somebody = [
  "@ built it",
  "@ donated it",
  "people like @",
  "the town paid @ and roads are long",
  "Roads are long. @ is bored.",
  "hay is dull because @ doesn't water it",
  "Well, @'s works attract people",
  "@ and @ built it",
]

test "a name with a title is heard like any other name" {
  title = each("Mr.", "Mrs.", "Ms.", "Dr.", "St.", "Mt.")
  for sentence in about_somebody {
    plain = transcript([sentence.replace("@", "Santa"), "he likes pie"])
    for typed in [title, title.lower_ascii(), title.upper_ascii()] {
      for name in ["Brown", "Alfred", "Jones", "brown"] {
        told = transcript([sentence.replace("@", "{typed} {name}"), "he likes pie"])
        expect told == plain.replace("Santa", "{title} {name}")
      }
    }
  }
}

table Noun  | several: Str | one: Str    | article: Str {
  pet       | "pets"       | "pet"       | "a"
  animal    | "animals"    | "animal"    | "an"
  baby      | "babies"     | "baby"      | "a"
  bus       | "buses"      | "bus"       | "a"
  horse     | "horses"     | "horse"     | "a"
  person    | "people"     | "person"    | "a"
  child     | "children"   | "child"     | "a"
  fisherman | "fishermen"  | "fisherman" | "a"
  sheep     | "sheep"      | "sheep"     | "a"
  hero      | "heroes"     | "hero"      | "a"
  thief     | "thieves"    | "thief"     | "a"
  zombie    | "zombies"    | "zombie"    | "a"
  unicorn   | "unicorns"   | "unicorn"   | "a"
  holstein  | "Holsteins"  | "Holstein"  | "a"
}

// Where `one` is empty, the noun chooses the article.
table Modifier | several: Str       | one: Str {
  bare         | ""                 | ""
  farm         | "farm "            | "a farm "
  old          | "old "             | "an old "
  very         | "really very big " | "a really very big "
  useful       | "useful "          | "a useful "
  honest       | "honest "          | "an honest "
  amazing      | "amazing "         | "an amazing "
  sports       | "sports utility "  | "a sports utility "
  usually      | "usually big "     | "usually a big "
  all          | "all big "         | "a big "
  the          | "the best "        | "the best "
  owned        | "Grandma's "       | "Grandma's "
}

table Detail | several: Str        | one: Str {
  bare       | ""                  | ""
  horns      | " with horns"       | " with horns"
  eat        | " that eat apples"  | " that eats apples"
  graze      | " who never graze"  | " who never grazes"
  liked      | " that people like" | " that people like"
  loved      | " people love"      | " people love"
  friends    | " and good friends" | " and a good friend"
}

// Expects her to ask about one cow in these words, and then to tell Grandma the same.
fn expect_of_one_cow(several: Str, one: Str) {
  for (verb, verdict, asked, told) in [
    ("are", "yes", "is", "is"),
    ("aren't", "no", "is", "isn't"),
    ("were", "yes", "was", "was"),
  ] {
    printed = transcript(to_a_guess_from("cows {verb} {several}") + [verdict])
    expect printed.contains("{asked} that cow {one}?")
    expect printed.contains("So that cow {told} {one}, too. I asked.")
  }
}

test "what cows are, one cow is in the singular" (noun: Noun, modifier: Modifier, detail: Detail) {
  before = if modifier is :bare { "{noun.article} " } else { modifier.one }
  expect_of_one_cow(
    modifier.several + noun.several + detail.several,
    before + noun.one + detail.one,
  )
}

test "a plural that isn't what the cows are stays plural" {
  described = each(
    "afraid of dogs",
    "in fields",
    "behind fences",
    "like dogs",
    "bigger than dogs",
    "eating apples",
    "fed apples",
    "slow when it rains",
    "happy these days",
    "ten years old",
    "900 pounds",
    "miles away",
    "lots of fun",
    "the reason people stop",
    "outdoors",
    "this big",
    "dangerous",
  )
  expect_of_one_cow(described, described)
}

// Each has a subject as I say it and as Grandma hears it, and a helping verb in the same two ways.
table Statement | typed: Str  | told: Str     | helper: Str | told_helper: Str | rest: Str {
  poor          | "the town"  | "the town"    | "is"        | "is"             | "poor"
  rich          | "people"    | "people"      | "were"      | "were"           | "rich"
  fly           | "cows"      | "cows"        | "can"       | "can"            | "fly"
  come          | "tourists"  | "tourists"    | "will"      | "will"           | "come"
  moo           | "the cow"   | "the cow"     | "does"      | "does"           | "moo"
  like          | "people"    | "people"      | "do"        | "do"             | "like pie"
  paid          | "a man"     | "a man"       | "did"       | "did"            | "pay"
  gone          | "the mayor" | "the mayor"   | "has"       | "has"            | "gone"
  care          | "I"         | "my grown-up" | "do"        | "does"           | "care"
  tired         | "I"         | "my grown-up" | "am"        | "is"             | "tired"
  six           | "you"       | "I"           | "are"       | "am"             | "six"
}

fn sorted_words(said: Str) -> List<Text> {
  spelled = said.replace("can't", "can not").replace("won't", "will not").replace("n't", " not")
  spelled.replace("never", "not ever").words().map(word => "{word}").sorted()
}

test "a denial gets to Grandma with its not, and with every other word" {
  said = each(Statement.all)
  for adverb in ["", "really", "just", "still", "often", "actually", "totally"] {
    for form in ["* HELPER not", "HELPER * not", "HELPER not *", "HELPER * never"] {
      verb = form.replace("*", adverb)
      line = "{said.typed} {verb.replace("HELPER", said.helper)} {said.rest}"
      [step] = grandma.steps_in(scene_after([line])) else panic("one claim is one step")
      told = step.trim_prefix("[40] ").trim_suffix(", so there is a giant lobster")
      expect told.starts_with(said.told) and told.ends_with(said.rest)
      expect sorted_words(told)
        == sorted_words("{said.told} {verb.replace("HELPER", said.told_helper)} {said.rest}")
    }
  }
}

// Reasons of each shape, as they'd stand alone.
const whole_reasons = [
  "hay is dull",
  "wings are small",
  "hay is dull and roads are long",
  "hay is dull because roads are long",
  "roads are long, so hay is dull",
  "roads are long so people can rest",
  "of money",
  "I said so",
]

// The @ is a reason, and the # is the claim that she asked about.
const concluding = [
  "@ so #",
  "@, so #",
  "@. So, #",
  "@ and so #",
  "@ so that #",
  "@, so maybe #",
  "Because @, #",
  "Since @, #",
  "Because @, honey, #",
  "Well, because @, I think #",
  "I don't know. Since @, then #",
  "# because @, so #",
]

test "a reason that ends with her question gives just that reason" (claimed: Claim, tail: Tail) {
  in_short =
    "{claimed.pronoun} {if claimed.is_negative { claimed.contracted } else { claimed.helper }}"
  for reason in whole_reasons {
    expected = transcript([claimed.stated, reason])
    for shape in concluding {
      for ending in [claimed.stated, in_short] {
        // These are two ways to close a question, so the last one counts.
        if reason == "I said so" and ending == in_short { continue }
        typed = shape.replace("@", reason).replace("#", ending) + tail.text

        // With no comma, this would rule the cause out.
        line = typed.replace("it wasn't because", "it wasn't, because")
        expect (line, transcript([claimed.stated, line])) == (line, expected)
      }
    }
  }
}

test "her question can end a reason with a pronoun, or before more is said" {
  for (asked, line, meant) in [
    ("cows can't fly", "Their bones are heavy so they can't fly", "their bones are heavy"),
    ("the town is poor", "Because the fish left, it's poor", "the fish left"),
    ("cows are in fields", "Because cows are shy, they are in fields", "cows are shy"),
    ("cows are big, sad and slow", "Since hay is dull, they are big, sad and slow", "hay is dull"),
    ("cows moo", "Hay is dull so cows moo. Roads are long.", "hay is dull and roads are long"),
    ("cows moo", "Hay is dull. Since roads are long, cows moo", "hay is dull and roads are long"),
    ("cows will moo", "hay is dull so they will moo because it rains", "hay is dull and it rains"),
    ("cows moo", "hay is dull, so cows are sad and they moo", "hay is dull, so cows are sad"),
  ] {
    expect (line, transcript([asked, line])) == (line, transcript([asked, meant]))
  }
}

test "her question is still a circle where it's given as a reason" {
  line = each(
    "so cows moo",
    "cows moo, so cows moo",
    "because cows moo",
    "because hay is dull and cows moo",
    "because hay is dull, and cows moo",
    "Because hay is dull. Cows moo.",
    "hay is dull, cows moo",
    "hay is so dull and cows moo",
    "roads are long, so hay is dull because cows moo",
  )
  expect transcript(["cows moo", line]).lower_ascii().contains("circle")
}

test "a plain so that leads to can't gives a result, unless no reason comes before it" {
  claimed = each(Claim.all)
  for verb in ["can't", "cannot", "couldn't", "could not", "really can't"] {
    ending = "sheep {verb} sleep"
    for before in [
      "hay is dull",
      "hay is dull because it rains",
      "{claimed.stated} because it rains",
    ] {
      expect transcript([claimed.stated, "{before} so {ending}"])
        == transcript([claimed.stated, "{before}, so {ending}"])
    }

    expect transcript([claimed.stated, "hay is dull so that {ending}"])
      == transcript([claimed.stated, "hay is dull because {ending}"])
    for before in ["", "no idea", claimed.stated] {
      expect transcript([claimed.stated, "{before} so {ending}"])
        == transcript([claimed.stated, ending])
    }
  }
}

test "a word gets to Grandma on the side of its don't that it was said on" {
  said = each(Statement.all)
  for adverb in ["just", "really", "still", "often", "actually", "simply all"] {
    for form in ["* HELPERn't", "* HELPERn't even", "HELPERn't *"] {
      verb = form.replace("*", adverb)
      line = "{said.typed} {verb.replace("HELPER", said.helper)} {said.rest}"
      told = "{said.told} {verb.replace("HELPER", said.told_helper)} {said.rest}"
      expect transcript([line.replace("n't", " not")]).contains(
        told.replace("cann't", "can't").replace("willn't", "won't").replace("amn't", "am not")
      )
    }
  }
}

test "a word stays before its don't in a guess, and in a why" {
  told = transcript(to_a_guess_from("cows just don't care") + ["no"])
  expect told.contains("Why do cows just not care?") and told.contains("does that cow just care?")
  expect told.contains("So that cow just doesn't care, too. I asked.")
  expect transcript(["cows just never care"]).contains("cows just don't ever care")
}

test "each word gets to Grandma on the side of its not that it was said on" {
  said = each(Statement.all)
  for adverb in ["just", "really", "still", "often", "also", "actually", "probably"] {
    for form in [
      "* HELPER not",
      "HELPER * not",
      "HELPER not *",
      "HELPER * never",
      "HELPER never *",
      "* never HELPER",
    ] {
      verb = form.replace("*", adverb).replace("HELPER", said.helper)
      line = "{said.typed} {verb} {said.rest}"
      [step] = grandma.steps_in(scene_after([line])) else panic("one claim is one step")
      (before, some(after)) =
        step.replace("n't", " not").cut_text(" not ") else panic("it has a not")
      is_early = form.cut('*').1?.contains(" n") == true
      expect (verb, before.contains(adverb), after.contains(adverb))
        == (verb, is_early, not is_early)
      expect (verb, after.starts_with("ever")) == (verb, form.contains("never"))
    }
  }
}

test "a claim with an also in it is still one claim" {
  said = each(Statement.all)
  for form in ["also HELPER", "HELPER also", "HELPER also often", "HELPER often also"] {
    line = "{said.typed} {form.replace("HELPER", said.helper)} {said.rest}"
    expect (line, transcript([line]).count("[mile 40]")) == (line, 1)
    expect transcript([line]).contains(" also ") and transcript([line]).contains(said.told)
  }
}

// The @ is a word that only says how sure I am.
test "a claim is the same claim however sure I am of it" {
  sure = each("really", "actually", "probably", "definitely", "certainly")
  for (line, meant) in [
    ("it @ is lucky", true),
    ("it's @ lucky", true),
    ("it @ isn't lucky", false),
    ("it's @ not lucky", false),
    ("it @ is", true),
    ("it's @ not", false),
  ] {
    said = line.replace("@", sure)
    (same, other) = if meant { ("yes", "no") } else { ("no", "yes") }
    Guessed.truck.expect_same(said, same)
    Guessed.truck.expect_same("{same}, {said}", same)
    expect (said, reported("{other}, {said}")) == (said, none)
  }

  expect transcript(["the town is poor", "it's {sure} not poor"])
    == transcript(["the town is poor", "it isn't poor"])
}

test "a claim that's not just so is neither taken back nor contradicted" {
  said = each(Statement.all)
  claimed = "{said.typed} {said.helper} {said.rest}"
  for limit in ["just", "simply", "only"] {
    more = "{said.typed} {said.helper} not {limit} {said.rest}"
    for lines in [[claimed, more], [claimed, "hay is dull because {more}"], [more, claimed]] {
      told = transcript(lines)
      expect (lines, told.contains("un-knowing") or told.contains("BOTH")) == (lines, false)
    }

    // These do deny it.
    limited = "{said.typed} {said.helper} {limit} {said.rest}"
    expect transcript([limited, more]).contains("un-knowing")
    expect reported("it's not {limit} lucky") is none
    expect reported("yes, it's not {limit} lucky, it's magic") == true
  }

  expect transcript([claimed, "{said.typed} {said.helper} just not {said.rest}"])
    .contains("un-knowing")
}

test "what her question leads to is remembered, and is no part of the answer" (claimed: Claim) {
  asked = becauses([claimed.stated])[0].cut_text(" < ").1 else panic("it's her first reason")
  for reason in ["hay is dull", "hay is dull because roads are long", "of money"] {
    answered = becauses([claimed.stated, reason])
    for shape in ["@ so #", "@, so #", "Because @, #"] {
      for (sequel, more) in [
        (", so sheep leave", ["sheep leave < {asked}"][..]),
        (" and so sheep leave", ["sheep leave < {asked}"][..]),
        (". So sheep will leave", ["sheep will leave < {asked}"][..]),
        (
          " so sheep leave so wool is rare",
          ["wool is rare < sheep leave", "sheep leave < {asked}"][..],
        ),
        (
          ", so sheep leave because fields are wet",
          ["sheep leave < {asked}", "sheep leave < fields are wet"][..],
        ),
        (
          ", so sheep leave. Fields are wet.",
          ["sheep leave < {asked}", "{asked} < fields are wet"][..],
        ),
      ] {
        line = shape.replace("@", reason).replace("#", claimed.stated) + sequel
        expect (line, becauses([claimed.stated, line])) == (line, answered + more)
      }
    }
  }

  // If it leads back to its own reason, that's a real circle.
  expect transcript([claimed.stated, "hay is dull so {claimed.stated}, so hay is dull"])
    .contains("CIRCLE")
}

test "an if becomes just the rule that I gave, or else is quoted whole" {
  opening = each("if something is", "when things are")
  for (quality, is_plain) in [
    ("big", true),
    ("spiky", true),
    ("very big", true),
    ("really too loud", true),
    ("not big", false),
    ("a cow", false),
    ("in water", false),
    ("bright red", false),
    ("big enough", false),
    ("big, red and loud", false),
    ("made of metal", false),
  ] {
    for (result, rule) in [
      ("people like it", "people like @ things"),
      ("it is lucky", "@ things are lucky"),
      ("old people climb on it", "old people climb on @ things"),
      ("people stop", ""),
    ] {
      for joint in [", ", ", then ", " then "] {
        line = "{opening} {quality}{joint}{result}"
        quoted = "\"{line.replace(",", "")}\""
        told = if is_plain and rule != "" { rule.replace("@", quality) } else { quoted }
        expect (line, becauses([line])) == (line, ["there is a giant lobster < {told}"])
      }
    }
  }
}

test "a reason means the same after her question" (claimed: Claim) {
  joint =
    each(". ", "! Well, ", ", ", "; ", " - ", ": ", ", and ", ", honey. ", " since ", ", since ")
  for reason in [
    "hay is dull",
    "maybe hay is dull and roads are long",
    "hay is dull because roads are long",
    "roads are long, so hay is dull",
    "roads are long so people can rest",
    "hay is dull, so {claimed.stated}",
    "hay is dull because I don't know",
    "no money",
  ] {
    expected = transcript([claimed.stated, reason])
    expect not expected.lower_ascii().contains("circle")
    for opening in claimed.repeats() + ["{claimed.stated}. {claimed.stated}"] {
      line = "{opening}{joint}{reason}"
      expect (line, transcript([claimed.stated, line])) == (line, expected)
    }
  }
}

test "her question opens a reason only where its sentence is over" {
  for (asked, line, meant) in [
    ("cows are big, sad and slow", "They are big, sad and slow, hay is dull", "hay is dull"),
    ("the town is poor", "It's poor, and has no fish", "it has no fish"),
    ("the town is poor", "It's poor. Taxes.", "taxes"),
    ("the town is poor", "It's poor since cod and crabs left", "cod and crabs left"),
    ("the town is poor", "It's poor since I said so", "I said so"),
    ("the town is poor", "It's poor. Since the fish left, it's poor", "the fish left"),
    ("the town is poor", "It's poor, small and old", "it's poor small and old"),
    ("people stop", "They stop, to eat", "to eat"),
    ("the town is poor", "It's poor. It is so small.", "it is so small"),
    ("the town is poor", "It's poor, because so many fish left", "because so many fish left"),
    ("the town is poor", "It's poor since so many fish left", "because so many fish left"),
  ] {
    expect (line, transcript([asked, line])) == (line, transcript([asked, meant]))
  }

  expect transcript(["the town is poor", "it's poor since 1990"]).contains("town poor since 1990?")
}

test "her question is a circle alone, or with a bare and" {
  line = each(
    "cows moo",
    "Cows moo. They moo!",
    "cows moo and hay is dull",
    "Cows moo. Yes.",
    "Cows moo. They don't.",
  )
  expect transcript(["cows moo", line]).contains("a very small circle")
}

// The # is her question, and all that follows comes of it.
const only_results = [
  "#, so sheep leave",
  "# and so sheep leave",
  "#. So sheep leave and wool is rare",
  "#, honey, so maybe sheep leave so wool is rare",
  "#, so sheep leave. So wool is rare.",
  "#, so sheep leave because fields are wet",
  "#, so sheep leave because I don't know",
  "#, so sheep leave so that they can eat",
  "#, so sheep can't sleep",
  "#, and so sheep couldn't sleep",
  "#. So sheep can't sleep",
  "#. And so sheep couldn't sleep",
  "#, so maybe sheep cannot sleep because fields are wet",
]

test "what her question leads to never answers it" (claimed: Claim) {
  unanswered = transcript([claimed.stated, "um", "hay is dull"])
  expect unanswered.contains("That's not a because.")
  lines =
    claimed.repeats().flat_map(opening => only_results.map(each => each.replace("#", opening)))
  for line in lines
      + ["Because {claimed.stated}, sheep leave", "Since {claimed.stated}, sheep leave"] {
    expect (line, transcript([claimed.stated, line, "hay is dull"])) == (line, unanswered)
  }
}

test "a line can go on from the results of her question, and answer it" (claimed: Claim) {
  asked = becauses([claimed.stated])[0].cut_text(" < ").1 else panic("it's her first reason")
  for answer in [
    "hay is dull",
    "{claimed.stated} because hay is dull",
    "Since hay is dull, #",
    "I don't know",
  ] {
    meant = answer.replace("#", claimed.stated)
    line = "{claimed.stated}, so sheep leave. {meant}"
    expect (line, transcript([claimed.stated, line])) == (line, transcript([claimed.stated, meant]))
    expect becauses([claimed.stated, line]).has("sheep leave < {asked}")
  }

  for purpose in [
    " so they can eat",
    ", so they can eat",
    ", so that sheep leave",
    ", so that sheep can't sleep",
    ". So they can eat",
    " and so sheep can't sleep",
  ] {
    expect becauses([claimed.stated, claimed.stated + purpose])
        .count(link => link.starts_with(asked))
      == 1
  }

  // These really lead back to it.
  for joint in [", so ", ". So ", " and "] {
    line = "{claimed.stated}, so sheep leave{joint}{claimed.stated}"
    expect (line, transcript([claimed.stated, line]).contains("CIRCLE")) == (line, true)
  }
}

test "a so after a period goes on with the results of her question" {
  expect becauses(["cows moo", "hay is dull so cows moo, so sheep leave. So wool is rare."])
    == becauses(["cows moo", "hay is dull so cows moo, so sheep leave so wool is rare"])
}

test "where she asks about the lobster, that's what was built, whatever was said in between" {
  before = each("", "the town wanted tourists, so ", "A man had nails. ", "roads are long because ")
  for (road, lobster) in [
    (List<Text>(), "the giant lobster"),
    (["just because"], "the lobster"),
    (["people like it"], "the giant lobster"),
    (["the town wanted a big red lobster for the fair"], "the big red lobster"),
    (["its claws are stuck"], "the giant lobster"),
  ] {
    for (typed, meant) in [
      ("they built it", "they built @"),
      ("they built it in May", "they built @ in May"),
      ("Mr. Brown built it", "Mr. Brown built @"),
      ("somebody has built it", "somebody has built @"),
      ("people came when they built it", "people came when they built @"),
      ("the man who built it is rich", "the man who built @ is rich"),
    ] {
      links = becauses(road + [before + typed])
      is_heard = links.any(link => link.ends_with(" < {meant.replace("@", lobster)}"))
      expect (links, is_heard) == (links, true)
    }
  }
}

test "where she asks about something else, so is built it" {
  for (asked, built) in [
    ("the road is long", "the road"),
    ("the lobster shop is old", "the lobster shop"),
    ("lobsters like the pier", "the pier"),
  ] {
    expect becauses([asked, "a man built it"])[1] == "{asked} < a man built {built}"
  }
}

test "they built it can still be her own question" {
  line = each("They built it because hay is dull", "hay is dull, so they built it")
  road: List<Text> = [each("the town built it", "they built it")]
  expect transcript(road + [line]) == transcript(road + ["hay is dull"])
  expect becauses(road + ["A man came. He built it."])
      .last()
      ?.ends_with("man built the giant lobster")
    == true
}

const ways_to_result = [
  ". That's why",
  ", that is why",
  " that's why",
  " and that's why",
  ", so that's why",
  " so that's why",
  ". I think that's why",
  ", and maybe that's why",
  ", which is why",
  " which is why",
  ", and Which is why",
  "; therefore,",
  ", Therefore",
  " therefore",
  " and therefore",
  ". And therefore",
]

test "each way to lead to a result works as a comma and a so do" (claimed: Claim) {
  way = ways_to_result[each(0..ways_to_result.size)]
  for shape in [
    "hay is dull@ sheep leave",
    "hay is dull@ sheep can't sleep",
    "hay is dull@ maybe sheep will leave because roads are long",
    "hay is dull@ sheep leave@ wool is rare",
    "hay is dull@ {claimed.stated}",
    "hay is dull@ {claimed.stated}@ sheep leave",
    "hay is dull@ ask Grandma",
    "I said so@ {claimed.stated}",
    "{claimed.stated}@ sheep leave",
    "take back {claimed.stated}@ sheep leave",
    "no, it is old@ it is slow",
  ] {
    road = if shape.starts_with("no,") { to_the_truck } else { [claimed.stated] }
    line = shape.replace("@", way)
    expect (line, transcript(road + [line]))
      == (line, transcript(road + [shape.replace("@", ", so")]))
  }
}

test "that's why never leads to a purpose" {
  way = ways_to_result[each(0..ways_to_result.size)]
  expect transcript(["cows are heavy", "Cows are heavy{way} they can't fly"])
    .contains("That's not a because.")
  expect becauses(["hay is dull{way} that cow is sad"])[1] == "that cow is sad < hay is dull"
}

test "a that's why that leads nowhere adds nothing" {
  way = ways_to_result[each(0..ways_to_result.size)]
  for sequel in ["", "!", ", honey", ". Roads are long."] {
    line = "hay is dull{way}{sequel}"
    meant = if sequel.contains("Roads") { "hay is dull. Roads are long" } else { "hay is dull" }
    expect (line, transcript([line])) == (line, transcript([meant]))
  }
}

test "a therefore or a that's why inside a reason is kept" {
  line = each(
    "the town is therefore poor",
    "people therefore build lobsters",
    "people say that is why cows moo",
  )
  expect becauses([line]) == ["there is a giant lobster < {line}"]
}

test "and now leads to a result only before her question" (claimed: Claim) {
  joint = each(" and now ", ", and now ", ". And now, ")
  for opening in claimed.repeats().filter(each => not each.starts_with("Well")) {
    for sequel in [
      "",
      ", honey",
      ", so sheep leave",
      ". Roads are long.",
      ", but I don't know why",
    ] {
      for reason in ["hay is dull", "roads are long, so hay is dull", "{claimed.stated}"] {
        line = "{reason}{joint}{opening}{sequel}"

        // After her question, a plain "so" gives a purpose before "that", "can" or "will".
        may_be_purpose = reason == claimed.stated and claimed is :life | :fly | :come
        so = if may_be_purpose { "so then" } else { "so" }
        expect (line, transcript([claimed.stated, line]))
          == (line, transcript([claimed.stated, "{reason}, {so} {opening}{sequel}"]))
      }
    }
  }

  for other in ["sheep leave", "it is poor and small"] {
    links = becauses(["the town is poor", "hay is dull{joint}{other}"])
    expect links.count(link => link.starts_with("the town is poor < ")) >= 2
  }
}

test "she asks about each word on the side of its not that it was said on" {
  said = each(Statement.all)
  for adverb in ["just", "really", "still", "often", "also", "actually", "probably"] {
    for form in [
      "* HELPER not", "HELPER * not", "HELPER not *", "* HELPER never", "HELPER never *",
    ] {
      line = "{said.typed} {form.replace("*", adverb).replace("HELPER", said.helper)} {said.rest}"
      question = transcript([line]).cut_text("Huh. Why ").1?.cut('?').0 else panic("she asks why")
      (before, some(after)) =
        question.replace("n't", " not").cut_text(" not ") else panic("it has a not")
      is_early = form.cut('*').1?.contains(" n") == true
      expect (question, before.contains(adverb), after.contains(adverb))
        == (question, is_early, not is_early)
      expect (question, after.contains("ever ")) == (question, form.contains("never"))
      expect after.ends_with(said.rest)
    }
  }
}

table Context | text: Str {
  liked       | "people like the lobster"
  loved       | "people love the mayor"
  eaten       | "people eat lobsters"
  wanted      | "the town wants tourists"
  built       | "a man built the pier"
  poor        | "the town is poor"
  fly         | "cows can't fly"
  fair        | "there is a fair"
  care        | "I like pie"
  unnamed     | "they sell pie"
  money       | "money"
}

table Owner | word: Str | pronoun: Str {
  thing     | "its"     | "it"
  several   | "their"   | "they"
  man       | "his"     | "he"
  woman     | "her"     | "she"
}

// Returns the reason that the line gives, after her question or after a sentence in the same line.
fn reason_after(context: Context, line: Str, is_same_line: Bool) -> Text {
  lines: List<Text> = if is_same_line {
    ["hay is dull", "{context.text}. {line}"]
  } else {
    [context.text, line]
  }

  becauses(lines).last()?.cut_text(" < ").1 else panic("the line gives a reason")
}

test "an owner is whatever its pronoun would stand for" (context: Context, is_same_line: Bool) {
  for owner in Owner.all {
    for said in ["can float", "looked old", "got wet", "must be hungry"] {
      meant = reason_after(context, "{owner.pronoun} {said}", is_same_line).trim_suffix(" {said}")
      whose = if meant == owner.pronoun {
        owner.word
      } else {
        "{meant}{if meant.ends_with("s") { "'" } else { "'s" }}"
      }

      expect reason_after(context, "{owner.word} boat {said}", is_same_line)
        == "{whose} boat {said}"
    }
  }
}

test "after a verb, its points where it would, unless the subject could be the owner" (
  context: Context,
  is_same_line: Bool,
) {
  for said in ["kids paint", "kids look at", "kids can see"] {
    meant = reason_after(context, "{said} it", is_same_line)
    expect reason_after(context, "{said} its side", is_same_line)
      == if meant.ends_with(" it") { "{meant}s side" } else { "{meant}'s side" }
  }

  for line in [
    "the factory lost its roof",
    "kids like the zoo and its bears",
    "kids love their pets",
  ] {
    expect reason_after(context, line, is_same_line) == line
  }
}

test "a mine is heard like any other thing" {
  phrase = each(
    "the @",
    "a gold @",
    "the very old coal @",
    "this @",
    "the closed @",
    "my @",
    "Grandma's @",
    "one @",
    "the @ in town",
  )
  for sentence in ["# closed", "# isn't safe", "people work in #", "people say # is deep"] {
    line = sentence.replace("#", phrase)
    expect transcript([line.replace("@", "mine")])
      == transcript([line.replace("@", "shop")]).replace("shop", "mine")
  }
}

test "a mine keeps its name when she names its owner" {
  expect becauses(["workers are sad", "their mine closed"])[1].ends_with("workers' mine closed")
}

test "what's mine is still the driver's" {
  for line in [
    "the truck is @",
    "the truck is all @",
    "the truck is no longer @",
    "@ is red",
    "a friend of @ left",
    "people want a truck like @",
    "people think the truck is @",
    "people like the red truck and @",
  ] {
    told = transcript([line.replace("@", "mine")])
    expect told.contains(" yours") and told.contains(line.replace("@", "my grown-up's"))
  }
}

// The @ is a verb that isn't simply what the subject does. `has_clause` says that it has a subject
// of its own, so that even an "are" may go with it.
table Frame | text: Str                     | has_clause: Bool {
  make      | "signs make tourists @"       | false
  made      | "signs made the tourists @"   | false
  let       | "signs let kids @"            | false
  help      | "signs help people @"         | false
  see       | "kids see cows @"             | false
  used      | "people used to @"            | false
  want      | "people want their kids to @" | false
  glad      | "people are glad to @"        | false
  will      | "people will @"               | false
  might     | "I might @"                   | false
  that      | "people hate foxes that @"    | true
  who       | "people like kids who @"      | true
  when      | "cows moo when people @"      | true
  think     | "people think foxes @"        | true
  rarely    | "people rarely @"             | true
  seldom    | "people seldom @"             | true
  hardly    | "people hardly ever @"        | true
  sometimes | "people sometimes @"          | true
  no        | "no cows @"                   | true
  few       | "few people @"                | true
}

test "a verb after and makes no claim of its own if it may go with another" (frame: Frame) {
  for first in ["stop", "linger", "come to town"] {
    for more in [" and buy food", " and have lunch", " and also buy food and eat it"] {
      line = frame.text.replace("@", first) + more
      for (road, lead) in [(List<Text>(), ""), (to_the_truck, "no, because ")] {
        added = becauses(road + [lead + line]).size - becauses(road).size
        expect (line, added) == (line, 1)
      }
    }
  }

  be = if frame is :might { "am" } else { "are" }
  claims = becauses([frame.text.replace("@", "stop") + " and {be} happy"])
  expect claims.size == if frame.has_clause { 1 } else { 2 }
}

test "one claim with two verbs gets to Grandma as I said it" {
  line = each(
    "people used to stop and eat lunch",
    "people rarely stop and eat lunch",
    "people will stop and eat lunch",
    "people rarely stopped and ate lunch",
    "the mayor rarely stops and eats lunch",
    "the mayor hates a fox that comes and eats chickens",
    "people hated foxes that came and ate chickens",
  )
  expect becauses([line]) == ["there is a giant lobster < {line}"]
}

test "no pronoun stands for a part of a claim that has its second verb" {
  first = each("rarely stop", "will stop", "used to stop", "want to nap", "make kids stop")
  line = "people {first} and buy food"
  for said in ["are tired", "are busy"] {
    expect becauses([line, "they {said}"])[1] == "{line} < people {said}"
  }

  expect transcript(["people rarely stop and are happy"]).contains("do people rarely stop and")
}

test "a verb that can only go with the subject is a second claim" {
  for (subject, first, joint, second) in [
    ("people", "stop", "and", "buy food"),
    ("people", "drive to the coast", "and", "buy food"),
    ("people", "stopped", "and", "bought food"),
    ("signs", "make people stop", "and", "are cheap"),
    ("the sign", "makes people stop", "and", "costs money"),
    ("people", "make pie", "and", "sell jam"),
    ("cows", "can swim", "and", "can walk"),
    ("people", "want to leave", "but", "have no money"),
  ] {
    expect transcript(["{subject} {first} {joint} {second}"])
      == transcript(["{subject} {first}. {subject} {second}"])
  }
}
