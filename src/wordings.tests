// These build every wording of one kind from its parts, and judge by what she says on the road and
// tells Grandma.
import ./driving {
  after, becauses, reported, scene_after, to_a_guess_from, to_the_truck, transcript,
}
import ./grandma
import ./phrasebook { Guessed }

// The @ stands for a name.
const about_somebody = [
  "@ built it",
  "@ donated it",
  "people like @",
  "the town paid @ and roads are long",
  "Roads are long. @ is bored.",
  "hay is dull because @ doesn't water it",
  "Well, @'s works attract people",
  "@ and @ built it",
]

test "a name with a title is heard like any other name" {
  title = each("Mr.", "Mrs.", "Ms.", "Dr.", "St.", "Mt.")
  for sentence in about_somebody {
    plain = transcript([sentence.replace("@", "Santa"), "he likes pie"])
    for typed in [title, title.lower_ascii(), title.upper_ascii()] {
      for name in ["Brown", "Alfred", "Jones", "brown"] {
        told = transcript([sentence.replace("@", "{typed} {name}"), "he likes pie"])
        expect told == plain.replace("Santa", "{title} {name}")
      }
    }
  }
}

table Noun  | several: Str | one: Str    | article: Str {
  pet       | "pets"       | "pet"       | "a"
  animal    | "animals"    | "animal"    | "an"
  baby      | "babies"     | "baby"      | "a"
  bus       | "buses"      | "bus"       | "a"
  horse     | "horses"     | "horse"     | "a"
  person    | "people"     | "person"    | "a"
  child     | "children"   | "child"     | "a"
  fisherman | "fishermen"  | "fisherman" | "a"
  sheep     | "sheep"      | "sheep"     | "a"
  hero      | "heroes"     | "hero"      | "a"
  thief     | "thieves"    | "thief"     | "a"
  zombie    | "zombies"    | "zombie"    | "a"
  unicorn   | "unicorns"   | "unicorn"   | "a"
  holstein  | "Holsteins"  | "Holstein"  | "a"
}

// Where `one` is empty, the noun chooses the article.
table Modifier | several: Str       | one: Str {
  bare         | ""                 | ""
  farm         | "farm "            | "a farm "
  old          | "old "             | "an old "
  very         | "really very big " | "a really very big "
  useful       | "useful "          | "a useful "
  honest       | "honest "          | "an honest "
  amazing      | "amazing "         | "an amazing "
  sports       | "sports utility "  | "a sports utility "
  usually      | "usually big "     | "usually a big "
  all          | "all big "         | "a big "
  the          | "the best "        | "the best "
  owned        | "Grandma's "       | "Grandma's "
}

table Detail | several: Str        | one: Str {
  bare       | ""                  | ""
  horns      | " with horns"       | " with horns"
  eat        | " that eat apples"  | " that eats apples"
  graze      | " who never graze"  | " who never grazes"
  liked      | " that people like" | " that people like"
  loved      | " people love"      | " people love"
  friends    | " and good friends" | " and a good friend"
}

// Expects her to ask about one cow in these words, and then to tell Grandma the same.
fn expect_of_one_cow(several: Str, one: Str) {
  for (verb, verdict, asked, told) in [
    ("are", "yes", "is", "is"),
    ("aren't", "no", "is", "isn't"),
    ("were", "yes", "was", "was"),
  ] {
    printed = transcript(to_a_guess_from("cows {verb} {several}") + [verdict])
    expect printed.contains("{asked} that cow {one}?")
    expect printed.contains("So that cow {told} {one}, too. I asked.")
  }
}

test "what cows are, one cow is in the singular" (noun: Noun, modifier: Modifier, detail: Detail) {
  before = if modifier is :bare { "{noun.article} " } else { modifier.one }
  expect_of_one_cow(
    modifier.several + noun.several + detail.several,
    before + noun.one + detail.one,
  )
}

test "a plural that isn't what the cows are stays plural" {
  described = each(
    "afraid of dogs",
    "in fields",
    "behind fences",
    "like dogs",
    "bigger than dogs",
    "eating apples",
    "fed apples",
    "slow when it rains",
    "happy these days",
    "ten years old",
    "900 pounds",
    "miles away",
    "lots of fun",
    "the reason people stop",
    "outdoors",
    "this big",
    "dangerous",
  )
  expect_of_one_cow(described, described)
}

// Each has a subject as I say it and as Grandma hears it, and a helping verb in the same two ways.
table Statement | typed: Str  | told: Str     | helper: Str | told_helper: Str | rest: Str {
  poor          | "the town"  | "the town"    | "is"        | "is"             | "poor"
  rich          | "people"    | "people"      | "were"      | "were"           | "rich"
  fly           | "cows"      | "cows"        | "can"       | "can"            | "fly"
  come          | "tourists"  | "tourists"    | "will"      | "will"           | "come"
  moo           | "the cow"   | "the cow"     | "does"      | "does"           | "moo"
  like          | "people"    | "people"      | "do"        | "do"             | "like pie"
  paid          | "a man"     | "a man"       | "did"       | "did"            | "pay"
  gone          | "the mayor" | "the mayor"   | "has"       | "has"            | "gone"
  care          | "I"         | "my grown-up" | "do"        | "does"           | "care"
  tired         | "I"         | "my grown-up" | "am"        | "is"             | "tired"
  six           | "you"       | "I"           | "are"       | "am"             | "six"
}

fn sorted_words(said: Str) -> List<Text> {
  spelled = said.replace("can't", "can not").replace("won't", "will not").replace("n't", " not")
  spelled.replace("never", "not ever").words().map(word => "{word}").sorted()
}

test "a denial gets to Grandma with its not, and with every other word" {
  said = each(Statement.all)
  for adverb in ["", "really", "just", "still", "often", "actually", "totally"] {
    for form in ["* HELPER not", "HELPER * not", "HELPER not *", "HELPER * never"] {
      verb = form.replace("*", adverb)
      line = "{said.typed} {verb.replace("HELPER", said.helper)} {said.rest}"
      [step] = grandma.steps_in(scene_after([line])) else panic("one claim is one step")
      told = step.trim_prefix("[40] ").trim_suffix(", so there is a giant lobster")
      expect told.starts_with(said.told) and told.ends_with(said.rest)
      expect sorted_words(told)
        == sorted_words("{said.told} {verb.replace("HELPER", said.told_helper)} {said.rest}")
    }
  }
}

test "a word gets to Grandma on the side of its don't that it was said on" {
  said = each(Statement.all)
  for adverb in ["just", "really", "still", "often", "actually", "simply all"] {
    for form in ["* HELPERn't", "* HELPERn't even", "HELPERn't *"] {
      verb = form.replace("*", adverb)
      line = "{said.typed} {verb.replace("HELPER", said.helper)} {said.rest}"
      told = "{said.told} {verb.replace("HELPER", said.told_helper)} {said.rest}"
      expect transcript([line.replace("n't", " not")]).contains(
        told.replace("cann't", "can't").replace("willn't", "won't").replace("amn't", "am not")
      )
    }
  }
}

test "a word stays before its don't in a guess, and in a why" {
  told = transcript(to_a_guess_from("cows just don't care") + ["no"])
  expect told.contains("Why do cows just not care?") and told.contains("does that cow just care?")
  expect told.contains("So that cow just doesn't care, too. I asked.")
  expect transcript(["cows just never care"]).contains("cows just don't ever care")
}

test "each word gets to Grandma on the side of its not that it was said on" {
  said = each(Statement.all)
  for adverb in ["just", "really", "still", "often", "also", "actually", "probably"] {
    for form in [
      "* HELPER not",
      "HELPER * not",
      "HELPER not *",
      "HELPER * never",
      "HELPER never *",
      "* never HELPER",
    ] {
      verb = form.replace("*", adverb).replace("HELPER", said.helper)
      line = "{said.typed} {verb} {said.rest}"
      [step] = grandma.steps_in(scene_after([line])) else panic("one claim is one step")
      (before, some(after)) =
        step.replace("n't", " not").cut_text(" not ") else panic("it has a not")
      is_early = form.cut('*').1?.contains(" n") == true
      expect (verb, before.contains(adverb), after.contains(adverb))
        == (verb, is_early, not is_early)
      expect (verb, after.starts_with("ever")) == (verb, form.contains("never"))
    }
  }
}

test "a claim with an also in it is still one claim" {
  said = each(Statement.all)
  for form in ["also HELPER", "HELPER also", "HELPER also often", "HELPER often also"] {
    line = "{said.typed} {form.replace("HELPER", said.helper)} {said.rest}"
    expect (line, transcript([line]).count("[mile 40]")) == (line, 1)
    expect transcript([line]).contains(" also ") and transcript([line]).contains(said.told)
  }
}

// The @ is a word that only says how sure I am.
test "a claim is the same claim however sure I am of it" {
  sure = each("really", "actually", "probably", "definitely", "certainly")
  for (line, meant) in [
    ("it @ is lucky", true),
    ("it's @ lucky", true),
    ("it @ isn't lucky", false),
    ("it's @ not lucky", false),
    ("it @ is", true),
    ("it's @ not", false),
  ] {
    said = line.replace("@", sure)
    (same, other) = if meant { ("yes", "no") } else { ("no", "yes") }
    Guessed.truck.expect_same(said, same)
    Guessed.truck.expect_same("{same}, {said}", same)
    expect (said, reported("{other}, {said}")) == (said, none)
  }

  expect transcript(["the town is poor", "it's {sure} not poor"])
    == transcript(["the town is poor", "it isn't poor"])
}

test "a claim that's not just so is neither taken back nor contradicted" {
  said = each(Statement.all)
  claimed = "{said.typed} {said.helper} {said.rest}"
  for limit in ["just", "simply", "only"] {
    more = "{said.typed} {said.helper} not {limit} {said.rest}"
    for lines in [[claimed, more], [claimed, "hay is dull because {more}"], [more, claimed]] {
      told = transcript(lines)
      expect (lines, told.contains("un-knowing") or told.contains("BOTH")) == (lines, false)
    }

    // These do deny it.
    limited = "{said.typed} {said.helper} {limit} {said.rest}"
    expect transcript([limited, more]).contains("un-knowing")
    expect reported("it's not {limit} lucky") is none
    expect reported("yes, it's not {limit} lucky, it's magic") == true
  }

  expect transcript([claimed, "{said.typed} {said.helper} just not {said.rest}"])
    .contains("un-knowing")
}

test "an if becomes just the rule that I gave, or else is quoted whole" {
  opening = each("if something is", "when things are")
  for (quality, is_plain) in [
    ("big", true),
    ("spiky", true),
    ("very big", true),
    ("really too loud", true),
    ("not big", false),
    ("a cow", false),
    ("in water", false),
    ("bright red", false),
    ("big enough", false),
    ("big, red and loud", false),
    ("made of metal", false),
  ] {
    for (result, rule) in [
      ("people like it", "people like @ things"),
      ("it is lucky", "@ things are lucky"),
      ("old people climb on it", "old people climb on @ things"),
      ("people stop", ""),
    ] {
      for joint in [", ", ", then ", " then "] {
        line = "{opening} {quality}{joint}{result}"
        quoted = "\"{line.replace(",", "")}\""
        told = if is_plain and rule != "" { rule.replace("@", quality) } else { quoted }
        expect (line, becauses([line])) == (line, ["there is a giant lobster < {told}"])
      }
    }
  }
}

test "where she asks about the lobster, that's what was built, whatever was said in between" {
  before = each("", "the town wanted tourists, so ", "A man had nails. ", "roads are long because ")
  for (road, lobster) in [
    (List<Text>(), "the giant lobster"),
    (["just because"], "the lobster"),
    (["people like it"], "the giant lobster"),
    (["the town wanted a big red lobster for the fair"], "the big red lobster"),
    (["its claws are stuck"], "the giant lobster"),
  ] {
    for (typed, meant) in [
      ("they built it", "they built @"),
      ("they built it in May", "they built @ in May"),
      ("Mr. Brown built it", "Mr. Brown built @"),
      ("somebody has built it", "somebody has built @"),
      ("people came when they built it", "people came when they built @"),
      ("the man who built it is rich", "the man who built @ is rich"),
    ] {
      links = becauses(road + [before + typed])
      is_heard = links.any(link => link.ends_with(" < {meant.replace("@", lobster)}"))
      expect (links, is_heard) == (links, true)
    }
  }
}

test "where she asks about something else, so is built it" {
  for (asked, built) in [
    ("the road is long", "the road"),
    ("the lobster shop is old", "the lobster shop"),
    ("lobsters like the pier", "the pier"),
  ] {
    expect becauses([asked, "a man built it"])[1] == "{asked} < a man built {built}"
  }
}

test "they built it can still be her own question" {
  line = each("They built it because hay is dull", "hay is dull, so they built it")
  road: List<Text> = [each("the town built it", "they built it")]
  expect transcript(road + [line]) == transcript(road + ["hay is dull"])
  expect becauses(road + ["A man came. He built it."])
      .last()
      ?.ends_with("man built the giant lobster")
    == true
}

test "she asks about each word on the side of its not that it was said on" {
  said = each(Statement.all)
  for adverb in ["just", "really", "still", "often", "also", "actually", "probably"] {
    for form in [
      "* HELPER not", "HELPER * not", "HELPER not *", "* HELPER never", "HELPER never *",
    ] {
      line = "{said.typed} {form.replace("*", adverb).replace("HELPER", said.helper)} {said.rest}"
      question = transcript([line]).cut_text("Huh. Why ").1?.cut('?').0 else panic("she asks why")
      (before, some(after)) =
        question.replace("n't", " not").cut_text(" not ") else panic("it has a not")
      is_early = form.cut('*').1?.contains(" n") == true
      expect (question, before.contains(adverb), after.contains(adverb))
        == (question, is_early, not is_early)
      expect (question, after.contains("ever ")) == (question, form.contains("never"))
      expect after.ends_with(said.rest)
    }
  }
}

table Context | text: Str {
  liked       | "people like the lobster"
  loved       | "people love the mayor"
  eaten       | "people eat lobsters"
  wanted      | "the town wants tourists"
  built       | "a man built the pier"
  poor        | "the town is poor"
  fly         | "cows can't fly"
  fair        | "there is a fair"
  care        | "I like pie"
  unnamed     | "they sell pie"
  money       | "money"
}

table Owner | word: Str | pronoun: Str {
  thing     | "its"     | "it"
  several   | "their"   | "they"
  man       | "his"     | "he"
  woman     | "her"     | "she"
}

// Returns the reason that the line gives, after her question or after a sentence in the same line.
fn reason_after(context: Context, line: Str, is_same_line: Bool) -> Text {
  lines: List<Text> = if is_same_line {
    ["hay is dull", "{context.text}. {line}"]
  } else {
    [context.text, line]
  }

  becauses(lines).last()?.cut_text(" < ").1 else panic("the line gives a reason")
}

test "an owner is whatever its pronoun would stand for" (context: Context, is_same_line: Bool) {
  for owner in Owner.all {
    for said in ["can float", "looked old", "got wet", "must be hungry"] {
      meant = reason_after(context, "{owner.pronoun} {said}", is_same_line).trim_suffix(" {said}")
      whose = if meant == owner.pronoun {
        owner.word
      } else {
        "{meant}{if meant.ends_with("s") { "'" } else { "'s" }}"
      }

      expect reason_after(context, "{owner.word} boat {said}", is_same_line)
        == "{whose} boat {said}"
    }
  }
}

test "after a verb, its points where it would, unless the subject could be the owner" (
  context: Context,
  is_same_line: Bool,
) {
  for said in ["kids paint", "kids look at", "kids can see"] {
    meant = reason_after(context, "{said} it", is_same_line)
    expect reason_after(context, "{said} its side", is_same_line)
      == if meant.ends_with(" it") { "{meant}s side" } else { "{meant}'s side" }
  }

  for line in [
    "the factory lost its roof",
    "kids like the zoo and its bears",
    "kids love their pets",
  ] {
    expect reason_after(context, line, is_same_line) == line
  }
}

test "a mine is heard like any other thing" {
  phrase = each(
    "the @",
    "a gold @",
    "the very old coal @",
    "this @",
    "the closed @",
    "my @",
    "Grandma's @",
    "one @",
    "the @ in town",
  )
  for sentence in ["# closed", "# isn't safe", "people work in #", "people say # is deep"] {
    line = sentence.replace("#", phrase)
    expect transcript([line.replace("@", "mine")])
      == transcript([line.replace("@", "shop")]).replace("shop", "mine")
  }
}

test "a mine keeps its name when she names its owner" {
  expect becauses(["workers are sad", "their mine closed"])[1].ends_with("workers' mine closed")
}

test "what's mine is still the driver's" {
  for line in [
    "the truck is @",
    "the truck is all @",
    "the truck is no longer @",
    "@ is red",
    "a friend of @ left",
    "people want a truck like @",
    "people think the truck is @",
    "people like the red truck and @",
  ] {
    told = transcript([line.replace("@", "mine")])
    expect told.contains(" yours") and told.contains(line.replace("@", "my grown-up's"))
  }
}

// The @ is a verb that isn't simply what the subject does. `has_clause` says that it has a subject
// of its own, so that even an "are" may go with it.
table Frame | text: Str                     | has_clause: Bool {
  make      | "signs make tourists @"       | false
  made      | "signs made the tourists @"   | false
  let       | "signs let kids @"            | false
  help      | "signs help people @"         | false
  see       | "kids see cows @"             | false
  used      | "people used to @"            | false
  want      | "people want their kids to @" | false
  glad      | "people are glad to @"        | false
  will      | "people will @"               | false
  might     | "I might @"                   | false
  that      | "people hate foxes that @"    | true
  who       | "people like kids who @"      | true
  when      | "cows moo when people @"      | true
  think     | "people think foxes @"        | true
  rarely    | "people rarely @"             | true
  seldom    | "people seldom @"             | true
  hardly    | "people hardly ever @"        | true
  sometimes | "people sometimes @"          | true
  no        | "no cows @"                   | true
  few       | "few people @"                | true
}

test "a verb after and makes no claim of its own if it may go with another" (frame: Frame) {
  for first in ["stop", "linger", "come to town"] {
    for more in [" and buy food", " and have lunch", " and also buy food and eat it"] {
      line = frame.text.replace("@", first) + more
      for (road, lead) in [(List<Text>(), ""), (to_the_truck, "no, because ")] {
        added = becauses(road + [lead + line]).size - becauses(road).size
        expect (line, added) == (line, 1)
      }
    }
  }

  be = if frame is :might { "am" } else { "are" }
  claims = becauses([frame.text.replace("@", "stop") + " and {be} happy"])
  expect claims.size == if frame.has_clause { 1 } else { 2 }
}

test "one claim with two verbs gets to Grandma as I said it" {
  line = each(
    "people used to stop and eat lunch",
    "people rarely stop and eat lunch",
    "people will stop and eat lunch",
    "people rarely stopped and ate lunch",
    "the mayor rarely stops and eats lunch",
    "the mayor hates a fox that comes and eats chickens",
    "people hated foxes that came and ate chickens",
  )
  expect becauses([line]) == ["there is a giant lobster < {line}"]
}

test "no pronoun stands for a part of a claim that has its second verb" {
  first = each("rarely stop", "will stop", "used to stop", "want to nap", "make kids stop")
  line = "people {first} and buy food"
  for said in ["are tired", "are busy"] {
    expect becauses([line, "they {said}"])[1] == "{line} < people {said}"
  }

  expect transcript(["people rarely stop and are happy"]).contains("do people rarely stop and")
}

test "a verb that can only go with the subject is a second claim" {
  for (subject, first, joint, second) in [
    ("people", "stop", "and", "buy food"),
    ("people", "drive to the coast", "and", "buy food"),
    ("people", "stopped", "and", "bought food"),
    ("signs", "make people stop", "and", "are cheap"),
    ("the sign", "makes people stop", "and", "costs money"),
    ("people", "make pie", "and", "sell jam"),
    ("cows", "can swim", "and", "can walk"),
    ("people", "want to leave", "but", "have no money"),
  ] {
    expect transcript(["{subject} {first} {joint} {second}"])
      == transcript(["{subject} {first}. {subject} {second}"])
  }
}
