import ./driving {
  after, at_the_truck, becauses, reported, scene_after, to_a_guess_from, transcript,
}
import ./grandma
import ./phrasebook { Guessed }

test "a statement becomes a question" {
  expect of("There is a giant lobster.").asked() == "is there a giant lobster"
  expect of("People really like big things").asked() == "do people really like big things"
  expect of("The town built a statue").asked() == "did the town build a statue"
  expect of("The mayor has a boat").asked() == "does the mayor have a boat"
  expect of("The fish have left").asked() == "have the fish left"
  expect of("Cows can't swim").asked() == "can't cows swim"
  expect of("Cows never fly").asked() == "don't cows ever fly"
  expect of("Lobsters may not vote").asked() == "may lobsters not vote"
  expect of("Money!").asked() == "\"money\""
}

test "she says it from her own side" {
  expect of("I like my car").asked() == "do you like your car"
  expect of("I like my car").stated(:grandma) == "my grown-up likes my grown-up's car"
  expect of("You're five").asked() == "am I five"
  expect of("I love you").stated(:driver) == "you love me"
  expect of("Food helps when you are hungry").stated(:driver) == "food helps when I am hungry"
}

test "a word stays before its don't" {
  expect of("People just don't care").stated(:grandma) == "people just don't care"
}

test "the same claim in other words has the same key" {
  lobster = each("there's a lobster", "the huge lobster is there", "the lobster exists")
  expect of(lobster).key == of("there is a giant lobster").key
  expect of("All people really love giant things").key == of("people like big things").key
  expect of("cows usually are big").key == of("cows are usually big").key
}

test "two wordings that make the same question are the same claim" {
  for (one, other) in [
    ("is so have is", "is is so have"),
    ("the town grow can", "the town can grow"),
  ] {
    expect of(one).asked() == of(other).asked() and of(one).key == of(other).key
  }
}

test "different claims have different keys" {
  keys = [
    "the lobster is big",
    "lobsters are big",
    "the lobster isn't big",
    "the lobster can be big",
    "the lobster was always big",
    "the lobster will be big",
    "people eat lobsters",
    "lobsters eat people",
    "some people eat lobsters",
  ].map(sentence => of(sentence).key)
  expect Set.of(keys).size == keys.size
}

test "a fact's topic is the noun of its subject" {
  expect of(each("there is a giant lobster", "lobsters in Maine are red")).topic == "lobster"
}

test "a title's period doesn't make a new claim" {
  expect of("Mr Brown built it").key == of("Mr. Brown built it").key
}

test "a word stays before its not, and never doesn't come before its verb as ever" {
  expect of("The town is still not rich").stated(:grandma) == "the town is still not rich"
  expect of("The town never was rich").stated(:grandma) == "the town wasn't ever rich"
}

test "a word stays before its not in a why" {
  expect of("People just don't care").asked() == "do people just not care"
}

// Each has a subject as I say it and as Grandma hears it, and a helping verb in the same two ways.
table Statement | typed: Str  | told: Str     | helper: Str | told_helper: Str | rest: Str {
  poor          | "the town"  | "the town"    | "is"        | "is"             | "poor"
  rich          | "people"    | "people"      | "were"      | "were"           | "rich"
  fly           | "cows"      | "cows"        | "can"       | "can"            | "fly"
  come          | "tourists"  | "tourists"    | "will"      | "will"           | "come"
  moo           | "the cow"   | "the cow"     | "does"      | "does"           | "moo"
  like          | "people"    | "people"      | "do"        | "do"             | "like pie"
  paid          | "a man"     | "a man"       | "did"       | "did"            | "pay"
  gone          | "the mayor" | "the mayor"   | "has"       | "has"            | "gone"
  care          | "I"         | "my grown-up" | "do"        | "does"           | "care"
  tired         | "I"         | "my grown-up" | "am"        | "is"             | "tired"
  six           | "you"       | "I"           | "are"       | "am"             | "six"
}

fn sorted_words(said: Str) -> List<Text> {
  spelled = said.replace("can't", "can not").replace("won't", "will not").replace("n't", " not")
  spelled.replace("never", "not ever").words().map(word => "{word}").sorted()
}

test "a denial gets to Grandma with its not, and with every other word" {
  said = each(Statement.all)
  for adverb in ["", "really", "just", "still", "often", "actually", "totally"] {
    for form in ["* HELPER not", "HELPER * not", "HELPER not *", "HELPER * never"] {
      verb = form.replace("*", adverb)
      line = "{said.typed} {verb.replace("HELPER", said.helper)} {said.rest}"
      [step] = grandma.steps_in(scene_after([line])) else panic("one claim is one step")
      told = step.trim_prefix("[40] ").trim_suffix(", so there is a giant lobster")
      expect told.starts_with(said.told) and told.ends_with(said.rest)
      expect sorted_words(told)
        == sorted_words("{said.told} {verb.replace("HELPER", said.told_helper)} {said.rest}")
    }
  }
}

test "a word gets to Grandma on the side of its don't that it was said on" {
  said = each(Statement.all)
  for adverb in ["just", "really", "still", "often", "actually", "simply all"] {
    for form in ["* HELPERn't", "* HELPERn't even", "HELPERn't *"] {
      verb = form.replace("*", adverb)
      line = "{said.typed} {verb.replace("HELPER", said.helper)} {said.rest}"
      told = "{said.told} {verb.replace("HELPER", said.told_helper)} {said.rest}"
      expect transcript([line.replace("n't", " not")]).contains(
        told.replace("cann't", "can't").replace("willn't", "won't").replace("amn't", "am not")
      )
    }
  }
}

test "a word stays before its don't in a guess, and in a why" {
  told = transcript(to_a_guess_from("cows just don't care") + ["no"])
  expect told.contains("Why do cows just not care?") and told.contains("does that cow just care?")
  expect told.contains("So that cow just doesn't care, too. I asked.")
  expect transcript(["cows just never care"]).contains("cows just don't ever care")
}

test "each word gets to Grandma on the side of its not that it was said on" {
  said = each(Statement.all)
  for adverb in ["just", "really", "still", "often", "also", "actually", "probably"] {
    for form in [
      "* HELPER not",
      "HELPER * not",
      "HELPER not *",
      "HELPER * never",
      "HELPER never *",
      "* never HELPER",
    ] {
      verb = form.replace("*", adverb).replace("HELPER", said.helper)
      line = "{said.typed} {verb} {said.rest}"
      [step] = grandma.steps_in(scene_after([line])) else panic("one claim is one step")
      (before, some(after)) =
        step.replace("n't", " not").cut_text(" not ") else panic("it has a not")
      is_early = form.cut('*').1?.contains(" n") == true
      expect (verb, before.contains(adverb), after.contains(adverb))
        == (verb, is_early, not is_early)
      expect (verb, after.starts_with("ever")) == (verb, form.contains("never"))
    }
  }
}

test "she asks about each word on the side of its not that it was said on" {
  said = each(Statement.all)
  for adverb in ["just", "really", "still", "often", "also", "actually", "probably"] {
    for form in [
      "* HELPER not", "HELPER * not", "HELPER not *", "* HELPER never", "HELPER never *",
    ] {
      line = "{said.typed} {form.replace("*", adverb).replace("HELPER", said.helper)} {said.rest}"
      question = transcript([line]).cut_text("Huh. Why ").1?.cut('?').0 else panic("she asks why")
      (before, some(after)) =
        question.replace("n't", " not").cut_text(" not ") else panic("it has a not")
      is_early = form.cut('*').1?.contains(" n") == true
      expect (question, before.contains(adverb), after.contains(adverb))
        == (question, is_early, not is_early)
      expect (question, after.contains("ever ")) == (question, form.contains("never"))
      expect after.ends_with(said.rest)
    }
  }
}

test "a claim with an also in it is still one claim" {
  said = each(Statement.all)
  for form in ["also HELPER", "HELPER also", "HELPER also often", "HELPER often also"] {
    line = "{said.typed} {form.replace("HELPER", said.helper)} {said.rest}"
    expect (line, transcript([line]).count("[mile 40]")) == (line, 1)
    expect transcript([line]).contains(" also ") and transcript([line]).contains(said.told)
  }
}

// The @ is a word that only says how sure I am.
test "a claim is the same claim however sure I am of it" {
  sure = each("really", "actually", "probably", "definitely", "certainly")
  for (line, meant) in [
    ("it @ is lucky", true),
    ("it's @ lucky", true),
    ("it @ isn't lucky", false),
    ("it's @ not lucky", false),
    ("it @ is", true),
    ("it's @ not", false),
  ] {
    said = line.replace("@", sure)
    (same, other) = if meant { ("yes", "no") } else { ("no", "yes") }
    Guessed.truck.expect_same(said, same)
    Guessed.truck.expect_same("{same}, {said}", same)
    expect (said, reported("{other}, {said}")) == (said, none)
  }

  expect transcript(["the town is poor", "it's {sure} not poor"])
    == transcript(["the town is poor", "it isn't poor"])
}

test "not just is no denial" {
  expect not after(["the town is poor", "It's not just poor, it's broke"]).contains("un-knowing")
  expect not at_the_truck(["it's not just lucky"]).contains("isn't that truck lucky")
}

test "a claim that's not just so is neither taken back nor contradicted" {
  said = each(Statement.all)
  claimed = "{said.typed} {said.helper} {said.rest}"
  for limit in ["just", "simply", "only"] {
    more = "{said.typed} {said.helper} not {limit} {said.rest}"
    for lines in [[claimed, more], [claimed, "hay is dull because {more}"], [more, claimed]] {
      told = transcript(lines)
      expect (lines, told.contains("un-knowing") or told.contains("BOTH")) == (lines, false)
    }

    // These do deny it.
    limited = "{said.typed} {said.helper} {limit} {said.rest}"
    expect transcript([limited, more]).contains("un-knowing")
    expect reported("it's not {limit} lucky") is none
    expect reported("yes, it's not {limit} lucky, it's magic") == true
  }

  expect transcript([claimed, "{said.typed} {said.helper} just not {said.rest}"])
    .contains("un-knowing")
}

test "a mine is heard like any other thing" {
  phrase = each(
    "the @",
    "a gold @",
    "the very old coal @",
    "this @",
    "the closed @",
    "my @",
    "Grandma's @",
    "one @",
    "the @ in town",
  )
  for sentence in ["# closed", "# isn't safe", "people work in #", "people say # is deep"] {
    line = sentence.replace("#", phrase)
    expect transcript([line.replace("@", "mine")])
      == transcript([line.replace("@", "shop")]).replace("shop", "mine")
  }
}

test "a mine keeps its name when she names its owner" {
  expect becauses(["workers are sad", "their mine closed"])[1].ends_with("workers' mine closed")
}

test "what's mine is still the driver's" {
  for line in [
    "the truck is @",
    "the truck is all @",
    "the truck is no longer @",
    "@ is red",
    "a friend of @ left",
    "people want a truck like @",
    "people think the truck is @",
    "people like the red truck and @",
  ] {
    told = transcript([line.replace("@", "mine")])
    expect told.contains(" yours") and told.contains(line.replace("@", "my grown-up's"))
  }
}
