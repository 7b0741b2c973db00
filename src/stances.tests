import ./driving { expect_maybe, reported, to_a_guess_from, to_the_truck, transcript }
import ./phrasebook { Sequel, ShortWording, stock_noes, stock_yeses }

// The ways to go on after a stock answer, as a yes and as a no.
table FollowUp | yes: Str              | no: Str {
  short        | "it is"               | "it isn't"
  stressed     | "it really is"        | "it never is"
  misfit       | "they do"             | "I don't"
  named        | "that truck is"       | "that truck isn't"
  whole        | "it's lucky"          | "it isn't lucky"
  in_full      | "that truck is lucky" | "that truck is not lucky"
  stock        | "Yeah"                | "no"
  phrase       | "I think so"          | "of course not"
}

table Aside | text: Str {
  bare      | ""
  fond      | ", honey"
  glued     | " dear"
  because   | " because trucks are loud"
  stop      | ". Trucks are loud"
}

test "a stock answer that's contradicted at once is no verdict" (
  follow_up: FollowUp,
  aside: Aside,
) {
  for (listed, is_yes) in [(stock_yeses, true), (stock_noes, false)] {
    (same, other) = if is_yes {
      (follow_up.yes, follow_up.no)
    } else {
      (follow_up.no, follow_up.yes)
    }

    for stock in listed.split('/').map(each => each.trim()) {
      for mark in [" ", ", ", ". ", " - "] {
        line = "{stock}{mark}{other}{aside.text}"
        gives_reason = line.contains(" it is because ")  // That's no short answer.
        expect (line, reported(line)) == (line, if gives_reason { is_yes } else { none })
      }

      line = "{stock}, {same}{aside.text}"
      expect (line, reported(line)) == (line, is_yes)
    }
  }
}

test "she reports no verdict if I said both" {
  yes = each("yes", "sure, it is", "it's lucky", "yes, it's red", "yep, because it's red")
  no = each("no", "no, it isn't", "that truck isn't lucky", "nope, it's a truck")
  for joint in [". ", ". Well, ", ". But ", ". No wait, sorry, "] {
    for line in ["{yes}{joint}{no}", "{no}{joint}{yes}"] {
      expect (line, reported(line)) == (line, none)
    }
  }

  expect reported(each("yes but it isn't", "no, but yes", "yes, or no")) is none
}

test "a claim with an and in it can be contradicted too" {
  road = to_a_guess_from("red things are loud, old and lucky")
  expect transcript(road + ["no, it's loud, old and lucky"]).contains("Is that a yes or a no?")
}

test "what only sounds like the other answer leaves the verdict" {
  line = each(
    "no, it is a truck",
    "No, that's because it's a truck",
    "no, it's just because it's a truck",
    "no, it isn't, right?",
    "no, but you are",
    "no, but it was",
    "No, it's too old. It really is.",
    "no, right now it isn't",
    "no, I guess",
    "no, okay?",
  )
  expect reported(line) == false
  expect reported(each("yes, no doubt", "yes, it isn't blue", "yes, it's loud and wrong")) == true
}

// Each has a rule as she quotes it, and another wording of it.
table Rule | stated: Str                    | reworded: Str                    | is_yes: Bool {
  lucky    | "red things are lucky"         | "they are lucky"                 | true
  fly      | "cows can't fly"               | "they cannot fly"                | false
  moo      | "cows never moo"               | "All cows don't moo"             | false
  object   | "people like big things"       | "people really love huge things" | true
  listed   | "cows are big, sad and slow"   | "they're big, sad and slow"      | true
  stretch  | "lobsters don't swim"          | "they don't swim"                | false
  named    | "Mr. Jones paints the lobster" | "Mr. Jones paints a lobster"     | true
}

test "a stock answer is no verdict if her rule follows it and goes the other way" (aside: Aside) {
  rule = each(Rule.all)
  for (listed, is_yes) in [(stock_yeses, true), (stock_noes, false)] {
    for stock in listed.split('/').map(each => each.trim()) {
      for (joint, said) in [
        (", ", rule.stated),
        (". Well, ", rule.reworded),
        (", you're right, ", rule.stated),
      ] {
        line = "{stock}{joint}{said}{aside.text}"
        told = transcript(to_a_guess_from(rule.stated) + [line])
        expect (line, told.contains("I asked.")) == (line, is_yes == rule.is_yes)
        expect told.contains("I asked.") != told.contains("Is that a yes or a no?")
      }
    }
  }
}

test "her rule leaves the verdict if it comes later" {
  joint = each(", but ", ", because ", ", it's old. ")
  expect reported("no{joint}red things are lucky") == false
}

table Preface | text: Str {
  bare        | ""
  well        | "Well, "
  fond        | "um, okay honey "
  guessed     | "I guess "
  doubt       | "I don't know, "
  doubt_stop  | "I really don't know. "
  doubt_but   | "no idea, but "
  doubt_bare  | "I dunno "
}

test "an answer that opens with maybe is maybe" (preface: Preface, sequel: Sequel) {
  for opening in ["maybe", "Perhaps"] {
    for rest in ["", " not", " so", " it is", " it isn't", ", yes", " no", " that truck is lucky"] {
      expect_maybe("{preface.text}{opening}{rest}{sequel.text}")
    }
  }
}

test "the whole claim doesn't hide a maybe before it" {
  expect_maybe(
    each("I don't know, maybe it's lucky", "I don't know, maybe, and that truck is lucky")
  )
}

test "a short answer with might, may or could is maybe" (preface: Preface, short: ShortWording) {
  for pronoun in ["it", "they", "that", "I"] {
    for verb in ["might", "may", "could"] {
      denial = if short.polarity is :affirmed { "" } else { " not" }
      said = if short.polarity is :contracted { "{verb}n't" } else { "{verb}{denial}" }
      line = "{preface.text}{short.lead.text}{pronoun}{short.stress.text} {said}{short.tail.text}"
      if preface is :doubt_bare { expect reported(line) is none } else { expect_maybe(line) }
    }
  }
}

test "a verb of doubt is a verdict if she asked with that very verb" {
  asked = each("might", "may", "could", "can")
  road = to_a_guess_from("cows {asked} fly")
  for verb in ["might", "may", "could"] {
    for (line, verdict) in [("it {verb}", "yes"), ("no, it {verb} not", "no")] {
      meant = if verb == asked { verdict } else { "maybe" }
      expect transcript(road + [line]) == transcript(road + [meant])
    }

    expect transcript(road + ["maybe it {verb}"]) == transcript(road + ["maybe"])
  }
}

test "she reports no verdict if I also said maybe" {
  verdict = each("yes", "no", "sure", "okay", "yes, it is", "nope, it's a truck")
  for joint in [", ", ". ", ", but ", ". Well, ", ", or "] {
    for doubt in [
      "maybe", "perhaps not", "maybe it is", "it might", "it could be", "it may be lucky",
    ] {
      line = "{verdict}{joint}{doubt}"
      expect (line, transcript(to_the_truck + [line]).contains("I asked.")) == (line, false)
    }
  }
}

test "a doubt about the reason leaves the verdict" {
  line = each(
    "no, maybe it is too small",
    "No, perhaps because it's a truck",
    "no, because maybe it is",
    "no, it might crash",
    "no, it couldn't be",
  )
  expect reported(line) == false
}
