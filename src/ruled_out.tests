import ./driving { becauses, to_a_guess_from, to_a_why, to_her_idea, to_the_truck, transcript }
import ./helpers { heard, links }
import ./phrasebook { Claim, Guessed, stock_noes }

const ways_to_rule_out = [
  "not because",
  "It's not because",
  "it isn't because",
  "that's not because",
  "That isn't because",
  "its not because",
  "it's really not because",
  "it just isn't because",
  "It wasn't because",
  "that was not because",
  "This isn't because",
  "it's not really because",
  "it wasn't actually because",
  "not really because",
  "it can't be because",
  "it's never because",
]

// The @ rules out a cause. Beside each line is what's left of it.
const around_ruled_out = [
  ("@ pie is cheap", "no"),
  ("No, @ pie is cheap, honey", "no"),
  ("@ I said so", "no"),
  ("@ pie is cheap, it's because hay is dull", "hay is dull"),
  ("Well, I think @ of pie. That's just because hay is dull", "hay is dull"),
  ("@ pie is cheap but because hay is dull", "hay is dull"),
  ("@ pie is cheap, and @ it rains. Hay is dull.", "hay is dull"),
  ("Hay is dull. @ pie is cheap.", "hay is dull"),
  (
    "hay is dull, but @ pie is cheap, it's because roads are long",
    "hay is dull because roads are long",
  ),
  ("@ pie is cheap. I don't know.", "I don't know"),
]

test "a cause that's ruled out leaves the rest of the line, and her claim, as they were" {
  claimed = each(Claim.all)
  for (typed, meant) in around_ruled_out {
    expected = transcript([claimed.stated, meant])
    for way in ways_to_rule_out {
      line = typed.replace("@", way)
      expect (line, transcript([claimed.stated, line])) == (line, expected)
    }
  }
}

test "a not before a because, in other words, takes nothing back" {
  lead_in = each("It wasn't", "It's not really")
  expect heard("{lead_in} because pie is cheap, it's because hay is dull") == heard("hay is dull")
  expect heard("It's not just because hay is dull") == heard("hay is dull")
}

test "the not of why not rules nothing out" {
  expect heard("grass is dull because why not because I don't know")
    == heard("grass is dull because I don't know")
}

test "a cause that's ruled out is no reason" {
  expect links("cows moo", "not because hay is dull").is_empty()
  expect links(
    "cows moo",
    "not because hay is dull{each(".", ", but", " but because")} cows are sad",
  ) == ["cows moo < cows are sad"]
  expect links("cows moo", "cows are sad{each("", ",", " but")} not because hay is dull")
    == ["cows moo < cows are sad"]
  expect links("cows moo", "cows are sad not because hay is dull but because days are long")
    == ["cows moo < cows are sad", "cows are sad < days are long"]
}

test "the so before a cause that's ruled out goes with it" {
  expect links("cows moo", "cows are sad, so it's not because hay is dull")
    == ["cows moo < cows are sad"]
}

test "a not that belongs to a verb rules nothing out" {
  expect links("cows moo", "sheep do not because hay is dull")
    == ["cows moo < sheep don't", "sheep don't < hay is dull"]
}

// The ways to think that something isn't so, and what may stand between one and its "because".
const disbeliefs = [
  "I don't think",
  "I do not think that",
  "I really don't think",
  "I don't really think",
  "I honestly dont think",
  "I just don't think",
  "I don't believe",
  "I don't suppose",
  "I doubt",
]

const stumps = ["it's", "its", "that's", "it was", "this is", "it's really", "it can be"]

data Disbelief { way: u8, stump: u8 }

fn Disbelief.text(self) -> Text {
  "{disbeliefs[Int(@way) % disbeliefs.size]} {stumps[Int(@stump) % stumps.size]} because"
}

test "I don't think it's because is heard as that's not because" (disbelief: Disbelief) {
  for road in [to_a_why, to_the_truck] {
    for lead in ["", "no, ", "No ", "Nope. ", "yes, but "] {
      for (typed, _) in around_ruled_out {
        line = lead + typed.replace("@", disbelief.text())
        expect (line, transcript(road + [line]))
          == (line, transcript(road + [lead + typed.replace("@", "that's not because")]))
      }
    }
  }

  expect transcript(["hay is dull", "I don't think it's just because roads are long"])
    == transcript(["hay is dull", "roads are long"])
}

// What may come before a cause is ruled out.
table Before | text: Str {
  nothing    | ""
  sure       | "I'm sure "
  stop       | "roads are long. "
  but        | "roads are long but "
  so         | "roads are long so "
  though     | "roads are long, though "
  even       | "roads are long even though "
}

// What ties one more cause to those that are ruled out.
table Nor  | text: Str {
  bare     | " or because"
  comma    | ", or because"
  dash     | " - or because"
  stop     | ". Or because"
  sentence | ", or"
  nor      | ", nor because"
  capital  | ", Nor because"
  listed   | ", because pie is big, or because"
  inverted | "; nor is it because"
}

test "no cause that I only rule out is ever a reason, and a real one beside it is" (
  before: Before,
  disbelief: Disbelief?,
  more: [Nor?; 2],
  has_sequel: Bool,
) {
  for way in [
    "it's not because",
    "that wasn't because",
    disbelief?.text() else "it isn't because",
  ] {
    var line = "{before.text}{way} pie is cheap"
    for nor in more.filter_map(each => each) { line.add("{nor.text} pie is hot") }
    if has_sequel { line.add(". Days are short.") }

    for (road, lead) in [(to_a_why, ""), (to_the_truck, "No, but "), (to_her_idea, "No, but ")] {
      reasons = becauses(road + [lead + line])[becauses(road).size..]
      real = ["roads are long", "days are short"].filter(each => line.lower_ascii().contains(each))
      expect (line, reasons.filter_map(link => link.cut_text(" < ").1)) == (line, real)
    }
  }
}

test "neither and nor rule out both causes" {
  lead = each("neither", "It's neither", "that was neither")
  line = "{lead} because pie is cheap{each("", ",")} nor because pie is hot"
  expect transcript(["hay is dull", line]) == transcript(["hay is dull", "um"])
}

test "an or after it's not and a comma leaves the denial" {
  expect transcript(["hay is dull", "it's not, because pie is cheap or because pie is hot"])
    == transcript(["hay is dull", "it isn't"])
}

// After a stock no, these only say the no again.
const it_isnts = ["It's not", "it isn't", "its not", "it's really not", "it just isn't"]

fn says_it_isnt(way: Str) -> Bool { it_isnts.has(way.trim_suffix(" because")) }

test "a cause that's ruled out after a guess never gets to Grandma" {
  asked = each(Guessed.all)
  for way in ways_to_rule_out {
    if way == "not really because" { continue }  // "Not really" is a whole no.
    for lead in ["", "Well, ", "no, ", "No. ", "yes, ", "yes, but "] {
      for sequel in ["", ", it's because hay is dull", ". I don't know why."] {
        line = "{lead}{way} pie is cheap{sequel}"
        gives_reason =
          lead is "no, " | "No. " and says_it_isnt(way) and not sequel.contains("because")
        expect (line, asked.after(line).1.contains("pie")) == (line, gives_reason)
      }
    }
  }
}

test "to rule a cause out is no verdict" {
  asked = each(Guessed.all)
  for cause in ["it's red", "of its wheels", "I said so"] {
    for way in ways_to_rule_out {
      if way == "not really because" { continue }  // "Not really" is a whole no.
      for lead in ["", "Well, ", "Okay, "] {
        for sequel in ["", ", honey", ", it's because hay is dull"] {
          line = "{lead}{way} {cause}{sequel}"
          expect (line, asked.after(line).1.contains("I asked.")) == (line, false)
        }
      }
    }

    for verdict in ["yes", "no"] {
      for joint in [", ", ", but ", ". "] {
        asked.expect_same("{verdict}{joint}not because {cause}", verdict)
      }
    }
  }

  asked.expect_same("yes, not because it's red, {each("no", "I don't think so")}", "yes, no")
}

test "a no that's said again keeps its reason, whatever the commas" {
  again = it_isnts[each(0..it_isnts.size)]
  for stock in stock_noes.split('/').map(each => each.trim()) {
    for joint in [" ", ", ", ". ", ", honey, "] {
      // As in "wrong its wheels are flat", a bare "its" starts no sentence after other stock noes.
      if joint == " " and again == "its not" and stock is not "no" | "nope" | "nah" { continue }

      for before in ["{stock}{joint}{again}", "{stock}{joint}{again},"] {
        Guessed.truck.expect_same("{before} because it's old", "no, because it's old")
      }

      Guessed.truck.expect_same(
        "{stock}{joint}{again} because it's old, it's because it's slow",
        "no, because it's slow",
      )
    }
  }

  Guessed.truck.expect_same("no, but {again} because it's old", "no")
  Guessed.truck.expect_same("no, it's slow. {again} because it's old", "no, it's slow")
}

test "so does a no to a guess about the past" {
  road = to_a_guess_from("red things were lucky")
  expect transcript(road + ["no it wasn't because it's old"])
    == transcript(road + ["no, because it's old"])
}

test "I don't think it's because is a no to her idea, whatever cause it names" (
  disbelief: Disbelief,
) {
  if disbelief.text().starts_with("I doubt") { return }  // To that, she asks again.
  for cause in ["they're wet", "they're old", "of mud"] {
    for (typed, meant) in [
      ("@", "no"),
      ("Well, @, honey", "no"),
      ("No, @", "no"),
      ("I don't know, @", "no"),
      ("@. They're heavy.", "no, they're heavy"),
      ("@, it's because they're heavy", "no, they're heavy"),
      ("No, they're heavy, though @", "no, they're heavy"),
      ("yes, but @", "yes, no"),
    ] {
      line = typed.replace("@", "{disbelief.text()} {cause}")
      expect (line, transcript(to_her_idea + [line])) == (line, transcript(to_her_idea + [meant]))
    }
  }
}

test "her idea is no reason if it's among the causes that I rule out" (nor: Nor) {
  for (first, second) in [("they're old", "they're wet"), ("they're wet", "they're old")] {
    ruled_out = "not because {first}{nor.text} {second}"
    for (line, meant) in [("yes, but {ruled_out}", "yes, no"), ("no, it's {ruled_out}", "no")] {
      expect (line, transcript(to_her_idea + [line])) == (line, transcript(to_her_idea + [meant]))
    }
  }
}
