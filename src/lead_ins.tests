import ./driving { to_the_truck, transcript }
import ./fact
import ./helpers { reason_in }
import ./phrasebook { Claim }
import ./reply { hear }

test "the words that lead into a because are no denial, and no reason" {
  expect hear("It was because they are heavy", :why(fact.of("cows can't fly"))) is :answer(_)
  expect reason_in(each("It's mostly because", "only because") + " hay is dull") == "hay is dull"
  expect reason_in("cows are sad just because hay is dull") == "cows are sad"
}

const ways_to_lead_in = [
  "it's",
  "Its",
  "that is",
  "This is",
  "it was",
  "That was",
  "it really is",
  "it must be",
  "it might be",
  "that could be",
]

const ways_to_qualify = [
  "", "just", "only", "simply", "mostly", "mainly", "partly", "really", "actually",
]

// The @ leads into a because.
const around_lead_in = [
  "@ because hay is dull",
  "Well, I think @ because of hay",
  "I don't know. @ because hay is dull",
  "Not because pie is cheap, @ because hay is dull",
  "Roads are long. @ because hay is dull",
  "@ because I said so",
]

test "a because means the same whatever leads into it" (claimed: Claim) {
  qualifier = ways_to_qualify[each(0..ways_to_qualify.size)]
  for road in [[claimed.stated], to_the_truck] {
    verdict = if road == to_the_truck { "No, silly. " } else { "" }
    for sentence in around_lead_in[..] + ["roads are long @ because hay is dull"] {
      expected = transcript(road + [verdict + sentence.replace("@", "")])
      for lead_in in if around_lead_in.has(sentence) { [""] + ways_to_lead_in[..] } else { [""] } {
        line = verdict + sentence.replace("@", "{lead_in} {qualifier}")
        if verdict != "" and lead_in is "it might be" | "that could be" { continue }  // A maybe.
        expect (line, transcript(road + [line])) == (line, expected)
      }
    }
  }
}

// The @ says that a cause isn't the only one.
const around_not_just = [
  ("@ hay is dull", "hay is dull"),
  ("@ hay is dull, it's also because roads are long", "hay is dull and roads are long"),
  ("@ hay is dull. It's because roads are long.", "hay is dull and roads are long"),
  ("@ hay is dull but because roads are long", "hay is dull and roads are long"),
  ("@ hay is dull because roads are long", "hay is dull because roads are long"),
  (
    "Pie is cheap, @ hay is dull but also because roads are long",
    "pie is cheap because hay is dull and because roads are long",
  ),
  ("@", "no"),
]

test "a cause that isn't the only one is still a cause" (claimed: Claim) {
  lead_in = each("not", "It's not", "it wasn't", "that isn't")
  for (typed, meant) in around_not_just {
    for limit in ["just", "only", "simply"] {
      line = typed.replace("@", "{lead_in} {limit} because")
      expect (line, transcript([claimed.stated, line]))
        == (line, transcript([claimed.stated, meant]))
    }
  }
}
