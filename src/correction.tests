import ./driving { last_reply, ride_after, scene_after, to_a_guess_from, to_her_idea, to_the_truck }
import ./grandma

// Returns every opening that README.md lists, with `gap` between its words.
fn openings(gap: Str) -> List<Text> {
  var all: List<Text> = ["I meant", "I meant to say"]
  for apology in ["oops", "sorry", "wait", "no wait"] {
    for phrase in ["I meant", "I meant to say", "I mean"] { all.push("{apology} {phrase}") }
  }

  all.map(opening => opening.replace(" ", gap))
}

const gaps = [" ", ", ", ",", "! ", "...", "… ", " - ", "—", ": ", "\u{2003}"]

test "a correction opens with words from the list, whatever the case and punctuation" {
  gap = gaps[each(0..gaps.size)]
  for opening in openings(gap) {
    for typed in [copy opening, opening.upper_ascii(), opening.lower_ascii(), " ({opening}"] {
      expect (typed, rest_of("{typed}{gap}Hay is dull")) == (typed, "{gap}Hay is dull")
      expect rest_of("{typed}{gap}") is none and is_only_opening("{typed}{gap}")
    }
  }
}

test "no other line is a correction" {
  line = each(
    "I mean hay is dull",
    "I meant to pay them",
    "oops, I meant to pay them",
    "I meant: to pay them",
    "because I meant it",
    "well, I meant hay is dull",
    "oops, sorry, I mean hay is dull",
    "no, I mean hay is dull",
    "wait, I meander",
    "waiters mean well",
    "oops, I really mean it",
  )
  expect rest_of(line) is none and not is_only_opening(line)
}

test "the rest keeps its minus sign, and may start with to" {
  expect rest_of("I meant -5 is cold") == " -5 is cold"
  expect rest_of("I meant to-go cups are cheap") == " to-go cups are cheap"
  expect rest_of("oops, I mean to sell pie") == " to sell pie"
  expect rest_of("I meant to say to sell pie") == " to sell pie"
}

test "several openings make one correction" {
  expect rest_of("oops I mean, no wait, I meant to say I meant hay is dull") == " hay is dull"
}

// Returns what she says to the line.
fn reply_to(road: [Text], line: Str) -> List<Text> { last_reply(road + [line]) }

const to_the_town: List<Text> = ["the town is poor"]

test "an opening with nothing after it is no answer, unless it's an oops" {
  road = each(to_the_town, to_the_truck, to_her_idea)
  for opening in openings(", ") {
    same = if opening.starts_with("oops") { "oops" } else { "um" }
    expect (opening, reply_to(road, opening)) == (opening, reply_to(road, same))
    expect scene_after(road + [opening]) == scene_after(road + [same])
  }
}

const unknown_fish = "Winnie: Okay. I'm un-knowing the part where the fish stayed."

fn steps(road: [Text]) -> List<Text> { grandma.steps_in(scene_after(road)) }

test "a correction passes over the lines that answer nothing" {
  aside = each("help", "why is there a lobster?", "why?", "you tell me", "no wait, I mean...")
  road = to_the_town + ["the fish stayed"]
  expect scene_after(road + [aside, "I meant the fish left"])
    == scene_after(road + ["I meant the fish left"])
  expect reply_to(road + [""], "I meant the fish left")[0] == unknown_fish
}

test "a verdict on a guess can be corrected" {
  road = to_the_truck + ["yes"]
  expect reply_to(road, "no wait, I mean no")[..2] == [
    "Winnie: Okay. I'm un-knowing the part where that truck is lucky.",
    "Winnie: But you SAID red things are lucky. You can take it back, you know.",
  ]
  expect steps(road + ["no wait, I mean no, it's old"]).filter(step => step.contains("truck")) == [
    "[32] red things are lucky, but that truck isn't lucky. I asked",
    "[32] that truck is old, so that truck isn't lucky",
  ]
  expect scene_after(road + ["oops, I mean maybe"]) == scene_after(to_the_truck + ["maybe", ""])
}

test "a verdict that's corrected until her next guess is still about its own" {
  road = to_a_guess_from("roads are long and red things are lucky")
    + ["yes", "I meant yes", "I meant yes"]
  printed = reply_to(road, "I meant no")
  expect printed[printed.size - 1].contains("What about that cow?")
  expect printed[1].starts_with("Winnie: But you SAID red things are lucky.")
}

test "a yes or a no to her idea can be corrected" {
  expect reply_to(to_her_idea + ["no"], "sorry, I mean yes")[..2]
    == ["Winnie: Okay. Then I might still be right.", "Winnie: I'm a SCIENTIST."]
  expect reply_to(to_her_idea + ["yes"], "sorry, I mean no")[..2] == [
    "Winnie: Okay. I'm un-knowing the part where trucks are wet.",
    "Winnie: Hm. It was a GOOD idea, though.",
  ]
  expect reply_to(to_her_idea + ["yes", "I meant no", "maybe"], "you tell me")[0]
    .contains("I'm FIVE")
}

test "to correct a maybe, or a line that she couldn't use, costs me no reason" {
  said = each("maybe", "I don't know", "trucks are loud", "moo ".repeat(51))
  for road in [to_the_truck, to_her_idea] {
    miles = if said is "maybe" | "I don't know" { 2 } else { 0 }
    cited = ride_after(road).miles_left
    expect steps(road + [said, "sorry, I mean yes"])
      == steps(road + ["yes"]).map(step => step.replace("[{cited}]", "[{cited - miles}]"))
  }

  for (road, unused) in [(to_the_town, "yes"), (["just because"], "it isn't")] {
    expect reply_to(road + [unused], "I meant hay is dull") == reply_to(road, "hay is dull")
  }
}

test "nor does a correction after I've taken something back" {
  retractions: List<List<Text>> = [["oops"], ["take back the fish stayed"], ["they didn't", "oops"]]
  road = to_the_town + ["the fish stayed"] + retractions[each(0..retractions.size)]
  expect reply_to(road, "I meant the fish left") == reply_to(road, "the fish left")
}

test "a denial can be corrected" {
  expect reply_to(to_the_town + ["it isn't"], "oops, I mean the fish left")
    == ["Winnie: Okay. I'm re-knowing the part where the town is poor."]
      + reply_to(to_the_town, "the fish left")
}

test "a correction may be a denial, and oops undoes just that" {
  road = to_the_town + ["the fish stayed"]
  expect reply_to(road, "I meant it isn't")[..2]
    == [unknown_fish, "Winnie: Okay. I'm un-knowing the part where the town is poor."]
  expect scene_after(road + ["I meant it isn't", "oops"]) == scene_after(road + ["oops"])
}

test "near the lobster, a correction doesn't answer why there's a universe" {
  road: List<Text> = List.filled(16, "") + ["the fish stayed"]
  expect steps(road + ["I meant the fish left"])
    == ["[6] the fish left, so there is a giant lobster"]
  expect reply_to(road, "I meant um").last() == "Winnie: Why is there a giant lobster?"
}

test "if she can't use the rest, she asks that question again" {
  expect reply_to(to_the_town + ["the fish stayed"], "I meant um")
    == [unknown_fish, "Winnie: That's not a because.", "Winnie: Why is the town poor?"]
  expect reply_to(to_the_truck + ["yes"], "I meant yes, no")[1..]
    == ["Winnie: Is that a yes or a no?", "Winnie: Is that truck lucky?"]
}

test "an aside replaces nothing" {
  aside = each("help", "quit", "why is the town poor?", "what for?", "oops", "take back pie is hot")
  road = to_the_town + ["the fish stayed"]
  expect reply_to(road, "wait, I mean {aside}") == reply_to(road, aside)
  expect scene_after(road + ["wait, I mean {aside}"]) == scene_after(road + [aside])
}

test "the opening counts toward a line's 50 words" {
  expect reply_to(to_the_town, "I meant{" moo".repeat(48)}")[0].contains("un-knowing")
  expect reply_to(to_the_town, "oops I meant{" moo".repeat(48)}")[0].contains("too many words")
}

test "that goes with the opening, unless it points at something" {
  for reason in ["the fish left", "people like it", "it is small"] {
    expect steps(to_the_town + ["pie is hot", "I meant to say that {reason}"])
      == steps(to_the_town + ["", reason])
  }

  for pointed in ["that cow is sad", "that's life", "that's the way people are"] {
    expect steps(["I meant {pointed}"]) == steps([pointed])
  }
}

const parts = [
  "hay is dull", "they are wet", "it isn't", "yes", "no", "maybe", "I don't know", "because", "and",
  "so", ",", ".", "that's silly", "money",
]

type Part = Int where 0 <= it < 14
type Pick = Int where 0 <= it < 14

data Line { openings: List<Pick>, said: [Part?; 4] }

test "the words that open a correction never get to Grandma" (lines: [Line; 6]) {
  var road = each(List<Text>(), to_the_truck, to_her_idea)
  for line in lines {
    opening = line.openings.first_items(3).map(pick => "{openings(" ")[pick]}, ").join("")
    road.push(opening + line.said.filter_map(part => parts[try part]).join(" "))
  }

  for step in steps(road) {
    for word in ["oops", "sorry", "wait", "mean", "say"] {
      expect (road, step, step.lower_ascii().contains(word)) == (road, step, false)
    }
  }
}
