// These judge by what she says when she's asked.
import ./driving { ride_after, to_the_truck }
import ./game

// Returns what she says before she repeats her question. The line has to change nothing.
fn answer_to(line: Str, road: [Text]) -> Text {
  before = ride_after(road)
  var ride = copy before
  printed = game.play(edit ride, line) else panic("nobody quit")
  expect (line, ride == before) == (line, true)
  expect printed.last() == game.play(edit ride, "help")?.last()
  printed[..printed.size - 1].map(each => each.trim_prefix("Winnie: ")).join(" / ")
}

const hay = "Because hay is dull. You said so at mile 38."

test "she gives each answer that stands, oldest first" {
  road: List<Text> = ["cows moo", "hay is dull and I lied", "cows moo because I don't know"]
  expect answer_to("why do cows moo?", road)
    == "{hay} / Because you lied. You said so at mile 38. / "
      + "At mile 36 you didn't give me a real because."
}

test "any why that she has asked, I can ask her back in her own words" {
  claimed = each(
    "the town is poor",
    "cows can't fly",
    "cows never moo",
    "people just don't care",
    "the town is still not rich",
    "the town boomed",
    "the mayor has gone",
    "there is no money",
    "things that don't move are boring",
    "cows are big, sad and slow",
    "Mr. Brown lives on Main St.",
    "Grandma loves Winnie",
    "bees like honey",
    "I hid your shoes",
    "you are five",
    "it is raining",
    "the town is therefore poor",
    "money",
    "if it rains, people stop",
  )
  asked = (game.prompt(ride_after([claimed])).last() else "").trim_prefix("Winnie: Huh. Why ")
  for lead in ["why", "Why", "Okay, but WHY", "Wait, go back. Why", "So why", "Winnie, why"] {
    for said in [asked, asked.trim_suffix("?"), asked.replace("?", ", honey?")] {
      line = "{lead} {said}"
      expect (line, answer_to(line, [claimed])) == (line, "I asked first.")
      expect (line, answer_to(line, [claimed, "hay is dull"])) == (line, hay)
      expect (line, answer_to(line, ["hay is dull"])) == (line, "You haven't told me.")
    }
  }
}

test "another wording asks about the same claim" {
  for (claimed, line) in [
    ("a huge fair came", "why did the big fair come?"),
    ("cows can't fly", "why can cows not fly?"),
    ("cows never moo", "why do cows never moo?"),
    ("I snore", "why do I snore?"),
    ("you are five", "why are you five?"),
    ("hay is cheap", "why is it cheap?"),
    ("the town is poor", "WHY IS THE TOWN POOR"),
    ("the town is poor", "I don't know. Why is the town poor?"),
  ] {
    expect (line, answer_to(line, [claimed, "hay is dull"])) == (line, hay)
  }
}

test "another claim isn't the one that I explained" {
  line = each("why isn't the town poor?", "why was the town poor?", "why are towns poor?")
  expect answer_to(line, ["the town is poor", "hay is dull"]) == "You haven't told me."
}

test "her own words come before mine" {
  road: List<Text> = ["you are tired and I am tired", "hay is dull"]
  expect answer_to("why are you tired?", road) == hay
  expect answer_to("why am I tired?", road + ["dunno", "maybe", "cows moo"])
    == "Because cows moo. You said so at mile 32."
}

test "what I took back is no answer, and nor is what only explained it" {
  road: List<Text> = ["roads are long", "cows moo because hay is dull"]
  for line in ["why are roads long?", "why do cows moo?"] {
    expect answer_to(line, road).starts_with("Because ")
  }

  for taken in ["oops", "take back cows moo", "take back roads are long"] {
    expect answer_to("why do cows moo?", road + [taken]) == "You haven't told me."
  }

  // That's her own question again.
  taken = each("take back hay is dull", "it isn't")
  expect answer_to("why do cows moo?", road + [taken]) == "I asked first."
}

test "to agree with a guess is an answer, and to go against it is none" {
  expect answer_to("why is that truck lucky?", to_the_truck) == "You haven't told me."
  expect answer_to("why is that truck lucky?", to_the_truck + ["yes"])
    == "Because red things are lucky. You said so at mile 34."
  expect answer_to("why isn't that truck lucky?", to_the_truck + ["no, because hay is dull"])
    == "Because hay is dull. You said so at mile 34."
}

test "a bare why, or her own, gets I asked first" {
  expect answer_to(each("why", "But why?", "Why, honey?"), to_the_truck) == "I asked first."
  line = each("why?", "why is it poor?", "why is that?", "why do you think so?", "why a town?")
  expect answer_to(line, ["the town is poor"]) == "I asked first."
}

test "a why is no verdict, and hides none" {
  expect answer_to("Okay, but why are red things lucky?", to_the_truck)
    == "At mile 38 you didn't give me a real because."
  for (line, meant) in [("why not", "yes"), ("No, why would it be?", "no")] {
    expect ride_after(to_the_truck + [line]) == ride_after(to_the_truck + [meant])
  }
}

test "a denial can still be undone after a why" {
  road: List<Text> = ["cows moo", "hay is dull"]

  // The last "um" leaves both rides with the same line to correct.
  expect ride_after(road + ["it isn't", "why is there a lobster?", "oops", "um"])
    == ride_after(road + ["um"])
}
