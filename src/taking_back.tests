import ./driving {
  after, at_her_idea, at_the_truck, becauses, to_a_why, to_her_idea, to_the_truck, transcript,
}
import ./game
import ./helpers { heard, reason_in }
import ./phrasebook { Guessed, stock_noes, stock_yeses }
import ./ride { Ride }

test "she asks again once you take an answer back" {
  expect after(["people like it", "it is famous and it is red", each("Take that back.", "oops")])
    == "Winnie: Okay. I'm un-knowing the part where the giant lobster is famous.\n\n-- LOBSTER 36 MILES --\n"
      + "Winnie: Okay, but WHY do people like the giant lobster?"
  expect after(["dunno", "never mind"]).ends_with("Why is there a giant lobster?")
}

test "you can't take back what you never said" {
  expect after(["oops"]).contains("You haven't told me anything.")
  expect after(["towns need money", "take back there is a lobster"])
    .contains("You never said that.")
}

test "a rule that she throws back at you can be taken back" {
  for printed in [at_the_truck(["I take it back"]), at_the_truck(["no", "I take it back"])] {
    expect printed.starts_with("Winnie: Okay. I'm un-knowing the part where red things are lucky.")
    expect printed.ends_with("is there a giant lobster?")
  }

  expect at_the_truck(["no", "oops"])
    .starts_with("Winnie: Okay. I'm un-knowing the part where that truck isn't")
}

test "a retraction has to be the whole sentence, unless it names a claim" {
  expect heard(each("Wait, I lied.", "Sorry, I was wrong, okay?", "take back, sorry"))
    == :take_back_that
  expect heard("take back cows are sad because grass is dull")
    == :take_back(fact.of("grass is dull"))
  expect reason_in("I lied to the cows") == "you lied to the cows"
}

fn roads_to_take_back() -> List<List<Text>> {
  [to_a_why, to_the_truck, [], ["hay is dull", "it isn't"], to_the_truck + ["no"]]
}

test "a please never changes what a retraction means" {
  phrase =
    each("take that back", "take it back", "take back", "forget that", "scratch that", "undo")
  for road in roads_to_take_back() {
    expected = transcript(road + [phrase])
    for line in [
      "Please {phrase}",
      "Sorry, Please, {phrase}!",
      "{phrase} please",
      "{phrase}, please",
      "{phrase} Winnie please",
      "please {phrase} please",
      "please, please {phrase} please please",
    ] {
      expect (line, transcript(road + [line])) == (line, expected)
    }
  }
}

test "a line that opens with oops works as oops does" {
  sequel = each("I was wrong", "I meant to pay them", "I mean", "sorry", "no", "take that back")
  for road in roads_to_take_back() {
    expected = transcript(road + ["oops"])
    for line in ["oops {sequel}", "Oops, {sequel}", "Well, oops {sequel}"] {
      expect (line, transcript(road + [line])) == (line, expected)
    }
  }
}

test "a maybe doesn't stop me from taking something back" {
  expect transcript(to_the_truck + ["maybe I was wrong"])
    == transcript(to_the_truck + ["take that back"])
}

test "a reason that's given with because takes nothing back" {
  lead = each("because", "Well, because", "It's because", "since", "it was only because")
  for reason in ["I lied", "I was wrong", "I lied, and Grandma found out"] {
    line = "{lead} {reason}"
    expect (line, becauses(["Grandma is sad", line]).size >= 2) == (line, true)
  }
}

test "an older claim can be taken back by name" {
  expect after(["towns need money", "roads are long", "I take back that all towns need money"])
    .ends_with("is there a giant lobster?")
}

test "she takes back no less than I named, and nothing that I didn't" {
  road: List<Text> = ["the town is poor", "the fish left and roads are long"]
  expect after(road + ["take back: the town is poor"]).contains("part where the town is poor")
  expect not after(road + ["take back the fish left and roads are long"]).contains("un-knowing")
  expect not after(["Grandma is sad", "because I lied"]).contains("un-knowing")
}

test "a claim can be taken back in the words that it was said in" {
  expect after(["people like it", "the town is poor", "take back people like it"])
    .contains("the part where people like the giant lobster.")
}

test "a claim can be taken back with the hedge that it was said with" {
  expect heard("take back maybe grass is dull") == :take_back(fact.of("grass is dull"))
}

const three_claims: List<Text> = ["the town is poor and hay is dull and roads are long"]

test "she forgets every claim that I name, or else says that she has forgotten none" {
  lead = each("take back", "Take back:", "I take back,", "Sorry, I take back -", "take back that")
  known = becauses(three_claims)
  for named in [
    ["the town is poor"][..],
    ["hay is dull"][..],
    ["hay is dull", "roads are long"][..],
  ] {
    for joint in [" and ", ", ", ". "] {
      line = "{lead} {named.join(joint)}"
      is_refused = transcript(three_claims + [line]).contains("One at a time.")
      expect (line, is_refused) == (line, named.size > 1)
      left = known.filter(link => is_refused or not named.any(each => link.ends_with(each)))
      expect (line, becauses(three_claims + [line])) == (line, left)
    }
  }
}

table Pointer | text: Str {
  liked       | "people like it"
  famous      | "it is famous"
  claws       | "its claws are stuck"
  bored       | "they are bored"
  purpose     | "to sell pie"
  plain       | "cows eat hay"
}

test "whatever I gave as a reason, its own words take it back" (said: [Pointer; 3], at: u8) {
  typed = said[at % 3].text
  lines = said.map(each => "{each.text}")
  if lines.count(line => line == typed) > 1 { return }

  before = becauses(lines)
  meant = before[at % 3].cut_text(" < ").1 else panic("each line gave one reason")
  expect becauses(lines + ["take back {typed}"]) == before.filter(link => not link.ends_with(meant))
}

test "a please doesn't change which claim is named, and can be part of one" {
  claimed = each("hay is dull", "people say please", "please is a word")
  road: List<Text> = [claimed, "roads are long"]
  expect becauses(road).size == 2
  expect transcript(road + ["please take back {claimed}"])
    == transcript(road + ["take back {claimed}"])
  expect becauses(road + ["take back {claimed}"]).size == 1
}

table Gap | text: Str {
  space   | " "
  comma   | ", "
  stop    | ". "
  loud    | "! "
  query   | "? "
  colon   | ": "
  dash    | " - "
  glued   | ","
  dots    | "..."
  trailed | "… "
  long    | "—"
  padded  | ", honey. Well, "
}

table Retraction | text: Str {
  it             | "I take it back."
  that           | "Take that back"
  polite         | "please scratch that"
  never_mind     | "never mind"
  wrong          | "I was wrong"
  undo           | "undo"
  oops           | "oops"
  named          | "take back hay is dull"
  unknown        | "I take back: the moon is cheese"
}

const ways_to_concede = """
  okay/OK/fine/Fine/alright/Alright/all right/Oh, Fine/okay fine/no no/Yes, yes/you're right/
  that's wrong/I really don't think so
  """

test "any yes or no before a way to take back works as no and a comma do" (
  gap: Gap,
  retraction: Retraction,
  place: u8,
) {
  all = roads_to_take_back() + [to_her_idea]
  road = all[Int(place) % all.size]
  expected = transcript(road + ["No, {retraction.text}"])
  for lead in "{stock_yeses}/{stock_noes}/{ways_to_concede}".split('/').map(each => each.trim()) {
    // "Never take that back" says the opposite.
    if lead is "never" | "not" and gap is :space and not retraction.text.starts_with("I ") {
      continue
    }

    line = "{lead}{gap.text}{retraction.text}"
    expect (line, transcript(road + [line])) == (line, expected)
  }
}

test "a longer answer to a guess can come before a way to take back" (
  asked: Guessed,
  is_yes: Bool,
  retraction: Retraction,
) {
  for verdict in asked.verdicts(is_yes) {
    for lead in [copy verdict, "{if is_yes { "Yes" } else { "No" }}, {verdict}"] {
      asked.expect_same("{lead}. {retraction.text}", "No, {retraction.text}")
    }
  }
}

test "a yes or a no makes no retraction of a reason" {
  line = each(
    "Nope, because I lied",
    "No. I lied to the mayor",
    "fine people take it back",
    "no one can take it back",
    "never forget that",
    "right turns undo",
  )
  expect becauses(["hay is dull", line]).size >= 2
}

test "denying the claim that she asks about takes it back" {
  expect after(["cows are sad", "they aren't sad"]).ends_with("is there a giant lobster?")
  expect at_the_truck(["no", "it is lucky"]).contains("the part where that truck isn't lucky")
}

// Lines that change nothing.
table Pause | text: Str {
  help      | "help"
  asked     | "why not a crab?"
  empty     | "um"
  unknown   | "take back the moon is cheese"
}

test "a denial and then oops leave her just as she was" (said: [Pointer; 4], pauses: List<Pause>) {
  undo = each("oops", "take that back")
  var ride = Ride.new()
  for line in said {
    _ = game.play(edit ride, line.text)
    if ride.question is some(:whether(_)) { _ = game.play(edit ride, "no") }
    some(:why(asked)) = copy ride.question else return

    before = copy ride
    denial =
      game.play(edit ride, if asked.stated(:driver).contains("n't") { "it is" } else { "it isn't" })
    if denial?.first()?.contains("un-knowing") != true { continue }  // It's her own question.
    for pause in pauses.first_items(3) { _ = game.play(edit ride, pause.text) }

    remark = "Winnie: Okay. I'm re-knowing the part where {asked.stated(:driver)}."
    expect game.play(edit ride, undo) == [remark] + game.prompt(before)
    expect ride.memory.told == before.memory.told and ride.miles_left == before.miles_left
  }
}

test "oops takes back a yes, and she may have that idea again" {
  expect at_her_idea(["yes", "oops"])
    .starts_with("Winnie: Okay. I'm un-knowing the part where trucks are wet.")
  expect at_her_idea(["yes", "oops", "you tell me"]) == at_her_idea([])
}

test "while her idea is waiting, oops is about my last line, and take that back about her claim" {
  road: List<Text> = ["grass is wet and trucks are slow and hay is dull", "it isn't", "you tell me"]
  expect after(road + ["oops"])
    .starts_with("Winnie: Okay. I'm re-knowing the part where hay is dull.")
  expect after(road + ["take that back"]).contains("un-knowing the part where grass is wet.")

  slow: List<Text> = ["cows are slow because they are heavy", "trucks are slow", "you tell me"]
  expect after(slow + ["oops"]).contains("un-knowing the part where trucks are slow.")
  expect after(slow + ["take that back"]).contains("un-knowing the part where cows are heavy.")
}

test "oops takes back a no along with its reason, and passes over one whose why has fallen" {
  road: List<Text> = ["no, because they are heavy", "oops"]
  expect at_her_idea(road)
    .starts_with("Winnie: Okay. I'm un-knowing the part where trucks are heavy.")
  expect at_her_idea(road + ["you tell me"]) == at_her_idea([])
  expect at_her_idea(["no", "take back trucks are slow", "oops"])
    .starts_with("Winnie: Okay. I'm un-knowing the part where grass is wet.")
}
