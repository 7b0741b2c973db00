// Plays rides for the tests. A road is the lines that lead up to one of her questions.
import ./arrival
import ./game
import ./ride { Ride }

// She asks "why is hay dull?"
pub const to_a_why: List<Text> = ["hay is dull"]

// She asks "is that truck lucky?"
pub const to_the_truck = to_a_guess_from("red things are lucky")

// She asks whether trucks are slow "because trucks are wet?"
pub const to_her_idea = to_an_idea_from("grass is wet and trucks are slow")

pub fn to_a_guess_from(rule: Str) -> List<Text> { [rule, "I don't know", ""] }

pub fn to_an_idea_from(claims: Str) -> List<Text> { [claims, "you tell me"] }

// `printed` has her first question, and then what was printed for each line.
data Played { ride: Ride, printed: List<List<Text>> }

fn played(lines: [Text]) -> Played {
  var ride = Ride.new()
  var printed: List<List<Text>> = [game.prompt(ride)]
  for line in lines { printed.push(game.play(edit ride, line) else []) }
  Played { ride, printed }
}

fn Played.last_printed(self) -> List<Text> { @printed[@printed.size - 1] }

pub fn ride_after(lines: [Text]) -> Ride { played(lines).ride }

// Returns what's printed for the last of the lines.
pub fn last_reply(lines: [Text]) -> List<Text> { played(lines).last_printed() }

// Returns what's printed at the lobster.
pub fn scene_after(lines: [Text]) -> List<Text> { arrival.scene(ride_after(lines)) }

// Returns all that's printed from the last of the lines on.
pub fn reply_and_scene(lines: [Text]) -> List<Text> {
  all = played(lines)
  all.last_printed() + arrival.scene(all.ride)
}

// Returns all that's printed in a ride with these answers.
pub fn transcript(lines: [Text]) -> Text {
  all = played(lines)
  (all.printed.flat_map(each => each) + arrival.scene(all.ride)).join("\n")
}

// Returns each because that she holds after these lines, as "effect < cause".
pub fn becauses(lines: [Text]) -> List<Text> {
  ride_after(lines).memory.told.filter_map(told => {
    "{told.about.stated(:driver)} < {(try told.reason()).stated(:driver)}"
  })
}

// Plays the lines, and returns all that's printed after the last of them.
pub fn after(lines: [Text]) -> Text { last_reply(lines).join("\n") }

pub fn at_the_truck(lines: [Text]) -> Text { after(to_the_truck + lines) }

pub fn at_her_idea(lines: [Text]) -> Text { after(to_her_idea + lines) }

// Returns what she tells Grandma after this answer to "is that truck lucky?": true for a yes, false
// for a no, and none if she has asked again.
pub fn reported(line: Str) -> Bool? {
  told = transcript(to_the_truck + [line])
  if told.contains("Is that a yes or a no?") {
    expect not told.contains("32 MILES") and not told.contains("I asked.")
    return none
  }

  is_yes = told.replace(", too. I asked.", ". I asked.").contains("that truck is lucky. I asked.")
  expect is_yes != told.contains("that truck isn't lucky. I asked.")
  is_yes
}

// Expects this answer to "is that truck lucky?" to make the same ride as "maybe" does.
pub fn expect_maybe(line: Str) {
  expect (line, transcript(to_the_truck + [line])) == (line, transcript(to_the_truck + ["maybe"]))
}
