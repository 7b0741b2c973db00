import ./arrival
import ./game
import ./ride { Ride }

// Returns every opening on the ticket's list, with `gap` between its words.
fn openings(gap: Str) -> List<Text> {
  var all: List<Text> = ["I meant", "I meant to say"]
  for apology in ["oops", "sorry", "wait", "no wait"] {
    for phrase in ["I meant", "I meant to say", "I mean"] { all.push("{apology} {phrase}") }
  }

  all.map(opening => opening.replace(" ", gap))
}

const gaps = [" ", ", ", ",", "! ", "...", "… ", " - ", "—", ": ", "\u{2003}"]

test "a correction opens with words from the list, whatever the case and punctuation" {
  gap = gaps[each(0..gaps.size)]
  for opening in openings(gap) {
    for typed in [copy opening, opening.upper_ascii(), opening.lower_ascii(), " ({opening}"] {
      expect (typed, rest_of("{typed}{gap}Hay is dull")) == (typed, "{gap}Hay is dull")
      expect rest_of("{typed}{gap}") is none and is_only_opening("{typed}{gap}")
    }
  }
}

test "no other line is a correction" {
  line = each(
    "I mean hay is dull",
    "I meant to pay them",
    "oops, I meant to pay them",
    "I meant: to pay them",
    "because I meant it",
    "well, I meant hay is dull",
    "oops, sorry, I mean hay is dull",
    "no, I mean hay is dull",
    "wait, I meander",
    "waiters mean well",
    "oops, I really mean it",
  )
  expect rest_of(line) is none and not is_only_opening(line)
}

test "the rest keeps its minus sign, and may start with to" {
  expect rest_of("I meant -5 is cold") == " -5 is cold"
  expect rest_of("I meant to-go cups are cheap") == " to-go cups are cheap"
  expect rest_of("oops, I mean to sell pie") == " to sell pie"
  expect rest_of("I meant to say to sell pie") == " to sell pie"
}

test "several openings make one correction" {
  expect rest_of("oops I mean, no wait, I meant to say I meant hay is dull") == " hay is dull"
}

// `road` has a slash after each line.
fn ride_along(road: Str) -> Ride {
  var ride = Ride.new()
  lines = road.split('/').list()
  for line in lines[..lines.size - 1] { _ = game.play(edit ride, line) }
  ride
}

// Returns what she says to the line.
fn reply_to(road: Str, line: Str) -> List<Text> {
  var ride = ride_along(road)
  game.play(edit ride, line) else []
}

fn speech(road: Str) -> List<Text> { arrival.scene(ride_along(road)) }

const to_a_why = "the town is poor/"
const to_a_guess = "red things are lucky/I don't know//"
const to_an_idea = "grass is wet and trucks are slow/you tell me/"

test "an opening with nothing after it is no answer, unless it's an oops" {
  road = each(to_a_why, to_a_guess, to_an_idea)
  for opening in openings(", ") {
    same = if opening.starts_with("oops") { "oops" } else { "um" }
    expect (opening, reply_to(road, opening)) == (opening, reply_to(road, same))
    expect speech("{road}{opening}/") == speech("{road}{same}/")
  }
}
