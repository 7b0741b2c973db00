// These play whole rides, and judge the rules by what's printed.
import ./arrival
import ./driving { ride_after }
import ./game

fn last_question(printed: [Text]) -> Text? {
  line = try printed.last()?.strip_suffix("?")
  (_, question) = line.replace("WHY ", "why ").replace("Why ", "why ").cut_text("why ")
  question.map(each => "{each}")
}

const vocabulary = """
  because so and but , . that it they them its I you not never is are was do did can have to of the
  a all if something big red things cows people lobster like eat built there yes no take back oops
  """

type Word = Int where 0 <= it < 44

test "no jumble of words crashes her, or gets a question asked twice" (jumbles: List<List<Word>>) {
  known = vocabulary.words().list()
  var ride = Ride.new(), answered = List<Text>(), has_taken_back = false
  for jumble in jumbles {
    question = last_question(game.prompt(ride))
    if question is some(asked) { expect not answered.has(asked) }

    remembered = ride.memory.told.size
    _ = game.play(edit ride, jumble.map(word => known[word]).join(" "))
    if ride.memory.told.size > remembered and question is some(asked) { answered.push(asked) }
    if ride.memory.told.size < remembered {
      answered.clear()
      has_taken_back = true
    }
  }

  steps = arrival.scene(ride).count(line => line.starts_with("[mile "))
  standing = ride.memory.standing()
  expect steps == standing.size

  // All that she heard gets to Grandma, but for what her own question was said to lead to.
  left_out = ride.memory.told.filter(told => not standing.has(told))
  expect has_taken_back or left_out.all(told => {
    asked = ride.memory.told.first_where(each => each.mile == told.mile)?.about.key
    left_out.any(each => each.mile == told.mile and each.reason()?.key == asked)
  })
}

test "any text is safe to say" (lines: List<Text>) {
  var ride = Ride.new(), printed = List<Text>()
  for line in lines { printed.append(game.play(edit ride, line) else []) }
  expect (printed + arrival.scene(ride)).all(line => not line.has_controls())
}

test "twenty answers end the ride, and pass a cow, a truck and two more sights" {
  var ride = Ride.new()
  for turn in 0..20 {
    line = if ride.question is some(:whether(_)) { "yes" } else { "big things like number {turn}" }
    expect game.play(edit ride, line) is not none
  }

  expect ride.miles_left == 0 and ride.question is none
  expect ride.guesses.map(guess => guess.sight.name).join(" ") == "cow truck barn cloud"
}

test "a driver who never explains anything runs her out of whys" {
  ride = ride_after(List.filled(wonders.all.size, "because"))
  expect arrival.scene(ride).has("(Winnie finds that she's out of whys. She sleeps for 18 miles.)")
}

const pronoun_frames = [
  "people like@",
  "it likes@",
  "they like@ because he likes@",
  "its owner likes@",
  "there is@",
  "to sell@",
  "it is big and likes@",
]

type Frame = Int where 0 <= it < 7
type Count = Int where 1 <= it <= 8

// The line has `count` pronouns in place of each @.
data Pointing { frame: Frame, count: Count, is_plural: Bool }

test "no claim outgrows the lines that it came from" (pattern: [Pointing; 2]) {
  set_time_limit(120s)
  var ride = Ride.new()
  for turn in 0..20 {
    said = pattern[turn % 2]
    pronouns = (if said.is_plural { " it and them" } else { " it" }).repeat(said.count)
    _ = game.play(edit ride, pronoun_frames[said.frame].replace("@", pronouns))
    if ride.question is some(:whether(_)) { _ = game.play(edit ride, "maybe") }
    for told in ride.memory.told {
      if told.reason() is some(reason) { expect reason.stated(:driver).size < 20_000 }
    }
  }
}
