// These play whole rides, and judge the rules by what's printed.
import ./arrival
import ./game

// With so few claims, the answers often repeat and loop.
table Claim | stated: Str                | asked: Str {
  lobster   | "there is a giant lobster" | "is there a giant lobster"
  hay       | "hay is dull"              | "is hay dull"
  roads     | "roads are long"           | "are roads long"
  people    | "people like big things"   | "do people like big things"
  town      | "the town wanted money"    | "did the town want money"
}

type Move = give(Claim) | both(Claim, Claim) | shrug | silence | oops | take_back(Claim)

// One answer in a plain model of the web. `question` is as she printed it, after the "why".
data Said { mile: Int, question: Text, reason: Claim? }

fn last_question(printed: [Text]) -> Text? {
  line = try printed.last()?.strip_suffix("?")
  (_, question) = line.replace("WHY ", "why ").replace("Why ", "why ").cut_text("why ")
  question.map(each => "{each}")
}

// Returns the questions that can be reached from these by following reasons.
fn reached(model: [Said], take from: List<Text>) -> List<Text> {
  for _ in model {
    for said in model {
      if from.has(said.question) and said.reason is some(reason) {
        from.push_unique("{reason.asked}")
      }
    }
  }

  from
}

fn standing(model: [Said]) -> List<Said> {
  is_hers = model.map(said => said.question).filter(question => {
    question == Claim.lobster.asked or not Claim.all.any(each => each.asked == question)
  })

  live = reached(model, is_hers)
  model.filter(said => live.has(said.question))
}

fn expect_true_recital(line: Str, model: [Said]) {
  recital = line.trim_prefix("Winnie: Wait. ").cut('.').0.lower_ascii()
  links = recital.split_text(", and ").map(link => link.split_text(" because "))
  for at, link in links {
    expect link[1] == links[(at + 1) % links.size][0]
    effect = Claim.all.first_where(each => each.stated == link[0]) else panic("it was never said")
    expect model.any(said => said.question == effect.asked and said.reason?.stated == link[1])
  }
}

test "a ride agrees with a plain model of what was said" (moves: List<Move>) {
  var ride = Ride.new(), printed = game.prompt(ride), model = List<Said>()
  for move in moves {
    if ride.question is some(:whether(_)) { printed = game.play(edit ride, "maybe") else [] }
    question = last_question(printed) else break
    expect not model.any(said => said.question == question)

    mile = ride.miles_left
    (line, reasons): (Text, List<Claim>) = match move {
      :give(one) => (one.stated, [one])
      :both(one, other) =>
        ("{one.stated} and {other.stated}", if one == other { [one] } else { [one, other] })
      :shrug => ("I don't know", [])
      :silence => ("", [])
      :oops => ("oops", [])
      :take_back(one) => ("take back {one.stated}", [])
    }

    for reason in reasons { model.push(Said { mile, question, reason }) }
    if move is :shrug { model.push(Said { mile, question, reason: none }) }
    if move is :take_back(one) { model.retain(said => said.reason != one) }
    if move is :oops and standing(model).last()?.mile is some(last) {
      model.retain(said => said.mile != last)
    }

    printed = game.play(edit ride, line) else panic("nobody quit")
    recital = printed.first_where(each => each.lower_ascii().contains("circle"))
    expect (recital is not none)
      == reached(model, reasons.map(each => "{each.asked}")).has(question)
    if recital is some(recited) { expect_true_recital(recited, model) }
  }

  // The speech has one step for each answer that stands, and names the mile that it was given at.
  cited = arrival.scene(ride).filter_map(line => line.strip_prefix("[mile ")?.cut(']').0.to_int())
  has_loop = standing(model).any(said => {
    said.reason is some(reason) and reached(model, ["{reason.asked}"]).has(said.question)
  })

  expect arrival.scene(ride).any(line => line.contains("circle")) == has_loop
  expect cited.sorted() == standing(model).map(said => said.mile).sorted()
}

const vocabulary = """
  because so and but , . that it they them its I you not never is are was do did can have to of the
  a all if something big red things cows people lobster like eat built there yes no take back oops
  """

type Word = Int where 0 <= it < 44

test "no jumble of words crashes her, or gets a question asked twice" (jumbles: List<List<Word>>) {
  known = vocabulary.words().list()
  var ride = Ride.new(), answered = List<Text>(), has_taken_back = false
  for jumble in jumbles {
    question = last_question(game.prompt(ride))
    if question is some(asked) { expect not answered.has(asked) }

    remembered = ride.memory.told.size
    _ = game.play(edit ride, jumble.map(word => known[word]).join(" "))
    if ride.memory.told.size > remembered and question is some(asked) { answered.push(asked) }
    if ride.memory.told.size < remembered {
      answered.clear()
      has_taken_back = true
    }
  }

  steps = arrival.scene(ride).count(line => line.starts_with("[mile "))
  expect has_taken_back or steps == ride.memory.told.size
}

test "any text is safe to say" (lines: List<Text>) {
  var ride = Ride.new(), printed = List<Text>()
  for line in lines { printed.append(game.play(edit ride, line) else []) }
  expect (printed + arrival.scene(ride)).all(line => not line.has_controls())
}

test "twenty answers end the ride, and pass a cow, a truck and two more sights" {
  var ride = Ride.new()
  for turn in 0..20 {
    line = if ride.question is some(:whether(_)) { "yes" } else { "big things like number {turn}" }
    expect game.play(edit ride, line) is not none
  }

  expect ride.miles_left == 0 and ride.question is none
  expect ride.guesses.map(guess => guess.sight.name).join(" ") == "cow truck barn cloud"
}

test "a driver who never explains anything runs her out of whys" {
  var ride = Ride.new()
  for _ in wonders.all { _ = game.play(edit ride, "because") }
  expect arrival.scene(ride).has("(Winnie finds that she's out of whys. She sleeps for 18 miles.)")
}
