// Plays drawn rides, and compares all that she says with a plain model of what was typed.
import ./arrival
import ./english { Claim, Sample, claim_of, hers }
import ./game
import ./grandma
import ./ride { Ride }

type Answer = because(Claim) | shrug

data Said { mile: Int, about: Claim, answer: Answer }

fn Said.reason(self) -> Claim? {
  if @answer is :because(reason) { reason } else { none }
}

// Returns the step that Grandma should hear.
fn Said.step(self) -> Text {
  effect = @about.stated()
  "[{@mile}] " + match @answer {
    :because(reason) => "{reason.stated()}, so {effect}"
    :shrug => "{effect}, and even grown-ups don't know why"
  }
}

// Returns the claims that can be reached from these by following reasons.
fn reached(web: [Said], take from: List<Claim>) -> List<Claim> {
  for _ in web {
    for said in web {
      if from.has(said.about) and said.reason() is some(reason) { from.push_unique(reason) }
    }
  }

  from
}

fn standing(web: [Said]) -> List<Said> {
  live = reached(web, hers)
  web.filter(said => live.has(said.about))
}

fn is_in_loop(said: Said, web: [Said]) -> Bool {
  said.reason() is some(reason) and reached(web, [reason]).has(said.about)
}

fn last_question(printed: [Text]) -> Claim? {
  line = try printed.last()?.strip_suffix("?")
  question = try line.replace("WHY ", "why ").replace("Why ", "why ").cut_text("why ").1
  (hers + Sample.all.map(sample => claim_of(sample))).first_where(each => each.asked() == question)
    else panic("she made a question up")
}

fn expect_true_recital(line: Str, web: [Said]) {
  recital = line.trim_prefix("Winnie: Wait. ").cut('.').0.lower_ascii()
  links = recital.split_text(", and ").map(link => link.split_text(" because "))
  for at, link in links {
    expect link[1] == links[(at + 1) % links.size][0]
    expect web.any(said => said.about.stated() == link[0] and said.reason()?.stated() == link[1])
  }
}

// The speech has one step for each answer that stands, in the words that it was given in.
fn expect_true_speech(scene: [Text], web: [Said]) {
  stands = standing(web)
  expect grandma.steps_in(scene).sorted() == stands.map(said => said.step()).sorted()

  aside = scene.filter_map(line => line.cut_text("a circle, so it never runs out. ").1).first()
  expect (aside is not none) == stands.any(said => is_in_loop(said, stands))
  if aside is some(recited) { expect_true_recital(recited, stands) }
}

type Move = give(Sample) | both(Sample, Sample) | shrug | silence | oops | take_back(Sample)

test "a ride agrees with a plain model of what was said" (moves: List<Move>) {
  var ride = Ride.new(), printed = game.prompt(ride), web = List<Said>()
  for move in moves {
    if ride.question is some(:whether(_)) { printed = game.play(edit ride, "maybe") else [] }
    about = last_question(printed) else break
    expect not web.any(said => said.about == about)

    mile = ride.miles_left
    (line, samples): (Text, List<Sample>) = match move {
      :give(one) => (claim_of(one).stated(), [one])
      :both(one, other) => (
        "{claim_of(one).stated()} and {claim_of(other).stated()}",
        if one == other { [one] } else { [one, other] },
      )
      :shrug => ("I don't know", [])
      :silence => ("", [])
      :oops => ("oops", [])
      :take_back(one) => ("take back {claim_of(one).stated()}", [])
    }

    reasons = samples.map(sample => claim_of(sample))
    for reason in reasons { web.push(Said { mile, about, answer: :because(reason) }) }
    if move is :shrug { web.push(Said { mile, about, answer: :shrug }) }
    if move is :take_back(one) { web.retain(said => said.reason() != claim_of(one)) }
    if move is :oops and standing(web).last()?.mile is some(last) {
      web.retain(said => said.mile != last)
    }

    printed = game.play(edit ride, line) else panic("nobody quit")
    recital = printed.first_where(each => each.lower_ascii().contains("circle"))
    expect (recital is not none) == reached(web, reasons).has(about)
    if recital is some(recited) { expect_true_recital(recited, web) }
  }

  expect_true_speech(arrival.scene(ride), web)
}
