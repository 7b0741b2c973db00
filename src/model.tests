// Plays drawn rides, and compares all that she says with a plain model of what was typed.
import ./arrival
import ./english { Claim, Sample, claim_of, hers, lobster, universe }
import ./game
import ./grandma
import ./ride { Ride }

type Answer = because(Claim) | shrug

data Said { mile: Int, about: Claim, answer: Answer }

fn Said.reason(self) -> Claim? {
  if @answer is :because(reason) { reason } else { none }
}

// Returns the step that Grandma should hear.
fn Said.step(self) -> Text {
  effect = @about.stated()
  "[{@mile}] " + match @answer {
    :because(reason) => "{reason.stated()}, so {effect}"
    :shrug => "{effect}, and even grown-ups don't know why"
  }
}

// Returns the claims that can be reached from these by following reasons.
fn reached(web: [Said], take from: List<Claim>) -> List<Claim> {
  for _ in web {
    for said in web {
      if from.has(said.about) and said.reason() is some(reason) { from.push_unique(reason) }
    }
  }

  from
}

fn standing(web: [Said]) -> List<Said> {
  live = reached(web, hers)
  web.filter(said => live.has(said.about))
}

fn is_in_loop(said: Said, web: [Said]) -> Bool {
  said.reason() is some(reason) and reached(web, [reason]).has(said.about)
}

fn is_answered(claimed: Claim, web: [Said]) -> Bool { web.any(said => said.about == claimed) }

// Of the open claims, returns the newest one whose subject has the fewest answers.
fn least_explained(claims: [Claim], web: [Said]) -> Claim? {
  var best: Claim? = none, fewest = web.size
  for claimed in claims {
    answers = web.count(said => said.about.topic() == claimed.topic())
    if not is_answered(claimed, web) and answers <= fewest {
      best = claimed
      fewest = answers
    }
  }

  best
}

fn claims_in(web: [Said]) -> List<Claim> { standing(web).filter_map(said => said.reason()) }

data Model { mile: Int = 40, web: List<Said> = [] }

fn Model.next_why(self) -> Claim? {
  if @mile == 0 { return none }
  var claims = [lobster] + claims_in(@web)
  if @mile <= 6 { claims.push(universe) }
  least_explained(claims, @web) else hers.first_where(each => not is_answered(each, @web))
}

// She notes the answer to her question, and the rest of the line only where it's news.
fn Model.note(edit self, about: Claim, answer: Answer) {
  is_first = not @web.any(said => said.mile == @mile)
  if is_first or not @web.any(said => said.about == about and said.answer == answer) {
    @web.push(Said { mile: @mile, about, answer })
  }
}

// Each of the reasons answers her question, and `deeper` explains the last of them.
fn Model.explain(edit self, about: Claim, reasons: [Claim], deeper: Claim?) {
  if deeper is some(cause) and reasons.all(reason => reason == about) {
    return @explain(about, [cause], none)
  }

  if reasons[0] == about.opposite() { return @take_back(about) }
  for reason in reasons { @note(about, :because(reason)) }
  if deeper is some(cause) { @note(reasons[reasons.size - 1], :because(cause)) }
  @mile -= 2
}

fn Model.take_back(edit self, claimed: Claim) { @web.retain(said => said.reason() != claimed) }

fn Model.oops(edit self) {
  last = standing(@web).last()?.mile else return
  @web.retain(said => said.mile != last)
}

type Move =
  | give(Sample)
  | both(Sample, Sample)
  | chain(Sample, cause: Sample)
  | result(Sample, cause: Sample)
  | both_and_cause(Sample, Sample, cause: Sample)
  | shrug
  | silence
  | deny
  | oops
  | take_back(Sample)

fn typed(sample: Sample) -> Text { claim_of(sample).stated() }

fn Move.line(self, about: Claim) -> Text {
  match self {
    :give(one) => typed(one)
    :both(one, other) => "{typed(one)} and {typed(other)}"
    :chain(one, cause) => "{typed(one)} because {typed(cause)}"
    :result(one, cause) => "{typed(cause)}, so {typed(one)}"
    :both_and_cause(one, other, cause) => "{typed(one)} and {typed(other)} because {typed(cause)}"
    :shrug => "I don't know"
    :silence => ""
    :deny => about.opposite().stated().replace("I can", "you can")
    :oops => "oops"
    :take_back(one) => "take back {typed(one)}"
  }
}

fn Model.play(edit self, about: Claim, move: Move) {
  match move {
    :give(one) => @explain(about, [claim_of(one)], none)
    :both(one, other) => @explain(about, [claim_of(one), claim_of(other)], none)
    // After her own claim, "so cows can't fly" is its purpose.
    :result(:cows, cause) if claim_of(cause) == about => @explain(about, [claim_of(:cows)], none)
    :chain(one, cause) | :result(one, cause) => @explain(about, [claim_of(one)], claim_of(cause))
    :both_and_cause(one, other, cause) =>
      @explain(about, [claim_of(one), claim_of(other)], claim_of(cause))
    :shrug => {
      @note(about, :shrug)
      @mile -= 2
    }
    :silence => @mile -= 2
    :deny => @take_back(about)
    :oops => @oops()
    :take_back(one) => @take_back(claim_of(one))
  }
}

// Returns the words after her "why", if she ended on one.
fn last_why(printed: [Text]) -> Text? {
  line = try printed.last()?.strip_suffix("?")
  try line.replace("WHY ", "why ").replace("Why ", "why ").cut_text("why ").1
}

fn expect_true_recital(line: Str, web: [Said]) {
  recital = line.trim_prefix("Winnie: Wait. ").cut('.').0.lower_ascii()
  links = recital.split_text(", and ").map(link => link.split_text(" because "))
  for at, link in links {
    expect link[1] == links[(at + 1) % links.size][0]
    expect web.any(said => said.about.stated() == link[0] and said.reason()?.stated() == link[1])
  }
}

// The speech has one step for each answer that stands, in the words that it was given in.
fn expect_true_speech(scene: [Text], web: [Said]) {
  stands = standing(web)
  expect grandma.steps_in(scene).sorted() == stands.map(said => said.step()).sorted()

  aside = scene.filter_map(line => line.cut_text("a circle, so it never runs out. ").1).first()
  expect (aside is not none) == stands.any(said => is_in_loop(said, stands))
  if aside is some(recited) { expect_true_recital(recited, stands) }

  // She goes home with a question just if a claim is still open.
  expect last_why(scene[..scene.size - 1]) == least_explained(claims_in(web), web)?.asked()
}

// She calls a line circular just if it has closed a loop.
fn expect_true_reaction(printed: [Text], mile: Int, web: [Said]) {
  recital = printed.first_where(line => line.lower_ascii().contains("circle"))
  expect (recital is not none) == web.any(said => said.mile == mile and is_in_loop(said, web))
  if recital is some(recited) { expect_true_recital(recited, web) }
}

fn expect_true_ride(moves: [Move]) {
  var ride = Ride.new(), printed = game.prompt(ride), model = Model {}
  for move in moves {
    if ride.question is some(:whether(_)) {
      printed = game.play(edit ride, "maybe") else []
      model.mile -= 2
    }

    expect last_why(printed) == model.next_why()?.asked()
    about = model.next_why() else break
    mile = model.mile
    printed = game.play(edit ride, move.line(about)) else panic("nobody quit")
    model.play(about, move)
    expect ride.miles_left == model.mile
    expect_true_reaction(printed, mile, model.web)
  }

  expect_true_speech(arrival.scene(ride), model.web)
}

test "a short ride agrees with a plain model of what was said" (moves: List<Move>) {
  expect_true_ride(moves)
}

// Few drawn lists are long enough to get to the lobster.
test "so does a whole ride" (moves: [Move; 30]) { expect_true_ride(moves) }
