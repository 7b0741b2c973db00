// Plays drawn rides, and compares all that she says with a plain model of what was typed.
import ./arrival
import ./english { Claim, Sample, claim_of, hers, lobster, universe }
import ./game
import ./grandma
import ./ride { Ride }

type Answer = because(Claim) | shrug | agreed(rule: Claim) | objected(rule: Claim)

data Said { mile: Int, about: Claim, answer: Answer, is_her_idea: Bool = false }

fn Said.reason(self) -> Claim? {
  if @answer is :because(reason) | :agreed(reason) { reason } else { none }
}

fn Said.is_objection(self) -> Bool { @answer is :objected(_) }

fn Said.is_verdict(self) -> Bool { @answer is :agreed(_) | :objected(_) }

// Returns the step that Grandma should hear.
fn Said.step(self) -> Text {
  effect = @about.stated()
  "[{@mile}] " + match @answer {
    :because(reason) if @is_her_idea => "{reason.stated()}, so {effect}. That was MY idea"
    :because(reason) => "{reason.stated()}, so {effect}"
    :shrug => "{effect}, and even grown-ups don't know why"
    :agreed(rule) => "{rule.stated()}, so {effect}. I asked"
    :objected(rule) => "{rule.stated()}, but {effect}. I asked"
  }
}

// Returns the claims that can be reached from these by following reasons.
fn reached(web: [Said], take from: List<Claim>) -> List<Claim> {
  for _ in web {
    for said in web {
      if from.has(said.about) and said.reason() is some(reason) { from.push_unique(reason) }
    }
  }

  from
}

fn live_claims(web: [Said]) -> List<Claim> {
  reached(web, hers + web.filter(said => said.is_verdict()).map(said => said.about))
}

fn standing(web: [Said]) -> List<Said> {
  live = live_claims(web)
  web.filter(said => live.has(said.about))
}

fn is_in_loop(said: Said, web: [Said]) -> Bool {
  said.reason() is some(reason) and reached(web, [reason]).has(said.about)
}

fn is_answered(claimed: Claim, web: [Said]) -> Bool {
  web.any(said => said.about == claimed and not said.is_objection())
}

// Of the open claims, returns the newest one whose subject has the fewest answers.
fn least_explained(claims: [Claim], web: [Said]) -> Claim? {
  var best: Claim? = none, fewest = web.size
  for claimed in claims {
    answers = web.count(said => said.about.topic() == claimed.topic() and not said.is_objection())
    if not is_answered(claimed, web) and answers <= fewest {
      best = claimed
      fewest = answers
    }
  }

  best
}

fn claims_in(web: [Said]) -> List<Claim> {
  standing(web).filter_map(said => if said.is_objection() { said.about } else { said.reason() })
}

// `claimed` is what a yes would say. For a stretch, she doesn't argue that the rule covers it.
data Guess { mile: Int, sight: Text, rule: Claim, claimed: Claim, is_stretch: Bool }

// `quoted` is what she reminds the driver of, which ends with the claim that she borrowed.
data Idea { mile: Int, about: Claim, borrowed: Claim, quoted: Text, claimed: Claim }

// A line that was meant as an answer, and what she had asked. An idea comes with its why.
data Attempt { mile: Int, why: Claim?, guess: Guess?, idea: Idea? }

// `undenied` is the web as it was and the claim, if the last line that did anything was a denial.
// `reopened` is a why that she has gone back to.
data Model {
  mile: Int = 40,
  web: List<Said> = [],
  guesses: List<Guess> = [],
  turned_down: List<Idea> = [],
  undenied: (List<Said>, Claim)? = none,
  just_said: Attempt? = none,
  reopened: Claim? = none,
}

fn Model.drive_on(edit self) {
  @mile -= 2
  @undenied = none
  @reopened = none
}

fn Model.after_taking_back(edit self) {
  @undenied = none
  @just_said = none
  @reopened = none
}

fn Model.next_why(self) -> Claim? {
  if @mile == 0 { return none }
  if @reopened is some(why) { return why }
  var claims = [lobster] + claims_in(@web)
  if @mile <= 6 { claims.push(universe) }
  least_explained(claims, @web) else hers.first_where(each => not is_answered(each, @web))
}

// She notes the answer to her question, and the rest of the line only where it's news.
fn Model.note(edit self, about: Claim, answer: Answer) {
  is_first = not @web.any(said => said.mile == @mile)
  news = Said { mile: @mile, about, answer }
  if is_first or not @web.any(said => said.about == about and said.reason() == news.reason()) {
    @web.push(news)
  }
}

// Each of the reasons answers her question, and each of the `deeper` ones explains the last of
// them.
fn Model.explain(edit self, about: Claim, reasons: [Claim], deeper: [Claim]) {
  if not deeper.is_empty() and reasons.all(reason => reason == about) {
    return @explain(about, deeper, [])
  }

  if reasons[0] == about.opposite() { return @deny(about) }
  for reason in reasons { @note(about, :because(reason)) }
  for cause in deeper { @note(reasons[reasons.size - 1], :because(cause)) }
  @drive_on()
}

// To agree with a rule that has a "not" is to say no.
fn Model.judge(edit self, guess: Guess, is_yes: Bool, reason: Claim?) {
  about = if is_yes { guess.claimed } else { guess.claimed.opposite() }
  agrees = about.is_denied == guess.rule.is_denied
  @note(about, if agrees { :agreed(guess.rule) } else { :objected(guess.rule) })
  if reason is some(cause) { @note(about, :because(cause)) }
  @drive_on()
}

// A verdict goes with its own claim, or with the rule that she guessed from.
fn Model.take_back(edit self, claimed: Claim) {
  known = @web.size
  @web.retain(said => match said.answer {
    :because(reason) => reason != claimed
    :shrug => true
    :agreed(rule) | :objected(rule) => rule != claimed and said.about != claimed
  })

  if @web.size < known { @after_taking_back() }
}

fn Model.deny(edit self, claimed: Claim) {
  before = copy @web
  @take_back(claimed)
  if @web != before { @undenied = (before, claimed) }
}

// After "But you SAID", this is the rule that she quoted.
fn Model.take_that_back(edit self) {
  objection = copy @web.first_where(said => said.mile == @mile + 2 and said.is_objection())
    else return @oops()
  guess = copy @guesses.first_where(each => objection.answer == :objected(each.rule))
    else panic("she guessed from it")
  if not guess.is_stretch and @undenied is none { @take_back(guess.rule) } else { @oops() }
}

fn Model.last_verdict(self) -> Claim {
  @web.last_where(said => said.is_verdict())?.about else universe
}

fn Model.oops(edit self) {
  if @undenied.take() is some((web, denied)) {
    @after_taking_back()
    @web = web
    @reopened = denied
    return
  }

  noes = @turned_down.filter(idea => live_claims(@web).has(idea.about))
  last = (standing(@web).map(said => said.mile) + noes.map(idea => idea.mile)).min() else return
  @forget(last)
  @after_taking_back()
}

fn Model.forget(edit self, mile: Int) {
  @web.retain(said => said.mile != mile)
  @turned_down.retain(idea => idea.mile != mile)
}

// Returns the line that a correction would replace.
fn Model.replaced(self) -> Attempt? {
  if @just_said is some(attempt) { return attempt }
  Attempt { mile: @mile, why: (try @undenied).1, guess: none, idea: none }
}

// Un-knows that line, and returns what she should say about it.
fn Model.unsay(edit self, replaced: Attempt) -> Text? {
  if @just_said is none {
    @oops()
    return "Winnie: Okay. I'm re-knowing the part where {(try replaced.why).stated()}."
  }

  first = copy @web.first_where(said => said.mile == replaced.mile)
  was_no = @turned_down.any(idea => idea.mile == replaced.mile)
  @forget(replaced.mile)
  @reopened = replaced.why
  said = first else return if was_no { "Winnie: Okay. Then I might still be right." } else { none }
  if said.answer is :shrug { return "Winnie: I KNEW there was a real reason." }
  taken = if said.answer is :because(reason) { reason } else { said.about }
  "Winnie: Okay. I'm un-knowing the part where {taken.stated()}."
}

// Returns her best idea for this why.
fn Model.idea(self, about: Claim) -> Idea? {
  if about.subject == "there" { return none }
  var ideas = List<Idea>()
  for borrowed in claims_in(@web) { ideas.push(@borrowing(borrowed, about, borrowed.stated())) }

  for said in standing(@web) {
    :because(reason) = said.answer else continue
    is_same_thing = Claim { ..said.about, subject: about.subject } == about
    if is_same_thing and reason.subject == said.about.subject {
      ideas.push(@borrowing(reason, about, "{said.about.stated()} because {reason.stated()}"))
    }
  }

  come_up = [about] + @web.map(said => said.about) + @web.filter_map(said => said.reason())
  ideas.last_where(idea => {
    subject = idea.borrowed.subject
    subject != "there"
      and not subject.starts_with("that ")
      and not idea.borrowed.is_denied
      and not come_up.has(idea.claimed)
      and not come_up.has(idea.claimed.opposite())
      and not @turned_down.any(no => no.about == about and no.claimed == idea.claimed)
  })
}

fn Model.borrowing(self, borrowed: Claim, about: Claim, quoted: Str) -> Idea {
  Idea {
    mile: @mile,
    about,
    borrowed,
    quoted,
    claimed: Claim { ..borrowed, subject: about.subject },
  }
}

fn Model.rule_on(edit self, idea: Idea, is_yes: Bool, reason: Claim?) {
  if is_yes {
    @web.push(Said {
      mile: @mile,
      about: idea.about,
      answer: :because(idea.claimed),
      is_her_idea: true,
    })

    if reason is some(cause) and cause != idea.claimed { @note(idea.claimed, :because(cause)) }
  } else {
    @turned_down.push(Idea { ..idea, mile: @mile })
    if reason is some(cause)
        and cause != idea.about.opposite()
        and cause != idea.claimed.opposite() {
      @note(idea.about, :because(cause))
    }
  }

  @drive_on()
}

// Returns what she should say when she's asked why.
fn Model.answers(self, about: Claim) -> List<Text> {
  answers = standing(@web).filter(said => said.about == about and not said.is_objection())
  if answers.is_empty() { return ["Winnie: You haven't told me."] }
  answers.map(said => match said.reason() {
    some(reason) => "Winnie: Because {reason.stated()}. You said so at mile {said.mile}."
    none => "Winnie: At mile {said.mile} you didn't give me a real because."
  })
}

type Move =
  | give(Sample)
  | both(Sample, Sample)
  | chain(Sample, cause: Sample)
  | result(Sample, cause: Sample)
  | both_and_cause(Sample, Sample, cause: Sample)
  | two_causes(Sample, cause: Sample, other: Sample)
  | result_and_cause(Sample, other: Sample)
  | concluded(Sample, is_fronted: Bool)
  | shrug
  | silence
  | deny
  | oops
  | take_back(Sample)
  | take_that_back
  | take_back_verdict

fn typed(sample: Sample) -> Text { claim_of(sample).stated() }

fn in_my_words(claimed: Claim) -> Text {
  claimed.stated().replace("I am", "you are").replace("I ", "you ")
}

fn Move.line(self, about: Claim, model: Model) -> Text {
  match self {
    :give(one) => typed(one)
    :both(one, other) => "{typed(one)} and {typed(other)}"
    :chain(one, cause) => "{typed(one)} because {typed(cause)}"
    :result(one, cause) => "{typed(cause)}, so {typed(one)}"
    :both_and_cause(one, other, cause) => "{typed(one)} and {typed(other)} because {typed(cause)}"
    :two_causes(one, cause, other) =>
      "{typed(one)} because {typed(cause)} and because {typed(other)}"
    :result_and_cause(one, other) => "{typed(:hay)}, so {typed(one)} because {typed(other)}"
    :concluded(one, true) => "Because {typed(one)}, {in_my_words(about)}"
    :concluded(one, false) => "{typed(one)} so {in_my_words(about)}"
    :shrug => "I don't know"
    :silence => ""
    :deny => in_my_words(about.opposite())
    :oops => "oops"
    :take_back(one) => "take back {typed(one)}"
    :take_that_back => "take that back"
    :take_back_verdict => "take back {in_my_words(model.last_verdict())}"
  }
}

fn Model.play(edit self, about: Claim, move: Move) {
  match move {
    :give(one) | :concluded(one, _) => @explain(about, [claim_of(one)], [])
    :both(one, other) => @explain(about, [claim_of(one), claim_of(other)], [])
    // What her own claim leads to is no answer, unless that's the claim again.
    :result(one, cause) if claim_of(cause) == about and claim_of(one) != about => {}
    :chain(one, cause) | :result(one, cause) => @explain(about, [claim_of(one)], [claim_of(cause)])
    :both_and_cause(one, other, cause) =>
      @explain(about, [claim_of(one), claim_of(other)], [claim_of(cause)])
    :two_causes(one, cause, other) =>
      @explain(about, [claim_of(one)], [claim_of(cause), claim_of(other)])
    :result_and_cause(one, _) if claim_of(:hay) == about and claim_of(one) != about => {}
    :result_and_cause(one, other) =>
      @explain(about, [claim_of(one)], [claim_of(:hay), claim_of(other)])
    :shrug => {
      @note(about, :shrug)
      @drive_on()
    }
    :silence => @drive_on()
    :deny => @deny(about)
    :oops => @oops()
    :take_back(one) => @take_back(claim_of(one))
    :take_that_back => @take_that_back()
    :take_back_verdict => @take_back(@last_verdict())
  }
}

// What the driver says to a guess or an idea.
type Reply =
  | verdict(is_yes: Bool)
  | said_back(is_yes: Bool)
  | reasoned(is_yes: Bool, Sample)
  | remarked(is_yes: Bool, Sample?)
  | judged(is_right: Bool)
  | maybe
  | oops
  | take_back(Sample)
  | take_that_back

fn Reply.line(self, claimed: Claim) -> Text {
  match self {
    :verdict(is_yes) => if is_yes { "yes" } else { "no" }
    :said_back(is_yes) => in_my_words(if is_yes { claimed } else { claimed.opposite() })
    :reasoned(is_yes, one) => "{Reply.verdict(is_yes).line(claimed)}, because {typed(one)}"
    :remarked(is_yes, one) => {
      reason = one.map(each => ", because {typed(each)}") else ""
      "{Reply.verdict(is_yes).line(claimed)}, that's silly{reason}"
    }
    :judged(is_right) => if is_right { "that's right" } else { "you're wrong" }
    :maybe => "maybe"
    :oops => "oops"
    :take_back(one) => "take back {typed(one)}"
    :take_that_back => "take that back"
  }
}

fn Model.reply(edit self, guess: Guess, reply: Reply) {
  match reply {
    :verdict(is_yes) | :said_back(is_yes) => @judge(guess, is_yes, none)
    :reasoned(is_yes, one) => @judge(guess, is_yes, claim_of(one))
    :remarked(is_yes, one) => @judge(guess, is_yes, one.map(each => claim_of(each)))
    :judged(_) => {}
    :maybe => @drive_on()
    :oops => @oops()
    :take_back(one) => @take_back(claim_of(one))
    :take_that_back => @take_back(guess.rule)
  }
}

fn Model.reply_to_idea(edit self, idea: Idea, reply: Reply) {
  match reply {
    :verdict(is_yes) | :said_back(is_yes) | :judged(is_yes) => @rule_on(idea, is_yes, none)
    :remarked(is_yes, one) => @rule_on(idea, is_yes, one.map(each => claim_of(each)))
    :reasoned(is_yes, one) => @rule_on(idea, is_yes, claim_of(one))
    :maybe => @drive_on()
    :oops => @oops()
    :take_back(one) => @take_back(claim_of(one))
    :take_that_back => @take_back(idea.borrowed)
  }
}

// If she ended on a guess, it has to be a standing claim with the sight as its subject or object.
fn last_guess(printed: [Text], model: Model) -> Guess? {
  (shout, argument) = (try printed.last()).trim_prefix("Winnie: ").cut_text("! You said ")
  (quoted, cause) = (try argument).cut('.').0.cut_text(" because ")
  rule = claims_in(model.web).first_where(each => each.stated() == quoted)
    else panic("she made a rule up")
  expect cause is none
    or model.web.any(said => said.about == rule and said.reason()?.stated() == cause)

  sight = "that {shout.lower_ascii()}"
  plain = Claim { ..rule, is_denied: false }
  claimed = [Claim { ..plain, subject: sight }, Claim { ..plain, rest: sight }].first_where(
    each => (argument else "").lower_ascii().ends_with(" {each.asked().lower_ascii()}?")
  ) else panic("her guess isn't her rule")
  Guess {
    mile: model.mile,
    sight,
    rule,
    claimed,
    is_stretch: (try argument).contains("What about"),
  }
}

fn expect_fair_guess(guess: Guess, model: Model) {
  expect not model.web.any(said => [guess.claimed, guess.claimed.opposite()].has(said.about))
  expect 8 <= guess.mile <= 34
  expect model.guesses.size >= 2 or guess.sight is "that cow" | "that truck"
  for earlier in model.guesses {
    expect earlier.mile >= guess.mile + 8
    expect earlier.sight != guess.sight and earlier.rule != guess.rule
  }
}

// Returns the words after her "why", if she ended on one.
fn last_why(printed: [Text]) -> Text? {
  line = try printed.last()?.strip_suffix("?")
  try line.replace("WHY ", "why ").replace("Why ", "why ").cut_text("why ").1
}

fn expect_true_recital(line: Str, web: [Said]) {
  recital = line.trim_prefix("Winnie: Wait. ").cut('.').0.lower_ascii()
  links = recital.split_text(", and ").map(link => link.split_text(" because "))
  for at, link in links {
    expect link[1] == links[(at + 1) % links.size][0]
    expect web.any(said => {
      said.about.stated().lower_ascii() == link[0]
        and said.reason()?.stated().lower_ascii() == link[1]
    })
  }
}

// The speech has one step for each answer that stands, in the words that it was given in.
fn expect_true_speech(scene: [Text], web: [Said]) {
  stands = standing(web)
  expect grandma.steps_in(scene).sorted() == stands.map(said => said.step()).sorted()

  aside = scene.filter_map(line => line.cut_text("a circle, so it never runs out. ").1).first()
  expect (aside is not none) == stands.any(said => is_in_loop(said, stands))
  if aside is some(recited) { expect_true_recital(recited, stands) }

  // She goes home with a question just if a claim is still open.
  expect last_why(scene[..scene.size - 1]) == least_explained(claims_in(web), web)?.asked()
}

// She calls a line circular just if it has closed a loop.
fn expect_true_reaction(printed: [Text], mile: Int, web: [Said]) {
  recital = printed.first_where(line => line.lower_ascii().contains("circle"))
  expect (recital is not none) == web.any(said => said.mile == mile and is_in_loop(said, web))
  if recital is some(recited) { expect_true_recital(recited, web) }
}

// The driver has an answer ready for either kind of question.
data Turn { move: Move, reply: Reply }

fn Turn.is_answer(self, attempt: Attempt) -> Bool {
  if attempt.guess is none and attempt.idea is none {
    @move is not :silence | :oops | :take_back(_) | :take_that_back | :take_back_verdict
  } else {
    @reply is not :oops | :take_back(_) | :take_that_back
  }
}

table Opening | text: Str {
  meant       | "I meant "
  oops        | "Oops, I mean "
  sorry       | "sorry! I meant to say: "
  wait        | "wait I meant "
  no_wait     | "No, wait...I mean, "
}

// What the driver asks her back before a turn. `why` picks one of the claims so far.
data Asking { why: u8?, wants_idea: Bool }

// `own` is the why that she's asking.
fn expect_true_answers(edit ride: Ride, model: Model, pick: u8, own: Claim?) {
  claims = Sample.all.map(sample => claim_of(sample)) + model.web.map(said => said.about)
  about = claims[Int(pick) % claims.size]
  printed = game.play(edit ride, "why {about.asked()}?") else panic("nobody quit")
  expected: List<Text> = if about == own {
    ["Winnie: I asked first."]
  } else {
    model.answers(about)
  }

  expect printed[..printed.size - 1] == expected
}

fn expect_true_idea(edit ride: Ride, about: Claim, idea: Idea?) {
  expected: List<Text> = match idea {
    some(best) => ["Winnie: You said {best.quoted}. Is it because {best.claimed.stated()}?"]
    none => ["Winnie: I don't know. I'm FIVE.", "Winnie: Why {about.asked()}?"]
  }

  expect game.play(edit ride, "what do you think?") == expected
}

fn expect_true_ride(turns: [Turn], askings: [Asking] = [], openings: [Opening?] = []) {
  var ride = Ride.new(), printed = game.prompt(ride), model = Model {}
  var guess: Guess? = none, idea: Idea? = none
  for at, turn in turns {
    var why = if guess is none { model.next_why() else break } else { none }
    asking = askings.get(at) else Asking { why: none, wants_idea: false }
    if asking.wants_idea and idea is none and why is some(about) {
      idea = model.idea(about)
      expect_true_idea(edit ride, about, idea)
    }

    if asking.why is some(pick) { expect_true_answers(edit ride, model, pick, why) }

    var opening = "", unknowing: Text? = none
    replaced = model.replaced()
    var attempt = Attempt { mile: model.mile, why, guess, idea }
    if openings.get(at) is some(some(drawn)) and turn.is_answer(replaced else attempt) {
      opening = drawn.text
      if replaced is some(earlier) {
        unknowing = model.unsay(earlier)
        attempt = Attempt { ..earlier, mile: model.mile }
        why = attempt.why
        guess = attempt.guess
        idea = attempt.idea
      }
    }

    if turn.is_answer(attempt) { model.just_said = attempt }

    mile = model.mile
    known = (model.web.size, model.turned_down.size)
    var line = ""
    if guess is some(asked) {
      line = turn.reply.line(asked.claimed)
      model.reply(asked, turn.reply)
    } else if idea is some(asked) {
      line = turn.reply.line(asked.claimed)
      model.reply_to_idea(asked, turn.reply)
    } else {
      about = why else panic("she has just asked it")
      line = turn.move.line(about, model)
      model.play(about, turn.move)
    }

    printed = game.play(edit ride, opening + line) else panic("nobody quit")
    if unknowing is some(remark) { expect printed.remove(0) == remark }
    if opening != "" { expect printed.count(each => each.contains("MILES")) <= 1 }
    expect ride.miles_left == model.mile
    expect_true_reaction(printed, mile, model.web)

    // If there was no answer, or nothing to take back, her question stays.
    if model.mile == mile and (model.web.size, model.turned_down.size) == known {
      if idea is some(waiting) {
        expect printed[1..] == ["Winnie: Is it because {waiting.claimed.stated()}?"]
        continue
      }

      question = guess?.claimed else model.next_why() else panic("she has just asked it")
      expect printed.size == 2
        and printed[1].lower_ascii().ends_with(" {question.asked().lower_ascii()}?")
      continue
    }

    idea = none
    guess = last_guess(printed, model)
    if guess is some(asked) {
      expect_fair_guess(asked, model)
      model.guesses.push(asked)
    } else {
      expect last_why(printed) == model.next_why()?.asked()
    }
  }

  expect_true_speech(arrival.scene(ride), model.web)
}

test "a short ride agrees with a plain model of what was said" (turns: List<Turn>) {
  expect_true_ride(turns)
}

// Few drawn lists are long enough to get to the lobster.
test "so does a whole ride" (turns: [Turn; 30]) { expect_true_ride(turns) }

test "so does a ride in which I ask her back" (turns: [Turn; 30], askings: [Asking; 30]) {
  expect_true_ride(turns, askings)
}

test "so does one in which I correct myself" (
  turns: [Turn; 30],
  askings: [Asking; 30],
  openings: [Opening?; 30],
) {
  expect_true_ride(turns, askings, openings)
}
