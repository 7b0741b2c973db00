// Works out what the driver meant by a line.
import unicode
import ./asking
import ./chatter { phrases, plain, starting, without_padding }
import ./concession
import ./correction
import ./doubts
import ./fact { Fact }
import ./hedges { without_hedges }
import ./memory { Told }
import ./question { Question }
import ./reasons { Explanation }
import ./remarks { without_remarks }
import ./results { with_so }
import ./ruled_out { with_plain_nots }
import ./ruling { Ruling }
import ./tags
import ./verdict { Verdict }
import ./words

// The spec asks for short sentences.
const max_words = 50

// Why she can't use a line.
pub type Muddle = too_long | asked_back | no_reason | no_verdict | there_yet | hush | several_claims

pub type Reply =
  | silence
  | help
  | quit
  | muddle(Muddle)
  | false_start  // The line opens a correction, and stops there.
  | answer(Explanation)
  | verdict(Verdict)
  | ruling(Ruling)
  | unsure
  | your_idea
  | why(Fact?)  // There's no claim if the driver asks about one that hasn't come up.
  | denial      // This takes back the claim that she asked about.
  | take_back(Fact)
  | take_back_that  // This is the claim that she has just quoted, or else the last line.
  | take_back_last

// Says whether the line was meant to answer her.
pub fn Muddle.is_try(self) -> Bool { self is :too_long | :no_reason | :no_verdict }

// An aside is about something other than her question, so it can't take the place of an answer.
pub fn Reply.is_aside(self) -> Bool {
  match self {
    :answer(_) | :verdict(_) | :ruling(_) | :unsure | :denial | :your_idea => false
    :muddle(muddle) => not muddle.is_try()
    :silence | :help | :quit | :false_start | :why(_) => true
    :take_back(_) | :take_back_that | :take_back_last => true
  }
}

// Returns the rest of the line, if it's a correction.
pub fn correction_in(line: Str) -> Str? {
  claim terminates

  rest = try correction.rest_of(line)
  if is_too_long(without_tags(line)) { none } else { correction.without_that(rest) }
}

fn is_too_long(line: Str) -> Bool { unicode.words(line).size > max_words }

fn without_tags(line: Str) -> Text { tags.without_tags(line, 2 * max_words) }

// `told` is what she remembers, which shows what a claim that's named had meant.
pub fn hear(tagged: Str, question: Question, told: [Told] = []) -> Reply {
  claim terminates

  line = without_tags(tagged)
  if line.is_blank() { return :silence }
  if is_too_long(line) { return :muddle(:too_long) }

  if why_in(line, words.split(line), question, told) is some(why) { return why }

  // Each word may have a mark that joins it to another.
  split = doubts.words_of(line, 2 * max_words)
  idea_about = if question is :idea(idea) { copy idea.asked } else { none }
  typed = with_so(with_plain_nots(split, idea_about), question.claims())
  heard = match question {
    :why(_) => copy typed
    :whether(guess) => without_remarks(typed, guess.hunch, is_idea: false)
    :idea(idea) => without_remarks(typed, idea.hunch, is_idea: true)
  }

  // A claim that's taken back may look like a remark, so the words as typed come first.
  for said in [typed, heard] {
    if command_in(said, question, told) is some(command) { return command }
  }

  // As in "No...I take it back".
  if words.spaced_out(line) is some(spaced)
      and unicode.words(spaced).size <= 2 * max_words
      and retraction_after_concession(words.split(spaced), question, told) is some(retraction) {
    return retraction
  }

  if correction.is_only_opening(line) { return :false_start }

  match question {
    :why(asked) => explanation_in(line, heard, asked, told)
    :whether(guess) => {
      if verdict.is_unsure(heard, guess.hunch) { return :unsure }
      :verdict(verdict.read(heard, guess.hunch) else return :muddle(:no_verdict))
    }
    :idea(idea) => {
      if verdict.is_unsure(heard, idea.hunch) { return :unsure }
      :ruling(ruling.read(heard, idea) else return :muddle(:no_verdict))
    }
  }
}

// Reads the lines that mean the same at any question.
fn command_in(heard: [Text], question: Question, told: [Told]) -> Reply? {
  match plain(without_padding(heard)) {
    "help" => return :help
    "quit" | "exit" => return :quit
    "are we there yet" => return :muddle(:there_yet)
    "stop asking" | "stop asking why" | "stop" | "be quiet" | "hush" | "shh" =>
      return :muddle(:hush)
    else => {}
  }

  taking_back_in(heard, question, told) else retraction_after_concession(heard, question, told)
}

// Hears "Fine. I take it back" as "No, I take it back".
fn retraction_after_concession(heard: [Text], question: Question, told: [Told]) -> Reply? {
  var rest = heard
  while concession.after_first(rest, question) is some(after) {
    decreases rest.size

    if taking_back_in(["no", words.pause] + after, question, told) is some(retraction) {
      return retraction
    }

    rest = after
  }

  none
}

fn taking_back_in(heard: [Text], question: Question, told: [Told]) -> Reply? {
  core = without_padding(heard)
  if is_confession(heard, core) { none } else { retraction_in(core, question.premise(), told) }
}

// `heard` has the words of the line that may be a why.
fn why_in(line: Str, heard: [Text], question: Question, told: [Told]) -> Reply? {
  if not heard.has("why") { return none }
  context = question.asked()
  known = [context] + told.map(each => each.about) + told.filter_map(each => each.reason())
  match try asking.why_in(heard, line.has('"'), known, context) {
    :bare => :muddle(:asked_back)
    :about(claimed) if question is not :whether(_) and claimed.key == context.key =>
      :muddle(:asked_back)
    :about(claimed) => :why(claimed)
    :new => :why(none)
  }
}

fn explanation_in(line: Str, heard: [Text], question: Fact, told: [Told]) -> Reply {
  sifted = doubts.sift(heard, question)
  if asking.is_for_idea(sifted.core) and not sifted.opens_with_because { return :your_idea }
  if is_question(line, sifted.core) {
    return why_in(line, sifted.core, :why(question), told) else :muddle(:asked_back)
  }

  explanation = reasons.explain(question, sifted) else return :muddle(:no_reason)

  // To answer "why are cows sad?" with "they aren't sad" or "they aren't" is to take it back.
  if explanation.is_denial { :denial } else { :answer(explanation) }
}

const retractions = phrases("""
  take that back / take it back / i take that back / i take it back / take back that / take back /
  i take back that / i take back / forget that / forget it / never mind / nevermind / i was wrong /
  scratch that / i lied / undo
  """)

// After a phrase such as "take back" comes the claim, or else nothing.
fn retraction_in(core: [Text], question: Fact, told: [Told]) -> Reply? {
  if core.first() == "oops" { return :take_back_last }
  request = without_pleases(core)
  phrase = try starting(request, retractions)
  after = request[phrase.size..]
  later = after[(after.find_where(word => word != "please") else after.size)..]
  is_only_polite = chatter.without_closings(after.filter(word => word != "please")).is_empty()
  rest: [Text] = if is_only_polite { [] } else if later is ["," | ".", ..] { later } else { after }

  // As in "take back: the town is poor", but not "take back, sorry".
  names_claim = phrase is [.., "take", "back"] and rest is [",", ..] and not doubts.is_filler(rest)
  if rest.is_empty() or (words.is_mark(rest[0]) and not names_claim) {
    return if phrase == ["undo"] { :take_back_last } else { :take_back_that }
  }

  if not phrase.has("back") { return none }  // "I lied to the mayor" is a reason.
  named = without_hedges(rest)
  match reasons.last_claims(question, named) {
    [] => :take_back_that
    [claimed] => :take_back(as_first_meant(named, told) else claimed)
    else => :muddle(:several_claims)
  }
}

fn without_pleases(heard: [Text]) -> [Text] {
  var rest = heard
  while rest is ["please", ..] { rest = chatter.without_openings(rest[1..]) }
  rest
}

// Returns the latest reason that these very words would have given, as an answer at that time. The
// "it" of "take back people like it" points into the question that she had asked then.
fn as_first_meant(named: [Text], told: [Told]) -> Fact? {
  for each in reverse told {
    :because(reason) = each.answer else continue
    if reasons.last_claims(each.about, named).last() == reason { return reason }
  }

  none
}

// "Because I lied" is a reason.
fn is_confession(heard: [Text], core: [Text]) -> Bool {
  before = chatter.openings_of(heard).last() else return false
  words.is_because(before) and core is ["i", "lied" | "was", ..]
}

// "People like lobsters?" is a hesitant answer, and not a question.
fn is_question(line: Str, core: [Text]) -> Bool {
  first = core.first() else return false
  first is "why" | "what" | "how"
    or (line.has('?') and first is "who" | "where" | "when" | "do" | "does" | "is" | "are" | "can")
}
