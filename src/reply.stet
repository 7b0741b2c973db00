// Works out what the driver meant by a line.
import ./asking
import ./chatter { plain, without_padding }
import ./correction
import ./fact { Fact }
import ./guess_verdict { GuessVerdict }
import ./idea_verdict { IdeaVerdict }
import ./memory { Told }
import ./question { Question }
import ./reasons { Explanation }
import ./rewrites { is_too_long, without_tags }
import ./sifting { sift }
import ./taking_back { Request }
import ./verdict
import ./words

// Why she can't use a line.
pub type Muddle = too_long | asked_back | no_reason | no_verdict | there_yet | hush | several_claims

pub type Reply =
  | silence
  | help
  | quit
  | muddle(Muddle)
  | false_start  // The line opens a correction, and stops there.
  | answer(Explanation)
  | guess_verdict(GuessVerdict)
  | idea_verdict(IdeaVerdict)
  | unsure
  | your_idea
  | why(Fact?)  // There's no claim if the driver asks about one that hasn't come up.
  | denial      // This takes back the claim that she asked about.
  | take_back(Fact)
  | take_back_that  // This is the claim that she has just quoted, or else the last line.
  | take_back_last

// Says whether the line was meant to answer her.
pub fn Muddle.is_try(self) -> Bool { self is :too_long | :no_reason | :no_verdict }

// An aside is about something other than her question, so it can't take the place of an answer.
pub fn Reply.is_aside(self) -> Bool {
  match self {
    :answer(_) | :guess_verdict(_) | :idea_verdict(_) | :unsure | :denial | :your_idea => false
    :muddle(muddle) => not muddle.is_try()
    :silence | :help | :quit | :false_start | :why(_) => true
    :take_back(_) | :take_back_that | :take_back_last => true
  }
}

// Returns the rest of the line, if it's a correction.
pub fn correction_in(line: Str) -> Str? {
  claim terminates

  rest = try correction.rest_of(line)
  if is_too_long(without_tags(line)) { none } else { correction.without_that(rest) }
}

// `told` is what she remembers, which shows what a claim that's named had meant.
pub fn hear(whole_line: Str, question: Question, told: [Told] = []) -> Reply {
  claim terminates

  // Tags go first, since their words don't count, and their question marks ask nothing.
  line = without_tags(whole_line)
  if line.is_blank() { return :silence }
  if is_too_long(line) { return :muddle(:too_long) }

  // A why is matched against her own words, which a rewrite might change.
  typed = words.split(line)
  if why_in(line, typed, question, told) is some(why) { return why }

  // Nearly any words would pass for a reason, so an answer is the last thing to look for.
  said = rewrites.wordings_of(line, typed, question)
  if (command_in(said.with_remarks) else command_in(said.plain)) is some(command) { return command }
  if taking_back.request_in(said, question, told) is some(request) { return reply_for(request) }

  // This comes after taking back, since a bare "oops, I mean" is an "oops".
  if correction.is_only_opening(line) { return :false_start }

  answer_in(line, said.plain, question, told)
}

fn answer_in(line: Str, heard: [Text], question: Question, told: [Told]) -> Reply {
  if question.hunch() is some(hunch) and verdict.is_unsure(heard, hunch) { return :unsure }
  match question {
    :why(asked) => explanation_in(line, heard, asked, told)
    :whether(guess) =>
      :guess_verdict(guess_verdict.read(heard, guess.hunch) else return :muddle(:no_verdict))
    :idea(idea) => :idea_verdict(idea_verdict.read(heard, idea) else return :muddle(:no_verdict))
  }
}

// Reads the stock lines that mean the same at any question.
fn command_in(heard: [Text]) -> Reply? {
  match plain(without_padding(heard)) {
    "help" => :help
    "quit" | "exit" => :quit
    "are we there yet" => :muddle(:there_yet)
    "stop asking" | "stop asking why" | "stop" | "be quiet" | "hush" | "shh" => :muddle(:hush)
    else => none
  }
}

fn reply_for(request: Request) -> Reply {
  match request {
    :last_line => :take_back_last
    :that => :take_back_that
    :named(claimed) => :take_back(claimed)
    :several_claims => :muddle(:several_claims)
  }
}

// `heard` has the words of the line that may be a why.
fn why_in(line: Str, heard: [Text], question: Question, told: [Told]) -> Reply? {
  if not heard.has("why") { return none }
  context = question.asked()
  known = [context] + told.map(each => each.about) + told.filter_map(each => each.reason())
  match try asking.why_in(heard, line.has('"'), known, context) {
    :bare => :muddle(:asked_back)
    :about(claimed) if question is not :whether(_) and claimed.key == context.key =>
      :muddle(:asked_back)
    :about(claimed) => :why(claimed)
    :new => :why(none)
  }
}

fn explanation_in(line: Str, heard: [Text], question: Fact, told: [Told]) -> Reply {
  sifted = sift(heard, question)
  if asking.is_for_idea(sifted.core) and not sifted.opens_with_because { return :your_idea }
  if is_question(line, sifted.core) {
    return why_in(line, sifted.core, :why(question), told) else :muddle(:asked_back)
  }

  explanation = reasons.explain(question, sifted) else return :muddle(:no_reason)

  // To answer "why are cows sad?" with "they aren't sad" or "they aren't" is to take it back.
  if explanation.is_denial { :denial } else { :answer(explanation) }
}

// "People like lobsters?" is a hesitant answer, and not a question.
fn is_question(line: Str, core: [Text]) -> Bool {
  first = core.first() else return false
  first is "why" | "what" | "how"
    or (line.has('?') and first is "who" | "where" | "when" | "do" | "does" | "is" | "are" | "can")
}
