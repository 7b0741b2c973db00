// Finds the driver's yes, no or maybe, and the reason after it. This much is the same for a guess
// and an idea, and guess_verdict.stet and idea_verdict.stet each go on from here.
import ./chatter { shrug_in, starting, without_padding }
import ./clause { parse }
import ./closers { doubts_why }
import ./fact { Fact }
import ./filler { is_filler }
import ./hunch { Hunch }
import ./reasons { Explanation }
import ./remark_bounds { remark_at }
import ./repeated_verdicts { without_repeats }
import ./short_answer
import ./sifting { sift }
import ./stances
import ./stock_answers { moves_on, padded_yeses, starts_sentence, stock_answer }
import ./verbs
import ./whole_claim { said_back }
import ./words

// "No, I don't know" is a doubt about her guess, but "no, I don't know why" is a no.
pub fn is_unsure(heard: [Text], hunch: Hunch) -> Bool {
  if stances.taken_in(heard, hunch).has(:maybe) { return true }
  shrug_in(heard) is some(:unknown)
    and not (sole_verdict(heard, hunch) is some(given) and doubts_why(given.rest))
}

// Returns whether the words are a yes, and those of them that may give a reason.
pub fn split(heard: [Text], hunch: Hunch) -> (Bool, List<Text>)? {
  given = try sole_verdict(heard, hunch)
  (given.is_yes, without_repeats(given.rest, given.is_yes, hunch))
}

// Returns whether the words before a remark open with a yes, if they open with a verdict. A mere
// "okay" is none if the remark puts it in doubt, as in "okay, that's not right".
pub fn given_before(before: [Text], remark: [Text], hunch: Hunch) -> Bool? {
  given = try first_verdict(before, hunch)
  if given.is_padded and sole_verdict(before + remark, hunch) is none { return none }
  given.is_yes
}

// A verdict, and the words after it. One that's padded is only an "okay" or the like.
data Given { is_yes: Bool, rest: [Text] = [], is_padded: Bool = false }

fn sole_verdict(heard: [Text], hunch: Hunch) -> Given? {
  given = try first_verdict(heard, hunch)
  meant = stances.of_verdict(given.is_yes)
  if stances.taken_in(heard, hunch).all(stance => stance == meant) { given } else { none }
}

fn first_verdict(heard: [Text], hunch: Hunch) -> Given? {
  // The verdict may follow some padding, or look like padding itself, as "probably not" does.
  var rest = heard, padded: Given? = none
  loop {
    if stock_answer(rest, hunch) is some((is_yes, size)) {
      after = rest[size..]
      return Given { is_yes, rest: if is_yes { after } else { without_it_isnt(after, hunch) } }
    }

    if padded is none { padded = padded_yes(rest, hunch) }
    if short_answer.parse(rest) is some(short) { return Given { is_yes: not short.is_denied } }
    rest = chatter.after_opening(rest) else break
  }

  if verdict_with_asides(rest, hunch) is some(given) { return given }
  if said_back(rest, hunch) is some(is_yes) { Given { is_yes } } else { padded }
}

// In "no, it isn't because it's old", the "it isn't" says the no again. It rules that cause out
// only if another "because" follows, or a "nor" or ", or". `heard` is all that comes after the no.
fn without_it_isnt(heard: [Text], hunch: Hunch) -> [Text] {
  at = heard.find("because") else return heard
  start = heard.find_where(word => word is "it" | "its") else return heard
  has_more = any later in at + 1..heard.size {
    heard[later..] is ["because" | "nor", ..] | [",", "or", ..]
  }

  if at < start or has_more { return heard }

  (lead, said) = (heard[..start], heard[start..at])
  short = short_answer.read(said) else return heard
  is_at_once = is_filler(lead) and not lead.has("but")
  has_fitting_verb = short.helper == verbs.read("is") or stances.has_her_verb(said, hunch)
  if is_at_once and said.last() == "not" and has_fitting_verb { heard[at..] } else { heard }
}

// A short answer or the whole claim takes no reasons, but it may go on with the same verdict, or
// with "I don't know why".
fn verdict_with_asides(heard: [Text], hunch: Hunch) -> Given? {
  size = (try stances.answer_at(heard, :opening, hunch)).size
  is_yes = short_answer.parse(heard[..size]).map(short => not short.is_denied)
    else try said_back(heard[..size], hunch)
  rest = without_repeats(heard[size..], is_yes, hunch)
  has_aside = rest != heard[size..] or doubts_why(rest)
  if has_aside and says_no_more(rest, hunch.verdict(is_yes)) {
    Given { is_yes, rest: heard[size..] }
  } else {
    none
  }
}

fn says_no_more(rest: [Text], claimed: Fact) -> Bool { sift(rest, claimed).core.is_empty() }

// These also lead into other answers, as in "okay, let me think" and "I guess it depends", so it
// takes more to show that one is a yes.
fn padded_yes(heard: [Text], hunch: Hunch) -> Given? {
  answer = try starting(heard, padded_yeses)
  rest = heard[answer.size..]
  has_pause = rest.first() is some(next) and words.is_mark(next)
  stands = if has_pause {
    moves_on(rest[1..])
      or starts_sentence(rest[1..], hunch)
      or remark_at(rest[1..], hunch) is not none
  } else {
    moves_on(rest)
  }

  before_reason = rest[..(rest.find("because") else rest.size)]
  only_doubts_why = doubts_why(rest) and says_no_more(rest, hunch.if_yes)
  is_denied = before_reason.any(word => words.negatives.has(word)) and not only_doubts_why
  if stands and not is_denied { Given { is_yes: true, rest, is_padded: true } } else { none }
}

// Reads the words after a verdict as an answer to why `about` is so. In "no, it is too small",
// they're a reason. In "no, silly" and "yes, it is", they're not.
pub fn reason_in(rest: [Text], about: Fact, has_agreed: Bool) -> Explanation? {
  sifted = sift(rest, about)
  given = try reasons.explain(about, sifted)

  // To agree with her is to give her rule as the reason.
  if given.answer == :shrug(:unknown) and doubts_why(rest) {
    return if has_agreed { none } else { given }
  }

  if rest.has("because") { return given }

  // With no "because", it takes a new sentence to give a reason.
  core = if sifted.core.is_empty() { without_padding(rest) } else { sifted.core[..] }
  said = try parse(core)
  is_apart = rest.first() is some("," | "." | "it" | "he" | "she" | "they" | "that")
  restates = given.answer is :because(reason) and reason.key == about.key
  is_short = (said.subject.size == 1 and short_answer.of_clause(said) is not none)
    or short_answer.read_about(core, about) is not none
  if is_apart and not is_short and not restates { given } else { none }
}
