// Reads the ways to take something back, such as "oops" and "Fine. Take back the town is poor".
import unicode
import ./chatter { phrases, starting, without_padding }
import ./fact { Fact }
import ./filler { is_filler }
import ./hedges { without_hedges }
import ./layers { last_claims }
import ./memory { Told }
import ./question { Question }
import ./remark_list
import ./rewrites { Wordings }
import ./stances
import ./stock_answers { is_stock, padded_yeses }
import ./words

pub type Request =
  | last_line
  | that  // This is the claim that she has just quoted, or else the last line.
  | named(Fact)
  | several_claims

// `told` is what she remembers, which shows what a claim that's named had meant.
pub fn request_in(said: Wordings, question: Question, told: [Told]) -> Request? {
  for reading in readings(said) {
    Reading { heard, needs_concession } = reading
    if not needs_concession and at_start(heard, question, told) is some(request) { return request }
    if after_concessions(heard, question, told) is some(request) { return request }
  }

  none
}

data Reading { heard: [Text], needs_concession: Bool = false }

// Returns the words to look in, from the best. A claim that's named may look like a remark, so the
// remarks stay in at first. A mark with no space counts only as in "No...I take it back".
fn readings(said: Wordings) -> List<Reading> {
  var found: List<Reading> = [Reading { heard: said.with_remarks }]
  if said.plain != said.with_remarks { found.push(Reading { heard: said.plain }) }
  if said.spaced is some(heard) { found.push(Reading { heard, needs_concession: true }) }
  found
}

fn at_start(heard: [Text], question: Question, told: [Told]) -> Request? {
  core = without_padding(heard)
  if is_confession(heard, core) { none } else { retraction_in(core, question.premise(), told) }
}

// Hears "Fine. I take it back" as "No, I take it back".
fn after_concessions(heard: [Text], question: Question, told: [Told]) -> Request? {
  var rest = heard
  while without_concession(rest, question) is some(after) {
    decreases rest.size

    if at_start(["no", words.pause] + after, question, told) is some(request) { return request }
    rest = after
  }

  none
}

const retractions = phrases("""
  take that back / take it back / i take that back / i take it back / take back that / take back /
  i take back that / i take back / forget that / forget it / never mind / nevermind / i was wrong /
  scratch that / i lied / undo
  """)

// After a phrase such as "take back" comes the claim, or else nothing. A pronoun in it points into
// `premise`.
fn retraction_in(core: [Text], premise: Fact, told: [Told]) -> Request? {
  if core.first() == "oops" { return :last_line }
  request = without_pleases(core)
  phrase = try starting(request, retractions)
  after = request[phrase.size..]
  later = after[(after.find_where(word => word != "please") else after.size)..]
  is_only_polite = chatter.without_closings(after.filter(word => word != "please")).is_empty()
  rest: [Text] = if is_only_polite { [] } else if later is ["," | ".", ..] { later } else { after }

  // As in "take back: the town is poor", but not "take back, sorry".
  names_claim = phrase is [.., "take", "back"] and rest is [",", ..] and not is_filler(rest)
  if rest.is_empty() or (words.is_mark(rest[0]) and not names_claim) {
    return if phrase == ["undo"] { :last_line } else { :that }
  }

  if not phrase.has("back") { return none }  // "I lied to the mayor" is a reason.
  named = without_hedges(rest)
  match last_claims(premise, named) {
    [] => :that
    [claimed] => :named(as_first_meant(named, told) else claimed)
    else => :several_claims
  }
}

fn without_pleases(heard: [Text]) -> [Text] {
  var rest = heard
  while rest is ["please", ..] { rest = chatter.without_openings(rest[1..]) }
  rest
}

// Returns the latest reason that these very words would have given, as an answer at that time. The
// "it" of "take back people like it" points into the question that she had asked then.
fn as_first_meant(named: [Text], told: [Told]) -> Fact? {
  for each in reverse told {
    :because(reason) = each.answer else continue
    if last_claims(each.about, named).last() == reason { return reason }
  }

  none
}

// "Because I lied" is a reason.
fn is_confession(heard: [Text], core: [Text]) -> Bool {
  before = chatter.openings_of(heard).last() else return false
  words.is_because(before) and core is ["i", "lied" | "was", ..]
}

// A concession is the yes, the no or the "fine" that may come before a way to take back.
// "Fine" gives in, but unlike "okay", it's no yes to a guess.
const concessions = phrases("fine / alright / all right") + padded_yeses

// Returns the words after the first concession, if only padding comes before it.
fn without_concession(heard: [Text], question: Question) -> [Text]? {
  claim if result is some(rest) { rest.size < heard.size }

  lowered = heard.map(word => unicode.lower(word))
  var at = 0
  while at < heard.size {
    decreases heard.size - at

    size = concession_size(lowered[at..], question)
    if size > 0 { return heard[at + size..] }

    // "Because of course I lied" is a reason.
    rest = try chatter.after_opening(heard[at..])
    if heard[at..heard.size - rest.size].any(word => words.is_because(word)) { return none }

    at = heard.size - rest.size
  }

  none
}

// Counts the words of the longest concession that these start with, if any.
fn concession_size(heard: [Text], question: Question) -> Int {
  claim 0 <= result <= heard.size

  var size = starting(heard, concessions)?.size else 0
  for end in 1..=heard.size {
    if is_stock(heard[..end]) { size = end }
  }

  // "Never forget that" takes nothing back.
  if size == 1 and heard is ["never" | "not", next, ..] and next is not "," | "." | "i" { return 0 }
  if size > 0 { return size }
  if remark_list.starting(heard).last_where(each => each.is_yes is not none) is some(remark) {
    return remark.size
  }

  // To a why, "it isn't" is a denial, and no mere no.
  if question.hunch() is some(hunch)
      and stances.answer_at(heard, :opening, hunch) is some(answer)
      and answer.stance is :yes | :no {
    return answer.size
  }

  0
}
