// Takes out each remark on her idea or her guess, such as "that's silly", so that it can't become a
// reason, and no pronoun can point to it.
import ./chatter { personal_hedges, phrases, starting, without_tail }
import ./clause { parse }
import ./clause_ends { before_first, ends_answer, ends_remark }
import ./doubts
import ./hunch { Hunch }
import ./reasons
import ./remark_list { Remark }
import ./results { is_report }
import ./stances
import ./stock_answers { ends_verdict, lone_padded_yes }
import ./verbs
import ./verdict
import ./whole_claim { said_back }
import ./words

// `heard` is the whole line. Only to an idea can a remark be a verdict.
pub fn without_remarks(heard: [Text], hunch: Hunch, is_idea: Bool) -> List<Text> {
  var kept = List<Text>(), rest = copy heard
  while not rest.is_empty() {
    decreases rest.size

    start = lead_size(rest)
    if remark_at(rest[start..], hunch) is some(remark) {
      end = start + remark.size
      is_yes = if is_idea { remark.is_yes } else { none }
      if in_place_of(kept, rest[..start], rest[start..end], is_yes, hunch) is some(left) {
        kept.append(left)
        rest = sequel(rest[..start], remark, rest[end..])
        continue
      }
    }

    kept.push(rest.remove(0))
  }

  kept
}

// Returns what's left of a remark and the `lead` to it, which is a plain yes or no if it gives a
// verdict that's news, and otherwise nothing. Returns none if it has to stay as it is.
fn in_place_of(
  before: [Text],
  lead: [Text],
  said: [Text],
  is_yes: Bool?,
  hunch: Hunch,
) -> List<Text>? {
  // "I think so" looks like padding, but it's a verdict.
  if before.is_empty() and not lead.has("so") { return lead + [plain_verdict(try is_yes)] }
  if not is_apart(before, lead, hunch) { return none }

  given = verdict.given_before(before, lead + said, hunch)
  maybes = lead.filter(word => chatter.is_maybe(word))
  if is_yes is some(meant) and (given != meant or not maybes.is_empty()) {
    // With a period, it can't be taken for a part of the reason for an earlier verdict.
    mark = if given is none and not lead.has(words.stop) { words.pause } else { words.stop }
    return words.list(mark) + maybes + [plain_verdict(meant)]
  }

  if given is none or is_her_claim(said, hunch) { none } else { [] }
}

fn plain_verdict(is_yes: Bool) -> Text {
  if is_yes { "yes" } else { "no" }
}

// As "you are silly" is, if she asked whether it's because she's silly.
fn is_her_claim(said: [Text], hunch: Hunch) -> Bool {
  said_back(without_tail(said), hunch) is not none
}

// Returns the remark that the words start with, if its sentence ends there. Its size takes in any
// last "honey" or the like.
pub fn remark_at(heard: [Text], hunch: Hunch) -> Remark? {
  claim if result is some(remark) { 2 <= remark.size <= heard.size }

  for remark in reverse remark_list.starting(heard) {
    size = remark.size + tags_size(heard[remark.size..])
    if ends_sentence(remark, heard[size..], hunch) { return Remark { ..remark, size } }
  }

  none
}

const tags = phrases("though / too / really / actually / right / you know") + personal_hedges

fn tags_size(after: [Text]) -> Int {
  claim 0 <= result <= after.size

  var size = 0
  loop {
    decreases after.size - size

    start = if after.get(size) == words.pause { size + 1 } else { size }
    first = after.get(start) else return size
    tag = if chatter.is_pet_name(first) { 1 } else { starting(after[start..], tags)?.size else 0 }
    is_last = after.get(start + tag) is none | some("," | "." | "but" | "because")
    if tag == 0 or not is_last { return size }
    size = start + tag
  }
}

fn ends_sentence(remark: Remark, after: [Text], hunch: Hunch) -> Bool {
  match after {
    ["and", ..] => shares_subject(remark, after) or not goes_on_with_list(after)
    [",", word, "," | "and", ..] if words.adjectives.has(word) => not goes_on_with_list(after[2..])
    ["so" | "though" | "although" | "since" | "cause", ..] | ["even", "though", ..] => true
    else => ends_verdict(after, hunch) or not remark_list.starting(after).is_empty()
  }
}

// As the "and old" of "that's silly and old" does, which is one claim.
fn goes_on_with_list(after: [Text]) -> Bool {
  joint = after.find("and") else return false
  next = after[joint + 1..]
  after[..joint].all(word => word == words.pause or words.adjectives.has(word))
    and not reasons.is_sentence_over(after[joint..])
    and not says_nothing(before_first(next, ends_answer))
    and remark_list.starting(next[lead_size(next)..]).is_empty()
}

// Says whether the words are only filler, or a way to close a question.
fn says_nothing(piece: [Text]) -> Bool {
  doubts.is_filler(piece) or doubts.closer_at(piece) is not none
}

// As in "that's silly and makes no sense".
fn shares_subject(remark: Remark, after: [Text]) -> Bool {
  after is ["and", verb, _, ..]
    and verbs.known(verb)?.form(clause.number_of([remark.subject])) == verb
}

// Counts the joints and the padding that the words start with.
fn lead_size(heard: [Text]) -> Int {
  claim 0 <= result <= heard.size

  var size = 0
  while size < heard.size {
    decreases heard.size - size

    size += padding_size(heard[size..]) else break
  }

  size
}

// These may lead to a remark, as well as all that may open an answer.
const paddings = personal_hedges.map(hedge => hedge + ["that"])
  + phrases("even though / so / then / really / honestly")

fn padding_size(heard: [Text]) -> Int? {
  require not heard.is_empty()
  claim if result is some(size) { 0 < size <= heard.size }

  if ends_remark(heard[0]) or chatter.is_pet_name(heard[0]) { return 1 }

  // The "that" of "I think that's silly" is the remark's own.
  if starting(heard, paddings) is some(phrase)
      and (phrase.last() != "that" or heard.get(3) is some("that" | "you" | "it" | "its")) {
    return phrase.size
  }

  size = try chatter.opening_size(heard)
  if heard[..size].any(word => words.is_because(word) or word is "yes" | "no") {
    none
  } else {
    size
  }
}

// Says whether a sentence of its own starts after `lead`, which has only joints and padding.
fn is_apart(before: [Text], lead: [Text], hunch: Hunch) -> Bool {
  // The "maybe" of "no, maybe, that's silly" is about the no.
  last_mark = lead.find_last_where(word => words.is_mark(word))
  if lead[..(last_mark else 0)].any(word => chatter.is_maybe(word)) { return false }
  if lead.first() == words.stop { return true }

  sentence = before[(before.find_last_where(word => word == words.stop) else -1) + 1..]
  piece = sentence[(sentence.find_last_where(word => ends_remark(word)) else -1) + 1..]
  because = sentence.find_last_where(word => words.is_because(word))
  if because is some(at) and lead_size(sentence[at + 1..]) == sentence.size - at - 1 {
    return false
  }

  match lead {
    [",", ..] => chatter.without_openings(piece).first() is not some("if" | "when")
    ["but" | "though" | "although" | "even", ..] => true
    ["and" | "also", ..] if sentence.has("because") => false
    ["so", ..] if is_report(piece.last() else "") => false  // As in "I said so".
    // The "honey" of "wax and honey, that's silly" is no padding.
    ["and" | "also" | "so", ..] =>
      last_mark is none and (is_answer(piece, hunch) or says_nothing(piece) or has_claim(sentence))
    [name] if chatter.is_pet_name(name) =>
      is_answer(piece, hunch) or lone_padded_yes(piece) is not none
    else => lead.is_empty() and is_answer(piece, hunch)
  }
}

// Says whether the words are only a yes or a no, such as "well no it isn't".
fn is_answer(piece: [Text], hunch: Hunch) -> Bool {
  var rest = piece
  while not rest.is_empty() {
    decreases rest.size

    answer = stances.answer_at(rest, :opening, hunch)
    if answer?.size == rest.size { return true }
    rest = rest[(answer?.size else padding_size(rest) else break)..]
  }

  false
}

// There's none yet before the "and" of "Grandma and you are smart".
fn has_claim(sentence: [Text]) -> Bool {
  sentence.split_where(word => ends_remark(word)).any(piece => parse(piece) is not none)
}

// Returns the words after a remark, with one mark in place of it and its `lead`.
fn sequel(lead: [Text], remark: Remark, after: [Text]) -> List<Text> {
  claim result.size <= lead.size + after.size + 1

  if shares_subject(remark, after) { return [words.stop, remark.subject] + after[1..] }
  end = after.find_where(word => not ends_remark(word) and word != "even") else return []
  start = if after[..end].last() == "even" { end - 1 } else { end }
  (joints, next) = (after[..start], after[start..])
  mark = if lead.has(words.stop) or joints.has(words.stop) { words.stop } else { words.pause }

  // In "No, it's old. That's silly because it's slow", both explain the no.
  if lead.has(words.stop) and after[0] == "because" { return [mark, "and"] + after }

  // An "and" or a "though" that only tied a sentence to the remark goes with it.
  piece = before_first(next[lead_size(next)..], ends_answer)
  is_own = next[0] != "because" and (parse(piece) is not none or says_nothing(piece))
  ties = joints.filter(word => word is "but" | "also" or (word == "and" and not is_own))
  [mark] + ties + next
}
