// Finds where a remark starts and ends, along with the padding on each side of it.
import ./chatter { personal_hedges, phrases, starting }
import ./clause
import ./clause_ends { before_first, ends_answer, ends_remark }
import ./closers { closer_at }
import ./filler { is_filler }
import ./hunch { Hunch }
import ./remark_list { Remark }
import ./sentence_breaks { is_sentence_over }
import ./stock_answers { ends_verdict }
import ./verbs
import ./words

// Returns the remark that the words start with, if its sentence ends there. Its size takes in any
// last "honey" or the like.
pub fn remark_at(heard: [Text], hunch: Hunch) -> Remark? {
  claim if result is some(remark) { 2 <= remark.size <= heard.size }

  for remark in reverse remark_list.starting(heard) {
    size = remark.size + trailers_size(heard[remark.size..])
    if ends_sentence(remark, heard[size..], hunch) { return Remark { ..remark, size } }
  }

  none
}

// These may come last in a remark, as a pet name may.
const trailers = phrases("though / too / really / actually / right / you know") + personal_hedges

fn trailers_size(after: [Text]) -> Int {
  claim 0 <= result <= after.size

  var size = 0
  loop {
    decreases after.size - size

    start = if after.get(size) == words.pause { size + 1 } else { size }
    first = after.get(start) else return size
    trailer = if chatter.is_pet_name(first) {
      1
    } else {
      starting(after[start..], trailers)?.size else 0
    }

    is_last = after.get(start + trailer) is none | some("," | "." | "but" | "because")
    if trailer == 0 or not is_last { return size }
    size = start + trailer
  }
}

// A remark ends wherever a plain yes or no would, as before "because", and in a few more places.
fn ends_sentence(remark: Remark, after: [Text], hunch: Hunch) -> Bool {
  match after {
    ["and", ..] => shares_subject(remark, after) or not goes_on_with_list(after)
    [",", word, "," | "and", ..] if words.adjectives.has(word) => not goes_on_with_list(after[2..])
    ["so" | "though" | "although" | "since" | "cause", ..] | ["even", "though", ..] => true
    else => ends_verdict(after, hunch) or not remark_list.starting(after).is_empty()
  }
}

// As the "and old" of "that's silly and old" does, which is one claim.
fn goes_on_with_list(after: [Text]) -> Bool {
  joint = after.find("and") else return false
  next = after[joint + 1..]
  after[..joint].all(word => word == words.pause or words.adjectives.has(word))
    and not is_sentence_over(after[joint..])
    and not says_nothing(before_first(next, ends_answer))
    and remark_list.starting(next[lead_size(next)..]).is_empty()
}

// Says whether the words are only filler, or a way to close a question.
pub fn says_nothing(piece: [Text]) -> Bool { is_filler(piece) or closer_at(piece) is not none }

// As in "that's silly and makes no sense".
pub fn shares_subject(remark: Remark, after: [Text]) -> Bool {
  after is ["and", verb, _, ..]
    and verbs.known(verb)?.form(clause.number_of([remark.subject])) == verb
}

// Counts the joints and the padding that the words start with.
pub fn lead_size(heard: [Text]) -> Int {
  claim 0 <= result <= heard.size

  var size = 0
  while size < heard.size {
    decreases heard.size - size

    size += padding_size(heard[size..]) else break
  }

  size
}

// These may lead to a remark, as well as all that may open an answer.
const paddings = personal_hedges.map(hedge => hedge + ["that"])
  + phrases("even though / so / then / really / honestly")

pub fn padding_size(heard: [Text]) -> Int? {
  require not heard.is_empty()
  claim if result is some(size) { 0 < size <= heard.size }

  if ends_remark(heard[0]) or chatter.is_pet_name(heard[0]) { return 1 }

  // The "that" of "I think that's silly" is the remark's own.
  if starting(heard, paddings) is some(phrase)
      and (phrase.last() != "that" or heard.get(3) is some("that" | "you" | "it" | "its")) {
    return phrase.size
  }

  size = try chatter.opening_size(heard)
  if heard[..size].any(word => words.is_because(word) or word is "yes" | "no") {
    none
  } else {
    size
  }
}
