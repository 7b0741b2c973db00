// Takes out the words that only lead into a "because", such as "it was mostly". They look like a
// short answer or a claim, and are neither.
import unicode
import ./chatter { phrases, starting }
import ./clause
import ./clause_ends { ends_lead_in, is_joint }
import ./closers { closer_at }
import ./filler { is_filler }
import ./verbs
import ./words

// These are about the "because" after them, even at the end of a claim.
const qualifiers = words.set("just only simply mostly mainly partly largely really actually")

// Leaves a bare "because" where a cause is given, and "not because" where one is ruled out.
pub fn without_lead_ins(heard: [Text]) -> List<Text> {
  var kept = List<Text>(), has_more_causes = false
  for at, word in heard {
    if word == "because" {
      has_no_cause = closer_at(["just"] + heard[at..]) is not none
      is_closer = kept.last() == "just" and has_no_cause
      lead_in = lead_in_at_end(kept)
      is_one_of_more = is_not_just(lead_in.said) and not has_no_cause
      kept = lead_in.before
      is_apart = kept.last() is some(last) and is_joint(last)
      if lead_in.said.has("not") and not is_one_of_more {
        kept.push("not")
      } else if is_closer {
        kept.push("just")
      } else if lead_in.said.has("also") or (has_more_causes and is_apart) {
        kept.push("also")
      }

      has_more_causes = is_one_of_more or (has_more_causes and not is_apart)
    }

    kept.push(word)
  }

  kept
}

pub fn is_not_just(said: [Text]) -> Bool { said is [.., "not", "just" | "only" | "simply"] }

// `said` may be empty. It's in lower case, with "not" for a last "never".
data LeadIn { before: List<Text>, said: List<Text> }

// `heard` is all that comes before the "because".
fn lead_in_at_end(heard: [Text]) -> LeadIn {
  start = (heard.find_last_where(word => ends_lead_in(word)) else -1) + 1
  var said = heard[start..].map(word => unicode.lower(word))
  if said.last() == "never" { said[said.size - 1] = "not" }
  if is_stump(said) {
    // "A and it's because B" explains A, where "A and because B" would be a second reason.
    before = heard[..start].strip_suffix(["and"]) else heard[..start]
    return LeadIn { before, said }
  }

  for at in 0..said.size {
    if is_tied_denial(said[at..]) {
      return LeadIn { before: heard[..start + at], said: said[at..] }
    }
  }

  var end = (heard.find_last_where(word => not qualifiers.has(word)) else -1) + 1
  if heard[..end].last() == "not" and not owns_next_not(heard[..end - 1]) { end -= 1 }
  LeadIn { before: heard[..end], said: heard[end..] }
}

const ties = phrases("so / though / although / even though / i am sure / i know / i believe")

// As in "so it's not" and "though I'm sure it wasn't", which only lead to a cause that's ruled out.
fn is_tied_denial(said: [Text]) -> Bool {
  var rest = said
  while starting(rest, ties) is some(tie) {
    decreases rest.size

    rest = rest[tie.size..]
  }

  rest.size < said.size and rest.has("not") and not is_not_just(rest) and is_stump(rest)
}

// Words such as "I don't think it's just", which begin at `start`, and mean "that is not just".
// Unlike an "I doubt", an "I don't think" can also be a no.
pub data Disbelief { start: Int, meant: List<Text>, is_no: Bool }

// `heard` is all that comes before a "because".
pub fn disbelief_at_end(heard: [Text]) -> Disbelief? {
  claim if result is some(found) { 0 <= found.start < heard.size }

  start = try heard.find_last_where(word => word == "i")
  said = heard[start..].map(word => unicode.lower(word))
  at = try said.find_last_where(word => is_pointer(word))
  (thought, stump) = (said[..at].strip_suffix(["that"]) else said[..at], said[at..])
  if not is_stump(stump) or stump.any(word => word is "not" | "never") { return none }

  // "I don't just think it's because B" gives B.
  if thought is [.., "not", "just", _] { return none }
  bare = thought.filter(word => word is not "really" | "honestly" | "actually" | "just" | "still")
  is_no = bare is ["i", "do", "not", "think" | "believe" | "suppose"]
  if not is_no and bare != ["i", "doubt"] { return none }

  limit = stump.last_items(1).filter(word => qualifiers.has(word))
  Disbelief { start, meant: words.list("that is not") + limit, is_no }
}

fn is_pointer(word: Str) -> Bool { word is "it" | "that" | "this" | "its" }

// Says whether the words are only an "it is" or the like, with its filler, adverbs and "not". That
// of "I don't know why it is" belongs to the doubt.
fn is_stump(said: [Text]) -> Bool {
  at = said.find_last_where(word => is_pointer(word)) else return false
  bare = said[at..].filter(word => {
    word == "never" or not (qualifiers.has(word) or clause.is_adverb(word) or word == "not")
  })

  has_only_be =
    bare is ["its"] | [_, "is" | "was"] | [_, "must" | "might" | "may" | "can" | "could", "be"]
  has_only_be and is_filler(said[..at]) and not said.has("why")
}

// The "not" of "they really do not because ..." belongs to its verb, and that of "why not" to its
// phrase.
pub fn owns_next_not(heard: [Text]) -> Bool {
  last = heard.last_where(word => not clause.is_adverb(word)) else return false
  last is "its" | "why" or (verbs.known(last) is some(verb) and verb.can_help())
}
