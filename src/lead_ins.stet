// Takes out the words that only lead into a "because", such as "it was mostly". They look like a
// short answer or a claim, and are neither.
import unicode
import ./clause
import ./doubts
import ./verbs
import ./words

// These are about the "because" after them, even at the end of a claim.
const qualifiers = words.set("just only simply mostly mainly partly largely really actually")

// Leaves a bare "because" where a cause is given, and "not because" where one is ruled out.
pub fn without_lead_ins(heard: [Text]) -> List<Text> {
  var kept = List<Text>(), has_more_causes = false
  for at, word in heard {
    if word == "because" {
      has_no_cause = doubts.closer_at(["just"] + heard[at..]) is not none
      is_closer = kept.last() == "just" and has_no_cause
      lead_in = lead_in_at_end(kept)
      is_one_of_more = is_not_just(lead_in.said) and not has_no_cause
      kept = lead_in.before
      is_apart = kept.last() is some(last) and words.is_joint(last)
      if lead_in.said.has("not") and not is_one_of_more {
        kept.push("not")
      } else if is_closer {
        kept.push("just")
      } else if lead_in.said.has("also") or (has_more_causes and is_apart) {
        kept.push("also")
      }

      has_more_causes = is_one_of_more or (has_more_causes and not is_apart)
    }

    kept.push(word)
  }

  kept
}

fn is_not_just(said: [Text]) -> Bool { said is [.., "not", "just" | "only" | "simply"] }

// `said` may be empty. It's in lower case, with "not" for a last "never".
data LeadIn { before: List<Text>, said: List<Text> }

// `heard` is all that comes before the "because".
fn lead_in_at_end(heard: [Text]) -> LeadIn {
  start = (heard.find_last_where(word => is_boundary(word)) else -1) + 1
  var said = heard[start..].map(word => unicode.lower(word))
  if said.last() == "never" { said[said.size - 1] = "not" }
  if is_stump(said) {
    // "A and it's because B" explains A, where "A and because B" would be a second reason.
    before = heard[..start].strip_suffix(["and"]) else heard[..start]
    return LeadIn { before, said }
  }

  var end = (heard.find_last_where(word => not qualifiers.has(word)) else -1) + 1
  if heard[..end].last() == "not" and not owns_next_not(heard[..end - 1]) { end -= 1 }
  LeadIn { before: heard[..end], said: heard[end..] }
}

fn is_boundary(word: Str) -> Bool { words.is_mark(word) or word is "and" | "but" | "because" }

// Says whether the words are only an "it is" or the like, with its filler, adverbs and "not". That
// of "I don't know why it is" belongs to the doubt.
fn is_stump(said: [Text]) -> Bool {
  at = said.find_last_where(word => word is "it" | "that" | "this" | "its") else return false
  bare = said[at..].filter(word => {
    word == "never" or not (qualifiers.has(word) or clause.is_adverb(word) or word == "not")
  })

  has_only_be =
    bare is ["its"] | [_, "is" | "was"] | [_, "must" | "might" | "may" | "can" | "could", "be"]
  has_only_be and doubts.is_filler(said[..at]) and not said.has("why")
}

// The "not" of "they really do not because ..." belongs to its verb, and that of "why not" to its
// phrase.
pub fn owns_next_not(heard: [Text]) -> Bool {
  last = heard.last_where(word => not clause.is_adverb(word)) else return false
  last is "its" | "why" or (verbs.known(last) is some(verb) and verb.can_help())
}
