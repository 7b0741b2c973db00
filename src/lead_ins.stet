// Takes out the words that only lead into a "because", such as "it was mostly". They look like a
// short answer or a claim, and are neither.
import unicode
import ./clause
import ./doubts
import ./words

// These are about the "because" after them, even at the end of a claim.
const qualifiers = words.set("just only simply mostly mainly partly largely really actually")

pub fn without_lead_ins(heard: [Text]) -> List<Text> {
  var kept = List<Text>()
  for at, word in heard {
    if word == "because" {
      is_closer = kept.last() == "just" and doubts.closer_at(heard[at - 1..]) is not none
      kept = without_lead_in(kept)
      if is_closer { kept.push("just") }
    }

    kept.push(word)
  }

  kept
}

// `heard` is all that comes before the "because".
fn without_lead_in(heard: [Text]) -> List<Text> {
  start = (heard.find_last_where(word => is_boundary(word)) else -1) + 1
  if is_lead_in(heard[start..]) {
    // "A and it's because B" explains A, where "A and because B" would be a second reason.
    before = heard[..start].strip_suffix(["and"]) else heard[..start]
    if doubts.is_filler(before) { return [] }
    return before + heard[start..].filter(word => word == "also")
  }

  end = (heard.find_last_where(word => not qualifiers.has(word)) else -1) + 1
  if heard[..end].last() == "not" { heard } else { heard[..end] }
}

fn is_boundary(word: Str) -> Bool { words.is_mark(word) or word is "and" | "but" | "because" }

// Says whether the words are only an "it is" or the like, with its filler and its adverbs.
fn is_lead_in(said: [Text]) -> Bool {
  lowered = said.map(word => unicode.lower(word))
  at = lowered.find_last_where(word => word is "it" | "that" | "this" | "its") else return false
  bare = lowered[at..].filter(word => not is_stress(word))
  is_stump = bare is ["its"] | [_, "is" | "was"] | [_, "must" | "might" | "may" | "could", "be"]
  is_stump and doubts.is_filler(said[..at])
}

fn is_stress(word: Str) -> Bool {
  qualifiers.has(word) or (clause.is_adverb(word) and word != "never")
}
