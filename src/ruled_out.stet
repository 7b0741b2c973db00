// Takes each cause that's ruled out from an answer, so that it's neither a reason nor a denial.
import unicode
import ./clause
import ./doubts
import ./verbs
import ./words

// Drops each "not because B" or "it's not because B", as far as its punctuation or its "but".
pub fn without_ruled_out(heard: [Text]) -> List<Text> {
  var kept = List<Text>(), is_ruled_out = false
  for at, word in heard {
    if words.is_mark(word) or word == "but" { is_ruled_out = false }
    if is_ruled_out { continue }
    if heard[at..] is ["not", "because", ..] and not owns_next_not(without_lead_in(kept)) {
      kept = without_lead_in(kept)
      if kept.last() == "because" { _ = kept.pop() }
      is_ruled_out = true
    } else {
      kept.push(word)
    }
  }

  kept
}

// Drops a last "it is" or "that really is", along with its filler, if it starts a sentence.
fn without_lead_in(heard: [Text]) -> List<Text> {
  at = heard.find_last_where(word => unicode.lower(word) is "it" | "that" | "its") else return heard
  said = heard[at..].filter(word => word == "never" or not clause.is_adverb(word))
  start = heard[..at].find_last_where(word => words.is_joint(word) or word == "because") else -1
  is_lead_in = said.map(word => unicode.lower(word)) is ["it" | "that", "is"] | ["its"]
  if is_lead_in and doubts.is_filler(heard[start + 1..at]) { heard[..start + 1] } else { heard }
}

// The "not" of "they really do not because ..." belongs to its verb, and that of "why not" to its
// phrase.
fn owns_next_not(heard: [Text]) -> Bool {
  last = heard.last_where(word => not clause.is_adverb(word)) else return false
  last is "its" | "why" or (verbs.known(last) is some(verb) and verb.can_help())
}
