// Takes each cause that's ruled out from an answer, so that it's neither a reason nor a denial.
import ./lead_ins { owns_next_not, without_lead_ins }
import ./words

// Drops each "not because B" or "it's not because B", as far as its punctuation or its "but". Each
// "because" that's left has lost its lead-in.
pub fn without_ruled_out(typed: [Text]) -> List<Text> {
  heard = without_lead_ins(typed)
  var kept = List<Text>(), is_ruled_out = false
  for at, word in heard {
    if words.is_mark(word) or word == "but" { is_ruled_out = false }
    if is_ruled_out { continue }
    if heard[at..] is ["not", "because", ..] and not owns_next_not(kept) {
      if kept.last() == "because" { _ = kept.pop() }
      is_ruled_out = true
    } else {
      kept.push(word)
    }
  }

  kept
}
