// Takes each cause that's ruled out from an answer, so that it's neither a reason nor a denial.
import unicode
import ./lead_ins { owns_next_not, without_lead_ins }
import ./words

// Drops each "not because B" or "it's not because B", as far as its punctuation or its "but", and
// any "or because C" after that. Each "because" that's left has lost its lead-in.
pub fn without_ruled_out(typed: [Text]) -> List<Text> {
  heard = without_lead_ins(typed)
  var kept = List<Text>(), is_ruled_out = false
  for at, word in heard {
    if word == "but" or (words.is_mark(word) and not adds_cause(heard[at..])) {
      is_ruled_out = false
    }

    if is_ruled_out { continue }
    if heard[at..] is ["not", "because", ..] and not owns_next_not(kept) {
      if kept.last() == "because" { _ = kept.pop() }
      is_ruled_out = true
    } else {
      kept.push(word)
    }
  }

  kept
}

// The words start with a mark. After a period, "Or maybe the fish left" rules nothing out.
fn adds_cause(heard: [Text]) -> Bool {
  heard.first_items(3).map(word => unicode.lower(word)) is [_, "nor", ..]
    | [",", "or", ..]
    | [".", "or", "because"]
}

// Says whether a cause that came right after these words would be ruled out.
pub fn rules_out_next(heard: [Text]) -> Bool {
  without_ruled_out(heard + ["because"]).last() != "because"
}
