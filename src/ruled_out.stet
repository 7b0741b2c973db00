// Takes each cause that's ruled out from an answer, so that it's neither a reason nor a denial.
import unicode
import ./fact { Fact }
import ./lead_ins { disbelief_at_end, owns_next_not, without_lead_ins }
import ./sifting { sift }
import ./words

// Puts "that's not because" for "I don't think it's because", and words a list of ruled-out causes
// with "not" and "or". If she has offered an idea about `idea_about`, a line that opens with "I
// don't think it's because" is also a no.
pub fn with_plain_nots(heard: [Text], idea_about: Fact?) -> List<Text> {
  var kept = List<Text>()
  for at, word in heard {
    if word == "because" and disbelief_at_end(kept) is some(found) {
      kept.truncate(found.start)
      if found.is_no and idea_about is some(asked) and sift(kept, asked).core.is_empty() {
        kept.append(["no", words.pause])
      }

      kept.extend(found.meant)
    }

    kept.push(in_list(kept, heard[at..]) else word)
  }

  kept
}

// Returns what to put for the first of the words, if it's the "neither" of "neither because A nor
// because B", or the first comma of "not because A, because B, or because C".
fn in_list(before: [Text], heard: [Text]) -> Str? {
  [first, "because", ..] = heard else return none
  sentence = heard[..(heard.find_where(word => word is "." | "but") else heard.size)]
  has_more = any at in 0..sentence.size { sentence[at..] is ["or" | "nor", "because", ..] }
  if unicode.lower(first) == "neither" and sentence.has("nor") { return "not" }
  if first == words.pause and has_more and rules_out_next(before + ["or"]) { "or" } else { none }
}

// Drops each "not because B" or "it's not because B", as far as its punctuation or its "but", and
// any "or because C" after that. Each "because" that's left has lost its lead-in.
pub fn without_ruled_out(typed: [Text]) -> List<Text> {
  heard = without_lead_ins(typed)
  var kept = List<Text>(), is_ruled_out = false
  for at, word in heard {
    if word == "but" or (words.is_mark(word) and not adds_cause(heard[at..])) {
      is_ruled_out = false
    }

    if is_ruled_out { continue }
    if heard[at..] is ["not", "because", ..] and not owns_next_not(kept) {
      if kept.last() == "because" { _ = kept.pop() }
      is_ruled_out = true
    } else {
      kept.push(word)
    }
  }

  kept
}

// The words start with a mark. After a period, "Or maybe the fish left" rules nothing out.
fn adds_cause(heard: [Text]) -> Bool {
  heard.first_items(3).map(word => unicode.lower(word)) is [_, "nor", ..]
    | [",", "or", ..]
    | [".", "or", "because"]
}

// Says whether a cause that came right after these words would be ruled out.
pub fn rules_out_next(heard: [Text]) -> Bool {
  without_ruled_out(heard + ["because"]).last() != "because"
}
