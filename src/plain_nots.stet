// Puts "not because" for the other ways to rule a cause out.
import unicode
import ./fact { Fact }
import ./lead_ins { disbelief_at_end }
import ./ruled_out { rules_out_next }
import ./sifting { sift }
import ./words

// Puts "that's not because" for "I don't think it's because", and words a list of ruled-out causes
// with "not" and "or". If she has offered an idea about `idea_about`, a line that opens with "I
// don't think it's because" is also a no.
pub fn with_plain_nots(heard: [Text], idea_about: Fact?) -> List<Text> {
  var kept = List<Text>()
  for at, word in heard {
    if word == "because" and disbelief_at_end(kept) is some(found) {
      kept.truncate(found.start)
      if found.is_no and idea_about is some(asked) and sift(kept, asked).core.is_empty() {
        kept.append(["no", words.pause])
      }

      kept.extend(found.meant)
    }

    kept.push(in_list(kept, heard[at..]) else word)
  }

  kept
}

// Returns what to put for the first of the words, if it's the "neither" of "neither because A nor
// because B", or the first comma of "not because A, because B, or because C".
fn in_list(before: [Text], heard: [Text]) -> Str? {
  [first, "because", ..] = heard else return none
  sentence = heard[..(heard.find_where(word => word is "." | "but") else heard.size)]
  has_more = any at in 0..sentence.size { sentence[at..] is ["or" | "nor", "because", ..] }
  if unicode.lower(first) == "neither" and sentence.has("nor") { return "not" }
  if first == words.pause and has_more and rules_out_next(before + ["or"]) { "or" } else { none }
}
