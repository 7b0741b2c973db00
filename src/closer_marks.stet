// Rewrites the looser ways to set a closer apart, such as brackets and "though".
import ./clause_ends { is_though }
import ./closers { is_aside, pieces }
import ./filler { is_filler }
import ./words

// Returns the words with a plain mark or a "but" beside each closer. In `spaced_out`, brackets and
// punctuation with no space after it are marks too. They count only in a line where they set a
// closer apart, as in "no idea...people like it".
pub fn with_closers_apart(typed: [Text], spaced_out: List<Text>?) -> List<Text> {
  heard = with_buts(typed)
  spaced = with_buts(spaced_out else return heard)
  has_closer = pieces(spaced).any(piece => piece.is_closer())
  if has_closer and asides(spaced) != asides(heard) { spaced } else { heard }
}

fn asides(heard: [Text]) -> List<[Text]> {
  pieces(heard).filter(piece => piece.is_closer() or is_filler(piece.said)).map(piece => piece.said)
}

// Turns each "though" or "although" that sets a closer apart into a "but".
fn with_buts(heard: [Text]) -> List<Text> {
  all = pieces(heard)
  var turned = List<Text>()
  for at, piece in all {
    is_apart = is_aside(all, at) or (at > 0 and is_aside(all, at - 1))
    for word in piece.lead {
      if not is_apart or word != "even" {
        turned.push(if is_apart and is_though(word) { "but" } else { word })
      }
    }

    // In "Although I don't know why it's there, people like it", the comma ends the doubt.
    is_opening = at == 0 or piece.lead.has(words.stop)
    if is_opening
        and piece.lead is [.., "though" | "although"]
        and piece.said.find(words.pause) is some(comma) {
      turned.append(piece.said[..comma + 1] + ["but"] + piece.said[comma + 1..])
    } else {
      turned.extend(piece.said)
    }
  }

  turned
}
