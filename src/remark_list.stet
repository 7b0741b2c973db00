// The sentences that count as a remark. Words can't always tell one from a reason, so this list is
// the limit.
import unicode
import ./words

// `size` counts its words.
pub data Remark { subject: Text, size: Int }

const stresses = words.set("so very really exactly")

// Returns each remark that the words start with, from the shortest.
pub fn starting(heard: [Text]) -> List<Remark> {
  claim every remark in result { 2 <= remark.size <= heard.size }

  subject = heard.first() else return []
  if subject is not "that" | "you" | "it" | "its" { return [] }

  var found = List<Remark>(), is_denied = false
  var said = words.list(if subject == "its" { "it is" } else { subject })
  for at in 1..heard.size {
    word = unicode.lower(heard[at])
    is_repeated = stresses.has(heard[at - 1]) and heard.get(at + 1) == heard[at - 1]
    if word == "not" and not is_denied {
      is_denied = true
    } else if not stresses.has(word) and not (word == words.pause and is_repeated) {
      said.push(word)
    }

    if said.size > max_words { break }
    if word is not "not" | "so" | "," and is_listed(said) {
      found.push(Remark { subject: said[0], size: at + 1 })
    }
  }

  found
}

// The longest is "that is a good idea".
const max_words = 5

// The words have lost their "not", their "very" and the like.
fn is_listed(said: [Text]) -> Bool {
  match said {
    ["that" | "you", "is" | "are", quality] =>
      quality is "right" | "true" | "correct" | "wrong" | "silly" | "ridiculous" | "smart" | "close"
    ["that", "is", "a", "good", "idea" | "guess" | "try"] => true
    ["it", "is", "true"] | ["it", "is", "something", "else"] => true
    ["that", "makes", "sense"] | ["that", "does", "make", "sense"] => true
    ["that", "makes", "no", "sense"] => true
    ["you", "got", "it"] | ["you", "have", "got", "it"] | ["you", "did", "get", "it"] => true
    else => false
  }
}
