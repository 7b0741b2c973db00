// The sentences that count as a remark. Words can't always tell one from a reason, so this list is
// the limit.
import unicode
import ./words

// `size` counts its words, and `is_yes` is any verdict that it gives on an idea.
pub data Remark { subject: Text, size: Int, is_yes: Bool? }

const stresses = words.set("so very really exactly")

// Returns each remark that the words start with, from the shortest.
pub fn starting(heard: [Text]) -> List<Remark> {
  claim every remark in result { 2 <= remark.size <= heard.size }

  subject = heard.first() else return []
  if subject is not "that" | "you" | "it" | "its" { return [] }

  var found = List<Remark>(), is_denied = false
  var said = words.list(if subject == "its" { "it is" } else { subject })
  for at in 1..heard.size {
    word = unicode.lower(heard[at])
    is_repeated = stresses.has(heard[at - 1]) and heard.get(at + 1) == heard[at - 1]
    if word == "not" and not is_denied {
      is_denied = true
    } else if not stresses.has(word) and not (word == words.pause and is_repeated) {
      said.push(word)
    }

    if said.size > max_words { break }
    if word is not "not" | "so" | "," and sense_of(said) is some(sense) {
      found.push(Remark { subject: said[0], size: at + 1, is_yes: verdict_of(sense, is_denied) })
    }
  }

  found
}

// The longest is "that is a good idea".
const max_words = 5

type Sense = right | wrong | neither

// The words have lost their "not", their "very" and the like.
fn sense_of(said: [Text]) -> Sense? {
  match said {
    ["that" | "you", "is" | "are", "right" | "true" | "correct"] | ["it", "is", "true"] => :right
    ["you", "got", "it"] | ["you", "have", "got", "it"] | ["you", "did", "get", "it"] => :right
    ["that" | "you", "is" | "are", "wrong"] => :wrong
    ["that" | "you", "is" | "are", "silly" | "ridiculous" | "smart" | "close"] => :neither
    ["that", "is", "a", "good", "idea" | "guess" | "try"] => :neither
    ["it", "is", "something", "else"] => :neither
    ["that", "makes", "sense"] | ["that", "does", "make", "sense"] => :neither
    ["that", "makes", "no", "sense"] => :neither
    else => none
  }
}

table verdict_of(sense: Sense, is_denied: Bool) -> Bool? {
  :right | false => true
  :right | true  => false
  :wrong | false => false
  _      | _     => none
}
