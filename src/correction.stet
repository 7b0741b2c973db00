// Reads the words that open a correction, such as "no wait, I mean". It works on the line as typed,
// so that the rest can be heard just as a line of its own would be.
import unicode

const apologies = ["oops", "sorry", "wait", "no wait"]

// Returns what follows the opening, if the line is a correction. Several openings count as one.
pub fn rest_of(line: Str) -> Str? {
  claim terminates

  var rest = try after_opening(line)
  if not has_words(rest) { return none }
  while after_opening(rest) is some(later) and has_words(later) {
    decreases rest.size

    rest = later
  }

  rest
}

pub fn is_only_opening(line: Str) -> Bool {
  after_opening(line) is some(rest) and not has_words(rest)
}

fn after_opening(line: Str) -> Str? {
  claim if result is some(rest) { rest.size < line.size }

  for apology in apologies {
    said = after(apology, line) else continue
    return after("i mean", said) else after_i_meant(said)
  }

  after_i_meant(line)
}

fn after_i_meant(said: Str) -> Str? {
  rest = try after("i meant", said)
  if after("to say", rest) is some(later) { return later }

  // "I meant to pay them" is a reason, but "to-go" is another word.
  if after("to", rest) is some(later) and not later.starts_with("-") { none } else { rest }
}

// Returns what follows the phrase, if the text starts with its words in any case and punctuation.
fn after(phrase: Str, text: Str) -> Str? {
  var rest = text
  for word in phrase.words() {
    start = unicode.split_prefix_where(rest, c => is_gap(c)).1
    (typed, later) = unicode.split_prefix_where(start, c => not is_gap(c))
    if not typed.equals_no_case_ascii(word) { return none }
    rest = later
  }

  rest
}

fn has_words(text: Str) -> Bool { text.chars.any(c => not is_gap(c)) }

fn is_gap(c: Char) -> Bool { c.is_space() or unicode.is_punctuation_or_symbol(c) }
