// Reads the words that open a correction, such as "no wait, I mean". It works on the line as typed,
// so that the rest can be heard just as a line of its own would be.
import unicode
import ./hedges
import ./verbs
import ./words

// Returns what follows the opening, if the line is a correction. Several openings count as one.
pub fn rest_of(line: Str) -> Str? {
  claim terminates

  var rest = try after_opening(line)
  if not has_words(rest) { return none }
  while after_opening(rest) is some(later) and has_words(later) {
    decreases rest.size

    rest = later
  }

  rest
}

pub fn is_only_opening(line: Str) -> Bool {
  after_opening(line) is some(rest) and not has_words(rest)
}

// The "that" of "I meant that the town is poor" goes with the opening, as it does with a hedge.
pub fn without_that(rest: Str) -> Str {
  later = after("that", rest) else return rest
  heard = words.split(rest)
  is_subject = heard is [_, next, ..] and verbs.known(next) is not none
  if is_subject or hedges.without_that(heard) == heard { rest } else { later }
}

fn after_opening(line: Str) -> Str? {
  claim if result is some(rest) { rest.size < line.size }

  apologized = after_apology(line)
  said = try after("i", apologized else line)
  if apologized is not none and after("mean", said) is some(rest) { return rest }

  meant = try after("meant", said)
  purpose = after("to", meant) else return meant

  // "I meant to pay them" is a reason, but "to-go" is another word.
  after("say", purpose) else if purpose.starts_with("-") { meant } else { none }
}

fn after_apology(line: Str) -> Str? {
  after("oops", line) else after("sorry", line) else after("wait", after("no", line) else line)
}

// Returns what follows the word, if the text starts with it in any case, or with punctuation first.
fn after(word: Str, text: Str) -> Str? {
  claim if result is some(rest) { rest.size <= text.size - word.size }

  start = unicode.split_prefix_where(text, c => is_gap(c)).1
  (typed, rest) = unicode.split_prefix_where(start, c => not is_gap(c))
  if typed.equals_no_case_ascii(word) { rest } else { none }
}

fn has_words(text: Str) -> Bool { text.chars.any(c => not is_gap(c)) }

fn is_gap(c: Char) -> Bool { c.is_space() or unicode.is_punctuation_or_symbol(c) }
