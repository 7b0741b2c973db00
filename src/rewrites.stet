// Puts a line into the few plain wordings that the rest of the program reads.
import unicode
import ./closer_marks { with_closers_apart }
import ./plain_nots { with_plain_nots }
import ./question { Question }
import ./remarks { without_remarks }
import ./results { with_so }
import ./tags
import ./words

// The spec asks for short sentences.
const max_words = 50

// Tags don't count toward that limit, and nor does a word that a mark joins to another. This leaves
// room for as many of those again, and bounds the work of looking for them.
const max_pieces = 2 * max_words

pub fn is_too_long(line: Str) -> Bool { unicode.words(line).size > max_words }

pub fn without_tags(line: Str) -> Text { tags.without_tags(line, max_pieces) }

pub data Wordings {
  plain: List<Text>,         // This has had every rewrite, and an answer is read from it.
  with_remarks: List<Text>,  // This has had all but the last.
  spaced: List<Text>?,       // This has had none, but is divided at marks that had no space.
}

// `typed` has the words of the line, which has lost its tags.
pub fn wordings_of(line: Str, typed: [Text], question: Question) -> Wordings {
  // The marks come first, since the other rewrites go by where a clause ends.
  spaced = spaced_words(line)
  marked = with_closers_apart(typed, spaced)

  // To put ", so" for an "and now", she reads the rest as an answer, which needs its nots plain.
  idea_about = if question is :idea(idea) { copy idea.asked } else { none }
  with_remarks = with_so(with_plain_nots(marked, idea_about), question.claims())

  // Remarks go last, since it may take that ", so" or a plain no to set one apart.
  plain = if question.hunch() is some(hunch) {
    without_remarks(with_remarks, hunch, is_idea: question is :idea(_))
  } else {
    copy with_remarks
  }

  Wordings { plain, with_remarks, spaced }
}

// Returns none if the line needs no more spaces, or would break into too many words.
pub fn spaced_words(line: Str) -> List<Text>? {
  spaced = try words.spaced_out(line)
  if unicode.words(spaced).size > max_pieces { none } else { words.split(spaced) }
}
