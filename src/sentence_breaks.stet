// Divides the words of an answer into sentences.
import ./clause { parse }
import ./clause_ends { before_first, is_joint }
import ./fact { Fact }
import ./second_verb
import ./short_answer
import ./verbs
import ./words

// Splits "it is big and people like it", but not "it is big and red".
pub fn sentences(heard: [Text], question: Fact) -> List<List<Text>> {
  claim every sentence in result { not sentence.is_empty() }

  var found = List<List<Text>>(), joints = List<Text>()
  for piece in without_yes_or_no(heard).chunks_by(word => is_joint(word)) {
    if is_joint(piece[0]) {
      joints = piece
    } else if not found.is_empty()
        and short_answer.read_about(found[found.size - 1] + piece, question) is not none {
      found[found.size - 1].append(piece)  // "It is, really" is one answer.
    } else if found.is_empty() or joints.has(words.stop) {
      found.push(piece)
    } else if not is_mid_verb(joints, piece)
        and new_sentence(found[found.size - 1], joints, piece) is some(sentence) {
      found.push(sentence)
    } else {
      // An "if" needs its commas, to show where its condition ends.
      edit last = found[found.size - 1]
      is_if = last.first() is some("if" | "when")
      last.append(joints.filter(word => is_if or not words.is_mark(word)) + piece)
    }
  }

  found
}

// As in "cows can also eat grass".
fn is_mid_verb(joints: [Text], piece: [Text]) -> Bool {
  first = piece.first() else return false
  joints == ["also"] and (verbs.known(first) is not none or clause.is_adverb(first))
}

// Drops each yes or no that opens a sentence, and is set apart from the rest of it.
fn without_yes_or_no(heard: [Text]) -> List<Text> {
  var kept = List<Text>()
  for at, word in heard {
    is_opening = kept.last_where(before => before != words.pause) is none | some(".")
    is_apart = heard.get(at + 1) is none | some("," | ".")
    if not (is_opening and is_apart and short_answer.yes_or_no.has(word)) { kept.push(word) }
  }

  kept
}

// Returns the sentence that `piece` makes, unless it only goes on with the one before it. In
// "lobsters are red and have claws", it borrows the subject.
pub fn new_sentence(before: [Text], joints: [Text], piece: [Text]) -> List<Text>? {
  require not piece.is_empty()

  verb = verbs.known(piece[0])
    else return if is_sentence(before) and is_sentence(piece) { copy piece } else { none }
  earlier = try parse(before)
  shares_subject = piece.size > 1 and piece[0] == verb.form(earlier.person)
  if not shares_subject or earlier.is_denied { return none }

  is_apart = joints.has("but") or joints.has(words.stop)
  if is_apart or second_verb.is_own_claim(earlier, piece[0]) {
    earlier.subject + piece
  } else {
    none
  }
}

fn is_sentence(heard: [Text]) -> Bool {
  parse(heard) is not none or short_answer.read(short_answer.without_time(heard)) is not none
}

// Says whether the sentence before these words is over, and leads to no result.
pub fn is_sentence_over(after: [Text]) -> Bool {
  start = after.find_where(word => not is_joint(word)) else return true
  next = after[start..]
  if next[0] is "because" | "so" { return next[0] == "because" }
  start > 0 and (after[..start].has(words.stop) or is_sentence(before_first(next, is_joint)))
}
