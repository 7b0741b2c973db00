// Takes out each remark on her idea or her guess, such as "that's silly", so that it can't become a
// reason, and no pronoun can point to it.
import ./chatter { without_tail }
import ./clause { parse }
import ./clause_ends { before_first, ends_answer, ends_remark }
import ./hunch { Hunch }
import ./remark_bounds { lead_size, padding_size, remark_at, says_nothing, shares_subject }
import ./remark_list { Remark }
import ./stances
import ./stock_answers { lone_padded_yes }
import ./verbs { is_report }
import ./verdict
import ./whole_claim { said_back }
import ./words

// `heard` is the whole line. Only to an idea can a remark be a verdict.
pub fn without_remarks(heard: [Text], hunch: Hunch, is_idea: Bool) -> List<Text> {
  var kept = List<Text>(), rest = copy heard
  while not rest.is_empty() {
    decreases rest.size

    start = lead_size(rest)
    if remark_at(rest[start..], hunch) is some(remark) {
      end = start + remark.size
      is_yes = if is_idea { remark.is_yes } else { none }
      if in_place_of(kept, rest[..start], rest[start..end], is_yes, hunch) is some(left) {
        kept.append(left)
        rest = sequel(rest[..start], remark, rest[end..])
        continue
      }
    }

    kept.push(rest.remove(0))
  }

  kept
}

// Returns what's left of a remark and the `lead` to it, which is a plain yes or no if it gives a
// verdict that's news, and otherwise nothing. Returns none if it has to stay as it is.
fn in_place_of(
  before: [Text],
  lead: [Text],
  said: [Text],
  is_yes: Bool?,
  hunch: Hunch,
) -> List<Text>? {
  // "I think so" looks like padding, but it's a verdict.
  if before.is_empty() and not lead.has("so") { return lead + [plain_verdict(try is_yes)] }
  if not is_apart(before, lead, hunch) { return none }

  given = verdict.given_before(before, lead + said, hunch)
  maybes = lead.filter(word => chatter.is_maybe(word))
  if is_yes is some(meant) and (given != meant or not maybes.is_empty()) {
    // With a period, it can't be taken for a part of the reason for an earlier verdict.
    mark = if given is none and not lead.has(words.stop) { words.pause } else { words.stop }
    return words.list(mark) + maybes + [plain_verdict(meant)]
  }

  if given is none or is_her_claim(said, hunch) { none } else { [] }
}

fn plain_verdict(is_yes: Bool) -> Text {
  if is_yes { "yes" } else { "no" }
}

// As "you are silly" is, if she asked whether it's because she's silly.
fn is_her_claim(said: [Text], hunch: Hunch) -> Bool {
  said_back(without_tail(said), hunch) is not none
}

// Says whether a sentence of its own starts after `lead`, which has only joints and padding.
fn is_apart(before: [Text], lead: [Text], hunch: Hunch) -> Bool {
  // The "maybe" of "no, maybe, that's silly" is about the no.
  last_mark = lead.find_last_where(word => words.is_mark(word))
  if lead[..(last_mark else 0)].any(word => chatter.is_maybe(word)) { return false }
  if lead.first() == words.stop { return true }

  sentence = before[(before.find_last_where(word => word == words.stop) else -1) + 1..]
  piece = sentence[(sentence.find_last_where(word => ends_remark(word)) else -1) + 1..]
  because = sentence.find_last_where(word => words.is_because(word))
  if because is some(at) and lead_size(sentence[at + 1..]) == sentence.size - at - 1 {
    return false
  }

  match lead {
    [",", ..] => chatter.without_openings(piece).first() is not some("if" | "when")
    ["but" | "though" | "although" | "even", ..] => true
    ["and" | "also", ..] if sentence.has("because") => false
    ["so", ..] if is_report(piece.last() else "") => false  // As in "I said so".
    // The "honey" of "wax and honey, that's silly" is no padding.
    ["and" | "also" | "so", ..] =>
      last_mark is none and (is_answer(piece, hunch) or says_nothing(piece) or has_claim(sentence))
    [name] if chatter.is_pet_name(name) =>
      is_answer(piece, hunch) or lone_padded_yes(piece) is not none
    else => lead.is_empty() and is_answer(piece, hunch)
  }
}

// Says whether the words are only a yes or a no, such as "well no it isn't".
fn is_answer(piece: [Text], hunch: Hunch) -> Bool {
  var rest = piece
  while not rest.is_empty() {
    decreases rest.size

    answer = stances.answer_at(rest, :opening, hunch)
    if answer?.size == rest.size { return true }
    rest = rest[(answer?.size else padding_size(rest) else break)..]
  }

  false
}

// There's none yet before the "and" of "Grandma and you are smart".
fn has_claim(sentence: [Text]) -> Bool {
  sentence.split_where(word => ends_remark(word)).any(piece => parse(piece) is not none)
}

// Returns the words after a remark, with one mark in place of it and its `lead`.
fn sequel(lead: [Text], remark: Remark, after: [Text]) -> List<Text> {
  claim result.size <= lead.size + after.size + 1

  if shares_subject(remark, after) { return [words.stop, remark.subject] + after[1..] }
  end = after.find_where(word => not ends_remark(word) and word != "even") else return []
  start = if after[..end].last() == "even" { end - 1 } else { end }
  (joints, next) = (after[..start], after[start..])
  mark = if lead.has(words.stop) or joints.has(words.stop) { words.stop } else { words.pause }

  // In "No, it's old. That's silly because it's slow", both explain the no.
  if lead.has(words.stop) and after[0] == "because" { return [mark, "and"] + after }

  // An "and" or a "though" that only tied a sentence to the remark goes with it.
  piece = before_first(next[lead_size(next)..], ends_answer)
  is_own = next[0] != "because" and (parse(piece) is not none or says_nothing(piece))
  ties = joints.filter(word => word is "but" | "also" or (word == "and" and not is_own))
  [mark] + ties + next
}
