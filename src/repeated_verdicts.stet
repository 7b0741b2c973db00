// Takes out the words that only give a verdict again, so that it can't become its own reason.
import ./chatter
import ./clause_ends { before_first, ends_answer, ends_claim, is_joint }
import ./closers { closer_at }
import ./hunch { Hunch }
import ./ruled_out { without_ruled_out }
import ./sentence_breaks { is_sentence_over }
import ./stances
import ./stock_answers { agreement_size, lone_padded_yes }
import ./words

// `heard` is all that follows the verdict.
pub fn without_repeats(heard: [Text], is_yes: Bool, hunch: Hunch) -> List<Text> {
  var kept = List<Text>(), rest = heard
  while rest is [word, ..] {
    decreases rest.size

    if repeat_after(kept.last() else words.pause, rest, is_yes, hunch) is some(size) {
      rest = rest[size..]
      if kept.last() == "because" { _ = kept.pop() }

      // In "No, it's old. It isn't lucky because it's slow", both explain the no.
      if kept.last() == words.stop and rest.first() == "because" { kept.push("and") }
    } else {
      kept.push(word)
      rest = rest[1..]
    }
  }

  kept
}

// If the words start with a repeat, returns its size, along with that of any padding before it.
fn repeat_after(joint: Str, heard: [Text], is_yes: Bool, hunch: Hunch) -> Int? {
  claim if result is some(size) { 0 < size <= heard.size }

  if not ends_claim(joint) { return none }

  // One word after "and" ends a list, as in "it's loud and wrong".
  if joint == "and" and before_first(heard, ends_answer).size == 1 { return none }
  var start = 0
  while start < heard.size {
    decreases heard.size - start

    if repeat_size(joint, heard[start..], is_yes, hunch) is some(size) { return start + size }
    if is_joint(heard[start]) and start == 0 { return none }
    padding = if heard[start] == "so" { 1 } else { try chatter.opening_size(heard[start..]) }
    if heard[start..][..padding].any(word => word == words.stop or words.is_because(word)) {
      return none
    }

    start += padding
  }

  none
}

fn repeat_size(joint: Str, heard: [Text], is_yes: Bool, hunch: Hunch) -> Int? {
  claim if result is some(size) { 0 < size <= heard.size }

  if agreement_size(heard, hunch) is some(size) { return size }
  if is_yes and lone_padded_yes(heard) is some(size) { return size }
  answer = try stances.answer_at(heard, :opening, hunch)
  if answer.stance != stances.of_verdict(is_yes) { return none }

  // "It isn't because it's old" rules out a cause, but "not really" is a whole no.
  after = heard[answer.size..]
  rules_out = after.first() == "because" and without_ruled_out(heard[..answer.size + 1]).is_empty()
  if rules_out and heard is not ["not", "really", ..] { return none }

  is_repeat = if answer.is_stock {
    joint != "because" or closer_at(heard) is none  // "Because why not" closes the claim.
  } else {
    // "Because it isn't lucky" is a real circle. "It's lucky and fast" and "it's slow so it won't
    // win" say more than the claim.
    joint != "because"
      and (after.first() is not some("and" | "or") or is_sentence_over(after))
      and not heard[..answer.size].has("so")
  }

  if is_repeat { answer.size } else { none }
}
