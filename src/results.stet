// Puts ", so" for the other ways to lead to a result, such as "that's why".
import ./chatter { phrases, starting, without_padding }
import ./clause { parse }
import ./clause_ends { is_joint }
import ./closers { closer_at }
import ./fact { Fact }
import ./filler { is_filler }
import ./hedges { without_last_hedge }
import ./restated { opens_with_question }
import ./verbs { is_report }
import ./words

const therefores = phrases("that is why / which is why / therefore")

// `asked` has the claim that she asked about, or the two verdicts on her guess.
pub fn with_so(heard: [Text], asked: [Fact]) -> List<Text> {
  without_and_nows(without_therefores(heard), asked)
}

fn without_therefores(heard: [Text]) -> List<Text> {
  var kept = List<Text>(), rest = heard
  while rest is [word, ..] {
    decreases rest.size

    if starting(rest, therefores) is some(phrase)
        and follows_reason(without_last_hedge(kept), rest[phrase.size..]) {
      kept = without_last_hedge(kept)
      rest = rest[phrase.size..]
      if leads_nowhere(rest) {
        kept = without_joints(kept)
      } else {
        rest = without_pause(rest)
        kept = ending_in_so(kept, rest)
      }
    } else {
      kept.push(word)
      rest = rest[1..]
    }
  }

  kept
}

// Says whether a "therefore" or the like between these words follows a reason.
fn follows_reason(before: [Text], after: [Text]) -> Bool {
  last = before.last() else return false
  if without_padding(without_joints(before)).is_empty() { return false }

  has_result = leads_nowhere(after) or starts_sentence(without_pause(after))
  if is_joint(last) or last == "so" {
    has_result or after.first() != words.pause  // "The town, therefore, is poor" is one claim.
  } else {
    has_result and not is_mid_sentence(before)
  }
}

// As before the "therefore" of "people therefore eat", or the "that's why" of "they say that's
// why".
fn is_mid_sentence(before: [Text]) -> Bool {
  last = before.last() else return true
  if last is "because" | "if" | "that" or is_report(last) { return true }
  sentence = before[(before.find_last_where(word => words.is_mark(word)) else -1) + 1..]
  start =
    sentence.find_where(word => not is_joint(word) and word is not "so" | "then") else return true
  parse(sentence[start..]) is none
}

fn leads_nowhere(after: [Text]) -> Bool {
  is_filler(after[..(after.find(words.stop) else after.size)])
}

fn starts_sentence(heard: [Text]) -> Bool {
  first = heard.first() else return false
  closer_at(heard) is not none or (verbs.known(first) is none and parse(heard) is not none)
}

fn without_and_nows(heard: [Text], asked: [Fact]) -> List<Text> {
  var kept = List<Text>(), rest = heard
  while rest is [word, ..] {
    decreases rest.size

    if rest is ["and", "now", ..]
        and not without_padding(kept).is_empty()
        and asked.any(question => opens_with_question(question, kept, rest[2..])) {
      rest = without_pause(rest[2..])
      kept = ending_in_so(kept, rest)
    } else {
      kept.push(word)
      rest = rest[1..]
    }
  }

  kept
}

// A plain "so" might be taken for a purpose before "that" or "can", so there it's "so then".
fn ending_in_so(reason: [Text], outcome: [Text]) -> List<Text> {
  may_be_purpose =
    outcome.first() == "that" or (parse(outcome) is some(said) and verbs.modals.has(said.verb.base))
  without_joints(reason) + words.list(if may_be_purpose { ", so then" } else { ", so" })
}

// Drops the punctuation, "and" or "so" at the end, but not the "so" of "I said so".
fn without_joints(heard: [Text]) -> [Text] {
  has_so = heard is [.., before, "so"] and not is_report(before)
  bare = if has_so { heard[..heard.size - 1] } else { heard }
  bare[..(bare.find_last_where(word => not words.is_mark(word) and word != "and") else -1) + 1]
}

fn without_pause(heard: [Text]) -> [Text] {
  claim result.size <= heard.size

  heard.strip_prefix([words.pause]) else heard
}
