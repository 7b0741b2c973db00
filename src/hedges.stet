// Skips the "maybe" or "I think" at the start of a reason, so that it isn't a part of the claim.
import ./chatter { phrases }
import ./clause { parse }
import ./verbs
import ./words

const hedges = phrases("maybe / perhaps / probably / i think / i guess / i suppose / well ,")

pub fn without_hedges(heard: [Text]) -> List<Text> {
  var kept = List<Text>(), rest = heard
  while rest is [word, ..] {
    size = hedge_size(rest)
    if size > 0 and leads_reason(kept, rest[..size], rest[size..]) {
      rest = without_that(rest[size..])
    } else {
      kept.push(word)
      rest = rest[1..]
    }
  }

  kept
}

// Counts the words of all the hedges in a row, as in "well, I think, maybe".
fn hedge_size(heard: [Text]) -> Int {
  var size = 0
  while hedges.first_where(hedge => starts_with(heard[size..], hedge)) is some(hedge) {
    size += hedge.size
    if heard.get(size) == words.pause { size += 1 }
  }

  size
}

// In the middle of a line, a hedge with a capital has been taken for a name.
fn starts_with(heard: [Text], hedge: [Text]) -> Bool {
  heard.size >= hedge.size
    and every at in 0..hedge.size { heard[at].equals_no_case_ascii(hedge[at]) }
}

// Tells "people like it and maybe it is big" from "people like lobsters and maybe crabs".
fn leads_reason(before: [Text], hedge: [Text], after: [Text]) -> Bool {
  next = first_piece(after)
  if next is ["so" | "not"] { return false }

  so_far = sentence_so_far(before)
  if so_far is [] | [.., "so" | "then"] | [.., "so", "that"] { return true }

  joint = before[before.size - 1]
  if after.first() == "because" { return words.is_joint(joint) or hedge.size == 1 }
  if not words.is_joint(joint) { return false }

  // "Tourists and maybe locals like it" has one subject.
  if joint is "and" | "also" and parse(so_far) is none { return false }
  borrows_subject = next is [verb, _, ..] and verbs.known(verb) is not none
  borrows_subject or parse(next) is not none or parse(hedge + next) is not none
}

// Returns the words since the last period or "because", less the joints that they open with.
fn sentence_so_far(heard: [Text]) -> List<Text> {
  start = heard.find_last_where(word => word == words.stop or word == "because") else -1
  said = heard[start + 1..].filter(word => word != words.pause)
  said[(said.find_where(word => not words.is_joint(word) and word != "so") else said.size)..]
}

fn first_piece(heard: [Text]) -> [Text] {
  heard[..(heard.find_where(word => words.is_joint(word) or word == "because") else heard.size)]
}

// The "that" of "I think that the town is poor" goes with the hedge, unlike that of "that town".
fn without_that(heard: [Text]) -> [Text] {
  rest = heard.strip_prefix(["that"]) else return heard
  said = parse(first_piece(rest)) else return heard
  is_whole = words.determiners.has(rest[0])
    or clause.is_pronoun(rest[0])
    or (said.person is :plural and not said.subject.any(word => word.ends_with("'s")))
  if is_whole { rest } else { heard }
}
