// Skips the "maybe" or "I think" at either end of a reason, so that it isn't a part of the claim.
import ./chatter { phrases }
import ./clause { parse }
import ./clause_ends { before_first, ends_claim, is_joint }
import ./verbs
import ./words

// "Well" is skipped as a hedge is, but it needs its comma, because of "well water".
const skippable = chatter.hedges + phrases("well ,")

pub fn without_hedges(heard: [Text]) -> List<Text> {
  var kept = List<Text>(), rest = heard
  while rest is [word, ..] {
    size = hedge_size(rest)
    if size > 0 and leads_reason(kept, rest[..size], rest[size..]) {
      rest = without_that(rest[size..])
    } else if size > 0 and kept.last() == words.pause and ends_reason(rest[size - 1..]) {
      rest = rest[size..]
    } else {
      kept.push(word)
      rest = rest[1..]
    }
  }

  kept
}

// Drops a hedge that has opened a sentence, if it's all of it so far.
pub fn without_last_hedge(heard: [Text]) -> [Text] {
  for at in 1..heard.size {
    if is_joint(heard[at - 1]) and hedge_size(heard[at..]) == heard.size - at { return heard[..at] }
  }

  heard
}

// Counts the words of all the hedges in a row, as in "well, I think, maybe".
fn hedge_size(heard: [Text]) -> Int {
  var size = 0
  while skippable.first_where(hedge => starts_with(heard[size..], hedge)) is some(hedge) {
    size += hedge.size
    if heard.get(size) == words.pause { size += 1 }
  }

  size
}

// In the middle of a line, a hedge with a capital has been taken for a name.
fn starts_with(heard: [Text], hedge: [Text]) -> Bool {
  heard.size >= hedge.size
    and every at in 0..hedge.size { heard[at].equals_no_case_ascii(hedge[at]) }
}

// Tells "people like it and maybe it is big" from "people like lobsters and maybe crabs".
fn leads_reason(before: [Text], hedge: [Text], after: [Text]) -> Bool {
  next = before_first(after, ends_claim)
  if next is ["so" | "not"] { return false }

  so_far = sentence_so_far(before)
  if so_far is [] | [.., "so" | "then"] | [.., "so", "that"] { return true }

  joint = before[before.size - 1]
  if after.first() == "because" { return is_joint(joint) or hedge.size == 1 }
  if not is_joint(joint) { return false }

  // "Tourists and maybe locals like it" has one subject.
  if joint is "and" | "also" and parse(so_far) is none { return false }
  is_clause(next) or parse(hedge + next) is not none
}

// Tells "people like it, maybe, but it is old" from "people like lobsters, maybe, and crabs". The
// words start at the hedge's last one, which may be its comma.
fn ends_reason(heard: [Text]) -> Bool {
  require not heard.is_empty()

  if chatter.without_closings(heard).is_empty() { return true }
  after = heard[1..]
  start =
    after.find_where(word => not ends_claim(word) and word != "so") else return after.last() != "so"
  start > 0
    and (after[..start].has(words.stop) or is_clause(before_first(after[start..], ends_claim)))
}

// It may borrow the subject of the clause before it.
fn is_clause(heard: [Text]) -> Bool {
  (heard is [verb, _, ..] and verbs.known(verb) is not none) or parse(heard) is not none
}

// Returns the words since the last period or "because", less the joints that they open with.
fn sentence_so_far(heard: [Text]) -> List<Text> {
  start = heard.find_last_where(word => word == words.stop or word == "because") else -1
  said = heard[start + 1..].filter(word => word != words.pause)
  said[(said.find_where(word => not is_joint(word) and word != "so") else said.size)..]
}

// The "that" of "I think that the town is poor" goes with the hedge, unlike that of "that town".
pub fn without_that(heard: [Text]) -> [Text] {
  rest = heard.strip_prefix(["that"]) else return heard
  said = parse(before_first(rest, ends_claim)) else return heard
  is_whole = words.determiners.has(rest[0])
    or clause.is_pronoun(rest[0])
    or (said.person is :plural and not said.subject.any(word => word.ends_with("'s")))
  if is_whole { rest } else { heard }
}
