// Tells a "so" that leads to a purpose from one that leads to a result.
import ./clause { parse }
import ./fact { Fact }
import ./sentence { Sentence }
import ./sentence_breaks { sentences }
import ./verbs
import ./words

// As in "they stop so they can eat". Both words of "so that" count.
pub fn starts_purpose(heard: [Text], at: Int, question: Fact) -> Bool {
  require 0 <= at < heard.size

  if heard[at] == "that" { return heard[..at].last() == "so" }
  if heard[at] != "so" { return false }
  after = heard[at + 1..]
  if after.first() == "that" { return true }
  if after.first() == "then" and heard[..at].last() == words.pause { return false }
  said = parse(after) else return false
  if not verbs.modals.has(said.verb.base) { return false }

  // "Cows are heavy, so they will sink" and "cows are heavy so they can't fly" give results. If she
  // asked why cows are heavy, it takes both the punctuation and the "can't".
  has_pause = heard[..at].last() is some(before) and (words.is_mark(before) or before == "and")
  has_cannot =
    after.find(said.verb.base) is some(verb) and after[verb..] is ["can" | "could", "not", ..]
  if not has_pause and not has_cannot { return true }

  earlier = sentences(heard[..at], question).map(each => Sentence(each, question))
  has_mark = heard[..at] is [.., "," | "."] | [.., "," | ".", "and"]
  if has_mark and has_cannot and earlier.any(each => each.repeats(question)) { return false }
  earlier.all(each => each.repeats(question) or each.shrug is not none)
}

// As in "they are hungry, so they stop", but not "they are so hungry".
pub fn starts_result(heard: [Text], at: Int) -> Bool {
  require 0 <= at < heard.size

  is_degree = at > 0 and verbs.known(heard[at - 1])?.base == "be"
  if heard[at] != "so" or is_degree { return false }
  after = heard[at + 1..]
  parse(after) is not none or (after.first() == "then" and parse(after[1..]) is not none)
}

// The same words may fit both, as "so they can eat" does, and then the purpose wins.
pub fn starts_outcome(heard: [Text], at: Int, question: Fact) -> Bool {
  require 0 <= at < heard.size

  starts_result(heard, at) and not starts_purpose(heard, at, question)
}
