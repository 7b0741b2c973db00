// Turns "if something is big, then people like it" into the rule "people like big things".
import ./clause { parse }
import ./fact { Fact }
import ./pronouns
import ./words

// She keeps any other sentence with an "if" or a "when" word for word.
pub fn fact_for(sentence: [Text]) -> Fact {
  require sentence is ["if" | "when", ..]

  rule_in(sentence) else fact.of_words(sentence[..1] + without_marks(sentence[1..]))
}

fn rule_in(sentence: [Text]) -> Fact? {
  [_, "something" | "anything" | "things", "is" | "are", ..] = sentence else return none
  rest = sentence[3..]
  last = try rest.find_where(word => word is not "very" | "really" | "too")
  if not is_quality(rest[last]) { return none }

  // In "bright red, people like it", the condition goes on past its first word.
  (quality, after) = (rest[..last + 1], rest[last + 1..])
  result = after[(try after.find_where(word => not ends_condition(word)))..]
  if parse(result[..(result.find_where(word => ends_condition(word)) else result.size)]) is none {
    return none
  }

  // With no "it", as in "people stop", the rule would lose its condition.
  said = try parse(without_marks(result))
  rule = pronouns.standing_for(said, quality + ["things"])
  if rule == said { none } else { fact.of_clause(rule) }
}

fn is_quality(word: Str) -> Bool {
  not ends_condition(word)
    and not [words.negatives, words.determiners, words.prepositions].any(small => small.has(word))
}

fn ends_condition(word: Str) -> Bool { words.is_mark(word) or word == "then" }

fn without_marks(heard: [Text]) -> List<Text> { heard.filter(word => not words.is_mark(word)) }
