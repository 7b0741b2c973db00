// Reads a reason that ends by saying her question again, and any results that follow from that.
import ./chatter { without_closings }
import ./clause_ends { is_joint }
import ./fact { Fact }
import ./layers { Layer, back_to, layers_of }
import ./purposes { starts_outcome, starts_result }
import ./sentence { Sentence }
import ./sentence_breaks { is_sentence_over, sentences }
import ./sifting { Sifted }
import ./words

// In "A so Q" and "Because A, Q", where Q is her question, the only reason is A.
pub fn concluded_layers(question: Fact, sifted: Sifted) -> List<Layer> {
  var layers = List<Layer>(), rest = sifted.core[..], is_fronted = sifted.opens_with_because
  while conclusion_in(rest, question, is_fronted, sifted.closing is not none) is some(found) {
    decreases rest.size

    conclusion = Layer { sentences: [found.sentence], tie: :conclusion }
    layers.append(layers_of(question, found.earlier))
    if not layers.is_empty() { layers.push(conclusion) }
    layers.append(found.given + [conclusion] + found.outcome)
    rest = rest[found.end..]
    if not found.outcome.is_empty() and not rest.is_empty() { layers.push(conclusion) }
    is_fronted = false
  }

  layers.append(layers_of(question, rest))

  // Repeating the question before "because" or a closer is a full sentence, and not a circle.
  goes_on = layers.size > 1 or (layers.size == 1 and sifted.closing is not none)
  if goes_on and layers[0].only_repeats(question) { _ = layers.remove(0) }
  layers
}

// `given` is the reason that leads to it, and `outcome` is anything that it leads to in turn.
pub data Conclusion {
  earlier: [Text],
  given: List<Layer>,
  sentence: Sentence,
  outcome: List<Layer>,
  end: Int,
}

// Finds the first place where a reason ends with her question.
pub fn conclusion_in(
  heard: [Text],
  question: Fact,
  is_fronted: Bool,
  is_closed: Bool,
) -> Conclusion? {
  claim if result is some(found) { 0 < found.end <= heard.size }

  for start in 0..heard.size {
    if is_joint(heard[start]) { continue }
    lead = lead_to(heard, start, is_fronted) else continue
    given = layers_of(question, without_closings(lead.reason))

    // "Q, so Q" is a real circle, but not if it's all that's left of "Q because I said so, so Q".
    only_repeats = given.all(layer => layer.only_repeats(question))
    if only_repeats and not is_closed { continue }

    var end = start + 1
    while end < heard.size
        and not is_sentence_over(heard[end..])
        and not starts_outcome(heard, end, question) {
      end += 1
    }

    [ending] = sentences(heard[start..end], question) else continue

    // Its "they" may stand for something in her question, or in the reason.
    last_typed = given.last_where(layer => layer.tie is not :before_so)?.sentences.last()?.claimed
    readings = [Sentence(ending, question), Sentence(ending, question, last_typed)]
    sentence = readings.first_where(said => said.repeats(question)) else continue
    var outcome = List<Layer>()
    if end < heard.size and starts_outcome(heard, end, question) {
      if not given.any(layer => layer.sentences.any(said => said.is_news(question))) { continue }
      led_to = outcome_at(heard, end, question) else continue
      outcome = led_to.layers
      end = led_to.end
    }

    return Conclusion { earlier: lead.earlier, given, sentence, outcome, end }
  }

  none
}

// The words that lead to a conclusion, and any that come before their opening "because".
data Lead { earlier: [Text] = [], reason: [Text] }

// Returns none unless `start` comes after a "so", or after the comma of an opening "because".
// `is_fronted` says that the words had one before them.
fn lead_to(heard: [Text], start: Int, is_fronted: Bool) -> Lead? {
  require 0 <= start <= heard.size

  before = heard[..start]
  if before is [.., "so"] { return Lead { reason: before[..start - 1] } }
  if before is [.., "so", "that" | ","] { return Lead { reason: before[..start - 2] } }
  if not is_joint(try before.last()) { return none }

  // As in "A, so B and Q".
  joint = before.find_last_where(word => word is "." | "because" | "so")
  if joint is some(at) and starts_result(heard, at) { return Lead { reason: before } }

  if before.last() != words.pause { return none }
  for at in reverse 1..start {
    if before[at] == words.stop { return none }

    // A "cause" here may be a verb, as in "cows stray and cause trouble".
    if before[at] is "because" | "since" and before[at - 1] is "." | "and" {
      return Lead { earlier: before[..at], reason: before[at + 1..] }
    }
  }

  if is_fronted { Lead { reason: before } } else { none }
}

// What her question leads to, and where the words for it end.
pub data Outcome { layers: List<Layer>, end: Int }

// Reads the "so C" of "Q, so C" as "C because Q". Returns none if C is no new claim.
pub fn outcome_at(heard: [Text], start: Int, question: Fact) -> Outcome? {
  require 0 <= start <= heard.size
  claim if result is some(outcome) { start <= outcome.end <= heard.size }

  var end = start
  while end < heard.size
      and (heard[end] != words.stop or without_lead(heard[end..]) is ["so", ..]) {
    end += 1
  }

  var layers = layers_of(question, heard[start..end])
  if layers.is_empty() { return none }
  results = 1 + (layers[1..].find_where(layer => layer.tie is not :before_so) else layers.size - 1)
  if not layers[..results].all(layer => layer.sentences.all(said => said.is_news(question))) {
    return none
  }

  layers[0].tie = :outcome
  layers.insert(results, Layer { ..back_to(question), tie: :before_so })
  Outcome { layers, end }
}

// Drops the joints and the padding that the words start with.
pub fn without_lead(heard: [Text]) -> [Text] {
  claim result.size <= heard.size

  start = heard.find_where(word => not is_joint(word)) else heard.size
  chatter.without_openings(heard[start..])
}
