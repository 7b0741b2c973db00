// Reads a line that opens by saying her question again, so that this can't become its own reason.
import ./chatter { without_closings }
import ./clause { parse }
import ./clause_ends { before_first, ends_restatement, is_joint }
import ./conclusions { Outcome, concluded_layers, conclusion_in, outcome_at, without_lead }
import ./fact { Fact }
import ./hedges { without_hedges }
import ./layers { Layer, back_to, last_claims }
import ./purposes { starts_outcome, starts_purpose, starts_result }
import ./sentence { Sentence }
import ./sentence_breaks { is_sentence_over, new_sentence, sentences }
import ./short_answer
import ./sifting { Sifted, sift }
import ./words

// If the line opens with her question, that answers nothing.
pub fn line_layers(question: Fact, sifted: Sifted) -> List<Layer> {
  decreases sifted.core.size

  back = [back_to(question)]
  for end in reverse 1..sifted.core.size {
    if not is_restated(question, sifted.core, end) { continue }
    if outcome_after_question(question, sifted, end) is some(outcome) {
      rest = Sifted { ..sifted, core: sifted.core[outcome.end..], opens_with_because: false }
      if rest.core.is_empty() { return back + outcome.layers }
      return back + outcome.layers + back + line_layers(question, rest)
    }

    if reason_after_question(question, sifted, end) is some(given) { return back + given }
  }

  concluded_layers(question, sifted)
}

// Says whether the words before `end` only say her question, and something else may start there.
fn is_restated(question: Fact, heard: [Text], end: Int) -> Bool {
  require 0 < end < heard.size

  if ends_restatement(heard[end - 1]) or not ends_restatement(heard[end]) { return false }
  said = sentences(without_closings(heard[..end]), question)
  not said.is_empty() and said.all(each => Sentence(each, question).repeats(question))
}

// Returns the results, if they're what follows her question, as in "It's poor, so people moved" and
// "Since it's poor, people moved". `end` is where her question ends.
fn outcome_after_question(question: Fact, sifted: Sifted, end: Int) -> Outcome? {
  require 0 < end < sifted.core.size
  claim if result is some(outcome) { end <= outcome.end <= sifted.core.size }

  heard = sifted.core[..]
  rest = without_lead(heard[end..])
  start = heard.size - rest.size
  is_fronted = sifted.opens_with_because
    and heard[end..start] == [words.pause]
    and short_answer.read_about(heard[..end], question) is none
    and parse(before_first(rest, is_joint)) is not none
  has_so = not rest.is_empty()
    and not heard[end..start].any(word => words.is_because(word))
    and starts_outcome(heard, start, question)
  if not is_fronted and not has_so { return none }
  outcome = try outcome_at(heard, start, question)
  leads_back = conclusion_in(heard[..outcome.end], question, false, false) is not none
  if leads_back { none } else { outcome }
}

// Returns the layers of the reason, if the line is her question and then a reason that's set apart
// from it, as in "It's poor. The fish left." and "It's poor since the fish left".
fn reason_after_question(question: Fact, sifted: Sifted, end: Int) -> List<Layer>? {
  require 0 < end < sifted.core.size

  heard = sifted.core[..]
  rest = without_lead(heard[end..])
  lead = heard[end..heard.size - rest.size]
  if lead.has("because") { return none }
  has_since = lead.any(word => words.is_because(word))
  if not has_since and not lead.any(word => words.is_mark(word)) { return none }

  piece = before_first(rest, word => if has_since { words.is_mark(word) } else { is_joint(word) })
  if piece.is_empty() { return none }
  if not has_since and (starts_result(rest, 0) or starts_purpose(rest, 0, question)) { return none }

  // "It's poor, small and old" and "it's poor since 1990" are each one claim.
  is_apart = lead.has(words.stop)
    or piece is ["no" | "to", ..] | ["in", "order", "to", ..]
    or starts_result(piece, 0)
  sentence = new_sentence(without_closings(heard[..end]), lead, piece)
    else if is_apart { copy piece } else { return none }

  layers = concluded_layers(question, Sifted {
    ..sifted,
    core: sentence + rest[piece.size..],
    opens_with_because: has_since,
  })

  said = layers.flat_map(layer => layer.sentences)
  if said.any(each => each.is_news(question) or each.shrug is not none) { layers } else { none }
}

// Says whether the first sentence of the words is her question. `before` is what was said so far.
pub fn opens_with_question(question: Fact, before: [Text], typed: [Text]) -> Bool {
  heard = without_hedges(typed)
  contexts = [question] + last_claims(question, before)
  for end in 1..=heard.size {
    [said] = sentences(heard[..end], question) else continue
    if not contexts.any(context => Sentence(said, question, context).repeats(question)) { continue }
    next = heard.size - without_lead(heard[end..]).size
    if next == heard.size or starts_result(heard, next) { return true }
    if is_sentence_over(heard[end..]) or sift(heard[end..], question).core.is_empty() {
      return true
    }
  }

  false
}
