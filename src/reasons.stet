// Takes an answer apart into reasons, and reasons for those reasons.
part restated

import ./chatter { without_closings }
import ./clause { parse }
import ./clause_ends { before_first, ends_restatement, is_joint }
import ./fact { Fact }
import ./hedges { without_hedges }
import ./memory { Answer, Link, Shrug, has_no_verdict }
import ./purposes { starts_outcome, starts_purpose, starts_result }
import ./sentence { Sentence }
import ./sentence_breaks { is_sentence_over, new_sentence, sentences }
import ./short_answer
import ./sifting { Sifted, sift }
import ./words

// An answer to her question, and whatever else the same line explained. `is_denial` says that the
// line began by denying the claim that she asked about, in full or in short.
pub data Explanation { answer: Answer, further: List<Link> = [], is_denial: Bool = false }
  where answer is :because(_) | :shrug(_) and has_no_verdict(further)

// Returns all that it says, as an answer to why `about` is so.
pub fn Explanation.links(self, about: Fact) -> List<Link> {
  claim has_no_verdict(result)

  [Link { about, answer: @answer }] + @further
}

// How some sentences tie in with the rest of the line. In "A, so B because C and because D", A
// explains B, which was typed after it. So does C, and D explains whatever C does. A
// conclusion only says her question again, so what follows it is about that. An outcome is what her
// question leads to, and explains nothing.
type Tie = before_so | because | and_because | conclusion | outcome

// Sentences that explain the same claim.
data Layer { sentences: List<Sentence>, tie: Tie } where not sentences.is_empty()

fn Layer.only_repeats(self, question: Fact) -> Bool {
  @sentences.all(said => said.repeats(question))
}

// Turns the line back to her question.
fn back_to(question: Fact) -> Layer {
  Layer { sentences: [Sentence { claimed: question, short: none, shrug: none }], tie: :conclusion }
}

// In "A and B because C", both A and B answer the question, and C explains B. A short answer is no
// reason, so where nothing better is given, it's "just because". Returns none if the words give no
// answer.
pub fn explain(question: Fact, sifted: Sifted) -> Explanation? {
  layers = line_layers(question, sifted)
  var links = List<Link>(), about = question, closing: Shrug? = none
  var last_typed = question, last_explained = question
  for layer in layers {
    invariant has_no_verdict(links)

    match layer.tie {
      :before_so => {}
      :because => {
        about = last_typed
        last_explained = last_typed
      }
      :and_because => about = last_explained
      :conclusion => {
        last_typed = question
        last_explained = question
        continue
      }
      :outcome => {
        about = layer.sentences[layer.sentences.size - 1].claimed
        last_typed = about
        last_explained = about
        continue
      }
    }

    given = layer.sentences.filter(said => said.is_reason()).map(said => said.claimed)
    for reason in given {
      invariant has_no_verdict(links)

      links.push(Link { about: copy about, answer: :because(reason) })
    }

    if given.last() is some(last) {
      about = last
      closing = none
    } else {
      closing = layer.sentences.last()?.shrug else :just_because
    }

    if layer.tie is not :before_so { last_typed = about }
  }

  if sifted.is_after_because {
    about = last_typed
    closing = sifted.closing else closing
  } else if sifted.closing is not none and not links.any(link => link.about.key == question.key) {
    about = question
    closing = sifted.closing
  }

  if closing is some(shrug) { links.push(Link { about, answer: :shrug(shrug) }) }
  first = links.remove(try links.find_where(link => link.about.key == question.key))
  Explanation {
    answer: first.answer,
    further: links,
    is_denial: layers.first() is some(layer) and layer.sentences[0].denies(question),
  }
}

// If the line opens with her question, that answers nothing.
fn line_layers(question: Fact, sifted: Sifted) -> List<Layer> {
  decreases sifted.core.size

  back = [back_to(question)]
  for end in reverse 1..sifted.core.size {
    if not is_restated(question, sifted.core, end) { continue }
    if outcome_after_question(question, sifted, end) is some(outcome) {
      rest = Sifted { ..sifted, core: sifted.core[outcome.end..], opens_with_because: false }
      if rest.core.is_empty() { return back + outcome.layers }
      return back + outcome.layers + back + line_layers(question, rest)
    }

    if reason_after_question(question, sifted, end) is some(given) { return back + given }
  }

  concluded_layers(question, sifted)
}

// In "A so Q" and "Because A, Q", where Q is her question, the only reason is A.
fn concluded_layers(question: Fact, sifted: Sifted) -> List<Layer> {
  var layers = List<Layer>(), rest = sifted.core[..], is_fronted = sifted.opens_with_because
  while conclusion_in(rest, question, is_fronted, sifted.closing is not none) is some(found) {
    decreases rest.size

    conclusion = Layer { sentences: [found.sentence], tie: :conclusion }
    layers.append(layers_of(question, found.earlier))
    if not layers.is_empty() { layers.push(conclusion) }
    layers.append(found.given + [conclusion] + found.outcome)
    rest = rest[found.end..]
    if not found.outcome.is_empty() and not rest.is_empty() { layers.push(conclusion) }
    is_fronted = false
  }

  layers.append(layers_of(question, rest))

  // Repeating the question before "because" or a closer is a full sentence, and not a circle.
  goes_on = layers.size > 1 or (layers.size == 1 and sifted.closing is not none)
  if goes_on and layers[0].only_repeats(question) { _ = layers.remove(0) }
  layers
}

// The words that lead to a conclusion, and any that come before their opening "because".
data Lead { earlier: [Text] = [], reason: [Text] }

// `given` is the reason that leads to it, and `outcome` is anything that it leads to in turn.
data Conclusion {
  earlier: [Text],
  given: List<Layer>,
  sentence: Sentence,
  outcome: List<Layer>,
  end: Int,
}

// Finds the first place where a reason ends with her question.
fn conclusion_in(heard: [Text], question: Fact, is_fronted: Bool, is_closed: Bool) -> Conclusion? {
  claim if result is some(found) { 0 < found.end <= heard.size }

  for start in 0..heard.size {
    if is_joint(heard[start]) { continue }
    lead = lead_to(heard, start, is_fronted) else continue
    given = layers_of(question, without_closings(lead.reason))

    // "Q, so Q" is a real circle, but not if it's all that's left of "Q because I said so, so Q".
    only_repeats = given.all(layer => layer.only_repeats(question))
    if only_repeats and not is_closed { continue }

    var end = start + 1
    while end < heard.size
        and not is_sentence_over(heard[end..])
        and not starts_outcome(heard, end, question) {
      end += 1
    }

    [ending] = sentences(heard[start..end], question) else continue

    // Its "they" may stand for something in her question, or in the reason.
    last_typed = given.last_where(layer => layer.tie is not :before_so)?.sentences.last()?.claimed
    readings = [Sentence(ending, question), Sentence(ending, question, last_typed)]
    sentence = readings.first_where(said => said.repeats(question)) else continue
    var outcome = List<Layer>()
    if end < heard.size and starts_outcome(heard, end, question) {
      if not given.any(layer => layer.sentences.any(said => said.is_news(question))) { continue }
      led_to = outcome_at(heard, end, question) else continue
      outcome = led_to.layers
      end = led_to.end
    }

    return Conclusion { earlier: lead.earlier, given, sentence, outcome, end }
  }

  none
}

// What her question leads to, and where the words for it end.
data Outcome { layers: List<Layer>, end: Int }

// Reads the "so C" of "Q, so C" as "C because Q". Returns none if C is no new claim.
fn outcome_at(heard: [Text], start: Int, question: Fact) -> Outcome? {
  require 0 <= start <= heard.size
  claim if result is some(outcome) { start <= outcome.end <= heard.size }

  var end = start
  while end < heard.size
      and (heard[end] != words.stop or without_lead(heard[end..]) is ["so", ..]) {
    end += 1
  }

  var layers = layers_of(question, heard[start..end])
  if layers.is_empty() { return none }
  results = 1 + (layers[1..].find_where(layer => layer.tie is not :before_so) else layers.size - 1)
  if not layers[..results].all(layer => layer.sentences.all(said => said.is_news(question))) {
    return none
  }

  layers[0].tie = :outcome
  layers.insert(results, Layer { ..back_to(question), tie: :before_so })
  Outcome { layers, end }
}

// Returns none unless `start` comes after a "so", or after the comma of an opening "because".
// `is_fronted` says that the words had one before them.
fn lead_to(heard: [Text], start: Int, is_fronted: Bool) -> Lead? {
  require 0 <= start <= heard.size

  before = heard[..start]
  if before is [.., "so"] { return Lead { reason: before[..start - 1] } }
  if before is [.., "so", "that" | ","] { return Lead { reason: before[..start - 2] } }
  if not is_joint(try before.last()) { return none }

  // As in "A, so B and Q".
  joint = before.find_last_where(word => word is "." | "because" | "so")
  if joint is some(at) and starts_result(heard, at) { return Lead { reason: before } }

  if before.last() != words.pause { return none }
  for at in reverse 1..start {
    if before[at] == words.stop { return none }

    // A "cause" here may be a verb, as in "cows stray and cause trouble".
    if before[at] is "because" | "since" and before[at - 1] is "." | "and" {
      return Lead { earlier: before[..at], reason: before[at + 1..] }
    }
  }

  if is_fronted { Lead { reason: before } } else { none }
}

// Returns the deepest reasons in the words, which are the B and C of "A because B and C".
pub fn last_claims(question: Fact, heard: [Text]) -> List<Fact> {
  layers = layers_of(question, heard)
  last = layers.last() else return []
  last.sentences.map(said => said.claimed)
}

// Returns the layers of a line, with each effect before its cause.
fn layers_of(question: Fact, heard: [Text]) -> List<Layer> {
  var layers = List<Layer>(), context: Fact? = none, tie = Tie.because
  for part in split_at(heard, at => heard[at] == "because" or starts_purpose(heard, at, question)) {
    // "A, so B" is "B because A".
    start = layers.size
    for step in split_at(part, at => starts_result(part, at)) {
      var layer = List<Sentence>()
      for sentence in sentences(step, question) {
        said = Sentence(sentence, question, context)
        if said.short is none { context = said.claimed }
        layer.push(said)
      }

      if not layer.is_empty() {
        layers.insert(start, Layer { sentences: layer, tie: :before_so })
      }
    }

    if start < layers.size {
      layers[start].tie = tie
      tie = if part.last() is some("and" | "also") { :and_because } else { :because }
    }
  }

  layers
}

// Leaves out the words that it splits at.
fn split_at(heard: [Text], is_cut: fn(Int) -> Bool) -> List<List<Text>> {
  var parts: List<List<Text>> = [[]]
  for at, word in heard {
    if is_cut(at) { parts.push([]) } else { parts[parts.size - 1].push(word) }
  }

  parts
}
