// Takes an answer apart into reasons, and reasons for those reasons.
part restated

import ./chatter { without_closings }
import ./clause { parse }
import ./clause_ends { before_first, ends_restatement, is_joint }
import ./closers { closer_at }
import ./conditions
import ./fact { Fact }
import ./hedges { without_hedges }
import ./memory { Answer, Link, Shrug, has_no_verdict }
import ./pronouns
import ./second_verb
import ./short_answer { ShortAnswer }
import ./sifting { Sifted, sift }
import ./verbs
import ./words

// An answer to her question, and whatever else the same line explained. `is_denial` says that the
// line began by denying the claim that she asked about, in full or in short.
pub data Explanation { answer: Answer, further: List<Link> = [], is_denial: Bool = false }
  where answer is :because(_) | :shrug(_) and has_no_verdict(further)

// Returns all that it says, as an answer to why `about` is so.
pub fn Explanation.links(self, about: Fact) -> List<Link> {
  claim has_no_verdict(result)

  [Link { about, answer: @answer }] + @further
}

// One sentence of an answer. If it's a short answer, its claim is only a stump. A closer gets this
// far if nothing set it apart, as in "I don't know so people stop", and it has a shrug.
data Sentence { claimed: Fact, short: ShortAnswer?, shrug: Shrug? }

// `context` is the fact that came just before it, unless that's her question.
fn Sentence.new(heard: [Text], question: Fact, context: Fact? = none) -> Sentence {
  require not heard.is_empty()

  closer = closer_at(heard)
  Sentence {
    claimed: to_fact(heard, question, context else question),
    short: short_answer.read_about(if heard[0] == "then" { heard[1..] } else { heard }, question),
    shrug: if closer?.size == heard.size { closer?.shrug } else { none },
  }
}

fn Sentence.is_reason(self) -> Bool { @short is none and @shrug is none }

fn Sentence.denies(self, question: Fact) -> Bool {
  if @short is some(short) { short.goes_against(question) } else { @claimed.contradicts(question) }
}

fn Sentence.repeats(self, question: Fact) -> Bool {
  if @short is some(short) {
    not short.goes_against(question)
  } else {
    @claimed.key == question.key
  }
}

fn Sentence.is_news(self, question: Fact) -> Bool { @is_reason() and not @repeats(question) }

// How some sentences tie in with the rest of the line. In "A, so B because C and because D", A
// explains B, which was typed after it. So does C, and D explains whatever C does. A
// conclusion only says her question again, so what follows it is about that. An outcome is what her
// question leads to, and explains nothing.
type Tie = before_so | because | and_because | conclusion | outcome

// Sentences that explain the same claim.
data Layer { sentences: List<Sentence>, tie: Tie } where not sentences.is_empty()

fn Layer.only_repeats(self, question: Fact) -> Bool {
  @sentences.all(said => said.repeats(question))
}

// Turns the line back to her question.
fn back_to(question: Fact) -> Layer {
  Layer { sentences: [Sentence { claimed: question, short: none, shrug: none }], tie: :conclusion }
}

// In "A and B because C", both A and B answer the question, and C explains B. A short answer is no
// reason, so where nothing better is given, it's "just because". Returns none if the words give no
// answer.
pub fn explain(question: Fact, sifted: Sifted) -> Explanation? {
  layers = line_layers(question, sifted)
  var links = List<Link>(), about = question, closing: Shrug? = none
  var last_typed = question, last_explained = question
  for layer in layers {
    invariant has_no_verdict(links)

    match layer.tie {
      :before_so => {}
      :because => {
        about = last_typed
        last_explained = last_typed
      }
      :and_because => about = last_explained
      :conclusion => {
        last_typed = question
        last_explained = question
        continue
      }
      :outcome => {
        about = layer.sentences[layer.sentences.size - 1].claimed
        last_typed = about
        last_explained = about
        continue
      }
    }

    given = layer.sentences.filter(said => said.is_reason()).map(said => said.claimed)
    for reason in given {
      invariant has_no_verdict(links)

      links.push(Link { about: copy about, answer: :because(reason) })
    }

    if given.last() is some(last) {
      about = last
      closing = none
    } else {
      closing = layer.sentences.last()?.shrug else :just_because
    }

    if layer.tie is not :before_so { last_typed = about }
  }

  if sifted.is_after_because {
    about = last_typed
    closing = sifted.closing else closing
  } else if sifted.closing is not none and not links.any(link => link.about.key == question.key) {
    about = question
    closing = sifted.closing
  }

  if closing is some(shrug) { links.push(Link { about, answer: :shrug(shrug) }) }
  first = links.remove(try links.find_where(link => link.about.key == question.key))
  Explanation {
    answer: first.answer,
    further: links,
    is_denial: layers.first() is some(layer) and layer.sentences[0].denies(question),
  }
}

// If the line opens with her question, that answers nothing.
fn line_layers(question: Fact, sifted: Sifted) -> List<Layer> {
  decreases sifted.core.size

  back = [back_to(question)]
  for end in reverse 1..sifted.core.size {
    if not is_restated(question, sifted.core, end) { continue }
    if outcome_after_question(question, sifted, end) is some(outcome) {
      rest = Sifted { ..sifted, core: sifted.core[outcome.end..], opens_with_because: false }
      if rest.core.is_empty() { return back + outcome.layers }
      return back + outcome.layers + back + line_layers(question, rest)
    }

    if reason_after_question(question, sifted, end) is some(given) { return back + given }
  }

  concluded_layers(question, sifted)
}

// In "A so Q" and "Because A, Q", where Q is her question, the only reason is A.
fn concluded_layers(question: Fact, sifted: Sifted) -> List<Layer> {
  var layers = List<Layer>(), rest = sifted.core[..], is_fronted = sifted.opens_with_because
  while conclusion_in(rest, question, is_fronted, sifted.closing is not none) is some(found) {
    decreases rest.size

    conclusion = Layer { sentences: [found.sentence], tie: :conclusion }
    layers.append(layers_of(question, found.earlier))
    if not layers.is_empty() { layers.push(conclusion) }
    layers.append(found.given + [conclusion] + found.outcome)
    rest = rest[found.end..]
    if not found.outcome.is_empty() and not rest.is_empty() { layers.push(conclusion) }
    is_fronted = false
  }

  layers.append(layers_of(question, rest))

  // Repeating the question before "because" or a closer is a full sentence, and not a circle.
  goes_on = layers.size > 1 or (layers.size == 1 and sifted.closing is not none)
  if goes_on and layers[0].only_repeats(question) { _ = layers.remove(0) }
  layers
}

// The words that lead to a conclusion, and any that come before their opening "because".
data Lead { earlier: [Text] = [], reason: [Text] }

// `given` is the reason that leads to it, and `outcome` is anything that it leads to in turn.
data Conclusion {
  earlier: [Text],
  given: List<Layer>,
  sentence: Sentence,
  outcome: List<Layer>,
  end: Int,
}

// Finds the first place where a reason ends with her question.
fn conclusion_in(heard: [Text], question: Fact, is_fronted: Bool, is_closed: Bool) -> Conclusion? {
  claim if result is some(found) { 0 < found.end <= heard.size }

  for start in 0..heard.size {
    if is_joint(heard[start]) { continue }
    lead = lead_to(heard, start, is_fronted) else continue
    given = layers_of(question, without_closings(lead.reason))

    // "Q, so Q" is a real circle, but not if it's all that's left of "Q because I said so, so Q".
    only_repeats = given.all(layer => layer.only_repeats(question))
    if only_repeats and not is_closed { continue }

    var end = start + 1
    while end < heard.size
        and not is_sentence_over(heard[end..])
        and not starts_outcome(heard, end, question) {
      end += 1
    }

    [ending] = sentences(heard[start..end], question) else continue

    // Its "they" may stand for something in her question, or in the reason.
    last_typed = given.last_where(layer => layer.tie is not :before_so)?.sentences.last()?.claimed
    readings = [Sentence(ending, question), Sentence(ending, question, last_typed)]
    sentence = readings.first_where(said => said.repeats(question)) else continue
    var outcome = List<Layer>()
    if end < heard.size and starts_outcome(heard, end, question) {
      if not given.any(layer => layer.sentences.any(said => said.is_news(question))) { continue }
      led_to = outcome_at(heard, end, question) else continue
      outcome = led_to.layers
      end = led_to.end
    }

    return Conclusion { earlier: lead.earlier, given, sentence, outcome, end }
  }

  none
}

fn starts_outcome(heard: [Text], at: Int, question: Fact) -> Bool {
  require 0 <= at < heard.size

  starts_result(heard, at) and not starts_purpose(heard, at, question)
}

// What her question leads to, and where the words for it end.
data Outcome { layers: List<Layer>, end: Int }

// Reads the "so C" of "Q, so C" as "C because Q". Returns none if C is no new claim.
fn outcome_at(heard: [Text], start: Int, question: Fact) -> Outcome? {
  require 0 <= start <= heard.size
  claim if result is some(outcome) { start <= outcome.end <= heard.size }

  var end = start
  while end < heard.size
      and (heard[end] != words.stop or without_lead(heard[end..]) is ["so", ..]) {
    end += 1
  }

  var layers = layers_of(question, heard[start..end])
  if layers.is_empty() { return none }
  results = 1 + (layers[1..].find_where(layer => layer.tie is not :before_so) else layers.size - 1)
  if not layers[..results].all(layer => layer.sentences.all(said => said.is_news(question))) {
    return none
  }

  layers[0].tie = :outcome
  layers.insert(results, Layer { ..back_to(question), tie: :before_so })
  Outcome { layers, end }
}

// Returns none unless `start` comes after a "so", or after the comma of an opening "because".
// `is_fronted` says that the words had one before them.
fn lead_to(heard: [Text], start: Int, is_fronted: Bool) -> Lead? {
  require 0 <= start <= heard.size

  before = heard[..start]
  if before is [.., "so"] { return Lead { reason: before[..start - 1] } }
  if before is [.., "so", "that" | ","] { return Lead { reason: before[..start - 2] } }
  if not is_joint(try before.last()) { return none }

  // As in "A, so B and Q".
  joint = before.find_last_where(word => word is "." | "because" | "so")
  if joint is some(at) and starts_result(heard, at) { return Lead { reason: before } }

  if before.last() != words.pause { return none }
  for at in reverse 1..start {
    if before[at] == words.stop { return none }

    // A "cause" here may be a verb, as in "cows stray and cause trouble".
    if before[at] is "because" | "since" and before[at - 1] is "." | "and" {
      return Lead { earlier: before[..at], reason: before[at + 1..] }
    }
  }

  if is_fronted { Lead { reason: before } } else { none }
}

// Says whether the sentence before these words is over, and leads to no result.
pub fn is_sentence_over(after: [Text]) -> Bool {
  start = after.find_where(word => not is_joint(word)) else return true
  next = after[start..]
  if next[0] is "because" | "so" { return next[0] == "because" }
  start > 0 and (after[..start].has(words.stop) or is_sentence(before_first(next, is_joint)))
}

// Returns the deepest reasons in the words, which are the B and C of "A because B and C".
pub fn last_claims(question: Fact, heard: [Text]) -> List<Fact> {
  layers = layers_of(question, heard)
  last = layers.last() else return []
  last.sentences.map(said => said.claimed)
}

// Returns the layers of a line, with each effect before its cause.
fn layers_of(question: Fact, heard: [Text]) -> List<Layer> {
  var layers = List<Layer>(), context: Fact? = none, tie = Tie.because
  for part in split_at(heard, at => heard[at] == "because" or starts_purpose(heard, at, question)) {
    // "A, so B" is "B because A".
    start = layers.size
    for step in split_at(part, at => starts_result(part, at)) {
      var layer = List<Sentence>()
      for sentence in sentences(step, question) {
        said = Sentence(sentence, question, context)
        if said.short is none { context = said.claimed }
        layer.push(said)
      }

      if not layer.is_empty() {
        layers.insert(start, Layer { sentences: layer, tie: :before_so })
      }
    }

    if start < layers.size {
      layers[start].tie = tie
      tie = if part.last() is some("and" | "also") { :and_because } else { :because }
    }
  }

  layers
}

// As in "they stop so they can eat". Both words of "so that" count.
fn starts_purpose(heard: [Text], at: Int, question: Fact) -> Bool {
  require 0 <= at < heard.size

  if heard[at] == "that" { return heard[..at].last() == "so" }
  if heard[at] != "so" { return false }
  after = heard[at + 1..]
  if after.first() == "that" { return true }
  if after.first() == "then" and heard[..at].last() == words.pause { return false }
  said = parse(after) else return false
  if not verbs.modals.has(said.verb.base) { return false }

  // "Cows are heavy, so they will sink" and "cows are heavy so they can't fly" give results. If she
  // asked why cows are heavy, it takes both the punctuation and the "can't".
  has_pause = heard[..at].last() is some(before) and (words.is_mark(before) or before == "and")
  has_cannot =
    after.find(said.verb.base) is some(verb) and after[verb..] is ["can" | "could", "not", ..]
  if not has_pause and not has_cannot { return true }

  earlier = sentences(heard[..at], question).map(each => Sentence(each, question))
  has_mark = heard[..at] is [.., "," | "."] | [.., "," | ".", "and"]
  if has_mark and has_cannot and earlier.any(each => each.repeats(question)) { return false }
  earlier.all(each => each.repeats(question) or each.shrug is not none)
}

// As in "they are hungry, so they stop", but not "they are so hungry".
fn starts_result(heard: [Text], at: Int) -> Bool {
  require 0 <= at < heard.size

  is_degree = at > 0 and verbs.known(heard[at - 1])?.base == "be"
  if heard[at] != "so" or is_degree { return false }
  after = heard[at + 1..]
  parse(after) is not none or (after.first() == "then" and parse(after[1..]) is not none)
}

// Leaves out the words that it splits at.
fn split_at(heard: [Text], is_cut: fn(Int) -> Bool) -> List<List<Text>> {
  var parts: List<List<Text>> = [[]]
  for at, word in heard {
    if is_cut(at) { parts.push([]) } else { parts[parts.size - 1].push(word) }
  }

  parts
}

// Splits "it is big and people like it", but not "it is big and red".
fn sentences(heard: [Text], question: Fact) -> List<List<Text>> {
  claim every sentence in result { not sentence.is_empty() }

  var found = List<List<Text>>(), joints = List<Text>()
  for piece in without_yes_or_no(heard).chunks_by(word => is_joint(word)) {
    if is_joint(piece[0]) {
      joints = piece
    } else if not found.is_empty()
        and short_answer.read_about(found[found.size - 1] + piece, question) is not none {
      found[found.size - 1].append(piece)  // "It is, really" is one answer.
    } else if found.is_empty() or joints.has(words.stop) {
      found.push(piece)
    } else if not is_mid_verb(joints, piece)
        and new_sentence(found[found.size - 1], joints, piece) is some(sentence) {
      found.push(sentence)
    } else {
      // An "if" needs its commas, to show where its condition ends.
      edit last = found[found.size - 1]
      is_if = last.first() is some("if" | "when")
      last.append(joints.filter(word => is_if or not words.is_mark(word)) + piece)
    }
  }

  found
}

// As in "cows can also eat grass".
fn is_mid_verb(joints: [Text], piece: [Text]) -> Bool {
  first = piece.first() else return false
  joints == ["also"] and (verbs.known(first) is not none or clause.is_adverb(first))
}

// Drops each yes or no that opens a sentence, and is set apart from the rest of it.
fn without_yes_or_no(heard: [Text]) -> List<Text> {
  var kept = List<Text>()
  for at, word in heard {
    is_opening = kept.last_where(before => before != words.pause) is none | some(".")
    is_apart = heard.get(at + 1) is none | some("," | ".")
    if not (is_opening and is_apart and short_answer.yes_or_no.has(word)) { kept.push(word) }
  }

  kept
}

// Returns the sentence that `piece` makes, unless it only goes on with the one before it. In
// "lobsters are red and have claws", it borrows the subject.
fn new_sentence(before: [Text], joints: [Text], piece: [Text]) -> List<Text>? {
  require not piece.is_empty()

  verb = verbs.known(piece[0])
    else return if is_sentence(before) and is_sentence(piece) { copy piece } else { none }
  earlier = try parse(before)
  shares_subject = piece.size > 1 and piece[0] == verb.form(earlier.person)
  if not shares_subject or earlier.is_denied { return none }

  is_apart = joints.has("but") or joints.has(words.stop)
  if is_apart or second_verb.is_own_claim(earlier, piece[0]) {
    earlier.subject + piece
  } else {
    none
  }
}

fn is_sentence(heard: [Text]) -> Bool {
  parse(heard) is not none or short_answer.read(short_answer.without_time(heard)) is not none
}

// `context` is the fact that came just before this one.
fn to_fact(sentence: [Text], question: Fact, context: Fact) -> Fact {
  require not sentence.is_empty()

  match sentence {
    ["in", "order", "to", _, ..] => wish(sentence[2..], context)
    ["then", _, ..] => to_fact(sentence[1..], question, context)
    ["to", _, ..] => wish(sentence, context)
    ["of", _, ..] => fact.of_words(sentence[1..])
    ["if" | "when", ..] => conditions.fact_for(sentence)
    ["its", ..] if parse(sentence) is none =>
      in_context(["it", "is"] + sentence[1..], question, context)
    else => in_context(sentence, question, context)
  }
}

fn in_context(sentence: [Text], question: Fact, context: Fact) -> Fact {
  require not sentence.is_empty()

  said = parse(sentence) else return fact.of_words(sentence)
  claimed = fact.of_clause(pronouns.resolved(said, context))

  // To "why did the town build the lobster?", "they built it" is only her question again.
  if claimed.key == question.key { return claimed }
  named = pronouns.with_lobster_built(sentence, question) else return claimed
  built = parse(named) else return claimed
  keeps_subject = sentence is ["they", "built", "it", ..]
  fact.of_clause(pronouns.resolved(built, context, keeps_subject))
}

// Turns a purpose, such as "to get milk", into a wish of whoever acted.
fn wish(purpose: [Text], action: Fact) -> Fact {
  if action.form is :clause(done) and not done.is_helper {
    want = if done.verb.past is none { verbs.read("want").form(done.person) } else { "wanted" }
    return fact.of_words(done.subject + [want] + purpose)
  }

  fact.of_words(words.list("somebody wanted") + purpose)
}
