// Takes an answer apart into reasons, and reasons for those reasons.
import ./clause { parse }
import ./doubts { Sifted }
import ./fact { Fact }
import ./memory { Answer, Link, Shrug, has_no_verdict }
import ./pronouns
import ./short_answer { ShortAnswer }
import ./verbs
import ./words

// An answer to her question, and whatever else the same line explained. `is_denial` says that the
// line began by denying the claim that she asked about, in full or in short.
pub data Explanation { answer: Answer, further: List<Link> = [], is_denial: Bool = false }
  where answer is :because(_) | :shrug(_) and has_no_verdict(further)

// One sentence of an answer. If it's a short answer, its claim is only a stump. A closer gets this
// far if nothing set it apart, as in "I don't know so people stop", and it has a shrug.
data Sentence { claimed: Fact, short: ShortAnswer?, shrug: Shrug? }

// `context` is the fact that came just before it.
fn Sentence.new(heard: [Text], context: Fact) -> Sentence {
  require not heard.is_empty()

  closer = doubts.closer_at(heard)
  Sentence {
    claimed: to_fact(heard, context),
    short: short_answer.read(if heard[0] == "then" { heard[1..] } else { heard }),
    shrug: if closer?.size == heard.size { closer?.shrug } else { none },
  }
}

fn Sentence.is_reason(self) -> Bool { @short is none and @shrug is none }

fn Sentence.denies(self, question: Fact) -> Bool {
  if @short is some(short) { short.goes_against(question) } else { @claimed.contradicts(question) }
}

fn Sentence.repeats(self, question: Fact) -> Bool {
  if @short is some(short) {
    not short.goes_against(question)
  } else {
    @claimed.key == question.key
  }
}

// How some sentences tie in with the rest of the line. In "A, so B because C and because D", A
// explains B, which was typed after it. So does C, and D explains whatever C does.
type Tie = before_so | because | and_because

// Sentences that explain the same claim.
data Layer { sentences: List<Sentence>, tie: Tie } where not sentences.is_empty()

// In "A and B because C", both A and B answer the question, and C explains B. A short answer is no
// reason, so where nothing better is given, it's "just because". Returns none if the words give no
// answer.
pub fn explain(question: Fact, sifted: Sifted) -> Explanation? {
  var layers = layers_of(question, sifted.core)

  // Repeating the question before "because" or a closer is a full sentence, and not a circle.
  goes_on = layers.size > 1 or (layers.size == 1 and sifted.closing is not none)
  if goes_on and layers[0].sentences.all(said => said.repeats(question)) { _ = layers.remove(0) }

  var links = List<Link>(), about = question, closing: Shrug? = none
  var last_typed = question, last_explained = question
  for layer in layers {
    match layer.tie {
      :before_so => {}
      :because => {
        about = last_typed
        last_explained = last_typed
      }
      :and_because => about = last_explained
    }

    given = layer.sentences.filter(said => said.is_reason()).map(said => said.claimed)
    for reason in given {
      links.push(Link { about: copy about, answer: :because(reason) })
    }

    if given.last() is some(last) {
      about = last
      closing = none
    } else {
      closing = layer.sentences.last()?.shrug else :just_because
    }

    if layer.tie is not :before_so { last_typed = about }
  }

  if sifted.is_after_because { about = last_typed }
  if links.is_empty() or sifted.is_after_because { closing = sifted.closing else closing }
  if closing is some(shrug) { links.push(Link { about, answer: :shrug(shrug) }) }
  first = try links.first()
  Explanation {
    answer: first.answer,
    further: links[1..],
    is_denial: layers.first() is some(layer) and layer.sentences[0].denies(question),
  }
}

// Returns the deepest reason in the words, which is the B of "A because B".
pub fn last_claim(question: Fact, heard: [Text]) -> Fact? {
  layers_of(question, heard).last()?.sentences.last()?.claimed
}

// Returns the layers of a line, with each effect before its cause.
fn layers_of(question: Fact, heard: [Text]) -> List<Layer> {
  var layers = List<Layer>(), context = question, tie = Tie.because
  for part in split_at(heard, at => heard[at] == "because" or starts_purpose(heard, at, question)) {
    // "A, so B" is "B because A".
    start = layers.size
    for step in split_at(part, at => starts_result(part, at)) {
      var layer = List<Sentence>()
      for sentence in sentences(step) {
        said = Sentence(sentence, context)
        if said.short is none { context = said.claimed }
        layer.push(said)
      }

      if not layer.is_empty() {
        layers.insert(start, Layer { sentences: layer, tie: :before_so })
      }
    }

    if start < layers.size {
      layers[start].tie = tie
      tie = if part.last() is some("and" | "also") { :and_because } else { :because }
    }
  }

  layers
}

// As in "they stop so they can eat". Both words of "so that" count.
fn starts_purpose(heard: [Text], at: Int, question: Fact) -> Bool {
  require 0 <= at < heard.size

  if heard[at] == "that" { return heard[..at].last() == "so" }
  if heard[at] != "so" { return false }
  after = heard[at + 1..]
  if after.first() == "that" { return true }
  has_modal = parse(after) is some(said) and verbs.modals.has(said.verb.base)

  // "Cows are heavy, so they can't fly" is a result, unless she asked why cows are heavy.
  has_pause = heard[..at].last() is some(before) and (words.is_mark(before) or before == "and")
  has_modal
    and (not has_pause
      or sentences(heard[..at]).all(said => Sentence(said, question).repeats(question)))
}

// As in "they are hungry, so they stop", but not "they are so hungry".
fn starts_result(heard: [Text], at: Int) -> Bool {
  require 0 <= at < heard.size

  is_degree = at > 0 and verbs.known(heard[at - 1])?.base == "be"
  heard[at] == "so" and not is_degree and parse(heard[at + 1..]) is not none
}

// Leaves out the words that it splits at.
fn split_at(heard: [Text], is_joint: fn(Int) -> Bool) -> List<List<Text>> {
  var parts: List<List<Text>> = [[]]
  for at, word in heard {
    if is_joint(at) { parts.push([]) } else { parts[parts.size - 1].push(word) }
  }

  parts
}

// Splits "it is big and people like it", but not "it is big and red".
fn sentences(heard: [Text]) -> List<List<Text>> {
  claim every sentence in result { not sentence.is_empty() }

  var found = List<List<Text>>(), joints = List<Text>()
  for piece in heard.chunks_by(word => words.is_joint(word)) {
    if words.is_joint(piece[0]) {
      joints = piece
    } else if not found.is_empty()
        and short_answer.read(found[found.size - 1] + piece) is not none {
      found[found.size - 1].append(piece)  // "No. It isn't." is one answer.
    } else if found.is_empty() or joints.has(words.stop) {
      found.push(piece)
    } else if new_sentence(found[found.size - 1], piece) is some(sentence) {
      found.push(sentence)
    } else {
      found[found.size - 1].append(joints.filter(word => not words.is_mark(word)) + piece)
    }
  }

  found
}

// Returns the sentence that `piece` makes, unless it only goes on with the one before it. In
// "lobsters are red and have claws", it borrows the subject.
fn new_sentence(before: [Text], piece: [Text]) -> List<Text>? {
  require not piece.is_empty()

  verb = verbs.known(piece[0])
    else return if is_sentence(before) and is_sentence(piece) { copy piece } else { none }
  earlier = try parse(before)
  shares_subject = piece.size > 1 and piece[0] == verb.form(earlier.person)
  if shares_subject and not earlier.is_denied { earlier.subject + piece } else { none }
}

fn is_sentence(heard: [Text]) -> Bool {
  parse(heard) is not none or short_answer.read(heard) is not none
}

// `context` is the fact that came just before this one.
fn to_fact(sentence: [Text], context: Fact) -> Fact {
  require not sentence.is_empty()

  match sentence {
    ["in", "order", "to", _, ..] => wish(sentence[2..], context)
    ["then", _, ..] => to_fact(sentence[1..], context)
    ["to", _, ..] => wish(sentence, context)
    ["of", _, ..] => fact.of_words(sentence[1..])
    ["if" | "when", "something" | "anything" | "things", "is" | "are", quality, ..] =>
      rule_for(quality, sentence[4..]) else fact.of_words(sentence)
    ["its", ..] if parse(sentence) is none => in_context(["it", "is"] + sentence[1..], context)
    else => in_context(sentence, context)
  }
}

fn in_context(sentence: [Text], context: Fact) -> Fact {
  require not sentence.is_empty()

  said = parse(sentence) else return fact.of_words(sentence)
  fact.of_clause(pronouns.resolved(said, context))
}

// "If something is big, then people like it" is the rule "people like big things".
fn rule_for(quality: Str, result: [Text]) -> Fact? {
  said = try parse(if result.first() == "then" { result[1..] } else { result })
  fact.of_clause(pronouns.standing_for(said, [quality, "things"]))
}

// Turns a purpose, such as "to get milk", into a wish of whoever acted.
fn wish(purpose: [Text], action: Fact) -> Fact {
  if action.form is :clause(done) and not done.is_helper {
    want = if done.verb.past is none { verbs.read("want").form(done.person) } else { "wanted" }
    return fact.of_words(done.subject + [want] + purpose)
  }

  fact.of_words(words.list("somebody wanted") + purpose)
}
