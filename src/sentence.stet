// Works out what one sentence of an answer claims, and how that bears on her question.
import ./clause { parse }
import ./closers { closer_at }
import ./conditions
import ./fact { Fact }
import ./memory { Shrug }
import ./pronouns
import ./short_answer { ShortAnswer }
import ./verbs
import ./words

// One sentence of an answer. If it's a short answer, its claim is only a stump. A closer gets this
// far if nothing set it apart, as in "I don't know so people stop", and it has a shrug.
pub data Sentence { claimed: Fact, short: ShortAnswer?, shrug: Shrug? }

// `context` is the fact that came just before it, unless that's her question.
pub fn Sentence.new(heard: [Text], question: Fact, context: Fact? = none) -> Sentence {
  require not heard.is_empty()

  closer = closer_at(heard)
  Sentence {
    claimed: to_fact(heard, question, context else question),
    short: short_answer.read_about(if heard[0] == "then" { heard[1..] } else { heard }, question),
    shrug: if closer?.size == heard.size { closer?.shrug } else { none },
  }
}

pub fn Sentence.is_reason(self) -> Bool { @short is none and @shrug is none }

pub fn Sentence.denies(self, question: Fact) -> Bool {
  if @short is some(short) { short.goes_against(question) } else { @claimed.contradicts(question) }
}

pub fn Sentence.repeats(self, question: Fact) -> Bool {
  if @short is some(short) {
    not short.goes_against(question)
  } else {
    @claimed.key == question.key
  }
}

pub fn Sentence.is_news(self, question: Fact) -> Bool { @is_reason() and not @repeats(question) }

// `context` is the fact that came just before this one.
fn to_fact(sentence: [Text], question: Fact, context: Fact) -> Fact {
  require not sentence.is_empty()

  match sentence {
    ["in", "order", "to", _, ..] => wish(sentence[2..], context)
    ["then", _, ..] => to_fact(sentence[1..], question, context)
    ["to", _, ..] => wish(sentence, context)
    ["of", _, ..] => fact.of_words(sentence[1..])
    ["if" | "when", ..] => conditions.fact_for(sentence)
    ["its", ..] if parse(sentence) is none =>
      in_context(["it", "is"] + sentence[1..], question, context)
    else => in_context(sentence, question, context)
  }
}

fn in_context(sentence: [Text], question: Fact, context: Fact) -> Fact {
  require not sentence.is_empty()

  said = parse(sentence) else return fact.of_words(sentence)
  claimed = fact.of_clause(pronouns.resolved(said, context))

  // To "why did the town build the lobster?", "they built it" is only her question again.
  if claimed.key == question.key { return claimed }
  named = pronouns.with_lobster_built(sentence, question) else return claimed
  built = parse(named) else return claimed
  keeps_subject = sentence is ["they", "built", "it", ..]
  fact.of_clause(pronouns.resolved(built, context, keeps_subject))
}

// Turns a purpose, such as "to get milk", into a wish of whoever acted.
fn wish(purpose: [Text], action: Fact) -> Fact {
  if action.form is :clause(done) and not done.is_helper {
    want = if done.verb.past is none { verbs.read("want").form(done.person) } else { "wanted" }
    return fact.of_words(done.subject + [want] + purpose)
  }

  fact.of_words(words.list("somebody wanted") + purpose)
}
