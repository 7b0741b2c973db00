// Reads answers such as "no, it isn't", which only affirm or deny a claim, and give no reason for
// it. `read` and `read_about` go by the words, so they allow loose typing, such as "nope, its not",
// but few adverbs. `parse` and `of_clause` go by her grammar, so they allow any, as in "it never
// is".
import unicode
import ./clause { Clause }
import ./fact { Fact }
import ./verbs { Verb }
import ./words

// One that says "just" is insistent.
pub type ShortAnswer { pub readonly helper: Verb, pub readonly is_denied: Bool, is_insistent: Bool }

pub const yes_or_no = words.set("yes yeah yep yup no nope nah")
const stresses = words.set("really just actually")

// Returns none unless the words are a short answer and nothing more.
pub fn read(heard: [Text]) -> ShortAnswer? {
  (subject, short) = try split(heard)
  [pronoun] = without_yes_or_no(subject) else return none
  if not clause.is_pronoun(pronoun) { return none }
  ShortAnswer { ..short, is_denied: short.is_denied or words.negatives.has(pronoun) }
}

// An answer to a why may also have the subject of her question, a "still" or a last "anymore".
pub fn read_about(typed: [Text], question: Fact) -> ShortAnswer? {
  heard = without_time(typed)
  if read(heard) is some(short) { return short }

  :clause(asked) = question.form else return none
  named = without_time(fact.subject_of(asked))
  (subject, short) = try split(heard)
  if not [subject[..], without_yes_or_no(subject)].any(each => fact.is_same_phrase(each, named)) {
    return none
  }

  // Tells "no cows do" from "no, cows do" and "no the town is".
  has_no = heard is ["no", next, ..]
    and not (words.is_mark(next) or words.is_name(next) or words.determiners.has(next))
  ShortAnswer { ..short, is_denied: short.is_denied or has_no or starts_with_no(named) }
}

// Returns none unless the words are a clause with only a pronoun and a helping verb.
pub fn parse(heard: [Text]) -> ShortAnswer? {
  var said = try clause.parse(heard)
  if said.subject.size != 1 { return none }
  said.subject[0] = unicode.lower(said.subject[0])
  if clause.is_pronoun(said.subject[0]) { of_clause(said) } else { none }
}

// Returns none unless the clause ends at a helping verb. It may have any subject, as "cows never
// do" has.
pub fn of_clause(said: Clause) -> ShortAnswer? {
  if not said.rest.is_empty() or not (said.is_helper or said.verb.base == "do") { return none }
  is_denied = said.is_denied or words.negatives.has(said.subject[0])
  ShortAnswer { helper: said.verb, is_denied, is_insistent: said.adverbs.has("just") }
}

// If the words end with a helping verb, returns all that's before it, and what the verb says.
fn split(heard: [Text]) -> (List<Text>, ShortAnswer)? {
  said = heard
    .map(word => unicode.lower(word))
    .filter(word => { not words.is_mark(word) and not stresses.has(word) })

  spelled = " {said.join(" ")} ".replace(" no one ", " nobody ").replace(" its ", " it is ")
  var core = words.list(spelled)
  is_denied = core.last() == "not"
  if is_denied { _ = core.pop() }

  helper = try verbs.known(try core.pop())
  if not helper.can_help() { return none }
  (core, ShortAnswer { helper, is_denied, is_insistent: heard.has("just") })
}

fn without_yes_or_no(said: [Text]) -> [Text] {
  if said is [first, ..] and yes_or_no.has(first) { said[1..] } else { said }
}

// Drops each "still", and a last "anymore".
pub fn without_time(heard: [Text]) -> List<Text> {
  bare = heard.strip_suffix(["anymore"]) else heard.strip_suffix(["any", "more"]) else heard
  bare.filter(word => not word.equals_no_case_ascii("still"))
}

pub fn ShortAnswer.goes_against(self, claimed: Fact) -> Bool {
  if @is_denied { return not is_negative(claimed) }
  if not @is_insistent { return is_negative(claimed) }

  // "It just is" brushes off any question, so it only denies a claim with an "isn't".
  :clause(said) = claimed.form else return false
  said.is_denied and @helper.base == (if said.is_helper { said.verb.base } else { "do" })
}

// "There isn't" agrees with "there is no money", which has no "not".
fn is_negative(claimed: Fact) -> Bool {
  match claimed.form {
    :phrase(heard) => starts_with_no(heard)
    :clause(said) => said.is_denied or starts_with_no(said.subject) or starts_with_no(said.rest)
  }
}

fn starts_with_no(phrase: [Text]) -> Bool {
  phrase.first_where(word => not words.adverbs.has(word)) is some(first)
    and words.negatives.has(first)
}
