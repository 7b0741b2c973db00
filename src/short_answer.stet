// Answers such as "no, it isn't", which only echo a claim, and so can't be a reason for one.
import unicode
import ./clause
import ./fact { Fact }
import ./verbs { Verb }
import ./words

// One that says "just" is insistent.
pub type ShortAnswer { pub readonly helper: Verb, pub readonly is_denied: Bool, is_insistent: Bool }

pub const yes_or_no = words.set("yes yeah yep yup no nope nah")
const stresses = words.set("really just actually")

// Returns none unless the words are a short answer and nothing more.
pub fn read(heard: [Text]) -> ShortAnswer? {
  said = heard
    .map(word => unicode.lower(word))
    .filter(word => { not words.is_mark(word) and not stresses.has(word) })

  spelled = " {said.join(" ")} ".replace(" no one ", " nobody ").replace(" its ", " it is ")
  var core = words.list(spelled)
  if core.first() is some(first) and yes_or_no.has(first) { _ = core.remove(0) }
  has_not = core.last() == "not"
  if has_not { _ = core.pop() }

  [pronoun, verb] = core else return none
  helper = try verbs.known(verb)
  if not helper.can_help() or not clause.is_pronoun(pronoun) { return none }
  is_denied = has_not or words.negatives.has(pronoun)
  ShortAnswer { helper, is_denied, is_insistent: heard.has("just") }
}

pub fn ShortAnswer.goes_against(self, claimed: Fact) -> Bool {
  if @is_denied { return not is_negative(claimed) }
  if not @is_insistent { return is_negative(claimed) }

  // "It just is" brushes off any question, so it only denies a claim with an "isn't".
  :clause(said) = claimed.form else return false
  said.is_denied and @helper.base == (if said.is_helper { said.verb.base } else { "do" })
}

// "There isn't" agrees with "there is no money", which has no "not".
fn is_negative(claimed: Fact) -> Bool {
  match claimed.form {
    :phrase(heard) => starts_with_no(heard)
    :clause(said) => said.is_denied or starts_with_no(said.subject) or starts_with_no(said.rest)
  }
}

fn starts_with_no(phrase: [Text]) -> Bool {
  phrase.first_where(word => not words.adverbs.has(word)) is some(first)
    and words.negatives.has(first)
}
