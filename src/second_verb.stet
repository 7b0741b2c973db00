// Decides whether the verb after an "and" makes a claim of its own. In doubt, it doesn't, since one
// long claim is still what the driver said.
import ./clause { Clause }
import ./verbs { is_report }
import ./words

// Says whether the verb `next` can only be one more thing that the subject does.
pub fn is_own_claim(earlier: Clause, next: Str) -> Bool {
  shape = shape_of(next)
  not is_limited(earlier)
    and not has_inner_clause(earlier)
    and not (shape is some(:bare) and may_have_bare_verb(earlier))
    and not earlier.rest.any(word => shape_of(word) == shape)
}

// Two verbs with an "and" between them have the same shape.
type Shape = bare | with_s | past | helper

fn shape_of(word: Str) -> Shape? {
  verb = try verbs.known(word)
  if verb.base == "be" or verbs.modals.has(verb.base) { return :helper }
  if verb.past is not none { :past } else if verb.base == word { :bare } else { :with_s }
}

const limits = words.set("rarely seldom hardly barely scarcely few")

// The "rarely" of "people rarely stop and eat" is about both verbs. She may have taken it for a
// part of the subject, or for the verb.
fn is_limited(said: Clause) -> Bool {
  not said.adverbs.is_empty()
    or (said.subject + [said.verb.base]).any(word => limits.has(word) or words.negatives.has(word))
}

const clause_openers = words.set("that who which when if where while until unless")

// As in "people hate foxes that come" and "people think foxes come".
fn has_inner_clause(said: Clause) -> Bool {
  ([said.verb.base] + said.rest).any(word => clause_openers.has(word))
    or (is_report(said.verb.base) and said.rest.size > 1)
}

// As in "people will nap", "people used to nap" and "signs make people nap", though she doesn't
// know that verb.
fn may_have_bare_verb(said: Clause) -> Bool {
  has_to = any at in 1..said.rest.size {
    said.rest[at - 1] == "to" and not words.determiners.has(said.rest[at])
  }

  has_to
    or verbs.modals.has(said.verb.base)
    or (said.verb.base is "make" | "let" | "help" | "see" | "watch" and said.rest.size > 1)
}
