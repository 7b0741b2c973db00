// Reads the questions that the driver asks her back.
import unicode
import ./chatter { phrases, starting, without_tail }
import ./clause
import ./fact { Fact }
import ./pronouns
import ./words

// A new why is about a claim that hasn't come up.
pub type Why = bare | about(Fact) | new

// These include the ways that she opens a why herself. None of them is a yes, a no or a maybe.
const leads = phrases("""
  , / . / well / wait / sorry / um / uh / oh / hmm / ok / okay / actually / but / so / and / then /
  also / hey / huh / go back / you still did not say / i have a new question
  """)

fn without_leads(heard: [Text]) -> [Text] {
  var rest = heard
  while rest is [first, ..] {
    decreases rest.size

    size = if chatter.is_pet_name(first) { 1 } else { starting(rest, leads)?.size else break }
    rest = rest[size..]
  }

  rest
}

pub fn is_for_idea(heard: [Text]) -> Bool {
  said = bare_words(without_tail(without_leads(heard))).join(" ")
  said is "what do you think" | "why do you think" | "you tell me"
}

// Returns none unless the words are a why that she might ask herself. `known` has the claims that
// have come up, and a pronoun points into `context`.
pub fn why_in(heard: [Text], has_quotes: Bool, known: [Fact], context: Fact) -> Why? {
  whole = without_leads(heard)
  if whole.first() != "why" { return none }
  said = bare_words(without_tail(whole).strip_prefix(["why"]) else [])

  // "Why not" is an answer, and "why do you think" isn't about a claim.
  if said is ["not"] | ["do", "you", "think"] { return none }

  wordings = [bare_words(whole[1..]), said]
  if in_her_words(wordings, known) is some(claimed) { return :about(claimed) }
  if in_my_words(said, known, context) is some(claimed) { return :about(claimed) }
  if said.is_empty() { return :bare }

  is_one_question = not without_tail(whole).any(word => word is "." | "because")
  if is_one_question and (has_quotes or asks_about_claim(said)) { :new } else { none }
}

fn bare_words(heard: [Text]) -> List<Text> {
  heard.filter(word => not words.is_mark(word)).map(word => unicode.lower(word))
}

// An earlier wording wins.
fn in_her_words(wordings: [List<Text>], known: [Fact]) -> Fact? {
  questions = known.map(claimed => (claimed, bare_words(words.split(claimed.asked()))))
  for said in wordings {
    for (claimed, asked) in questions {
      if asked == said or fact.is_same_phrase(asked, said) { return claimed }
    }
  }

  none
}

// As in "why am I tired?", "why do cows not fly?" and "why are they heavy?"
fn in_my_words(said: [Text], known: [Fact], context: Fact) -> Fact? {
  keys = clause.questioned(said).map(each => fact.of_clause(pronouns.resolved(each, context)).key)
  known.first_where(claimed => keys.has(claimed.key))
}

// "Why is that?" names no claim, and "why do you think so?" asks what she thinks.
fn asks_about_claim(said: [Text]) -> Bool {
  whole = clause.questioned(said).last()?.subject else return false
  not (whole is [word] and clause.is_pronoun(word)) and said is not ["do", "you", "think", ..]
}
