// Works out what "it" and "they" stand for, so that a claim still makes sense miles later.
import ./clause { Clause, number_of }
import ./fact { Fact }
import ./verbs { Person }
import ./words

// This has room for any phrase in a line of fifty ordinary words. With no limit, each line of
// pronouns would multiply the size of the claim before it.
const max_name_bytes = 500

data Referent { name: List<Text>, person: Person } where not name.is_empty()

// Replaces the pronouns that point back into `context`. Any that she can't place are left alone.
pub fn resolved(take said: Clause, context: Fact, keeps_subject: Bool = false) -> Clause {
  :clause(before) = context.form else return said
  subject = referent(fact.subject_of(before))
  object = referent(object_of(before))
  if said.subject is [pronoun] {
    if not keeps_subject and meant_by(pronoun, said, before, subject, object) is some(meant) {
      said.subject = meant.name
      said.person = meant.person
    }
  } else if pronoun_for(said.subject[0]) is some(pronoun)
      and meant_by(pronoun, said, before, subject, object) is some(owner)
      and possessive(owner.name) is some(whose) {
    said.subject = whose + said.subject[1..]
  }

  others = [object, subject].filter_map(other => other).filter(other => other.name != said.subject)

  // The "its" of "the town lost its fish" is the town's own, and that of "people like its claws"
  // can't be.
  if said.person is not :singular
      and object_of(said) is ["its", _, ..]
      and said.rest.find("its") is some(at)
      and others.first_where(other => fits("it", other)) is some(owner)
      and possessive(owner.name) is some(whose) {
    said.rest = said.rest[..at] + whose + said.rest[at + 1..]
  }

  said.rest =
    with_objects(said.rest, pronoun => { others.first_where(other => fits(pronoun, other))?.name })
  said
}

// Puts the lobster for the "it" of each "built it". Returns none unless there is one, and her
// question names the lobster.
pub fn with_lobster_built(heard: [Text], question: Fact) -> List<Text>? {
  var named = List<Text>()
  for at, word in heard {
    is_built = heard[..at + 1] is [.., "built", "it"]
    named.append(if is_built { try lobster_in(question) } else { [word] })
  }

  if named == heard { none } else { named }
}

fn lobster_in(question: Fact) -> List<Text>? {
  match question.form {
    :phrase(heard) => lobster_among(heard)
    :clause(said) => lobster_among(said.subject) else lobster_among(said.rest)
  }
}

// Finds "a giant lobster" or "the lobster's", but not "the lobster shop".
fn lobster_among(phrase: [Text]) -> List<Text>? {
  for at, word in phrase {
    is_whole = phrase.get(at + 1) is none or can_follow_noun(phrase[at + 1])
    noun = word.lower_ascii()
    if not (noun == "lobster's" or (noun == "lobster" and is_whole)) { continue }
    start = phrase[..at].find_last_where(before => {
      words.determiners.has(before) or ends_phrase(before)
    }) else continue

    if ends_phrase(phrase[start]) { continue }
    return referent(phrase[start..at] + [word.trim_suffix("'s")])?.name
  }

  none
}

fn can_follow_noun(word: Str) -> Bool {
  ends_phrase(word)
    or word is "and" | "or" | "so" | "which"
    or word.ends_with("ly")
    or [not_nouns, words.adjectives, words.adverbs, words.determiners].any(small => small.has(word))
}

// Makes every "it", "they" and "them" stand for the same things.
pub fn standing_for(take said: Clause, things: [Text]) -> Clause {
  require not things.is_empty()

  if said.subject is ["it" | "they"] {
    said.subject = things
    said.person = :plural
  }

  said.rest = with_objects(said.rest, _ => copy things)
  said
}

fn meant_by(
  pronoun: Str,
  said: Clause,
  before: Clause,
  subject: Referent?,
  object: Referent?,
) -> Referent? {
  if pronoun == "it" and is_impersonal(said) { return none }
  is_pointed_at = before.subject[0] == "that"
  in_order = if is_description(said) and not is_pointed_at {
    [object, subject]
  } else {
    [subject, object]
  }

  if in_order.filter_map(each => each).first_where(each => fits(pronoun, each)) is some(meant) {
    return meant
  }

  // Whoever acted can be "he", "she" or, like a town, "they".
  is_person = pronoun is "he" | "she" or (pronoun == "they" and not before.is_helper)
  if is_person and subject?.person is some(:singular) { subject } else { none }
}

fn fits(pronoun: Str, referent: Referent) -> Bool {
  match pronoun {
    "it" => referent.person is :singular
    "they" | "them" => referent.person is :plural
    else => false
  }
}

const weather = words.set("raining snowing sunny cloudy summer winter late dark night saturday")

const feelings =
  words.set("hungry bored happy sad tired curious greedy lonely poor rich broke proud")

// As in "it is raining" and "it is fun to stop".
fn is_impersonal(said: Clause) -> Bool {
  said.verb.base is "rain" | "snow"
    or (said.verb.base == "be"
      and (said.rest.get(1) == "to" or said.rest is [one] and weather.has(one)))
}

// People like lobsters because "they are tasty", and eat them because "they are hungry".
fn is_description(said: Clause) -> Bool {
  said.verb.base is "be" | "look" | "taste" | "smell" | "cost"
    and not said.rest.any(word => feelings.has(word))
}

// The "it" of "when it rains" is a subject, and is left alone.
fn with_objects(rest: [Text], name_for: fn(Str) -> List<Text>?) -> List<Text> {
  var named = List<Text>()
  for at, word in rest {
    is_subject = rest[..at].last() is some("when" | "if" | "until" | "think" | "say")
    name = if word is "it" | "them" and not is_subject { name_for(word) } else { none }
    named.append(name else [word])
  }

  named
}

fn referent(phrase: [Text]) -> Referent? {
  first = try phrase.first()
  if first is "i" | "you" | "me" | "it" | "them" | "no" | "nobody" | "nothing" { return none }
  if phrase.join(" ").size > max_name_bytes { return none }
  var name = copy phrase
  if first is "a" | "an" { name[0] = "the" }
  Referent { name, person: number_of(phrase) }
}

const not_nouns = words.set("away up down out off here there home too again")

pub spec fn is_part(part: [Text], whole: [Text]) -> Bool {
  any at in 0..=whole.size - part.size { whole[at..at + part.size] == part }
}

// Returns the first noun phrase after the verb, which may be empty.
pub fn object_of(said: Clause) -> [Text] {
  claim result.is_empty() or is_part(result, said.rest)

  if fact.is_existence(said) { return [] }
  var rest = said.rest[..]
  if said.is_helper and not rest.is_empty() {
    // This passes over the "full" of "is full of fish", or the "eat" of "can eat fish".
    skipped = if said.verb.base == "be" { rest.find_where(word => ends_phrase(word)) } else { 1 }
    rest = rest[(skipped else rest.size)..]
  }

  if rest is ["to", next, ..] and not words.determiners.has(next) { rest = rest[2..] }
  if rest is [first, ..] and words.prepositions.has(first) { rest = rest[1..] }
  phrase = rest[..(rest.find_where(word => ends_phrase(word)) else rest.size)]
  last = phrase.last() else return []
  is_noun = not (words.adjectives.has(last) or not_nouns.has(last) or last.ends_with("ly"))
  if is_noun and not has_second_verb(phrase) { phrase } else { [] }
}

// As what follows "will stop" or "make" may, but not "foxes that come and eat chickens".
fn has_second_verb(phrase: [Text]) -> Bool {
  main = clause.before_relative(phrase)
  main.first() == "and" or any at in 0..main.size {
    main[at..] is ["and", verb, _, ..] and verbs.known(verb)?.base == verb
  }
}

fn ends_phrase(word: Str) -> Bool {
  words.prepositions.has(word) or word is "when" | "if" | "who"
}

table pronoun_for(owner: Str) -> Str? {
  "its"   => "it"
  "their" => "they"
  "his"   => "he"
  "her"   => "she"
  else    => none
}

const without_possessive = words.set("he she they we him her us this that these those mine yours")

// Returns none if the name is itself a pronoun, since "they's" is no word.
fn possessive(name: [Text]) -> List<Text>? {
  require not name.is_empty()

  if name is [word] and without_possessive.has(word) { return none }
  var owner = copy name
  edit last = owner[owner.size - 1]
  last.add(if last.ends_with("s") { "'" } else { "'s" })
  owner
}
