// Finds the subject and the verb of a simple sentence.
import ./verbs { Person, Verb }
import ./words

// The words are the driver's, so "i" is the driver and "you" is the child.
pub data Clause {
  subject: List<Text>,
  person: Person,
  before_not: List<Text> = [],  // This is the "just" of "just don't care" or "is just not rich".
  adverbs: List<Text> = [],     // These are the others between the subject and the verb.
  verb: Verb,
  is_helper: Bool = false,  // Like "is" and "can", the verb needs no "do" to ask or deny.
  is_denied: Bool = false,
  rest: List<Text> = [],
} where not subject.is_empty()

const pronouns = words.set("""
  i you we they he she it there everybody everyone everything somebody someone something nobody
  nothing
  """)

pub fn is_pronoun(word: Str) -> Bool {
  pronouns.has(word) or word is "this" | "that" | "these" | "those"
}

const relatives = words.set("that who which")
const openers = words.set("if when and but so or not how why what where")

// Returns none if the words don't look like a sentence.
pub fn parse(heard: [Text]) -> Clause? {
  first = try heard.first()
  if words.prepositions.has(first) or openers.has(first) { return none }
  at = try find_verb(heard)
  subject = without_adverbs(heard[..at])
  var clause = Clause {
    subject,
    person: person_of(subject, heard[at]),
    adverbs: heard[subject.size..at],
    verb: verbs.read(heard[at]),
    rest: heard[at + 1..],
  }

  clause.is_helper = is_helper(clause.verb, clause.rest)
  clause.take_out_denial()
  clause.take_out_do()
  clause
}

// Returns each clause that a question such as "can not cows fly" may be about, since its words
// don't show where the subject ends. The longest subject comes last.
pub fn questioned(heard: [Text]) -> List<Clause> {
  [helper, ..] = heard else return []
  verb = verbs.known(helper) else return []
  if not verb.can_help() { return [] }

  start = if heard is [_, "not", ..] { 2 } else { 1 }
  var clauses = List<Clause>()
  for last in start..heard.size {
    subject = heard[start..last + 1]
    rest = heard[1..start] + heard[last + 1..]
    var clause = Clause { subject, person: person_of(subject, helper), verb, is_helper: true, rest }
    clause.take_out_denial()
    clause.take_out_do()
    clauses.push(clause)
  }

  clauses
}

pub fn is_adverb(word: Str) -> Bool {
  words.adverbs.has(word) or words.certainties.has(word) or word is "never" | "totally" | "finally"
}

// Drops the adverbs at the end, but never the first word.
fn without_adverbs(heard: [Text]) -> [Text] {
  claim result.is_empty() == heard.is_empty()

  var end = heard.size
  while end > 1 and is_adverb(heard[end - 1]) { end -= 1 }
  heard[..end]
}

// Prefers a common verb, and otherwise guesses from the shapes of the words.
fn find_verb(heard: [Text]) -> Int? {
  find_main(heard, at => is_common_verb(heard, at))
    else find_main(heard, at => may_be_verb(heard, at))
}

// Passes over the verb of a relative clause, such as the "eat" in "things that eat grass are slow".
fn find_main(heard: [Text], is_verb: fn(Int) -> Bool) -> Int? {
  for at in 1..heard.size {
    is_relative = heard[1..at].last() is some(before) and relatives.has(before)
    if not is_relative and not is_adverb(heard[at]) and is_verb(at) { return at }
  }

  none
}

fn is_common_verb(heard: [Text], at: Int) -> Bool {
  require 0 < at < heard.size

  verb = verbs.known(heard[at]) else return false
  if verb.base == "be" or verbs.modals.has(verb.base) {
    return heard[at - 1] is not "a" | "the" | "and"
  }

  // In "lobster traps are cheap", the real verb comes next.
  if heard.get(at + 1) is some(next) and next is "is" | "are" | "was" | "were" { return false }
  ends_like_subject(heard[..at]) and agrees(heard[..at], heard[at], verb)
}

fn may_be_verb(heard: [Text], at: Int) -> Bool {
  require 0 < at < heard.size

  word = heard[at]
  subject = without_adverbs(heard[..at])
  is_small_word =
    [words.determiners, words.prepositions, words.adjectives, openers].any(small => small.has(word))
  if is_small_word or pronouns.has(word) or not ends_like_subject(subject) { return false }
  if words.titles.has(heard[at - 1]) { return false }  // "Alfred" only looks like a verb.
  if subject.size == 1 and pronouns.has(subject[0]) { return true }
  if word.ends_with("ing") or not agrees(subject, word, verbs.read(word)) { return false }

  // Without more to go on, "lobster rolls" is a thing and not a sentence.
  at + 1 < heard.size or words.determiners.has(heard[0]) or number_of(subject) is :plural
}

fn ends_like_subject(before: [Text]) -> Bool {
  require not before.is_empty()

  subject = without_adverbs(before)
  last = subject[subject.size - 1]
  if subject.size == 1 and last is "this" | "that" | "these" | "those" { return true }
  is_titled = subject is [.., title, _] and words.titles.has(title)  // As in "mr. brown".
  if subject.any(word => relatives.has(word)) and words.adjectives.has(last) { return true }
  not words.determiners.has(last)
    and not words.prepositions.has(last)
    and (is_titled or not words.adjectives.has(last))
    and not last.ends_with("'s")
    and last != "and"
}

fn agrees(before: [Text], word: Str, verb: Verb) -> Bool {
  require not before.is_empty()

  word == verb.form(number_of(without_adverbs(before)))
}

// Returns the "things" of "things that eat grass".
pub fn before_relative(phrase: [Text]) -> [Text] {
  for at in 1..phrase.size {
    if relatives.has(phrase[at]) { return phrase[..at] }
  }

  phrase
}

// Returns the noun that a phrase is about, such as "cows" in "big cows with spots".
pub fn head(phrase: [Text]) -> Str {
  require not phrase.is_empty()

  for at in 1..phrase.size {
    is_quantity = phrase[at] == "of" and phrase[at - 1] is "lots" | "lot" | "all" | "some" | "most"
    starts_detail = words.prepositions.has(phrase[at]) or relatives.has(phrase[at])
    if starts_detail and not is_quantity { return phrase[at - 1] }
  }

  phrase[phrase.size - 1]
}

pub fn number_of(phrase: [Text]) -> Person {
  require not phrase.is_empty()

  noun = head(phrase)
  if phrase.has("and") or noun is "you" | "we" | "they" | "them" | "these" | "those" {
    return :plural
  }

  if noun == "i" { :first } else if words.is_plural(noun) { :plural } else { :singular }
}

// A verb such as "are" shows the number more surely than the noun does.
fn person_of(subject: [Text], verb: Str) -> Person {
  require not subject.is_empty()

  match (number_of(subject), verb) {
    (:first, _) => :first
    (_, "are" | "were") => :plural
    (_, "is" | "was") => :singular
    (number, _) => number
  }
}

fn is_helper(verb: Verb, rest: [Text]) -> Bool {
  if verb.base == "be" or verbs.modals.has(verb.base) { return true }
  next = rest.first_where(word => not is_adverb(word)) else return false
  match verb.base {
    "do" => next == "not" or verbs.known(next)?.base == next
    "have" => next is "not" | "been" | "seen" | "gone" | "done" or is_past_form(next)
    else => false
  }
}

fn is_past_form(word: Str) -> Bool { verbs.known(word)?.past is not none }

// "Never" becomes "not ever", so that there's one way to say no.
fn Clause.take_out_denial(edit self) {
  if @adverbs.find("never") is some(at) {
    @adverbs[at] = "ever"
    @is_denied = true
    if not @is_helper {
      @before_not = @adverbs[..at]
      @adverbs.remove_range(0, at)
    }
  } else if @is_helper
      and @rest.find_where(word => word == "never" or not is_adverb(word)) is some(at)
      and @rest[at] is "not" | "never" {
    @is_denied = true
    @before_not = @rest[..at]
    @rest = (if @rest[at] == "never" { ["ever"] } else { [] }) + @rest[at + 1..]
  }
}

// In "cows do not fly", the verb is "fly".
fn Clause.take_out_do(edit self) {
  if not @is_helper or @verb.base != "do" { return }
  at = @rest.find_where(word => not is_adverb(word)) else return
  @verb = if @verb.past is none { Verb { base: @rest[at] } } else { verbs.in_past(@rest[at]) }
  if @is_denied {
    (before, after) = around_not(@adverbs)
    @before_not = before + @before_not
    @adverbs = after
  }

  @adverbs.extend(@rest[..at])
  @rest.remove_range(0, at + 1)
  @is_helper = false
}

// Divides the adverbs before a helping verb at the "ever" that a "never" has left among them.
pub fn around_not(adverbs: [Text]) -> (List<Text>, List<Text>) {
  at = adverbs.find("ever") else adverbs.size
  (adverbs[..at], adverbs[at..])
}
