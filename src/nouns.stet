// Turns what several things are into what one of them is.
import unicode
import ./clause
import ./verbs
import ./words

// Turns "farm animals that eat hay" into "a farm animal that eats hay". Anything that isn't a
// plural noun, such as "afraid of dogs", is left alone.
pub fn of_one(described: [Text]) -> List<Text> {
  at = find_plural(described) else return copy described
  start = described[..at].find_where(word => not is_lead(word)) else at

  // The "really" of "really big animals" belongs to "big".
  lead = if start < at and described[..start].last() == "really" { start - 1 } else { start }
  modifiers = described[lead..at]
  (noun, after) = (described[at], described[at + 1..])
  if not describes(modifiers, noun) or not can_follow_noun(after) { return copy described }
  described[..lead].filter(word => word is not "all" | "both")
    + with_article(modifiers + [singular(noun)])
    + agreeing(after)
}

const not_plurals = words.set("""
  this ours yours hers theirs themselves indoors outdoors upstairs downstairs sideways backwards
  nowadays perhaps nuts lots tons loads cattle
  """)

fn is_plural(word: Str) -> Bool {
  words.is_plural(unicode.lower(word)) and not not_plurals.has(word)
}

// It's "vehicles" in "sports utility vehicles", and "things" in "things people like".
fn find_plural(described: [Text]) -> Int? {
  first = try described.find_where(word => is_plural(word))
  after = described[first + 1..]
  size = after.find_where(word => not may_be_noun(word)) else after.size
  ends_with_subject = size > 0 and starts_with_verb(after[size..])
  last = first + size - (if ends_with_subject { 1 } else { 0 })
  if is_plural(described[last]) { last } else { first }
}

fn may_be_noun(word: Str) -> Bool {
  if is_plural(word) { return true }
  is_verb = verbs.known(word) is not none or word.ends_with("ing")
  not is_verb and not is_small_word(word) and not words.is_name(word) and word is not "and" | "or"
}

fn starts_with_verb(phrase: [Text]) -> Bool {
  phrase.first() is some(first) and verbs.known(first) == verbs.Verb { base: first }
}

// These come before the article.
fn is_lead(word: Str) -> Bool { clause.is_adverb(word) or word is "both" | "such" | "quite" }

// After one of these, a plural is something other than what the things are.
const turning = words.set("""
  like unlike behind beside between among around across along against through inside outside above
  below worth when if while until where what why how who which called named fed given sold
  many few several two three four five six seven eight nine ten twelve twenty hundred thousand
  """)

fn is_small_word(word: Str) -> Bool {
  [turning, words.prepositions, words.determiners].any(small => small.has(word))
    or clause.is_pronoun(word)
}

const adjectives_in_ing = words.set("""
  living amazing interesting boring charming exciting fascinating disgusting annoying loving caring
  working hardworking hard-working flying racing
  """)

// Says whether the words only describe the noun, as "the big farm" does and "good at" doesn't.
fn describes(modifiers: [Text], noun: Str) -> Bool {
  rest = if modifiers.first() is some(first) and (is_definite(first) or is_vague(first)) {
    modifiers[1..]
  } else {
    modifiers
  }

  not rest.any(word => {
    is_deed = word.ends_with("ing") and not adjectives_in_ing.has(word) and noun != "machines"
    is_number = word.chars.all(c => c.is_digit() or c is ',' | '.')
    is_deed or is_number or is_small_word(word)
  })
}

// The noun is a measure in "miles away", and a subject in "the reason people stop".
fn can_follow_noun(after: [Text]) -> Bool {
  next = after.first() else return true
  next is not "old" | "long" | "tall" | "high" | "wide" | "away"
    and (next == "like" or not starts_with_verb(after))
}

// One of these stays in place of "a", and a vague one gives way to it.
fn is_definite(word: Str) -> Bool {
  word is "the" | "my" | "your" | "his" | "her" | "its" | "our" | "their" | "no"
    or word.ends_with("'s")
}

fn is_vague(word: Str) -> Bool { word is "some" | "these" | "those" }

fn with_article(phrase: [Text]) -> List<Text> {
  require not phrase.is_empty()

  if phrase.size > 1 and is_vague(phrase[0]) { return with_article(phrase[1..]) }
  if is_definite(phrase[0]) { copy phrase } else { [article_for(phrase[0])] + phrase }
}

// This goes by the sound, as in "an honest" and "a useful".
fn article_for(word: Str) -> Text {
  lower = unicode.lower(word)
  if starts_with_any(lower, "honest honor hour heir unim unin") { return "an" }
  if starts_with_any(lower, "use usu uni uti eu ewe one") { return "a" }
  if starts_with_any(lower, "a e i o u") { "an" } else { "a" }
}

fn starts_with_any(word: Str, starts: Str) -> Bool {
  starts.words().any(start => word.starts_with(start))
}

// `words.singular` only has to match one word with another, and this has to be good English.
fn singular(noun: Str) -> Text {
  lower = unicode.lower(noun)
  one = irregular(lower) else words.singular(lower)
  if words.is_name(noun) { words.capitalized(one) } else { one }
}

fn irregular(noun: Str) -> Text? {
  for (several, one) in endings {
    if noun.strip_suffix(several) is some(stem) { return "{stem}{one}" }
  }

  none
}

const endings = words.pairs("""
  people/person children/child men/man geese/goose mice/mouse feet/foot teeth/tooth species/species
  calves/calf wolves/wolf elves/elf thieves/thief leaves/leaf knives/knife wives/wife loaves/loaf
  heroes/hero atoes/ato mosquitoes/mosquito volcanoes/volcano buffaloes/buffalo puses/pus
  cookies/cookie movies/movie zombies/zombie cuties/cutie meanies/meanie sweeties/sweetie
  headaches/headache
  """)

// Makes what follows the noun agree with it, as in "that eats hay" or "and a friend".
fn agreeing(after: [Text]) -> List<Text> {
  if after.first() is some("and" | "or") { return after[..1] + of_one(after[1..]) }
  var agreed = copy after
  if after.first() is some("that" | "who" | "which")
      and after[1..].find_where(word => not clause.is_adverb(word)) is some(skipped)
      and may_be_verb(after[1 + skipped]) {
    agreed[1 + skipped] = verbs.read(after[1 + skipped]).form(:singular)
  }

  agreed
}

// In "that people like", the word after "that" is a new subject.
fn may_be_verb(word: Str) -> Bool {
  not (is_plural(word)
    or words.is_name(word)
    or clause.is_pronoun(word)
    or words.determiners.has(word)
    or words.adjectives.has(word))
}
