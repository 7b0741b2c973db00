// A claim that the child can hold in her head, repeat and ask about.
import unicode
import ./clause { Clause, around_not, before_relative, head, parse }
import ./verbs { Person }
import ./words

// What she can't parse she keeps as a phrase, and repeats word for word.
pub type Form = clause(Clause) | phrase(List<Text>)

pub type Fact {
  pub readonly form: Form,
  pub readonly key: Text,    // Two facts with the same key are the same claim.
  pub readonly topic: Text,  // The noun that it's about, in the singular.
}

pub type Listener = driver | grandma

pub fn of_clause(clause: Clause) -> Fact {
  topic = words.singular(unicode.lower(head(subject_of(clause))))
  Fact { form: :clause(clause), key: key_of(clause), topic }
}

pub fn of_words(heard: [Text]) -> Fact {
  require not heard.is_empty()

  if parse(heard) is some(parsed) { return of_clause(parsed) }
  topic = words.singular(unicode.lower(head(heard)))
  Fact { form: :phrase(heard), key: "\"{gist(heard)}\"", topic }
}

pub fn of(sentence: Str) -> Fact {
  heard = words.split(sentence)
  if heard.is_empty() { panic("this is for fixed sentences, which have words") }
  of_words(heard)
}

pub spec fn has_not(fact: Fact) -> Bool { fact.form is :clause(said) and said.is_denied }

pub fn Fact.contradicts(self, other: Fact) -> Bool { @denies(other) or other.denies(self) }

// "It isn't just poor" denies "it's just poor", but not "it's poor".
fn Fact.denies(self, other: Fact) -> Bool {
  @key == "not: {other.key}" and (other.is_limited() or not @is_limited())
}

// Says whether it has a "just" where a "not" would come before it.
fn Fact.is_limited(self) -> Bool {
  :clause(said) = @form else return false
  (if said.is_helper { said.rest } else { said.adverbs }).first() is some("just" | "simply")
}

// Neither the "not" that denies a clause counts, nor that of "things that do not move".
pub fn Fact.has_negative_word(self) -> Bool {
  said = match @form {
    :phrase(heard) => copy before_relative(heard)
    :clause(clause) => before_relative(clause.subject) + before_relative(clause.rest)
  }

  said.any(word => words.negatives.has(word))
}

// The subject of "there is a lobster" is the lobster.
pub fn subject_of(clause: Clause) -> [Text] {
  if is_existence(clause) { clause.rest } else { clause.subject }
}

pub fn is_existence(clause: Clause) -> Bool {
  clause.subject == ["there"] and clause.verb.base == "be" and not clause.rest.is_empty()
}

// Keeps the number and the tense, since "lobsters are big" and "the lobster was always big" are
// fair reasons why the lobster is big.
fn key_of(clause: Clause) -> Text {
  is_there = clause.verb.base == "be" and (clause.rest == ["there"] or clause.rest == ["here"])
  said = if is_existence(clause) or is_there {
    subject_of(clause) + ["exist"]
  } else if clause.verb.base == "be" or verbs.modals.has(clause.verb.base) {
    // This is the order of her question, which doesn't show where the subject ends.
    [clause.verb.base] + clause.subject + clause.adverbs + clause.before_not + clause.rest
  } else {
    clause.subject + [clause.verb.base] + clause.before_not + clause.adverbs + clause.rest
  }

  denial = if clause.is_denied { "not: " } else { "" }
  tense = if clause.verb.past is none { "" } else { "past: " }
  "{denial}{tense}{gist(said)}"
}

const padding =
  words.set("a an the this that these those all always ever very really so just also simply")

// Says whether two phrases differ only in the ways that two wordings of a claim may.
pub fn is_same_phrase(one: [Text], other: [Text]) -> Bool {
  not gist(one).is_empty() and gist(one) == gist(other)
}

fn gist(said: [Text]) -> Text {
  // A title is the same with or without its period.
  kept = said
    .filter(word => not padding.has(word) and not words.certainties.has(word))
    .map(word => plainest(unicode.lower(word).trim_suffix(".")))

  // There's only one lobster around here.
  " {kept.join(" ")} ".replace(" big lobster ", " lobster ").trim()
}

pub table plainest(word: Str) -> Text {
  "giant" or "huge" or "large" or "enormous" or "gigantic" => "big"
  "little" or "tiny"     => "small"
  "love" or "enjoy"      => "like"
  "delicious" or "yummy" => "tasty"
  "everyone"             => "everybody"
  "someone"              => "somebody"
  "sea"                  => "ocean"
  else                   => word
}

// Returns the fact as the child would state it, with no capital or period.
pub fn Fact.stated(self, listener: Listener) -> Text {
  match @form {
    :phrase(heard) => "\"{heard.join(" ")}\""
    :clause(clause) => {
      parts = parts_of(clause, listener)
      joined(
        if clause.is_helper or clause.is_denied {
          [parts.subject, parts.before_helper, parts.helper, parts.after_helper]
        } else {
          [
            parts.subject,
            parts.before_helper,
            clause.adverbs.join(" "),
            clause.verb.form(parts.person),
            parts.rest,
          ]
        }
      )
    }
  }
}

// Returns the fact as a yes-or-no question to the driver, which can also follow "why".
pub fn Fact.asked(self) -> Text {
  :clause(clause) = @form else return @stated(:driver)
  parts = parts_of(clause, :driver)

  // In "do people just not care", the "not" can't move up with its verb.
  (helper, denial) = if parts.helper != parts.bare_helper and not parts.before_helper.is_empty() {
    (parts.bare_helper[..], "not")
  } else {
    parts.helper.cut(' ')
  }

  joined([helper, parts.subject, parts.before_helper, denial else "", parts.after_helper])
}

// The pieces of a clause in the child's words. `after_helper` ends with `rest`.
type Parts {
  subject: Text,
  person: Person,
  before_helper: Text,
  helper: Text,
  bare_helper: Text,  // This never has a "not".
  after_helper: Text,
  rest: Text,
}

fn parts_of(clause: Clause, listener: Listener) -> Parts {
  person: Person = match (clause.person, listener) {
    (:first, :driver) => :plural
    (:first, :grandma) => :singular
    else => if clause.subject == ["you"] { :first } else { clause.person }
  }

  helper = (if clause.is_helper { clause.verb } else { clause.verb.stand_in() }).form(person)
  rest = turned(clause.rest, listener, is_subject: false)

  // The "not" of "is just not rich" can't be joined to its verb.
  is_not_apart = clause.is_helper and not clause.before_not.is_empty()
  (before, after) = if clause.is_helper {
    (early, late) = around_not(clause.adverbs)
    denial: List<Text> = if clause.is_denied and is_not_apart { ["not"] } else { [] }
    (early, clause.before_not + denial + late)
  } else {
    (copy clause.before_not, clause.adverbs + [clause.verb.base])
  }

  Parts {
    subject: turned(clause.subject, listener, is_subject: true),
    person,
    before_helper: before.join(" "),
    helper: if clause.is_denied and not is_not_apart { verbs.denied(helper) } else { helper },
    bare_helper: helper,
    after_helper: joined([after.join(" "), rest]),
    rest,
  }
}

// Swaps the driver's "I" and "you" for the child's.
fn turned(heard: [Text], listener: Listener, is_subject: Bool = false) -> Text {
  var said = List<Text>(), subject: Person? = none
  for at, word in heard {
    if subject.take() is some(person) and verbs.known(word) is some(verb) {
      said.push(verb.form(person))
    } else if word == "mine" and awaits_noun(heard[..at]) {
      said.push(word)
    } else if word == "you" {
      leads_clause = heard.get(at + 1) is some(next) and verbs.known(next) is not none
      said.push(if is_subject or leads_clause { "I" } else { "me" })
      subject = :first
    } else {
      said.push(in_her_words(word, listener))
      if word == "i" {
        subject = if listener is :driver { :plural } else { :singular }
      }
    }
  }

  said.join(" ")
}

// Says whether the words end as "the" or "a gold" does, and not as "the truck is" or "all" does.
fn awaits_noun(heard: [Text]) -> Bool {
  start = heard.find_last_where(word => {
    (words.determiners.has(word) and word != "all")
      or word is "one" | "another"
      or word.ends_with("'s")
      or word.ends_with("s'")
  }) else return false

  // The first may look like a verb, as in "the closed mine".
  modifiers = heard[start + 1..]
  modifiers != ["longer"]
    and not modifiers.any(
      word => words.prepositions.has(word) or word is "and" | "or" | "but" | "not"
    )
    and (every at in 1..modifiers.size { verbs.known(modifiers[at]) is none })
    and verbs.known(modifiers.first() else "")?.base != "be"
}

table in_her_words(word: Str, listener: Listener) -> Str {
  "i" or "me"    | :driver  => "you"
  "i" or "me"    | :grandma => "my grown-up"
  "my"           | :driver  => "your"
  "mine"         | :driver  => "yours"
  "my" or "mine" | :grandma => "my grown-up's"
  "myself"       | :driver  => "yourself"
  "myself"       | :grandma => "themself"
  "your"         | _        => "my"
  "yours"        | _        => "mine"
  "yourself"     | _        => "myself"
  _              | _        => word
}

fn joined(parts: [Str]) -> Text { parts.filter(part => not part.is_empty()).join(" ") }
