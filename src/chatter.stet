// The stock phrases that grown-ups put around an answer, or in place of one.
import unicode
import ./memory { Shrug }
import ./verbs
import ./words

pub fn plain(heard: [Text]) -> Text { heard.filter(word => not words.is_mark(word)).join(" ") }

pub fn phrases(listed: Str) -> List<List<Text>> {
  listed.split('/').map(phrase => words.list(phrase))
}

// Returns the first of the known phrases that the words start with.
pub fn starting(heard: [Text], known: [List<Text>]) -> List<Text>? {
  known.first_where(phrase => heard.first_items(phrase.size) == phrase)
}

// A hedge says that the driver isn't sure. The kinds differ in where else they count: a maybe also
// leaves a guess open, and only a personal one can end an answer without a comma.
const maybes = phrases("maybe / perhaps")
pub const personal_hedges = phrases("i think / i guess / i suppose / i mean")
pub const hedges = maybes + phrases("probably") + personal_hedges

// What people say around an answer. Where one phrase starts another, the longer comes first.
const openings = phrases("""
  , / . / well / wait / sorry / um / uh / oh / hmm / ok / okay / honey / sweetie / sweetheart /
  kiddo / Winnie / actually / basically / you see , / good question / it is because /
  that is because / just because / but / yes , / no , / that is a good question /
  a long time ago / long ago / once upon a time / one day / obviously / apparently
  """)
  + hedges
  + words.becauses.map(word => words.list(word))

const closings = phrases("""
  , / . / , honey / sweetie / sweetheart / kiddo / Winnie / , okay / , ok / that is why /
  , you know / , too
  """)
  + personal_hedges

const pet_names = words.set("honey sweetie sweetheart kiddo winnie hon dear darling pumpkin buddy")

pub fn is_pet_name(word: Str) -> Bool { pet_names.has(unicode.lower(word)) }

pub fn without_pet_name(said: [Text]) -> [Text] {
  if said is [_, .., last] and is_pet_name(last) { said[..said.size - 1] } else { said }
}

pub fn is_maybe(word: Str) -> Bool {
  maybes.any(maybe => maybe is [only] and word.equals_no_case_ascii(only))
}

// Returns the words after one opening, if they start with one.
pub fn after_opening(heard: [Text]) -> [Text]? {
  claim if result is some(rest) { rest.size < heard.size }

  size = doubt_size(heard) else try opening_size(heard)
  heard[size..]
}

pub fn opening_size(heard: [Text]) -> Int? {
  claim if result is some(size) { size > 0 }

  if starts_with_subject(heard) { none } else { starting(heard, openings)?.size }
}

// Tells "honey is sweet" from "honey it is sweet".
fn starts_with_subject(heard: [Text]) -> Bool {
  [name, next, ..] = heard else return false
  is_pet_name(name) and verbs.known(next)?.form(:singular) == next
}

// Tells "Grandma loves Winnie" from "people stop Winnie".
fn ends_with_object(heard: [Text]) -> Bool {
  [.., before, "Winnie"] = heard else return false
  words.prepositions.has(before)
    or verbs.known(before)?.base is some("like" | "love" | "want" | "need" | "see" | "visit")
}

// Not knowing can lead into an answer, as in "I don't really know, maybe hay is dull". Returns how
// many words that takes, up to and including its mark or its "but".
fn doubt_size(heard: [Text]) -> Int? {
  keyword = try heard.find_where(word => word is "know" | "question")
  for end in reverse keyword + 1..heard.size {
    if not words.is_mark(heard[end]) and heard[end] != "but" { continue }
    lead = without_object(without_candor(heard[..end]))
    if lead is "good question" | "that is a good question"
        or (lead == "i do not know" and heard[end] != words.stop) {
      return end + 1
    }
  }

  none
}

pub fn without_padding(heard: [Text]) -> [Text] { without_closings(without_openings(heard)) }

pub fn without_openings(heard: [Text]) -> [Text] {
  claim result.size <= heard.size

  var core = heard
  while after_opening(core) is some(rest) { core = rest }
  core
}

// Returns all the padding that the words open with.
pub fn openings_of(heard: [Text]) -> [Text] { heard[..heard.size - without_openings(heard).size] }

pub fn without_closings(heard: [Text]) -> [Text] {
  var core = heard
  while closings.first_where(phrase => core.last_items(phrase.size) == phrase) is some(closing) {
    if ends_with_object(core) { break }
    core = core[..core.size - closing.size]
  }

  core
}

// Drops a last pet name, and then the closings.
pub fn without_tail(said: [Text]) -> [Text] { without_closings(without_pet_name(said)) }

// A phrase for "I don't know" means the same with or without the words that these two drop.
pub fn without_candor(heard: [Text]) -> List<Text> {
  var kept = List<Text>()
  for at, word in heard {
    // "I really mean" mustn't turn into "I mean", which is padding.
    is_in_i_mean = kept.last() == "i" and unicode.lower(heard.get(at + 1) else "") == "mean"
    if is_in_i_mean or unicode.lower(word) is not "really" | "honestly" { kept.push(word) }
  }

  kept
}

fn without_object(heard: [Text]) -> Text {
  said = " {plain(heard)}"
  object = [" about that", " that", " why"].first_where(each => said.ends_with(each)) else ""
  said.trim_suffix(object).trim()
}

pub fn shrug_in(heard: [Text]) -> Shrug? {
  bare = without_object(without_padding(without_candor(heard)))
  if shrug_with(bare, heard) is some(:unknown) { return :unknown }
  shrug_with(plain(without_padding(heard)), heard)
}

// `core` is what's left of the words without their padding.
fn shrug_with(core: Str, heard: [Text]) -> Shrug? {
  if not core.is_empty() { return shrug_for(unicode.lower(core)) }
  if heard.has("know") or heard.has("question") {
    :unknown
  } else if heard.has("because") {
    :just_because
  } else {
    none
  }
}

table shrug_for(core: Str) -> Shrug? {
  "i do not know" or "do not know" or "i do not know why" => :unknown
  "no idea" or "i have no idea" or "no clue" or "i am not sure" or "not sure" => :unknown
  "who knows" or "nobody knows" or "no one knows" or "beats me" or "it is a mystery" => :unknown
  "no reason" or "why not"                => :just_because
  "that is just how it is" or "that is how it is" or "that is the way it is" => :just_because
  "do not ask me" or "i forget" or "i forgot" or "i can not remember" => :unknown
  "i have no clue" or "i do not remember" => :unknown
  "i said so" or "i say so"               => :said_so
  "ask grandma" or "ask your grandma" or "go ask grandma" => :ask_grandma
  "i will tell you when you are older" or "you will understand when you are older" => :when_older
  "when you are older" or "i will tell you later" => :when_older
  else                                    => none
}
