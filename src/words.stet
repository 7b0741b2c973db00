// Splits a typed line into words, and knows the small words of English.
import printf
import unicode

// These stand in a list of words for the punctuation that can separate two clauses.
pub const pause = ","
pub const stop = "."

pub fn set(listed: Str) -> Set<Text> { Set.of(list(listed)) }

pub fn list(listed: Str) -> List<Text> { listed.words().map(word => "{word}") }

// Reads a constant such as "mice/mouse feet/foot".
pub fn pairs(listed: Str) -> List<(Text, Text)> {
  listed.words().map(pair => {
    (first, some(second)) = pair.cut('/') else panic("each pair has a slash")
    ("{first}", "{second}")
  })
}

pub const determiners = set(
  "a an the this that these those my your his her its our their some all every each any no most"
)

pub const prepositions =
  set("of in on at by for from with without to into about near under over after before than as")

pub const adverbs =
  set("always usually often sometimes really just also only still mostly simply all ever even once")

// These only say how sure the speaker is.
pub const certainties = set("actually probably definitely certainly")

pub const negatives = set("no not never none nobody nothing nowhere neither")

pub const adjectives = set("""
  big giant huge large enormous little small tiny tall short long old new young red blue green
  yellow white black brown orange good bad nice pretty ugly fast slow loud quiet hot cold warm wet
  dry heavy round shiny weird strange silly funny happy sad hungry tired bored rich poor famous
  tasty local many more other living whole first best very
  """)

const names = set("grandma grandpa mom mommy mum dad daddy god santa winnie maine canada america")
pub const titles = set("Mr. Mrs. Ms. Dr. St. Mt.")
const irregular_plurals = set("people children fish sheep geese mice feet teeth cattle")
const singulars_in_s = set("is was has does its his always sometimes news gas physics yes as")

// These start a reason or a stock phrase, so a capital doesn't make one a name.
const never_names = set("""
  because since cause but and so though although if when to of why how what who are it he she they
  we you there people everybody everyone everything nobody nothing yes yeah yep yup sure right
  correct exactly definitely absolutely certainly true uh uh-huh okay ok nope nah never not wrong
  maybe perhaps probably just ask good beats take forget scratch oops undo help quit exit stop
  therefore which please
  """)

// Words after which "'s" means "is", and doesn't mark an owner.
const contracting = set("it that there he she what who everything everyone everybody nothing")

const spelled_out: Map<Text, Text> = Map.of_pairs([
  ("can't", "can not"),
  ("cant", "can not"),
  ("cannot", "can not"),
  ("won't", "will not"),
  ("wont", "will not"),
  ("dont", "do not"),
  ("doesnt", "does not"),
  ("didnt", "did not"),
  ("isnt", "is not"),
  ("arent", "are not"),
  ("ain't", "is not"),
  ("thats", "that is"),
  ("theres", "there is"),
  ("theyre", "they are"),
  ("youre", "you are"),
  ("im", "i am"),
  ("cuz", "because"),
  ("cos", "because"),
  ("bc", "because"),
  ("wanna", "want to"),
  ("dunno", "do not know"),
  ("idk", "i do not know"),
])

const endings: List<(Text, Text)> = [
  ("n't", "not"),
  ("'re", "are"),
  ("'m", "am"),
  ("'ve", "have"),
  ("'ll", "will"),
  ("'d", "would"),
]

// Returns the line's words and its marks between clauses, with contractions spelled out. Words are
// in lower case, apart from names and titles, and are safe to print.
pub fn split(line: Str) -> List<Text> {
  is_shouted = line == unicode.upper(line)
  var words = List<Text>(), starts_sentence = true
  for typed in unicode.words(line) {
    safe = printf.replace_control_chars(typed).replace("’", "'")
    bare = unicode.trim_where(safe, c => is_edge(c))
    var trailing = unicode.split_suffix_where(safe, c => is_edge(c)).1
    if title_for(bare) is some(title) and trailing.strip_prefix(".") is some(after_title) {
      words.push(title)
      trailing = after_title
    } else if not bare.is_empty() {
      words.append(
        spell_out(sign_of(bare, safe) + bare, may_be_name: not is_shouted and not starts_sentence)
      )
    }

    if not bare.is_empty() { starts_sentence = false }
    if not words.is_empty()
        and not is_mark(words[words.size - 1])
        and mark_for(trailing) is some(mark) {
      words.push(mark)
      starts_sentence = mark == stop
    }
  }

  if words.last() is some(last) and is_mark(last) { _ = words.pop() }
  settle_apostrophes(words)
}

// Returns the line with a space after each mark, and marks for its brackets, if that changes it.
// Numbers and hyphenated words stay whole.
pub fn spaced_out(line: Str) -> Text? {
  var spaced = "", follows_mark = false
  for c in line.replace("--", "—").chars {
    if follows_mark and unicode.is_letter(c) { spaced.push(' ') }
    follows_mark = c is '.' | ',' | ';' | ':' | '!' | '?' | '—'
    match c {
      '(' | ')' | '–' => spaced.add(", ")
      '…' => spaced.add(". ")
      else => spaced.push_char(c)
    }
  }

  if spaced == line { none } else { spaced }
}

// Returns the minus sign or the point that was trimmed from the front of a number.
fn sign_of(bare: Str, typed: Str) -> Text {
  if bare.trim_prefix("$").bytes.first()?.is_digit() != true { return "" }
  edge = typed.cut_text(bare).0.trim_chars(ascii_set("(\""))
  if edge is "-" | "−" | "." | "-." { edge } else { "" }
}

pub fn title_for(bare: Str) -> Text? {
  title = "{capitalized(bare.lower_ascii())}."
  if titles.has(title) { title } else { none }
}

// A sentence that ends with a title, such as "Main St.", needs no second period.
pub fn with_single_periods(line: Str) -> Text {
  var single: Text = line
  for title in titles { single = single.replace(" {title}.", " {title}") }
  single
}

// It takes the next word to show that "it's been" has a "has", and "the town's a mess" an "is".
fn settle_apostrophes(heard: [Text]) -> List<Text> {
  var settled = List<Text>()
  for at, word in heard {
    next = heard.get(at + 1) else ""
    is_perfect = next is "been" | "got"
    if word.strip_suffix("'s") is some(noun)
        and (is_perfect or next is "a" | "an" | "the" | "not") {
      settled.append([noun, if is_perfect { "has" } else { "is" }])
    } else {
      settled.push(if word == "is" and is_perfect { "has" } else { word })
    }
  }

  settled
}

fn is_edge(c: Char) -> Bool { unicode.is_punctuation_or_symbol(c) and c is not '$' | '%' }

fn mark_for(punctuation: Str) -> Str? {
  if punctuation.chars.any(c => c is '.' | '!' | '?' | ';') { return stop }
  if punctuation.chars.any(c => c is ',' | ':' | '-' | '—') { pause } else { none }
}

pub fn is_mark(word: Str) -> Bool { word == pause or word == stop }

// Each of these can lead to a reason. Only "because" always does, as "since 1990" and "cows cause
// trouble" show, so code that divides a line at a reason looks for that word alone.
pub const becauses = list("because cause since")

pub fn is_because(word: Str) -> Bool { becauses.has(word) }

fn spell_out(typed: Str, may_be_name: Bool = false) -> List<Text> {
  word = unicode.lower(typed)
  if spelled_out.get(word) is some(full) { return list(full) }
  if word.strip_suffix("'s") is some(stem) and contracting.has(stem) { return [stem, "is"] }
  for (ending, full) in endings {
    if word.strip_suffix(ending) is some(stem) and not stem.is_empty() { return [stem, full] }
  }

  // A word in all capitals is emphasis, and not a name.
  is_small = determiners.has(word) or never_names.has(word)
  is_name = may_be_name and typed != unicode.upper(typed) and not is_small
  [if names.has(word) { capitalized(word) } else if is_name { "{typed}" } else { word }]
}

pub fn capitalized(text: Str) -> Text {
  if text.strip_prefix("\"") is some(quoted) { return "\"{capitalized(quoted)}" }
  var rest = text
  first = rest.next_char() else return ""
  "{unicode.upper_char(first)}{rest}"
}

pub fn is_name(word: Str) -> Bool { word != unicode.lower(word) }

pub fn is_plural(noun: Str) -> Bool {
  if irregular_plurals.has(noun) or noun.ends_with("men") { return true }
  noun.ends_with("s")
    and not ["ss", "us", "'s"].any(ending => noun.ends_with(ending))
    and not singulars_in_s.has(noun)
    and not is_name(noun)
}

pub fn singular(noun: Str) -> Text {
  if not is_plural(noun) { return noun }
  if noun.size > 4 and noun.strip_suffix("ies") is some(stem) { return "{stem}y" }
  if ["sses", "shes", "ches", "xes", "buses"].any(ending => noun.ends_with(ending)) {
    return noun.trim_suffix("es")
  }

  noun.trim_suffix("s")
}
