// The forms of English verbs: enough to find one in a sentence, and to turn it into a question.
import ./words

// "You" takes the plural's forms.
pub type Person = first | singular | plural

// A verb as it was heard. `past` is the word that was used, if it was in the past tense.
pub data Verb { base: Text, past: Text? = none }

// These have one form, and go before the subject in a question.
pub const modals = words.set("can could will would should must might may")

const regular = words.list("""
  like love hate want need look stop visit live work help move use turn stay seem taste smell
  sound happen exist matter cause attract decide believe wish hope try cry die play walk talk
  jump climb crawl float pull push carry open close start end change create paint cook boil
  enjoy prefer remember notice watch listen learn ask answer call save earn own kill scare
  protect travel arrive escape land rain snow melt burn bounce scatter reflect contain explode
  expand evolve pinch roll wait worry care laugh smile moo vote order promise invent place
  celebrate honor advertise raise share dance receive require produce provide
  """)

// Each is a base form and its past.
const irregular = words.pairs("""
  have/had do/did go/went get/got make/made build/built eat/ate buy/bought sell/sold pay/paid
  come/came see/saw say/said tell/told think/thought know/knew give/gave take/took bring/brought
  catch/caught find/found lose/lost win/won grow/grew run/ran swim/swam fly/flew drive/drove
  sit/sat stand/stood sleep/slept feel/felt keep/kept leave/left mean/meant spend/spent
  become/became begin/began fall/fell hold/held hide/hid drink/drank sing/sang shine/shone
  forget/forgot choose/chose break/broke feed/fed fight/fought wear/wore write/wrote send/sent
  hear/heard meet/met blow/blew bite/bit draw/drew put/put let/let cost/cost hurt/hurt
  """)

const by_form = index_forms()

fn index_forms() -> Map<Text, Verb> {
  var forms = Map<Text, Verb>()
  for base in regular { add_forms(edit forms, base, regular_past(base)) }
  for (base, past) in irregular { add_forms(edit forms, base, past) }

  for form in ["am", "is", "are"] { forms[form] = Verb { base: "be" } }
  for form in ["was", "were"] { forms[form] = Verb { base: "be", past: "{form}" } }
  for modal in modals { forms[modal] = Verb { base: modal } }
  forms
}

// Where the past is spelled like the present, as with "put", the present wins.
fn add_forms(edit forms: Map<Text, Verb>, base: Str, past: Str) {
  forms[past] = Verb { base, past: "{past}" }
  forms[base] = Verb { base }
  forms[with_s(base)] = Verb { base }
}

// Returns the verb that this word is a form of, if it's a common one.
pub fn known(word: Str) -> Verb? { by_form.get(word) }

// Reads a word that has to be a verb, by its ending if it isn't a common one.
pub fn read(word: Str) -> Verb {
  if known(word) is some(verb) { return verb }
  if looks_past(word) { return Verb { base: without_ed(word), past: "{word}" } }
  Verb { base: words.singular(word) }
}

pub fn looks_past(word: Str) -> Bool {
  word.size > 4 and word.ends_with("ed") and not word.ends_with("eed")
}

fn without_ed(word: Str) -> Text {
  if word.strip_suffix("ied") is some(stem) { return "{stem}y" }
  stem = word.trim_suffix("ed")
  if ["bb", "gg", "mm", "nn", "pp", "rr", "tt"].any(pair => stem.ends_with(pair)) {
    return stem[..stem.size - 1]
  }

  lost_its_e = words.list("at iz is as os ur ir ar in id ud ak ik ok v c u g bl dl gl kl pl tl")
  is_long_vowel =
    words.list("eat oat ain oin ear oar our air ook ng").any(end => stem.ends_with(end))
  if not is_long_vowel and lost_its_e.any(end => stem.ends_with(end)) { "{stem}e" } else { stem }
}

fn regular_past(base: Str) -> Text {
  if base == "stop" { return "stopped" }
  if base == "prefer" { return "preferred" }
  if stem_before_y(base) is some(stem) { "{stem}ied" } else { "{base.trim_suffix("e")}ed" }
}

fn with_s(base: Str) -> Text {
  if base == "have" { return "has" }
  if stem_before_y(base) is some(stem) { return "{stem}ies" }
  takes_es = ["s", "sh", "ch", "x", "go", "do"].any(ending => base.ends_with(ending))
  if takes_es { "{base}es" } else { "{base}s" }
}

// The y of "carry" changes before an ending, but not that of "play".
fn stem_before_y(base: Str) -> Str? {
  stem = try base.strip_suffix("y")
  if ["a", "e", "o", "u"].any(vowel => stem.ends_with(vowel)) { none } else { stem }
}

// Returns the form that agrees with a subject.
pub fn Verb.form(self, person: Person) -> Text {
  if @base == "be" { return be(person, @past is not none) }
  if @past is some(past) { return past }
  if person is :singular and not modals.has(@base) { with_s(@base) } else { @base }
}

table be(person: Person, is_past: Bool) -> Str {
  :plural   | true  => "were"
  _         | true  => "was"
  :first    | false => "am"
  :singular | false => "is"
  :plural   | false => "are"
}

pub fn Verb.can_help(self) -> Bool { @base is "be" | "do" | "have" or modals.has(@base) }

// Returns the "do" that stands in for this verb in a question or a denial.
pub fn Verb.stand_in(self) -> Verb { Verb { base: "do", past: @past.map(_ => "did") } }

// Adds "not" to a helping verb, as a child would say it.
pub table denied(helper: Str) -> Text {
  "can"            => "can't"
  "will"           => "won't"
  "am"             => "am not"
  "may" or "might" => "{helper} not"
  else             => "{helper}n't"
}

// Returns a verb in the past tense, given its base form.
pub fn in_past(base: Str) -> Verb {
  for _, verb in by_form {
    if verb.base == base and verb.past is not none { return verb }
  }

  Verb { base, past: regular_past(base) }
}

// Says whether a clause may follow the verb, as in "people say that's why".
pub fn is_report(word: Str) -> Bool {
  known(word)?.base is some("say" | "think" | "know" | "believe" | "hear")
    or word is "guess" | "suppose"
}
