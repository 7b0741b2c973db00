// The parts that tests on several subjects build their lines from. None comes from the program's
// own lists, so that a slip in one of those shows.
import ./driving { after, to_a_guess_from, transcript }

pub table Claim | stated: Str | denied: Str | pronoun: Str | helper: Str | contracted: Str
    | is_negative: Bool {
  poor | "the town is poor"     | "the town isn't poor"   | "it"    | "is"   | "isn't"  | false
  rich | "the town wasn't rich" | "the town was rich"     | "it"    | "was"  | "wasn't" | true
  like | "people like pie"      | "people don't like pie" | "they"  | "do"   | "don't"  | false
  fly  | "cows can't fly"       | "cows can fly"          | "they"  | "can"  | "can't"  | true
  moo  | "cows never moo"       | "cows moo"              | "they"  | "do"   | "don't"  | true
  paid | "a man paid"           | "a man didn't pay"      | "he"    | "did"  | "didn't" | false
  left | "the mayor has gone"   | "the mayor hasn't gone" | "she"   | "has"  | "hasn't" | false
  come | "we will come"         | "we won't come"         | "we"    | "will" | "won't"  | false
  care | "I don't care"         | "I care"                | "I"     | "do"   | "don't"  | true
  five | "you are five"         | "you aren't five"       | "you"   | "are"  | "aren't" | false
  fair | "there is a fair"      | "there isn't a fair"    | "there" | "is"   | "isn't"  | false
  life | "that is life"         | "that isn't life"       | "that"  | "is"   | "isn't"  | false
}

pub fn Claim.subject(self) -> Text {
  size = if self is :poor | :rich | :paid | :left { 2 } else { 1 }
  @stated.words().list().first_items(size).join(" ")
}

// The ways to say her question again.
pub fn Claim.repeats(self) -> List<Text> {
  [
    "{@stated}",
    "Well, yes, {@stated}",
    "{@pronoun} {if @is_negative { @contracted } else { @helper }}",
  ]
}

pub table Lead | text: Str {
  bare         | ""
  yes          | "yes "
  no           | "No "
  no_comma     | "no, "
  no_stop      | "No. "
  padded       | "Well, because "
}

pub table Stress | text: Str {
  plain          | ""
  really         | " really"
  just           | " just"
  actually       | " actually"
}

pub table Tail | text: Str {
  bare         | ""
  loud         | "!"
  fond         | ", sweetie"
}

pub type Polarity = affirmed | contracted | spelled_out

pub data ShortWording {
  lead: Lead,
  stress: Stress,
  is_stressed_late: Bool,
  polarity: Polarity,
  tail: Tail,
}

// What only a short answer to a why may have.
pub data Length { has_subject: Bool, has_still: Bool, has_anymore: Bool }

pub fn ShortWording.about(self, claimed: Claim, length: Length) -> Text {
  stress = "{if length.has_still { " still" } else { "" }}{@stress.text}"
  (early, late) = if @is_stressed_late { ("", stress[..]) } else { (stress[..], "") }
  verb = match @polarity {
    :affirmed => "{claimed.helper}{late}"
    :contracted => "{claimed.contracted}{late}"
    :spelled_out => "{claimed.helper}{late} not"
  }

  subject = if length.has_subject { claimed.subject() } else { "{claimed.pronoun}" }
  "{@lead.text}{subject}{early} {verb}{if length.has_anymore { " anymore" } else { "" }}{@tail.text}"
}

pub fn ShortWording.agrees_with(self, claimed: Claim, length: Length) -> Bool {
  // "No cows do".
  is_about_none = @lead is :no and length.has_subject and claimed is :like | :fly | :moo
  (@polarity is not :affirmed or is_about_none) == claimed.is_negative
}

pub const stock_yeses = """
  yes/yeah/yep/yup/sure/right/correct/exactly/of course/definitely/absolutely/certainly/I guess so/
  I think so/I suppose so/why not/uh huh/uh-huh/true/y
  """

pub const stock_noes = """
  no/nope/nah/never/not/of course not/probably not/I guess not/definitely not/n/
  absolutely not/certainly not/I don't think so/I doubt it/wrong/no way/not really/not at all
  """

// `keeps_verdict` says whether the words before it still stand as a whole answer.
pub table Sequel | text: Str                  | keeps_verdict: Bool {
  nothing        | ""                         | true
  comma          | ", silly"                  | true
  stop           | "! Trucks are loud"        | true
  dash           | " - look at it"            | true
  because        | " because trucks are loud" | true
  but            | " but who cares"           | true
  pet_name       | " sweetie"                 | true
  it             | " it's a truck"            | true
  he             | " he drives it"            | true
  she            | " she said so"             | true
  they           | " they crash"              | true
  that           | " that's silly"            | true
  thought        | " thought about it"        | false
  now            | " now it isn't"            | false
  noun           | " trucks are loud"         | false
  helper         | " was"                     | false
  thing          | " that truck"              | false
  degree         | " that lucky"              | false
  hedge          | " that I know of"          | false
  owner          | " its wheels are flat"     | false
}

pub const not_knowing = """
  I don't know/don't know/dunno/idk/I don't know why/no idea/I have no idea/no clue/I'm not sure/
  not sure/who knows/nobody knows/no one knows/beats me/it's a mystery/don't ask me/I forget/
  I forgot/I can't remember/good question/that's a good question/I have no clue/I don't remember
  """

pub table Candor | text: Str {
  bare           | ""
  really         | "really"
  honestly       | "honestly"
}

pub table Ending | text: Str {
  bare           | ""
  why            | " why"
  that           | " that"
  about          | " about that"
}

pub type Place = Int where 0 <= it <= 4

// `place` counts the words that come before the added one.
pub data Dressing { candor: Candor, place: Place, has_comma: Bool, ending: Ending }

pub fn Dressing.on(self, phrase: Str) -> Text {
  var said = (phrase + @ending.text).words().map(word => "{word}")
  if @candor is :bare { return said.join(" ") }
  at = @place % (said.size + 1)
  said.insert(at, if @has_comma and at == 0 { "{@candor.text}," } else { @candor.text })
  if @has_comma and at > 0 and at == said.size - 1 { said[at - 1].add(",") }
  said.join(" ")
}

// A guess for each sign of rule, with the same verdict in the ways that aren't stock answers.
pub table Guessed | rule: Str              | yes: Str | no: Str {
  truck           | "red things are lucky" | "it is/it's lucky/that truck is lucky/okay"
    | "it isn't/it never is/it isn't lucky/that truck isn't lucky/I don't think it is"
  cow             | "cows can't fly"       | "it can/it really can/that cow can fly/I guess"
    | "it can't/it can't fly/that cow can't fly/I don't think that it can"
}

pub fn Guessed.after(self, line: Str) -> (Text, Text) {
  (line, transcript(to_a_guess_from(@rule) + [line]))
}

pub fn Guessed.expect_same(self, line: Str, meant: Str) {
  expect @after(line) == (line, @after(meant).1)
}

pub fn Guessed.verdicts(self, is_yes: Bool) -> List<Text> {
  listed = if is_yes { "{stock_yeses}/{@yes}" } else { "{stock_noes}/{@no}" }
  listed.split('/').map(each => "{each.trim()}")
}
