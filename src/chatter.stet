// The stock phrases that grown-ups put around an answer, or in place of one.
import ./memory { Shrug }
import ./words

pub fn plain(heard: [Text]) -> Text { heard.filter(word => not words.is_mark(word)).join(" ") }

pub fn phrases(listed: Str) -> List<List<Text>> {
  listed.split('/').map(phrase => words.list(phrase))
}

// Returns the first of the known phrases that the words start with.
pub fn starting(heard: [Text], known: [List<Text>]) -> List<Text>? {
  known.first_where(phrase => heard.first_items(phrase.size) == phrase)
}

// What people say around an answer. Where one phrase starts another, the longer comes first.
pub const openings = phrases("""
  , / . / well / wait / sorry / um / uh / oh / hmm / ok / okay / honey / sweetie / sweetheart / kiddo / winnie /
  Winnie / maybe / probably / actually / basically / i think / i guess / i suppose / you see , /
  good question / it is because / that is because / just because / because / cause / since / but /
  i do not know , / i do not know but / yes , / no , / that is a good question /
  a long time ago / long ago / once upon a time / one day / obviously / apparently
  """)

const closings = phrases("""
  , / . / , honey / sweetie / sweetheart / kiddo / winnie / Winnie / , okay / , ok / i think /
  i guess / i suppose / that is why / , you know / , too
  """)

pub fn without_padding(heard: [Text]) -> [Text] {
  var core = heard
  while starting(core, openings) is some(opening) { core = core[opening.size..] }

  while closings.first_where(phrase => core.last_items(phrase.size) == phrase) is some(closing) {
    core = core[..core.size - closing.size]
  }

  core
}

pub fn shrug_in(heard: [Text]) -> Shrug? {
  core = plain(without_padding(heard))
  if not core.is_empty() { return shrug_for(core) }
  if heard.has("know") or heard.has("question") {
    :unknown
  } else if heard.has("because") {
    :just_because
  } else {
    none
  }
}

table shrug_for(core: Str) -> Shrug? {
  "i do not know" or "do not know" or "i do not know why" or "i really do not know" => :unknown
  "no idea" or "i have no idea" or "no clue" or "i am not sure" or "not sure" => :unknown
  "who knows" or "nobody knows" or "no one knows" or "beats me" or "it is a mystery" => :unknown
  "no reason" or "why not"  => :just_because
  "that is just how it is" or "that is how it is" or "that is the way it is" => :just_because
  "do not ask me" or "i forget" or "i forgot" or "i can not remember" => :unknown
  "i said so" or "i say so" => :said_so
  "ask Grandma" or "ask your Grandma" or "go ask Grandma" => :ask_grandma
  "i will tell you when you are older" or "you will understand when you are older" => :when_older
  "when you are older" or "i will tell you later" => :when_older
  else                      => none
}
