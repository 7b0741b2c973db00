// Works out what the driver meant by a line.
import ./fact { Fact }
import ./memory { Shrug }
import ./reasons { Explanation }
import ./words

// The spec asks for short sentences.
pub const max_words = 50

// Why she can't use a line.
pub type Muddle = too_long | asked_back | no_reason

pub type Reply =
  | silence
  | help
  | quit
  | muddle(Muddle)
  | answer(Explanation)
  | take_back_last
  | take_back(Fact)

// `question` is the claim that she has just asked about.
pub fn hear(line: Str, question: Fact) -> Reply {
  if line.is_blank() { return :silence }
  if line.words().count() > max_words { return :muddle(:too_long) }
  heard = words.split(line)
  core = without_padding(heard)
  match plain(core) {
    "help" => return :help
    "quit" | "exit" => return :quit
    else => {}
  }

  if retraction_in(core, question) is some(retraction) { return retraction }
  if shrug_in(heard) is some(shrug) { return :answer(Explanation { answer: :shrug(shrug) }) }
  if is_question(line, core) { return :muddle(:asked_back) }
  if plain(core) is "yes" | "no" | "yeah" | "nope" { return :muddle(:no_reason) }
  explanation = reasons.explain(question, core) else return :muddle(:no_reason)
  :answer(explanation)
}

fn plain(heard: [Text]) -> Text { heard.filter(word => not words.is_mark(word)).join(" ") }

fn phrases(listed: Str) -> List<List<Text>> { listed.split('/').map(phrase => words.list(phrase)) }

// What people say around an answer. Where one phrase starts another, the longer comes first.
const openings = phrases("""
  , / . / well / wait / sorry / um / uh / oh / hmm / ok / okay / honey / sweetie / sweetheart / kiddo / winnie /
  Winnie / maybe / probably / actually / basically / i think / i guess / i suppose / you see , /
  good question / it is because / that is because / just because / because / cause / since / but /
  i do not know , / i do not know but / yes , / no ,
  """)

const closings = phrases("""
  , / . / , honey / sweetie / sweetheart / kiddo / winnie / Winnie / , okay / , ok / i think /
  i guess / i suppose / that is why / , you know / , too
  """)

fn without_padding(heard: [Text]) -> [Text] {
  var core = heard
  while openings.first_where(phrase => core.first_items(phrase.size) == phrase) is some(opening) {
    core = core[opening.size..]
  }

  while closings.first_where(phrase => core.last_items(phrase.size) == phrase) is some(closing) {
    core = core[..core.size - closing.size]
  }

  core
}

const retractions = phrases("""
  take that back / take it back / i take that back / i take it back / take back that / take back /
  i take back that / i take back / forget that / forget it / never mind / nevermind / i was wrong /
  scratch that / i lied / oops / undo
  """)

// After a phrase such as "take back" comes the claim, or nothing for the last line.
fn retraction_in(core: [Text], question: Fact) -> Reply? {
  phrase = try retractions.first_where(each => core.first_items(each.size) == each)
  rest = core[phrase.size..]
  if rest.is_empty() or words.is_mark(rest[0]) { return :take_back_last }
  if not phrase.has("back") { return none }  // "I lied to the mayor" is a reason.
  :take_back(reasons.last_claim(question, rest) else return :take_back_last)
}

fn shrug_in(heard: [Text]) -> Shrug? {
  core = plain(without_padding(heard))
  if not core.is_empty() { return shrug_for(core) }
  if heard.has("know") { :unknown } else if heard.has("because") { :just_because } else { none }
}

table shrug_for(core: Str) -> Shrug? {
  "i do not know" or "do not know" or "i do not know why" or "i really do not know" => :unknown
  "no idea" or "i have no idea" or "no clue" or "i am not sure" or "not sure" => :unknown
  "who knows" or "nobody knows" or "no one knows" or "beats me" or "it is a mystery" => :unknown
  "it just is" or "it just does" or "they just are" or "they just do" or "no reason" => :just_because
  "there just is" or "it is" or "it does" or "they are" or "they do" or "why not" => :just_because
  "that is just how it is" or "that is how it is" or "that is the way it is" => :just_because
  "i said so" or "i say so" => :said_so
  "ask Grandma" or "ask your Grandma" or "go ask Grandma" => :ask_grandma
  "i will tell you when you are older" or "you will understand when you are older" => :when_older
  "when you are older" or "i will tell you later" => :when_older
  else                      => none
}

// "People like lobsters?" is a hesitant answer, and not a question.
fn is_question(line: Str, core: [Text]) -> Bool {
  first = core.first() else return false
  first is "why" | "what" | "how"
    or (line.has('?') and first is "who" | "where" | "when" | "do" | "does" | "is" | "are" | "can")
}
