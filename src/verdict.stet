// Reads the driver's yes or no to one of her guesses.
import ./chatter { phrases, plain, shrug_in, starting, without_padding }
import ./clause { parse }
import ./fact { Fact }
import ./guess { Guess }
import ./memory { Link }
import ./reasons { Explanation }
import ./short_answer

// `further` has any reasons that came with the verdict.
pub data Verdict { is_yes: Bool, further: List<Link> = [] }

pub fn is_unsure(heard: [Text]) -> Bool {
  shrug_in(heard) is some(:unknown) or plain(heard) is "maybe" | "perhaps"
}

// Returns none if the words say neither yes nor no.
pub fn read(heard: [Text], guess: Guess) -> Verdict? {
  // The verdict may follow some padding, or look like padding itself, as "probably not" does.
  var rest = heard
  loop {
    if verdict_at(rest, guess) is some(verdict) { return verdict }
    opening = starting(rest, chatter.openings) else break
    rest = rest[opening.size..]
  }

  // She also takes the whole claim for an answer, as in "that cow is not famous".
  claimed = try reasons.last_claim(guess.if_yes, rest)
  is_yes = claimed.key == guess.if_yes.key
  if is_yes or claimed.key == guess.if_no.key { Verdict { is_yes } } else { none }
}

const noes = phrases("""
  no / nope / nah / never / not / of course not / probably not / maybe not / i guess not /
  definitely not / absolutely not / certainly not / i do not think so / i doubt it / wrong
  """)

const yeses = phrases("""
  yes / yeah / yep / yup / sure / right / correct / exactly / of course / definitely / absolutely /
  certainly / i guess so / i think so / i suppose so / why not / uh huh / uh-huh / true
  """)

fn verdict_at(heard: [Text], guess: Guess) -> Verdict? {
  if starting(heard, noes) is some(no) { return with_reasons(false, heard[no.size..], guess) }
  if starting(heard, yeses) is some(yes) { return with_reasons(true, heard[yes.size..], guess) }
  match plain(heard) {
    "y" | "ok" | "okay" | "probably" | "i guess" => Verdict { is_yes: true }
    "n" => Verdict { is_yes: false }
    else => Verdict { is_yes: try echoed(heard) }
  }
}

// Reads an answer such as "it does" or "they are not" as a yes or a no.
fn echoed(heard: [Text]) -> Bool? {
  said = try parse(heard)
  is_short = said.subject.size == 1 and said.rest.is_empty()
  if is_short and (said.is_helper or said.verb.base == "do") { not said.is_denied } else { none }
}

// In "no, it is too small", the rest is a reason. In "no way" and "yes, it is", it's not.
fn with_reasons(is_yes: Bool, rest: [Text], guess: Guess) -> Verdict {
  about = guess.verdict(is_yes)
  core = without_padding(rest)
  given = answer_in(rest, about) else return Verdict { is_yes }
  is_apart = rest.first() is some("," | "." | "it" | "he" | "she" | "they" | "that")
  restates = given.answer is :because(reason) and reason.key == about.key
  is_short = echoed(core) is not none or short_answer.read(core) is not none
  is_new_sentence = is_apart and parse(core) is not none and not is_short and not restates
  if not rest.has("because") and not is_new_sentence { return Verdict { is_yes } }
  Verdict { is_yes, further: [Link { about, answer: given.answer }] + given.further }
}

fn answer_in(heard: [Text], question: Fact) -> Explanation? {
  if shrug_in(heard) is some(shrug) { return Explanation { answer: :shrug(shrug) } }
  reasons.explain(question, without_padding(heard))
}
