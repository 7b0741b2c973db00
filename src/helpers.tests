import ./fact
import ./memory { Link, Memory, Told }
import ./reasons { Explanation, explain }
import ./reply { Reply, hear }
import ./ruled_out { without_ruled_out }
import ./sifting { Sifted }
import ./words

// Makes a memory from lines such as "cows moo because cows are bored", a mile apart from 40 down.
pub fn remembering(lines: [Str]) -> Memory {
  var memory = Memory.new()
  for at, line in lines {
    (effect, some(cause)) = line.cut_text(" because ") else panic("each line has a because")
    memory.learn(Told { mile: 40 - at, about: fact.of(effect), answer: :because(fact.of(cause)) })
  }

  memory
}

// Reads the line as an answer to "why do cows moo?"
pub fn heard(line: Str) -> Reply { hear(line, :why(fact.of("cows moo"))) }

pub fn reason_in(line: Str) -> Text? {
  :answer(Explanation { answer: :because(reason), .. }) = heard(line) else return none
  reason.stated(:driver)
}

// Returns each link that an answer makes, as "effect < cause".
pub fn links(question: Str, answer: Str) -> List<Text> {
  about = fact.of(question)
  explanation =
    explain(about, Sifted { core: without_ruled_out(words.split(answer)) }) else return []
  ([Link { about, answer: explanation.answer }] + explanation.further).map(link => {
    :because(reason) = link.answer else panic("a reason is never a shrug")
    "{link.about.stated(:driver)} < {reason.stated(:driver)}"
  })
}
