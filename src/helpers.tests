import ./fact
import ./memory { Memory, Told }

// Makes a memory from lines such as "cows moo because cows are bored", a mile apart from 40 down.
pub fn remembering(lines: [Str]) -> Memory {
  var memory = Memory.new()
  for at, line in lines {
    (effect, some(cause)) = line.cut_text(" because ") else panic("each line has a because")
    memory.learn(Told { mile: 40 - at, about: fact.of(effect), answer: :because(fact.of(cause)) })
  }

  memory
}
