// Divides an answer at each "because" and "so", into layers of sentences that explain one another.
import ./fact { Fact }
import ./purposes { starts_purpose, starts_result }
import ./sentence { Sentence }
import ./sentence_breaks { sentences }

// How some sentences tie in with the rest of the line. In "A, so B because C and because D", A
// explains B, which was typed after it. So does C, and D explains whatever C does. A
// conclusion only says her question again, so what follows it is about that. An outcome is what her
// question leads to, and explains nothing.
pub type Tie = before_so | because | and_because | conclusion | outcome

// Sentences that explain the same claim.
pub data Layer { sentences: List<Sentence>, tie: Tie } where not sentences.is_empty()

pub fn Layer.only_repeats(self, question: Fact) -> Bool {
  @sentences.all(said => said.repeats(question))
}

// Turns the line back to her question.
pub fn back_to(question: Fact) -> Layer {
  Layer { sentences: [Sentence { claimed: question, short: none, shrug: none }], tie: :conclusion }
}

// Returns the layers of a line, with each effect before its cause.
pub fn layers_of(question: Fact, heard: [Text]) -> List<Layer> {
  var layers = List<Layer>(), context: Fact? = none, tie = Tie.because
  for part in split_at(heard, at => heard[at] == "because" or starts_purpose(heard, at, question)) {
    // "A, so B" is "B because A".
    start = layers.size
    for step in split_at(part, at => starts_result(part, at)) {
      var layer = List<Sentence>()
      for sentence in sentences(step, question) {
        said = Sentence(sentence, question, context)
        if said.short is none { context = said.claimed }
        layer.push(said)
      }

      if not layer.is_empty() {
        layers.insert(start, Layer { sentences: layer, tie: :before_so })
      }
    }

    if start < layers.size {
      layers[start].tie = tie
      tie = if part.last() is some("and" | "also") { :and_because } else { :because }
    }
  }

  layers
}

// Leaves out the words that it splits at.
fn split_at(heard: [Text], is_cut: fn(Int) -> Bool) -> List<List<Text>> {
  var parts: List<List<Text>> = [[]]
  for at, word in heard {
    if is_cut(at) { parts.push([]) } else { parts[parts.size - 1].push(word) }
  }

  parts
}

// Returns the deepest reasons in the words, which are the B and C of "A because B and C".
pub fn last_claims(question: Fact, heard: [Text]) -> List<Fact> {
  layers = layers_of(question, heard)
  last = layers.last() else return []
  last.sentences.map(said => said.claimed)
}
