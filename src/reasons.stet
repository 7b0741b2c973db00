// Links each reason in an answer to the claim that it explains.
import ./fact { Fact }
import ./memory { Answer, Link, Shrug, has_no_verdict }
import ./restated { line_layers }
import ./sifting { Sifted }

// An answer to her question, and whatever else the same line explained. `is_denial` says that the
// line began by denying the claim that she asked about, in full or in short.
pub data Explanation { answer: Answer, further: List<Link> = [], is_denial: Bool = false }
  where answer is :because(_) | :shrug(_) and has_no_verdict(further)

// Returns all that it says, as an answer to why `about` is so.
pub fn Explanation.links(self, about: Fact) -> List<Link> {
  claim has_no_verdict(result)

  [Link { about, answer: @answer }] + @further
}

// In "A and B because C", both A and B answer the question, and C explains B. A short answer is no
// reason, so where nothing better is given, it's "just because". Returns none if the words give no
// answer.
pub fn explain(question: Fact, sifted: Sifted) -> Explanation? {
  layers = line_layers(question, sifted)
  var links = List<Link>()

  // What a layer explains depends on its tie. One before a "so" explains the deepest claim so far.
  // In "A, so B" that's A, while a "because" goes on from B, the last to be typed. An "and because"
  // explains whatever the "because" before it did.
  var effect = question, because_effect = question, and_because_effect = question

  // There's one if the latest layer gave no reason, and then it closes `effect`.
  var closing: Shrug? = none

  for layer in layers {
    invariant has_no_verdict(links)

    match layer.tie {
      :before_so => {}
      :because => {
        effect = because_effect
        and_because_effect = because_effect
      }
      :and_because => effect = and_because_effect
      :conclusion => {
        because_effect = question
        and_because_effect = question
        continue
      }
      :outcome => {
        effect = layer.sentences[layer.sentences.size - 1].claimed
        because_effect = effect
        and_because_effect = effect
        continue
      }
    }

    given = layer.sentences.filter(said => said.is_reason()).map(said => said.claimed)
    for reason in given {
      invariant has_no_verdict(links)

      links.push(Link { about: copy effect, answer: :because(reason) })
    }

    if given.last() is some(last) {
      effect = last
      closing = none
    } else {
      closing = layer.sentences.last()?.shrug else :just_because
    }

    if layer.tie is not :before_so { because_effect = effect }
  }

  // A closer that was sifted out closes the claim before its "because", or else her question, if
  // nothing has answered that.
  if sifted.is_after_because {
    effect = because_effect
    closing = sifted.closing else closing
  } else if sifted.closing is not none and not links.any(link => link.about.key == question.key) {
    effect = question
    closing = sifted.closing
  }

  if closing is some(shrug) { links.push(Link { about: effect, answer: :shrug(shrug) }) }
  first = links.remove(try links.find_where(link => link.about.key == question.key))
  Explanation {
    answer: first.answer,
    further: links,
    is_denial: layers.first() is some(layer) and layer.sentences[0].denies(question),
  }
}
