// Reads her speech as Grandma would, from nothing but the printed words.

// Returns each step in full, as in "[40] hay is dull, so cows moo". A step such as "And so cows
// moo" borrows the claim that the step before it explained.
pub fn steps_in(scene: [Text]) -> List<Text> {
  var steps = List<Text>(), before = ""
  for line in scene {
    cited = line.strip_prefix("[mile ") else continue
    (mile, some(sentence)) = cited.cut_text("] ") else panic("each step names its mile")
    step = in_full(sentence.trim_suffix(" That was MY idea."), before)
    credit = if sentence.ends_with(" That was MY idea.") { ". That was MY idea" } else { "" }
    steps.push("[{mile}] {step}{credit}")
    before = effect_in(step)
  }

  steps
}

fn in_full(sentence: Str, before: Str) -> Text {
  said = sentence.trim_suffix(".").replace(", too. I asked", ". I asked")
  for (lead, meaning) in [
    ("In the beginning, ", ""),
    ("Also, ", ""),
    ("Now, ", ""),
    ("Meanwhile, ", ""),
    ("So ", "{before}, so "),
    ("And so ", "{before}, so "),
    ("Which is why ", "{before}, so "),
    ("And THAT, Grandma, is why ", "{before}, so "),
    ("But ", "{before}, but "),
  ] {
    if said.strip_prefix(lead) is some(rest) {
      return "{meaning}{rest}".replace(", and THAT, Grandma, is why ", ", so ")
    }
  }

  cause = said.strip_prefix("That's ALSO because ")
    else said.strip_prefix("That's because ")
    else panic("Grandma can't follow this step")
  "{cause}, so {before}"
}

fn effect_in(step: Str) -> Text {
  said = step.trim_suffix(". I asked")
  said.cut_text(", so ").1 else said.cut_text(", but ").1 else said.cut(',').0
}

test "a step that leaves a claim out is read with the one before it" {
  scene: List<Text> = [
    "[mile 38] In the beginning, a, so b.",
    "[mile 36] That's ALSO because c.",
    "[mile 34] So d, too. I asked.",
    "[mile 32] Now, e, just because.",
    "[mile 40] And THAT, Grandma, is why f.",
  ]

  expect steps_in(scene) == [
    "[38] a, so b",
    "[36] c, so b",
    "[34] b, so d. I asked",
    "[32] e, just because",
    "[40] e, so f",
  ]
}
