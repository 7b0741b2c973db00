// The scene at the lobster.
import ./circle
import ./memory { Memory, Shrug, Told }
import ./ride { Ride }
import ./speech
import ./voice { says }
import ./wonders

pub fn scene(ride: Ride) -> List<Text> {
  ["", last_miles(ride), "", "-- THE LOBSTER --", at_the_lobster, ""] + address(ride.memory)
}

const at_the_lobster = "(It is thirty-five feet long and very red. Grandma is waiting under the "
  + "left claw. Winnie climbs onto a picnic table.)"

fn last_miles(ride: Ride) -> Text {
  if ride.miles_left == 0 { return "(Two antennae rise over the trees.)" }
  if ride.question is not none {
    return "(You turn up the radio for {ride.miles_left} miles.)"
  }

  "(Winnie finds that she's out of whys. She sleeps for {ride.miles_left} miles.)"
}

fn address(memory: Memory) -> List<Text> {
  steps = speech.steps(memory)
  if steps.is_empty() {
    return [says("Grandma, nobody told me ANYTHING."), "(Grandma gives you a look.)"]
  }

  lines = List.filled_by(steps.size, at => {
    credit = if steps[at].is_her_idea { " That was MY idea." } else { "" }
    "[mile {steps[at].mile}] {sentence(steps[at], steps[..at].last(), at)}{credit}"
  })

  [says("Sit down, Grandma. I'm going to explain the whole universe."), ""]
    + lines
    + [""]
    + circle_aside(steps)
    + closing(memory)
}

// `before` is the step that she has just told, and `at` counts the steps so far. She doesn't repeat
// a claim that the step before has just ended on.
fn sentence(step: Told, before: Told?, at: Size) -> Text {
  effect = step.about.stated(:grandma)
  follows_on = step.basis() is some(basis) and before?.about.key == basis.key
  opening = if at == 0 { "In the beginning," } else { ["Also,", "Now,", "Meanwhile,"][at % 3] }
  match step.answer {
    :shrug(shrug) => "{opening} {shrugged(shrug, effect)}"
    :agreed(_) if follows_on => "So {effect}, too. I asked."
    :agreed(basis) => "{opening} {basis.stated(:grandma)}, so {effect}. I asked."
    :objected(_) if follows_on => "But {effect}. I asked."
    :objected(basis) => "{opening} {basis.stated(:grandma)}, but {effect}. I asked."
    :because(reason) => {
      cause = reason.stated(:grandma)
      if before is some(last) and last.about.key == step.about.key {
        if last.is_answer() { "That's ALSO because {cause}." } else { "That's because {cause}." }
      } else if step.about.key == wonders.lobster.key {
        lead = if follows_on { "And" } else { "{opening} {cause}, and" }
        "{lead} THAT, Grandma, is why {effect}."
      } else if follows_on {
        "{["So", "And so", "Which is why"][at % 3]} {effect}."
      } else {
        "{opening} {cause}, so {effect}."
      }
    }
  }
}

table shrugged(shrug: Shrug, claimed: Str) -> Text {
  :unknown      | _ => "{claimed}, and even grown-ups don't know why."
  :just_because | _ => "{claimed}, just because."
  :said_so      | _ => "{claimed}, because my grown-up said so."
  :ask_grandma  | _ => "{claimed}, and YOU'RE supposed to know why."
  :when_older   | _ => "{claimed}, and I get to find out why when I'm older."
}

fn circle_aside(steps: [Told]) -> List<Text> {
  found = circle.among(steps) else return []
  [says("One part is a circle, so it never runs out. {voice.recited(found, :grandma)}")]
}

fn closing(memory: Memory) -> List<Text> {
  loose_end = memory.least_explained(memory.claims()) else return [
    says("And that's everything. The end."),
    "Grandma: Seventy-one years, and nobody ever told me.",
  ]

  [
    "Grandma: My goodness. I had no idea.",
    "(Winnie climbs down, and takes your hand, and thinks.)",
    says("But why {loose_end.asked()}?"),
    "(It is forty miles home.)",
  ]
}
