// The scene at the lobster.
import ./circle
import ./memory { Memory, Shrug, Told }
import ./ride { Ride }
import ./speech
import ./voice { says }
import ./words { capitalized }

pub fn scene(ride: Ride) -> List<Text> {
  ["", last_miles(ride), "", "-- THE LOBSTER --", at_the_lobster, ""] + address(ride.memory)
}

const at_the_lobster = "(It is thirty-five feet long and very red. Grandma is waiting under the "
  + "left claw. Winnie climbs onto a picnic table.)"

fn last_miles(ride: Ride) -> Text {
  if ride.miles_left == 0 { return "(Two antennae rise over the trees.)" }
  if ride.question is not none {
    return "(You turn up the radio for {ride.miles_left} miles.)"
  }

  "(Winnie opens her mouth, and finds that she's out of whys. She sleeps for {ride.miles_left} miles.)"
}

fn address(memory: Memory) -> List<Text> {
  steps = speech.steps(memory.standing())
  if steps.is_empty() {
    return [says("Grandma, nobody told me ANYTHING."), "(Grandma gives you a look.)"]
  }

  lines = List.filled_by(steps.size, at => {
    "[mile {steps[at].mile}] {sentence(steps[at], steps[..at].last(), at)}"
  })

  [says("Sit down, Grandma. I'm going to explain the whole universe."), ""]
    + lines
    + [""]
    + circle_aside(steps)
    + closing(memory)
}

// `before` is the step that she has just told, and `at` counts the steps so far.
fn sentence(step: Told, before: Told?, at: Int) -> Text {
  effect = step.about.stated(:grandma)
  match step.answer {
    :shrug(shrug) => capitalized(shrugged(shrug, effect))
    :agreed(basis) => "And {basis.stated(:grandma)}, so {effect}. I checked."
    :objected(basis) => "And {basis.stated(:grandma)}, but {effect}. I checked."
    :because(reason) => {
      cause = reason.stated(:grandma)
      if before is some(last) and last.is_answer() and last.about.key == step.about.key {
        return "That's ALSO because {cause}."
      }

      if before?.about.key == reason.key {
        return "{["So", "And so", "And THAT'S why"][at % 3]} {effect}."
      }

      opening = if at == 0 { "In the beginning," } else { ["Also,", "Now,", "Meanwhile,"][at % 3] }
      "{opening} {cause}, so {effect}."
    }
  }
}

table shrugged(shrug: Shrug, claimed: Str) -> Text {
  :unknown      | _ => "{claimed}, and even grown-ups don't know why."
  :just_because | _ => "{claimed}, just because."
  :said_so      | _ => "{claimed}, because my grown-up said so."
  :ask_grandma  | _ => "{claimed}, and YOU'RE supposed to know why."
  :when_older   | _ => "{claimed}, and I get to find out why when I'm older."
}

fn circle_aside(steps: [Told]) -> List<Text> {
  for step in steps {
    if circle.through(step, steps) is some(found) {
      return [says("One part is a circle, so it never runs out. {voice.recited(found, :grandma)}")]
    }
  }

  []
}

fn closing(memory: Memory) -> List<Text> {
  loose_end = memory.least_explained(memory.claims()) else return [
    says("And that's everything. The end."),
    "Grandma: Seventy-one years, and nobody ever told me.",
  ]

  [
    "Grandma: My goodness. But there's one thing I don't see: why {loose_end.stated(:grandma)}.",
    says("That's for the ride home."),
    "(It is forty miles home.)",
  ]
}
