// Finds explanations that end up explaining themselves.
import ./memory { Told }

// The reason that one step gives is the claim that the next explains.
spec fn leads_to(step: Told, next: Told) -> Bool {
  step.reason() is some(reason) and reason.key == next.about.key
}

spec fn is_chain(steps: [Told]) -> Bool {
  every at in 1..steps.size { leads_to(steps[at - 1], steps[at]) }
}

// Only this module can make one, so to say "circle" she has to hold a loop that she can recite.
pub type Circle { pub readonly steps: List<Told> }
  claim @steps.size > 0 and is_chain(@steps) and leads_to(@steps[@steps.size - 1], @steps[0])

// Returns the shortest loop that begins with `start`, and goes on through what she's been told.
pub fn through(start: Told, told: [Told]) -> Circle? {
  claim if result is some(circle) { circle.steps[0] == start }
  claim if result is some(circle) {
    every step in circle.steps { step == start or told.has(step) }
  }

  var trails: List<List<Told>> = [[start]], reached = Set<Text>(), next = 0
  while next < trails.size {
    invariant every trail in trails {
      trail.size > 0
        and trail[0] == start
        and is_chain(trail)
        and every step in trail { step == start or told.has(step) }
    }

    trail = copy trails[next]
    next += 1
    reason = trail[trail.size - 1].reason() else continue
    if reason.key == start.about.key { return Circle { steps: trail } }
    if reached.has(reason.key) { continue }
    reached.add(reason.key)
    trails.append(longer_trails(trail, told))
  }

  none
}

// Returns the trail with each step that could come next.
fn longer_trails(trail: [Told], told: [Told]) -> List<List<Told>> {
  require trail.size > 0
  claim every longer in result {
    longer.size == trail.size + 1
      and longer[..trail.size] == trail
      and told.has(longer[trail.size])
      and leads_to(trail[trail.size - 1], longer[trail.size])
  }

  reason = trail[trail.size - 1].reason() else return []
  told.filter(step => step.about.key == reason.key).map(step => trail + [step])
}

// Returns a loop that the line said at this mile is part of.
pub fn closed_at(mile: Int, told: [Told]) -> Circle? {
  claim if result is some(circle) {
    every step in circle.steps { told.has(step) }
  }

  for start in told {
    if start.mile == mile and through(start, told) is some(circle) { return circle }
  }

  none
}
