// Finds explanations that end up explaining themselves.
import ./memory { Told, gives }

// The reason that one step gives is the claim that the next explains.
spec fn leads_to(step: Told, next: Told) -> Bool { gives(step, next.about.key) }

spec fn is_chain(steps: [Told]) -> Bool {
  every at in 1..steps.size { leads_to(steps[at - 1], steps[at]) }
}

// Only this module can make one, so to say "circle" she has to hold a loop that she can recite.
pub type Circle { pub readonly steps: List<Told> }
  claim @steps.size > 0 and is_chain(@steps) and leads_to(@steps[@steps.size - 1], @steps[0])

// Says whether all of the circle is made of things that she's been told.
pub spec fn is_told(circle: Circle, told: [Told]) -> Bool {
  every step in circle.steps { told.has(step) }
}

// Returns the shortest loop that begins with `start`, and goes on through what she's been told.
pub fn through(start: Told, told: [Told]) -> Circle? {
  claim if result is some(circle) { circle.steps[0] == start }
  claim if result is some(circle) {
    every step in circle.steps { step == start or told.has(step) }
  }

  // She misses none.
  claim if result is none {
    every circle: Circle { not (circle.steps.has(start) and is_told(circle, told)) }
  }

  var trails: List<List<Told>> = [[start]], reached = Set<Text>(), next = 0
  while next < trails.size {
    invariant every trail in trails {
      trail.size > 0
        and trail[0] == start
        and is_chain(trail)
        and every step in trail { step == start or told.has(step) }
    }

    // A trail that she has been down ended at a reason that she has reached, if it had one. Every
    // step that explains such a reason ends another trail.
    invariant 0 <= next <= trails.size and trails.size > 0 and trails[0] == [start]
    invariant not reached.has(start.about.key)
    invariant every at in 0..next { stays_in(trails[at][trails[at].size - 1], reached) }
    invariant every step in told {
      if reached.has(step.about.key) {
        any trail in trails { trail[trail.size - 1] == step }
      }
    }

    trail = copy trails[next]
    next += 1
    reason = trail[trail.size - 1].reason() else continue
    if reason.key == start.about.key { return Circle { steps: trail } }
    if reached.has(reason.key) { continue }
    reached.add(reason.key)
    trails.append(longer_trails(trail, told))
  }

  prove every circle: Circle { not (circle.steps.has(start) and is_told(circle, told)) } by {
    if circle.steps.find(start) is some(at) and is_told(circle, told) {
      no_way_out(circle.steps, at, told, reached)
      no_way_out(circle.steps, 0, told, reached)
      prove leads_to(circle.steps[if at == 0 { circle.steps.size - 1 } else { at - 1 }], start)
    }
  }

  none
}

spec fn stays_in(step: Told, keys: Set<Text>) -> Bool {
  if step.reason() is some(reason) { keys.has(reason.key) } else { true }
}

// A chain can't leave a set of claims that holds all of their own reasons.
proof fn no_way_out(steps: [Told], from: Int, told: [Told], keys: Set<Text>) {
  require 0 <= from < steps.size and is_chain(steps) and stays_in(steps[from], keys)
  require every step in steps { told.has(step) }
  require every step in told {
    if keys.has(step.about.key) { stays_in(step, keys) }
  }

  claim every at in from..steps.size { stays_in(steps[at], keys) }
  decreases steps.size - from

  if from + 1 < steps.size { no_way_out(steps, from + 1, told, keys) }
}

// Returns the trail with each step that could come next.
fn longer_trails(trail: [Told], told: [Told]) -> List<List<Told>> {
  require trail.size > 0
  claim every longer in result {
    longer.size == trail.size + 1
      and longer[..trail.size] == trail
      and told.has(longer[trail.size])
      and leads_to(trail[trail.size - 1], longer[trail.size])
  }

  claim every step in told {
    if leads_to(trail[trail.size - 1], step) {
      any longer in result { longer[longer.size - 1] == step }
    }
  }

  reason = trail[trail.size - 1].reason() else return []
  told.filter(step => step.about.key == reason.key).map(step => trail + [step])
}

// Returns a loop that the line said at this mile is part of.
pub fn closed_at(mile: Int, told: [Told]) -> Circle? {
  claim if result is some(circle) { circle.steps[0].mile == mile and is_told(circle, told) }

  // She misses none.
  claim if result is none {
    every circle: Circle {
      not (is_told(circle, told) and any step in circle.steps { step.mile == mile })
    }
  }

  for start in told {
    if start.mile == mile and through(start, told) is some(circle) { return circle }
  }

  none
}

// Returns the first loop that a speech with these steps runs into.
pub fn among(steps: [Told]) -> Circle? {
  claim if result is some(circle) { is_told(circle, steps) }
  claim if result is none {
    every circle: Circle { not is_told(circle, steps) }
  }

  for at, step in steps {
    invariant every circle: Circle {
      if is_told(circle, steps) {
        every done in 0..at { not circle.steps.has(steps[done]) }
      }
    }

    // Every loop has a step whose reason she hasn't explained yet.
    looks_ahead =
      step.reason() is some(reason) and steps[at..].any(later => later.about.key == reason.key)
    if looks_ahead and through(step, steps) is some(circle) { return circle }
  }

  none
}
