// Puts what she's been told in the order that she tells it to Grandma.
import ./fact { Fact }
import ./memory { Memory, Told, stands }
import ./wonders

// Causes come before their effects, from the universe down to the lobster.
pub fn steps(memory: Memory) -> List<Told> {
  // She makes nothing up, and leaves out nothing that stands.
  claim every step in result { memory.told.has(step) }
  claim is_permutation(result, memory.standing())
  claim every told in memory.told { result.has(told) == stands(told.about.key, memory.told) }

  in_order(memory.standing())
}

fn in_order(told: [Told]) -> List<Told> {
  claim is_permutation(result, told)

  places = places_in_speech(told)
  told.sorted_by(step => places.get(step.about.key) else panic("every claim has a place"))
}

fn places_in_speech(told: [Told]) -> Map<Text, Int> {
  claim every step in told { result.has(step.about.key) }

  explained = told.map(step => step.about)
  asides = explained.filter(about => {
    about.key != wonders.lobster.key and not told.any(step => step.reason()?.key == about.key)
  })

  var begun = Set<Text>(), places = Map<Text, Int>()
  starts = wonders.all[1..].reversed() + asides + [wonders.lobster] + explained
  for at, about in starts {
    invariant every key: Text {
      if begun.has(key) { places.has(key) }
    }

    invariant every done in starts[..at] { places.has(done.key) }

    place(about, told, edit begun, edit places)
  }

  places
}

// Gives a claim the next place after those of the claims that it rests on.
fn place(about: Fact, told: [Told], edit begun: Set<Text>, edit places: Map<Text, Int>) {
  claim begun.has(about.key)
  claim every key: Text {
    if (old begun).has(key) { begun.has(key) }
  }

  claim every key: Text {
    if (old places).has(key) { places.has(key) }
  }

  // What this call begins, it finishes.
  claim every key: Text {
    if begun.has(key) { (old begun).has(key) or places.has(key) }
  }

  if begun.has(about.key) { return }
  begun.add(about.key)
  for step in told {
    if step.about.key == about.key and step.basis() is some(basis) {
      place(basis, told, edit begun, edit places)
    }
  }

  places[about.key] = places.size
}
