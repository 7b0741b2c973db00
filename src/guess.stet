// Tries the driver's reasons on something by the road.
import ./clause { Clause }
import ./fact { Fact }
import ./hunch { Hunch }
import ./memory { Memory }
import ./nouns
import ./pronouns
import ./roadside { Sight }
import ./verbs { Person }

// How she gets from what you said to the thing that she sees.
pub type Leap =
  | member(evidence: Text)                    // You spoke of all big things, and it's big.
  | same_reason(cause: Fact, evidence: Text)  // It has the cause, so it should have the effect.
  | stretch                                   // It's true of something else, so why not?

pub type Guess { pub readonly sight: Sight, pub readonly leap: Leap, pub readonly hunch: Hunch }
  // She never asks with a "no", a "nothing" or the like.
  claim not @hunch.if_yes.has_negative_word()

// Returns her soundest guess about any of the sights, from a claim that she hasn't tried before.
// A newer claim wins a tie, and then an earlier sight.
pub fn best(memory: Memory, sights: [Sight], tried: [Text]) -> Guess? {
  claim if result is some(guess) {
    not memory.mentions(guess.hunch.if_yes) and not memory.mentions(guess.hunch.if_no)
  }

  claim if result is some(guess) { memory.claims().has(guess.hunch.basis) }

  all_guesses(memory, sights, tried)
    .filter(
      guess => not memory.mentions(guess.hunch.if_yes) and not memory.mentions(guess.hunch.if_no)
    )
    .min_by(guess => wildness(guess))
}

fn all_guesses(memory: Memory, sights: [Sight], tried: [Text]) -> List<Guess> {
  claim every guess in result { memory.claims().has(guess.hunch.basis) }

  var guesses = List<Guess>()
  for basis in memory.claims().reversed() {
    :clause(said) = basis.form else continue
    if tried.has(basis.key) or not can_transfer(said) { continue }
    for sight in sights {
      (leap, applied) = leap_to(sight, said, memory.reasons_for(basis))
      hunch = Hunch(basis, sight.name, applied)
      if not hunch.if_yes.has_negative_word() { guesses.push(Guess { sight, leap, hunch }) }
    }
  }

  guesses
}

fn wildness(guess: Guess) -> Int {
  match guess.leap {
    :member(_) | :same_reason(_, _) => 0
    :stretch => if guess.hunch.basis.form is :clause(said) and roadside.is_general(said.subject) {
      1
    } else {
      2
    }
  }
}

pub fn can_transfer(said: Clause) -> Bool {
  is_sighting = said.subject[0] == "that"
  not is_sighting and said.subject[0] is not "there" | "it" | "this" | "no" | "nobody" | "nothing"
}

// `causes` are the reasons that were given for the claim.
fn leap_to(sight: Sight, said: Clause, causes: [Fact]) -> (Leap, Clause) {
  object = pronouns.object_of(said)
  if sight.is_among(said.subject) {
    return (:member(sight.evidence(said.subject)), as_subject(sight, said))
  }

  if sight.is_among(object) {
    return (:member(sight.evidence(object)), as_object(sight, said, object))
  }

  for cause in causes {
    :clause(why) = cause.form else continue
    description = [why.verb.base] + why.rest
    if why.is_denied or not sight.fits(description) { continue }
    leap = Leap.same_reason(cause, sight.evidence(description))
    if why.subject == said.subject { return (leap, as_subject(sight, said)) }
    if why.subject == object { return (leap, as_object(sight, said, object)) }
  }

  (:stretch, as_subject(sight, said))
}

fn as_subject(sight: Sight, said: Clause) -> Clause {
  with_subject(said, sight.pointed_at(), :singular)
}

// Says the same of something else.
pub fn with_subject(said: Clause, subject: [Text], person: Person) -> Clause {
  require not subject.is_empty()

  before_not = said.before_not.filter(word => word != "all")
  adverbs = said.adverbs.filter(word => word != "all")
  says_what_they_are = said.verb.base == "be" and said.person is :plural
  is_one = person is not :plural or subject == ["you"]
  rest = if says_what_they_are and is_one { nouns.of_one(said.rest) } else { said.rest }
  Clause { ..said, subject, person, before_not, adverbs, rest }
}

fn as_object(sight: Sight, said: Clause, object: [Text]) -> Clause {
  proved require not object.is_empty() and pronouns.is_part(object, said.rest)

  for at in 0..said.rest.size {
    invariant every before in 0..at {
      before + object.size > said.rest.size or said.rest[before..before + object.size] != object
    }

    if said.rest[at..].first_items(object.size) == object {
      rest = said.rest[..at] + sight.pointed_at() + said.rest[at + object.size..]
      return Clause { ..said, rest }
    }
  }

  never
}
