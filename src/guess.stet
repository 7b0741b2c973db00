// Tries the driver's reasons on something by the road.
import ./clause { Clause }
import ./fact { Fact }
import ./memory { Memory }
import ./nouns
import ./pronouns
import ./roadside { Sight }

// How she gets from what you said to the thing that she sees.
pub type Leap =
  | member(evidence: Text)                    // You spoke of all big things, and it's big.
  | same_reason(cause: Fact, evidence: Text)  // It has the cause, so it should have the effect.
  | stretch                                   // It's true of something else, so why not?

pub type Guess {
  pub readonly sight: Sight,
  pub readonly basis: Fact,
  pub readonly leap: Leap,
  pub readonly if_yes: Fact,
  pub readonly if_no: Fact,
}
  // She always asks without a "not", so that yes and no are clear.
  claim @if_yes.form is :clause(said)
    and not said.is_denied
    and @if_no.form == :clause(Clause { ..said, is_denied: true })

  // Nor does she ask with a "no", a "nothing" or the like.
  claim not @if_yes.has_negative_word()

// Returns what the driver has claimed by saying yes or no.
pub fn Guess.verdict(self, is_yes: Bool) -> Fact {
  if is_yes { @if_yes } else { @if_no }
}

// Returns the verdict that the driver gives by making this claim, if it's one.
pub fn Guess.verdict_in(self, claimed: Fact) -> Bool? {
  if claimed.key == @if_yes.key {
    true
  } else if claimed.contradicts(@if_yes) {
    false
  } else {
    none
  }
}

pub fn Guess.expects_yes(self) -> Bool { not (@basis.form is :clause(said) and said.is_denied) }

// Returns her soundest guess about any of the sights, from a claim that she hasn't tried before.
// A newer claim wins a tie, and then an earlier sight.
pub fn best(memory: Memory, sights: [Sight], tried: [Text]) -> Guess? {
  claim if result is some(guess) {
    not memory.mentions(guess.if_yes) and not memory.mentions(guess.if_no)
  }

  claim if result is some(guess) { memory.claims().has(guess.basis) }

  all_guesses(memory, sights, tried)
    .filter(guess => not memory.mentions(guess.if_yes) and not memory.mentions(guess.if_no))
    .min_by(guess => wildness(guess))
}

fn all_guesses(memory: Memory, sights: [Sight], tried: [Text]) -> List<Guess> {
  claim every guess in result { memory.claims().has(guess.basis) }

  var guesses = List<Guess>()
  for basis in memory.claims().reversed() {
    :clause(said) = basis.form else continue
    if tried.has(basis.key) or not can_transfer(said) { continue }
    for sight in sights {
      (leap, applied) = leap_to(sight, said, memory.reasons_for(basis))
      if_yes = fact.of_clause(Clause { ..applied, is_denied: false })
      if if_yes.has_negative_word() { continue }
      if_no = fact.of_clause(Clause { ..applied, is_denied: true })
      guesses.push(Guess { sight, basis, leap, if_yes, if_no })
    }
  }

  guesses
}

fn wildness(guess: Guess) -> Int {
  match guess.leap {
    :member(_) | :same_reason(_, _) => 0
    :stretch => if guess.basis.form is :clause(said) and roadside.is_general(said.subject) {
      1
    } else {
      2
    }
  }
}

fn can_transfer(said: Clause) -> Bool {
  is_sighting = said.subject[0] == "that"
  not is_sighting and said.subject[0] is not "there" | "it" | "this" | "no" | "nobody" | "nothing"
}

// `causes` are the reasons that were given for the claim.
fn leap_to(sight: Sight, said: Clause, causes: [Fact]) -> (Leap, Clause) {
  object = pronouns.object_of(said)
  if sight.is_among(said.subject) {
    return (:member(sight.evidence(said.subject)), as_subject(sight, said))
  }

  if sight.is_among(object) {
    return (:member(sight.evidence(object)), as_object(sight, said, object))
  }

  for cause in causes {
    :clause(why) = cause.form else continue
    description = [why.verb.base] + why.rest
    if why.is_denied or not sight.fits(description) { continue }
    leap = Leap.same_reason(cause, sight.evidence(description))
    if why.subject == said.subject { return (leap, as_subject(sight, said)) }
    if why.subject == object { return (leap, as_object(sight, said, object)) }
  }

  (:stretch, as_subject(sight, said))
}

fn as_subject(sight: Sight, said: Clause) -> Clause {
  before_not = said.before_not.filter(word => word != "all")
  adverbs = said.adverbs.filter(word => word != "all")
  says_what_they_are = said.verb.base == "be" and said.person is :plural
  rest = if says_what_they_are { nouns.of_one(said.rest) } else { said.rest }
  Clause { ..said, subject: sight.pointed_at(), person: :singular, before_not, adverbs, rest }
}

fn as_object(sight: Sight, said: Clause, object: [Text]) -> Clause {
  proved require not object.is_empty() and pronouns.is_part(object, said.rest)

  for at in 0..said.rest.size {
    invariant every before in 0..at {
      before + object.size > said.rest.size or said.rest[before..before + object.size] != object
    }

    if said.rest[at..].first_items(object.size) == object {
      rest = said.rest[..at] + sight.pointed_at() + said.rest[at + object.size..]
      return Clause { ..said, rest }
    }
  }

  never
}
