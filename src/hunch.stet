// A claim that she puts to the driver for a yes or a no.
import ./clause { Clause }
import ./fact { Fact }

pub type Hunch {
  pub readonly basis: Fact,  // This is what the driver said, that she got it from.
  pub readonly noun: Text,   // This is the "cow" of "that cow", if an answer says that.
  pub readonly if_yes: Fact,
  pub readonly if_no: Fact,
}
  // She always asks without a "not", so that yes and no are clear.
  claim @if_yes.form is :clause(said)
    and not said.is_denied
    and @if_no.form == :clause(Clause { ..said, is_denied: true })

pub fn Hunch.new(basis: Fact, noun: Str, said: Clause) -> Hunch {
  Hunch {
    basis,
    noun,
    if_yes: fact.of_clause(Clause { ..said, is_denied: false }),
    if_no: fact.of_clause(Clause { ..said, is_denied: true }),
  }
}

// Returns what the driver has claimed by saying yes or no.
pub fn Hunch.verdict(self, is_yes: Bool) -> Fact {
  if is_yes { @if_yes } else { @if_no }
}

// Returns the verdict that the driver gives by making this claim, if it's one.
pub fn Hunch.verdict_in(self, claimed: Fact) -> Bool? {
  if claimed.key == @if_yes.key {
    true
  } else if claimed.contradicts(@if_yes) {
    false
  } else {
    none
  }
}

pub fn Hunch.expects_yes(self) -> Bool { not (@basis.form is :clause(said) and said.is_denied) }
