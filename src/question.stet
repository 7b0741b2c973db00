// What she's waiting to hear an answer to.
import ./fact { Fact }
import ./guess { Guess }
import ./hunch { Hunch }
import ./idea { Idea }

pub type Question = why(Fact) | whether(Guess) | idea(Idea)

// Returns the claim that she wants a yes or a no to, if there is one.
pub fn Question.hunch(self) -> read Hunch? {
  match self {
    :why(_) => none
    :whether(guess) => guess.hunch
    :idea(idea) => idea.hunch
  }
}

// Returns the claim that she asks about. While her idea waits, that's still the one in her why.
pub fn Question.asked(self) -> read Fact {
  match self {
    :why(asked) => asked
    :whether(guess) => guess.hunch.if_yes
    :idea(idea) => idea.asked
  }
}

// Returns the claim that she takes as given in asking it.
pub fn Question.premise(self) -> read Fact {
  if @hunch() is some(hunch) { hunch.basis } else { @asked() }
}

// Returns each claim that an answer may say back to her.
pub fn Question.claims(self) -> List<Fact> {
  match self {
    :why(asked) => [asked]
    :whether(guess) => [guess.hunch.if_yes, guess.hunch.if_no]
    :idea(idea) => [idea.asked, idea.hunch.if_yes, idea.hunch.if_no]
  }
}
