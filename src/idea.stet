// Thinks of an answer to her own why, from what the driver has said about something else.
import ./clause { Clause, before_relative }
import ./fact { Fact }
import ./guess { can_transfer, with_subject }
import ./hunch { Hunch }
import ./memory { Memory, Told }
import ./words

pub type Idea {
  pub readonly asked: Fact,
  pub readonly hunch: Hunch,  // Its basis is the claim that she borrowed.
  // This is her question about another subject, which that explains.
  pub readonly precedent: Fact?,
}

// With or without a "not", it isn't her question, and it hasn't come up. Nor has the driver turned
// it down for this question.
pub spec fn is_fresh(idea: Idea, memory: Memory) -> Bool {
  idea.hunch.if_yes.key != idea.asked.key
    and idea.hunch.if_no.key != idea.asked.key
    and not memory.mentions(idea.hunch.if_yes)
    and not memory.mentions(idea.hunch.if_no)
    and not memory.has_refused(idea.asked, idea.hunch.if_yes)
}

// An idea with a precedent wins, and then one from a newer claim.
pub fn best(memory: Memory, asked: Fact) -> Idea? {
  claim if result is some(idea) {
    idea.asked == asked and is_fresh(idea, memory) and memory.claims().has(idea.hunch.basis)
  }

  all_ideas(memory, asked).first_where(idea => {
    not memory.has_refused(asked, idea.hunch.if_yes)
      and [idea.hunch.if_yes, idea.hunch.if_no].all(
        each => each.key != asked.key and not memory.mentions(each)
      )
  })
}

fn all_ideas(memory: Memory, asked: Fact) -> List<Idea> {
  claim every idea in result {
    idea.asked == asked and memory.claims().has(idea.hunch.basis)
  }

  :clause(question) = asked.form else return []
  if question.subject[0] is "there" | "it" { return [] }

  var with_precedent = List<Idea>(), others = List<Idea>()
  for told in reverse memory.standing() {
    borrowed = told.claimed() else continue
    :clause(said) = borrowed.form else continue
    if not can_borrow(said) { continue }

    noun = question.subject[question.subject.size - 1]
    hunch = Hunch(borrowed, noun, with_subject(said, question.subject, question.person))
    if is_precedent(told, question) {
      with_precedent.push(Idea { asked, hunch, precedent: told.about })
    } else {
      others.push(Idea { asked, hunch, precedent: none })
    }
  }

  with_precedent + others
}

fn can_borrow(said: Clause) -> Bool {
  has_no = (said.subject[..1] + before_relative(said.rest)).any(word => words.negatives.has(word))
  can_transfer(said) and not said.is_denied and not has_no
}

// As "cows are slow because cows are heavy" is, for "why are trucks slow?"
fn is_precedent(told: Told, question: Clause) -> Bool {
  :because(reason) = told.answer else return false
  :clause(effect) = told.about.form else return false
  :clause(cause) = reason.form else return false
  has_one_subject =
    cause.subject == effect.subject or fact.is_same_phrase(cause.subject, effect.subject)

  // Only one way round turns "are animals" into "is an animal".
  has_one_subject and (moves_to(effect, question) or moves_to(question, effect))
}

fn moves_to(said: Clause, goal: Clause) -> Bool {
  fact.of_clause(with_subject(said, goal.subject, goal.person)).key == fact.of_clause(goal).key
}
