// Reads the driver's yes or no to one of her ideas. She asked "is it because ...?", so unlike an
// answer to a guess, it may say her question back with a "because".
import ./chatter { phrases, starting, without_tail }
import ./clause
import ./clause_ends { is_joint }
import ./fact { Fact }
import ./idea { Idea }
import ./lead_ins { is_not_just }
import ./memory { Link, has_no_verdict }
import ./reasons { Explanation }
import ./restated { opens_with_question }
import ./ruled_out { rules_out_next }
import ./sifting { sift }
import ./stances
import ./verdict
import ./whole_claim { said_back }
import ./words

pub type Reasons = List<Link> where has_no_verdict(it)

// The reasons that come with a yes explain her idea, and those that come with a no answer her why.
pub type IdeaVerdict = yes(Reasons) | no(Explanation?)

// Returns none unless the words say yes or no, and nothing in them says otherwise.
pub fn read(heard: [Text], idea: Idea) -> IdeaVerdict? {
  (is_yes, rest) = try verdict.split(heard, idea.hunch)

  // It isn't enough to end on her idea, as "not because trucks are wet" does.
  only_ends_so = rest.is_empty() and stances.taken_in(heard, idea.hunch).is_empty()
  if only_ends_so and heard.has("because") and verdict_as_answer(heard, idea) != is_yes {
    return none
  }

  is_ruled_out = any at in 0..heard.size {
    gives_idea(heard[at..], idea) and is_doubted(heard[..at])
  }

  more = without_pointer(rest)
  if not is_yes {
    return :no(with_no(if is_ruled_out { ruling_out(more, idea) } else { more }, idea))
  }

  if is_ruled_out or is_among_ruled_out(heard, idea) { none } else { :yes(with_yes(more, idea)) }
}

// As in "not because they're old, or because they're wet".
fn is_among_ruled_out(heard: [Text], idea: Idea) -> Bool {
  any at in 0..heard.size {
    heard[at] is "because" | "or" | "nor"
      and rules_out_next(if heard[at] == "because" { heard[..at] } else { heard[..at + 1] })
      and gives_idea(["because"] + heard[at + 1..], idea)
  }
}

const pointers = phrases("that is it / that is not it / that is not why")

// "No, that's not it" only points at her idea.
fn without_pointer(rest: [Text]) -> List<Text> {
  start = rest.find_where(word => not words.is_mark(word)) else rest.size
  size = starting(rest[start..], pointers)?.size else return copy rest
  after = rest[start + size..]
  if after is [] | ["," | ".", ..] { copy after } else { copy rest }
}

// Reads the words as an answer to her why, and returns what that says of her idea.
fn verdict_as_answer(heard: [Text], idea: Idea) -> Bool? {
  given = try reasons.explain(idea.asked, sift(heard, idea.asked))
  if given.answer is :because(reason) { idea.hunch.verdict_in(reason) } else { none }
}

// To deny her claim is no reason for it, but "no, because they aren't, they're heavy" has one.
fn answer_in(rest: [Text], asked: Fact, has_agreed: Bool) -> Explanation? {
  given = try verdict.reason_in(rest, asked, has_agreed)
  has_reason = given.answer is :because(reason) and not reason.contradicts(asked)
  if given.is_denial and not has_reason { none } else { given }
}

// "No, because they aren't wet" only says the no again.
fn with_no(rest: [Text], idea: Idea) -> Explanation? {
  var links = (try answer_in(rest, idea.asked, has_agreed: false)).links(idea.asked)
  links.retain(link => not has_link([link], idea.asked, idea.hunch.if_no))
  first = links.remove(try links.find_where(link => link.about.key == idea.asked.key))
  Explanation { answer: first.answer, further: links }
}

// "Yes, they're slow because they're wet" says her why again, and makes no circle.
fn with_yes(rest: [Text], idea: Idea) -> Reasons {
  (asked, claimed) = (idea.asked, idea.hunch.if_yes)
  for_idea = verdict.reason_in(rest, claimed, has_agreed: true)?.links(claimed) else []
  for_why = answer_in(rest, asked, has_agreed: true)?.links(asked) else []
  ends_with_why = any at in 0..rest.size {
    rest[at] == "so" and opens_with_question(asked, [], rest[at + 1..])
  }

  names_idea = has_link(for_why, asked, claimed)
  says_why_again = ends_with_why or names_idea or has_link(for_idea, claimed, asked)
  if not says_why_again or has_link(for_why, asked, asked) {
    return for_idea.filter(link => not has_link([link], claimed, claimed))
  }

  // In "yes, because it rained, so they're slow", the rain still explains her idea.
  if names_idea or not ends_with_why { return for_why }
  for_why.map(link => if link.about.key == asked.key {
    Link { ..link, about: claimed }
  } else {
    link
  })
}

fn has_link(links: [Link], effect: Fact, cause: Fact) -> Bool {
  links.any(link => {
    link.about.key == effect.key and link.answer is :because(reason) and reason.key == cause.key
  })
}

// Says whether the words start with "because" and her idea.
fn gives_idea(heard: [Text], idea: Idea) -> Bool {
  after = heard.strip_prefix(["because"]) else return false
  size = after.find_where(word => word is "." | "but" | "because") else after.size
  any end in 1..=size {
    (end == size or after[end] is "," | "and" | "or")
      and said_back(without_tail(after[..end]), idea.hunch) == true
  }
}

// Says whether the words end as "it's not", "I don't think it's" or "no way it's" does.
fn is_doubted(before: [Text]) -> Bool {
  lead = before[(before.find_last_where(word => is_joint(word)) else -1) + 1..]
  lead.any(word => word is "not" | "never" | "doubt" | "way")
    and lead.last_where(word => not clause.is_adverb(word))
      is some("not" | "is" | "was" | "its" | "it")
    and not is_not_just(lead)
}

// The verdict has used up the "not" of "no, it's not because they're wet", so this puts one back.
fn ruling_out(rest: [Text], idea: Idea) -> List<Text> {
  var said = List<Text>()
  for at, word in rest {
    if gives_idea(rest[at..], idea) and said.last() != "not" { said.push("not") }
    said.push(word)
  }

  said
}
