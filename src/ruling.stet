// Reads the driver's yes or no to one of her ideas.
import ./idea { Idea }
import ./memory { Link, has_no_verdict }
import ./reasons { Explanation }
import ./verdict

pub type Reasons = List<Link> where has_no_verdict(it)

// The reasons that come with a yes explain her idea, and those that come with a no answer her why.
pub type Ruling = yes(Reasons) | no(Explanation?)

// Returns none unless the words say yes or no, and nothing in them says otherwise.
pub fn read(heard: [Text], idea: Idea) -> Ruling? {
  (is_yes, rest) = try verdict.split(heard, idea.hunch)
  if is_yes { :yes(with_yes(rest, idea)) } else { :no(with_no(rest, idea)) }
}

fn with_yes(rest: [Text], idea: Idea) -> Reasons {
  given = verdict.reason_in(rest, idea.hunch.if_yes, has_agreed: true) else return []
  given.links(idea.hunch.if_yes)
}

// To deny her claim is no reason for it, but "no, because they aren't, they're heavy" has one.
fn with_no(rest: [Text], idea: Idea) -> Explanation? {
  given = try verdict.reason_in(rest, idea.asked, has_agreed: false)
  has_reason = given.answer is :because(reason) and not reason.contradicts(idea.asked)
  if given.is_denial and not has_reason { none } else { given }
}
