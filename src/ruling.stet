// Reads the driver's yes or no to one of her ideas.
import ./idea { Idea }
import ./memory { Link, has_no_verdict }
import ./verdict

pub type Reasons = List<Link> where has_no_verdict(it)

// The reasons that come with a yes explain her idea.
pub type Ruling = yes(Reasons) | no

// Returns none unless the words say yes or no, and nothing in them says otherwise.
pub fn read(heard: [Text], idea: Idea) -> Ruling? {
  given = try verdict.read(heard, idea.hunch)
  if given.is_yes { :yes(given.further) } else { :no }
}
