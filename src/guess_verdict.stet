// Reads the driver's yes or no to one of her guesses.
import ./hunch { Hunch }
import ./memory { Link, has_no_verdict }
import ./verdict

// `further` has any reasons that came with the verdict.
pub data GuessVerdict { is_yes: Bool, further: List<Link> = [] } where has_no_verdict(further)

// Returns none unless the words say yes or no, and nothing in them says otherwise.
pub fn read(heard: [Text], hunch: Hunch) -> GuessVerdict? {
  (is_yes, rest) = try verdict.split(heard, hunch)
  about = hunch.verdict(is_yes)
  given = verdict.reason_in(rest, about, is_yes == hunch.expects_yes())
    else return GuessVerdict { is_yes }
  GuessVerdict { is_yes, further: given.links(about) }
}
