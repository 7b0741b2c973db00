// Reads an answer that says all of her guess or her idea back, as "that cow is not famous" does.
import ./hunch { Hunch }
import ./layers { last_claims }

// Returns true if the words end on her claim, false if they end on its opposite, and otherwise
// none.
pub fn said_back(heard: [Text], hunch: Hunch) -> Bool? {
  hunch.verdict_in(try last_claims(hunch.if_yes, heard).last())
}
