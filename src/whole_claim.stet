// Reads an answer that says all of her guess or her idea back, as "that cow is not famous" does.

import ./hunch
import ./layers { last_claims }

// Returns whether the words end on a yes or a no of that kind, if on either.
pub fn said_back(heard: [Text], hunch: hunch.Hunch) -> Bool? {
  hunch.verdict_in(try last_claims(hunch.if_yes, heard).last())
}
