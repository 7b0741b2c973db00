// Finds the closers in an answer. A closer is a phrase that closes a question without a cause, such
// as "ask Grandma". A doubt is one for "I don't know".
import unicode
import ./chatter { shrug_in }
import ./clause_ends { ends_closer, starts_with_but }
import ./filler { is_filler, without_links }
import ./memory { Shrug }
import ./words

// `size` counts its words.
pub data Closer { shrug: Shrug, size: Int }

// Returns the closer that the words start with, if it stands by itself.
pub fn closer_at(heard: [Text]) -> Closer? {
  claim if result is some(closer) { 0 < closer.size <= heard.size }

  if just_because_size(heard) is some(size) { return Closer { shrug: :just_because, size } }
  said = heard[..piece_size(heard)]
  if shrug_for(said) is some(shrug) {
    goes_on = shrug is :unknown and is_excused(said, heard[said.size..])
    return Closer { shrug, size: if goes_on { sentence_size(heard) } else { said.size } }
  }

  // The phrase may run on, as in "no idea why it's there" and "no idea maybe it's art".
  var core = without_links(said)
  while chatter.after_opening(core) is some(rest) { core = without_links(rest) }
  at = said.size - core.size + try core.find_where(word => word == "why" or chatter.is_maybe(word))
  size = match said[at..] {
    ["why"] => said.size
    ["why", ..] => sentence_size(heard)
    else => at
  }

  Closer { shrug: try shrug_for(said[..at]), size }
}

fn piece_size(heard: [Text]) -> Int {
  var size = 0
  while size < heard.size and not ends_closer(heard[size..]) { size += 1 }
  size
}

// Counts the words before a period or a ", but".
fn sentence_size(heard: [Text]) -> Int {
  require not heard.is_empty()
  claim 0 < result <= heard.size

  for at in 1..heard.size {
    if heard[at] == words.stop or (heard[at] == words.pause and starts_with_but(heard[at + 1..])) {
      return at
    }
  }

  heard.size
}

// A "just because" or an "it's just because" is a closer only if it leads into no reason.
fn just_because_size(heard: [Text]) -> Int? {
  size = if heard is ["it" | "that", "is", ..] { 4 } else { 2 }
  if heard.size < size or heard[size - 1] != "because" { return none }
  after = heard[size..]
  is_just = heard[size - 2].equals_no_case_ascii("just")
  if is_just and is_filler(after[..piece_size(after)]) { size } else { none }
}

// "I don't know because I wasn't there" explains the doubt, and not what she asked about.
fn is_excused(phrase: [Text], after: [Text]) -> Bool {
  reason = after.strip_prefix(["because"]) else return false
  phrase.last() == "why" or reason[..piece_size(reason)].any(word => word is "i" | "me")
}

fn shrug_for(said: [Text]) -> Shrug? {
  if said.is_empty() { return none }
  shrug_in(chatter.without_pet_name(without_links(said)).map(word => unicode.lower(word)))
}

// The words between two joints, and the joints that lead up to them. A closer has a shrug.
pub data Piece { lead: [Text], said: [Text], shrug: Shrug? }

pub fn Piece.is_closer(self) -> Bool { @shrug is not none }

pub fn Piece.says_nothing(self) -> Bool {
  // "Wax and honey".
  is_listed = @lead == ["and"] and @said is [name] and chatter.is_pet_name(name)
  not @is_closer() and not is_listed and is_filler(@said)
}

pub fn pieces(heard: [Text]) -> List<Piece> {
  var found = List<Piece>(), rest = heard
  while not rest.is_empty() {
    decreases rest.size

    var start = 0
    while ends_closer(rest[start..]) and closer_at(rest[start..]) is none { start += 1 }
    closer = closer_at(rest[start..])
    end = start + (closer?.size else size_before_closer(rest[start..]))
    found.push(Piece { lead: rest[..start], said: rest[start..end], shrug: closer?.shrug })
    rest = rest[end..]
  }

  found
}

// A piece also ends at a "so" that leads to a closer, as in "it's old so ask Grandma".
fn size_before_closer(heard: [Text]) -> Int {
  claim 0 <= result <= heard.size
  claim if not heard.is_empty() and not ends_closer(heard) { result > 0 }

  size = piece_size(heard)
  for at in 1..size {
    if heard[at] == "so" and closer_at(heard[at + 1..]) is not none { return at }
  }

  size
}

// Says whether a piece is a closer, or the filler beside one.
pub fn is_aside(all: [Piece], at: Int) -> Bool {
  require 0 <= at < all.size

  all[..at + 1].last_where(piece => not piece.says_nothing())?.shrug is not none
    or all[at..].first_where(piece => not piece.says_nothing())?.shrug is not none
}

// Says whether a doubt is about a reason, as "I don't know why" and "because I don't know" are.
pub fn doubts_why(heard: [Text]) -> Bool {
  var has_because = false
  for piece in pieces(heard) {
    has_because = has_because or piece.lead.has("because")
    if piece.shrug == :unknown and (has_because or piece.said.has("why")) { return true }
  }

  false
}
