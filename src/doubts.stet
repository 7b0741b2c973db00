// Takes each closer out of an answer, so that it can't become a reason. A closer is a phrase that
// closes a question without a cause, such as "ask Grandma". A doubt is one for "I don't know".
import unicode
import ./chatter { shrug_in, without_padding }
import ./clause_ends { ends_closer, is_though, starts_with_but }
import ./fact { Fact }
import ./hedges { without_hedges }
import ./memory { Shrug }
import ./ruled_out { without_ruled_out }
import ./short_answer
import ./words

// `core` is an answer without its closers, hedges, padding and ruled-out causes. `closing` is the
// shrug that it ended on, or led up to the core with. That closes her question if the core gives no
// reason, or else the last reason if it came after a "because".
pub data Sifted {
  core: List<Text>,
  closing: Shrug? = none,
  is_after_because: Bool = false,
  opens_with_because: Bool = false,
}

pub fn sift(typed: [Text], question: Fact) -> Sifted {
  heard = without_ruled_out(typed)
  all = pieces(heard)
  roles = all.map(piece => piece.role(question))
  tail = (roles.find_last_where(role => role is :content) else -1) + 1
  shrugs = roles[tail..].filter_map(role => if role is :closes(shrug) { shrug } else { none })
  has_closer = all[tail..].any(piece => piece.is_closer())
  if tail == 0 and (has_closer or shrugs.size > 1) {
    return Sifted { core: [], closing: shrugs.last() }
  }

  if shrug_in(heard) is some(shrug) { return Sifted { core: [], closing: shrug } }

  end = tail + (all[tail..].find_where(piece => piece.lead.has("because")) else all.size - tail)
  is_after_because = all[end..].any(piece => piece.is_closer())
  kept = if is_after_because {
    without_closers(all[..end]) + ["because"]
  } else {
    without_closers(all)
  }

  padded = without_hedges(kept)
  Sifted {
    core: without_padding(padded),
    closing: if has_closer { shrugs.last() } else { leading_shrug(all) },
    is_after_because,
    opens_with_because: chatter.openings_of(padded).any(word => words.is_because(word)),
  }
}

// As in "Because I said so, cows moo" and "I said so, so cows moo".
fn leading_shrug(all: [Piece]) -> Shrug? {
  for at in reverse 1..all.size {
    closer = all[at - 1]
    is_fronted = closer.lead.has("because") or closer.said.has("since")
    leads = all[at].said.first() == "so" or (is_fronted and all[at].lead == [words.pause])
    if leads and closer.is_closer() { return closer.shrug }
  }

  none
}

// Says whether a doubt is about a reason, as "I don't know why" and "because I don't know" are.
pub fn doubts_why(heard: [Text]) -> Bool {
  var has_because = false
  for piece in pieces(heard) {
    has_because = has_because or piece.lead.has("because")
    if piece.shrug == :unknown and (has_because or piece.said.has("why")) { return true }
  }

  false
}

// The words between two joints, and the joints that lead up to them. A closer has a shrug.
data Piece { lead: [Text], said: [Text], shrug: Shrug? }

fn Piece.is_closer(self) -> Bool { @shrug is not none }

fn Piece.says_nothing(self) -> Bool {
  // "Wax and honey".
  is_listed = @lead == ["and"] and @said is [name] and chatter.is_pet_name(name)
  not @is_closer() and not is_listed and is_filler(@said)
}

type Role = content | filler | closes(Shrug)

fn Piece.role(self, question: Fact) -> Role {
  if @shrug is some(shrug) { return :closes(shrug) }
  if short_answer.read_about(without_padding(without_links(@said)), question) is some(short) {
    return if short.goes_against(question) { :content } else { :closes(:just_because) }
  }

  if not @says_nothing() { return :content }
  if @lead.has("because") { :closes(:just_because) } else { :filler }
}

fn pieces(heard: [Text]) -> List<Piece> {
  var found = List<Piece>(), rest = heard
  while not rest.is_empty() {
    decreases rest.size

    var start = 0
    while ends_closer(rest[start..]) and closer_at(rest[start..]) is none { start += 1 }
    closer = closer_at(rest[start..])
    end = start + (closer?.size else size_before_closer(rest[start..]))
    found.push(Piece { lead: rest[..start], said: rest[start..end], shrug: closer?.shrug })
    rest = rest[end..]
  }

  found
}

fn piece_size(heard: [Text]) -> Int {
  var size = 0
  while size < heard.size and not ends_closer(heard[size..]) { size += 1 }
  size
}

// A piece also ends at a "so" that leads to a closer, as in "it's old so ask Grandma".
fn size_before_closer(heard: [Text]) -> Int {
  claim 0 <= result <= heard.size
  claim if not heard.is_empty() and not ends_closer(heard) { result > 0 }

  size = piece_size(heard)
  for at in 1..size {
    if heard[at] == "so" and closer_at(heard[at + 1..]) is not none { return at }
  }

  size
}

// `size` counts its words.
pub data Closer { shrug: Shrug, size: Int }

// Returns the closer that the words start with, if it stands by itself.
pub fn closer_at(heard: [Text]) -> Closer? {
  claim if result is some(closer) { 0 < closer.size <= heard.size }

  if just_because_size(heard) is some(size) { return Closer { shrug: :just_because, size } }
  said = heard[..piece_size(heard)]
  if shrug_for(said) is some(shrug) {
    goes_on = shrug is :unknown and is_excused(said, heard[said.size..])
    return Closer { shrug, size: if goes_on { sentence_size(heard) } else { said.size } }
  }

  // The phrase may run on, as in "no idea why it's there" and "no idea maybe it's art".
  var core = without_links(said)
  while chatter.after_opening(core) is some(rest) { core = without_links(rest) }
  at = said.size - core.size + try core.find_where(word => word == "why" or chatter.is_maybe(word))
  size = match said[at..] {
    ["why"] => said.size
    ["why", ..] => sentence_size(heard)
    else => at
  }

  Closer { shrug: try shrug_for(said[..at]), size }
}

// Counts the words before a period or a ", but".
fn sentence_size(heard: [Text]) -> Int {
  require not heard.is_empty()
  claim 0 < result <= heard.size

  for at in 1..heard.size {
    if heard[at] == words.stop or (heard[at] == words.pause and starts_with_but(heard[at + 1..])) {
      return at
    }
  }

  heard.size
}

// A "just because" or an "it's just because" is a closer only if it leads into no reason.
fn just_because_size(heard: [Text]) -> Int? {
  size = if heard is ["it" | "that", "is", ..] { 4 } else { 2 }
  if heard.size < size or heard[size - 1] != "because" { return none }
  after = heard[size..]
  is_just = heard[size - 2].equals_no_case_ascii("just")
  if is_just and is_filler(after[..piece_size(after)]) { size } else { none }
}

// "I don't know because I wasn't there" explains the doubt, and not what she asked about.
fn is_excused(phrase: [Text], after: [Text]) -> Bool {
  reason = after.strip_prefix(["because"]) else return false
  phrase.last() == "why" or reason[..piece_size(reason)].any(word => word is "i" | "me")
}

fn shrug_for(said: [Text]) -> Shrug? {
  if said.is_empty() { return none }
  shrug_in(chatter.without_pet_name(without_links(said)).map(word => unicode.lower(word)))
}

// Drops the small words that tie a piece to the one before it.
fn without_links(said: [Text]) -> [Text] {
  said[(said.find_where(word => word is not "so" | "then" | "also" | "or" | "of") else said.size)..]
}

// Says whether the words say nothing by themselves, like the "I really" of "I really, really
// forget".
pub fn is_filler(said: [Text]) -> Bool {
  bare = chatter.without_candor(without_links(said))
  core = without_padding(bare + [words.pause])
  core is [] | ["i" | "why" | "too"] | ["you", "know"]
    or (core is [word] and (chatter.is_pet_name(word) or short_answer.yes_or_no.has(word)))
}

// The filler on each side of a closer goes with it, and so does its "and" or "but".
fn without_closers(all: [Piece]) -> List<Text> {
  var kept = List<Text>(), joints = List<Text>()
  for at, piece in all {
    if piece.lead.any(word => not words.is_mark(word)) {
      joints = joints.filter(word => word is not "and" | "but")
    }

    joints.extend(piece.lead)
    if is_aside(all, at) { continue }
    if at > 0 and kept.is_empty() { joints.retain(word => word == "because") }
    kept.extend(joints)
    kept.extend(piece.said)
    joints.clear()
  }

  kept
}

// Says whether a piece is a closer, or the filler beside one.
fn is_aside(all: [Piece], at: Int) -> Bool {
  require 0 <= at < all.size

  all[..at + 1].last_where(piece => not piece.says_nothing())?.shrug is not none
    or all[at..].first_where(piece => not piece.says_nothing())?.shrug is not none
}

// Returns the words with a plain mark or a "but" beside each closer. In `spaced_out`, brackets and
// punctuation with no space after it are marks too. They count only in a line where they set a
// closer apart, as in "no idea...people like it".
pub fn with_closers_apart(typed: [Text], spaced_out: List<Text>?) -> List<Text> {
  heard = with_buts(typed)
  spaced = with_buts(spaced_out else return heard)
  has_closer = pieces(spaced).any(piece => piece.is_closer())
  if has_closer and asides(spaced) != asides(heard) { spaced } else { heard }
}

fn asides(heard: [Text]) -> List<[Text]> {
  pieces(heard).filter(piece => piece.is_closer() or is_filler(piece.said)).map(piece => piece.said)
}

// Turns each "though" or "although" that sets a closer apart into a "but".
fn with_buts(heard: [Text]) -> List<Text> {
  all = pieces(heard)
  var turned = List<Text>()
  for at, piece in all {
    is_apart = is_aside(all, at) or (at > 0 and is_aside(all, at - 1))
    for word in piece.lead {
      if not is_apart or word != "even" {
        turned.push(if is_apart and is_though(word) { "but" } else { word })
      }
    }

    // In "Although I don't know why it's there, people like it", the comma ends the doubt.
    is_opening = at == 0 or piece.lead.has(words.stop)
    if is_opening
        and piece.lead is [.., "though" | "although"]
        and piece.said.find(words.pause) is some(comma) {
      turned.append(piece.said[..comma + 1] + ["but"] + piece.said[comma + 1..])
    } else {
      turned.extend(piece.said)
    }
  }

  turned
}
