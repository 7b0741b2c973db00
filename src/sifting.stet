// Takes out of an answer all that can't be a reason, and notes how it closed the question, if it
// did.
import ./chatter { shrug_in, without_padding }
import ./closers { Piece, is_aside, pieces }
import ./fact { Fact }
import ./filler { without_links }
import ./hedges { without_hedges }
import ./memory { Shrug }
import ./ruled_out { without_ruled_out }
import ./short_answer
import ./words

// `core` is an answer without its closers, hedges, padding and ruled-out causes. `closing` is the
// shrug that it ended on, or led up to the core with. That closes her question if the core gives no
// reason, or else the last reason if it came after a "because".
pub data Sifted {
  core: List<Text>,
  closing: Shrug? = none,
  is_after_because: Bool = false,
  opens_with_because: Bool = false,
}

pub fn sift(typed: [Text], question: Fact) -> Sifted {
  heard = without_ruled_out(typed)
  all = pieces(heard)
  roles = all.map(piece => role_of(piece, question))
  tail = (roles.find_last_where(role => role is :content) else -1) + 1
  shrugs = roles[tail..].filter_map(role => if role is :closes(shrug) { shrug } else { none })
  has_closer = all[tail..].any(piece => piece.is_closer())
  if tail == 0 and (has_closer or shrugs.size > 1) {
    return Sifted { core: [], closing: shrugs.last() }
  }

  if shrug_in(heard) is some(shrug) { return Sifted { core: [], closing: shrug } }

  end = tail + (all[tail..].find_where(piece => piece.lead.has("because")) else all.size - tail)
  is_after_because = all[end..].any(piece => piece.is_closer())
  kept = if is_after_because {
    without_closers(all[..end]) + ["because"]
  } else {
    without_closers(all)
  }

  padded = without_hedges(kept)
  Sifted {
    core: without_padding(padded),
    closing: if has_closer { shrugs.last() } else { leading_shrug(all) },
    is_after_because,
    opens_with_because: chatter.openings_of(padded).any(word => words.is_because(word)),
  }
}

// As in "Because I said so, cows moo" and "I said so, so cows moo".
fn leading_shrug(all: [Piece]) -> Shrug? {
  for at in reverse 1..all.size {
    closer = all[at - 1]

    // A "since" doesn't divide pieces, so it's among the closer's own words.
    is_fronted = closer.lead.has("because") or closer.said.has("since")
    leads = all[at].said.first() == "so" or (is_fronted and all[at].lead == [words.pause])
    if leads and closer.is_closer() { return closer.shrug }
  }

  none
}

type Role = content | filler | closes(Shrug)

fn role_of(piece: Piece, question: Fact) -> Role {
  if piece.shrug is some(shrug) { return :closes(shrug) }
  if short_answer.read_about(without_padding(without_links(piece.said)), question) is some(short) {
    return if short.goes_against(question) { :content } else { :closes(:just_because) }
  }

  if not piece.says_nothing() { return :content }
  if piece.lead.has("because") { :closes(:just_because) } else { :filler }
}

// The filler on each side of a closer goes with it, and so does its "and" or "but".
fn without_closers(all: [Piece]) -> List<Text> {
  var kept = List<Text>(), joints = List<Text>()
  for at, piece in all {
    if piece.lead.any(word => not words.is_mark(word)) {
      joints = joints.filter(word => word is not "and" | "but")
    }

    joints.extend(piece.lead)
    if is_aside(all, at) { continue }
    if at > 0 and kept.is_empty() { joints.retain(word => word == "because") }
    kept.extend(joints)
    kept.extend(piece.said)
    joints.clear()
  }

  kept
}
