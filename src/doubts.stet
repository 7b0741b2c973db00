// Takes each "I don't know" out of an answer, so that it can't become a reason.
import unicode
import ./chatter { shrug_in, without_padding }
import ./fact { Fact }
import ./hedges { without_hedges }
import ./memory { Shrug }
import ./ruled_out { without_ruled_out }
import ./short_answer
import ./words

// `core` is an answer without its doubts, hedges, padding and ruled-out causes. `closing` is the
// shrug that it ended on. That closes her question if the core gives no reason, or else the last
// reason if it came after a "because".
pub data Sifted { core: List<Text>, closing: Shrug? = none, is_after_because: Bool = false }

pub fn sift(typed: [Text], question: Fact) -> Sifted {
  heard = without_ruled_out(typed)
  all = pieces(heard)
  roles = all.map(piece => piece.role(question))
  tail = (roles.find_last_where(role => role is :content) else -1) + 1
  shrugs = roles[tail..].filter_map(role => shrug_of(role))
  has_doubt = shrugs.has(:unknown)
  if tail == 0 and (has_doubt or shrugs.size > 1) {
    return Sifted { core: [], closing: shrugs.last() }
  }

  if shrug_in(heard) is some(shrug) { return Sifted { core: [], closing: shrug } }

  end = tail + (all[tail..].find_where(piece => piece.lead.has("because")) else all.size - tail)
  is_after_because = roles[end..].has(:closer(:unknown))
  kept = if is_after_because {
    without_doubts(all[..end], roles[..end]) + ["because"]
  } else {
    without_doubts(all, roles)
  }

  Sifted {
    core: without_padding(without_hedges(kept)),
    closing: if has_doubt { shrugs.last() } else { none },
    is_after_because,
  }
}

// The words between two joints, and the joints that lead up to them.
data Piece { lead: [Text], said: [Text], is_doubt: Bool }

type Role = content | filler | bare_because | closer(Shrug)

table shrug_of(role: Role) -> Shrug? {
  :closer(shrug)      => shrug
  :bare_because       => :just_because
  :content or :filler => none
}

fn Piece.role(self, question: Fact) -> Role {
  if @is_doubt { return :closer(:unknown) }
  said = without_links(@said)
  if shrug_in(said) is some(shrug) { return :closer(shrug) }
  if short_answer.read(without_padding(said)) is some(short) {
    return if short.goes_against(question) { :content } else { :closer(:just_because) }
  }

  is_listed = @lead == ["and"] and said is [name] and chatter.is_pet_name(name)  // "Wax and honey".
  if is_listed or not is_filler(said) { return :content }
  if @lead.has("because") { :bare_because } else { :filler }
}

fn pieces(heard: [Text]) -> List<Piece> {
  var found = List<Piece>(), rest = heard
  while not rest.is_empty() {
    decreases rest.size

    var start = 0
    while start < rest.size and is_joint(rest[start..]) { start += 1 }
    doubt = size_of(rest[start..])
    end = start + (doubt else piece_size(rest[start..]))
    found.push(Piece { lead: rest[..start], said: rest[start..end], is_doubt: doubt is not none })
    rest = rest[end..]
  }

  found
}

fn is_joint(heard: [Text]) -> Bool {
  heard is ["," | "." | "and" | "but" | "because", ..] | ["just", "because", ..]
}

fn piece_size(heard: [Text]) -> Int {
  var size = 0
  while size < heard.size and not is_joint(heard[size..]) { size += 1 }
  size
}

// If the words start with a phrase for "I don't know" that stands by itself, returns its size.
pub fn size_of(heard: [Text]) -> Int? {
  claim if result is some(size) { size > 0 }

  said = heard[..piece_size(heard)]
  sentence_size = heard.find(words.stop) else heard.size
  if is_phrase(said) {
    return if is_excused(said, heard[said.size..]) { sentence_size } else { said.size }
  }

  // The phrase may run on, as in "no idea why it's there" and "no idea maybe it's art".
  var core = without_links(said)
  while chatter.after_opening(core) is some(rest) { core = without_links(rest) }
  at = said.size - core.size + try core.find_where(word => word == "why" or chatter.is_maybe(word))
  if not is_phrase(said[..at]) { return none }
  if said[at] == "why" { sentence_size } else { at }
}

// "I don't know because I wasn't there" explains the doubt, and not what she asked about.
fn is_excused(phrase: [Text], after: [Text]) -> Bool {
  reason = after.strip_prefix(["because"]) else return false
  phrase.last() == "why" or reason[..piece_size(reason)].any(word => word is "i" | "me")
}

fn is_phrase(said: [Text]) -> Bool {
  if said.is_empty() { return false }
  shrug_in(without_links(said).map(word => unicode.lower(word))) is some(:unknown)
}

// Drops the small words that tie a piece to the one before it.
fn without_links(said: [Text]) -> [Text] {
  said[(said.find_where(word => word is not "so" | "then" | "also" | "or" | "of") else said.size)..]
}

// Says whether the words say nothing by themselves, like the "I really" of "I really, really
// forget".
pub fn is_filler(said: [Text]) -> Bool {
  bare = chatter.without_candor(without_links(said))
  core = without_padding(bare + [words.pause])
  core is [] | ["i" | "why" | "too"] | ["you", "know"]
    or (core is [word] and (chatter.is_pet_name(word) or short_answer.yes_or_no.has(word)))
}

// The filler on each side of a doubt goes with it, and so does its "and" or "but".
fn without_doubts(all: [Piece], roles: [Role]) -> List<Text> {
  require roles.size == all.size

  var kept = List<Text>(), joints = List<Text>()
  for at, piece in all {
    if piece.lead.any(word => not words.is_mark(word)) {
      joints = joints.filter(word => word is not "and" | "but")
    }

    joints.extend(piece.lead)
    if is_in_doubt(roles, at) { continue }
    if at == 0 or not kept.is_empty() { kept.extend(joints) }
    kept.extend(piece.said)
    joints.clear()
  }

  kept
}

fn is_in_doubt(roles: [Role], at: Int) -> Bool {
  require 0 <= at < roles.size

  roles[..at + 1].last_where(role => role is not :filler | :bare_because) == :closer(:unknown)
    or roles[at..].first_where(role => role is not :filler | :bare_because) == :closer(:unknown)
}

// Returns the words of a line. Brackets, and punctuation with no space after it, count as marks
// only in a line where they set a doubt apart, as in "no idea...people like it". A line that
// they'd break into more than `max_words` is left as it is.
pub fn words_of(line: Str, max_words: Int) -> List<Text> {
  heard = words.split(line)
  spaced_line = words.spaced_out(line) else return heard
  if unicode.words(spaced_line).size > max_words { return heard }
  spaced = words.split(spaced_line)
  has_doubt = pieces(spaced).any(piece => piece.is_doubt)
  if has_doubt and asides(spaced) != asides(heard) { spaced } else { heard }
}

fn asides(heard: [Text]) -> List<[Text]> {
  pieces(heard).filter(piece => piece.is_doubt or is_filler(piece.said)).map(piece => piece.said)
}
