// Takes out each tag, such as "don't they?" or "you see". It works on the line as typed, so that
// the rest is heard just as it would be alone, with no stray question mark.
import unicode
import ./chatter { without_openings }
import ./clause
import ./filler { is_filler }
import ./stock_answers { is_stock }
import ./verbs
import ./words

// A line with more than `max_words` words or marks is left as it is.
pub fn without_tags(line: Str, max_words: Int) -> Text {
  claim terminates

  if unicode.words(line).size > max_words { return line }
  all = pieces(line, max_words) else return line
  var kept = List<Piece>(), stage = Stage.padding
  for at, piece in all {
    if at > 0
        and tag_in(piece) is some(tag)
        and stage.takes(tag, is_last: at == all.size - 1)
        and edit kept.last() is some(before) {
      if at < all.size - 1 { before.gap = one_gap(before.gap, piece.gap) }
    } else {
      stage = stage.after(piece.heard())
      kept.push(piece)
    }
  }

  kept.map(piece => piece.said + piece.gap).join("")
}

// Some words, and the punctuation after them.
data Piece { said: Text, gap: Text }

fn Piece.heard(self) -> List<Text> { words.split(@said).map(word => unicode.lower(word)) }

// Together they make up the line. Returns none if there are more than `max_pieces`.
fn pieces(line: Str, max_pieces: Int) -> List<Piece>? {
  var found = List<Piece>(), rest = line
  while not rest.is_empty() {
    decreases max_pieces - found.size

    if found.size >= max_pieces { return none }
    (said, after) = unicode.split_prefix_where(rest, c => not is_mark(c))
    (gap, next) = unicode.split_prefix_where(after, c => is_mark(c) or c.is_space())
    found.push(Piece { said, gap })
    rest = next
  }

  var joined = List<Piece>()
  for piece in found {
    if edit joined.last() is some(before) and goes_on(before, piece) {
      before = Piece { said: before.said + before.gap + piece.said, gap: piece.gap }
    } else {
      joined.push(piece)
    }
  }

  joined
}

fn is_mark(c: Char) -> Bool {
  is_stop(c) or c is ',' | ':' | '-' | '–' | '—' | '…' | '(' | ')'
}

fn is_stop(c: Char) -> Bool { c is '.' | '!' | '?' | ';' }

// A hyphen or a title's period sets nothing apart, and the name in "right, Winnie?" ends the tag.
fn goes_on(before: Piece, next: Piece) -> Bool {
  match before.gap.trim() {
    "-" => before.gap == "-" and not before.said.ends_with(" ")
    "." => ends_with_title(before.said)
    "," => next.gap.has('?') and chatter.is_pet_name(next.said.trim())
    else => false
  }
}

fn ends_with_title(said: Str) -> Bool {
  last = unicode.split_suffix_where(said, c => unicode.is_letter(c)).1
  words.title_for(last) is not none
}

// Returns the punctuation that's left where a tag was. Its question mark ends the sentence, unless
// a comma or a bracket goes on with it.
fn one_gap(before: Str, after: Str) -> Text {
  if before.has('?') or (before.chars.any(c => is_stop(c)) and not before.has(',')) {
    return "{before} "
  }

  mark = if after.has(',') or after.has(')') { "" } else { "." }
  "{if before.starts_with(".") { "." } else { "" }}{after.replace("?", mark)} "
}

// A question tag is a helping verb and a pronoun, as in "don't they?"
type Tag = you_see | right | question_tag

fn tag_in(piece: Piece) -> Tag? {
  heard = piece.heard().filter(word => word != words.pause)
  is_asked = piece.gap.has('?')
  match chatter.without_pet_name(heard) {
    ["you", "see"] => :you_see
    ["right"] if is_asked => :right
    [verb, "not", pronoun] if is_question_tag(verb, pronoun) => :question_tag
    [verb, pronoun, "not"] if is_question_tag(verb, pronoun) => :question_tag
    [verb, pronoun]
      if is_question_tag(verb, pronoun) and (is_asked or not is_object(verb, pronoun)) =>
        :question_tag
    else => none
  }
}

// The verb may be a "wasnt" with no apostrophe.
fn is_question_tag(verb: Str, pronoun: Str) -> Bool {
  is_helper = verb == "shall" or verbs.known(verb.trim_suffix("nt"))?.can_help() == true
  is_helper and clause.is_pronoun(pronoun)
}

// As in "people buy pie, have it, and leave" and "the town is poor, has nothing".
fn is_object(verb: Str, pronoun: Str) -> Bool {
  pronoun.ends_with("thing") or (verb is "have" | "do" and pronoun is "it" | "this" | "that")
}

// The most that the line has said so far.
type Stage = padding | yes_or_no | doubt | question | statement

fn Stage.after(self, heard: [Text]) -> Stage {
  core = without_openings(heard)
  shrug = chatter.shrug_in(heard)
  if self is :statement { return self }
  if is_stock(heard) or is_stock(core) { return :yes_or_no }
  if shrug is none and is_filler(heard) { return self }

  // "It's a mystery" and "nobody knows" take a tag as a claim does.
  if shrug is some(:unknown) and core is not ["it" | "nobody", ..] { return :doubt }
  if core is ["do" | "does" | "is" | "are" | "can", ..] { :question } else { :statement }
}

// "Well, is it?" and "I don't know, do you?" are real questions, and "no, right?" says both. In
// "well, you see, hay is dull", it's padding already.
table Stage.takes(self, tag: Tag, is_last: Bool) -> Bool {
  :statement | _        | _     => true
  :padding   | :you_see | true  => true
  :padding   | _        | _     => false
  _          | :you_see | _     => true
  :question  | _        | _     => false
  :doubt     | :right   | _     => true
  _          | _        | false => true
  _          | _        | true  => false
}
