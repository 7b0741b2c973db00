// Finds all that an answer to a guess says about it, since its first word may not be its last.
import unicode
import ./chatter { without_padding }
import ./clause { Clause, parse }
import ./doubts
import ./guess { Guess }
import ./short_answer
import ./verbs { Verb }
import ./verdict
import ./words

// One that's unclear is a doubt, but not so plain a one that she lets her question go.
pub type Stance = yes | no | maybe | unclear

// How far the line has come: nothing but padding, then answers, and then talk of something else.
type Stage = opening | answered | strayed

pub fn taken_in(heard: [Text], guess: Guess) -> List<Stance> {
  lowered = heard.map(word => unicode.lower(word))  // The "Yes" of "No, Yes" looks like a name.
  var found = List<Stance>(), rest = lowered[..], stage = Stage.opening
  while rest is [first, ..] {
    if chatter.is_maybe(first) and (stage is :opening or is_about_guess(rest[1..], guess)) {
      return found + [if stage is :strayed { :unclear } else { :maybe }]
    }

    if stage is not :opening and starts_reason(rest) {
      stage = :strayed
      rest = rest[(rest.find(words.stop) else rest.size)..]
    } else if answer_at(rest, guess) is some(answer) {
      found.push(
        if stage is :strayed and answer.stance is :maybe { :unclear } else { answer.stance }
      )
      if stage is :opening { stage = :answered }
      rest = rest[answer.size..]
    } else if after_padding(rest) is some(after) {
      rest = after
    } else {
      stage = :strayed
      rest = rest[
        (rest.find_where(word => words.is_mark(word) or word is "but" | "because") else rest.size)..
      ]
    }
  }

  found
}

// Tells the "maybe" of "no, maybe it is" from that of "no, maybe it is too small".
fn is_about_guess(after: [Text], guess: Guess) -> Bool {
  next = after.first() else return true
  words.is_joint(next)
    or chatter.is_pet_name(next)
    or first_piece(after) == ["so"]
    or answer_at(after, guess) is not none
}

// The "it is" of "no, it's just because it's a truck" is no answer.
fn starts_reason(heard: [Text]) -> Bool {
  match heard {
    ["because" | "since" | "cause", ..] | ["it" | "that", "is", "because", ..] => true
    ["it" | "that", "is", stress, "because", ..] => clause.is_adverb(stress)
    else => false
  }
}

fn first_piece(heard: [Text]) -> [Text] {
  end = heard.find_where(word => words.is_joint(word) or word is "or" | "because")
  heard[..(end else heard.size)]
}

fn after_padding(heard: [Text]) -> [Text]? {
  piece = first_piece(heard)
  if piece.is_empty() or chatter.is_pet_name(piece[0]) { return heard[1..] }
  if chatter.opening_size(heard) is some(size) { return heard[size..] }
  if doubts.size_of(heard) is some(size) { return heard[size..] }
  if doubts.is_filler(piece) { heard[piece.size..] } else { none }
}

// `size` counts its words.
data Answer { stance: Stance, size: Int }

fn answer_at(heard: [Text], guess: Guess) -> Answer? {
  if heard is not ["no", "one", ..] and verdict.stock_answer(heard, guess) is some((is_yes, size)) {
    return Answer { stance: if is_yes { :yes } else { :no }, size }
  }

  if chatter.opening_size(heard) is not none { return none }
  piece = first_piece(heard)
  Answer { stance: try of_short(without_tail(piece), guess), size: piece.size }
}

fn without_tail(said: [Text]) -> [Text] {
  without_padding(
    if said is [_, .., last] and chatter.is_pet_name(last) { said[..said.size - 1] } else { said }
  )
}

fn of_short(heard: [Text], guess: Guess) -> Stance? {
  if short_answer.read(heard) is some(short) {
    return of_verb(short.helper, short.is_denied, guess)
  }

  said = try parse(heard)
  if said.subject is not [_] or not clause.is_pronoun(said.subject[0]) { return none }

  stance = of_verb(said.verb, said.is_denied or words.negatives.has(said.subject[0]), guess)
  if said.rest.is_empty() and (said.is_helper or said.verb.base == "do") { return stance }

  // "It might be" and "it may be lucky" are doubts too, but "it couldn't be" is none.
  is_firm = said.is_denied and said.verb.base == "could"
  if stance is :maybe
      and not is_firm
      and said.is_helper
      and predicate(guess).starts_with(said.rest) {
    :unclear
  } else {
    none
  }
}

// "It could" is a yes only to "could that cow fly?"
fn of_verb(helper: Verb, is_denied: Bool, guess: Guess) -> Stance {
  if helper.base is "might" | "may" | "could" and asked(guess).verb.base != helper.base {
    return :maybe
  }

  if is_denied { :no } else { :yes }
}

// Returns what would follow "might" in her guess, such as "be lucky".
fn predicate(guess: Guess) -> List<Text> {
  said = asked(guess)
  if verbs.modals.has(said.verb.base) { said.rest } else { [said.verb.base] + said.rest }
}

fn asked(guess: Guess) -> Clause {
  :clause(said) = guess.if_yes.form else panic("a guess is made from a clause")
  said
}
