// Finds all that an answer to a guess says about it, since its first word may not be its last.
import unicode
import ./chatter { without_tail }
import ./clause { Clause, parse }
import ./clause_ends {
  before_first, ends_answer, ends_claim, ends_long_answer, from_first, is_joint,
}
import ./closers { closer_at }
import ./fact { Fact }
import ./filler { is_filler }
import ./hunch { Hunch }
import ./pronouns
import ./short_answer { ShortAnswer }
import ./stock_answers { is_stock, stock_answer }
import ./verbs { Verb }
import ./whole_claim { said_back }
import ./words

// One that's unclear is a doubt, but not so plain a one that she lets her question go.
pub type Stance = yes | no | maybe | unclear

pub fn of_verdict(is_yes: Bool) -> Stance {
  if is_yes { :yes } else { :no }
}

// How far the line has come: only padding, then a stock yes or no, then a longer answer or a "but",
// and then talk of something else.
pub type Stage = opening | after_stock | answered | strayed

pub fn taken_in(heard: [Text], hunch: Hunch) -> List<Stance> {
  // The "Yes" of "No, Yes" only looks like a name.
  subjects = asked(hunch).subject
    + if hunch.basis.form is :clause(rule) { rule.subject } else { [] }
  lowered = heard.map(word => if subjects.has(word) { word } else { unicode.lower(word) })

  var found = List<Stance>(), rest = lowered[..], stage = Stage.opening
  while rest is [first, ..] {
    decreases rest.size

    if chatter.is_maybe(first) and (stage is :opening or is_about_guess(rest[1..], hunch)) {
      return found + [if stage is :strayed { :unclear } else { :maybe }]
    }

    if stage is not :opening and starts_reason(rest) {
      stage = :strayed
      rest = from_first(rest, word => word == words.stop)
    } else if rest is ["not", "because", ..] {
      stage = :strayed
      rest = from_first(rest[2..], ends_long_answer)
    } else if answer_at(rest, stage, hunch) is some(answer) {
      is_late_doubt = stage is :strayed and answer.stance is :maybe
      found.push(if is_late_doubt { :unclear } else { answer.stance })
      if stage is :opening | :after_stock {
        stage = if answer.is_stock { :after_stock } else { :answered }
      }

      rest = rest[answer.size..]
    } else if after_padding(rest) is some(after) {
      if stage is :after_stock and first == "but" { stage = :answered }
      rest = after
    } else {
      if stage is :after_stock and starts_with_rule(rest, hunch) {
        found.push(of_verdict(hunch.expects_yes()))
      }

      stage = :strayed
      rest = from_first(rest, ends_long_answer)
    }
  }

  found
}

// Tells the "maybe" of "no, maybe it is" from that of "no, maybe it is too small".
fn is_about_guess(after: [Text], hunch: Hunch) -> Bool {
  next = after.first() else return true
  is_joint(next)
    or chatter.is_pet_name(next)
    or before_first(after, ends_answer) == ["so"]
    or answer_at(after, :opening, hunch) is not none
}

// The "it is" of "no, it's just because it's a truck" is no answer.
fn starts_reason(heard: [Text]) -> Bool {
  match heard {
    [first, ..] if words.is_because(first) => true
    ["it" | "that", "is", "because", ..] => true
    ["it" | "that", "is", stress, "because", ..] => clause.is_adverb(stress)
    else => false
  }
}

fn after_padding(heard: [Text]) -> [Text]? {
  require not heard.is_empty()
  claim if result is some(after) { after.size < heard.size } else { not ends_long_answer(heard[0]) }

  piece = before_first(heard, ends_answer)
  if piece.is_empty() or chatter.is_pet_name(piece[0]) { return heard[1..] }
  if chatter.opening_size(heard) is some(size) { return heard[size..] }
  if closer_at(heard) is some(closer) and closer.shrug is :unknown { return heard[closer.size..] }

  if is_filler(piece) { heard[piece.size..] } else { none }
}

// `size` counts its words.
pub data Answer { stance: Stance, size: Int, is_stock: Bool = false }

pub fn answer_at(heard: [Text], stage: Stage, hunch: Hunch) -> Answer? {
  claim if result is some(answer) { 0 < answer.size <= heard.size }

  is_at_once = stage is :opening | :after_stock
  if heard == ["right"] and not is_at_once { return none }  // As in "no, it isn't, right?"
  if heard is not ["no", "one", ..] and stock_answer(heard, hunch) is some((is_yes, size)) {
    return Answer { stance: of_verdict(is_yes), size, is_stock: true }
  }

  piece = before_first(heard, ends_answer)
  if piece.is_empty() or chatter.opening_size(heard) is not none { return none }
  if short_stance(without_tail(piece), hunch) is some(said) {
    // To "is it because nobody is wet?", "nobody is" and "they are" would be heard backwards.
    stance = if said is :yes | :no and hunch.if_yes.has_negative_word() { :unclear } else { said }

    // Further on, "no, but it was" and "no, it's old. It really is" are about something else.
    counts = is_at_once
      or stance is :maybe | :unclear
      or (stage is :answered and has_her_verb(piece, hunch))
    return if counts { Answer { stance, size: piece.size } } else { none }
  }

  if said_back(without_tail(piece), hunch) is some(is_yes) {
    return Answer { stance: of_verdict(is_yes), size: piece.size }
  }

  if stage is :strayed { none } else { listed_claim(heard, hunch) }
}

// The whole claim may go on past a joint, as "it is loud, old and lucky" does.
fn listed_claim(heard: [Text], hunch: Hunch) -> Answer? {
  after_piece = from_first(heard, ends_long_answer)
  after_sentence = from_first(heard, word => word is "." | "because")
  for after in [after_piece, after_sentence] {
    size = heard.size - after.size
    claimed = claim_in(heard[..size], hunch.if_yes) else continue
    if hunch.verdict_in(claimed) is some(is_yes) {
      return Answer { stance: of_verdict(is_yes), size }
    }
  }

  none
}

// The rule is the claim that she guessed from, as in "right, cows can't fly".
fn starts_with_rule(heard: [Text], hunch: Hunch) -> Bool {
  for end in 1..=heard.size {
    is_end = end == heard.size or ends_claim(heard[end]) or heard[end] == "so"
    if is_end and claim_in(heard[..end], hunch.basis)?.key == hunch.basis.key { return true }
  }

  false
}

// Reads the words as one claim, whose pronouns point into `context`.
fn claim_in(heard: [Text], context: Fact) -> Fact? {
  said = try parse(without_tail(heard).filter(word => word != words.pause))
  fact.of_clause(pronouns.resolved(said, context))
}

// Says whether a short answer has her helping verb, and isn't about the two of us.
pub fn has_her_verb(short: [Text], hunch: Hunch) -> Bool {
  said = parse(short) else return false
  question = asked(hunch)
  helper = if question.is_helper { question.verb } else { question.verb.stand_in() }
  said.subject is not ["i" | "you" | "we"]
    and said.verb.base == helper.base
    and (said.verb.past is none) == (helper.past is none)
}

// Returns the stance of a short answer, which may name the subject that she asked about.
fn short_stance(heard: [Text], hunch: Hunch) -> Stance? {
  if short_answer.read(heard) is some(short) { return stance_of(short, hunch) }

  said = try parse(heard)
  is_pronoun = said.subject is [word] and clause.is_pronoun(word)
  if not is_pronoun and said.subject != asked(hunch).subject { return none }
  if short_answer.of_clause(said) is some(short) { return stance_of(short, hunch) }
  if is_longer_doubt(said, hunch) { :unclear } else { none }
}

fn stance_of(short: ShortAnswer, hunch: Hunch) -> Stance {
  if is_verb_of_doubt(short.helper, hunch) { :maybe } else { of_verdict(not short.is_denied) }
}

// "It could" is a yes only to "could that cow fly?"
fn is_verb_of_doubt(helper: Verb, hunch: Hunch) -> Bool {
  helper.base is "might" | "may" | "could" and asked(hunch).verb.base != helper.base
}

// "It might be" and "it may be lucky" are doubts too, but "it couldn't be" is none.
fn is_longer_doubt(said: Clause, hunch: Hunch) -> Bool {
  is_firm = said.is_denied and said.verb.base == "could"
  is_verb_of_doubt(said.verb, hunch) and not is_firm and predicate(hunch).starts_with(said.rest)
}

// Returns what would follow "might" in her guess, such as "be lucky".
fn predicate(hunch: Hunch) -> List<Text> {
  said = asked(hunch)
  if verbs.modals.has(said.verb.base) { said.rest } else { [said.verb.base] + said.rest }
}

fn asked(hunch: Hunch) -> Clause {
  :clause(said) = hunch.if_yes.form else never
  said
}
