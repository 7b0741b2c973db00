// The stock ways to say yes and no, and whether one stands by itself where it was said.
import unicode
import ./chatter { phrases, starting, without_tail }
import ./clause { parse }
import ./clause_ends { before_first, ends_answer, ends_long_answer }
import ./hunch { Hunch }
import ./short_answer
import ./whole_claim { said_back }
import ./words

const noes = phrases("""
  no / nope / nah / never / not / of course not / probably not / i guess not /
  definitely not / absolutely not / certainly not / i do not think so / i doubt it / wrong / n /
  no way / not really / not at all
  """)

const yeses = phrases("""
  yes / yeah / yep / yup / sure / right / correct / exactly / of course / definitely / absolutely /
  certainly / i guess so / i think so / i suppose so / why not / uh huh / uh-huh / true / y
  """)

// Says whether the words are just a stock yes or no, with or without a "really".
pub fn is_stock(said: [Text]) -> Bool {
  [copy said, chatter.without_candor(said)].any(each => noes.has(each) or yeses.has(each))
}

// If the words start with a whole stock answer, returns whether it's a yes, and its size.
pub fn stock_answer(heard: [Text], hunch: Hunch) -> (Bool, Int)? {
  claim if result is some((_, size)) { 0 < size <= heard.size }

  if heard is ["not", "because", ..] { return none }  // This only rules a cause out.
  if disbelief_size(heard, hunch) is some(size) { return (false, size) }
  for (answers, is_yes) in [(noes, false), (yeses, true)] {
    for answer in answers {
      if heard.first_items(answer.size) == answer and is_whole(heard, answer.size, is_yes, hunch) {
        return (is_yes, answer.size)
      }
    }
  }

  none
}

// "I don't think it is" counts as a stock no. "I don't think it isn't" is no clear answer.
fn disbelief_size(heard: [Text], hunch: Hunch) -> Int? {
  claim if result is some(size) { 0 < size <= heard.size }

  piece = before_first(heard, ends_answer)
  if piece.is_empty() { return none }
  bare = chatter.without_candor(without_tail(piece))
  said = try bare.strip_prefix(["i", "do", "not", "think"])
  for thought in [said, said.strip_prefix(["that"]) else said] {
    if short_answer.read(thought) is some(short) {
      return if short.is_denied { none } else { piece.size }
    }

    // "I don't think it's lucky and fast" may only doubt that it's fast.
    is_all = heard.get(piece.size) is not some("and" | "or")
    is_yes = if thought.has("so") { thought.size == 1 } else { said_back(thought, hunch) == true }
    if is_all and is_yes { return piece.size }
  }

  none
}

const agreements = phrases("that is right / you are right")

// Unlike other remarks, these add nothing even after a "because".
pub fn agreement_size(heard: [Text], hunch: Hunch) -> Int? {
  claim if result is some(size) { 0 < size <= heard.size }

  size = (try starting(heard, agreements)).size
  if is_whole(heard, size, hunch.expects_yes(), hunch) { size } else { none }
}

// Says whether the stock answer that ends at `end` stands by itself, unlike the "never" of "never
// thought about it". A short answer or the whole claim may back it up.
fn is_whole(heard: [Text], end: Int, is_yes: Bool, hunch: Hunch) -> Bool {
  require 0 <= end <= heard.size

  rest = heard[end..]
  if moves_on(rest) or words.is_mark(rest[0]) or starts_sentence(rest, hunch) { return true }
  size = before_first(rest, ends_long_answer).size
  short_answer.read(heard[..end + size]) is not none or said_back(rest[..size], hunch) == is_yes
}

// Says whether a plain yes or no would stand by itself before these words.
pub fn ends_verdict(after: [Text], hunch: Hunch) -> Bool {
  is_whole(["yes"] + after, 1, true, hunch) or is_whole(["no"] + after, 1, false, hunch)
}

// These may be a yes, or only the padding before some other answer.
pub const padded_yeses = phrases("ok / okay / probably / i guess")

// Returns the size of a first "okay" or the like, if it's all of its sentence.
pub fn lone_padded_yes(heard: [Text]) -> Int? {
  claim if result is some(size) { 0 < size <= heard.size }

  size = (try starting(heard, padded_yeses)).size
  if heard.get(size) is none | some("," | ".") { size } else { none }
}

// Says whether the line ends here, or goes on with "because", "but" or a pet name.
pub fn moves_on(rest: [Text]) -> Bool {
  next = unicode.lower(rest.first() else return true)
  next is "because" | "but" or chatter.is_pet_name(next)
}

// Says whether a sentence starts here, with "it", "he", "she", "they" or "that" as its subject.
pub fn starts_sentence(rest: [Text], hunch: Hunch) -> Bool {
  [first, second, ..] = rest else return false
  match unicode.lower(first) {
    "it" | "he" | "she" | "they" => not words.is_mark(second)
    "its" => parse(rest) is none  // This is a slip for "it's".
    "that" =>
      parse(rest)?.subject.last() is some(last) and (last is "that" | "one" or last == hunch.noun)
    else => false
  }
}
