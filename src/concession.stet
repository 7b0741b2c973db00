// Finds the yes, the no or the "fine" that may come before a way to take back.
import unicode
import ./chatter { phrases, starting }
import ./question { Question }
import ./remark_list
import ./stances
import ./verdict
import ./words

// "Fine" gives in, but unlike "okay", it's no yes to a guess.
const concessions = phrases("fine / alright / all right") + verdict.padded_yeses

// Returns the words after the first one, if only padding comes before it.
pub fn after_first(heard: [Text], question: Question) -> [Text]? {
  claim if result is some(rest) { rest.size < heard.size }

  lowered = heard.map(word => unicode.lower(word))
  var at = 0
  while at < heard.size {
    decreases heard.size - at

    size = size_of(lowered[at..], question)
    if size > 0 { return heard[at + size..] }

    // "Because of course I lied" is a reason.
    rest = try chatter.after_opening(heard[at..])
    if heard[at..heard.size - rest.size].any(word => words.is_because(word)) { return none }

    at = heard.size - rest.size
  }

  none
}

// Counts the words of the longest one that these start with, if any.
fn size_of(heard: [Text], question: Question) -> Int {
  claim 0 <= result <= heard.size

  var size = starting(heard, concessions)?.size else 0
  for end in 1..=heard.size {
    if verdict.is_stock(heard[..end]) { size = end }
  }

  // "Never forget that" takes nothing back.
  if size == 1 and heard is ["never" | "not", next, ..] and next is not "," | "." | "i" { return 0 }
  if size > 0 { return size }
  if remark_list.starting(heard).last_where(each => each.is_yes is not none) is some(remark) {
    return remark.size
  }

  // To a why, "it isn't" is a denial, and no mere no.
  if question.hunch() is some(hunch)
      and stances.answer_at(heard, :opening, hunch) is some(answer)
      and answer.stance is :yes | :no {
    return answer.size
  }

  0
}
