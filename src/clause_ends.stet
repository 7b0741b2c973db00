// Says at which words a clause may end. Punctuation and "but" end every kind. The kinds differ in
// the other words, because what ends one may be a part of another.
import ./words

// Says whether a new sentence can start after this word.
pub fn is_joint(word: Str) -> Bool { words.is_mark(word) or word is "and" | "but" | "also" }

// A sentence goes on past its "because", but one claim in it doesn't.
pub fn ends_claim(word: Str) -> Bool { is_joint(word) or word == "because" }

// A claim may have an "or" in it, but "it is or it isn't" is two answers.
pub fn ends_answer(word: Str) -> Bool { ends_claim(word) or word == "or" }

// An answer that says a whole claim back may have an "and" in it, as "it's old and lucky" does.
pub fn ends_long_answer(word: Str) -> Bool { words.is_mark(word) or word is "but" | "because" }

// The "also" of "it's also because" is a part of the lead-in.
pub fn ends_lead_in(word: Str) -> Bool { ends_long_answer(word) or word == "and" }

// Her question, said again, may run straight into a result or a reason: "it's poor so people left".
pub fn ends_restatement(word: Str) -> Bool { is_joint(word) or word is "so" | "since" }

// A "though" divides no reason, but it does set a remark apart: "no, though that's smart".
pub fn ends_remark(word: Str) -> Bool { is_joint(word) or is_though(word) }

// Says whether a closer such as "no idea" may end before these words. It takes more than one word,
// so that "even though" and "just because" each end it at their first.
pub fn ends_closer(after: [Text]) -> Bool {
  after is ["," | "." | "and" | "because", ..] | ["just", "because", ..] or starts_with_but(after)
}

pub fn starts_with_but(heard: [Text]) -> Bool {
  heard is ["but", ..] | ["even", "though", ..] or (heard is [first, ..] and is_though(first))
}

pub fn is_though(word: Str) -> Bool { word is "though" | "although" }

// Returns the words before the first end, or all of them if there's none.
pub fn before_first(heard: [Text], is_end: fn(Str) -> Bool) -> [Text] {
  heard[..(heard.find_where(word => is_end(word)) else heard.size)]
}

// Returns the words that `before_first` leaves.
pub fn from_first(heard: [Text], is_end: fn(Str) -> Bool) -> [Text] {
  heard[(heard.find_where(word => is_end(word)) else heard.size)..]
}
