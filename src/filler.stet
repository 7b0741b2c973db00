// Knows the words that say nothing by themselves.
import ./chatter { without_padding }
import ./short_answer
import ./words

// Says whether the words say nothing by themselves, like the "I really" of "I really, really
// forget".
pub fn is_filler(said: [Text]) -> Bool {
  bare = chatter.without_candor(without_links(said))
  core = without_padding(bare + [words.pause])
  core is [] | ["i" | "why" | "too"] | ["you", "know"]
    or (core is [word] and (chatter.is_pet_name(word) or short_answer.yes_or_no.has(word)))
}

// Drops the small words that tie a piece to the one before it.
pub fn without_links(said: [Text]) -> [Text] {
  said[(said.find_where(word => word is not "so" | "then" | "also" | "or" | "of") else said.size)..]
}
