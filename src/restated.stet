// Reads a line that opens by saying her question again, so that this can't become its own reason.
part of reasons

// Returns the layers of the reason, if the line is her question and then a reason that's set apart
// from it, as in "It's poor. The fish left." and "It's poor since the fish left".
fn reason_after_question(question: Fact, sifted: Sifted) -> List<Layer>? {
  heard = sifted.core[..]
  end = try restated_size(question, heard)
  rest = without_lead(heard[end..])
  lead = heard[end..heard.size - rest.size]
  has_since = lead.any(word => word is "since" | "cause")
  if lead.has("because") or not (has_since or lead.any(word => words.is_mark(word))) { return none }

  piece =
    before_first(rest, word => if has_since { words.is_mark(word) } else { words.is_joint(word) })
  if piece.is_empty() or starts_result(rest, 0) or starts_purpose(rest, 0, question) { return none }

  // "It's poor, small and old" and "it's poor since 1990" are each one claim.
  is_phrase_apart = lead.has(words.stop) or piece is ["no" | "to", ..] | ["in", "order", "to", ..]
  sentence = new_sentence(without_closings(heard[..end]), piece)
    else if is_phrase_apart { copy piece } else { return none }
  layers = concluded_layers(question, Sifted {
    ..sifted,
    core: sentence + rest[piece.size..],
    opens_with_because: has_since,
  })

  if layers.all(layer => layer.only_repeats(question)) { none } else { layers }
}

// Counts the opening words that only say her question, if more words follow.
fn restated_size(question: Fact, heard: [Text]) -> Int? {
  claim if result is some(size) { 0 < size < heard.size }

  for end in reverse 1..heard.size {
    if is_link(heard[end - 1]) or not is_link(heard[end]) { continue }
    said = sentences(without_closings(heard[..end]))
    if not said.is_empty() and said.all(each => Sentence(each, question).repeats(question)) {
      return end
    }
  }

  none
}

fn is_link(word: Str) -> Bool { words.is_joint(word) or word is "so" | "since" }

// Drops the joints and the padding that the words start with.
fn without_lead(heard: [Text]) -> [Text] {
  claim result.size <= heard.size

  start = heard.find_where(word => not words.is_joint(word)) else heard.size
  chatter.without_openings(heard[start..])
}

fn before_first(heard: [Text], is_end: fn(Text) -> Bool) -> [Text] {
  heard[..(heard.find_where(is_end) else heard.size)]
}
