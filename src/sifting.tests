import ./closer_marks { with_closers_apart }
import ./rewrites { spaced_words }

fn words_of(line: Str) -> List<Text> { with_closers_apart(words.split(line), spaced_words(line)) }

fn sifted(line: Str) -> Sifted { sift(words_of(line), fact.of("cows moo")) }

fn left_of(line: Str) -> Text { chatter.plain(sifted(line).core) }

test "a doubt takes its filler with it" {
  line = each(
    "I really, really don't know. Hay is dull",
    "Yeah, no idea, sorry, but hay is dull",
    "Hay is dull. Why? No idea, dear.",
    "hay is dull and honestly, I forget",
    "I don't know maybe hay is dull",
  )
  expect left_of(line) == "hay is dull"
  expect left_of("bees make wax and honey, I don't know why") == "bees make wax and honey"
}

test "a doubt can interrupt a reason" {
  expect left_of("hay is, I don't know, dull") == "hay is dull"
  expect left_of("hay is dry and, who knows, dull") == "hay is dry and dull"
}

test "filler is no reason to drop a doubt for" {
  line = each("Nope, I don't know", "no idea, sorry", "I don't know. No idea.", "I... I forget")
  expect sifted(line) == Sifted { core: [], closing: :unknown }
  expect sifted("I don't know, so ask Grandma") == Sifted { core: [], closing: :ask_grandma }
}

test "brackets and bare punctuation count only in a line where they set a doubt apart" {
  expect left_of(each("hay costs $3.50 (I don't know why)", "No idea…hay costs $3.50"))
    == "hay costs $3.50"
  line = each("hay is dull—very dull", "no idea, hay (from farms.com) is dull")
  expect words_of(line) == words.split(line)
}

test "an excuse for not knowing is no reason" {
  line = each("I don't know because I wasn't there", "no idea why because nobody said")
  expect sifted(line) == Sifted { core: [], closing: :unknown }
  expect left_of("I dunno because hay is dull") == "hay is dull"
}

test "bare punctuation can set apart the filler of a doubt" {
  expect left_of("hay is dry...really, I don't know") == "hay is dry"
  expect sifted("just because—really, I don't know").closing == :unknown
}
