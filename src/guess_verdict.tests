import ./fact
import ./guess
import ./helpers { remembering }
import ./words

// This is the question "does that cow want money?"
fn about_the_cow() -> Hunch {
  memory = remembering(["there is a lobster because everybody wants money"])
  guess.best(memory, [:cow], [])?.hunch else panic("the rule covers a cow")
}

fn answering(line: Str) -> GuessVerdict? { read(words.split(line), about_the_cow()) }

test "ways to say yes" {
  line =
    each("Yes!", "um, I guess so", "probably", "yes, it does", "it does", "yep, it wants money")
  expect answering(line) == GuessVerdict { is_yes: true }
}

test "ways to say no" {
  line = each("no way", "No, silly.", "probably not", "it doesn't", "that cow doesn't want money")
  expect answering(line) == GuessVerdict { is_yes: false }
}

test "a reason can come with the verdict" {
  line = each("no, it is a cow", "No because it's a cow", "no way, it's a cow")
  about = fact.of("that cow doesn't want money")
  link = Link { about, answer: :because(fact.of("that cow is a cow")) }
  expect answering(line) == GuessVerdict { is_yes: false, further: [link] }
}

test "other lines are no verdict" {
  expect answering(each("cows are nice", "look at the barn", "no cows want money")) is none
  expect verdict.is_unsure(words.split(each("maybe", "no idea", "I'm not sure")), about_the_cow())
}

test "a short answer is no reason for a verdict" {
  link = Link { about: fact.of("that cow doesn't want money"), answer: :shrug(:just_because) }
  expect answering("no, because it doesn't") == GuessVerdict { is_yes: false, further: [link] }
  expect answering("no, it doesn't really") == GuessVerdict { is_yes: false }
}

test "a yes that's then firmly denied is no verdict" {
  expect answering(each("yes, it definitely doesn't want money", "no, it certainly does")) is none
}

test "I don't think, before the whole claim, is a no" {
  expect answering(each("yes, I don't think it wants money", "yes, I really don't think so"))
    is none
  expect answering("no, I really don't think so") == GuessVerdict { is_yes: false }
}

test "a cause that's ruled out is no verdict, and no reason for one" {
  expect answering("not because it is a cow") is none
  expect answering("no, not because it is a cow") == GuessVerdict { is_yes: false }
}

test "the so of I don't think so leads to no claim" {
  expect answering("I don't think so that cow wants money") is none
}
