import ./driving { after, to_a_guess_from, transcript }

const vocabulary = words.list("really all some the big cows people like that and of never are")

type Word = Int where 0 <= it < 13

test "no jumble of words crashes it, or leaves nothing to say" (jumble: List<Word>) {
  described = jumble.map(word => vocabulary[word])
  expect of_one(described).is_empty() == described.is_empty()
}

test "the noun is the last plural before any new subject" {
  expect of_one(words.list("sports utility vehicles people love")).join(" ")
    == "a sports utility vehicle people love"
}

table Noun  | several: Str | one: Str    | article: Str {
  pet       | "pets"       | "pet"       | "a"
  animal    | "animals"    | "animal"    | "an"
  baby      | "babies"     | "baby"      | "a"
  bus       | "buses"      | "bus"       | "a"
  horse     | "horses"     | "horse"     | "a"
  person    | "people"     | "person"    | "a"
  child     | "children"   | "child"     | "a"
  fisherman | "fishermen"  | "fisherman" | "a"
  sheep     | "sheep"      | "sheep"     | "a"
  hero      | "heroes"     | "hero"      | "a"
  thief     | "thieves"    | "thief"     | "a"
  zombie    | "zombies"    | "zombie"    | "a"
  unicorn   | "unicorns"   | "unicorn"   | "a"
  holstein  | "Holsteins"  | "Holstein"  | "a"
}

// Where `one` is empty, the noun chooses the article.
table Modifier | several: Str       | one: Str {
  bare         | ""                 | ""
  farm         | "farm "            | "a farm "
  old          | "old "             | "an old "
  very         | "really very big " | "a really very big "
  useful       | "useful "          | "a useful "
  honest       | "honest "          | "an honest "
  amazing      | "amazing "         | "an amazing "
  sports       | "sports utility "  | "a sports utility "
  usually      | "usually big "     | "usually a big "
  all          | "all big "         | "a big "
  the          | "the best "        | "the best "
  owned        | "Grandma's "       | "Grandma's "
}

table Detail | several: Str        | one: Str {
  bare       | ""                  | ""
  horns      | " with horns"       | " with horns"
  eat        | " that eat apples"  | " that eats apples"
  graze      | " who never graze"  | " who never grazes"
  liked      | " that people like" | " that people like"
  loved      | " people love"      | " people love"
  friends    | " and good friends" | " and a good friend"
}

// Expects her to ask about one cow in these words, and then to tell Grandma the same.
fn expect_of_one_cow(several: Str, one: Str) {
  for (verb, verdict, asked, told) in [
    ("are", "yes", "is", "is"),
    ("aren't", "no", "is", "isn't"),
    ("were", "yes", "was", "was"),
  ] {
    printed = transcript(to_a_guess_from("cows {verb} {several}") + [verdict])
    expect printed.contains("{asked} that cow {one}?")
    expect printed.contains("So that cow {told} {one}, too. I asked.")
  }
}

test "what cows are, one cow is in the singular" (noun: Noun, modifier: Modifier, detail: Detail) {
  before = if modifier is :bare { "{noun.article} " } else { modifier.one }
  expect_of_one_cow(
    modifier.several + noun.several + detail.several,
    before + noun.one + detail.one,
  )
}

test "a plural that isn't what the cows are stays plural" {
  described = each(
    "afraid of dogs",
    "in fields",
    "behind fences",
    "like dogs",
    "bigger than dogs",
    "eating apples",
    "fed apples",
    "slow when it rains",
    "happy these days",
    "ten years old",
    "900 pounds",
    "miles away",
    "lots of fun",
    "the reason people stop",
    "outdoors",
    "this big",
    "dangerous",
  )
  expect_of_one_cow(described, described)
}

test "a noun whose singular looks like a small word doesn't crash the car" {
  noun = each("theses", "somes", "some theses")
  expect after(to_a_guess_from("cows are {noun}")).contains("So is that cow a ")
}
