// These build remarks from their parts, put them in answers to "is it because trucks are wet?" and
// "is that truck lucky?", and judge by what she says on the road and tells Grandma.
import ./driving { last_reply, reply_and_scene, to_an_idea_from, to_her_idea, to_the_truck }
import ./grandma

table Asked | mile: Int | subject: Str {
  idea      | 38        | "trucks are"
  guess     | 34        | "that truck is"
}

fn Asked.pronoun(self) -> Str {
  if self is :idea { "they're" } else { "it's" }
}

// Returns all that's printed from this line on.
fn Asked.after(self, line: Str) -> List<Text> {
  reply_and_scene((if self is :idea { to_her_idea } else { to_the_truck }) + [line])
}

fn Asked.expect_same(self, line: Str, meant: Str) {
  expect (self, line, @after(line)) == (self, line, @after(meant))
}

// Returns the causes that the line gave Grandma, apart from her own idea or rule.
fn Asked.causes(self, line: Str) -> List<Text> {
  grandma.steps_in(@after(line))
    .filter(step => not step.ends_with("That was MY idea") and not step.ends_with("I asked"))
    .filter_map(step => step.strip_prefix("[{@mile}] ")?.cut_text(", so ").0)
    .map(cause => "{cause}")
    .sorted()
}

// Each remark that README.md lists. The @ is where a "very" or the like may go.
table Listed | plain: Str              | denied: Str                 | is_yes: Bool? {
  right      | "# @right"              | "# not @right"              | true
  accurate   | "# @true"               | "# not @true"               | true
  correct    | "# @correct"            | "# @not correct"            | true
  wrong      | "# @wrong"              | "# not @wrong"              | false
  silly      | "# @silly"              | "# not @silly"              | none
  ridiculous | "# @ridiculous"         | "# not @ridiculous"         | none
  smart      | "# @smart"              | "# not @smart"              | none
  close      | "# @close"              | "# @not close"              | none
  idea       | "that is a @good idea"  | "that is not a @good idea"  | none
  guess      | "that is @a good guess" | "that is not @a good guess" | none
  attempt    | "that is a @good try"   | "that is @not a good try"   | none
  it_is_true | "it @is true"           | "it is not @true"           | true
  other      | "it is @something else" | "it is not @something else" | none
  sense      | "that @makes sense"     | "that does not @make sense" | none
  no_sense   | "that @makes no sense"  | "that @makes no sense"      | none
  got_it     | "you @got it"           | "you @did not get it"       | true
}

type Spelling = in_full | short_verb | short_not | no_apostrophe | capitalized

data Wording { listed: Listed, has_you: Bool, is_denied: Bool, stress: u8, spelling: Spelling }

const emphases = ["", "so ", "very ", "really ", "exactly ", "so very ", "really, really "]

fn Wording.text(self) -> Text {
  said = (if @is_denied { @listed.denied } else { @listed.plain })
    .replace("#", if @has_you { "you are" } else { "that is" })
    .replace("@", emphases[Int(@stress) % emphases.size])
  contracted = said.replace("t is", "t's").replace("u are", "u're")
  match @spelling {
    :in_full => said
    :short_verb => contracted
    :short_not => ["is", "are", "does", "did"]
        .first_where(verb => said.contains("{verb} not"))
        .map(verb => said.replace("{verb} not", "{verb}n't"))
      else said
    :no_apostrophe => contracted.replace("'", "")
    :capitalized => contracted[..1].upper_ascii() + contracted[1..]
  }
}

// Returns the verdict that it gives on an idea.
fn Wording.verdict(self) -> Bool? {
  is_yes = try @listed.is_yes
  if not @is_denied { is_yes } else if is_yes { false } else { none }
}

fn Wording.can_follow(self, is_yes: Bool, asked: Asked) -> Bool {
  asked is :guess or @verdict() != (not is_yes)
}

const ways_to_say_yes = ["yes", "Well, of course", "I think so", "it is", "yes, it is", "yep, yep"]

const ways_to_say_no = [
  "no", "probably not", "I don't think so", "it isn't", "no it isn't", "no, no",
]

test "a remark adds nothing to a yes or a no" (asked: Asked, is_yes: Bool, wording: Wording) {
  if not wording.can_follow(is_yes, asked) { return }
  for verdict in if is_yes { ways_to_say_yes } else { ways_to_say_no } {
    for shape in [
      ", @",
      " @",
      ". @!",
      " - @, honey",
      " honey @",
      ", but @",
      " but @ though",
      ", although @",
      ", and @",
      ". Well, I think @",
      ", I think that @ dear",
      ", I mean that @",
      ", @ I guess",
      ", @, I mean",
      ", @, you know",
      ", @, right?",
      ", @, @. @.",
    ] {
      line = verdict + shape.replace("@", wording.text())
      asked.expect_same(line, if is_yes { "yes" } else { "no" })
    }

    is_doubt = asked is :idea and wording.verdict() is not none  // It's as "yes, maybe yes" is.
    asked.expect_same("{verdict}, maybe {wording.text()}", if is_doubt { "maybe" } else { verdict })
  }
}

// The @ is a remark, and the # is "they're" or "it's".
const beside_reasons = [
  (", @. # old", ". # old"),
  (" @, # old", ", # old"),
  (" @ # old", ", # old"),
  (", @ and # old", ", # old"),
  (", @, and # old", ", # old"),
  (" @ but # old", ", but # old"),
  (", @ even though # old", ", # old"),
  (" but @. # old", ". # old"),
  (", @, though. # old", ". # old"),
  (", @, dear, # old", ", # old"),
  (", @ because # old", " because # old"),
  (", @, it's because # old because hay is dull", " because # old because hay is dull"),
  (", # old. @", ", # old"),
  (", # old and @", ", # old"),
  (", # old so @", ", # old"),
  (", # old, that's why @", ", # old"),
  (", because # old, but @", ", because # old"),
  (", because # old. @. # loud", ", because # old. # loud"),
  (", # old. @ because # loud", ", # old. # loud"),
  (", # old, @, because # loud", ", # old because # loud"),
  (", not because hay is dull, @, # old", ", # old"),
  (", @, but I don't know why", ", but I don't know why"),
]

test "a reason is heard as if the remark beside it weren't there" (
  asked: Asked,
  is_yes: Bool,
  wording: Wording,
) {
  if not wording.can_follow(is_yes, asked) { return }
  verdict = if is_yes { "yes" } else { "no" }
  for (typed, meant) in beside_reasons {
    asked.expect_same(
      verdict + typed.replace("#", asked.pronoun()).replace("@", wording.text()),
      verdict + meant.replace("#", asked.pronoun()),
    )
  }
}

table Joint | text: Str {
  comma     | ", "
  stop      | ". "
  but       | ", but "
  padded    | "! Well, "
  hedged    | ". I think "
}

type Trait = old | loud | heavy
type Part = remark(Wording) | reason(Trait)

test "Grandma hears each real reason in a line, and no remark" (
  asked: Asked,
  is_yes: Bool,
  parts: [(Joint, Part); 3],
) {
  var line: Text = if is_yes { "yes" } else { "no" }, reasons = List<Text>()
  for (joint, part) in parts {
    match part {
      :remark(wording) => if wording.can_follow(is_yes, asked) {
        line += joint.text + wording.text()
      }
      :reason(quality) => {
        line += "{joint.text}{asked.pronoun()} {quality.name}"
        reasons.push_unique("{asked.subject} {quality.name}")
      }
    }
  }

  expect (line, asked.causes(line)) == (line, reasons.sorted())
}

test "a remark is no verdict on a guess" (wording: Wording) {
  for shape in ["@", "Well, @!", "I guess @", "probably @", "@, it's old", "@ because it's old"] {
    Asked.guess.expect_same(shape.replace("@", wording.text()), "I like pie")
  }
}

test "what's not on the list, or follows a because, is still a reason" {
  asked = each(Asked.all)
  for (line, cause) in [
    ("no, that's a cow", "that is a cow"),
    ("no, that was silly", "that was silly"),
    ("no, that's too close", "that is too close"),
    ("no, that's close to town", "that is close to town"),
    ("no, that's silly and old", "that is silly and old"),
    ("no, that's silly, old and loud", "that is silly old and loud"),
    ("no, people say that's silly", "people say that is silly"),
    ("no, because that's silly", "that is silly"),
    ("no, it's because, well, I think that's silly", "that is silly"),
  ] {
    expect (line, asked.causes(line)) == (line, [cause])
  }

  expect asked.causes("no, because hay is dull and that's silly")
    == ["hay is dull", "that is silly"]
  expect Asked.guess.causes("no, it's silly") == ["that truck is silly"]
  expect Asked.idea.causes("no, it's silly").size == 1
}

test "what shares a sentence with a remark is kept whole" {
  asked = each(Asked.all)
  for (line, meant) in [
    ("no, that's silly and makes no sense", "no"),
    ("no, that's silly and has wheels", "no, that has wheels"),
    ("no, bees make wax and honey, that's silly", "no, bees make wax and honey"),
    ("no, because I said so, that's silly", "no, because I said so"),
    ("no, ask Grandma and that's silly", "no, ask Grandma"),
    ("no, hay is dull, that's silly and no", "no, hay is dull"),
    (
      "no, hay is dull because it rains, that's silly, and because roads are long",
      "no, hay is dull because it rains and because roads are long",
    ),
    ("no, maybe, that's silly", "maybe"),
    ("no, that's silly, take that back", "take that back"),
    ("no, take back: you are smart", "take back you are smart"),
  ] {
    asked.expect_same(line, meant)
  }

  expect asked.causes("no, Grandma and you are smart").size == 1
  expect asked.after("no, because hay is dull. If it rains, you are close")
    .join(" ")
    .contains("close")
}

test "an okay is a yes before a remark, unless that puts it in doubt" {
  asked = each(Asked.all)
  asked.expect_same(
    each("okay, that's smart", "OK, you're smart", "okay honey that's smart"),
    "yes",
  )
  for line in [
    "okay, that's not a good idea",
    "okay, that makes no sense",
    "I guess that's silly",
  ] {
    asked.expect_same(line, "I like pie")
  }

  asked.expect_same("okay but maybe that's silly", "maybe")
}

test "her own claim said back is no remark" {
  road = to_an_idea_from("cows are silly and you are loud")
  expect last_reply(road + ["yes, you're not silly"])[0] == "Winnie: Is that a yes or a no?"
}

// The @ is a yes or a no.
const around_verdict = [
  "@",
  "Well, @, honey!",
  "I think @",
  "okay, @",
  "I guess @",
  "I don't know, @",
  "maybe @",
  "@, maybe",
  "yes, maybe @",
  "@ because they're old",
  "@. They're old.",
  "@ they're old",
  "@, it's because they're wet",
  "@, it's not because they're wet",
  "@, they aren't",
  "@, trucks are wet",
  "@, that's silly. They're old",
  "@, but I don't know why",
  "@, take that back",
  "@, yes",
  "@, but no",
  "yes, @",
  "no, @, they're old",
  "it is, @",
  "they aren't wet, @",
  "No, they're old. @",
  "okay, they're old, @",
  "they're old, @",
]

test "to an idea, a remark that says right or wrong works as a yes or a no does" (
  wording: Wording,
) {
  is_yes = wording.verdict() else return
  for shape in around_verdict {
    plain = shape.replace("@", if is_yes { "yes" } else { "no" })
    Asked.idea.expect_same(shape.replace("@", wording.text()), plain)
  }
}

test "a remark that's my verdict keeps the reason beside it" (wording: Wording) {
  if wording.verdict() is none { return }
  for joint in [" and ", ", and ", " but ", ", though ", ", honey. "] {
    line = "{wording.text()}{joint}they're old"
    expect (line, Asked.idea.causes(line)) == (line, ["trucks are old"])
  }
}

test "she asks again if a remark goes against my yes or no to her idea" (wording: Wording) {
  is_yes = wording.verdict() else return
  others = if is_yes {
    ways_to_say_no[..] + ["that's wrong"]
  } else {
    ways_to_say_yes[..] + ["you got it"]
  }

  for other in others {
    for shape in [
      " @",
      ", @",
      ". Well, @!",
      ", but @",
      ", @ and they're old",
      ", @ because they're old",
      ", they're old and @",
      ", they're old, so @",
      ", because they're old, @",
      ", that's silly, @",
    ] {
      Asked.idea.expect_same(other + shape.replace("@", wording.text()), "I like pie")
    }
  }
}

test "any other remark is no verdict on an idea" (wording: Wording) {
  if wording.verdict() is not none { return }
  for shape in ["@", "Well, @!", "I guess @", "@. They're old", "@ because they're old"] {
    Asked.idea.expect_same(shape.replace("@", wording.text()), "I like pie")
  }
}
