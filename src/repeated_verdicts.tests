import ./phrasebook { Guessed }

test "the same verdict again adds nothing" {
  asked = each(Guessed.all)
  is_yes = each(true, false)
  plain = if is_yes { "yes" } else { "no" }
  for again in asked.verdicts(is_yes) + ["that's right", "you're right"] {
    for shape in ["{plain}, @", "{plain}. Well, @, honey", "{plain}, @, @!", "{plain}, but @"] {
      asked.expect_same(shape.replace("@", again), plain)
    }

    for shape in ["@, it is old", "@ because it is old", "it is old. @", "it is old, @. @."] {
      rest = shape.replace("@", again)
      rules_out = rest.starts_with("not because") or rest.starts_with("I don't think it is because")
      asked.expect_same("{plain}, {rest}", if rules_out { plain } else { "{plain}, it is old" })
    }
  }

  for verdict in asked.verdicts(is_yes) {
    asked.expect_same(verdict, plain)
    if verdict is not "okay" | "I guess" { asked.expect_same("{verdict}, that's right", plain) }
  }
}

test "what only begins like the same verdict is still a reason" {
  for (line, reason) in [
    ("no, it's loud and wrong", "that truck is loud and wrong"),
    ("no, it's full of wax and honey, I doubt it", "that truck is full of wax and honey"),
    ("yes, it's red and okay", "that truck is red and okay"),
    ("yes, it's lucky and fast", "that truck is lucky and fast"),
    ("no, no trucks are lucky", "no trucks are lucky"),
    ("no, I don't think it is new", "my grown-up doesn't think that truck is new"),
    ("no, because it isn't lucky", "very small circle"),
  ] {
    expect (line, Guessed.truck.after(line).1.contains(reason)) == (line, true)
  }
}
