import ./driving { becauses }
import ./helpers { links }

test "an if is a general rule" {
  expect links("cows moo", "If something is big, then it makes noise")
    == ["cows moo < big things make noise"]
  expect links("cows moo", "when things are loud people feed them")
    == ["cows moo < people feed loud things"]
}

test "an if keeps all of its condition" {
  expect links("cows moo", "if something is very big, people like it")
    == ["cows moo < people like very big things"]
  expect links("cows moo", "if something is big, people stop")
    == ["cows moo < \"if something is big people stop\""]
}

test "an if becomes just the rule that I gave, or else is quoted whole" {
  opening = each("if something is", "when things are")
  for (quality, is_plain) in [
    ("big", true),
    ("spiky", true),
    ("very big", true),
    ("really too loud", true),
    ("not big", false),
    ("a cow", false),
    ("in water", false),
    ("bright red", false),
    ("big enough", false),
    ("big, red and loud", false),
    ("made of metal", false),
  ] {
    for (result, rule) in [
      ("people like it", "people like @ things"),
      ("it is lucky", "@ things are lucky"),
      ("old people climb on it", "old people climb on @ things"),
      ("people stop", ""),
    ] {
      for joint in [", ", ", then ", " then "] {
        line = "{opening} {quality}{joint}{result}"
        quoted = "\"{line.replace(",", "")}\""
        told = if is_plain and rule != "" { rule.replace("@", quality) } else { quoted }
        expect (line, becauses([line])) == (line, ["there is a giant lobster < {told}"])
      }
    }
  }
}
