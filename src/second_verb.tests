import ./driving { becauses, to_the_truck, transcript }

// The @ is a verb that isn't simply what the subject does. `has_clause` says that it has a subject
// of its own, so that even an "are" may go with it.
table Frame | text: Str                     | has_clause: Bool {
  make      | "signs make tourists @"       | false
  made      | "signs made the tourists @"   | false
  let       | "signs let kids @"            | false
  help      | "signs help people @"         | false
  see       | "kids see cows @"             | false
  used      | "people used to @"            | false
  want      | "people want their kids to @" | false
  glad      | "people are glad to @"        | false
  will      | "people will @"               | false
  might     | "I might @"                   | false
  that      | "people hate foxes that @"    | true
  who       | "people like kids who @"      | true
  when      | "cows moo when people @"      | true
  think     | "people think foxes @"        | true
  rarely    | "people rarely @"             | true
  seldom    | "people seldom @"             | true
  hardly    | "people hardly ever @"        | true
  sometimes | "people sometimes @"          | true
  no        | "no cows @"                   | true
  few       | "few people @"                | true
}

test "a verb after and makes no claim of its own if it may go with another" (frame: Frame) {
  for first in ["stop", "linger", "come to town"] {
    for more in [" and buy food", " and have lunch", " and also buy food and eat it"] {
      line = frame.text.replace("@", first) + more
      for (road, lead) in [(List<Text>(), ""), (to_the_truck, "no, because ")] {
        added = becauses(road + [lead + line]).size - becauses(road).size
        expect (line, added) == (line, 1)
      }
    }
  }

  be = if frame is :might { "am" } else { "are" }
  claims = becauses([frame.text.replace("@", "stop") + " and {be} happy"])
  expect claims.size == if frame.has_clause { 1 } else { 2 }
}

test "one claim with two verbs gets to Grandma as I said it" {
  line = each(
    "people used to stop and eat lunch",
    "people rarely stop and eat lunch",
    "people will stop and eat lunch",
    "people rarely stopped and ate lunch",
    "the mayor rarely stops and eats lunch",
    "the mayor hates a fox that comes and eats chickens",
    "people hated foxes that came and ate chickens",
  )
  expect becauses([line]) == ["there is a giant lobster < {line}"]
}

test "no pronoun stands for a part of a claim that has its second verb" {
  first = each("rarely stop", "will stop", "used to stop", "want to nap", "make kids stop")
  line = "people {first} and buy food"
  for said in ["are tired", "are busy"] {
    expect becauses([line, "they {said}"])[1] == "{line} < people {said}"
  }

  expect transcript(["people rarely stop and are happy"]).contains("do people rarely stop and")
}

test "a verb that can only go with the subject is a second claim" {
  for (subject, first, joint, second) in [
    ("people", "stop", "and", "buy food"),
    ("people", "drive to the coast", "and", "buy food"),
    ("people", "stopped", "and", "bought food"),
    ("signs", "make people stop", "and", "are cheap"),
    ("the sign", "makes people stop", "and", "costs money"),
    ("people", "make pie", "and", "sell jam"),
    ("cows", "can swim", "and", "can walk"),
    ("people", "want to leave", "but", "have no money"),
  ] {
    expect transcript(["{subject} {first} {joint} {second}"])
      == transcript(["{subject} {first}. {subject} {second}"])
  }
}
