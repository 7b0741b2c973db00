import ./driving { becauses, to_the_truck, transcript }
import ./phrasebook { Claim }

const ways_to_result = [
  ". That's why",
  ", that is why",
  " that's why",
  " and that's why",
  ", so that's why",
  " so that's why",
  ". I think that's why",
  ", and maybe that's why",
  ", which is why",
  " which is why",
  ", and Which is why",
  "; therefore,",
  ", Therefore",
  " therefore",
  " and therefore",
  ". And therefore",
]

test "each way to lead to a result works as a comma and a so do" (claimed: Claim) {
  way = ways_to_result[each(0..ways_to_result.size)]
  for shape in [
    "hay is dull@ sheep leave",
    "hay is dull@ sheep can't sleep",
    "hay is dull@ maybe sheep will leave because roads are long",
    "hay is dull@ sheep leave@ wool is rare",
    "hay is dull@ {claimed.stated}",
    "hay is dull@ {claimed.stated}@ sheep leave",
    "hay is dull@ ask Grandma",
    "I said so@ {claimed.stated}",
    "{claimed.stated}@ sheep leave",
    "take back {claimed.stated}@ sheep leave",
    "no, it is old@ it is slow",
  ] {
    road = if shape.starts_with("no,") { to_the_truck } else { [claimed.stated] }
    line = shape.replace("@", way)
    expect (line, transcript(road + [line]))
      == (line, transcript(road + [shape.replace("@", ", so")]))
  }
}

test "that's why never leads to a purpose" {
  way = ways_to_result[each(0..ways_to_result.size)]
  expect transcript(["cows are heavy", "Cows are heavy{way} they can't fly"])
    .contains("That's not a because.")
  expect becauses(["hay is dull{way} that cow is sad"])[1] == "that cow is sad < hay is dull"
}

test "a that's why that leads nowhere adds nothing" {
  way = ways_to_result[each(0..ways_to_result.size)]
  for sequel in ["", "!", ", honey", ". Roads are long."] {
    line = "hay is dull{way}{sequel}"
    meant = if sequel.contains("Roads") { "hay is dull. Roads are long" } else { "hay is dull" }
    expect (line, transcript([line])) == (line, transcript([meant]))
  }
}

test "a therefore or a that's why inside a reason is kept" {
  line = each(
    "the town is therefore poor",
    "people therefore build lobsters",
    "people say that is why cows moo",
  )
  expect becauses([line]) == ["there is a giant lobster < {line}"]
}

test "and now leads to a result only before her question" (claimed: Claim) {
  joint = each(" and now ", ", and now ", ". And now, ")
  for opening in claimed.repeats().filter(each => not each.starts_with("Well")) {
    for sequel in [
      "",
      ", honey",
      ", so sheep leave",
      ". Roads are long.",
      ", but I don't know why",
    ] {
      for reason in ["hay is dull", "roads are long, so hay is dull", "{claimed.stated}"] {
        line = "{reason}{joint}{opening}{sequel}"

        // After her question, a plain "so" gives a purpose before "that", "can" or "will".
        may_be_purpose = reason == claimed.stated and claimed is :life | :fly | :come
        so = if may_be_purpose { "so then" } else { "so" }
        expect (line, transcript([claimed.stated, line]))
          == (line, transcript([claimed.stated, "{reason}, {so} {opening}{sequel}"]))
      }
    }
  }

  for other in ["sheep leave", "it is poor and small"] {
    links = becauses(["the town is poor", "hay is dull{joint}{other}"])
    expect links.count(link => link.starts_with("the town is poor < ")) >= 2
  }
}
