import ./driving { ride_after, to_the_truck }

fn speech_after(lines: [Text]) -> Text { address(ride_after(lines).memory).join("\n") }

test "she builds up to the lobster, and says where she heard each step" {
  expect speech_after(["people like big things", "they are rare", "I hid them"]) == """
    Winnie: Sit down, Grandma. I'm going to explain the whole universe.

    [mile 36] In the beginning, my grown-up hid big things, so big things are rare.
    [mile 38] And so people like big things.
    [mile 40] And THAT, Grandma, is why there is a giant lobster.

    Grandma: My goodness. I had no idea.
    (Winnie climbs down, and takes your hand, and thinks.)
    Winnie: But why did you hide big things?
    (It is forty miles home.)
    """
}

test "she passes on a second reason, and a shrug" {
  told = speech_after(["towns need money and metal is cheap", "I said so", "dunno"])
  expect told.contains(" metal is cheap, because my grown-up said so.")
  expect told.contains("] That's ALSO because metal is cheap.")
  expect told.contains("And that's everything.")
}

test "she recites any circle that she mentions" {
  expect speech_after(["money", "there is a lobster"]).contains(
    "a circle, so it never runs out. \"Money\" because there is a lobster, and there is a "
      + "giant lobster because \"money\"."
  )
}

test "told nothing, she invents nothing" {
  expect speech_after(["", ""]).starts_with("Winnie: Grandma, nobody told me ANYTHING.")
}

test "she doesn't repeat what was taken back, or what hung from it" {
  told = speech_after(["towns need money", "roads are long", "take back towns need money", "art"])
  expect not told.contains("money") and not told.contains("roads") and told.contains("art")
}

test "she reports what she found out on the road" {
  expect speech_after(to_the_truck + ["yes"]).contains("[mile 34] So that truck is lucky, too.")
  expect speech_after(to_the_truck + ["no"]).contains("[mile 34] But that truck isn't lucky.")
}
