// These build answers to "is it because trucks are wet?", and judge by what she tells Grandma.
import ./arrival
import ./driving { last_reply, ride_after, scene_after, to_an_idea_from, to_her_idea, to_the_truck }
import ./grandma

// Returns her remark, and then each step of her speech that the line gave.
fn outcome(line: Str, road: [Text] = to_her_idea) -> List<Text> {
  remark = last_reply(road + [line]).first() else panic("she says something")
  steps = grandma.steps_in(scene_after(road + [line])).filter(step => step.starts_with("[38] "))
  [remark.replace("Winnie: ", "")] + steps.map(step => step.replace("[38] ", "")).sorted()
}

fn expect_outcome(line: Str, remark: Str, steps: [Str] = []) {
  expect (line, outcome(line).join(" / ")) == (line, ([remark] + steps.sorted()).join(" / "))
}

const pleased = "I'm a SCIENTIST."
const let_down = "Hm. It was a GOOD idea, though."
const asked_again = "Is that a yes or a no?"
const her_step = "trucks are wet, so trucks are slow. That was MY idea"
const heavy_step = "trucks are heavy, so trucks are slow"

const wet = ["trucks are wet", "they're wet", "the trucks are really wet"]

test "she hears a yes, a no or a maybe as she does after a guess" {
  opening = each(
    "yes",
    "Well, of course",
    "okay",
    "I guess",
    "why not",
    "no",
    "nope",
    "I don't think so",
    "probably not",
    "it is",
    "it isn't",
    "they are",
    "they aren't",
    "maybe",
    "I don't know",
    "it might",
    "I like pie",
  )
  for sequel in [
    "",
    ", honey",
    ", no",
    ", maybe",
    " because hay is dull",
    ", but it isn't",
    " now",
  ] {
    line = opening + sequel
    ride = ride_after(to_the_truck + [line.replace("they are", "it is")])
    speech = arrival.scene(ride).join(" ")
    remark = if ride.miles_left == 34 {
      asked_again
    } else if speech.contains("that truck isn't lucky") {
      let_down
    } else if speech.contains("that truck is lucky") {
      pleased
    } else {
      "We should have stopped and asked."
    }

    expect (line, outcome(line)[0]) == (line, remark)
  }
}

test "to say her idea back with its because is a plain yes" {
  shape = each(
    "@",
    "because @",
    "it's because @",
    "yes, @",
    "yes because @",
    "Yes, it's because @",
    "yes, that's just because @, honey",
    "trucks are slow because @",
    "yes, trucks are slow because @",
    "Yes, they're slow since @",
    "Yes. They're slow. @.",
    "yes, @, so they're slow",
    "yes, because @, they're slow",
    "yes, they are slow",
    "yes, that's why they're slow",
  )
  for idea in wet {
    expect_outcome(shape.replace("@", idea), pleased, [her_step])
  }
}

test "a reason after a yes explains her idea, unless I say that it answers her why" {
  for line in [
    "yes, because they're heavy",
    "Yes. They're heavy.",
    "yes, because they're heavy, so they're slow",
    "yes, they're wet because they're heavy, and that's why trucks are slow",
    "yes, they're wet because they're heavy",
    "yes, it's because they're wet because they're heavy",
  ] {
    expect_outcome(line, pleased, [her_step, "trucks are heavy, so trucks are wet"])
  }

  for line in [
    "yes, they're slow because they're heavy",
    "yes, it's because they're wet and they're heavy",
  ] {
    expect_outcome(line, pleased, [her_step, heavy_step])
  }

  expect_outcome("yes, because it rained, so they're slow", pleased, [
    her_step,
    "it rained, so trucks are wet",
  ])
  expect_outcome("yes, but I don't know why", pleased, [her_step])
  expect_outcome("yes, because they're slow", pleased, [
    her_step,
    "trucks are slow, so trucks are wet",
  ])
}

test "to rule her idea out after a no never makes it a reason" {
  lead = each(
    "no, it's not",
    "no it isn't",
    "No, it really isn't",
    "nope, its not",
    "no, not",
    "no, that's not",
    "no, it can't be",
    "probably not",
    "no way it's",
    "I don't think it's",
    "No, I don't think it is",
  )
  for idea in wet {
    for sequel in ["", ", honey", " or old"] {
      expect_outcome("{lead} because {idea}{sequel}", let_down)
    }

    for sequel in [
      ", it's because they're heavy",
      ". They're heavy.",
      " but because they're heavy",
    ] {
      expect_outcome("{lead} because {idea}{sequel}", let_down, [heavy_step])
    }
  }
}

test "a line that only ends on her idea is no yes" {
  lead = each(
    "not",
    "it's not",
    "it can't be",
    "I doubt it's",
    "who says it's",
    "yes, but not",
    "they aren't slow",
    "hay is dull",
    "I don't think they're slow",
  )
  for idea in wet { expect_outcome("{lead} because {idea}", asked_again) }
}

test "a reason after a no answers her why, even if it's her idea" {
  line = each(
    "no, because they're heavy",
    "No. They're heavy.",
    "no, it's because they're heavy",
    "no it isn't because they're heavy",
    "no, they aren't wet, they're heavy",
    "no, because they aren't, they're heavy",
    "no, because they aren't wet and they're heavy",
    "no, they're slow because they're heavy",
    "no, they're heavy so they're slow",
  )
  expect_outcome(line, let_down, [heavy_step])
  expect_outcome("no, because they're wet", let_down, ["trucks are wet, so trucks are slow"])
}

test "to repeat the no, or to repeat or deny her claim, gives no reason" {
  line = each(
    "no, they're slow",
    "no, trucks aren't slow",
    "no, because they aren't",
    "no, because they aren't wet",
    "no, they aren't slow because they're wet",
  )
  expect_outcome(line, let_down)
}

test "that's it and that's not why are no reasons" {
  expect_outcome(each("yes, that's it", "Yes! That's why.", "yes, that's it, honey"), pleased, [
    her_step,
  ])
  expect_outcome(each("no, that's not it", "No, that's not why", "no that isn't why"), let_down)
  expect_outcome("No, that's not why. They're heavy.", let_down, [heavy_step])
}

test "a short answer is no verdict on an idea about nobody" {
  road = to_an_idea_from("grass is wet and nobody cares")
  expect outcome(each("nobody is", "they are"), road) == [asked_again]
  expect outcome(each("yes", "nobody is wet"), road)[0] == pleased
  expect outcome("no", road) == [let_down]
}
