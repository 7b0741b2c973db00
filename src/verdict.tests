import ./driving { expect_maybe, reported }
import ./phrasebook { Candor, Dressing, Guessed, Sequel, not_knowing, stock_noes, stock_yeses }

test "opening words are a verdict only if they're a whole answer" (sequel: Sequel) {
  for (listed, is_yes) in [(stock_yeses, true), (stock_noes, false)] {
    for stock in listed.split('/') {
      for padding in ["", "Well, "] {
        line = "{padding}{stock.trim()}{sequel.text}"
        is_verdict = sequel.keeps_verdict and not (stock == "not" and sequel is :because)
        expect (line, reported(line)) == (line, if is_verdict { is_yes } else { none })
      }
    }
  }
}

test "a yes that's also padding never overrules what follows it" {
  padding = each("ok", "Okay", "probably", "I guess")
  for sequel in ["", " sweetie", ", because it's red", " but who cares", ", it's red"] {
    expect reported(padding + sequel) == true
  }

  for sequel in [" no", ", it isn't", " it isn't lucky", ", but it isn't"] {
    expect reported(padding + sequel) == false
  }

  for sequel in [", never thought about it", " it depends", ", it isn't, honey"] {
    expect reported(padding + sequel) is none
  }

  expect_maybe(padding + ", maybe")
  expect_maybe(padding + ", I don't know why")
}

test "a short answer, or the whole claim, is a verdict" {
  expect reported(each("it is", "yes I do", "that truck is lucky", "yes the truck is lucky"))
    == true
  expect reported(each("it isn't", "it never is", "no there isn't", "nothing is", "it isn't lucky"))
    == false
  expect reported("some are") is none
  expect_maybe(each("maybe yes, maybe no", "maybe, maybe not"))
}

test "I don't think, before a short answer, goes against a yes" {
  expect reported(each("yes, I don't think it is", "I don't think it isn't", "you're right"))
    is none
}

test "not to think a yes is a no" {
  asked = each(Guessed.all)
  for doubt in [
    "I don't think",
    "I really don't think",
    "I don't really think",
    "I honestly don't think",
  ] {
    for thought in ["so"] + asked.yes.split('/').filter(each => each is not "okay" | "I guess") {
      said = "{doubt} {thought}"
      asked.expect_same(said, "no")
      asked.expect_same("no, {said}", "no")
      asked.expect_same("{said}, because it is old", "no, because it is old")
      asked.expect_same("yes, {said}", "yes, no")
    }
  }

  expect reported(each("I don't think it's lucky and fast", "I don't think it's new")) is none
}

test "a verdict stands if I don't know why" (asked: Guessed, is_yes: Bool, candor: Candor) {
  plain = if is_yes { "yes" } else { "no" }
  agrees = is_yes == (asked is :truck)
  meant = if agrees { plain } else { "{plain}, because I don't know" }
  closed = asked.after(meant).1.count("even grown-ups don't know why")
  expect closed == (if agrees { 1 } else { 2 })

  dressing = Dressing { candor, place: 0, has_comma: false, ending: :bare }
  for phrase in not_knowing.split('/').map(each => dressing.on(each.trim_suffix(" why"))) {
    for shape in [
      ", @ why", " but @ why", ". @ why.", ", though @ why", " because @", ", because @",
    ] {
      asked.expect_same(plain + shape.replace("@", phrase), meant)
    }
  }

  for verdict in asked.verdicts(is_yes) {
    for doubt in [", but I don't know why", " because I don't know"] {
      gives_reason = (verdict + doubt).starts_with("it is because")  // That's no short answer.
      rules_out = (verdict + doubt).starts_with("not because")       // That's no verdict.
      asked.expect_same(
        verdict + doubt,
        if gives_reason { "maybe" } else if rules_out { "um" } else { meant },
      )
    }
  }

  asked.expect_same("{plain}, I don't know", "maybe")
}
