import ./driving { becauses, to_a_why, to_the_truck, transcript }
import ./helpers { heard, reason_in }
import ./phrasebook { not_knowing, stock_noes, stock_yeses }

test "what's said around an answer is dropped" {
  line = each(
    "grass is dull",
    "Well, honey, it's because grass is dull, I guess.",
    "I don't know, maybe grass is dull?",
    "Good question. Apparently grass is dull",
    "just because grass is dull",
  )
  expect reason_in(line) == "grass is dull"
}

test "a capital after a comma doesn't make a small word a name" {
  expect heard("Well, Because hay is dull") == heard("hay is dull")
  expect heard("Sorry, Take that back") == :take_back_that
}

test "a line means the same with a capital after its padding" {
  padding = each("Well, ", "Um - ", "Honey: ")
  listed = "{stock_yeses}/{stock_noes}/{not_knowing}/" + """
    because hay is dull/since hay is dull/it's because hay is dull/it is dry/they are dry/
    he cut it/we cut it/you cut it/there is no rain/people like it/everybody likes it/nobody cares/
    it isn't/if something is big, people like it/to feed cows/so that cows can eat/just because/
    ask Grandma/when you're older/take that back/take back hay is dull/never mind/forget it/oops/
    undo/help/quit/why?/are we there yet?/stop asking/maybe/okay
    """

  for road in [to_a_why, to_the_truck] {
    for said in listed.split('/').map(each => each.trim()) {
      line = "{padding}{said[..1].upper_ascii()}{said[1..]}"
      expect (line, transcript(road + [line])) == (line, transcript(road + [padding + said]))
    }
  }
}

test "a pet name can be what a reason is about" {
  line = each("honey is dear", "Winnie likes cows", "Grandma loves Winnie")
  expect reason_in(line) == line
}

test "a pet name in a reason is heard like any other name" {
  for (sentence, names) in [
    ("@ is sweet", "honey/sweetie/Winnie"),
    ("because @ costs money", "honey/sweetie/Winnie"),
    ("Well, @ was here first", "honey/sweetie/Winnie"),
    ("@ can't wait, kiddo", "honey/sweetie/Winnie"),
    ("hay is dull. @ likes pie", "honey/sweetie/Winnie"),
    ("Grandma loves @", "honey/Winnie"),
    ("the town built it for @", "honey/Winnie"),
    ("people want to see @, sweetie", "honey/Winnie"),
  ] {
    for name in names.split('/') {
      line = sentence.replace("@", name)
      plain = becauses([sentence.replace("@", "Santa")])
      expect (line, becauses([line])) == (line, plain.map(link => link.replace("Santa", name)))
    }
  }

  // These only address her.
  for line in ["Winnie look at me", "honey it is old", "it is old Winnie", "people stop Winnie"] {
    expect not becauses([line]).any(link => link.contains("Winnie") or link.contains("honey"))
  }
}
