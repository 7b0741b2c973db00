fn bases(forms: Str) -> Text { forms.words().map(form => read(form).base).join(" ") }

test "common verbs are read from any form" {
  expect bases("is were has built likes carries stopped goes can")
    == "be be have build like carry stop go can"
  expect known("lobster") is none
}

test "other verbs are read by their endings" {
  expect bases("shimmers donated grabbed hurried wobbled roared treated")
    == "shimmer donate grab hurry wobble roar treat"
}

test "a verb agrees with its subject" {
  expect Person.all.map(person => read("are").form(person)).join(" ") == "am is are"
  expect Person.all.map(person => read("fly").form(person)).join(" ") == "fly flies fly"
  expect read("can").form(:singular) == "can" and read("ate").form(:singular) == "ate"
  expect read("ate").stand_in().form(:plural) == "did"
}

test "every common form is one that its verb makes" {
  for form, verb in by_form { expect Person.all.any(person => verb.form(person) == form) }
}
