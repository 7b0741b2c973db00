import ./helpers { links }

test "two sentences are two reasons" {
  answer = each("grass is dull and days are long", "Grass is dull. Days are long.")
  expect links("cows moo", answer) == ["cows moo < grass is dull", "cows moo < days are long"]
  expect links("cows moo", "cows are big and have lungs")
    == ["cows moo < cows are big", "cows moo < cows have lungs"]
}

test "a list inside one sentence is one reason" {
  expect links("cows moo", "cows and sheep are big, sad and slow")
    == ["cows moo < cows and sheep are big sad and slow"]
}

test "because and so make a chain" {
  answer = each("cows are sad because grass is dull", "grass is dull, so cows are sad")
  expect links("cows moo", answer) == ["cows moo < cows are sad", "cows are sad < grass is dull"]
  expect links("cows moo", "cows are so sad") == ["cows moo < cows are so sad"]
}

test "a because after a so explains the result" {
  expect links("cows moo", "hay is dull, so cows are sad because days are long")
    == ["cows moo < cows are sad", "cows are sad < hay is dull", "cows are sad < days are long"]
}

test "and because gives a second reason for the same claim" {
  expect links(
    "cows moo",
    "hay is dull{each(" and", ", and also", ". Also")} because days are long",
  ) == ["cows moo < hay is dull", "cows moo < days are long"]
  expect links("cows moo", "cows are sad because hay is dull and because days are long")
    == ["cows moo < cows are sad", "cows are sad < hay is dull", "cows are sad < days are long"]
}

test "repeating the question before the reason adds nothing" {
  answer = each("cows moo because grass is dull", "grass is dull so cows moo")
  expect links("cows moo", answer) == ["cows moo < grass is dull"]
}

test "a purpose is a reason" {
  expect links("cows moo", "to get food") == ["cows moo < cows want to get food"]
  expect links("there is a sign", "to sell pie")
    == ["there is a sign < somebody wanted to sell pie"]
  expect links("cows moo", each("so that people will come", "cows moo so people will come"))
    == ["cows moo < people will come"]
}

test "after punctuation or an and, so starts a result even with can or will" {
  expect links("cows moo", "cows are heavy{each(", so", ". So", " and so")} they can't fly")
    == ["cows moo < cows can't fly", "cows can't fly < cows are heavy"]
  expect links("cows moo", "{each("cows moo", "they do")}, so people will come")
    == ["cows moo < people will come"]
}

test "joining words alone are no reason" {
  expect links("cows moo", each("", "because", "and, because but")).is_empty()
}

test "a pronoun points to the sentence before it" {
  expect links("cows moo", "grass is dull because its green")
    == ["cows moo < grass is dull", "grass is dull < grass is green"]
}

test "then joins sentences, and can also end one" {
  expect links("cows moo", "hay was cheap back then, and then cows got greedy")
    == ["cows moo < hay was cheap back then", "cows moo < cows got greedy"]
}

test "a doubt is no reason, even if nothing sets it apart" {
  expect links("cows moo", "hay is dull so I don't know") == ["cows moo < hay is dull"]
}

test "an also before a verb starts no new sentence" {
  expect links("cows moo", "cows can also eat grass") == ["cows moo < cows can also eat grass"]
}

test "a result of her question doesn't answer it" {
  expect links("cows moo", "hay is dull so cows moo, so people leave")
    == ["cows moo < hay is dull", "people leave < cows moo"]
}
