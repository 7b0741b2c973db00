import ./helpers { remembering }

fn miles(lines: [Str]) -> List<Int> { in_order(remembering(lines).told).map(step => step.mile) }

test "causes come first, the universe opens and the lobster closes" {
  lines = [
    "there is a lobster because a",
    "a because b",
    "cows moo because c",
    "there is a universe because d",
    "b because e",
  ]
  expect miles(lines) == [37, 38, 36, 39, 40]
}

test "a circle is told once" { expect miles(["a because b", "b because a"]) == [39, 40] }
