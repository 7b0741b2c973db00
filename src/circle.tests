import ./fact
import ./helpers { remembering }

fn loop_at(mile: Int, lines: [Str]) -> List<Int>? {
  closed_at(mile, remembering(lines).told).map(circle => circle.steps.map(step => step.mile))
}

test "a loop starts from the answer that closed it" {
  expect loop_at(38, ["a because b", "b because c", "c because a"]) == [38, 40, 39]
  expect loop_at(40, ["cows are big because all cows are huge"]) == [40]
}

test "two roads to the same reason aren't a loop" {
  expect loop_at(each(37..=40), ["a because b", "a because c", "b because d", "c because d"])
    is none
}

type Node = Int where 0 <= it < 5

test "she spots every loop that a plain search does" (edges: List<(Node, Node)>) {
  var reaches = Set<(Int, Int)>()
  for node in 0..5 { reaches.add((node, node)) }
  for _ in 0..5 {
    for (from, to) in edges {
      for goal in 0..5 {
        if reaches.has((to, goal)) { reaches.add((from, goal)) }
      }
    }
  }

  told = edges.map(((from, to)) => {
    Told { mile: 0, about: fact.of("n{from}"), answer: :because(fact.of("n{to}")) }
  })

  for at, (from, to) in edges {
    expect (through(told[at], told) is not none) == reaches.has((to, from))
  }
}
