// The questions that the child thinks of by herself.
import ./fact { Fact }

pub const lobster = fact.of("there is a giant lobster")
pub const universe = fact.of("there is a universe")

// She turns to these, in order, when you've left her nothing to ask. They're in the driver's words.
pub const all: List<Fact> = [
  lobster,
  fact.of("the lobster is so big"),
  fact.of("the lobster is red"),
  fact.of("lobsters have claws"),
  fact.of("Grandma lives so far away"),
  fact.of("the ocean is salty"),
  fact.of("the sky is blue"),
  fact.of("the moon follows our car"),
  fact.of("you can not drive"),
  fact.of("people get old"),
  universe,
]
