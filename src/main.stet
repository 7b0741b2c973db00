// Plays the game on standard input and output, a whole line at a time.
must only panic explicitly

import cli
import io
import unicode
import unicode/wrapping
import ./arrival
import ./game
import ./ride { Ride }
import ./voice
import ./words

const columns = 78

// Explain a giant roadside lobster to a five-year-old. Type "help" during the ride.
data Options {}

Options is cli.Cli

fn print(lines: [Text]) {
  for line in lines {
    for row in wrapped(words.with_single_periods(line)) { Console.print(row) }
  }
}

// A line that fits is left alone. The later rows of a longer one are indented.
fn wrapped(line: Str) -> List<Text> {
  if unicode.display_width(line) <= columns { return [line] }
  var rows = wrapping.at_spaces(line, F64(columns - 2), word => F64(unicode.display_width(word)))
  for at in 1..rows.size { rows[at].insert(0, "  ") }
  rows
}

fn drive(edit ride: Ride) {
  var input = io.stdin()
  print(game.prompt(ride))
  while ride.question is not none {
    line = input.read_line() else return
    print(game.play(edit ride, line.utf8_lossy()) else return)
  }
}

fn main() -> u8 {
  _ = cli.read<Options>("lobster") catch e { return cli.report(e) }
  var ride = Ride.new()
  print(voice.opening)
  drive(edit ride) catch e { return io.report(2, "lobster: {e}") }
  print(arrival.scene(ride))
  0
}
