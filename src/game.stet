// Connects the lines that are typed to the lines that are printed.
import ./reply
import ./ride { Ride }
import ./voice

// Returns her question, or nothing if she has none.
pub fn prompt(ride: Ride) -> List<Text> {
  asked = ride.question else return []
  ["", voice.milepost(ride), voice.why(ride, asked)]
}

// Plays one line, and returns her reaction. Returns none if the driver has quit.
pub fn play(edit ride: Ride, line: Str) -> List<Text>? {
  asked = try copy ride.question
  match reply.hear(line, asked) {
    :quit => none
    :help => voice.help
    :muddle(muddle) => [voice.says(voice.on_muddle(muddle))]
    :silence => {
      ride.drive_on()
      [voice.silence]
    }
    :answer(explanation) => {
      ride.answer(explanation)
      if explanation.answer is :shrug(shrug) { [voice.says(voice.on_shrug(shrug))] } else { [] }
    }
  }
}
