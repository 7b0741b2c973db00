// Connects the lines that are typed to the lines that are printed.
import ./circle
import ./memory { Answer, Memory, Retraction }
import ./reply
import ./ride { Ride }
import ./voice

// Returns her question, or nothing if she has none.
pub fn prompt(ride: Ride) -> List<Text> {
  asked = ride.question else return []
  ["", voice.milepost(ride), voice.why(ride, asked)]
}

// Plays one line, and returns her reaction. Returns none if the driver has quit.
pub fn play(edit ride: Ride, line: Str) -> List<Text>? {
  asked = try copy ride.question
  match reply.hear(line, asked) {
    :quit => none
    :help => voice.help
    :muddle(muddle) => [voice.says(voice.on_muddle(muddle))]
    :silence => {
      ride.drive_on()
      [voice.silence]
    }
    :take_back(claimed) => take_back(edit ride, :reason(claimed))
    :take_back_last => {
      last = copy ride.memory.standing().last() else return [voice.says(voice.nothing_said)]
      take_back(edit ride, :line(last.mile))
    }
    :answer(explanation) => {
      mile = ride.miles_left
      ride.answer(explanation)
      reaction(ride.memory, mile, explanation.answer)
    }
  }
}

// Returns what she makes of the answer that she was given at this mile.
fn reaction(memory: Memory, mile: Int, answer: Answer) -> List<Text> {
  if circle.closed_at(mile, memory.told) is some(found) { return [voice.on_circle(found)] }
  if answer is :shrug(shrug) { [voice.says(voice.on_shrug(shrug))] } else { [] }
}

fn take_back(edit ride: Ride, retraction: Retraction) -> List<Text> {
  taken = copy ride.memory.told.first_where(told => told.falls_to(retraction))
    else return [voice.says(voice.never_said)]
  ride.take_back(retraction)
  [voice.on_take_back(taken)]
}
