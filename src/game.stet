// Connects the lines that are typed to the lines that are printed.
import ./circle
import ./fact { Fact }
import ./memory { Retraction }
import ./reply
import ./ride { Ride }
import ./voice { says }

// Returns her question, or nothing if she has none.
pub fn prompt(ride: Ride) -> List<Text> {
  question = ride.question else return []
  ["", voice.milepost(ride)] + match question {
    :why(asked) => [voice.why(ride, asked)]
    :whether(guess) => voice.whether(guess)
  }
}

// Plays one line, and returns her reaction. Returns none if the driver has quit.
pub fn play(edit ride: Ride, line: Str) -> List<Text>? {
  mile = ride.miles_left
  match reply.hear(line, try ride.question) {
    :quit => none
    :help => voice.help
    :muddle(muddle) => [says(voice.on_muddle(muddle))]
    :silence => {
      ride.drive_on()
      [voice.silence]
    }
    :unsure => {
      ride.drive_on()
      [says(voice.on_unsure)]
    }
    :answer(explanation) => {
      ride.answer(explanation)
      reaction(ride, mile)
    }
    :verdict(verdict) => {
      ride.judge(verdict)
      reaction(ride, mile)
    }
    :take_back(claimed) => take_back(edit ride, :reason(claimed))
    :take_back_that => match just_quoted(ride) {
      some(quoted) => take_back(edit ride, :reason(quoted))
      none => take_back_last(edit ride)
    }
    :take_back_last => take_back_last(edit ride)
  }
}

// Returns what she makes of the line that was said at this mile.
fn reaction(ride: Ride, mile: Int) -> List<Text> {
  told = ride.memory.told
  first = told.first_where(each => each.mile == mile) else panic("an answer is always remembered")
  var lines = voice.on_answer(ride, first)
  if circle.closed_at(mile, told) is some(found) {
    lines.push(voice.on_circle(found))
  } else if ride.memory.contradicted_at(mile) is some((earlier, heard_at)) {
    lines.push(voice.on_contradiction(earlier, heard_at))
  } else if first.answer is :because(reason) and earlier_cause(ride, reason, mile) is some(cause) {
    lines.push(voice.on_known(cause))
  }

  lines
}

fn earlier_cause(ride: Ride, claimed: Fact, mile: Int) -> Fact? {
  ride.memory.told
    .first_where(told => told.about.key == claimed.key and told.mile != mile)
    ?.reason()
}

// Returns the claim that she has just thrown back at the driver, if there is one.
fn just_quoted(ride: Ride) -> Fact? {
  if ride.question is some(:whether(guess)) { return guess.basis }
  objection = try ride.memory.told.last_where(told => told.answer is :objected(_))
  if ride.was_just_said(objection) { objection.basis() } else { none }
}

fn take_back_last(edit ride: Ride) -> List<Text> {
  last = copy ride.memory.standing().last() else return [says(voice.nothing_said)]
  take_back(edit ride, :line(last.mile))
}

fn take_back(edit ride: Ride, retraction: Retraction) -> List<Text> {
  taken = copy ride.memory.told.first_where(told => told.falls_to(retraction))
    else return [says(voice.never_said)]
  ride.take_back(retraction)
  [voice.on_take_back(retraction, taken)]
}
