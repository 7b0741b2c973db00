// Connects the lines that are typed to the lines that are printed.
import ./circle
import ./fact { Fact }
import ./memory { Retraction }
import ./reply
import ./ride { Ride }
import ./voice { says }
import ./words

// Returns her question, or nothing if she has none.
pub fn prompt(ride: Ride) -> List<Text> {
  question = ride.question else return []
  ["", voice.milepost(ride)] + match question {
    :why(asked) => [voice.why(ride, asked)]
    :whether(guess) => voice.whether(guess)
  }
}

// Plays one line, and returns her reaction and her next question. Returns none if the driver quits.
pub fn play(edit ride: Ride, line: Str) -> List<Text>? {
  mile = ride.miles_left
  lines: List<Text> = match reply.hear(line, try ride.question) {
    :quit => return none
    :help => return voice.help + repeated(ride)
    :muddle(muddle) => return rebuffed(ride, voice.on_muddle(muddle))
    :take_back(claimed) => return take_back(edit ride, :reason(claimed))
    :take_back_last => return take_back_last(edit ride)
    :take_back_that => {
      quoted = ride.just_quoted() else return take_back_last(edit ride)
      return take_back(edit ride, :reason(quoted))
    }
    :silence => {
      ride.drive_on()
      [voice.silence]
    }
    :unsure => {
      ride.drive_on()
      [says(voice.on_unsure)]
    }
    :answer(explanation) => {
      ride.answer(explanation)
      reaction(ride, mile)
    }
    :verdict(verdict) => {
      ride.judge(verdict)
      reaction(ride, mile)
    }
  }

  lines + prompt(ride)
}

// After a line that changed nothing, she repeats just the question.
fn repeated(ride: Ride) -> List<Text> {
  match ride.question {
    some(:why(asked)) => [says("Why {asked.asked()}?")]
    some(:whether(guess)) => [says("{words.capitalized(guess.if_yes.asked())}?")]
    none => []
  }
}

fn rebuffed(ride: Ride, remark: Str) -> List<Text> { [says(remark)] + repeated(ride) }

// Returns what she makes of the line that was said at this mile.
fn reaction(ride: Ride, mile: Int) -> List<Text> {
  told = ride.memory.told
  first = told.first_where(each => each.mile == mile) else panic("an answer is always remembered")
  var lines = voice.on_answer(ride, first)
  if circle.closed_at(mile, told) is some(found) {
    lines.push(voice.on_circle(found))
  } else if ride.memory.contradicted_at(mile) is some((earlier, heard_at)) {
    lines.push(voice.on_contradiction(earlier, heard_at))
  } else if first.answer is :because(reason) and earlier_cause(ride, reason, mile) is some(cause) {
    lines.push(voice.on_known(cause))
  }

  lines
}

fn earlier_cause(ride: Ride, claimed: Fact, mile: Int) -> Fact? {
  ride.memory.told
    .first_where(told => told.about.key == claimed.key and told.mile != mile)
    ?.reason()
}

fn take_back_last(edit ride: Ride) -> List<Text> {
  last = copy ride.memory.standing().last() else return rebuffed(ride, voice.nothing_said)
  take_back(edit ride, :line(last.mile))
}

fn take_back(edit ride: Ride, retraction: Retraction) -> List<Text> {
  taken = copy ride.memory.told.first_where(told => told.falls_to(retraction))
    else return rebuffed(ride, voice.never_said)
  ride.take_back(retraction)
  [voice.on_take_back(retraction, taken)] + prompt(ride)
}
