// Connects the lines that are typed to the lines that are printed.
import ./circle
import ./fact { Fact }
import ./memory { Retraction, asserts }
import ./question { Question }
import ./reply { Reply }
import ./ride {
  Denial, Ride, is_one_turn_on, only_thought, only_tried, took_answer, took_no, took_verdict,
  took_yes, undid,
}
import ./voice { says }
import ./words

// Returns her question, or nothing if she has none.
pub fn prompt(ride: Ride) -> List<Text> {
  question = ride.question else return []
  ["", voice.milepost(ride)] + match question {
    :why(asked) => [voice.why(ride, asked)]
    :whether(guess) => voice.whether(guess)
    :idea(idea) => [voice.offer(idea)]
  }
}

// Says whether her memory and the miles went from `before` to `after` as this reply calls for.
spec fn obeys(heard: Reply, question: Question, before: Ride, after: Ride) -> Bool {
  match heard {
    :muddle(:too_long | :no_reason | :no_verdict) => only_tried(before, after)
    :quit | :help | :muddle(_) | :false_start | :why(_) => identical(after, before)
    :your_idea => only_thought(before, after)
    :silence => after.memory == before.memory
      and after.miles_left == before.miles_left - 2
      and after.asked_at == after.miles_left
      and after.denial is none
      and after.last_turn == before.last_turn
    :unsure =>
      after.memory == before.memory and is_one_turn_on(after, before) and after.denial is none
    :answer(explanation) =>
      question is :why(asked) and took_answer(before, after, asked, explanation)
    :guess_verdict(verdict) =>
      question is :whether(guess) and took_verdict(before, after, guess, verdict)
    :idea_verdict(:yes(further)) =>
      question is :idea(idea) and took_yes(before, after, idea, further)
    :idea_verdict(:no(instead)) => question is :idea(idea) and took_no(before, after, idea, instead)
    :denial => question is :why(asked) and took_denial(before, after, asked)
    :take_back(claimed) => forgot_claim(before, after, claimed) and is_no_denial(before, after)
    :take_back_last => undid_last_line(before, after)
    :take_back_that => if question is :idea(idea) {
      forgot_claim(before, after, idea.hunch.basis) and is_no_denial(before, after)
    } else if before.denial is none and before.just_quoted() is some(quoted) {
      forgot_claim(before, after, quoted) and is_no_denial(before, after)
    } else {
      undid_last_line(before, after)
    }
  }
}

// If she has lost anything, she holds all that she knew, ready for an "oops".
spec fn took_denial(before: Ride, after: Ride, asked: Fact) -> Bool {
  forgot_claim(before, after, asked)
    and if any told in before.memory.told { asserts(told, asked.key) } {
      after.denial == Denial { claimed: asked, asked_at: before.asked_at, before: before.memory }
        and starts_afresh(after)
    } else {
      only_tried(before, after)
    }
}

// A line that did something else leaves no denial to undo.
spec fn is_no_denial(before: Ride, after: Ride) -> Bool {
  (after.denial is none and starts_afresh(after)) or identical(after, before)
}

// She has chosen her question at this mile, and there's no line to correct.
spec fn starts_afresh(ride: Ride) -> Bool {
  ride.asked_at == ride.miles_left and ride.last_turn is none
}

spec fn forgot_claim(before: Ride, after: Ride, claimed: Fact) -> Bool {
  after.miles_left == before.miles_left
    and after.memory.told == before.memory.told.filter(told => not asserts(told, claimed.key))
    and after.memory.refusals == before.memory.refusals
}

spec fn forgot_line(before: Ride, after: Ride, mile: Int) -> Bool {
  after.miles_left == before.miles_left
    and after.memory.told == before.memory.told.filter(told => told.mile != mile)
    and after.memory.refusals == before.memory.refusals.filter(refusal => refusal.mile != mile)
}

spec fn undid_last_line(before: Ride, after: Ride) -> Bool {
  if before.denial is some(denial) { return undid(before, after, denial) }
  mile = before.memory.last_line() else return identical(after, before)
  forgot_line(before, after, mile) and after.denial is none and starts_afresh(after)
}

// Plays one line, and returns her reaction and her next question. Returns none if the driver quits.
pub fn play(edit ride: Ride, line: Str) -> List<Text>? {
  claim match (old ride.question, reply.correction_in(line)) {
    (none, _) => identical(ride, old ride)
    (some(_), some(rest)) if replaces_answer(rest, old ride) => {
      earlier = (old ride).rewound()
      earlier.question is some(question)
        and obeys(reply.hear(rest, question, earlier.memory.told), question, earlier, ride)
    }
    (some(question), rest) =>
      obeys(reply.hear(rest else line, question, old ride.memory.told), question, old ride, ride)
  }

  // No line ends the ride early.
  claim if old ride.question is not none { ride.goes_on_if_it_can() }

  if ride.question is none { return none }
  rest = reply.correction_in(line) else return respond(edit ride, line)
  if not replaces_answer(rest, ride) { return respond(edit ride, rest) }

  unknowing = on_rewinding(ride)
  ride = ride.rewound()
  unknowing + try respond(edit ride, rest)
}

// `rest` is the rest of a correction. It mustn't be an aside at her question or at the earlier one.
fn replaces_answer(rest: Str, ride: Ride) -> Bool {
  require ride.question is not none

  not is_aside(rest, ride) and not is_aside(rest, ride.rewound())
}

fn is_aside(line: Str, ride: Ride) -> Bool {
  ride.question is some(question) and reply.hear(line, question, ride.memory.told).is_aside()
}

// A maybe, or a line that she couldn't use, has left her nothing to un-know.
fn on_rewinding(ride: Ride) -> List<Text> {
  if ride.last_turn is some(turn) {
    if ride.memory == turn.before { [] } else { [on_forgetting(ride, turn.mile)] }
  } else {
    if ride.denial is some(denial) { [voice.on_undone(denial.claimed)] } else { [] }
  }
}

// Plays a line that's no correction, or else the rest of one.
fn respond(edit ride: Ride, line: Str) -> List<Text>? {
  claim match old ride.question {
    some(question) =>
      obeys(reply.hear(line, question, old ride.memory.told), question, old ride, ride)
    none => identical(ride, old ride)
  }

  claim if old ride.question is not none { ride.goes_on_if_it_can() }

  mile = ride.miles_left
  lines: List<Text> = match reply.hear(line, try ride.question, ride.memory.told) {
    :quit => return none
    :help => return voice.help + repeated(ride)
    :muddle(muddle) => {
      if muddle.is_try() { ride.begin_turn() }
      return rebuffed(ride, voice.on_muddle(muddle))
    }
    :false_start => {
      is_why = ride.question is some(:why(_))
      return rebuffed(ride, voice.on_muddle(if is_why { :no_reason } else { :no_verdict }))
    }
    :why(claimed) => {
      answers = claimed.map(each => ride.memory.answers_to(each)) else []
      return voice.on_why(answers) + repeated(ride)
    }
    :your_idea => {
      ride.think()
      some(:idea(idea)) = ride.question else return rebuffed(ride, voice.no_idea)
      return [voice.offer(idea)]
    }
    :denial => return deny(edit ride)
    :take_back(claimed) => return take_back(edit ride, claimed)
    :take_back_last => return take_back_last(edit ride)
    :take_back_that => {
      if ride.denial is not none and ride.question is not some(:idea(_)) {
        return take_back_last(edit ride)
      }

      quoted = ride.just_quoted() else return take_back_last(edit ride)
      return take_back(edit ride, quoted)
    }
    :silence => {
      ride.drive_on()
      [voice.silence]
    }
    :unsure => {
      ride.begin_turn()
      ride.drive_on()
      [says(voice.on_unsure)]
    }
    :answer(explanation) => {
      ride.answer(explanation)
      reaction(ride, mile)
    }
    :guess_verdict(verdict) => {
      ride.judge(verdict)
      reaction(ride, mile)
    }
    :idea_verdict(:yes(further)) => {
      ride.accept(further)
      reaction(ride, mile)
    }
    :idea_verdict(:no(instead)) => {
      ride.refuse(instead)
      [says(voice.on_refusal)] + if instead is none { [] } else { reaction(ride, mile) }
    }
  }

  lines + prompt(ride)
}

// After a line that changed nothing, she repeats just the question.
fn repeated(ride: Ride) -> List<Text> {
  match ride.question {
    some(:why(asked)) => [says("Why {asked.asked()}?")]
    some(:whether(guess)) => [says("{words.capitalized(guess.hunch.if_yes.asked())}?")]
    some(:idea(idea)) => [says(voice.is_it_because(idea))]
    none => []
  }
}

fn rebuffed(ride: Ride, remark: Str) -> List<Text> { [says(remark)] + repeated(ride) }

// Returns what she makes of the line that was said at this mile.
fn reaction(ride: Ride, mile: Int) -> List<Text> {
  proved require any told in ride.memory.told { told.mile == mile }

  told = ride.memory.told
  first = told.first_where(each => each.mile == mile) else never
  var lines = voice.on_answer(ride, first)
  if circle.closed_at(mile, told) is some(found) {
    lines.push(voice.on_circle(found))
  } else if ride.memory.contradicted_at(mile) is some((earlier, heard_at)) {
    lines.push(voice.on_contradiction(earlier, heard_at))
  } else if first.answer is :because(reason) and earlier_cause(ride, reason, mile) is some(cause) {
    lines.push(voice.on_known(cause))
  }

  lines
}

fn earlier_cause(ride: Ride, claimed: Fact, mile: Int) -> Fact? {
  ride.memory.told
    .first_where(told => told.about.key == claimed.key and told.mile != mile)
    ?.reason()
}

fn take_back_last(edit ride: Ride) -> List<Text> {
  proved require ride.question is not none
  claim ride.goes_on_if_it_can()
  claim undid_last_line(old ride, ride)

  if copy ride.denial?.claimed is some(claimed) {
    ride.undo_denial()
    return [voice.on_undone(claimed)] + prompt(ride)
  }

  mile = ride.memory.last_line() else return rebuffed(ride, voice.nothing_said)
  remark = on_forgetting(ride, mile)
  ride.take_back(:line(mile))
  [remark] + prompt(ride)
}

// A line that told her nothing was a bare no to her idea.
fn on_forgetting(ride: Ride, mile: Int) -> Text {
  taken =
    ride.memory.told.first_where(told => told.mile == mile) else return says(voice.on_unrefused)
  voice.on_take_back(:line(mile), taken)
}

fn take_back(edit ride: Ride, claimed: Fact) -> List<Text> {
  proved require ride.question is not none
  claim ride.goes_on_if_it_can()
  claim forgot_claim(old ride, ride, claimed)
  claim is_no_denial(old ride, ride)

  retraction = Retraction.reason(claimed)
  taken = copy ride.memory.told.first_where(told => told.falls_to(retraction))
    else return rebuffed(ride, voice.never_said)
  ride.take_back(retraction)
  [voice.on_take_back(retraction, taken)] + prompt(ride)
}

fn deny(edit ride: Ride) -> List<Text> {
  proved require ride.question is some(:why(_))
  claim ride.goes_on_if_it_can()
  claim if old ride.question is some(:why(asked)) { took_denial(old ride, ride, asked) }

  some(:why(asked)) = copy ride.question else never
  retraction = Retraction.reason(asked)
  taken = copy ride.memory.told.first_where(told => told.falls_to(retraction)) else {
    ride.begin_turn()
    return rebuffed(ride, voice.never_said)
  }

  ride.deny()
  [voice.on_take_back(retraction, taken)] + prompt(ride)
}
