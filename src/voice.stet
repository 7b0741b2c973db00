// What the child says on the road. Each Text is one line, before it's wrapped.
import ./circle { Circle }
import ./fact { Fact, Listener }
import ./guess { Guess }
import ./idea { Idea }
import ./memory { Retraction, Shrug, Told }
import ./reply { Muddle }
import ./ride { Ride }
import ./words

pub const opening: List<Text> = [
  "WHY IS THERE A LOBSTER",
  "",
  "Grandma is waiting at the giant lobster, forty miles up the coast.",
  "You are driving. Winnie is five, and has just seen the billboard.",
  "",
  "(Answer in short sentences. Type \"help\" for more.)",
]

pub const help: List<Text> = [
  "(Give a reason, such as \"people like big things\". Join reasons with \"and\" or \"because\".)",
  "(\"I don't know\" and \"just because\" are answers too. She'll remember them.)",
  "(\"Take that back\" undoes your last answer. For an older one, try \"take back cows are big\".)",
  "(You can ask her back: \"why are cows big?\" for what she knows, or \"what do you think?\")",
  "(An empty line keeps your eyes on the road, and \"quit\" skips to the lobster.)",
]

pub const silence = "(You watch the road. You can feel her waiting.)"

pub fn says(sentence: Str) -> Text { "Winnie: {sentence}" }

pub fn milepost(ride: Ride) -> Text { "-- LOBSTER {ride.miles_left} MILES --" }

// She varies her words by the mile, so the same answers always make the same ride.
fn vary(ride: Ride, choices: [Str]) -> Text {
  require not choices.is_empty()

  choices[ride.miles_left / 2 % choices.size]
}

pub fn why(ride: Ride, asked: Fact) -> Text {
  heard_at = ride.memory.told.last_where(told => told.claimed()?.key == asked.key)?.mile
  lead = if ride.memory.told.is_empty() {
    "Why"
  } else if heard_at is none {
    vary(ride, ["Hey. Why", "I have a new question. Why", "Um. Also. Why"])
  } else if heard_at == ride.memory.told.last()?.mile {
    vary(ride, ["Why", "But why", "Oh. Why", "Okay, but WHY", "Huh. Why"])
  } else {
    vary(ride, ["Wait, go back. Why", "You still didn't say. Why"])
  }

  says("{lead} {asked.asked()}?")
}

pub fn whether(guess: Guess) -> List<Text> {
  thing = "that {guess.sight.name}"
  basis = guess.hunch.basis.stated(:driver)
  argument = match guess.leap {
    :member(evidence) => "You said {basis}. And {thing} {evidence}. So"
    :same_reason(cause, evidence) =>
      "You said {basis} because {cause.stated(:driver)}. And {thing} {evidence} too. So"
    :stretch => "You said {basis}. What about {thing}?"
  }

  asked = if guess.leap is :stretch {
    words.capitalized(guess.hunch.if_yes.asked())
  } else {
    guess.hunch.if_yes.asked()
  }

  ["({guess.sight.scene})", says("{guess.sight.name.upper_ascii()}! {argument} {asked}?")]
}

pub fn offer(idea: Idea) -> Text {
  effect = if idea.precedent is some(about) { "{about.stated(:driver)} because " } else { "" }
  says("You said {effect}{idea.hunch.basis.stated(:driver)}. {is_it_because(idea)}")
}

pub fn is_it_because(idea: Idea) -> Text { "Is it because {idea.hunch.if_yes.stated(:driver)}?" }

pub const no_idea = "I don't know. I'm FIVE."
pub const on_refusal = "Hm. It was a GOOD idea, though."
pub const on_unrefused = "Okay. Then I might still be right."

// `told` is the first thing that the driver's line said.
pub fn on_answer(ride: Ride, told: Told) -> List<Text> {
  match told.answer {
    :because(_) => if told.is_her_idea { [says("I'm a SCIENTIST.")] } else { [] }
    :shrug(shrug) => [says(on_shrug(shrug))]
    :agreed(_) => [says(vary(ride, ["I KNEW it.", "I'm telling Grandma.", "I'm good at this."]))]
    :objected(_) => [says(on_objection(ride))]
  }
}

fn on_objection(ride: Ride) -> Text {
  defied = ride.just_defied() else return vary(ride, ["That's not FAIR.", "Hm.", "Oh. That's sad."])
  "But you SAID {defied.stated(:driver)}. You can take it back, you know."
}

pub fn on_contradiction(earlier: Fact, mile: Int) -> Text {
  says("But at mile {mile} you said {earlier.stated(:driver)}. Now I have to know BOTH.")
}

pub fn on_known(cause: Fact) -> Text {
  says("I know that one! That's because {cause.stated(:driver)}.")
}

// `answers` are those that the driver gave to the why that she has been asked.
pub fn on_why(answers: [Told]) -> List<Text> {
  if answers.is_empty() { return [says("You haven't told me.")] }
  answers.map(told => says(match told.reason() {
    some(reason) => "Because {reason.stated(:driver)}. You said so at mile {told.mile}."
    none => "At mile {told.mile} you didn't give me a real because."
  }))
}

pub const on_unsure = "We should have stopped and asked."

pub fn on_circle(circle: Circle) -> Text {
  verdict = if circle.steps.size == 1 { "That's a very small circle." } else { "That's a CIRCLE!" }
  says("Wait. {recited(circle, :driver)} {verdict}")
}

// Each step is in the words that it was told in.
pub fn recited(circle: Circle, listener: Listener) -> Text {
  links = circle.steps.map(step => {
    reason = step.reason() else never
    "{step.about.stated(listener)} because {reason.stated(listener)}"
  })

  words.capitalized("{links.join(", and ")}.")
}

pub const nothing_said = "Take WHAT back? You haven't told me anything."
pub const never_said = "You never said that. I would remember."

// `first` is the oldest thing that the retraction removes.
pub fn on_take_back(retraction: Retraction, first: Told) -> Text {
  taken = match (retraction, first.answer) {
    (:reason(named), _) => named
    (_, :because(reason)) => reason
    (_, :agreed(_) | :objected(_)) => first.about
    (_, :shrug(_)) => return says("I KNEW there was a real reason.")
  }

  says("Okay. I'm un-knowing the part where {taken.stated(:driver)}.")
}

pub fn on_undone(denied: Fact) -> Text {
  says("Okay. I'm re-knowing the part where {denied.stated(:driver)}.")
}

table on_shrug(shrug: Shrug) -> Str {
  :unknown      => "But you're a GROWN-UP."
  :just_because => "Just because. Okay. I'm going to use that at bedtime."
  :said_so      => "Wow. I didn't know you were in charge of that."
  :ask_grandma  => "Okay. I'm making her a list."
  :when_older   => "I'm older now. ...How about now?"
}

pub table on_muddle(muddle: Muddle) -> Str {
  :too_long       => "That's too many words. I'm FIVE."
  :asked_back     => "I asked first."
  :no_reason      => "That's not a because."
  :no_verdict     => "Is that a yes or a no?"
  :there_yet      => "That's MY line."
  :hush           => "I will. Right after this one."
  :several_claims => "One at a time. I can't un-know that fast."
}
