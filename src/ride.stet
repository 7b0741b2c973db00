// The forty miles, one question at a time.
import ./fact { Fact, has_not }
import ./guess { Guess, best }
import ./guess_verdict { GuessVerdict }
import ./idea { Idea, is_fresh }
import ./idea_verdict { Reasons }
import ./memory { Answer, Link, Memory, Refusal, Retraction, Told, is_link, root_stands, stands }
import ./question { Question }
import ./reasons { Explanation }
import ./roadside { Sight }
import ./wonders

const trip_miles = 40
const miles_per_turn = 2
const first_sight_mile = 34
const miles_between_sights = 8
const universe_mile = 6  // This near the end, she stops looking outside and starts to think big.

spec fn is_open(question: Question, memory: Memory) -> Bool {
  match question {
    :why(asked) => not memory.is_answered(asked)
    :idea(offered) => not memory.is_answered(offered.asked) and is_fresh(offered, memory)
    :whether(guess) =>
      not memory.mentions(guess.hunch.if_yes) and not memory.mentions(guess.hunch.if_no)
  }
}

// A yes agrees with her, and a no objects, unless she guessed from a claim that has a "not".
spec fn is_verdict_on(told: Told, guess: Guess, is_yes: Bool) -> Bool {
  agrees = if has_not(guess.hunch.basis) { not is_yes } else { is_yes }
  told.about == (if is_yes { guess.hunch.if_yes } else { guess.hunch.if_no })
    and told.answer
      == (if agrees { :agreed(guess.hunch.basis) } else { :objected(guess.hunch.basis) })
}

spec fn is_least_explained(asked: Fact, memory: Memory) -> Bool {
  every other in memory.claims() {
    memory.is_answered(other) or memory.explained(asked) <= memory.explained(other)
  }
}

// All that she might ask about before she turns to her own questions, oldest first.
spec fn candidates(memory: Memory, miles_left: Int) -> [Fact] {
  [wonders.lobster] + memory.claims() + if miles_left <= 6 { [wonders.universe] } else { [] }
}

spec fn is_next_why(asked: Fact, memory: Memory, miles_left: Int) -> Bool {
  if any each in candidates(memory, miles_left) { not memory.is_answered(each) } {
    memory.is_best_of(asked, candidates(memory, miles_left))
  } else {
    wonders.all.first_where(wonder => not memory.is_answered(wonder)) == asked
  }
}

// She never asks about something that has an answer. What she asks why about stands, so the answer
// will be in her speech. She guesses and borrows only from what was said, and still stands.
spec fn is_sound_question(question: Question, memory: Memory, asked_at: Int) -> Bool {
  is_open(question, memory) and match question {
    :why(asked) => is_least_explained(asked, memory)
      and is_next_why(asked, memory, asked_at)
      and stands(asked.key, memory.told)
    :whether(guess) => memory.claims().has(guess.hunch.basis)
    :idea(offered) =>
      memory.claims().has(offered.hunch.basis) and stands(offered.asked.key, memory.told)
  }
}

spec fn is_out_of_whys(memory: Memory) -> Bool {
  every each in wonders.all + memory.claims() { memory.is_answered(each) }
}

// A claim that the driver denied when she asked about it, and all that she knew until then.
pub data Denial { claimed: Fact, asked_at: Int, before: Memory }

// A line that was meant to answer this question, and all that she knew until then.
pub data Turn { mile: Int, question: Question, asked_at: Int, before: Memory }

// She'll never say "cows can't fly, so that cow can", or "cows moo, but that cow moos".
spec fn has_sound_verdicts(memory: Memory) -> Bool {
  every told in memory.told {
    match told.answer {
      :agreed(basis) => has_not(told.about) == has_not(basis)
      :objected(basis) => has_not(told.about) != has_not(basis)
      :because(_) | :shrug(_) => true
    }
  }
}

// All of it was said on the road before `mile`, so a new line can't be mixed up with an old one.
spec fn is_sound_memory(memory: Memory, mile: Int) -> Bool {
  has_sound_verdicts(memory)
    and (every told in memory.told { mile < told.mile <= trip_miles })
    and every refusal in memory.refusals { mile < refusal.mile }
}

// She has all that she had before the turn, and nothing else but what its line said.
spec fn is_turn_apart(turn: Turn, memory: Memory) -> Bool {
  turn.before.told.is_prefix_of(memory.told)
    and turn.before.refusals.is_prefix_of(memory.refusals)
    and (every told in memory.told { turn.before.told.has(told) or told.mile == turn.mile })
    and every no in memory.refusals { turn.before.refusals.has(no) or no.mile == turn.mile }
}

pub type Ride {
  pub readonly miles_left: Int = trip_miles,
  pub readonly memory: Memory,
  pub readonly question: Question?,  // There's none once the ride is over, or she's out of whys.
  pub readonly denial: Denial? = none,  // There's one if the last line that did anything was one.
  pub readonly last_turn: Turn? = none,  // Taking something back leaves none to correct.
  pub readonly asked_at: Int = trip_miles,  // Only a correction takes her back to an earlier mile.
  guesses: List<Guess> = [],  // Those that she has made so far.
  next_sight_mile: Int = first_sight_mile,
}
  claim if @question is some(question) { is_sound_question(question, @memory, @asked_at) }

  // While she has no question, she may be learning the line of this very mile.
  claim is_sound_memory(@memory, if @question is none { @miles_left - 1 } else { @miles_left })

  claim 0 <= @miles_left <= trip_miles and @miles_left % miles_per_turn == 0

  // The questions stop at the lobster.
  claim if @miles_left <= 0 { @question is none }

  // Her question and her memory are still sound if she goes back to before a denial.
  claim if @denial is some(Denial { claimed, asked_at, before }) {
    is_sound_question(:why(claimed), before, asked_at) and is_sound_memory(before, @miles_left)
  }

  // So they are if a correction takes her back to before a turn.
  claim if @last_turn is some(Turn { mile, question, asked_at, before }) {
    is_sound_question(question, before, asked_at)
      and is_sound_memory(before, mile)
      and @miles_left <= mile
  }

  // A correction costs just one line, and brings back nothing that was taken back.
  claim if @last_turn is some(turn) { is_turn_apart(turn, @memory) }

pub fn Ride.new() -> Ride {
  claim result.asked_at == result.miles_left and result.last_turn is none

  Ride { memory: Memory.new(), question: :why(wonders.lobster) }
}

// Returns the claim that the driver's last line went against. To turn down a mere stretch is no
// contradiction.
pub fn Ride.just_defied(self) -> Fact? {
  objection = try @memory.told.last_where(told => told.answer is :objected(_))
  is_latest = objection.mile == @miles_left + miles_per_turn

  // Corrections can put a verdict off until she has made her next guess.
  guess = @guesses.last_where(each => each.hunch.basis == objection.basis())
  if is_latest and guess?.leap is not some(:stretch) { objection.basis() } else { none }
}

// Returns the claim that she has just thrown back at the driver, if there is one.
pub fn Ride.just_quoted(self) -> Fact? {
  match @question {
    some(:whether(guess)) => guess.hunch.basis
    some(:idea(offered)) => offered.hunch.basis
    some(:why(_)) | none => @just_defied()
  }
}

// Two miles have gone by. She has all that she had, and something new from the mile of that line.
spec fn is_one_line_on(ride: Ride, before: Ride) -> Bool {
  is_one_turn_on(ride, before)
    and before.memory.told.is_prefix_of(ride.memory.told)
    and (any told in ride.memory.told { told.mile == before.miles_left })
    and every told in ride.memory.told {
      before.memory.told.has(told) or told.mile == before.miles_left
    }
}

// She has one new answer, and after it just what's news among the line's further links.
spec fn learned(before: Ride, after: Ride, further: [Link]) -> Bool {
  before.memory.told.size < after.memory.told.size
    and (every link in further { after.memory.knows(link) })
    and every at in before.memory.told.size + 1..after.memory.told.size {
      not after.memory.told[at].is_her_idea
        and any link in further { is_link(after.memory.told[at], link) }
    }
}

// Her why has its answer. She has learned all that the line said and nothing else, and lost
// nothing.
pub spec fn took_answer(before: Ride, after: Ride, asked: Fact, explanation: Explanation) -> Bool {
  opaque

  after.memory.refusals == before.memory.refusals and learned_why(before, after, asked, explanation)
}

spec fn learned_why(before: Ride, after: Ride, asked: Fact, explanation: Explanation) -> Bool {
  is_one_line_on(after, before)
    and after.denial is none
    and learned(before, after, explanation.further)
    and after.memory.told[before.memory.told.size].about == asked
    and after.memory.told[before.memory.told.size].answer == explanation.answer
    and not after.memory.told[before.memory.told.size].is_her_idea
}

// She has learned the verdict, the reasons that came with it and nothing else, and lost nothing.
pub spec fn took_verdict(before: Ride, after: Ride, guess: Guess, verdict: GuessVerdict) -> Bool {
  opaque

  is_one_line_on(after, before)
    and after.denial is none
    and after.memory.refusals == before.memory.refusals
    and learned(before, after, verdict.further)
    and is_verdict_on(after.memory.told[before.memory.told.size], guess, verdict.is_yes)
    and not after.memory.told[before.memory.told.size].is_her_idea
}

// Her idea answers her why, and she knows that it was hers.
pub spec fn took_yes(before: Ride, after: Ride, offered: Idea, further: [Link]) -> Bool {
  opaque

  is_one_line_on(after, before)
    and after.denial is none
    and after.memory.refusals == before.memory.refusals
    and learned(before, after, further)
    and after.memory.told[before.memory.told.size].about == offered.asked
    and after.memory.told[before.memory.told.size].answer == :because(offered.hunch.if_yes)
    and after.memory.told[before.memory.told.size].is_her_idea
}

// She remembers the no, and learns nothing but the answer that came with it.
pub spec fn took_no(before: Ride, after: Ride, offered: Idea, instead: Explanation?) -> Bool {
  opaque

  refusal = Refusal { mile: before.miles_left, about: offered.asked, idea: offered.hunch.if_yes }
  after.memory.refusals == before.memory.refusals + [refusal] and match instead {
    some(explanation) => learned_why(before, after, offered.asked, explanation)
    none => after.memory.told == before.memory.told
      and is_one_turn_on(after, before)
      and after.denial is none
  }
}

// Nothing has changed, but that she may now have an idea about the same why.
pub spec fn only_thought(before: Ride, after: Ride) -> Bool {
  identical(after, Ride { ..before, question: after.question })
    and (after.question == before.question
      or (after.question is some(:idea(offered))
        and before.question == Question.why(offered.asked)))
}

pub spec fn Ride.goes_on_if_it_can(self) -> Bool {
  opaque

  @question is not none or @miles_left == 0 or is_out_of_whys(@memory)
}

// A correction would now go back to `before`.
pub spec fn Ride.follows_turn_at(self, before: Ride) -> Bool {
  @last_turn is some(turn)
    and turn.mile == before.miles_left
    and before.question == turn.question
    and turn.asked_at == before.asked_at
    and turn.before == before.memory
}

// Nothing has changed, but that there's a new line to correct.
pub spec fn only_tried(before: Ride, after: Ride) -> Bool {
  identical(after, Ride { ..before, last_turn: after.last_turn }) and after.follows_turn_at(before)
}

// Two miles have gone by since a turn, and she has chosen her question here.
pub spec fn is_one_turn_on(ride: Ride, before: Ride) -> Bool {
  ride.miles_left == before.miles_left - 2
    and ride.asked_at == ride.miles_left
    and ride.follows_turn_at(before)
}

// Notes where a correction would go back to.
pub fn Ride.begin_turn(edit self) {
  require @question is not none

  claim only_tried(old self, self)

  question = @question else never
  @last_turn = Turn { mile: @miles_left, question, asked_at: @asked_at, before: @memory }
}

// Puts her back at the question that the driver last tried to answer, if that can still be undone.
// The miles stay as they are.
pub fn Ride.rewound(self) -> Ride {
  require @question is not none

  claim result.question is not none and result.miles_left == @miles_left
  claim match (@last_turn, @denial) {
    (some(turn), _) =>
      result.memory == turn.before and result.question == turn.question and result.denial == @denial
    (none, some(denial)) => undid(self, result, denial)
    (none, none) => identical(result, self)
  }

  if @last_turn is some(turn) {
    Turn { question, asked_at, before, .. } = copy turn
    return Ride { ..copy self, memory: before, question, asked_at }
  }

  var earlier = copy self
  if @denial is not none { earlier.undo_denial() }
  earlier
}

pub fn Ride.answer(edit self, explanation: Explanation) {
  require @question is some(:why(_))

  claim if old @question is some(:why(asked)) { took_answer(old self, self, asked, explanation) }
  claim @goes_on_if_it_can()

  // The answer will be in her speech.
  claim if old @question is some(:why(asked)) { stands(asked.key, @memory.told) }

  @begin_turn()
  some(:why(asked)) = @question.take() else never
  @memory.learn_line(
    @miles_left,
    Link { about: asked, answer: explanation.answer },
    explanation.further,
  )
  @drive_on()
}

pub fn Ride.judge(edit self, verdict: GuessVerdict) {
  require @question is some(:whether(_))

  claim if old @question is some(:whether(guess)) { took_verdict(old self, self, guess, verdict) }
  claim @goes_on_if_it_can()

  @begin_turn()
  some(:whether(guess)) = @question.take() else never
  answer: Answer = if verdict.is_yes == guess.hunch.expects_yes() {
    :agreed(guess.hunch.basis)
  } else {
    :objected(guess.hunch.basis)
  }

  @memory.learn_line(
    @miles_left,
    Link { about: guess.hunch.verdict(verdict.is_yes), answer },
    verdict.further,
  )
  @drive_on()
}

// Puts her idea in place of her why, if she has one.
pub fn Ride.think(edit self) {
  require @question is some(:why(_))

  claim only_thought(old self, self)
  claim @goes_on_if_it_can()

  some(:why(asked)) = @question else never
  if idea.best(@memory, asked) is some(offered) { @question = :idea(offered) }
}

pub fn Ride.accept(edit self, further: Reasons) {
  require @question is some(:idea(_))

  claim if old @question is some(:idea(offered)) {
    took_yes(old self, self, offered, further) and stands(offered.asked.key, @memory.told)
  }

  claim @goes_on_if_it_can()

  @begin_turn()
  some(:idea(offered)) = @question.take() else never
  first = Link { about: offered.asked, answer: :because(offered.hunch.if_yes) }
  @memory.learn_line(@miles_left, first, further, is_her_idea: true)
  @drive_on()
}

pub fn Ride.refuse(edit self, instead: Explanation?) {
  require @question is some(:idea(_))

  claim if old @question is some(:idea(offered)) { took_no(old self, self, offered, instead) }
  claim @goes_on_if_it_can()

  @begin_turn()
  some(:idea(offered)) = @question.take() else never
  @memory.refuse(Refusal { mile: @miles_left, about: offered.asked, idea: offered.hunch.if_yes })
  if instead is some(explanation) {
    first = Link { about: offered.asked, answer: explanation.answer }
    @memory.learn_line(@miles_left, first, explanation.further)
  }

  @drive_on()
}

// This takes no time, so a slip of the tongue costs no miles.
pub fn Ride.take_back(edit self, retraction: Retraction) {
  require @question is not none

  // She forgets what was taken back, and nothing else.
  claim @memory.told == (old @memory.told).filter(told => not told.falls_to(retraction))
  claim @memory.refusals == match retraction {
    :line(mile) => (old @memory.refusals).filter(each => each.mile != mile)
    :reason(_) => old @memory.refusals
  }

  claim @miles_left == old @miles_left and @denial is none
  claim @asked_at == @miles_left and @last_turn is none
  claim @goes_on_if_it_can()

  @denial = none
  @last_turn = none
  @memory.take_back(retraction)
  @asked_at = @miles_left
  @question = next_why(@memory, @miles_left).map(asked => Question.why(asked))
}

// Takes back the claim that she asks about, in a way that can be undone.
pub fn Ride.deny(edit self) {
  require @question is some(:why(_))

  claim if old @question is some(:why(asked)) {
    @memory.told == (old @memory.told).filter(told => not told.falls_to(:reason(asked)))
      and @denial == Denial { claimed: asked, asked_at: old @asked_at, before: old @memory }
  }

  claim @miles_left == old @miles_left and @memory.refusals == old @memory.refusals
  claim @asked_at == @miles_left and @last_turn is none
  claim @goes_on_if_it_can()

  some(:why(asked)) = copy @question else never
  denial = Denial { claimed: asked, asked_at: @asked_at, before: @memory }
  @take_back(:reason(asked))
  @denial = denial
}

// She's back where she was when she asked about the claim.
pub spec fn undid(before: Ride, after: Ride, denial: Denial) -> Bool {
  after.memory == denial.before
    and after.question == Question.why(denial.claimed)
    and after.miles_left == before.miles_left
    and after.asked_at == denial.asked_at
    and after.denial is none
    and after.last_turn is none
}

pub fn Ride.undo_denial(edit self) {
  require @question is not none and @denial is not none

  claim if old @denial is some(denial) { undid(old self, self, denial) }
  claim @goes_on_if_it_can()

  denial = @denial.take() else never
  @memory = denial.before
  @question = :why(denial.claimed)
  @asked_at = denial.asked_at
  @last_turn = none
}

// The car moves whether or not you answer.
pub fn Ride.drive_on(edit self) {
  require @miles_left > 0
  claim @memory == old @memory and @denial is none
  claim @miles_left == old @miles_left - miles_per_turn
  claim @asked_at == @miles_left and @last_turn == old @last_turn
  claim @goes_on_if_it_can()

  @denial = none
  @miles_left -= miles_per_turn
  @asked_at = @miles_left
  if @miles_left <= 0 {
    @question = none
  } else if universe_mile < @miles_left <= @next_sight_mile
      and next_guess(@memory, @guesses) is some(guess) {
    @guesses.push(guess)
    @next_sight_mile = @miles_left - miles_between_sights
    @question = :whether(guess)
  } else {
    @question = next_why(@memory, @miles_left).map(asked => Question.why(asked))
  }
}

fn next_why(memory: Memory, miles_left: Int) -> Fact? {
  claim if result is some(chosen) {
    not memory.is_answered(chosen) and is_least_explained(chosen, memory)
  }

  claim if result is some(chosen) { is_next_why(chosen, memory, miles_left) }

  claim if result is some(chosen) { stands(chosen.key, memory.told) } by {
    if result is some(chosen) and wonders.all.has(chosen) { root_stands(chosen.key, memory.told) }
  }

  // She doesn't run out of questions while a claim is unexplained.
  claim if result is none { is_out_of_whys(memory) }

  var claims = [wonders.lobster] + memory.claims()
  if miles_left <= universe_mile { claims.push(wonders.universe) }
  if memory.least_explained(claims) is some(chosen) { return chosen }
  wonders.all.first_where(wonder => not memory.is_answered(wonder))
}

// Nothing is passed twice. The cow and the truck come first, and then whatever suits your reasons.
fn next_guess(memory: Memory, earlier: [Guess]) -> Guess? {
  unseen = Sight.all.filter(sight => not earlier.any(guess => guess.sight == sight))
  regulars = unseen.filter(sight => sight is :cow | :truck)
  sights = if regulars.is_empty() { unseen } else { regulars }
  best(memory, sights, earlier.map(guess => guess.hunch.basis.key))
}
