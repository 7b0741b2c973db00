// The forty miles, one question at a time.
import ./fact { Fact }
import ./memory { Memory, Retraction, Told }
import ./reasons { Explanation }
import ./wonders

pub const trip_miles = 40
const miles_per_turn = 2
const universe_mile = 6  // This near the end, she starts to think big.

pub type Ride {
  pub readonly miles_left: Int,
  pub readonly memory: Memory,
  pub readonly question: Fact?,  // There's none once the ride is over, or she's out of whys.
}
  // She never asks about something that has an answer.
  claim if @question is some(asked) { not @memory.is_answered(asked) }

pub fn Ride.new() -> Ride {
  Ride { miles_left: trip_miles, memory: Memory.new(), question: wonders.lobster }
}

pub fn Ride.answer(edit self, explanation: Explanation) {
  require @question is not none

  // The question now has an answer, and nothing that she knew is lost.
  claim if old @question is some(asked) { @memory.is_answered(asked) }
  claim every told in old @memory.told { @memory.told.has(told) }

  asked = @question.take() else panic("it's required")
  @memory.learn(Told { mile: @miles_left, about: asked, answer: explanation.answer })
  for link in explanation.further {
    if not @memory.knows(link) {
      @memory.learn(Told { mile: @miles_left, about: link.about, answer: link.answer })
    }
  }

  @drive_on()
}

// This takes no time, so a slip of the tongue costs no miles.
pub fn Ride.take_back(edit self, retraction: Retraction) {
  require @question is not none

  // She forgets what was taken back, and nothing else.
  claim @memory.told == (old @memory.told).filter(told => not told.falls_to(retraction))

  @memory.take_back(retraction)
  @question = next_why(@memory, @miles_left)
}

// The car moves whether or not you answer.
pub fn Ride.drive_on(edit self) {
  claim @memory == old @memory
  claim @miles_left == old @miles_left - miles_per_turn
  claim if @miles_left <= 0 { @question is none }

  @miles_left -= miles_per_turn
  @question = if @miles_left > 0 { next_why(@memory, @miles_left) } else { none }
}

fn next_why(memory: Memory, miles_left: Int) -> Fact? {
  claim if result is some(chosen) { not memory.is_answered(chosen) }

  var claims = [wonders.lobster] + memory.claims()
  if miles_left <= universe_mile { claims.push(wonders.universe) }
  if memory.least_explained(claims) is some(chosen) { return chosen }
  wonders.all.first_where(wonder => not memory.is_answered(wonder))
}
