// The child's web of causes. It holds only what the driver has told her.
part proofs/memory

import graph
import ./fact { Fact }
import ./wonders

// The answers that end a line of questions without giving a cause.
pub type Shrug = unknown | just_because | said_so | ask_grandma | when_older

pub type Answer =
  | because(Fact)
  | shrug(Shrug)
  | agreed(basis: Fact)    // She guessed the claim from this one, and the driver confirmed it.
  | objected(basis: Fact)  // The driver made the claim against her guess, and has yet to say why.

pub data Link { about: Fact, answer: Answer }

// Only a yes or a no to her guess is a verdict, and not the reasons that come with an answer.
pub fn has_no_verdict(links: [Link]) -> Bool {
  links.all(link => link.answer is :because(_) | :shrug(_))
}

// One strand of the web. Every line is said at a different mile.
pub data Told { mile: Int, about: Fact, answer: Answer, is_her_idea: Bool = false }

pub fn Told.reason(self) -> Fact? {
  match @answer {
    :because(reason) | :agreed(reason) => reason
    :shrug(_) | :objected(_) => none
  }
}

// Returns the claim that this would make no sense without.
pub fn Told.basis(self) -> Fact? {
  if @answer is :objected(basis) { basis } else { @reason() }
}

// Returns the claim that this gives her to ask about.
pub fn Told.claimed(self) -> Fact? {
  if @is_answer() { @reason() } else { @about }
}

pub fn Told.is_answer(self) -> Bool { @answer is not :objected(_) }

fn Told.is_verdict(self) -> Bool { @answer is :agreed(_) | :objected(_) }

// What the driver takes back: all of one line, or one claim wherever it was made.
pub type Retraction = line(mile: Int) | reason(Fact)

pub fn Told.falls_to(self, retraction: Retraction) -> Bool {
  match retraction {
    :line(mile) => @mile == mile
    :reason(taken) => @basis()?.key == taken.key or (@is_verdict() and @about.key == taken.key)
  }
}

// The driver said no to her idea of why something is so. That claims nothing, and answers nothing.
pub data Refusal { mile: Int, about: Fact, idea: Fact }

// Both lists have the oldest first.
pub type Memory { pub readonly told: List<Told>, pub readonly refusals: List<Refusal> = [] }

pub fn Memory.new() -> Memory { Memory { told: [] } }

pub fn Memory.learn(edit self, take told: Told) {
  claim @told == old @told + [old told] and @refusals == old @refusals

  @told.push(told)
}

pub fn Memory.refuse(edit self, take refusal: Refusal) {
  claim @refusals == old @refusals + [old refusal] and @told == old @told

  @refusals.push(refusal)
}

pub fn Memory.has_refused(self, about: Fact, idea: Fact) -> Bool {
  claim result
    == any each in @refusals { each.about.key == about.key and each.idea.key == idea.key }

  @refusals.any(each => each.about.key == about.key and each.idea.key == idea.key)
}

// Learns what one line said: its first link, and then any further ones that are news.
pub fn Memory.learn_line(
  edit self,
  mile: Int,
  first: Link,
  further: [Link],
  is_her_idea: Bool = false,
) {
  claim @told.has(Told { mile, about: first.about, answer: first.answer, is_her_idea })
  claim every link in further { @knows(link) }
  claim @refusals == old @refusals
  claim every told in old @told { @told.has(told) }
  claim (old @told).is_prefix_of(@told) and (old @told).size < @told.size
  claim @told[(old @told).size]
    == Told { mile, about: first.about, answer: first.answer, is_her_idea }
  claim every at in (old @told).size + 1..@told.size {
    not @told[at].is_her_idea and any link in further { is_link(@told[at], link) }
  }

  // To hear more never takes a step out of her speech.
  claim every key: Text {
    if stands(key, old @told) { stands(key, @told) }
  } by {
    more_told_still_stands(old @told, @told)
  }

  // She learns nothing that wasn't said.
  claim every told in @told {
    (old @told).has(told)
      or (told.mile == mile
        and (is_link(told, first) or any link in further { is_link(told, link) }))
  }

  @learn(Told { mile, about: first.about, answer: first.answer, is_her_idea })
  for link in further {
    if not @knows(link) {
      @learn(Told { mile, about: link.about, answer: link.answer })
    }
  }
}

pub spec fn is_link(told: Told, link: Link) -> Bool {
  told.about == link.about and told.answer == link.answer
}

// Says whether an answer puts the claim forward, and doesn't just respond to a why about it.
pub spec fn asserts(told: Told, key: Text) -> Bool {
  match told.answer {
    :because(reason) => reason.key == key
    :shrug(_) => false
    :agreed(basis) | :objected(basis) => basis.key == key or told.about.key == key
  }
}

pub fn Memory.take_back(edit self, retraction: Retraction) {
  claim @told == (old @told).filter(told => not told.falls_to(retraction))

  // Nothing that she still knows says what was taken back, or rests on it.
  claim match retraction {
    :line(mile) => every told in @told { told.mile != mile }
    :reason(taken) => every told in @told { not asserts(told, taken.key) }
  }

  // She forgets nothing else.
  claim every told in old @told {
    @told.has(told) or match retraction {
      :line(mile) => told.mile == mile
      :reason(taken) => asserts(told, taken.key)
    }
  }

  // A no to her idea goes only with its own line.
  claim @refusals == match retraction {
    :line(mile) => (old @refusals).filter(each => each.mile != mile)
    :reason(_) => old @refusals
  }

  @told.retain(told => not told.falls_to(retraction))
  if retraction is :line(mile) { @refusals.retain(each => each.mile != mile) }
}

// A claim needs no support if it's one of her own questions, or a verdict on a guess.
pub spec fn is_root(key: Text, told: [Told]) -> Bool {
  (any wonder in wonders.all { wonder.key == key }) or any each in told {
    each.answer is :agreed(_) | :objected(_) and each.about.key == key
  }
}

pub spec data Depth { links: Int }

// Says whether at most this many reasons in a row lead from a root to the claim.
pub spec fn hangs_within(key: Text, told: [Told], links: Int) -> Bool {
  decreases links

  if links <= 0 { return is_root(key, told) }
  is_root(key, told) or any each in told {
    gives(each, key) and hangs_within(each.about.key, told, links - 1)
  }
}

// Says whether an answer gives this claim as a cause.
pub spec fn gives(told: Told, key: Text) -> Bool {
  told.answer is :because(reason) | :agreed(reason) and reason.key == key
}

// A claim stands if some line of reasons leads to it from a root. A circle can't hold itself up.
pub spec fn stands(key: Text, told: [Told]) -> Bool {
  any depth: Depth { hangs_within(key, told, depth.links) }
}

// Returns the answers that still lead to one of her own questions. Those that only explained a
// claim that was taken back are left out, but kept, in case that claim is made again.
pub fn Memory.standing(self) -> List<Told> {
  claim every told in result { @told.has(told) }
  claim result == @told.filter(told => stands(told.about.key, @told))

  live = live_keys(@told)
  @told.filter(told => live.has(told.about.key))
}

// Returns the mile of the latest line that stands. A no to her idea stands while its why does.
pub fn Memory.last_line(self) -> Int? {
  claim result == later_of(
    @standing().last()?.mile,
    @refusals.filter(each => stands(each.about.key, @told)).last()?.mile,
  )

  live = live_keys(@told)
  answered = @standing().last()?.mile
  refused = @refusals.filter(each => live.has(each.about.key)).last()?.mile else return answered
  min(answered else refused, refused)
}

// The miles count down.
pub spec fn later_of(one: Int?, other: Int?) -> Int? {
  if one is some(first) and other is some(second) and second < first {
    other
  } else {
    one else other
  }
}

fn live_keys(told: [Told]) -> Set<Text> {
  claim every key: Text { result.has(key) == stands(key, told) }

  live = graph.reachable(root_keys(told), key => reason_keys(key, told))
  proof finds_what_stands(live, told)
  live
}

fn root_keys(told: [Told]) -> List<Text> {
  claim every key: Text { result.has(key) == is_root(key, told) }

  roots = wonders.all + told.filter(each => each.is_verdict()).map(each => each.about)
  roots.map(root => root.key)
}

fn reason_keys(about: Text, told: [Told]) -> List<Text> {
  claim every key: Text {
    result.has(key) == any each in told { each.about.key == about and gives(each, key) }
  }

  told.filter(each => each.about.key == about).filter_map(each => each.reason()?.key)
}

pub fn Memory.is_answered(self, fact: Fact) -> Bool {
  claim result == any told in @told {
    told.about.key == fact.key and told.answer is not :objected(_)
  }

  @told.any(told => told.about.key == fact.key and told.is_answer())
}

// Returns the answers to a why about the claim that stand, oldest first.
pub fn Memory.answers_to(self, fact: Fact) -> List<Told> {
  // It's all that she was told about it and that still stands, and nothing else.
  claim result == @told.filter(told => {
    told.about.key == fact.key and told.answer is not :objected(_) and stands(fact.key, @told)
  })

  is_live = live_keys(@told).has(fact.key)
  @told.filter(told => told.about.key == fact.key and told.is_answer() and is_live)
}

// Says whether the claim has come up at all, on either side of a because.
pub fn Memory.mentions(self, fact: Fact) -> Bool {
  claim if @is_answered(fact) { result }
  claim result == any told in @told { told.about.key == fact.key or gives(told, fact.key) }

  @told.any(told => told.about.key == fact.key or told.reason()?.key == fact.key)
}

pub fn Memory.reasons_for(self, fact: Fact) -> List<Fact> {
  @told.filter(told => told.about.key == fact.key).filter_map(told => told.reason())
}

// Says whether she has heard this very answer before, in any words.
pub fn Memory.knows(self, link: Link) -> Bool {
  claim result == any told in @told {
    told.about.key == link.about.key
      and if link.answer is :because(reason) {
        gives(told, reason.key)
      } else {
        told.answer == link.answer
      }
  }

  @told.any(told => told.about.key == link.about.key and is_same(told.answer, link.answer))
}

fn is_same(a: Answer, b: Answer) -> Bool {
  if a is :because(one) | :agreed(one) and b is :because(other) {
    one.key == other.key
  } else {
    a == b
  }
}

// Returns every reason and objection that stands, oldest first.
pub fn Memory.claims(self) -> List<Fact> {
  claim every claimed: Fact {
    result.has(claimed) == any told in @told {
      stands(told.about.key, @told) and match told.answer {
        :because(reason) | :agreed(reason) => claimed == reason
        :objected(_) => claimed == told.about
        :shrug(_) => false
      }
    }
  }

  claim every claimed in result { stands(claimed.key, @told) } by { claims_stand(@told) }

  @standing().filter_map(told => told.claimed())
}

// Returns an earlier claim that the line at this mile denies, and the mile that it was made at.
pub fn Memory.contradicted_at(self, mile: Int) -> (Fact, Int)? {
  news = @told.filter(told => told.mile == mile).filter_map(told => told.claimed())
  for told in @standing() {
    earlier = told.claimed() else continue
    if told.mile != mile and news.any(claimed => claimed.contradicts(earlier)) {
      return (earlier, told.mile)
    }
  }

  none
}

// Returns how many answers she has about the same subject.
pub fn Memory.explained(self, fact: Fact) -> Int {
  claim result
    == @told.count(told => told.about.topic == fact.topic and told.answer is not :objected(_))

  @told.count(told => told.about.topic == fact.topic and told.is_answer())
}

// No open claim has fewer answers about its subject, and none after it has as few.
pub spec fn Memory.is_best_of(self, chosen: Fact, claims: [Fact]) -> Bool {
  (any at in 0..claims.size {
    claims[at] == chosen and every later in at + 1..claims.size {
      @is_answered(claims[later]) or @explained(chosen) < @explained(claims[later])
    }
  })
    and every other in claims {
      @is_answered(other) or @explained(chosen) <= @explained(other)
    }
}

// Picks one of the claims that have no answer. The later one wins a tie.
pub fn Memory.least_explained(self, claims: [Fact]) -> Fact? {
  claim (result is none) == every each in claims { @is_answered(each) }
  claim if result is some(chosen) { claims.has(chosen) and not @is_answered(chosen) }
  claim if result is some(chosen) { @is_best_of(chosen, claims) }

  claims.reversed().filter(each => not @is_answered(each)).min_by(each => @explained(each))
}
