// The things that the car passes, and what a five-year-old knows about them.
import ./clause
import ./fact
import ./words

// `kinds` and `features` are nouns in the singular or verbs in their base form.
pub table Sight                       | scene: Str                                         | kinds: Str             | looks: Str | features: Str {
  cow                                 | "A cow watches you go by."                         | "animal creature mammal everybody"
    | "big slow heavy spotted brown smelly living alive hungry quiet"
    | "eat grass move moo stand breathe sleep leg tail eye face spot horn"
  truck                               | "A red truck roars past."                          | "vehicle machine car"
    | "big red loud fast heavy shiny metal smelly long expensive"
    | "move go drive honk wheel engine paint road"
  farmer                              | "A farmer waves from a tractor."                   | "person people man grown-up adult human everybody"
    | "old tall slow living alive friendly"
    | "eat move work drive breathe sleep leg hand eye face hat"
  seagull                             | "A seagull flaps alongside, holding a french fry." | "animal creature bird everybody"
    | "small white loud living alive hungry greedy"
    | "eat move fly swim breathe sleep wing leg tail eye feather"
  dog                                 | "A dog leans out of a passing car."                | "animal creature mammal pet everybody"
    | "small brown happy loud smelly cute living alive hungry"
    | "eat move run swim bark breathe sleep leg tail eye face fur"
  barn                                | "A barn slides by, leaning a little."              | "building place house"
    | "big red old tall wooden quiet" | "stand roof door paint wood"
  boat                                | "A boat goes by on a trailer."                     | "vehicle machine ship" | "blue white wet shiny expensive"
    | "move go float engine paint ocean water"
  village                             | "You pass through a village: six houses and a pie shop." | "town place city"
    | "small old quiet boring poor"   | "house shop road people"
  cloud                               | "One fat cloud hangs over the road."               | "weather"              | "big white wet soft fluffy high pretty"
    | "move float fly rain water sky"
  rock                                | "A rock sits in a field, doing nothing."           | "stone"
    | "big old heavy hard gray round boring quiet" | "sit stay"
}

pub fn Sight.pointed_at(self) -> List<Text> { ["that", @name] }

const quantifiers = words.set("all every any each most everything anything everybody everyone")
const glue = words.set("the that who which is are has have can with thing stuff very really")

// Says whether a phrase speaks of a whole kind, as "big things" does and "the lobster" doesn't.
pub fn is_general(phrase: [Text]) -> Bool {
  first = phrase.first() else return false
  quantifiers.has(first)
    or (not words.determiners.has(first) and words.is_plural(clause.head(phrase)))
}

// Says whether it's one of the things that a general phrase speaks of.
pub fn Sight.is_among(self, phrase: [Text]) -> Bool { is_general(phrase) and @fits(phrase) }

// Says whether every word that matters in a description is true of it.
pub fn Sight.fits(self, description: [Text]) -> Bool {
  known = words.set("{@name} {@kinds} {@looks} {@features}")
  description.all(word => {
    plain = fact.plainest(words.singular(word))
    is_filler = glue.has(plain) or glue.has(word) or plain is "and" | "a" | "an" | "be" | "so"
    is_filler or known.has(plain) or (quantifiers.has(plain) and plain != "everybody")
  })
}

// Returns why a description fits it, such as "is big" or "is an animal".
pub fn Sight.evidence(self, description: [Text]) -> Text {
  if description.first_where(word => words.set(@looks).has(fact.plainest(word))) is some(look) {
    return "is {look}"
  }

  nouns = description.map(word => words.singular(word))
  kind =
    nouns.first_where(noun => noun == @name or words.set(@kinds).has(noun)) else return "counts"
  match kind {
    "people" | "everybody" => "is somebody"
    "animal" | "adult" => "is an {kind}"
    else => "is a {kind}"
  }
}
