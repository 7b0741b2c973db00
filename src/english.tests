// The few sentences that the model of a ride speaks. It shares none of her grammar.

// Each verb has a form and a helping verb for one thing, and the same for many.
pub table Verb | one: Str  | many: Str | one_helper: Str | many_helper: Str | base: Str {
  be           | "is"      | "are"     | "is"            | "are"            | ""
  can          | "can"     | "can"     | "can"           | "can"            | ""
  like         | "likes"   | "like"    | "does"          | "do"             | "like"
  wanted       | "wanted"  | "wanted"  | "did"           | "did"            | "want"
  have         | "has"     | "have"    | "does"          | "do"             | "have"
  live         | "lives"   | "live"    | "does"          | "do"             | "live"
  follow       | "follows" | "follow"  | "does"          | "do"             | "follow"
  get          | "gets"    | "get"     | "does"          | "do"             | "get"
}

pub data Claim { subject: Text, verb: Verb, rest: Text, is_denied: Bool = false }

fn Claim.is_plural(self) -> Bool { @subject is "people" | "I" or @subject.ends_with("s") }

fn Claim.has_am(self) -> Bool { @subject == "I" and @verb is :be }

fn Claim.helper(self) -> Text {
  if @has_am() {
    return if @is_denied { "am not" } else { "am" }
  }

  helper = if @is_plural() { @verb.many_helper } else { @verb.one_helper }
  if @is_denied { "{helper}n't".replace("cann't", "can't") } else { helper }
}

fn spaced(parts: [Str]) -> Text { parts.filter(part => not part.is_empty()).join(" ") }

pub fn Claim.stated(self) -> Text {
  if @is_denied or @has_am() { return spaced([@subject, @helper(), @verb.base, @rest]) }
  spaced([@subject, if @is_plural() { @verb.many } else { @verb.one }, @rest])
}

pub fn Claim.asked(self) -> Text { spaced([@helper(), @subject, @verb.base, @rest]) }

// Returns the noun that it's about.
pub fn Claim.topic(self) -> Text {
  noun = if @subject == "there" { @rest } else { @subject }
  (noun.cut_last(' ').1 else noun).trim_suffix("s")
}

fn plain(subject: Str, verb: Verb, rest: Str) -> Claim { Claim { subject, verb, rest } }

pub fn Claim.opposite(self) -> Claim { Claim { ..self, is_denied: not @is_denied } }

pub const lobster = plain("there", :be, "a giant lobster")
pub const universe = plain("there", :be, "a universe")

// The questions that she thinks of by herself, in order.
pub const hers: List<Claim> = [
  lobster,
  plain("the lobster", :be, "so big"),
  plain("the lobster", :be, "red"),
  plain("lobsters", :have, "claws"),
  plain("Grandma", :live, "so far away"),
  plain("the ocean", :be, "salty"),
  plain("the sky", :be, "blue"),
  plain("the moon", :follow, "our car"),
  plain("I", :can, "drive").opposite(),
  plain("people", :get, "old"),
  universe,
]

// What the driver can say. With so few claims, the answers often repeat and loop.
pub type Sample = lobster | hay | long | not_long | people | money | old_town | cows

pub table claim_of(sample: Sample) -> Claim {
  :lobster  => lobster
  :hay      => plain("hay", :be, "dull")
  :long     => plain("roads", :be, "long")
  :not_long => plain("roads", :be, "long").opposite()
  :people   => plain("people", :like, "big things")
  :money    => plain("the town", :wanted, "money")
  :old_town => plain("the town", :be, "old")
  :cows     => plain("cows", :can, "fly").opposite()
}
