# Reviews

## 2027-01-07, after "No wait, I mean..."
I played about 400 hand-written lines through the built program: answers to whys, guesses and ideas,
and corrections beside `oops`, denials, maybes and unusable lines. I also ran the 56 given cases,
1,500 random rides, the longest rides with slow lines at their end, CR LF with a byte-order mark,
and her own output as input. Nothing crashed, and no ride took a second. Corrections did what the
ticket says. The bugs are all in how she reads a line.

Each input starts a new ride, and `/` divides its lines. The rules are those of NOTES.md.

### Bugs, worst first
1. **A cause that I rule out reaches Grandma as my reason.** By rule 3 it mustn't.
   - `the town is poor` / `I don't think it's because people are lazy`. This gives no cause, so she
     should ask again, as she does after `it's not because people are lazy`. She asks "WHY are
     people lazy?", and tells Grandma "people are lazy, so my grown-up doesn't think the town is.
     And so the town is poor."
   - `the town is poor` / `It's not because people are lazy, or because the mayor is bad`. She
     should ask again, as she does without the comma. She says "the mayor is bad, so "or". And so
     the town is poor."
   - `red things are lucky` / `I don't know` / an empty line / `No, I don't think it's because it's
     red`. That's a no with no reason. She says "But that truck isn't lucky. I asked. That's because
     that truck is red."
2. **"Yes, but that's not why" makes her idea the reason.** `grass is wet and trucks are slow` /
   `you tell me` / `Yes, they are wet, but that's not why`. I've turned the idea down, so by rule 13
   it's a no, or else she should ask again, as after `yes, but not because they're wet`. She says
   "I'm a SCIENTIST", and tells Grandma "that isn't why, so trucks are wet. And so trucks are slow.
   That was MY idea." Plain `Yes, but that's not why` does the same.
3. **"It isn't poor because A, it's poor because B" loses B.** By rule 4 she should keep it, as she
   does after `it's not because A, it's because B`.
   - `the town is poor` / `It isn't poor because people are lazy, it's poor because the fish left`.
     The line says that the town is poor, and why. She says "I'm un-knowing the part where the town
     is poor", drops the fish, and ends with "nobody told me ANYTHING". So she does with `... but
     because the fish left`.
   - `grass is wet and trucks are slow` / `you tell me` / `No, they aren't slow because they're wet.
     It's because they're heavy`. She takes the no, drops "trucks are heavy" without a word, and
     asks why trucks are slow again.
4. **A tag such as "aren't they?" becomes a reason that I never gave.** By rules 3 and 7 it should
   add nothing.
   - `People like lobsters, don't they?` She asks "Why don't people they?", and tells Grandma
     "That's ALSO because people don't they." It's the same after a verdict, as in `No, it's old,
     isn't it?`
   - `the town is poor` / `It just is, isn't it?` That's "just because". She says "the town isn't
     it, so the town is poor."
   - `the town is poor` / `The fish left, you see`. She adds "That's ALSO because I see."
5. **"Here" and "there" are one claim, so a reason is taken for a denial.** `the fish aren't here` /
   `They are there`, or `Grandma is there` / `She isn't here`. The two agree, so the second should
   be a reason. She un-knows the first, and keeps neither.
6. **She makes up verb forms.** `the town is poor` / `I lied to the mayor`, or `I agreed to leave`.
   She should say my words, or quote them. She asks "WHY do you lied to the mayor?", and says "my
   grown-up lieds to the mayor" and "my grown-up agreeds to leave". After `the factory polluted the
   sea` she asks "Why did the factory pollut the sea?", and then takes the denial `The factory
   didn't pollute the sea` for its reason.

### For the owner to decide
These follow the ticket, README.md or NOTES.md, but could hurt a player.
- **A pronoun in a correction points to her earlier question, and not to the line that I'm
  correcting.** After `the town is rich` / `no wait, I mean it's poor`, she tells Grandma "the giant
  lobster is poor". That may be the most natural way to correct myself.
- **"No wait, I mean yes", as my first reply to a guess, costs me the answer before it.** After `the
  town is rich` / `the mayor is kind` / `red things are lucky` / `No wait, I mean yes`, she un-knows
  the red things, drops the guess, and says "That's not a because". An `oops` right after such a
  correction takes back one more answer.
- **A correction that's just off the list is heard as something else.** `no, I meant the town is
  poor` gives the reason "my grown-up meant the town is poor", and at a guess, `No, I meant blue
  things are lucky` is a no. `No no wait, I mean the town is poor` gives "no no wait the town is
  poor, so the town is rich", much as in the ticket's complaint. `No wait, I meant to get tourists`
  does the like, though `to get tourists` is a good answer.
- **One unusable line puts my answer out of a correction's reach** (the first open question). After
  `the town is rich` / `um` / `no wait, I mean the town is poor`, she says "the town is poor, so the
  town is rich".
- **`Okay, it depends` is a yes to a guess,** with the reason "that truck depends".
- **`Never mind, it's complicated` takes back my last answer,** though it only brushes off her why.
  `oops` can't bring that answer back.
- **"This" and "that" count as small words.** To "why is this side wet?", `That side isn't wet` is a
  denial, and to "why is this town poor?", `that town is poor` is a circle.
- **The limits that README.md names are real.** `The U.S. stopped buying fish` gives the two reasons
  "the u.s" and "stopped buying fish". `I'm not really sure, to be honest` gives "somebody wanted to
  be honest". `the town wanted tourists, so they made it` gives "tourists made the town".
