# Reviews

## 2027-01-07, after "No wait, I mean..."
I played about 400 hand-written lines through the built program: answers to whys, guesses and ideas,
and corrections beside `oops`, denials, maybes and unusable lines. I also ran the 56 given cases,
1,500 random rides, the longest rides with slow lines at their end, CR LF with a byte-order mark,
and her own output as input. Nothing crashed, and no ride took a second. Corrections did what the
ticket says. The bugs are all in how she reads a line.

Each input starts a new ride, and `/` divides its lines. The rules are those of NOTES.md.

### Bugs, worst first
1. **A cause that I rule out reaches Grandma as my reason.** By rule 3 it mustn't.
   - `the town is poor` / `I don't think it's because people are lazy`. This gives no cause, so she
     should ask again, as she does after `it's not because people are lazy`. She asks "WHY are
     people lazy?", and tells Grandma "people are lazy, so my grown-up doesn't think the town is.
     And so the town is poor."
   - `the town is poor` / `It's not because people are lazy, or because the mayor is bad`. She
     should ask again, as she does without the comma. She says "the mayor is bad, so "or". And so
     the town is poor."
   - `red things are lucky` / `I don't know` / an empty line / `No, I don't think it's because it's
     red`. That's a no with no reason. She says "But that truck isn't lucky. I asked. That's because
     that truck is red."
2. **"Yes, but that's not why" makes her idea the reason.** `grass is wet and trucks are slow` /
   `you tell me` / `Yes, they are wet, but that's not why`. I've turned the idea down, so by rule 13
   it's a no, or else she should ask again, as after `yes, but not because they're wet`. She says
   "I'm a SCIENTIST", and tells Grandma "that isn't why, so trucks are wet. And so trucks are slow.
   That was MY idea." Plain `Yes, but that's not why` does the same.
3. **"It isn't poor because A, it's poor because B" loses B.** By rule 4 she should keep it, as she
   does after `it's not because A, it's because B`.
   - `the town is poor` / `It isn't poor because people are lazy, it's poor because the fish left`.
     The line says that the town is poor, and why. She says "I'm un-knowing the part where the town
     is poor", drops the fish, and ends with "nobody told me ANYTHING". So she does with `... but
     because the fish left`.
   - `grass is wet and trucks are slow` / `you tell me` / `No, they aren't slow because they're wet.
     It's because they're heavy`. She takes the no, drops "trucks are heavy" without a word, and
     asks why trucks are slow again.
4. **A tag such as "aren't they?" becomes a reason that I never gave.** By rules 3 and 7 it should
   add nothing.
   - `People like lobsters, don't they?` She asks "Why don't people they?", and tells Grandma
     "That's ALSO because people don't they." It's the same after a verdict, as in `No, it's old,
     isn't it?`
   - `the town is poor` / `It just is, isn't it?` That's "just because". She says "the town isn't
     it, so the town is poor."
   - `the town is poor` / `The fish left, you see`. She adds "That's ALSO because I see."
5. **"Here" and "there" are one claim, so a reason is taken for a denial.** `the fish aren't here` /
   `They are there`, or `Grandma is there` / `She isn't here`. The two agree, so the second should
   be a reason. She un-knows the first, and keeps neither.
6. **She makes up verb forms.** `the town is poor` / `I lied to the mayor`, or `I agreed to leave`.
   She should say my words, or quote them. She asks "WHY do you lied to the mayor?", and says "my
   grown-up lieds to the mayor" and "my grown-up agreeds to leave". After `the factory polluted the
   sea` she asks "Why did the factory pollut the sea?", and then takes the denial `The factory
   didn't pollute the sea` for its reason.

### For the owner to decide
These follow the ticket, README.md or NOTES.md, but could hurt a player.
- **A pronoun in a correction points to her earlier question, and not to the line that I'm
  correcting.** After `the town is rich` / `no wait, I mean it's poor`, she tells Grandma "the giant
  lobster is poor". That may be the most natural way to correct myself.
- **"No wait, I mean yes", as my first reply to a guess, costs me the answer before it.** After `the
  town is rich` / `the mayor is kind` / `red things are lucky` / `No wait, I mean yes`, she un-knows
  the red things, drops the guess, and says "That's not a because". An `oops` right after such a
  correction takes back one more answer.
- **A correction that's just off the list is heard as something else.** `no, I meant the town is
  poor` gives the reason "my grown-up meant the town is poor", and at a guess, `No, I meant blue
  things are lucky` is a no. `No no wait, I mean the town is poor` gives "no no wait the town is
  poor, so the town is rich", much as in the ticket's complaint. `No wait, I meant to get tourists`
  does the like, though `to get tourists` is a good answer.
- **One unusable line puts my answer out of a correction's reach** (the first open question). After
  `the town is rich` / `um` / `no wait, I mean the town is poor`, she says "the town is poor, so the
  town is rich".
- **`Okay, it depends` is a yes to a guess,** with the reason "that truck depends".
- **`Never mind, it's complicated` takes back my last answer,** though it only brushes off her why.
  `oops` can't bring that answer back.
- **"This" and "that" count as small words.** To "why is this side wet?", `That side isn't wet` is a
  denial, and to "why is this town poor?", `that town is poor` is a circle.
- **The limits that README.md names are real.** `The U.S. stopped buying fish` gives the two reasons
  "the u.s" and "stopped buying fish". `I'm not really sure, to be honest` gives "somebody wanted to
  be honest". `the town wanted tourists, so they made it` gives "tourists made the town".

## 2027-01-07, a second look
I played over 300 more hand-written rides through the built program, where the review above didn't
look: pronouns, "and" and commas inside a sentence, what she guesses from, ways to take back,
questions of mine, and contractions. I also tried lines of a megabyte or more, 50,000 `oops`, bytes
that aren't UTF-8, control characters, emoji, and input that's closed or a folder. Nothing crashed,
and none of those took a second. Inputs are written as above, and the bugs above aren't repeated.

### Bugs, worst first
1. **"Its", "his", "their" and "he" go to a subject that they can't mean.** By rule 3, Grandma
   should hear the thing that I meant, or else my pronoun as I said it.
   - `people like the lobster` / `Its claws are big`. Only the lobster can be "it". She asks "WHY
     are people's claws big?", and tells Grandma so. To `take back the lobster's claws are big` she
     says "You never said that".
   - `people love the mayor` / `His jokes are funny` gives "people's jokes are funny".
   - `Grandma helps Grandpa` / `He can't walk` gives "Grandma can't walk, so Grandma helps Grandpa".
     `the town hired a sculptor` / `He needed work` gives "the town needed work".
2. **A verb after "and" goes to the wrong subject, as a reason that I never gave.** Each of these
   lines is one claim, and by rule 3 she should keep it so.
   - `signs make tourists stop and buy food`. She asks "Why do signs buy food?", and tells Grandma
     "That's ALSO because signs buy food."
   - `people hate foxes that come and eat chickens` gives "people hate foxes that come" and "people
     eat chickens".
   - `people used to stop and eat lunch`, and `people rarely stop and eat lunch`, give "people eat
     lunch".
3. **"No. I take it back." takes nothing back, and becomes a reason.** It should do what `No, I take
   it back` does. The claim stays in her speech, against rule 3.
   - `the town is poor` / `No. I take it back.`, or `Nope, I take it back`. She tells Grandma "my
     grown-up takes the town back, so the town is poor".
   - `red things are lucky` / `I don't know` / an empty line / `No. I take it back.` She answers
     "You can take it back, you know", and tells Grandma that the truck isn't lucky "because my
     grown-up takes that truck back".
4. **She hears a verdict backwards after "none of".** `none of the cows can fly` / `I don't know` /
   an empty line / `yes`. A cow that flies goes against what I said, so she should object, or else
   not guess, as after `no animals can talk`. She says "none of the cows can fly [...] So that cow
   can fly, too." After `no` she says "But that cow can't fly", and asks why.
5. **An "although" or an "unless" after a comma becomes a cause.** `the town is poor` / `The factory
   closed, even though people worked hard`. The hard work is no reason, so by rule 3 she should drop
   it, or keep it in the one claim, as she does with no comma. She asks "WHY did even though people
   work hard?", and says "That's ALSO because even though people worked hard." It's the same with
   `People can't work, unless the fish come back` and `The fish left, which is sad`.
6. **A question of mine becomes a reason.** `the town is poor` / `Did the fish leave?` She should
   say "I asked first", as she does to `Are the fish gone?` She asks "WHY do did the fish leave?",
   and tells Grandma "did the fish leave, so the town is poor". So she does with "were", "would",
   "will" and "have", as in `Would you like a snack?`
7. **Some contractions are misread.**
   - `the town was poor` / `it wasnt`. That's a denial, as `it didnt` is. Against rule 7, she says
     "the town wasnts, so the town was poor". `they werent` is a reason too.
   - `the town is poor` / `they'd spent the money` gives "they would spent the money", and `it's
     lost its fish` gives "the town is lost its fish". I said "had" and "has".
8. **She denies that I said a result, though she remembers it.** `the town is poor` / `It's poor, so
   people moved. The fish left.` / `take back people moved`. She should un-know it. She says "You
   never said that. I would remember." If I go on with `people moved`, she recites "people moved
   because the town is poor" from that very line.

### For the owner to decide
These follow README.md or NOTES.md, or fall outside their lists, but could hurt a player.
- **A claim that's named after "take it back" is ignored, and another is lost.** After `the town is
  poor` / `the fish left`, both `take it back: the town is poor` and `I was wrong, the town isn't
  poor` un-know the fish and keep the town. `oops` can't undo that.
- **Ways to take back or to deny that are just off the list become reasons,** such as `Fine, I take
  it back`, `I was wrong about that`, `undo that`, `that's not true` and `I never said that`. After
  `the town is poor` / `the town is no longer poor`, she says that one is why the other is so.
- **A "please" after a claim stops it being taken back.** To `take back the town is poor, please`
  she says "You never said that".
- **A short answer about someone else is a denial, and costs the reason beside it.** `people like
  lobsters` / `I don't, but tourists think they are tasty` un-knows that people like lobsters.
- **She says that she's un-knowing one of her own questions, and doesn't.** After `the ocean is
  salty` / `rivers carry salt` / `take back the ocean is salty`, her whole speech is "rivers carry
  salt, so the ocean is salty".
- **"They" is her question's subject even where that's absurd.** `people fear sharks` / `They eat
  people` gives "people eat people".
- **A "because" with no space before it is lost.** `the town is poor` / `the fish left...because the
  water got hot` is one claim, and she asks "WHY did the fish left...because the water get hot?"
- **Signs and emoji vanish.** `people like lobsters & crabs` gives "people like lobsters crabs", and
  `5 > 3` / `5 < 3` is a circle.
