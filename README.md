# Why Is There a Lobster

This is a small word game for the terminal, about how hard it is to explain things to a child. It's
forty miles to a giant roadside lobster, and Winnie, who is five, wants to know why it's there. She
remembers every because, spots circles, and tries your reasons on passing cows and trucks. When you
arrive, she explains the whole universe to Grandma, using your reasons. There's no score: you play
to hear what she makes of them.

## How to play
Build the game and start it:

    stet build
    tmp/main

Answer each question with one short English sentence. Here is a whole ride, with your lines marked
by `>`, which you don't type:

    WHY IS THERE A LOBSTER

    Grandma is waiting at the giant lobster, forty miles up the coast.
    You are driving. Winnie is five, and has just seen the billboard.

    (Answer in short sentences. Type "help" for more.)

    -- LOBSTER 40 MILES --
    Winnie: Why is there a giant lobster?
    > Because people like big things.

    -- LOBSTER 38 MILES --
    Winnie: Huh. Why do people like big things?
    > They are famous.

    -- LOBSTER 36 MILES --
    Winnie: Okay, but WHY are big things famous?
    > People like them.
    Winnie: Wait. Big things are famous because people like big things, and
      people like big things because big things are famous. That's a CIRCLE!

    -- LOBSTER 34 MILES --
    (A cow watches you go by.)
    Winnie: COW! You said people like big things. And that cow is big. So do
      people like that cow?
    > yes
    Winnie: I'm telling Grandma.

    -- LOBSTER 32 MILES --
    Winnie: I have a new question. Why is the lobster so big?
    > quit

    (You turn up the radio for 32 miles.)

    -- THE LOBSTER --
    (It is thirty-five feet long and very red. Grandma is waiting under the left
      claw. Winnie climbs onto a picnic table.)

    Winnie: Sit down, Grandma. I'm going to explain the whole universe.

    [mile 36] In the beginning, people like big things, so big things are famous.
    [mile 38] And so people like big things.
    [mile 34] So people like that cow, too. I asked.
    [mile 40] Also, people like big things, and THAT, Grandma, is why there is a
      giant lobster.

    Winnie: One part is a circle, so it never runs out. Big things are famous
      because people like big things, and people like big things because big
      things are famous.
    Winnie: And that's everything. The end.
    Grandma: Seventy-one years, and nobody ever told me.

Each answer takes two miles, and so does an empty line. Help, asking her back, taking something back
and a line that she can't use take none. Each step of her speech names the mile at which you said
it. She knows a little grammar and no more. What she can't parse she repeats in quotes, and if she
mishears you, `oops` is free.

### Answering a why
| Type | To |
|-|-|
| `the town is poor` | give a reason |
| `the town is poor and tourists have money` | give two reasons |
| `the town is poor because the fish left` | give a reason, and the reason for that |
| `all red things are lucky` | give a rule, which she'll try on something |
| `I don't know`, `just because`, `I said so`, `ask Grandma` | close a question without a cause |
| an empty line, `help` or `quit` | say nothing, see some hints, or skip to the lobster |

### Answering a guess
When she tries one of your reasons on something by the road, that's a *guess*. Your yes or no is a
*verdict*. If a line is no clear yes or no, or is both, as in `right, cows can't fly`, she asks
again.

| Type | To |
|-|-|
| `yes` or `no` | give your verdict |
| `no, because it is a truck`, `no it isn't because it's old` | give a reason with it |
| `no, but I don't know why` | give it with no reason for her to ask about |
| `maybe`, `maybe not`, `it might` | leave her guess open |

### Asking her back
At any question, you can ask `why is the town poor?` to hear what you've told her about that. At a
why, `what do you think?`, `why do you think?` or `you tell me` gets her own *idea*, which you
answer as you would a guess. She borrows it from something that you said about another subject:

    Winnie: Okay, but WHY are trucks slow?
    > What do YOU think?
    Winnie: You said cows are slow because cows are heavy. Is it because trucks
      are heavy?
    > Yes, because they carry rocks.
    Winnie: I'm a SCIENTIST.

A yes makes it her answer, and she takes the credit at Grandma's. After a no she won't offer it for
that question again, and `no, because they are old` gives your own answer in its place.

### Taking something back
| Type | To |
|-|-|
| `oops`, `oops I was wrong` | take back your last answer, or undo it if it denied her claim |
| `take that back`, `please take that back` | the same, or take back the claim that she has just quoted at you, or borrowed |
| `No. I take it back.`, `Fine, take that back` | the same. Any yes or no, "fine" or "alright" may come before a way to take back |
| `take back the town is poor` | take back an older claim, one at a time |
| `it isn't`, `no they don't`, `the town isn't anymore`, `it still is` | deny the claim that she asks about, which takes it back. If this agrees with the claim, it's "just because" |
| `no wait, I mean the town is poor` | replace what you've just said |

You can also correct yourself in one line:

    Winnie: Huh. Why is the town rich?
    > No wait, I mean the town is poor.
    Winnie: Okay. I'm un-knowing the part where the town is rich.

She hears the rest as your answer to the question that you had just answered, which may be a guess
or an idea, and it takes two miles as any answer does. You can correct a correction, or take it back
by `oops`, which doesn't bring back what it replaced.

## What she mishears
She goes by the words, and not by their sense. **When she mishears, her speech can have a step that
you never meant, or lose one that you did.** These are the cases that are known.

She can take a line to mean something else:
- `Yes, but that's not why` accepts her idea.
- `It isn't poor because A, it's poor because B` is a denial, and loses B. So is a short answer
  about someone else, as in `I don't, but B` when she asks why people like lobsters.
- She hears a verdict backwards after `none of the cows can fly`, so a cow that flies agrees with
  it.
- `Okay, it depends` is a yes to a guess.

She can take back or correct the wrong thing, or nothing:
- `No, I meant ...` is no correction, and `undo that` and `I never said that` take nothing back. At
  a why, they become reasons.
- `Take it back: the town is poor` takes back the last answer, whatever it names. So does `Never
  mind, it's complicated`.
- A result of her question can't be taken back by name. After `It's poor, so people moved. The fish
  left.`, she answers `take back people moved` with "You never said that".
- A correction answers her earlier question. So the "it" of `no wait, I mean it's poor` points to
  that, and `no wait, I mean yes`, as your first reply to a guess, costs you the answer before it.
- If you gave one of her own questions as a reason, she says that she's un-knowing it when you take
  it back, but still tells Grandma your answer to it.

She can find a reason where you gave none. Each of these becomes one:
- `, even though ...`, `, unless ...` or `, which is ...` after a reason.
- A last `, though` after a cause that you ruled out.
- Some questions of yours, such as `Did the fish leave?`
- `it wasnt` and `they werent`, with no apostrophe.

She can get the words wrong:
- She confuses "here" with "there", and "this" with "that".
- She misreads "they'd spent" as "they would spent", and "it's lost its fish" as having an "is".
- She makes up verb forms, such as "agreeds".
- She misses a circle that's in other words, as when the town is poor because it's broke.
- She drops emoji and signs such as "&", and misses the "because" of `the fish left...because B`.

The next section gives the limits of each thing that she does understand.

## The fine points of her grammar
You can play without these. NOTES.md has the remaining rules.

### Not knowing
She goes by a list of phrases for "I don't know", and takes any other wording as a reason. The list
is: (I) don't know, dunno, idk, (I have) no idea, (I have) no clue, (I'm) not sure, I forget,
I forgot, I can't remember, I don't remember, who knows, nobody knows, no one knows, beats me, it's
a mystery, don't ask me, and (that's a) good question. Beside a real reason, she drops the phrase,
and any other way to close a question. Alone after a later "because", it closes the claim before it.

### Hedges, tags and titles
She skips "maybe", "perhaps", "probably", "I think", "I mean", "I guess", "I suppose" and "well," at
the start of any reason, and after a comma at its end.

She hears a line just as she does without its tag, at a why, a guess or an idea. A tag comes after a
claim or a short answer, and is set apart by punctuation. This list is the limit:
- "You see".
- "Right?", with its question mark.
- A helping verb and a pronoun, with or without "not", as in `people like lobsters, don't they?`

The period of Mr., Mrs., Ms., Dr., St. or Mt. doesn't end a sentence, and she prints the title with
its capital and period. These six are the limit: the period of any other abbreviation ends one.

### Pronouns
A pronoun points to the sentence before it, or to her question if there's none. There's one
exception: where her question names the lobster, the "it" of "built it" is the lobster, and a "they"
just before "built it" stays "they". Those very words are the limit. In "the town wanted tourists,
so they made it", she takes it that tourists made the town, so name the lobster there.

"Its", "their", "his" and "her" point wherever "it", "they", "he" and "she" would, and stay as you
said them where those would. She goes by number, and not by sense, so that can be wrong. "He" and
"she", and so "his" and "her", only ever mean the subject before them, and only if it's one thing.
After `Grandma helps Grandpa`, she takes `he can't walk` and `his legs hurt` to be about Grandma,
and after `people love the mayor` she leaves them as they are. After a verb, she names an owner only
for an "its" that opens the object and can't mean the subject, as in `people like its claws`.

"Mine" is a noun after "the", "a", an owner or the like, as in `a gold mine`. Otherwise it means
yours, so she mishears `mine workers left`.

### Two verbs
A verb after "and" starts a second claim only if it can't go with anything but the subject, as in
`people stop and buy food` and `signs make people stop and are cheap`. She keeps one claim if the
words before it may have another verb of its form, as in `signs make tourists stop and buy food`,
`people will stop and eat` and `people hate foxes that come and eat chickens`, or have a word such
as "rarely" or "no" before their verb. The limit is that she goes by those words alone. So `cows can
swim and have legs` is one claim too, and you have to say the subject again to make it two. And she
misses a verb that she doesn't know if nothing such as "to", "that" or "make" leads to it, so `signs
have people linger and buy food` is two.

### Results and purposes
"So" can lead to a result or to a purpose, and the words can't always settle which:

| Line | She takes it that |
|-|-|
| `the fish left so people moved` | the fish leaving explains the moving |
| `people stop so they can eat` | the eating explains the stopping. Before "can", "will" and the like, a plain "so" gives a purpose, unless it follows a comma |
| `the fish left so people can't work` | the fish leaving explains the rest. Before "can't" or "couldn't", a plain "so" gives a result, unless nothing comes before it, or only her question with no comma or period |
| `they hide so that we can't see them` | our not seeing them explains the hiding. "So that" marks a purpose |
| `cows are heavy, that's why they can't fly` | the weight explains the rest. "That's why", "which is why" and "therefore" always give a result, and so does "and now" before her question |
| `A because B so C` | B explains C, and C explains A. If you mean that C is a result of A, say `B, so A, so C` |

The limit is that "they hide so we can't see them" is heard as a result, so say "so that" there. So
is any "so" before what looks like a sentence, as in "it got so small people left".

### Saying her question again
You can end a reason with the claim that she asked about. To "why can't cows fly?", `they are heavy
so they can't fly` and `because they are heavy, they can't fly` give just the one reason. You
can open with it too, as in `They can't fly. They are heavy.` or `they can't fly since they are
heavy`. But `they can't fly, so they walk` only says what it leads to, and she asks again.

### Ruling a cause out
`it's not because the fish left, it's because the factory closed` rules out one cause and gives
another, but `it's not, because ...` denies her claim. `I don't think it's because the fish left, or
because hay is dull` rules out both causes and gives none. To her idea, it's a no.

To rule a cause out, put the "not" by its "because", as in `it's not because ...` or `I don't think
it's because ...`. It lasts as far as its punctuation or its "but", and an "or" or a "nor" carries
it on. That's the limit: she mishears `I don't think it's poor because people are lazy`, and takes
the B of `not because A, B, or C` for a reason.

### Remarks
After a yes or a no, to an idea or a guess, a remark adds nothing, so `no, that's silly. They are
heavy` gives just the one reason. Words can't always tell a remark from a reason, so this list is
the limit. A remark is a whole sentence that's one of these:
- "That is" or "you are", with right, wrong, true, correct, silly, ridiculous, smart or close.
- "That is", with a good idea, a good guess or a good try.
- "It is true", "it is something else", "that makes sense", "that makes no sense" or "you got it".

It may be contracted, may have a "not", and may have "so", "very", "really" or "exactly" in it.
`no, it's silly` and `no, that's a cow` give a reason, and so does `no, because that's silly`.

To an idea, a remark with right, true or correct is a yes, and so is `you got it`. One with wrong is
a no. A "not" turns a yes into a no, and `that's not wrong` is neither. She asks again after any
other remark on its own, and after both answers, as in `yes, that's wrong`. To a guess, a remark is
never a verdict and never changes one, since it may be about the claim that she quoted.

### Corrections
A correction opens in one of these ways, whatever the case and punctuation, and has more words after
that. This list is the limit:
- "I meant" or "I meant to say".
- "Oops", "sorry", "wait" or "no wait", and then either of those, or "I mean".

Any other "I meant to", as in `I meant to pay them`, is no correction. Nor is `because I meant it`,
or a bare `oops, I mean`, which is just `oops`.

## What's proved
The compiler proves the rules below for every possible ride. They cover what she does with a line
once she has understood it. They don't show that she understood you, or that she prints what she has
worked out, and both of those are only tested. Two claims count as the same if she takes them to be.
- **Each line.** She learns all that an answer said, and nothing else, with the mile that it was
  said at. Only taking back or a correction makes her forget. An answer, a yes, a no, a maybe or an
  empty line takes two miles, in a correction too, and nothing else takes any.
- **What stands.** An answer *stands* just if it explains one of her own questions or a yes or a no
  to a guess, directly or through other answers. An answer to a why stands when you give it, and
  hearing more never makes one fall.
- **Her speech.** Its steps are just the answers that stand, each of them once.
- **Circles.** A circle that she finds is a closed loop, and each of its steps is in her memory. She
  misses no loop that runs through your latest line, and none among the steps of her speech.
- **Her whys.** She never asks why about a claim that has an answer in her memory, and answering
  puts one there. She picks the open claim whose subject has the fewest answers, or else the next of
  her own questions. If you reopen a why by a correction or by undoing a denial, she doesn't pick
  afresh. She has a question for you until the whys or the miles run out. That the newest claim wins
  a tie, and that no line but `quit` cuts the ride short, are only tested.
- **Her guesses.** She guesses only from a claim that stands, and never at one that has already come
  up as a cause or an effect. A guess has no "not" on its verb. Nor is there a "no", a "nothing" or
  the like in its subject or after its verb, except after "that", "who" or "which".
- **Verdicts.** A yes to a guess is stored as agreeing with her and a no as objecting, or the other
  way round if she guessed from a claim with a "not". Nothing else is stored as a verdict.
- **Her ideas.** To ask for one changes only her question. She borrows only a claim that stands.
  - An idea has no "not" on its verb. Neither it nor its opposite is her question, or has already
    come up as a cause or an effect.
  - She doesn't offer one that you've turned down for that question, unless you take back or correct
    that line.
  - A yes stores the idea as the answer to her why, and nothing else is stored as her idea. A no
    stores no answer but what you gave with it, and a maybe stores nothing.
- **Asking her why.** It changes nothing. She looks up just the answers about that claim that stand,
  in the order that she heard them.
- **Taking back.** To take back a claim, or to deny the one that she asks about, removes just the
  answers that give it as a reason, and the verdicts that say it or were guessed from it.
  - Right after a denial that removed something, `oops` or `take that back` restores her memory and
    her question. Help, a why, a line that she can't use or asking for her idea may come in between.
    But while her idea is waiting, `take that back` takes back the claim that she borrowed.
  - At any other time, `oops` removes just your last line that stands, which may be a no to an idea.
- **Corrections.** A correction puts back the memory and the question that she had before your last
  try at an answer. She then hears the rest as she does any line, at the current mile. She loses
  only what that one try said. If it was a denial, the claim comes back, but nothing else that you
  took back does. Right after any other taking back, a correction replaces nothing.
- **Crashes.** No index, range or requirement in this project's code can fail, and working out what
  a line means always comes to an end.

## What's checked at run time
The program stops with a panic if one of these fails. No input is known to do that.
- That there's enough stack and memory. A line's 50 words keep the stack shallow, and test/run.sh
  plays the longest ride, and one that's full of pronouns.
- That no index or range fails inside the libraries that it uses, such as the one that wraps lines.
- That each step has a place in her speech. This is proved too, but the sort still checks it.

## What's only tested
Tests try all the rest on examples. Many build their lines from parts, and draw those at random.
- **Whole rides.** Drawn rides are compared with a plain model, in src/model.tests, whose driver
  makes eight claims in a few shapes of line. It checks each question, each circle that she recites,
  when she may guess, each idea, each reply to a why, which claim `take that back` means, what a
  correction replaces, and the words, direction and sign of each printed step of her speech.
- **Her English.** Tests cover how she parses a claim, what its subject is, when two wordings are
  the same claim, and all that she prints. That includes titles, singular nouns, which "mine" is a
  noun, and that a word stays on its side of a "not".
- **Pronouns.** Tests check where a pronoun points, and that "its", "their", "his" and "her" point
  there too. They check what "built it" is about, and that no claim grows without end.
- **Reasons.** Tests check which claim a "because" or a "so" is about, and whether a verb after
  "and" starts a second claim. They check that "that's why" and the like work as ", so" does, and
  that an "if" keeps its condition.
- **Words that are no reason.** Tests check that a short answer or a way to close a question never
  becomes a reason, and that the words before a "because" add none and deny nothing. They check that
  hedges such as "I think" and "I mean" are skipped, and that a tag changes nothing.
- **Her question, said again.** Tests check that opening or ending a reason with it makes no circle,
  and that its results are no answer.
- **Causes that you rule out.** Tests check that one never becomes a reason, costs none beside it,
  takes nothing back and is no verdict on a guess.
- **Verdicts and remarks.** Tests check that she hears a yes or a no only if you gave one, and not
  if you said maybe or both. They check that a remark, or the same verdict again, adds no reason and
  loses none, and which remarks are a yes or a no to an idea.
- **Guesses, ideas and asking her back.** Tests check which lines ask her back, and which claim your
  why is about. They check that she has a guess or an idea when there's one to have, which she
  prefers, which claims she may borrow, and how she moves one onto her subject. They also check that
  saying her idea back, or ruling it out, makes no circle and no reason of it.
- **Taking back and corrections.** Tests check which lines are a denial, an `oops` or a correction,
  and which claim "take back" names. They check that a yes, a no or a "fine" before a way to take
  back works as "No," does, that `wait, I mean help` and the like replace nothing, and
  that the words that open a correction never become a reason.
- **The end of the ride.** Tests check the order of her speech, and that it's printed at the
  lobster, after `quit` and at the end of the input. If the input can't be read, there's no speech.
- **Safety.** Tests check that her searches for circles and for what stands come to an end, and that
  no input sends control characters to the terminal.

## Working on it
`stet test` runs the tests, and `stet prove` checks the proofs. NOTES.md has the rules that must
always hold. The code is in src/, and these are the places to start:

| For | Read |
|-|-|
| playing one line | game.stet, and then ride.stet and memory.stet |
| what kind of line it is | reply.stet, rewrites.stet, taking_back.stet and correction.stet |
| an answer to a why | sifting.stet, restated.stet, layers.stet and reasons.stet |
| a yes or a no | verdict.stet, and then guess_verdict.stet or idea_verdict.stet |
| her grammar and word lists | words.stet, chatter.stet, clause_ends.stet, clause.stet and fact.stet |
| what she thinks of | guess.stet, idea.stet and circle.stet |
| what she says | voice.stet, speech.stet and arrival.stet |

The tests of each subject are beside its module, and main.tests has whole rides. They play by the
helpers in driving.tests, and share the word lists in phrasebook.tests. Those lists, model.tests,
english.tests and the spec functions repeat the code on purpose, so don't merge them with it.
