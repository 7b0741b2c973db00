# Why Is There a Lobster

It's forty miles to the giant lobster, and Winnie, who is five, wants to know why it's there. She
remembers every because, spots circles, and tries your reasons on passing cows and trucks. When you
arrive, she explains the whole universe to Grandma.

    stet build
    tmp/main

Type one short English sentence on each line. Part of a ride, with your lines marked `>`:

    Winnie: Why is there a giant lobster?
    > Because people like big things.
    Winnie: Huh. Why do people like big things?
    > They are famous.
    Winnie: Okay, but WHY are big things famous?
    > People like them.
    Winnie: Wait. Big things are famous because people like big things, and
      people like big things because big things are famous. That's a CIRCLE!
    (A cow watches you go by.)
    Winnie: COW! You said people like big things. And that cow is big. So do
      people like that cow?

| Type | To |
|-|-|
| `the town is poor and tourists have money` | give two reasons |
| `the town is poor because the fish left` | give a reason, and the reason for that |
| `it's not because the fish left, it's because the factory closed` | rule out one cause, and give another. `it's not, because ...` denies her claim |
| `I don't think it's because the fish left, or because hay is dull` | rule out both causes, and give none. To her idea, it's a no |
| `all red things are lucky` | give a rule, which she'll try on something |
| `yes`, `no`, `no, because it is a truck` or `no it isn't because it's old` | answer one of her guesses. If it's no clear yes or no, or it's both, as in `right, cows can't fly`, she asks again |
| `no, but I don't know why` | answer her guess, with no reason for her to ask about |
| `maybe`, `maybe not`, `it might` | leave her guess open |
| `why is the town poor?` | hear what you've told her about that, at any question |
| `what do you think?`, `why do you think?`, `you tell me` | get her own idea about her why, and then answer that as you would a guess |
| `I don't know`, `just because`, `I said so`, `ask Grandma` | close a question without a cause |
| `it isn't`, `no they don't`, `the town isn't anymore`, `it still is` | take back the claim that she asks about, if this goes against it, or else say "just because" |
| `no wait, I mean the town is poor` | replace what you've just said |
| `oops`, `oops I was wrong` | take back your last answer, or undo it if it denied her claim |
| `take that back`, `please take that back` | the same, or take back the claim that she has just quoted at you, or borrowed |
| `No. I take it back.`, `Fine, take that back` | the same. Any yes or no, "fine" or "alright" may come before a way to take back |
| `take back the town is poor` | take back an older claim, one at a time |
| an empty line, `help` or `quit` | say nothing, see these hints, or skip to the lobster |

Each step of her speech names the mile at which you said it. She knows a little grammar and no
more: what she can't parse she repeats in quotes, and if she mishears you, `oops` is free.

You can correct yourself in one line:

    Winnie: Huh. Why is the town rich?
    > No wait, I mean the town is poor.
    Winnie: Okay. I'm un-knowing the part where the town is rich.

She hears the rest as your answer to the question that you had just answered, which may be a guess
or an idea, and it takes two miles as any answer does. You can correct a correction, or take it back
by `oops`, which doesn't bring back what it replaced. This list is the limit. A correction opens in
one of these ways, whatever the case and punctuation, and has more words after that:
- "I meant" or "I meant to say".
- "Oops", "sorry", "wait" or "no wait", and then either of those, or "I mean".

Any other "I meant to", as in `I meant to pay them`, is no correction. Nor is `because I meant it`,
or a bare `oops, I mean`, which is just `oops`.

Asking her back takes no miles. For an idea, she borrows something that you said about another
subject:

    Winnie: Okay, but WHY are trucks slow?
    > What do YOU think?
    Winnie: You said cows are slow because cows are heavy. Is it because trucks
      are heavy?
    > Yes, because they carry rocks.
    Winnie: I'm a SCIENTIST.

A yes makes it her answer, and she takes the credit at Grandma's. After a no she won't offer it for
that question again, and `no, because they are old` gives your own answer in its place.

After a yes or a no, to an idea or a guess, a remark adds nothing, so `no, that's silly. They are
heavy` gives just the one reason. Words can't always tell a remark from a reason, so this list is
the limit. A remark is a whole sentence that's one of these:
- "That is" or "you are", with right, wrong, true, correct, silly, ridiculous, smart or close.
- "That is", with a good idea, a good guess or a good try.
- "It is true", "it is something else", "that makes sense", "that makes no sense" or "you got it".

It may be contracted, may have a "not", and may have "so", "very", "really" or "exactly" in it.
`no, it's silly` and `no, that's a cow` give a reason, and so does `no, because that's silly`.

To an idea, a remark with right, true or correct is a yes, and so is `you got it`. One with wrong is
a no. A "not" turns a yes into a no, and `that's not wrong` is neither. She asks again after any
other remark on its own, and after both answers, as in `yes, that's wrong`. To a guess, a remark is
never a verdict and never changes one, since it may be about the claim that she quoted.

"So" can lead to a result or to a purpose, and the words can't always settle which:

| Line | She takes it that |
|-|-|
| `the fish left so people moved` | the fish leaving explains the moving |
| `people stop so they can eat` | the eating explains the stopping. Before "can", "will" and the like, a plain "so" gives a purpose, unless it follows a comma |
| `the fish left so people can't work` | the fish leaving explains the rest. Before "can't" or "couldn't", a plain "so" gives a result, unless nothing comes before it, or only her question with no comma or period |
| `they hide so that we can't see them` | our not seeing them explains the hiding. "So that" marks a purpose |
| `cows are heavy, that's why they can't fly` | the weight explains the rest. "That's why", "which is why" and "therefore" always give a result, and so does "and now" before her question |
| `A because B so C` | B explains C, and C explains A. If you mean that C is a result of A, say `B, so A, so C` |

The limit is that "they hide so we can't see them" is heard as a result, so say "so that" there. So
is any "so" before what looks like a sentence, as in "it got so small people left".

A verb after "and" starts a second claim only if it can't go with anything but the subject, as in
`people stop and buy food` and `signs make people stop and are cheap`. She keeps one claim if the
words before it may have another verb of its form, as in `signs make tourists stop and buy food`,
`people will stop and eat` and `people hate foxes that come and eat chickens`, or have a word such
as "rarely" or "no" before their verb. The limit is that she goes by those words alone. So `cows can
swim and have legs` is one claim too, and you have to say the subject again to make it two. And she
misses a verb that she doesn't know if nothing such as "to", "that" or "make" leads to it, so `signs
have people linger and buy food` is two.

You can end a reason with the claim that she asked about. To "why can't cows fly?", `they are heavy
so they can't fly` and `because they are heavy, they can't fly` give just the one reason. You
can open with it too, as in `They can't fly. They are heavy.` or `they can't fly since they are
heavy`. But `they can't fly, so they walk` only says what it leads to, and she asks again.

A pronoun points to the sentence before it, or to her question if there's none. There's one
exception: where her question names the lobster, the "it" of "built it" is the lobster, and a "they"
just before "built it" stays "they". Those very words are the limit. In "the town wanted tourists,
so they made it", she takes it that tourists made the town, so name the lobster there.

"Its", "their", "his" and "her" point wherever "it", "they", "he" and "she" would, and stay as you
said them where those would. She goes by number, and not by sense, so that can be wrong. "He" and
"she", and so "his" and "her", only ever mean the subject before them, and only if it's one thing.
After `Grandma helps Grandpa`, she takes `he can't walk` and `his legs hurt` to be about Grandma,
and after `people love the mayor` she leaves them as they are. After a verb, she names an owner only
for an "its" that opens the object and can't mean the subject, as in `people like its claws`.

"Mine" is a noun after "the", "a", an owner or the like, as in `a gold mine`. Otherwise it means
yours, so she mishears `mine workers left`.

To rule a cause out, put the "not" by its "because", as in `it's not because ...` or `I don't think
it's because ...`. It lasts as far as its punctuation or its "but", and an "or" or a "nor" carries
it on. That's the limit: she mishears `I don't think it's poor because people are lazy`, and takes
the B of `not because A, B, or C` for a reason.

She goes by a list of phrases for "I don't know", and takes any other wording as a reason. The list
is: (I) don't know, dunno, idk, (I have) no idea, (I have) no clue, (I'm) not sure, I forget,
I forgot, I can't remember, I don't remember, who knows, nobody knows, no one knows, beats me, it's
a mystery, don't ask me, and (that's a) good question. Beside a real reason, she drops the phrase,
and any other way to close a question. Alone after a later "because", it closes the claim before it.

She skips "maybe", "perhaps", "probably", "I think", "I mean", "I guess", "I suppose" and "well," at
the start of any reason, and after a comma at its end.

She hears a line just as she does without its tag, at a why, a guess or an idea. A tag comes after a
claim or a short answer, and is set apart by punctuation. This list is the limit:
- "You see".
- "Right?", with its question mark.
- A helping verb and a pronoun, with or without "not", as in `people like lobsters, don't they?`

The period of Mr., Mrs., Ms., Dr., St. or Mt. doesn't end a sentence, and she prints the title with
its capital and period. These six are the limit: the period of any other abbreviation ends one.

## What's proved
The proofs cover what she does with a line once she has understood it. They don't show that she
understood you, or that she prints what she has worked out. Both are only tested, and REVIEWS.md has
lines that she mishears. Two claims count as the same if she takes them to be.
- **Each line.** She learns all that an answer said, and nothing else, with the mile that it was
  said at. Only taking back or a correction makes her forget. An answer, a yes, a no, a maybe or an
  empty line takes two miles, in a correction too, and nothing else takes any.
- **What stands.** An answer *stands* just if it explains one of her own questions or a yes or a no
  to a guess, directly or through other answers. An answer to a why stands when you give it, and
  hearing more never makes one fall.
- **Her speech.** Its steps are just the answers that stand, each of them once.
- **Circles.** A circle that she finds is a closed loop, and each of its steps is in her memory. She
  misses no loop that runs through your latest line, and none among the steps of her speech.
- **Her whys.** She never asks why about a claim that has an answer in her memory, and answering
  puts one there. She picks the open claim whose subject has the fewest answers, or else the next of
  her own questions. If you reopen a why by a correction or by undoing a denial, she doesn't pick
  afresh. She has a question for you until the whys or the miles run out. That the newest claim wins
  a tie, and that no line but `quit` cuts the ride short, are only tested.
- **Her guesses.** She guesses only from a claim that stands, and never at one that has already come
  up as a cause or an effect. A guess has no "not" on its verb. Nor is there a "no", a "nothing" or
  the like in its subject or after its verb, except after "that", "who" or "which".
- **Verdicts.** A yes to a guess is stored as agreeing with her and a no as objecting, or the other
  way round if she guessed from a claim with a "not". Nothing else is stored as a verdict.
- **Her ideas.** To ask for one changes only her question. She borrows only a claim that stands.
  - An idea has no "not" on its verb. Neither it nor its opposite is her question, or has already
    come up as a cause or an effect.
  - She doesn't offer one that you've turned down for that question, unless you take back or correct
    that line.
  - A yes stores the idea as the answer to her why, and nothing else is stored as her idea. A no
    stores no answer but what you gave with it, and a maybe stores nothing.
- **Asking her why.** It changes nothing. She looks up just the answers about that claim that stand,
  in the order that she heard them.
- **Taking back.** To take back a claim, or to deny the one that she asks about, removes just the
  answers that give it as a reason, and the verdicts that say it or were guessed from it.
  - Right after a denial that removed something, `oops` or `take that back` restores her memory and
    her question. Help, a why, a line that she can't use or asking for her idea may come in between.
    But while her idea is waiting, `take that back` takes back the claim that she borrowed.
  - At any other time, `oops` removes just your last line that stands, which may be a no to an idea.
- **Corrections.** A correction puts back the memory and the question that she had before your last
  try at an answer. She then hears the rest as she does any line, at the current mile. She loses
  only what that one try said. If it was a denial, the claim comes back, but nothing else that you
  took back does. Right after any other taking back, a correction replaces nothing.
- **Crashes.** No index, range or requirement in this project's code can fail, and working out what
  a line means always comes to an end.

## What's checked at run time
The program stops with a panic if one of these fails. No input is known to do that.
- That there's enough stack and memory. A line's 50 words keep the stack shallow, and test/run.sh
  plays the longest ride, and one that's full of pronouns.
- That no index or range fails inside the libraries that it uses, such as the one that wraps lines.
- That each step has a place in her speech. This is proved too, but the sort still checks it.

## What's only tested
- Her English: parsing, pronouns, which claim a "because" or a "so" is about, what a claim's subject
  is, when two wordings are the same claim, and all that she prints.
- Drawn rides are compared with a plain model, in src/model.tests, whose driver makes eight claims
  in a few shapes of line. It checks each question, each circle that she recites, when she may
  guess, each idea, each reply to a why, which claim `take that back` means, what a correction
  replaces, and the words, direction and sign of each printed step of her speech.
- That a short answer or a way to close a question never becomes a reason, and that she hears a
  yes or a no only if you gave one, and not if you said maybe or both. These, denials, hedges,
  titles and singular nouns are tried on wordings that are built from their parts.
- That opening or ending a reason with her question makes no circle, that its results are no answer,
  that ruling out a cause takes nothing back and is no verdict, and that saying a verdict again adds
  no reason and loses none. These are tried in the same way.
- That a cause that's ruled out never becomes a reason, and costs none beside it. This is tried on
  drawn lines, after a why, a guess and an idea.
- That a yes, a no or a "fine" before a way to take back works as "No," does.
- That "its", "their", "his" and "her" point where their pronouns would, and which "mine" is a noun.
- Whether a verb after "and" starts a second claim.
- That a tag changes nothing. This is tried on tags that are drawn from their parts.
- Which lines are a denial or an `oops`, that "that's why" and the like work as ", so" does, and
  what "built it" is about.
- That the words before a "because" add no reason and deny nothing, that a word stays on its side of
  a "not", that an "if" keeps its condition, which claim "take back" names, and that pronouns can't
  make a claim grow without end.
- Which lines ask her back, which claim your why is about, and that saying her idea back, or ruling
  it out, makes no circle and no reason of it.
- That a remark never becomes a reason and never costs one, and which remarks are a yes or a no to
  an idea. These are tried on remarks and lines that are drawn from their parts.
- Which lines are corrections, and which of those replace nothing, such as `wait, I mean help`. That
  the words that open one never become a reason, which is tried on drawn lines, and that "I mean" is
  skipped as "I think" is.
- That she has a guess or an idea when there's one to have, which she prefers, which claims she may
  borrow, how she moves one onto her subject, and the order of her speech.
- That her searches for circles and for what stands come to an end, that the speech is printed
  at the lobster, after `quit` and at the end of the input, and that no input sends control
  characters to the terminal. If the input can't be read, there's no speech.
