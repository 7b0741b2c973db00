# Why Is There a Lobster

It's forty miles to the giant lobster, and Winnie, who is five, wants to know why it's there. She
remembers every because, spots circles, and tries your reasons on passing cows and trucks. When you
arrive, she explains the whole universe to Grandma.

    stet build
    tmp/main

Type one short English sentence on each line. Part of a ride, with your lines marked `>`:

    Winnie: Why is there a giant lobster?
    > Because people like big things.
    Winnie: Huh. Why do people like big things?
    > They are famous.
    Winnie: Okay, but WHY are big things famous?
    > People like them.
    Winnie: Wait. Big things are famous because people like big things, and
      people like big things because big things are famous. That's a CIRCLE!
    (A cow watches you go by.)
    Winnie: COW! You said people like big things. And that cow is big. So do
      people like that cow?

| Type | To |
|-|-|
| `the town is poor and tourists have money` | give two reasons |
| `the town is poor because the fish left` | give a reason, and the reason for that |
| `all red things are lucky` | give a rule, which she'll try on something |
| `yes`, `no` or `no, because it is a truck` | answer one of her guesses. If it's no clear yes or no, or it's both, she asks again |
| `maybe`, `maybe not`, `it might` | leave her guess open |
| `I don't know`, `just because`, `I said so`, `ask Grandma` | close a question without a cause |
| `it isn't`, `no they don't`, `they can` | take back the claim that she asks about, if this goes against it, or else say "just because" |
| `oops` | take back your last answer |
| `take that back` | the same, or take back the claim that she has just quoted at you |
| `take back the town is poor` | take back an older claim |
| an empty line, `help` or `quit` | say nothing, see these hints, or skip to the lobster |

Each step of her speech names the mile at which you said it. She knows a little grammar and no
more: what she can't parse she repeats in quotes, and if she mishears you, `oops` is free.

She goes by a list of phrases for "I don't know", and takes any other wording as a reason. The list
is: (I) don't know, dunno, idk, (I have) no idea, (I have) no clue, (I'm) not sure, I forget,
I forgot, I can't remember, I don't remember, who knows, nobody knows, no one knows, beats me, it's
a mystery, don't ask me, and (that's a) good question. Beside a real reason, she drops the phrase.

She skips "maybe", "perhaps", "probably", "I think", "I guess", "I suppose" and "well," at the start
of any reason.

The period of Mr., Mrs., Ms., Dr., St. or Mt. doesn't end a sentence, and she prints the title with
its capital and period. These six are the limit: the period of any other abbreviation ends one.

## What's proved
These are about the claims as she understood them.
- A circle that she finds is a closed loop, and each of its steps is in her memory.
- She never asks why about a claim that has an answer in her memory, and answering puts one there.
  She never guesses at a claim that has already come up.
- She learns all that an answer said, and nothing else. Answering and driving on make her forget
  nothing, and taking back removes only what it matches.
- When she asks why, no unanswered claim that still stands is less explained.
- Every step of her speech is in her memory, and every answer that still stands is one step.
- She asks nothing more on the road once the miles run out.

## What's only tested
- Her English: parsing, pronouns, when two wordings are the same claim, and all that she prints.
- That a short answer or a phrase for "I don't know" never becomes a reason, and that she reports a
  yes or a no only if you gave one, and not if you said maybe or both. These, hedges, titles and
  singular nouns are tried on wordings that are built from their parts.
- That she finds every circle, which answers a retraction matches, and which still stand after it.
  Whole rides are compared with a plain model for these.
- How she scores a claim as explained, her guesses, and the order of her speech.
- That no input crashes the program or sends control characters to the terminal.
