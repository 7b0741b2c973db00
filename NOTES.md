# Notes

## Open questions about the spec
- Should the mishearings that README.md lists be mended? Several of them break the rules below, as
  "it wasnt" breaks rule 6. Until the owner asks for that, they stay as they are.

## Rules that must always hold
In these notes, "I" is the player and "she" is Winnie.

### The ride and her questions
1. Nothing that I type crashes the car, and the ride always ends with her speech.
2. She never asks again about something that I've answered, unless I took it back.
3. When she asks why, it's about the least explained claim.

### Her memory and her speech
4. She remembers every because until I take it back, and a remark never costs me a real reason that
   I gave beside it.
5. Every step of her speech to Grandma comes from something that I said, and didn't take back.
6. None of these ever turns up in her speech as a reason:
   - A short answer to a why.
   - A way to close a question.
   - A remark with my yes or no, unless I put "because" before it.
   - The words that open a correction.
   - A cause that I only rule out.
7. A tag never changes what she learns from a line.
8. A denial that takes a claim back, and then `oops`, leave her knowing just what she knew before.

### Circles
9. She calls my explanation a circle only when she can recite the loop, from things that I said. Her
   question never makes one by itself if it ends a reason, or opens one before "because", "since" or
   punctuation.

### Guesses, ideas and asking her back
10. She tells Grandma that I said yes or no to a guess only if I did, and never if I said maybe or
    both.
11. Her idea becomes a reason only if I say yes to it, or give it myself.
12. She never offers an idea again where I've turned it down, unless I took that back.
13. Asking her why changes nothing, and she answers only with what I said and didn't take back.

## Other rules
These add to SPEC.md and README.md.

### The ride
- Nothing is random or saved: the same answers make the same ride.
- The end of the input is the same as `quit`. Input that can't be read exits with 2.
- A line has at most 50 words, apart from its tags. She refuses a longer one whole, and looks for no
  tags in one with more than 100 words or runs of punctuation.

### Her questions
- A circular answer counts as an answer: she recites the loop, and keeps it. "I don't know" and
  "just because" count too.
- From mile 6, why there's a universe is one of her open questions. When her own questions run out,
  she sleeps until the lobster.
- If I contradict an earlier claim, she says so, and keeps both.

### Claims and their words
- Two wordings are the same claim if they differ only in case, small words such as "the", "really"
  and "probably", or a few synonyms such as "huge" and "big". A noun's number, tense and "not" all
  count. Where "is", "can" or the like stands doesn't, so "the town poor is" is "the town is poor".
- "It isn't just poor" doesn't deny or contradict "it's poor", and is no verdict on it. "It isn't
  always poor" denies it, as "not very" and "not all" do.
- A word before a "not" or a "never" stays there when she states the claim, as in "people just don't
  care" and "the town is still not rich". So it does in a why: "why do people just not care?"
- A number keeps its minus sign and its point.
- A verb after a comma goes by the same rule as one after "and". After "but", it's a second claim.
- "If something is big, people like it" is the rule "people like big things". That takes one word
  for the condition, perhaps after "very", "really" or "too", and an "it" or the like in the result.
  She quotes any other "if" or "when" whole.
- When she moves "are", "aren't" or "were" and a plural noun onto one thing, the noun becomes
  singular, with "a" or "an" unless it has "the", "no" or an owner. Other plurals stay, as in
  "afraid of dogs". She never makes a noun plural.

### Pronouns
- A pronoun stays as it is if it would stand for more than 500 bytes. So do "their" and the like, if
  they'd point to another pronoun, such as "they".
- For "built it", her question names the lobster if it has "the lobster", "a giant lobster's" or the
  like, but not "lobsters" or "the lobster shop". She calls it what her question did. To "why did
  the town build the lobster?", "they built it" only says her question again, and is no new claim.

### Padding, hedges and tags
- A pet name is padding unless a verb follows it, as in "honey is sweet". A last "Winnie" stays
  after "for", "loves" and the like.
- A yes or a no that opens a sentence, and is set apart from it, is no reason.
- A hedge such as "maybe" is also skipped just before a "because", and the "that" of "I think that"
  goes with it. Inside a reason it stays, as in "people like lobsters and maybe crabs". "Perhaps"
  counts wherever "maybe" does, so "perhaps I was wrong" takes something back too.
- A tag may end any sentence or clause of a line, may have a pet name after it, and may follow a way
  to close a question. Brackets, and punctuation with no space after it, set it apart too. With no
  question mark, "have it", "do that" and "has nothing" are no tags.
- A last helping verb and pronoun is no tag after only padding, a stock yes or no, "I don't know" or
  a question of mine, so "I don't know, do you?" is a question. To "no, right?" she asks again.

### Ways to close a question
- The ways to close a question are the phrases for "I don't know", "just because", "I said so", "ask
  Grandma", "when you're older", and a few wordings of each, such as "no reason" and "I'll tell you
  later". Each phrase for "I don't know" means the same with "really" or "honestly" added, or with
  "why", "that" or "about that" at its end, after a why or a guess.
- In an answer to a why, or in the reason for a verdict, a way to close a question is dropped beside
  a real reason, along with the padding around it, if it's set apart by punctuation, "and", "but",
  "though", "although" or "so". So is one that runs straight into "maybe" or "perhaps". Alone after
  a later "because", it closes the claim before it. "A, just because" has no later "because", and
  gives only A.
- Brackets, and punctuation with no space after it, set these apart too, as in "no idea...people
  like it". In any other line they divide nothing, and neither do "though" and "although".
- With "why" and more words, a way to close a question lasts until a `.`, `!`, `?` or `;`, or a
  comma with "but", "though" or "although". After an opening "Although", any comma ends it. A phrase
  for "I don't know" lasts as long with an excuse that has "I" or "me" in it, as in "I don't know
  because I wasn't there".
- If a line has only ways to close a question, the last one counts. To repeat her question's claim
  and then close the question is no circle.

### Causes, results and purposes
- In "A and B because C", C explains only B. So it does in "A, so B because C". But in "A and
  because B", B is one more reason for whatever A explains.
- Words that only lead into a "because" add nothing and deny nothing. They're "it", "that" or "this"
  with "is", "was", "must be" or the like, and a "just", "only" or "mostly" right before it. It
  takes a comma, as in "it was, because B", to make them a short answer.
- "Not just because B" and "not only because B" give B. The next "because" that's set apart gives a
  second reason for the same claim.
- In "A, so B", A explains B. But with "so that", or if B has "can", "will" or the like, B is the
  purpose of A, and explains it. Punctuation or "and" before such a plain "so" makes B a result
  again, and so does a "can't" or "couldn't" in B, unless A is missing or only repeats her question.
  After her question, it takes both punctuation, such as a comma or a period, and a "can't" or
  "couldn't" to make B a result.
- After a reason, "that's why", "which is why" and "therefore" are ", so", with or without
  punctuation, "and" or "so". So is "and now" before her question. Like ", so then", they never lead
  to a purpose. With nothing after them in their sentence, the first three add nothing. They stay
  inside a claim, as in "the town is therefore poor" and "people say that's why", and at the start
  of a line.

### Saying her question again
Q is the claim that she asked about.
- "A so Q", "A so that Q", "Because A, Q" and "Since A, Q" give only A, whatever shape A has. Q may
  be a short answer, or have a pronoun for something in her question. Whatever follows Q answers her
  question too, but in "A so Q, so C", Q explains C. She remembers that, and tells Grandma if C is
  ever given as a reason. "A and Q" and "Q, so Q" are still circles.
- "Q. A", "Q, A", "Q, and A" and "Q since A" give only A. After a comma or "since", A has to be a
  sentence, or start with "no" or "to", so "it's poor, small and old" and "it's poor since 1990" are
  each one claim. Q alone, "Q and A" and "Q but A" are circles.
- "Q, so C" and "Because Q, C" are no answer, even with a "because" for C, and she learns nothing
  from them. If another sentence answers or closes her question, she also remembers that Q explains
  C. A sentence that starts with "so" goes on with the results. "Q, so C, so Q" is a circle.

### Ruling a cause out
- She drops "not because B", as far as its punctuation or its "but", also with a lead-in such as "it
  wasn't", or with "really" beside the "not". After any other helping verb, the "not" goes with that
  verb, so "they don't because B" denies the claim that she asked about. So does "it's not, because
  B", with its comma.
- "I don't think it's because B" is "that's not because B", also with "believe" or "suppose", with
  "I doubt", or with another lead-in. To her idea it's a no, whatever B is, unless it has "I doubt".
  With a comma, "I don't think it is, because B" gives B.
- A "so", "though", "although", "I'm sure", "I know" or "I believe" just before "it's not because B"
  is dropped with it.
- What's ruled out goes on past a comma with "or" or "nor", and past a period with "nor" or "or
  because". "Neither because A nor because B" rules out both, and "not because A, because B, or
  because C" all three. If her idea is among them, she asks again after a yes.
- To rule a cause out is no verdict on a guess, so "yes, but not because B" is a plain yes. To "not
  because trucks are wet" or "yes, but not because they're wet", where that's her idea, she asks
  again.
- Right after a stock no, "it isn't because B" or "it's not because B" gives B, unless another
  "because" follows, or a "nor" or ", or". So does "it wasn't", if she asked with "was". "That's not
  because B" and "but it isn't because B" rule B out.

### Short answers and denials
- A short answer is a pronoun and a helping verb, with or without "not", perhaps with a yes or a no
  before it, or "really", "just" or "actually" in it. If it goes against the claim that she asked
  about, it denies that claim in full. If it agrees, it's "just because". A claim such as "there is
  no money" counts as having a "not". To a why, and in the reason for a verdict, a short answer may
  also have the subject of her question, a "still", or a last "anymore" or "any more". "No cows do"
  counts as having a "not".
- If a short answer has the wrong pronoun or helping verb, only its "not" counts, so "they don't"
  denies "the town is poor". But "it just is" and the like stay "just because", unless they echo the
  very verb that was denied.
- Beside a real reason, a short answer is dropped, unless it opens the line with a denial. Alone
  after a later "because", it's "just because".
- Her own questions can't be taken back, so `oops` after a denial of one takes back the last answer.

### Taking back
- A line that opens with "oops" is `oops`, whatever follows, unless it's a correction. A "please"
  changes no way to take back, but after a claim that's named, it's part of that claim.
- The yes or no before a way to take back may be any stock answer, "okay", "all right", or a remark
  that's a yes or a no to an idea, and there may be several. To a guess or an idea it may also be a
  short answer or the whole claim, but to a why, "It isn't. I take it back" is a denial. A bare
  "never" or "not" needs punctuation or an "I" after it, so "never forget that" takes nothing back.
- "Take back" names one claim, also after a colon or a comma. She refuses two at once. Of "A because
  B" she takes back B. "I lied" and "I was wrong" take nothing back after a "because". A pronoun in
  a claim that's named means what it did when those words last answered her.
- After "but at mile 40 you said ...", `take that back` means the last line.
- When a claim is taken back, the answers that only explained it leave her questions and her speech.
  They return if the claim is made again, so she doesn't ask twice.
- `oops` and `take that back` undo a denial until another line changes something or takes miles.
  Asking for her idea leaves that to `oops`, since `take that back` then means what she borrowed.
  Only the latest denial can be undone, and "take back" with a claim can't be. If a denial leaves
  her out of whys, the ride is over.

### Corrections
- To find my last try at an answer, a correction passes over an empty line, help and asking her
  back. If she has made a new guess since, that's dropped, as it is by `oops`.
- A correction undoes a denial whenever `oops` would, unless I've tried another answer since. After
  any other taking back, the rest is simply my answer. After `oops`, a maybe or a line that she
  couldn't use, a correction un-knows nothing.
- If she can't use the rest of a correction, she still un-knows what it replaces, and asks that
  question again. If the rest is help, `quit`, a question or a way to take back, it replaces
  nothing, and she hears it as a line of its own. But "what do you think?" does replace an answer.
  If the rest is a denial, it takes no miles, like any denial.
- Several openings in a row make one correction, and they count toward the line's 50 words. No
  padding may come before them. Punctuation makes no correction of "I meant: to pay them". The
  "that" of "I meant that the town is poor" is skipped wherever that of "I think that" is. After a
  bare "I meant" or "no wait, I mean", she asks again.

### Her guesses
- She makes up to four guesses, at least eight miles apart, from mile 34 until mile 8. The cow and
  the truck come first. She tries each claim once, and prefers one that really covers the thing. She
  makes no guess that would have a "no", "nothing" or the like in it, except after "that" or "who".
  So she doesn't guess from "cows have no wings".
- Agreeing with a guess explains it. Disagreeing makes a new claim for her to ask about.

### Verdicts
- The opening words are a verdict on a guess only if they're a whole stock answer, and then the line
  ends or goes on with punctuation (`. , ; : ! ? - —`), "because", "but", a pet name, or a sentence
  whose subject is "it", "he", "she", "they", "that" or "that truck". Padding such as "well" may
  come first. A short answer, or the whole claim said back, is a verdict too. To anything else she
  says "Is that a yes or a no?", even to "it's heavy so it can't fly" with no "no" before it.
- "OK", "okay", "probably" and "I guess" also lead into other answers, so a verdict after one wins.
  Otherwise it's a yes if the line ends or goes on with "because", "but", a pet name, or punctuation
  and then a remark or a sentence about "it" or the like, and has no "not" or "never" before its
  "because".
- "I don't think" is a stock no before "so", the whole claim, or a short answer with no "not". It
  may have "really" or "honestly" in it.
- She asks again if a stock yes or no is followed at once by a short answer, the whole claim or a
  stock answer that goes the other way. Later in the line, a stock answer or the whole claim does
  the same, unless it's a last "right?" or in a "because". So does a short answer with her own verb,
  before any other talk: "yes, but it isn't" is both, while "no, but it was" and "no, but you are"
  are noes.
- She asks again too if a stock yes or no is followed at once by the claim that she guessed from,
  and that goes the other way, as in "right, cows can't fly". After "but" or "because", it doesn't
  count.
- An answer to a guess is "maybe" if it opens with "maybe" or "perhaps", also after padding or "I
  don't know". So is a short answer with "might", "may" or "could", with or without "not", unless
  her question began with that verb. Either one overrules a verdict just before it, as in "yes,
  maybe". To "yes, it might be", or to a maybe after other talk, she asks again. A "maybe" that only
  leads into a reason leaves the verdict, as in "no, maybe it's too small". By rule 10, she still
  asks again after "no, it's too small, maybe".
- After a verdict, anything that alone would be the same verdict adds nothing. After "because", a
  short answer is still "just because", and the whole claim is still a circle, but "that's right"
  and "you're right" add nothing.
- A verdict stands if a phrase for "I don't know" follows it that has a "why" or comes after
  "because". With no real reason beside it, that closes the new claim if I went against her, and
  adds nothing if I agreed. "No, I don't know" and "okay, I don't know why" are "maybe".

### Remarks
- A remark may follow a verdict at once, as in "no you're silly", or be set apart by punctuation,
  "and", "but", "though" or "so". Its padding goes with it, as in "no, maybe that's silly, honey".
  "You've got it" counts as contracted. "That's silly and old" is one claim and no remark, and nor
  is her own claim said back, or the result of an "if".
- A remark before a verdict isn't dropped, so she asks again after "that's a good guess, but no". So
  she does after "okay, that's not a good idea", though "okay, that's silly" is a yes.
- A remark has a "because" before it if it comes right after "because" or "since", or is the B of
  "because A and B". After "because A", punctuation or "but" sets it apart again. In "No, it's old.
  That's silly because it's slow", both reasons explain the no.
- To an idea, "yes, because A, that's wrong" is both answers, and "yes, maybe that's right" is a
  maybe.

### Asking her back
- When I ask her why, she gives each answer that stands, oldest first, with its mile. Going against
  her guess is no answer.
- My why may open with padding, "so", "and" or one of her own openings, such as "Wait, go back". She
  reads it in her own words first, so "why are you tired?" is about me. If that claim hasn't come
  up, she reads it in mine, and its pronouns point to her question.
- A why that she couldn't have asked, such as "why not a crab?" or "why is that?", is like any other
  question of mine. Her own why gets "I asked first", also while her idea about it is waiting. So
  does a bare "why?", even after a guess or an idea.
- The ways to ask for her idea may have padding or an "I don't know" with them. "Because you tell
  me" is a reason.

### Her ideas
- For her idea she prefers a reason that I gave for the same thing about another subject, and then
  the newest claim. Two subjects are the same if they differ only as two wordings of a claim may.
- She borrows no claim that starts with "none" or the like, or has a "no" after its verb. A claim
  that she has un-known no longer counts as having come up.
- A no to her idea holds for that one question, and isn't a claim. Only taking back its line undoes
  it, so it stays if I take back its reason by name, or the claim that she borrowed.
- To her idea of why trucks are slow, "no, trucks aren't slow" is a plain no, and takes nothing
  back. "No, I don't know why" and "no, because I said so" close her why.
- "Yes, it's because trucks are wet" is a plain yes to that idea. "No, it's not because trucks are
  wet", "no, because they aren't wet" and "no, that's not why" are plain noes. "No, because trucks
  are wet" gives her idea as my own reason.
- If a yes goes on with her why or her idea, as in "yes, they're slow because they're heavy", the
  rest answers her why and makes no circle. In "yes, because A, so they're slow", A explains her
  idea. "Yes, but I don't know why" is a plain yes.
- She asks again after a short answer to an idea about "nobody" or the like.
