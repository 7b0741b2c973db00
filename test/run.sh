#!/bin/sh
# Plays the built program, $PROGRAM. It runs in an empty folder.
set -eu

expect_text() {
  grep -qF -- "$1" out || { echo "expected '$1', but got: $(head -c 4000 out)"; exit 1; }
}

echo 'Because people like big things.' | "$PROGRAM" > out
expect_text 'Why is there a giant lobster?'
expect_text 'do people like big things?'
expect_text 'In the beginning, people like big things, and THAT, Grandma'

# The longest ride: twenty lines of fifty words, each a chain of twenty-five reasons.
awk 'BEGIN {
  for (line = 0; line < 20; line++) {
    for (link = 0; link < 25; link++) printf "because w%d-%d ", line, link
    print ""
  }
}' > longest
"$PROGRAM" < longest > out
expect_text 'Two antennae rise over the trees.'
[ "$(grep -c '^\[mile ' out)" = 500 ]

# She can be asked back near the end of it.
{ head -n 19 longest; echo 'why "w0-0"?'; echo 'you tell me'; } | timeout 20 "$PROGRAM" > out
expect_text 'Because "w0-1". You said so at mile 40.'
expect_text "I don't know. I'm FIVE."

# The slowest lines to read: fifty words after a verdict, where each might start an aside.
for word in 'well,' 'no,' 'know,know,'; do
  { printf "red things are lucky\nI don't know\n\nno, because hay "; yes "$word" | head -n 47 | tr '\n' ' '; } |
    timeout 20 "$PROGRAM" > out
  expect_text "But that truck isn't lucky."
done

# The same after a why, where each word might start or end her question.
for word in 'and now' "it's." "it's, so" 'therefore it'; do
  { printf 'the town is poor\nhay is dull '; yes "$word" | head -n 23 | tr '\n' ' '; } |
    timeout 20 "$PROGRAM" > out
  expect_text '[mile 38]'
done

# The same after her idea, where each "because" might lead to it.
for word in 'because it,' 'and it' "not because" 'well, no,'; do
  { printf 'grass is wet and trucks are slow\nyou tell me\nyes, because hay '; yes "$word" | head -n 23 | tr '\n' ' '; } |
    timeout 20 "$PROGRAM" > out
  expect_text 'That was'
done

# The same where each word might lead to a remark, or be a part of one.
for word in "that's silly," "you're right," 'so really' 'and honey,' "it's, that's"; do
  { printf "grass is wet and trucks are slow\nyou tell me\nthat's right, "; yes "$word" | head -n 24 | tr '\n' ' '; } |
    timeout 20 "$PROGRAM" > out
  expect_text 'That was'
done

# The same where each word might be a tag, a yes or a no before a retraction, or a cause ruled out.
for word in 'right?' 'a,is it?' 'no, fine,' "it isn't." 'not because or' 'or or' 'stop and'; do
  { printf 'grass is wet and trucks are slow\nyou tell me\nyes, '; yes "$word" | head -n 16 | tr '\n' ' '; } |
    timeout 20 "$PROGRAM" > out
  expect_text 'THAT, Grandma'
done

# A megabyte of tags with no spaces between them is one word.
{ printf 'hay is dull,'; yes 'right?' | head -n 170000 | tr -d '\n'; } | timeout 20 "$PROGRAM" > out
expect_text 'THAT, Grandma'

# The longest ride again, with every line a correction of the one before it.
sed 's/^because/I meant/; s/because [^ ]* $//' longest | timeout 20 "$PROGRAM" > out
expect_text 'Two antennae rise over the trees.'
[ "$(grep -c '^\[mile 2\]' out)" = 24 ] && [ "$(grep -c '^\[mile ' out)" = 24 ] || exit 1

# A megabyte of openings with no spaces between them is one correction.
{ echo 'hay is dull'; yes I.meant | head -n 125000 | tr '\n' .; echo ' pie is hot'; } |
  timeout 20 "$PROGRAM" > out
expect_text '[mile 38] In the beginning, pie is hot, and THAT'

# Every pronoun stands for all that the line before it said.
yes "people like $(yes it | head -n 48 | tr '\n' ' ')" | head -n 20 | timeout 20 "$PROGRAM" > out
expect_text 'THAT, Grandma'

# A million words are refused, and one word of a megabyte is repeated.
yes lobster | head -n 1000000 | tr '\n' ' ' | "$PROGRAM" > out
expect_text "That's too many words."
head -c 1000000 /dev/zero | tr '\0' a | "$PROGRAM" > out
expect_text 'THAT, Grandma'

# A million doubts with no spaces between them are still one word.
yes idk | head -n 1000000 | tr '\n' . | timeout 20 "$PROGRAM" > out
expect_text 'THE LOBSTER'

# Bytes that aren't text never reach the terminal.
printf 'people like \377 \033[2J things\n' | "$PROGRAM" > out
expect_text 'THAT, Grandma'
if LC_ALL=C grep -q "$(printf '[\377\033]')" out; then echo 'raw bytes were printed'; exit 1; fi

"$PROGRAM" < /dev/null > out
expect_text 'nobody told me ANYTHING'

"$PROGRAM" --help > out
expect_text usage
