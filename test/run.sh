#!/bin/sh
# Plays the built program, $PROGRAM. It runs in an empty folder.
set -eu

expect_text() {
  grep -qF -- "$1" out || { echo "expected '$1', but got: $(head -c 4000 out)"; exit 1; }
}

echo 'Because people like big things.' | "$PROGRAM" > out
expect_text 'Why is there a giant lobster?'
expect_text 'do people like big things?'
expect_text 'In the beginning, people like big things, and THAT, Grandma'

"$PROGRAM" --help > out
expect_text usage
