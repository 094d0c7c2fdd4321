#!/bin/sh
# Runs the examples in README.md on the built program, $PROGRAM. They have to print what's shown
# there, the second time too.
set -e
project=$(dirname "$0")/..

cp -R "$project/example" .
mkdir tmp
ln -s "$PROGRAM" tmp/shelf-or-back-room

# An example is an indented block whose commands begin with $. The build has been done already.
awk '/^    \$ / { is_example = 1; if ($2 != "stet") print substr($0, 7) > "commands"; next }
  !/^    / { is_example = 0 }
  is_example { print substr($0, 5) > "expected" }' "$project/README.md"

for _ in 1 2; do
  TMPDIR=$PWD sh -e commands > out
  cmp out expected
done
