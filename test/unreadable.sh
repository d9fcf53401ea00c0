#!/bin/sh
# Input that opens but can't be read must not pass for an empty file.
set -eu

echo "sequence s" > good
mkdir folder

for input in folder -; do
  code=0
  "$PROGRAM" good "$input" < folder > out 2> errors || code=$?
  [ "$code" = 2 ]
  [ ! -s out ]
  grep -q '^clashcheck: ' errors
done
