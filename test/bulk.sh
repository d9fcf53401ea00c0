#!/bin/sh
# A step that does one thing very many times must not take the square of that long. Each case needs
# a second or two of CPU, and would need over half a minute if it searched a list for every item.
set -eu

# Checks the file `input`, and expects this exit code and first line.
check() {
  code=0
  (ulimit -t 15 && exec "$PROGRAM" input > out) || code=$?
  [ "$code" = "$1" ] && [ "$(head -n 1 out)" = "$2" ] && return
  echo "$case: expected '$2', but it exited with $code" >&2
  exit 1
}

case="links that are taken over"
awk 'BEGIN {
  for (p = 0; p < 2; p++) {
    print "package p" p, "1\nreplaces p0"
    for (n = 0; n < 300000; n++) print "link /icons/" n " -> base"
  }
  print "sequence s\ninstall p0 1\ninstall p1 1"
}' > input
check 0 "sequence s: ok"
