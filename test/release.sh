#!/bin/sh
# Checks a whole distribution's release in every order.
set -eu
. "$(dirname "$0")/distribution.inc"

# 100 files move between pairs of packages, half of them from /lib to /usr/lib.
distribution 2000 '
  if (p < 100 && v == 1) print "file /lib/moved" p
  if (p >= 100 && p < 200 && v == 2) {
    print "file " (p % 2 ? "/usr" : "") "/lib/moved" p - 100
    if (p > 101) print "replaces p" p - 100, "< 2"
  }' > repository
printf 'has %s 1\n' base libc big >> repository

# Every step waits for libc. /lib becomes a link, and big is split among 30 parts.
awk 'BEGIN {
  print "package base 1\ndir /lib\npackage base 2\nlink /lib -> usr/lib"
  print "package libc 1\npackage libc 2\npackage big 2\npackage big 1"
  for (f = 0; f < 210; f++) print "file /lib/big/f" f
  for (part = 0; part < 30; part++) {
    print "package part" part, 2
    if (part == 17) { print "file /usr/lib/big/f17"; continue }
    for (f = part; f < 210; f += 30) print "file /lib/big/f" f
    print "replaces big < 2"
  }

  print "upgrade release from old"
  step("big")
  for (p = 0; p < 2000; p++) step("p" p)
  step("base")
  for (part = 0; part < 30; part++) step("part" part)
  print "install libc 2"
}
function step(name) { print "install", name, "2\norder libc before", name }' > release

code=0
(ulimit -t 60 && exec "$PROGRAM" repository release > out) || code=$?
[ "$code" = 1 ]
diff - out <<END
upgrade release from old: 4 clashes
  after install libc 2, install p100 2: clash at /lib/moved0
    p0 1 has file /lib/moved0
    p100 2 has file /lib/moved0
  after install libc 2, install p100 2, install base 2: clash at /usr/lib/moved0
    p0 1 has file /lib/moved0
      through link /lib -> usr/lib of base 2
    p100 2 has file /lib/moved0
      through link /lib -> usr/lib of base 2
  after install libc 2, install p101 2, install base 2: clash at /usr/lib/moved1
    p1 1 has file /lib/moved1
      through link /lib -> usr/lib of base 2
    p101 2 has file /usr/lib/moved1
  after install libc 2, install base 2, install part17 2: clash at /usr/lib/big/f17
    big 1 has file /lib/big/f17
      through link /lib -> usr/lib of base 2
    part17 2 has file /usr/lib/big/f17
1 checked, 1 failed
END
