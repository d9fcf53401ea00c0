#!/bin/sh
# Runs the built program on a whole distribution's upgrade, and on very long chains and paths.
set -eu
. "$(dirname "$0")/distribution.inc"

# Every package is upgraded in turn, and /lib becomes a link halfway.
packages=${PACKAGES:-1000}
distribution "$packages" > repository
awk -v n="$packages" 'BEGIN {
  print "package merge 1\nlink /lib -> usr/lib\nfile /usr/lib/lib0-0.so.2"
  print "sequence all from old"
  for (p = 0; p < n; p++) {
    if (p == n / 2) print "install merge 1"
    print "install p" p, 2
  }
}' > sequence

code=0
"$PROGRAM" repository sequence > out || code=$?
[ "$code" = 1 ]
diff - out <<END
sequence all from old: 1 clash
  step $((packages / 2 + 1)) (install merge 1): clash at /usr/lib/lib0-0.so.2
    p0 2 has file /lib/lib0-0.so.2
      through link /lib -> usr/lib of merge 1
    merge 1 has file /usr/lib/lib0-0.so.2
1 checked, 1 failed
END

awk 'BEGIN {
  print "package a 1\nfile /l0/x"
  for (l = 0; l < 200000; l++) print "link /l" l " -> l" l + 1
  printf "package b 1\nfile /l200000/x\nfile "
  for (d = 0; d < 200000; d++) printf "/deep"
  print "\ninstallation long\nhas a 1\nhas b 1"
}' > chains

code=0
"$PROGRAM" chains > out || code=$?
[ "$code" = 1 ]
diff - out <<END
installation long: 1 clash
  step 0 (start): clash at /l200000/x
    a 1 has file /l0/x
      through link /l0 -> l1 of a 1
    b 1 has file /l200000/x
1 checked, 1 failed
END
