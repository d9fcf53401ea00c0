#!/bin/sh
# Checks hundreds of short sequences from large installations, which have to be worked out only once.
set -eu
. "$(dirname "$0")/distribution.inc"

# One new version ships another package's file.
distribution 2000 'if (p == 250 && v == 2) print "file /usr/share/p0/d0/f1"' > repository

awk 'BEGIN {
  for (p = 0; p < 500; p++) {
    print "sequence only" p, "from old\ninstall p" p, 2
    if (p % 2) print "sequence fresh" p "\ninstall p" p, 2
  }
}' > batch

code=0
(ulimit -t 40 && exec "$PROGRAM" repository batch > out) || code=$?
[ "$code" = 1 ]
grep -v ': ok$' out > failures
diff - failures <<END
sequence only250 from old: 1 clash
  step 1 (install p250 2): clash at /usr/share/p0/d0/f1
    p0 1 has file /usr/share/p0/d0/f1
    p250 2 has file /usr/share/p0/d0/f1
750 checked, 1 failed
END

# These take turns between two installations, and whatever one does is undone for the next.
awk 'BEGIN {
  print "installation new"
  for (p = 0; p < 2000; p++) print "has p" p, 2
  split("install heir 1,install rival 1,remove p7,install p7 1,install p8 2,install mover 1", steps, ",")
  print "package heir 1\nfile /usr/share/p7/d2/f4\nfile /usr/share/p7/d3/f4\nfile /lib/lib7-0.so"
  print "replaces p7\npackage rival 1\nconflicts p7\npackage mover 1\nlink /usr/share/p8 -> p7"
  for (s = 0; s < 432; s++) {
    first = 1 + int(s / 2) % 6
    second = 1 + int(s / 12) % 6
    print "sequence s" s, "from", (s % 2 ? "old" : "new") "\n" steps[first]
    if (second != first) print steps[second]
  }
}' > mixed

code=0
(ulimit -t 40 && exec "$PROGRAM" repository mixed > out) || code=$?
[ "$code" = 1 ]

# The sequences repeat after 72, and so must their reports.
sed -e '$d' -e 's/^sequence s[0-9]*/sequence/' out | awk '
  /^sequence/ { s++ }
  { reports[s] = reports[s] $0 }
  END {
    for (at = 73; at <= s; at++) if (reports[at] != reports[at - 72]) exit 1
    exit s != 432
  }'
