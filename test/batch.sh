#!/bin/sh
# Checks 500 short sequences from one large installation, which has to be worked out only once.
set -eu

# Each of 2,000 packages has 200 files and 5 links. One new version ships another package's file.
awk 'BEGIN {
  for (p = 0; p < 2000; p++) for (v = 1; v <= 2; v++) {
    print "package p" p, v
    for (f = 0; f < 200; f++) print "file /usr/share/p" p "/d" f % 10 "/f" f + v
    for (f = 0; f < 5; f++) print "link /lib/lib" p "-" f ".so -> lib" p "-" f ".so." v
    if (p == 250 && v == 2) print "file /usr/share/p0/d0/f1"
  }
  print "installation old"
  for (p = 0; p < 2000; p++) print "has p" p, 1
  for (p = 0; p < 500; p++) {
    print "sequence only" p, "from old\ninstall p" p, 2
    if (p % 2) print "sequence fresh" p "\ninstall p" p, 2
  }
}' > batch

code=0
(ulimit -t 40 && exec "$PROGRAM" batch > out) || code=$?
[ "$code" = 1 ]
grep -v ': ok$' out > failures
diff - failures <<END
sequence only250 from old: 1 clash
  step 1 (install p250 2): clash at /usr/share/p0/d0/f1
    p0 1 has file /usr/share/p0/d0/f1
    p250 2 has file /usr/share/p0/d0/f1
750 checked, 1 failed
END
