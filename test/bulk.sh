#!/bin/sh
# A step that does one thing very many times must not take the square of that long. Each case needs
# about a second of CPU, and would need half a minute or more if it searched a list for every item.
set -eu

# Checks the file `input`, and expects this exit code and first line.
check() {
  code=0
  (ulimit -t 15 && exec "$PROGRAM" input > out) || code=$?
  [ "$code" = "$1" ] && [ "$(head -n 1 out)" = "$2" ] && return
  echo "$case: expected '$2', but it exited with $code" >&2
  failed=1
}

failed=0

# Two packages have this many entries each, where N stands for an entry's number.
two_packages() {
  case="$1 times '$2', $3"
  awk -v count="$1" -v entry="$2" -v relation="$3" 'BEGIN {
    split(entry, part, "N")
    for (p = 0; p < 2; p++) {
      print "package p" p, "1\n" relation
      for (n = 0; n < count; n++) print part[1] n part[2]
    }
    print "sequence s\ninstall p0 1\ninstall p1 1\nremove p0"
  }' > input
}

two_packages 300000 "link /icons/N -> base" "replaces p0"
check 0 "sequence s: ok"
two_packages 300000 "file /icons/N" "replaces p0"
check 0 "sequence s: ok"
two_packages 150000 "link /icons/N -> base" "replaces nothing"
check 0 "sequence s: ok, 150,000 warnings"
awk '/^package p1/ { is_second = 1 } is_second { sub(/base$/, "other") } 1' input > differing
mv differing input
check 1 "sequence s: 150,000 clashes"
two_packages 150000 "file /icons/N" "replaces nothing"
check 1 "sequence s: 150,000 clashes"

case="shared links that lead through each other"
awk 'BEGIN {
  for (p = 1; p <= 2; p++) {
    print "package p" p, 1
    for (n = 0; n < 100000; n++) print "link /l" n " -> l" (n + p > 100000 ? 100000 : n + p)
  }
  print "sequence s\ninstall p1 1\ninstall p2 1"
}' > input
check 0 "sequence s: ok, 100,000 warnings"

case="directories that a link sends to their package's own files"
awk 'BEGIN {
  print "package a 1"
  for (n = 0; n < 50000; n++) print "file /usr/lib/" n "\ndir /lib/" n
  print "package merge 1\nlink /lib -> usr/lib\nsequence s\ninstall a 1\ninstall merge 1"
}' > input
check 1 "sequence s: 50,000 clashes"

case="files that a link sends to their package's own files"
awk 'BEGIN {
  print "package a 1"
  for (n = 0; n < 150000; n++) print "file /usr/bin/" n "\nfile /bin/" n
  print "package merge 1\nlink /bin -> usr/bin\nsequence s\ninstall a 1\ninstall merge 1"
}' > input
check 1 "sequence s: 150,000 clashes"

case="packages that one link moves"
awk 'BEGIN {
  for (p = 0; p < 80000; p++) print "package p" p, "1\nfile /lib/" p
  print "package merge 1\nlink /lib -> usr/lib\nsequence s from i\ninstall merge 1\ninstallation i"
  for (p = 0; p < 80000; p++) print "has p" p, 1
}' > input
check 0 "sequence s from i: ok"

case="files that move below a link which 28 packages share"
awk 'BEGIN {
  for (s = 0; s < 28; s++) for (v = 1; v <= 2; v++) print "package s" s, v "\nlink /lib64 -> lib"
  for (m = 0; m < 200; m++) {
    print "package a" m, "1\nfile /lib64/f" m "\npackage a" m, 2
    print "package b" m, "2\nfile /lib64/f" m "\nreplaces a" m, "< 2"
  }
  print "installation i"
  for (s = 0; s < 28; s++) print "has s" s, 1
  for (m = 0; m < 200; m++) print "has a" m, 1
  print "upgrade u from i"
  for (s = 0; s < 28; s++) print "install s" s, 2
  for (m = 0; m < 200; m++) print "install a" m, "2\ninstall b" m, 2
}' > input
check 0 "upgrade u from i: ok, 1,512 warnings"
case="$case, with order lines"
awk 'BEGIN { for (s = 1; s < 28; s++) print "order s" s - 1, "before s" s }' >> input
check 0 "upgrade u from i: ok, 1,134 warnings"

case="conflicts"
awk 'BEGIN {
  for (p = 0; p < 450; p++) {
    print "package p" p, 1
    for (other = 0; other < 450; other++) print "conflicts p" other
  }
  print "installation i"
  for (p = 0; p < 450; p++) print "has p" p, 1
}' > input
check 1 "installation i: impossible"

exit "$failed"
