#!/bin/sh
# Checks that the built program excuses a clash for just the versions that dpkg puts in range.
set -eu

if ! command -v dpkg > /dev/null; then
  echo "dpkg isn't installed" > "$SKIP_FILE"
  exit 0
fi

# Each line has a version, a comparison, dpkg's name for that, and a limit. The two versions
# begin alike.
awk '
  function pick(words,  all, n) { n = split(words, all, ","); return all[int(rand() * n) + 1] }
  function some() { return pick(",,,0,00,1,2,10,~,~~,a,Z,+,.,.0,.1,~rc1,+b2") }
  function version(start) { return start some() some() pick(",,,-0,-1,-1~a,-a,-1-1") }
  BEGIN {
    srand(1)
    for (n = 0; n < 1000; n++) {
      start = pick("0,1,1.0,10") some()
      print version(pick(",,,,0:,1:") start), pick("< lt,<= le,= eq,>= ge,> gt"), version(start)
    }
  }' > cases

n=0
while read -r version symbol name limit; do
  n=$((n + 1))
  printf 'package old%s %s\nfile /x\n' "$n" "$version"
  printf 'package new%s 1\nfile /x\nreplaces old%s %s %s\n' "$n" "$n" "$symbol" "$limit"
  printf 'sequence %s\ninstall old%s %s\ninstall new%s 1\n' "$n" "$n" "$version" "$n"

  code=0
  dpkg --compare-versions "$version" "$name" "$limit" || code=$?
  [ "$code" -le 1 ]
  if [ "$code" = 0 ]; then verdict=ok; else verdict="1 clash"; fi
  echo "sequence $n: $verdict" >> expected
done < cases > input

code=0
"$PROGRAM" input > out || code=$?
[ "$code" = 1 ]
grep '^sequence' out | diff expected -
