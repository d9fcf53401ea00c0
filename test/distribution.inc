# The large repository that several scripts check. They include this file, which isn't a test.

# `distribution COUNT [EXTRA]` prints versions 1 and 2 of the packages p0, p1 and so on, each with
# 200 files and 5 links. EXTRA is awk code that may print more lines for version v of package p.
# Last comes the installation `old` of every version 1, so the caller can add `has` lines to it.
distribution() {
  awk -v count="$1" 'BEGIN {
    for (p = 0; p < count; p++) for (v = 1; v <= 2; v++) {
      print "package p" p, v
      for (f = 0; f < 195; f++) print "file /usr/share/p" p "/d" f % 10 "/f" f + v
      print "link /lib/p" p " -> p" p "-" v "\nfile /lib/p" p "/plugin"
      for (f = 0; f < 4; f++) print "file /lib/lib" p "-" f ".so." v
      for (f = 0; f < 3; f++) print "link /lib/lib" p "-" f ".so -> lib" p "-" f ".so." v
      print "link /lib/next" p " -> /lib/next" p + 1
      '"${2:-}"'
    }
    print "installation old"
    for (p = 0; p < count; p++) print "has p" p, 1
  }'
}
