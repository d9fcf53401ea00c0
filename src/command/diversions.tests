// What the command reports when two entries of one package meet.
import server/scenarios
import ../main { expect_report }

test "a package that overlaps itself gets a warning, and passes" with scenarios {
  expect_report("package a 1; file /x; dir /x; sequence s; install a 1", 0, """
    sequence s: ok, 1 warning
      step 1 (install a 1): warning, a package overlaps itself at /x
        a 1 has file /x
        a 1 has dir /x
    1 checked, 0 failed
    """)
}

test "a package that clashes with itself is told whose link is to blame" with scenarios {
  input = """
    package a 1; link /m -> l; dir /m; file /f; package b 1; link /l -> f
    installation i; has a 1; has b 1
    """
  expect_report(input, 1, """
    installation i: 1 clash
      step 0 (start): clash at /f
        a 1 has dir /m
          through link /m -> l of a 1
        a 1 has file /f
        note: another package diverts dir /m
          through link /l -> f of b 1
    1 checked, 1 failed
    """)
}

test "two files that another package's link joins are a clash" with scenarios {
  input = """
    package base 1; dir /bin; package base 2; link /bin -> usr/bin
    package tool 1; file /bin/x; file /usr/bin/x
    installation old; has base 1; has tool 1
    sequence merge from old; install base 2
    """
  expect_report(input, 1, """
    sequence merge from old: 1 clash
      step 1 (install base 2): clash at /usr/bin/x
        tool 1 has file /bin/x
          through link /bin -> usr/bin of base 2
        tool 1 has file /usr/bin/x
        note: another package diverts file /bin/x
          through link /bin -> usr/bin of base 2
    1 checked, 1 failed
    """)
}

test "a clash between two files of a package ends when its next version drops one" with scenarios {
  input = """
    package base 1; dir /bin; package base 2; link /bin -> usr/bin
    package tool 1; file /bin/x; file /usr/bin/x; package tool 2; file /usr/bin/x
    installation old; has base 1; has tool 1
    sequence tool-first from old; install tool 2; install base 2
    sequence base-first from old; install base 2; install tool 2
    """
  expect_report(input, 1, """
    sequence tool-first from old: ok
    sequence base-first from old: 1 clash
      step 1 (install base 2): clash at /usr/bin/x, until step 2
        tool 1 has file /bin/x
          through link /bin -> usr/bin of base 2
        tool 1 has file /usr/bin/x
        note: another package diverts file /bin/x
          through link /bin -> usr/bin of base 2
    2 checked, 1 failed
    """)
}

test "a link that's sent to its own package's file is a clash" with scenarios {
  input = """
    package base 1; dir /bin; package base 2; link /bin -> usr/bin
    package tool 1; file /usr/bin/x; link /bin/x -> /opt/tool/x
    sequence fresh; install base 2; install tool 1
    """
  expect_report(input, 1, """
    sequence fresh: 1 clash
      step 2 (install tool 1): clash at /usr/bin/x
        tool 1 has file /usr/bin/x
        tool 1 has link /bin/x -> /opt/tool/x
          through link /bin -> usr/bin of base 2
        note: another package diverts link /bin/x -> /opt/tool/x
          through link /bin -> usr/bin of base 2
    1 checked, 1 failed
    """)
}

test "a file that's sent to its own package's directory is a clash" with scenarios {
  input = """
    package base 2; link /lib -> usr/lib
    package tool 1; file /usr/lib/tool/data; file /lib/tool
    installation merged; has base 2; has tool 1
    """
  expect_report(input, 1, """
    installation merged: 1 clash
      step 0 (start): clash at /usr/lib/tool
        tool 1 needs a directory there for file /usr/lib/tool/data
        tool 1 has file /lib/tool
          through link /lib -> usr/lib of base 2
        note: another package diverts file /lib/tool
          through link /lib -> usr/lib of base 2
    1 checked, 1 failed
    """)
}

test "if both files were moved, the note names the earlier line" with scenarios {
  input = """
    package base 2; link /bin -> usr/bin; link /sbin -> usr/bin
    package tool 1; file /sbin/x; file /bin/x
    installation merged; has base 2; has tool 1
    """
  expect_report(input, 1, """
    installation merged: 1 clash
      step 0 (start): clash at /usr/bin/x
        tool 1 has file /sbin/x
          through link /sbin -> usr/bin of base 2
        tool 1 has file /bin/x
          through link /bin -> usr/bin of base 2
        note: another package diverts file /sbin/x
          through link /sbin -> usr/bin of base 2
    1 checked, 1 failed
    """)
}

test "the note names a link that's further along a chain" with scenarios {
  input = """
    package tool 1; link /opt/tool -> current; file /opt/tool/x; file /opt/v1/x
    package switch 1; link /opt/current -> v1
    sequence try; install tool 1; install switch 1; remove switch
    """
  expect_report(input, 1, """
    sequence try: 1 clash
      step 2 (install switch 1): clash at /opt/v1/x, until step 3
        tool 1 has file /opt/tool/x
          through link /opt/tool -> current of tool 1
        tool 1 has file /opt/v1/x
        note: another package diverts file /opt/tool/x
          through link /opt/current -> v1 of switch 1
    1 checked, 1 failed
    """)
}

test "the later moved file has a note too, if a link would go unnamed" with scenarios {
  input = """
    package tool 1; file /lib/v1/x; link /lib/tool -> current; file /lib/tool/x
    package base 1; link /lib -> usr/lib; package switch 1; link /lib/current -> v1
    sequence s; install base 1; install tool 1; install switch 1
    """
  expect_report(input, 1, """
    sequence s: 1 clash
      step 3 (install switch 1): clash at /usr/lib/v1/x
        tool 1 has file /lib/v1/x
          through link /lib -> usr/lib of base 1
        tool 1 has file /lib/tool/x
          through link /lib -> usr/lib of base 1
          through link /lib/tool -> current of tool 1
        note: another package diverts file /lib/v1/x
          through link /lib -> usr/lib of base 1
        note: another package diverts file /lib/tool/x
          through link /lib -> usr/lib of base 1
          through link /lib/current -> v1 of switch 1
    1 checked, 1 failed
    """)
}

test "files that would meet anyway stay a warning, even if a link moves both" with scenarios {
  input = """
    package base 2; link /bin -> usr/bin
    package tool 1; file /bin/x; file /bin/x; link /opt/a -> b; file /opt/a/y; file /opt/b/y
    installation merged; has base 2; has tool 1
    """
  expect_report(input, 0, """
    installation merged: ok, 2 warnings
      step 0 (start): warning, a package overlaps itself at /opt/b/y
        tool 1 has file /opt/a/y
          through link /opt/a -> b of tool 1
        tool 1 has file /opt/b/y
      step 0 (start): warning, a package overlaps itself at /usr/bin/x
        tool 1 has file /bin/x
          through link /bin -> usr/bin of base 2
        tool 1 has file /bin/x
          through link /bin -> usr/bin of base 2
    1 checked, 0 failed
    """)
}

test "a file that was taken over can't clash with its old package" with scenarios {
  input = """
    package base 1; dir /bin; package base 2; link /bin -> usr/bin
    package tool 1; file /bin/x; file /usr/bin/x
    package heir 1; file /bin/x; replaces tool < 2
    installation old; has base 1; has tool 1
    sequence merge from old; install heir 1; remove heir; install base 2
    """
  expect_report(input, 0, """
    sequence merge from old: ok
    1 checked, 0 failed
    """)
}

test "a warning becomes a clash when another package takes over the link behind it" with scenarios {
  input = """
    package tool 1; link /bin -> usr/bin; link /usr/bin/x -> a; link /bin/x -> b
    package base 1; link /bin -> usr/bin; replaces tool
    sequence s; install tool 1; install base 1
    """
  expect_report(input, 1, """
    sequence s: 1 clash, 1 warning
      step 1 (install tool 1): warning, a package overlaps itself at /usr/bin/x, until step 2
        tool 1 has link /usr/bin/x -> a
        tool 1 has link /bin/x -> b
          through link /bin -> usr/bin of tool 1
      step 2 (install base 1): clash at /usr/bin/x
        tool 1 has link /usr/bin/x -> a
        tool 1 has link /bin/x -> b
          through link /bin -> usr/bin of base 1
        note: another package diverts link /bin/x -> b
          through link /bin -> usr/bin of base 1
    1 checked, 1 failed
    """)
}

test "a diverted file's clash doesn't hide that of a directory that's sent there too"
    with scenarios {
  input = """
    package tool 1; dir /usr/lib/f; file /lib/f; dir /d
    package base 1; link /lib -> usr/lib; package other 1; link /d -> usr/lib/f
    installation i; has base 1; has tool 1
    sequence s from i; install other 1; remove other
    """
  expect_report(input, 1, """
    sequence s from i: 3 clashes
      step 0 (start): clash at /usr/lib/f, until step 1
        tool 1 has dir /usr/lib/f
        tool 1 has file /lib/f
          through link /lib -> usr/lib of base 1
        note: another package diverts file /lib/f
          through link /lib -> usr/lib of base 1
      step 1 (install other 1): clash at /usr/lib/f, until step 2
        tool 1 has dir /usr/lib/f
        tool 1 has file /lib/f
          through link /lib -> usr/lib of base 1
        note: another package diverts dir /d
          through link /d -> usr/lib/f of other 1
      step 2 (remove other): clash at /usr/lib/f
        tool 1 has dir /usr/lib/f
        tool 1 has file /lib/f
          through link /lib -> usr/lib of base 1
        note: another package diverts file /lib/f
          through link /lib -> usr/lib of base 1
    1 checked, 1 failed
    """)
}

test "the note names a link that only a link which was overwritten leads to" with scenarios {
  input = """
    package a 1; link /c -> b; link /c/c -> /; package b 1; link /b -> .
    installation i; has a 1; has b 1
    """
  expect_report(input, 1, """
    installation i: 1 clash
      step 0 (start): clash at /c
        a 1 has link /c -> b
        a 1 has link /c/c -> /
          through link /c/c -> / of a 1
        note: another package diverts link /c/c -> /
          through link /b -> . of b 1
    1 checked, 1 failed
    """)
}

test "the note names a link that moves one of the package's own out of the way" with scenarios {
  input = """
    package a 1; link /lib/u -> ../v; link /lib/u/l -> /t; file /v/l/x; file /z/x
    package b 1; link /lib -> usr/lib; link /z -> v/l
    installation i; has a 1; has b 1
    """
  expect_report(input, 1, """
    installation i: 1 clash
      step 0 (start): clash at /v/l/x
        a 1 has file /v/l/x
        a 1 has file /z/x
          through link /z -> v/l of b 1
        note: another package diverts file /v/l/x
          through link /lib -> usr/lib of b 1
    1 checked, 1 failed
    """)
}

test "the note names a link that has itself been moved away by those that it moved" with scenarios {
  input = """
    package a 1; link /a/d -> /; package b 1; link /a -> /; link /d/d -> /; link /d/a -> b
    installation i; has a 1; has b 1
    """
  expect_report(input, 1, """
    installation i: 1 clash
      step 0 (start): clash at /a
        b 1 has link /a -> /
        b 1 has link /d/a -> b
          through link /d/d -> / of b 1
        note: another package diverts link /d/a -> b
          through link /a/d -> / of a 1
    1 checked, 1 failed
    """)
}
