// What the command reports of upgrades, whose steps may come in any order.
import server/scenarios
import ../main { expect_report }

test "an upgrade is reported after the sequences, and fails in an order that wasn't written"
    with scenarios {
  input = """
    package a 1; file /x; package b 1; file /x; installation i; has a 1
    upgrade u from i; remove a; install b 1
    sequence s from i; remove a; install b 1
    """
  expect_report(input, 1, """
    sequence s from i: ok
    upgrade u from i: 1 clash
      after install b 1: clash at /x
        a 1 has file /x
        b 1 has file /x
    2 checked, 1 failed
    """)
}

test "a file that moves needs a replacement, a conflict or an order line" with scenarios {
  input = """
    package doc 2; file /help
    package doc 3; file /help; replaces editor < 2
    package doc 4; file /help; conflicts editor < 2
    package editor 1; file /edit; file /help
    package editor 2; file /edit
    installation old; has editor 1
    upgrade split from old; install editor 2; install doc 2
    upgrade replacing from old; install editor 2; install doc 3
    upgrade conflicting from old; install doc 4; install editor 2
    upgrade ordered from old; install doc 2; install editor 2; order editor before doc
    sequence lucky from old; install editor 2; install doc 2
    """
  expect_report(input, 1, """
    sequence lucky from old: ok
    upgrade split from old: 1 clash
      after install doc 2: clash at /help
        editor 1 has file /help
        doc 2 has file /help
    upgrade replacing from old: ok
    upgrade conflicting from old: ok
    upgrade ordered from old: ok
    5 checked, 1 failed
    """)
}

test "a problem's steps include those that they wait for" with scenarios {
  input = """
    package base 1; dir /bin
    package base 2; link /bin -> usr/bin
    package editor 2; file /usr/bin/edit
    package libc 1; file /lib/c
    package libc 2; file /lib/c
    package tiny 1; file /bin/edit
    package tool 1; file /bin/x; file /usr/bin/x
    package tool 2; file /usr/bin/x
    installation old; has base 1; has libc 1; has tiny 1; has tool 1
    upgrade merge from old; remove tiny; install tool 2; install editor 2; install base 2
      install libc 2; order libc before base
    upgrade careful from old; remove tiny; install tool 2; install editor 2; install base 2
      install libc 2; order tiny before editor; order tool before base
    """
  expect_report(input, 1, """
    upgrade merge from old: 2 clashes
      after install libc 2, install base 2: clash at /usr/bin/x
        tool 1 has file /bin/x
          through link /bin -> usr/bin of base 2
        tool 1 has file /usr/bin/x
        note: another package diverts file /bin/x
          through link /bin -> usr/bin of base 2
      after install editor 2, install libc 2, install base 2: clash at /usr/bin/edit
        tiny 1 has file /bin/edit
          through link /bin -> usr/bin of base 2
        editor 2 has file /usr/bin/edit
    upgrade careful from old: ok
    2 checked, 1 failed
    """)
}

test "of two orders with the same clash, the one that's written earlier is given" with scenarios {
  input = """
    package a 1; file /x; replaces whole
    package b 1; file /x; replaces whole
    package b 2; file /x; replaces whole; replaces a
    package whole 1; file /x
    installation old; has whole 1
    upgrade both from old; remove whole; install b 1; install a 1
    upgrade one-way from old; install a 1; install b 2
    """
  expect_report(input, 1, """
    upgrade both from old: 1 clash
      after install b 1, install a 1: clash at /x
        b 1 has file /x
        a 1 has file /x
    upgrade one-way from old: 1 clash
      after install b 2, install a 1: clash at /x
        b 2 has file /x
        a 1 has file /x
        note: b 2 replaces a 1, but not the other way round
    2 checked, 2 failed
    """)
}

test "an upgrade's loops and warnings are reported once" with scenarios {
  input = """
    package a 1; link /p -> q
    package a 2; dir /p
    package b 1; dir /q
    package b 2; link /q -> p
    package twice 1; file /z; file /z
    installation old; has a 1; has b 1; has twice 1
    upgrade flip from old; install a 2; install b 2; install twice 1
    upgrade safe from old; install a 2; install b 2; install twice 1; order a before b
    """
  expect_report(input, 1, """
    upgrade flip from old: 2 looping links, 1 warning
      at the start: warning, a package overlaps itself at /z
        twice 1 has file /z
        twice 1 has file /z
      after install b 2: link loop at /p
        a 1 has link /p -> q
      after install b 2: link loop at /q
        b 2 has link /q -> p
    upgrade safe from old: ok, 1 warning
      at the start: warning, a package overlaps itself at /z
        twice 1 has file /z
        twice 1 has file /z
    2 checked, 1 failed
    """)
}

test "an undecided upgrade has what was settled, and names just the entangled packages"
    with scenarios {
  var input = "package a 1; file /l0/x; package b 1; file /l1/x; file /y; package c 1; file /y;"
  var steps = "install c 1"
  for at in 0..8 {
    input += "package p{at} 1; link /l{at} -> l{at + 1};"
    steps += "; install p{at} 1"
  }

  expect_report("{input} installation i; has a 1; has b 1; upgrade u from i; {steps}", 1, """
    upgrade u from i: undecided, 5 clashes
      after install c 1: clash at /y
        b 1 has file /y
        c 1 has file /y
      after install p0 1: clash at /l1/x
        a 1 has file /l0/x
          through link /l0 -> l1 of p0 1
        b 1 has file /l1/x
      after install p0 1, install p1 1: clash at /l2/x
        a 1 has file /l0/x
          through link /l0 -> l1 of p0 1
        b 1 has file /l1/x
          through link /l1 -> l2 of p1 1
      after install p0 1, install p1 1, install p2 1: clash at /l3/x
        a 1 has file /l0/x
          through link /l0 -> l1 of p0 1
        b 1 has file /l1/x
          through link /l1 -> l2 of p1 1
      after install p0 1, install p1 1, install p2 1, install p3 1: clash at /l4/x
        a 1 has file /l0/x
          through link /l0 -> l1 of p0 1
        b 1 has file /l1/x
          through link /l1 -> l2 of p1 1
      undecided: too many orders of p0, p1, p2, p3, p4, p5, p6, p7
    1 checked, 1 failed
    """)
}

test "a package that's split among 30 others is decided" with scenarios {
  var big = "package big 1", parts = "", steps = "install big 2"
  for part in 1..=30 {
    big += "; file /f{part}"
    parts += "package part{part} 2; file /f{part}; replaces big < {if part == 17 { 1 } else { 2 }};"
    steps += "; install part{part} 2"
  }

  input =
    "{big}; package big 2; {parts} installation old; has big 1; upgrade split from old; {steps}"
  expect_report(input, 1, """
    upgrade split from old: 1 clash
      after install part17 2: clash at /f17
        big 1 has file /f17
        part17 2 has file /f17
        note: part17 2 only replaces big < 1
    1 checked, 1 failed
    """)
}

fn shared_lib64(heading: Str, earlier: Str, later: Str) -> Text {
  "  {heading}: warning, two packages share a link at /lib64\n"
    + "    {earlier} has link /lib64 -> lib\n    {later} has link /lib64 -> lib\n"
}

// The warnings for each two of NAME1 2, NAME2 2 and so on, once both are installed.
fn shared_by_new_versions(name: Str, count: Int) -> Text {
  var text = ""
  for first in 1..count {
    for second in first + 1..=count {
      (a, b) = ("{name}{first} 2", "{name}{second} 2")
      text += shared_lib64("after install {a}, install {b}", a, b)
    }
  }

  text
}

test "a package's link can go to many parts, even if the last doesn't replace it" with scenarios {
  (count, is_replacing, warnings) =
    each((7, true, 21), (7, false, 22), (30, true, 435), (30, false, 436))
  var input = "package big 1; link /lib64 -> lib; package big 2;", steps = "install big 2"
  for part in 1..=count {
    input += "package part{part} 2; link /lib64 -> lib;"
    if is_replacing or part < count { input += "replaces big < 2;" }
    steps += "; install part{part} 2"
  }

  last = "part{count} 2"
  expect_report(
    "{input} installation old; has big 1; upgrade split from old; {steps}",
    0,
    "upgrade split from old: ok, {warnings} warnings\n"
      + (if is_replacing { "" } else { shared_lib64("after install {last}", "big 1", last) })
      + shared_by_new_versions("part", count)
      + "1 checked, 0 failed",
  )
}

test "a declared move passes below a link that many upgraded packages share" with scenarios {
  var input = "package a 1; file /lib64/x; package a 2; package b 2; file /lib64/x; replaces a < 2;"
  var start = "has a 1", steps = "install a 2; install b 2", at_start = "", after_one = ""
  for s in 1..=6 {
    input += "package s{s} 1; link /lib64 -> lib; package s{s} 2; link /lib64 -> lib;"
    start += "; has s{s} 1"
    steps += "; install s{s} 2"
    for other in 1..=6 {
      if other > s {
        at_start += shared_lib64("at the start", "s{s} 1", "s{other} 1")
      }

      if other != s {
        after_one += shared_lib64("after install s{s} 2", "s{other} 1", "s{s} 2")
      }
    }
  }

  expect_report(
    "{input} installation old; {start}; upgrade move from old; {steps}",
    0,
    "upgrade move from old: ok, 60 warnings\n"
      + "{at_start}{after_one}{shared_by_new_versions("s", 6)}1 checked, 0 failed",
  )
}

test "a ring of eight links is undecided, and a clash beside it is still found" with scenarios {
  input = """
    package a 1; file /x
    package b 1; file /x
    package p1 1; link /l1 -> l2
    package p2 1; link /l2 -> l3
    package p3 1; link /l3 -> l4
    package p4 1; link /l4 -> l5
    package p5 1; link /l5 -> l6
    package p6 1; link /l6 -> l7
    package p7 1; link /l7 -> l8
    package p8 1; link /l8 -> l1
    upgrade ring; install a 1; install b 1; install p1 1; install p2 1; install p3 1; install p4 1
      install p5 1; install p6 1; install p7 1; install p8 1
    """
  expect_report(input, 1, """
    upgrade ring: undecided, 1 clash
      after install a 1, install b 1: clash at /x
        a 1 has file /x
        b 1 has file /x
      undecided: too many orders of p1, p2, p3, p4, p5, p6, p7, p8
    1 checked, 1 failed
    """)
}

test "a file can become a directory that eight parts fill, but not a file again" with scenarios {
  input = """
    package app 1; file /usr/share/app
    package app 2
    package flat 1; file /usr/share/app; replaces part1
    package part1 2; file /usr/share/app/1; replaces app < 2
    package part2 2; file /usr/share/app/2; replaces app < 2
    package part3 2; file /usr/share/app/3; replaces app < 2
    package part4 2; file /usr/share/app/4; replaces app < 2
    package part5 2; file /usr/share/app/5; replaces app < 2
    package part6 2; file /usr/share/app/6; replaces app < 2
    package part7 2; file /usr/share/app/7; replaces app < 2
    package part8 2; file /usr/share/app/8; replaces app < 2
    installation old; has app 1
    sequence back; install part1 2; install flat 1
    upgrade split from old; install app 2; install part1 2; install part2 2; install part3 2
      install part4 2; install part5 2; install part6 2; install part7 2; install part8 2
    """
  expect_report(input, 1, """
    sequence back: 1 clash
      step 2 (install flat 1): clash at /usr/share/app
        part1 2 needs a directory there for file /usr/share/app/1
        flat 1 has file /usr/share/app
        note: flat 1 replaces part1 2, but a directory can't be taken over
    upgrade split from old: ok
    2 checked, 1 failed
    """)
}
