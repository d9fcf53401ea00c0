// What the command reports when one package replaces another.
import server/scenarios
import ../main { expect_report }

test "a replacement that doesn't apply is explained" with scenarios {
  input = """
    package old 1; file /x; package old 2; file /x; package old 3; file /x/y
    package new 1; file /x; replaces old >= 1 < 2; replaces old = 3
    sequence right; install old 1; install new 1
    sequence backward; install new 1; install old 1
    sequence range; install old 2; install new 1
    sequence directory; install old 3; install new 1
    """
  expect_report(input, 1, """
    sequence right: ok
    sequence backward: 1 clash
      step 2 (install old 1): clash at /x
        new 1 has file /x
        old 1 has file /x
        note: new 1 replaces old 1, but not the other way round
    sequence range: 1 clash
      step 2 (install new 1): clash at /x
        old 2 has file /x
        new 1 has file /x
        note: new 1 only replaces old >= 1 < 2 or = 3
    sequence directory: 1 clash
      step 2 (install new 1): clash at /x
        old 3 needs a directory there for file /x/y
        new 1 has file /x
        note: new 1 replaces old 3, but a directory can't be taken over
    4 checked, 3 failed
    """)
}

test "a directory doesn't take over a file that only a link's target leads it to" with scenarios {
  input = """
    package a 1; link /vi -> vim; file /vim
    package b 1; dir /vi; replaces a
    package c 1; file /vim
    sequence s; install a 1; install b 1; remove b; install c 1
    """
  expect_report(input, 1, """
    sequence s: 2 clashes
      step 2 (install b 1): clash at /vim, until step 3
        a 1 has file /vim
        b 1 has dir /vi
          through link /vi -> vim of a 1
        note: b 1 replaces a 1, but a link sends its directory there
      step 4 (install c 1): clash at /vim
        a 1 has file /vim
        c 1 has file /vim
    1 checked, 1 failed
    """)
}

test "a directory takes over a file that any of its package's paths names" with scenarios {
  input = """
    package base 1; link /lib -> usr/lib; link /plugins -> /usr/lib/app/plugins
    package a 1; file /usr/lib/app; package a 2
    package named 1; file /lib/app/x; replaces a < 2
    package sent 1; file /plugins/x; replaces a < 2
    package both 1; file /plugins/x; dir /usr/lib/app; replaces a < 2
    installation old; has a 1; has base 1
    sequence named from old; install named 1
    sequence both from old; install both 1
    upgrade sent from old; install a 2; install sent 1
    """
  expect_report(input, 1, """
    sequence named from old: ok
    sequence both from old: ok
    upgrade sent from old: 1 clash
      after install sent 1: clash at /usr/lib/app
        a 1 has file /usr/lib/app
        sent 1 needs a directory there for file /plugins/x
          through link /plugins -> /usr/lib/app/plugins of base 1
        note: sent 1 replaces a 1, but a link sends its directory there
    3 checked, 1 failed
    """)
}

test "a range goes by Debian's order of prereleases, numbers and epochs" with scenarios {
  input = """
    package old 1.0~rc1; file /x
    package old 1.0; file /x
    package old 1.10; file /x
    package old 1:0.1; file /x
    package new 1; file /x; replaces old < 1.0; replaces old > 1.9 < 2
    sequence prerelease; install old 1.0~rc1; install new 1
    sequence final; install old 1.0; install new 1
    sequence tenth; install old 1.10; install new 1
    sequence epoch; install old 1:0.1; install new 1
    """
  expect_report(input, 1, """
    sequence prerelease: ok
    sequence final: 1 clash
      step 2 (install new 1): clash at /x
        old 1.0 has file /x
        new 1 has file /x
        note: new 1 only replaces old < 1.0 or > 1.9 < 2
    sequence tenth: ok
    sequence epoch: 1 clash
      step 2 (install new 1): clash at /x
        old 1:0.1 has file /x
        new 1 has file /x
        note: new 1 only replaces old < 1.0 or > 1.9 < 2
    4 checked, 2 failed
    """)
}

test "a ring of replacements at the start leaves a file with the package that takes it"
    with scenarios {
  input = """
    package a 1; replaces b
    package b 1; file /x; replaces c
    package c 1; file /x; replaces a
    package d 1; file /x
    installation ring; has a 1; has b 1; has c 1
    sequence gone from ring; remove b; install d 1
    sequence held from ring; install d 1
    """
  expect_report(input, 1, """
    sequence gone from ring: ok
    sequence held from ring: 1 clash
      step 1 (install d 1): clash at /x
        b 1 has file /x
        d 1 has file /x
    2 checked, 1 failed
    """)
}
