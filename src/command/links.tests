// What the command reports of links that loop, and of links that packages share.
import server/scenarios
import ../main { expect_report }

test "each link of a loop is reported" with scenarios {
  input = "package a 1; link /p -> 'q r'; link '/q r' -> p; installation i; has a 1"
  expect_report(input, 1, """
    installation i: 2 looping links
      step 0 (start): link loop at /p
        a 1 has link /p -> 'q r'
      step 0 (start): link loop at '/q r'
        a 1 has link '/q r' -> p
    1 checked, 1 failed
    """)
}

test "two packages' links that agree get a warning" with scenarios {
  input = """
    package a 1; link /lib64 -> lib
    package b 1; link /lib64 -> /lib
    sequence both; install a 1; install b 1
    """
  expect_report(input, 0, """
    sequence both: ok, 1 warning
      step 2 (install b 1): warning, two packages share a link at /lib64
        a 1 has link /lib64 -> lib
        b 1 has link /lib64 -> /lib
    1 checked, 0 failed
    """)
}

test "each pair of links in one place is judged by itself" with scenarios {
  input = """
    package a 1; file /usr/bin/vim; link /usr/bin/vi -> ./vim
    package b 1; link /usr/bin/vi -> /usr/bin/vim
    package c 1; link /usr/bin/vi -> nvi
    installation all; has a 1; has b 1; has c 1
    """
  expect_report(input, 1, """
    installation all: 2 clashes, 1 warning
      step 0 (start): warning, two packages share a link at /usr/bin/vi
        a 1 has link /usr/bin/vi -> ./vim
        b 1 has link /usr/bin/vi -> /usr/bin/vim
      step 0 (start): clash at /usr/bin/vi
        a 1 has link /usr/bin/vi -> ./vim
        c 1 has link /usr/bin/vi -> nvi
      step 0 (start): clash at /usr/bin/vi
        b 1 has link /usr/bin/vi -> /usr/bin/vim
        c 1 has link /usr/bin/vi -> nvi
    1 checked, 1 failed
    """)
}

test "a shared link stays when one of its packages is removed" with scenarios {
  input = """
    package a 1; link /lib64 -> lib; file /lib/x
    package b 1; link /lib64 -> lib
    package c 1; file /lib64/x
    sequence stays; install a 1; install b 1; remove b; install c 1
    """
  expect_report(input, 1, """
    sequence stays: 1 clash, 1 warning
      step 2 (install b 1): warning, two packages share a link at /lib64, until step 3
        a 1 has link /lib64 -> lib
        b 1 has link /lib64 -> lib
      step 4 (install c 1): clash at /lib/x
        a 1 has file /lib/x
        c 1 has file /lib64/x
          through link /lib64 -> lib of a 1
    1 checked, 1 failed
    """)
}

test "a link that's taken over isn't shared, and a shared one has no note" with scenarios {
  input = """
    package old 1; link /usr/bin/vi -> vim
    package new 1; link /usr/bin/vi -> vim; replaces old
    sequence taken; install old 1; install new 1
    sequence backwards; install new 1; install old 1
    """
  expect_report(input, 0, """
    sequence taken: ok
    sequence backwards: ok, 1 warning
      step 2 (install old 1): warning, two packages share a link at /usr/bin/vi
        new 1 has link /usr/bin/vi -> vim
        old 1 has link /usr/bin/vi -> vim
    2 checked, 0 failed
    """)
}

test "a link still clashes with a file, and the warnings are counted together" with scenarios {
  input = """
    package a 1; link /etc/x -> real; link /etc/y -> real
    package b 1; file /etc/x; link /etc/y -> real; file /etc/z; file /etc/z
    sequence mixed; install a 1; install b 1
    """
  expect_report(input, 1, """
    sequence mixed: 1 clash, 2 warnings
      step 2 (install b 1): clash at /etc/x
        a 1 has link /etc/x -> real
        b 1 has file /etc/x
      step 2 (install b 1): warning, two packages share a link at /etc/y
        a 1 has link /etc/y -> real
        b 1 has link /etc/y -> real
      step 2 (install b 1): warning, a package overlaps itself at /etc/z
        b 1 has file /etc/z
        b 1 has file /etc/z
    1 checked, 1 failed
    """)
}

test "an upgrade warns of links that agree, and fails for those that don't" with scenarios {
  input = """
    package editor 1; link /help -> /usr/share/help
    package editor 2
    package doc 2; link /help -> usr/share/help
    package doc 3; link /help -> usr/share/doc
    installation old; has editor 1
    upgrade same from old; install editor 2; install doc 2
    upgrade other from old; install editor 2; install doc 3
    """
  expect_report(input, 1, """
    upgrade same from old: ok, 1 warning
      after install doc 2: warning, two packages share a link at /help
        editor 1 has link /help -> /usr/share/help
        doc 2 has link /help -> usr/share/help
    upgrade other from old: 1 clash
      after install doc 3: clash at /help
        editor 1 has link /help -> /usr/share/help
        doc 3 has link /help -> usr/share/doc
    2 checked, 1 failed
    """)
}

test "a third package's link can make two links agree, though neither has a step" with scenarios {
  input = """
    package a 1; link /lib64 -> lib; package b 1; link /lib64 -> usr/lib
    package merge 1; link /lib -> usr/lib; installation i; has a 1; has b 1; has merge 1
    sequence s from i; remove merge; upgrade u from i; remove merge
    """
  expect_report(input, 1, """
    sequence s from i: 1 clash, 1 warning
      step 0 (start): warning, two packages share a link at /lib64, until step 1
        a 1 has link /lib64 -> lib
        b 1 has link /lib64 -> usr/lib
      step 1 (remove merge): clash at /lib64
        a 1 has link /lib64 -> lib
        b 1 has link /lib64 -> usr/lib
    upgrade u from i: 1 clash, 1 warning
      at the start: warning, two packages share a link at /lib64
        a 1 has link /lib64 -> lib
        b 1 has link /lib64 -> usr/lib
      after remove merge: clash at /lib64
        a 1 has link /lib64 -> lib
        b 1 has link /lib64 -> usr/lib
    2 checked, 2 failed
    """)
}

test "links below a looping one are still followed, and may be shared" with scenarios {
  input = """
    package a 1; link /p -> p; link /in -> p/x; link /p/l -> d; file /p/d/f
    package b 1; link /p/l -> ./d; file /p/l/f
    sequence below; install a 1; install b 1; remove a
    """
  expect_report(input, 1, """
    sequence below: 1 clash, 2 looping links, 1 warning
      step 1 (install a 1): link loop at /in, until step 3
        a 1 has link /in -> p/x
      step 1 (install a 1): link loop at /p, until step 3
        a 1 has link /p -> p
      step 2 (install b 1): clash at /p/d/f, until step 3
        a 1 has file /p/d/f
        b 1 has file /p/l/f
          through link /p/l -> ./d of b 1
      step 2 (install b 1): warning, two packages share a link at /p/l, until step 3
        a 1 has link /p/l -> d
        b 1 has link /p/l -> ./d
    1 checked, 1 failed
    """)
}

test "two links clash until a third joins their targets, unless that has to come first"
    with scenarios {
  input = """
    package a 1; link /lib64 -> lib
    package b 1; link /lib64 -> usr/lib
    package merge 1; link /lib -> usr/lib
    sequence late; install a 1; install b 1; install merge 1
    upgrade early; install a 1; install b 1; install merge 1; order merge before b
    upgrade any; install a 1; install b 1; install merge 1
    """
  expect_report(input, 1, """
    sequence late: 1 clash, 1 warning
      step 2 (install b 1): clash at /lib64, until step 3
        a 1 has link /lib64 -> lib
        b 1 has link /lib64 -> usr/lib
      step 3 (install merge 1): warning, two packages share a link at /lib64
        a 1 has link /lib64 -> lib
        b 1 has link /lib64 -> usr/lib
    upgrade early: ok, 1 warning
      after install a 1, install merge 1, install b 1: warning, two packages share a link at /lib64
        a 1 has link /lib64 -> lib
        b 1 has link /lib64 -> usr/lib
    upgrade any: 1 clash, 1 warning
      after install a 1, install b 1: clash at /lib64
        a 1 has link /lib64 -> lib
        b 1 has link /lib64 -> usr/lib
      after install a 1, install b 1, install merge 1: warning, two packages share a link at /lib64
        a 1 has link /lib64 -> lib
        b 1 has link /lib64 -> usr/lib
    3 checked, 2 failed
    """)
}
