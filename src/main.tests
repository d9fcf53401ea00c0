// These tests run the real main on a simulated machine.
import server/scenarios { CommandResult, run_command, start_command }
import ./helpers { with_line_ends }
import ./transcript
import ./worlds { World }

const example: [u8] = embed "../examples/editor.txt"

fn with_tool(scene: fn()) { scenarios.run(main, autostart: false, scene) }

fn expect_report(input: Str, exit_code: u8, expected: Str) {
  with_tool(() => {
    expect run_command("-", input: with_line_ends(input))
      == CommandResult { exit_code, stdout: "{expected}\n" }
  })
}

test "the README's example" with scenarios {
  expect_report(example.utf8_lossy(), 1, """
    sequence careful from stable: ok
    sequence base-first from stable: 1 clash
      step 1 (install base 2): clash at /usr/bin/edit, until step 2
        editor 1.0 has file /usr/bin/edit
        tiny-edit 0.3 has file /bin/edit
          through link /bin -> usr/bin of base 2
    sequence editor-first from stable: impossible
      step 1 (install editor 2.0): impossible, editor 2.0 conflicts with tiny-edit 0.3
    3 checked, 2 failed
    """)
}

test "a replacement that doesn't apply is explained" with scenarios {
  input = """
    package old 1; file /x; package old 2; file /x; package old 3; file /x/y
    package new 1; file /x; replaces old >= 1 < 2; replaces old = 3
    sequence right; install old 1; install new 1
    sequence backward; install new 1; install old 1
    sequence range; install old 2; install new 1
    sequence directory; install old 3; install new 1
    """
  expect_report(input, 1, """
    sequence right: ok
    sequence backward: 1 clash
      step 2 (install old 1): clash at /x
        new 1 has file /x
        old 1 has file /x
        note: new 1 replaces old 1, but not the other way round
    sequence range: 1 clash
      step 2 (install new 1): clash at /x
        old 2 has file /x
        new 1 has file /x
        note: new 1 only replaces old >= 1 < 2 or = 3
    sequence directory: 1 clash
      step 2 (install new 1): clash at /x
        old 3 needs a directory there for file /x/y
        new 1 has file /x
        note: new 1 replaces old 3, but a directory can't be taken over
    4 checked, 3 failed
    """)
}

test "each link of a loop is reported" with scenarios {
  input = "package a 1; link /p -> 'q r'; link '/q r' -> p; installation i; has a 1"
  expect_report(input, 1, """
    installation i: 2 looping links
      step 0 (start): link loop at /p
        a 1 has link /p -> 'q r'
      step 0 (start): link loop at '/q r'
        a 1 has link '/q r' -> p
    1 checked, 1 failed
    """)
}

test "a warning doesn't fail the check" with scenarios {
  expect_report("package a 1; file /x; dir /x; sequence s; install a 1", 0, """
    sequence s: ok, 1 warning
      step 1 (install a 1): warning, a package overlaps itself at /x
        a 1 has file /x
        a 1 has dir /x
    1 checked, 0 failed
    """)
}

test "a package that clashes with itself is told whose link is to blame" with scenarios {
  input = """
    package a 1; link /m -> l; dir /m; file /f; package b 1; link /l -> f
    installation i; has a 1; has b 1
    """
  expect_report(input, 1, """
    installation i: 1 clash
      step 0 (start): clash at /f
        a 1 has dir /m
          through link /m -> l of a 1
        a 1 has file /f
        note: another package diverts dir /m
          through link /l -> f of b 1
    1 checked, 1 failed
    """)
}

test "two files that another package's link joins are a clash" with scenarios {
  input = """
    package base 1; dir /bin; package base 2; link /bin -> usr/bin
    package tool 1; file /bin/x; file /usr/bin/x
    installation old; has base 1; has tool 1
    sequence merge from old; install base 2
    """
  expect_report(input, 1, """
    sequence merge from old: 1 clash
      step 1 (install base 2): clash at /usr/bin/x
        tool 1 has file /bin/x
          through link /bin -> usr/bin of base 2
        tool 1 has file /usr/bin/x
        note: another package diverts file /bin/x
          through link /bin -> usr/bin of base 2
    1 checked, 1 failed
    """)
}

test "such a clash ends when an upgrade drops one of the files" with scenarios {
  input = """
    package base 1; dir /bin; package base 2; link /bin -> usr/bin
    package tool 1; file /bin/x; file /usr/bin/x; package tool 2; file /usr/bin/x
    installation old; has base 1; has tool 1
    sequence tool-first from old; install tool 2; install base 2
    sequence base-first from old; install base 2; install tool 2
    """
  expect_report(input, 1, """
    sequence tool-first from old: ok
    sequence base-first from old: 1 clash
      step 1 (install base 2): clash at /usr/bin/x, until step 2
        tool 1 has file /bin/x
          through link /bin -> usr/bin of base 2
        tool 1 has file /usr/bin/x
        note: another package diverts file /bin/x
          through link /bin -> usr/bin of base 2
    2 checked, 1 failed
    """)
}

test "a link that's sent to its own package's file is a clash" with scenarios {
  input = """
    package base 1; dir /bin; package base 2; link /bin -> usr/bin
    package tool 1; file /usr/bin/x; link /bin/x -> /opt/tool/x
    sequence fresh; install base 2; install tool 1
    """
  expect_report(input, 1, """
    sequence fresh: 1 clash
      step 2 (install tool 1): clash at /usr/bin/x
        tool 1 has file /usr/bin/x
        tool 1 has link /bin/x -> /opt/tool/x
          through link /bin -> usr/bin of base 2
        note: another package diverts link /bin/x -> /opt/tool/x
          through link /bin -> usr/bin of base 2
    1 checked, 1 failed
    """)
}

test "a file that's sent to its own package's directory is a clash" with scenarios {
  input = """
    package base 2; link /lib -> usr/lib
    package tool 1; file /usr/lib/tool/data; file /lib/tool
    installation merged; has base 2; has tool 1
    """
  expect_report(input, 1, """
    installation merged: 1 clash
      step 0 (start): clash at /usr/lib/tool
        tool 1 needs a directory there for file /usr/lib/tool/data
        tool 1 has file /lib/tool
          through link /lib -> usr/lib of base 2
        note: another package diverts file /lib/tool
          through link /lib -> usr/lib of base 2
    1 checked, 1 failed
    """)
}

test "if both files were moved, the note names the earlier line" with scenarios {
  input = """
    package base 2; link /bin -> usr/bin; link /sbin -> usr/bin
    package tool 1; file /sbin/x; file /bin/x
    installation merged; has base 2; has tool 1
    """
  expect_report(input, 1, """
    installation merged: 1 clash
      step 0 (start): clash at /usr/bin/x
        tool 1 has file /sbin/x
          through link /sbin -> usr/bin of base 2
        tool 1 has file /bin/x
          through link /bin -> usr/bin of base 2
        note: another package diverts file /sbin/x
          through link /sbin -> usr/bin of base 2
    1 checked, 1 failed
    """)
}

test "the note names a link that's further along a chain" with scenarios {
  input = """
    package tool 1; link /opt/tool -> current; file /opt/tool/x; file /opt/v1/x
    package switch 1; link /opt/current -> v1
    sequence try; install tool 1; install switch 1; remove switch
    """
  expect_report(input, 1, """
    sequence try: 1 clash
      step 2 (install switch 1): clash at /opt/v1/x, until step 3
        tool 1 has file /opt/tool/x
          through link /opt/tool -> current of tool 1
        tool 1 has file /opt/v1/x
        note: another package diverts file /opt/tool/x
          through link /opt/current -> v1 of switch 1
    1 checked, 1 failed
    """)
}

test "the later moved file has a note too, if a link would go unnamed" with scenarios {
  input = """
    package tool 1; file /lib/v1/x; link /lib/tool -> current; file /lib/tool/x
    package base 1; link /lib -> usr/lib; package switch 1; link /lib/current -> v1
    sequence s; install base 1; install tool 1; install switch 1
    """
  expect_report(input, 1, """
    sequence s: 1 clash
      step 3 (install switch 1): clash at /usr/lib/v1/x
        tool 1 has file /lib/v1/x
          through link /lib -> usr/lib of base 1
        tool 1 has file /lib/tool/x
          through link /lib -> usr/lib of base 1
          through link /lib/tool -> current of tool 1
        note: another package diverts file /lib/v1/x
          through link /lib -> usr/lib of base 1
        note: another package diverts file /lib/tool/x
          through link /lib -> usr/lib of base 1
          through link /lib/current -> v1 of switch 1
    1 checked, 1 failed
    """)
}

test "files that would meet anyway stay a warning, even if a link moves both" with scenarios {
  input = """
    package base 2; link /bin -> usr/bin
    package tool 1; file /bin/x; file /bin/x; link /opt/a -> b; file /opt/a/y; file /opt/b/y
    installation merged; has base 2; has tool 1
    """
  expect_report(input, 0, """
    installation merged: ok, 2 warnings
      step 0 (start): warning, a package overlaps itself at /opt/b/y
        tool 1 has file /opt/a/y
          through link /opt/a -> b of tool 1
        tool 1 has file /opt/b/y
      step 0 (start): warning, a package overlaps itself at /usr/bin/x
        tool 1 has file /bin/x
          through link /bin -> usr/bin of base 2
        tool 1 has file /bin/x
          through link /bin -> usr/bin of base 2
    1 checked, 0 failed
    """)
}

test "a file that was taken over can't clash with its old package" with scenarios {
  input = """
    package base 1; dir /bin; package base 2; link /bin -> usr/bin
    package tool 1; file /bin/x; file /usr/bin/x
    package heir 1; file /bin/x; replaces tool < 2
    installation old; has base 1; has tool 1
    sequence merge from old; install heir 1; remove heir; install base 2
    """
  expect_report(input, 0, """
    sequence merge from old: ok
    1 checked, 0 failed
    """)
}

test "a warning becomes a clash when another package takes over the link behind it" with scenarios {
  input = """
    package tool 1; link /bin -> usr/bin; link /usr/bin/x -> a; link /bin/x -> b
    package base 1; link /bin -> usr/bin; replaces tool
    sequence s; install tool 1; install base 1
    """
  expect_report(input, 1, """
    sequence s: 1 clash, 1 warning
      step 1 (install tool 1): warning, a package overlaps itself at /usr/bin/x, until step 2
        tool 1 has link /usr/bin/x -> a
        tool 1 has link /bin/x -> b
          through link /bin -> usr/bin of tool 1
      step 2 (install base 1): clash at /usr/bin/x
        tool 1 has link /usr/bin/x -> a
        tool 1 has link /bin/x -> b
          through link /bin -> usr/bin of base 1
        note: another package diverts link /bin/x -> b
          through link /bin -> usr/bin of base 1
    1 checked, 1 failed
    """)
}

test "a diverted file's clash doesn't hide that of a directory that's sent there too"
    with scenarios {
  input = """
    package tool 1; dir /usr/lib/f; file /lib/f; dir /d
    package base 1; link /lib -> usr/lib; package other 1; link /d -> usr/lib/f
    installation i; has base 1; has tool 1
    sequence s from i; install other 1; remove other
    """
  expect_report(input, 1, """
    sequence s from i: 3 clashes
      step 0 (start): clash at /usr/lib/f, until step 1
        tool 1 has dir /usr/lib/f
        tool 1 has file /lib/f
          through link /lib -> usr/lib of base 1
        note: another package diverts file /lib/f
          through link /lib -> usr/lib of base 1
      step 1 (install other 1): clash at /usr/lib/f, until step 2
        tool 1 has dir /usr/lib/f
        tool 1 has file /lib/f
          through link /lib -> usr/lib of base 1
        note: another package diverts dir /d
          through link /d -> usr/lib/f of other 1
      step 2 (remove other): clash at /usr/lib/f
        tool 1 has dir /usr/lib/f
        tool 1 has file /lib/f
          through link /lib -> usr/lib of base 1
        note: another package diverts file /lib/f
          through link /lib -> usr/lib of base 1
    1 checked, 1 failed
    """)
}

test "the note names a link that only a link which was overwritten leads to" with scenarios {
  input = """
    package a 1; link /c -> b; link /c/c -> /; package b 1; link /b -> .
    installation i; has a 1; has b 1
    """
  expect_report(input, 1, """
    installation i: 1 clash
      step 0 (start): clash at /c
        a 1 has link /c -> b
        a 1 has link /c/c -> /
          through link /c/c -> / of a 1
        note: another package diverts link /c/c -> /
          through link /b -> . of b 1
    1 checked, 1 failed
    """)
}

test "the note names a link that moves one of the package's own out of the way" with scenarios {
  input = """
    package a 1; link /lib/u -> ../v; link /lib/u/l -> /t; file /v/l/x; file /z/x
    package b 1; link /lib -> usr/lib; link /z -> v/l
    installation i; has a 1; has b 1
    """
  expect_report(input, 1, """
    installation i: 1 clash
      step 0 (start): clash at /v/l/x
        a 1 has file /v/l/x
        a 1 has file /z/x
          through link /z -> v/l of b 1
        note: another package diverts file /v/l/x
          through link /lib -> usr/lib of b 1
    1 checked, 1 failed
    """)
}

test "the note names a link that has itself been moved away by those that it moved" with scenarios {
  input = """
    package a 1; link /a/d -> /; package b 1; link /a -> /; link /d/d -> /; link /d/a -> b
    installation i; has a 1; has b 1
    """
  expect_report(input, 1, """
    installation i: 1 clash
      step 0 (start): clash at /a
        b 1 has link /a -> /
        b 1 has link /d/a -> b
          through link /d/d -> / of b 1
        note: another package diverts link /d/a -> b
          through link /a/d -> / of a 1
    1 checked, 1 failed
    """)
}

test "wrong or missing input exits with 2, and reports nothing" with scenarios {
  with_tool(() => {
    scenarios.write_file("good", "sequence s")
    scenarios.write_file("bad", "sequence t\ninstall a 1")
    expect run_command("good bad")
      == CommandResult { exit_code: 2, stderr: "clashcheck: bad:2: there's no package a 1\n" }
    expect run_command("good x")
      == CommandResult { exit_code: 2, stderr: "clashcheck: \"x\": no such file or folder\n" }
    expect run_command("").exit_code == 2
  })
}

// Long sequences nearly always fail, so short ones are here to pass, and to fail in any position.
const shapes: List<List<Int>> = [[12], [12], [2, 1, 0], [0, 1, 2], []]

test "the report and the exit code are those that the model gives" with scenarios {
  set_time_limit(120s)
  seed = each(0..1000)
  expect_models_report(World.from_seed(u64(seed), shapes[seed % shapes.size]))
}

fn expect_models_report(world: World) {
  (stdout, exit_code) = transcript.expected(world)
  with_tool(() => {
    expect run_command("-", input: world.text) == CommandResult { exit_code, stdout }
  })
}

test "an upgrade's report is what the model gives by trying every order" with scenarios {
  set_time_limit(120s)
  expect_models_report(World.with_upgrade(u64(each(0..1000))))
}

test "so is that of a longer upgrade, which falls into many tangles" with scenarios {
  set_time_limit(120s)
  expect_models_report(World.with_sparse_upgrade(u64(each(0..200))))
}

test "a line that's wrong is reported wherever it is, and nothing passes" with scenarios {
  lines = World.from_seed(1, [2]).text.lines().map(line => "{line}")
  wrong =
    each("flie /x", "file x", "install p 7", "has absent 7", "remove absent", "replaces p<2", "'")
  with_tool(() => {
    for at in 0..=lines.size {
      ran = run_command("-", input: (lines[..at] + [wrong] + lines[at..]).join("\n"))
      expect ran.exit_code == 2 and ran.stdout == ""
      expect ran.stderr.starts_with("clashcheck: -:{at + 1}: ")
    }
  })
}

test "a report that can't be written exits with 3" with scenarios {
  with_tool(() => {
    tool = start_command("-")
    tool.close_output()
    tool.type_text("sequence s\n")
    tool.close_input()
    expect tool.wait_for_exit(1s) == 3
    expect tool.stderr().starts_with("clashcheck: output was lost: ")
  })
}

test "an upgrade is reported after the sequences, and fails in an order that wasn't written"
    with scenarios {
  input = """
    package a 1; file /x; package b 1; file /x; installation i; has a 1
    upgrade u from i; remove a; install b 1
    sequence s from i; remove a; install b 1
    """
  expect_report(input, 1, """
    sequence s from i: ok
    upgrade u from i: 1 clash
      after install b 1: clash at /x
        a 1 has file /x
        b 1 has file /x
    2 checked, 1 failed
    """)
}

test "a file that moves needs a replacement, a conflict or an order line" with scenarios {
  input = """
    package doc 2; file /help
    package doc 3; file /help; replaces editor < 2
    package doc 4; file /help; conflicts editor < 2
    package editor 1; file /edit; file /help
    package editor 2; file /edit
    installation old; has editor 1
    upgrade split from old; install editor 2; install doc 2
    upgrade replacing from old; install editor 2; install doc 3
    upgrade conflicting from old; install doc 4; install editor 2
    upgrade ordered from old; install doc 2; install editor 2; order editor before doc
    sequence lucky from old; install editor 2; install doc 2
    """
  expect_report(input, 1, """
    sequence lucky from old: ok
    upgrade split from old: 1 clash
      after install doc 2: clash at /help
        editor 1 has file /help
        doc 2 has file /help
    upgrade replacing from old: ok
    upgrade conflicting from old: ok
    upgrade ordered from old: ok
    5 checked, 1 failed
    """)
}

test "a problem's steps include those that they wait for" with scenarios {
  input = """
    package base 1; dir /bin
    package base 2; link /bin -> usr/bin
    package editor 2; file /usr/bin/edit
    package libc 1; file /lib/c
    package libc 2; file /lib/c
    package tiny 1; file /bin/edit
    package tool 1; file /bin/x; file /usr/bin/x
    package tool 2; file /usr/bin/x
    installation old; has base 1; has libc 1; has tiny 1; has tool 1
    upgrade merge from old; remove tiny; install tool 2; install editor 2; install base 2
      install libc 2; order libc before base
    upgrade careful from old; remove tiny; install tool 2; install editor 2; install base 2
      install libc 2; order tiny before editor; order tool before base
    """
  expect_report(input, 1, """
    upgrade merge from old: 2 clashes
      after install libc 2, install base 2: clash at /usr/bin/x
        tool 1 has file /bin/x
          through link /bin -> usr/bin of base 2
        tool 1 has file /usr/bin/x
        note: another package diverts file /bin/x
          through link /bin -> usr/bin of base 2
      after install editor 2, install libc 2, install base 2: clash at /usr/bin/edit
        tiny 1 has file /bin/edit
          through link /bin -> usr/bin of base 2
        editor 2 has file /usr/bin/edit
    upgrade careful from old: ok
    2 checked, 1 failed
    """)
}

test "of two orders with the same clash, the one that's written earlier is given" with scenarios {
  input = """
    package a 1; file /x; replaces whole
    package b 1; file /x; replaces whole
    package b 2; file /x; replaces whole; replaces a
    package whole 1; file /x
    installation old; has whole 1
    upgrade both from old; remove whole; install b 1; install a 1
    upgrade one-way from old; install a 1; install b 2
    """
  expect_report(input, 1, """
    upgrade both from old: 1 clash
      after install b 1, install a 1: clash at /x
        b 1 has file /x
        a 1 has file /x
    upgrade one-way from old: 1 clash
      after install b 2, install a 1: clash at /x
        b 2 has file /x
        a 1 has file /x
        note: b 2 replaces a 1, but not the other way round
    2 checked, 2 failed
    """)
}

test "an upgrade's loops and warnings are reported once" with scenarios {
  input = """
    package a 1; link /p -> q
    package a 2; dir /p
    package b 1; dir /q
    package b 2; link /q -> p
    package twice 1; file /z; file /z
    installation old; has a 1; has b 1; has twice 1
    upgrade flip from old; install a 2; install b 2; install twice 1
    upgrade safe from old; install a 2; install b 2; install twice 1; order a before b
    """
  expect_report(input, 1, """
    upgrade flip from old: 2 looping links, 1 warning
      at the start: warning, a package overlaps itself at /z
        twice 1 has file /z
        twice 1 has file /z
      after install b 2: link loop at /p
        a 1 has link /p -> q
      after install b 2: link loop at /q
        b 2 has link /q -> p
    upgrade safe from old: ok, 1 warning
      at the start: warning, a package overlaps itself at /z
        twice 1 has file /z
        twice 1 has file /z
    2 checked, 1 failed
    """)
}

test "an impossible upgrade has the start's problems, and then its conflicts" with scenarios {
  input = """
    package a 1; file /x
    package a 2; conflicts b < 2
    package b 1; file /x
    package b 2; conflicts a < 2
    package c 1; conflicts a
    package d 1; file /x; conflicts a < 2
    installation old; has a 1; has b 1
    upgrade ring from old; install b 2; install a 2; install d 1
    upgrade backwards from old; install a 2; remove b; order a before b
    upgrade end from old; install a 2; install b 2; install c 1
    """
  expect_report(input, 1, """
    upgrade ring from old: impossible, 1 clash
      at the start: clash at /x
        a 1 has file /x
        b 1 has file /x
      in a ring: impossible, a 2 conflicts with b 1
      in a ring: impossible, b 2 conflicts with a 1
    upgrade backwards from old: impossible, 1 clash
      at the start: clash at /x
        a 1 has file /x
        b 1 has file /x
      in a ring: impossible, a 2 conflicts with b 1
    upgrade end from old: impossible, 1 clash
      at the start: clash at /x
        a 1 has file /x
        b 1 has file /x
      at the end: impossible, c 1 conflicts with a 2
    3 checked, 3 failed
    """)
}

test "a mistake in an upgrade exits with 2, and reports nothing" with scenarios {
  (input, message) = each(
    ("package a 1; package a 2; upgrade u; install a 1; install a 2", "5: a already has a step"),
    ("package a 1; package b 1; upgrade u; order a before b; install a 1", "4: b has no step"),
  )
  with_tool(() => {
    scenarios.write_file("plan.txt", with_line_ends(input))
    expect run_command("plan.txt")
      == CommandResult { exit_code: 2, stderr: "clashcheck: plan.txt:{message} in this upgrade\n" }
  })
}

test "a package that's split among 30 others is decided" with scenarios {
  var big = "package big 1", parts = "", steps = "install big 2"
  for part in 1..=30 {
    big += "; file /f{part}"
    parts += "package part{part} 2; file /f{part}; replaces big < {if part == 17 { 1 } else { 2 }};"
    steps += "; install part{part} 2"
  }

  input =
    "{big}; package big 2; {parts} installation old; has big 1; upgrade split from old; {steps}"
  expect_report(input, 1, """
    upgrade split from old: 1 clash
      after install part17 2: clash at /f17
        big 1 has file /f17
        part17 2 has file /f17
        note: part17 2 only replaces big < 1
    1 checked, 1 failed
    """)
}

test "an undecided upgrade has what was settled, and names just the entangled packages"
    with scenarios {
  var input = "package a 1; file /l0/x; package b 1; file /l1/x; file /y; package c 1; file /y;"
  var steps = "install c 1"
  for at in 0..8 {
    input += "package p{at} 1; link /l{at} -> l{at + 1};"
    steps += "; install p{at} 1"
  }

  expect_report("{input} installation i; has a 1; has b 1; upgrade u from i; {steps}", 1, """
    upgrade u from i: undecided, 5 clashes
      after install c 1: clash at /y
        b 1 has file /y
        c 1 has file /y
      after install p0 1: clash at /l1/x
        a 1 has file /l0/x
          through link /l0 -> l1 of p0 1
        b 1 has file /l1/x
      after install p0 1, install p1 1: clash at /l2/x
        a 1 has file /l0/x
          through link /l0 -> l1 of p0 1
        b 1 has file /l1/x
          through link /l1 -> l2 of p1 1
      after install p0 1, install p1 1, install p2 1: clash at /l3/x
        a 1 has file /l0/x
          through link /l0 -> l1 of p0 1
        b 1 has file /l1/x
          through link /l1 -> l2 of p1 1
      after install p0 1, install p1 1, install p2 1, install p3 1: clash at /l4/x
        a 1 has file /l0/x
          through link /l0 -> l1 of p0 1
        b 1 has file /l1/x
          through link /l1 -> l2 of p1 1
      undecided: too many orders of p0, p1, p2, p3, p4, p5, p6, p7
    1 checked, 1 failed
    """)
}

test "two packages' links that agree get a warning" with scenarios {
  input = """
    package a 1; link /lib64 -> lib
    package b 1; link /lib64 -> /lib
    sequence both; install a 1; install b 1
    """
  expect_report(input, 0, """
    sequence both: ok, 1 warning
      step 2 (install b 1): warning, two packages share a link at /lib64
        a 1 has link /lib64 -> lib
        b 1 has link /lib64 -> /lib
    1 checked, 0 failed
    """)
}

test "each pair of links in one place is judged by itself" with scenarios {
  input = """
    package a 1; file /usr/bin/vim; link /usr/bin/vi -> ./vim
    package b 1; link /usr/bin/vi -> /usr/bin/vim
    package c 1; link /usr/bin/vi -> nvi
    installation all; has a 1; has b 1; has c 1
    """
  expect_report(input, 1, """
    installation all: 2 clashes, 1 warning
      step 0 (start): warning, two packages share a link at /usr/bin/vi
        a 1 has link /usr/bin/vi -> ./vim
        b 1 has link /usr/bin/vi -> /usr/bin/vim
      step 0 (start): clash at /usr/bin/vi
        a 1 has link /usr/bin/vi -> ./vim
        c 1 has link /usr/bin/vi -> nvi
      step 0 (start): clash at /usr/bin/vi
        b 1 has link /usr/bin/vi -> /usr/bin/vim
        c 1 has link /usr/bin/vi -> nvi
    1 checked, 1 failed
    """)
}

test "a shared link stays when one of its packages is removed" with scenarios {
  input = """
    package a 1; link /lib64 -> lib; file /lib/x
    package b 1; link /lib64 -> lib
    package c 1; file /lib64/x
    sequence stays; install a 1; install b 1; remove b; install c 1
    """
  expect_report(input, 1, """
    sequence stays: 1 clash, 1 warning
      step 2 (install b 1): warning, two packages share a link at /lib64, until step 3
        a 1 has link /lib64 -> lib
        b 1 has link /lib64 -> lib
      step 4 (install c 1): clash at /lib/x
        a 1 has file /lib/x
        c 1 has file /lib64/x
          through link /lib64 -> lib of a 1
    1 checked, 1 failed
    """)
}

test "a link that's taken over isn't shared, and a shared one has no note" with scenarios {
  input = """
    package old 1; link /usr/bin/vi -> vim
    package new 1; link /usr/bin/vi -> vim; replaces old
    sequence taken; install old 1; install new 1
    sequence backwards; install new 1; install old 1
    """
  expect_report(input, 0, """
    sequence taken: ok
    sequence backwards: ok, 1 warning
      step 2 (install old 1): warning, two packages share a link at /usr/bin/vi
        new 1 has link /usr/bin/vi -> vim
        old 1 has link /usr/bin/vi -> vim
    2 checked, 0 failed
    """)
}

test "a link still clashes with a file, and the warnings are counted together" with scenarios {
  input = """
    package a 1; link /etc/x -> real; link /etc/y -> real
    package b 1; file /etc/x; link /etc/y -> real; file /etc/z; file /etc/z
    sequence mixed; install a 1; install b 1
    """
  expect_report(input, 1, """
    sequence mixed: 1 clash, 2 warnings
      step 2 (install b 1): clash at /etc/x
        a 1 has link /etc/x -> real
        b 1 has file /etc/x
      step 2 (install b 1): warning, two packages share a link at /etc/y
        a 1 has link /etc/y -> real
        b 1 has link /etc/y -> real
      step 2 (install b 1): warning, a package overlaps itself at /etc/z
        b 1 has file /etc/z
        b 1 has file /etc/z
    1 checked, 1 failed
    """)
}

test "an upgrade warns of links that agree, and fails for those that don't" with scenarios {
  input = """
    package editor 1; link /help -> /usr/share/help
    package editor 2
    package doc 2; link /help -> usr/share/help
    package doc 3; link /help -> usr/share/doc
    installation old; has editor 1
    upgrade same from old; install editor 2; install doc 2
    upgrade other from old; install editor 2; install doc 3
    """
  expect_report(input, 1, """
    upgrade same from old: ok, 1 warning
      after install doc 2: warning, two packages share a link at /help
        editor 1 has link /help -> /usr/share/help
        doc 2 has link /help -> usr/share/help
    upgrade other from old: 1 clash
      after install doc 3: clash at /help
        editor 1 has link /help -> /usr/share/help
        doc 3 has link /help -> usr/share/doc
    2 checked, 1 failed
    """)
}

test "a third package's link can make two links agree, though neither has a step" with scenarios {
  input = """
    package a 1; link /lib64 -> lib; package b 1; link /lib64 -> usr/lib
    package merge 1; link /lib -> usr/lib; installation i; has a 1; has b 1; has merge 1
    sequence s from i; remove merge; upgrade u from i; remove merge
    """
  expect_report(input, 1, """
    sequence s from i: 1 clash, 1 warning
      step 0 (start): warning, two packages share a link at /lib64, until step 1
        a 1 has link /lib64 -> lib
        b 1 has link /lib64 -> usr/lib
      step 1 (remove merge): clash at /lib64
        a 1 has link /lib64 -> lib
        b 1 has link /lib64 -> usr/lib
    upgrade u from i: 1 clash, 1 warning
      at the start: warning, two packages share a link at /lib64
        a 1 has link /lib64 -> lib
        b 1 has link /lib64 -> usr/lib
      after remove merge: clash at /lib64
        a 1 has link /lib64 -> lib
        b 1 has link /lib64 -> usr/lib
    2 checked, 2 failed
    """)
}

test "where many links share a place, the report is still the model's" with scenarios {
  set_time_limit(120s)
  expect_models_report(World.with_shared_links(u64(each(0..500))))
}

test "a directory doesn't take over a file that only a link's target leads it to" with scenarios {
  input = """
    package a 1; link /vi -> vim; file /vim
    package b 1; dir /vi; replaces a
    package c 1; file /vim
    sequence s; install a 1; install b 1; remove b; install c 1
    """
  expect_report(input, 1, """
    sequence s: 2 clashes
      step 2 (install b 1): clash at /vim, until step 3
        a 1 has file /vim
        b 1 has dir /vi
          through link /vi -> vim of a 1
        note: b 1 replaces a 1, but a link sends its directory there
      step 4 (install c 1): clash at /vim
        a 1 has file /vim
        c 1 has file /vim
    1 checked, 1 failed
    """)
}

test "a directory takes over a file that any of its package's paths names" with scenarios {
  input = """
    package base 1; link /lib -> usr/lib; link /plugins -> /usr/lib/app/plugins
    package a 1; file /usr/lib/app; package a 2
    package named 1; file /lib/app/x; replaces a < 2
    package sent 1; file /plugins/x; replaces a < 2
    package both 1; file /plugins/x; dir /usr/lib/app; replaces a < 2
    installation old; has a 1; has base 1
    sequence named from old; install named 1
    sequence both from old; install both 1
    upgrade sent from old; install a 2; install sent 1
    """
  expect_report(input, 1, """
    sequence named from old: ok
    sequence both from old: ok
    upgrade sent from old: 1 clash
      after install sent 1: clash at /usr/lib/app
        a 1 has file /usr/lib/app
        sent 1 needs a directory there for file /plugins/x
          through link /plugins -> /usr/lib/app/plugins of base 1
        note: sent 1 replaces a 1, but a link sends its directory there
    3 checked, 1 failed
    """)
}

test "a range that contradicts itself is a mistake, and equal bounds aren't" with scenarios {
  (input, line) = each(
    ("conflicts a < 2 > 3; sequence s; install a 1; install b 1", 3),
    (
      "conflicts a >= 1.0 <= 1.00; replaces a > 1.9 < 1.10 = 1.9a; replaces a > 1.0 <= 1.00;"
        + "installation i; has a 1",
      5,
    ),
  )
  with_tool(() => {
    scenarios.write_file("plan.txt", with_line_ends("package a 1; package b 1; {input}"))
    message = `no version can meet all these comparisons: for "or", write another line`
    expect run_command("plan.txt")
      == CommandResult { exit_code: 2, stderr: "clashcheck: plan.txt:{line}: {message}\n" }
  })
}

fn shared_lib64(heading: Str, earlier: Str, later: Str) -> Text {
  "  {heading}: warning, two packages share a link at /lib64\n"
    + "    {earlier} has link /lib64 -> lib\n    {later} has link /lib64 -> lib\n"
}

// The warnings for each two of NAME1 2, NAME2 2 and so on, once both are installed.
fn shared_by_new_versions(name: Str, count: Int) -> Text {
  var text = ""
  for first in 1..count {
    for second in first + 1..=count {
      (a, b) = ("{name}{first} 2", "{name}{second} 2")
      text += shared_lib64("after install {a}, install {b}", a, b)
    }
  }

  text
}

test "a package's link can go to many parts, even if the last doesn't replace it" with scenarios {
  (count, is_replacing, warnings) =
    each((7, true, 21), (7, false, 22), (30, true, 435), (30, false, 436))
  var input = "package big 1; link /lib64 -> lib; package big 2;", steps = "install big 2"
  for part in 1..=count {
    input += "package part{part} 2; link /lib64 -> lib;"
    if is_replacing or part < count { input += "replaces big < 2;" }
    steps += "; install part{part} 2"
  }

  last = "part{count} 2"
  expect_report(
    "{input} installation old; has big 1; upgrade split from old; {steps}",
    0,
    "upgrade split from old: ok, {warnings} warnings\n"
      + (if is_replacing { "" } else { shared_lib64("after install {last}", "big 1", last) })
      + shared_by_new_versions("part", count)
      + "1 checked, 0 failed",
  )
}

test "where many packages replace each other, the report is still the model's" with scenarios {
  set_time_limit(120s)
  seed = u64(each(0..400))
  expect_models_report(
    if seed % 4 == 0 { World.with_split(seed, 4) } else { World.with_takeovers(seed) }
  )
}

test "a declared move passes below a link that many upgraded packages share" with scenarios {
  var input = "package a 1; file /lib64/x; package a 2; package b 2; file /lib64/x; replaces a < 2;"
  var start = "has a 1", steps = "install a 2; install b 2", at_start = "", after_one = ""
  for s in 1..=6 {
    input += "package s{s} 1; link /lib64 -> lib; package s{s} 2; link /lib64 -> lib;"
    start += "; has s{s} 1"
    steps += "; install s{s} 2"
    for other in 1..=6 {
      if other > s {
        at_start += shared_lib64("at the start", "s{s} 1", "s{other} 1")
      }

      if other != s {
        after_one += shared_lib64("after install s{s} 2", "s{other} 1", "s{s} 2")
      }
    }
  }

  expect_report(
    "{input} installation old; {start}; upgrade move from old; {steps}",
    0,
    "upgrade move from old: ok, 60 warnings\n"
      + "{at_start}{after_one}{shared_by_new_versions("s", 6)}1 checked, 0 failed",
  )
}

test "where an entry moves below a shared link, the report is still the model's" with scenarios {
  set_time_limit(120s)
  expect_models_report(World.with_moves(u64(each(0..100)), 3, 1))
}

test "a sequence's report is the same whatever is checked with it" with scenarios {
  set_time_limit(120s)
  seed = each(0..100)
  world = World.from_seed(u64(seed), [3, 1, 6, 0, 2, 4, 1, 3])
  blocks = world.text.split_text("sequence ").map(block => "{block}")

  // Some start from a smaller installation.
  other = "installation j\n{world.start.last_items(2).map(p => "has {p.label()}\n").join("")}"
  sequences = List.filled_by(blocks.size - 1, at => {
    block = "sequence {blocks[at + 1]}"
    if at % 3 == seed % 3 and not block.contains("remove") {
      block.replace("from i", "from j")
    } else {
      block
    }
  })

  // An installation that nothing uses would have a report of its own.
  shared = "{blocks[0]}{other}upgrade ui from i\nupgrade uj from j\n"
  with_tool(() => {
    alone = sequences.map(sequence => sequence_reports(shared + sequence))
    expect sequence_reports(shared + sequences.join("")) == alone.join("")
  })
}

fn sequence_reports(input: Str) -> Text {
  (reports, some(_)) = run_command("-", input).stdout.cut_text("upgrade ui") else panic("it ran")
  reports
}
