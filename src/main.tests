// These tests run the real main on a simulated machine. They cover its files, mistakes and exit
// codes, and those in command/ cover what it reports.
import server/scenarios { CommandResult, run_command, start_command }
import ./helpers { with_line_ends }
import ./worlds { World }

const readme: [u8] = embed "../README.md"
const release_example: [u8] = embed "../examples/release.txt"
const sequences_example: [u8] = embed "../examples/editor.txt"

pub fn with_tool(scene: fn()) { scenarios.run(main, autostart: false, scene) }

pub fn expect_report(input: Str, exit_code: u8, expected: Str) {
  with_tool(() => {
    expect run_command("-", input: with_line_ends(input))
      == CommandResult { exit_code, stdout: "{expected}\n" }
  })
}

test "the README's release runs as it's shown" with scenarios {
  printed = """
    upgrade release from stable: 1 clash
      after install editor-doc 2: clash at /usr/share/editor/help
        editor 1 has file /usr/share/editor/help
        editor-doc 2 has file /usr/share/editor/help
    1 checked, 1 failed
    """
  expect readme.contains(release_example) and readme.contains(printed)
  expect_report(release_example.utf8_lossy(), 1, printed)
}

test "each line that the README suggests mends its release" with scenarios {
  (block, line) = each(
    ("package editor-doc 2", "replaces editor < 2"),
    ("package editor-doc 2", "conflicts editor < 2"),
    ("upgrade release from stable", "order editor before editor-doc"),
  )
  expect readme.contains(line)
  expect_report(release_example.utf8_lossy().replace(block, "{block}; {line}"), 0, """
    upgrade release from stable: ok
    1 checked, 0 failed
    """)
}

test "the example of sequences has one that passes, one that clashes and one that can't be done"
    with scenarios {
  expect_report(sequences_example.utf8_lossy(), 1, """
    sequence careful from stable: ok
    sequence base-first from stable: 1 clash
      step 1 (install base 2): clash at /usr/bin/edit, until step 2
        editor 1.0 has file /usr/bin/edit
        tiny-edit 0.3 has file /bin/edit
          through link /bin -> usr/bin of base 2
    sequence editor-first from stable: impossible
      step 1 (install editor 2.0): impossible, editor 2.0 conflicts with tiny-edit 0.3
    3 checked, 2 failed
    """)
}

test "files may come in any order, and reports go by kind and then by the input" with scenarios {
  plans_file = """
    upgrade swap from one; install b 1; remove a; order a before b
    sequence first from one; remove a; install b 1
    sequence second from two; install a 1
    """
  packages_file = """
    package a 1; file "/my doc"
    package b 1; file '/my doc'
    installation one; has a 1
    installation two; has b 1
    """
  typed = """
    sequence third from one; install b 1; remove a
    installation spare; has a 1
    """
  expected = """
    installation spare: ok
    sequence first from one: ok
    sequence second from two: 1 clash
      step 1 (install a 1): clash at '/my doc'
        b 1 has file '/my doc'
        a 1 has file '/my doc'
    sequence third from one: 1 clash
      step 1 (install b 1): clash at '/my doc', until step 2
        a 1 has file '/my doc'
        b 1 has file '/my doc'
    upgrade swap from one: ok
    5 checked, 2 failed
    """
  with_tool(() => {
    scenarios.write_file("plans.txt", with_line_ends(plans_file))
    scenarios.write_file("packages.txt", with_line_ends(packages_file))
    expect run_command("plans.txt - packages.txt", input: with_line_ends(typed))
      == CommandResult { exit_code: 1, stdout: "{expected}\n" }
  })
}

test "wrong or missing input exits with 2, and reports nothing" with scenarios {
  with_tool(() => {
    scenarios.write_file("good", "sequence s")
    scenarios.write_file("bad", "sequence t\ninstall a 1")
    expect run_command("good bad")
      == CommandResult { exit_code: 2, stderr: "clashcheck: bad:2: there's no package a 1\n" }
    expect run_command("good x")
      == CommandResult { exit_code: 2, stderr: "clashcheck: \"x\": no such file or folder\n" }
    expect run_command("").exit_code == 2
  })
}

test "a line that's wrong is reported wherever it is, and nothing passes" with scenarios {
  lines = World.from_seed(1, [2]).text.lines().map(line => "{line}")
  wrong =
    each("flie /x", "file x", "install p 7", "has absent 7", "remove absent", "replaces p<2", "'")
  with_tool(() => {
    for at in 0..=lines.size {
      ran = run_command("-", input: (lines[..at] + [wrong] + lines[at..]).join("\n"))
      expect ran.exit_code == 2 and ran.stdout == ""
      expect ran.stderr.starts_with("clashcheck: -:{at + 1}: ")
    }
  })
}

test "a report that can't be written exits with 3" with scenarios {
  with_tool(() => {
    tool = start_command("-")
    tool.close_output()
    tool.type_text("sequence s\n")
    tool.close_input()
    expect tool.wait_for_exit(1s) == 3
    expect tool.stderr().starts_with("clashcheck: output was lost: ")
  })
}

test "a mistake in an upgrade exits with 2, and reports nothing" with scenarios {
  (input, message) = each(
    ("package a 1; package a 2; upgrade u; install a 1; install a 2", "5: a already has a step"),
    ("package a 1; package b 1; upgrade u; order a before b; install a 1", "4: b has no step"),
  )
  with_tool(() => {
    scenarios.write_file("plan.txt", with_line_ends(input))
    expect run_command("plan.txt")
      == CommandResult { exit_code: 2, stderr: "clashcheck: plan.txt:{message} in this upgrade\n" }
  })
}

test "a range that contradicts itself is a mistake, and equal bounds aren't" with scenarios {
  (input, line) = each(
    ("conflicts a < 2 > 3; sequence s; install a 1; install b 1", 3),
    (
      "conflicts a >= 1.0 <= 1.00; replaces a > 1.9 < 1.10 = 1.9a; replaces a > 1.0 <= 1.00;"
        + "installation i; has a 1",
      5,
    ),
  )
  with_tool(() => {
    scenarios.write_file("plan.txt", with_line_ends("package a 1; package b 1; {input}"))
    message = `no version can meet all these comparisons: for "or", write another line`
    expect run_command("plan.txt")
      == CommandResult { exit_code: 2, stderr: "clashcheck: plan.txt:{line}: {message}\n" }
  })
}
