// These tests run the real main on a simulated machine.
import server/scenarios { CommandResult, run_command, start_command }
import ./transcript
import ./worlds { World }

const example: [u8] = embed "../examples/editor.txt"

fn with_tool(scene: fn()) { scenarios.run(main, autostart: false, scene) }

// Each `;` in the input ends a line.
fn expect_report(input: Str, exit_code: u8, expected: Str) {
  with_tool(() => {
    expect run_command("-", input: input.replace(";", "\n"))
      == CommandResult { exit_code, stdout: "{expected}\n" }
  })
}

test "the README's example" with scenarios {
  expect_report(example.utf8_lossy(), 1, """
    sequence careful from stable: ok
    sequence base-first from stable: 1 clash
      step 1 (install base 2): clash at /usr/bin/edit, until step 2
        editor 1.0 has file /usr/bin/edit
        tiny-edit 0.3 has file /bin/edit
          through link /bin -> usr/bin of base 2
    sequence editor-first from stable: impossible
      step 1 (install editor 2.0): impossible, editor 2.0 conflicts with tiny-edit 0.3
    3 checked, 2 failed
    """)
}

test "a replacement that doesn't apply is explained" with scenarios {
  input = """
    package old 1; file /x; package old 2; file /x; package old 3; file /x/y
    package new 1; file /x; replaces old >= 1 < 2; replaces old = 3
    sequence right; install old 1; install new 1
    sequence backward; install new 1; install old 1
    sequence range; install old 2; install new 1
    sequence directory; install old 3; install new 1
    """
  expect_report(input, 1, """
    sequence right: ok
    sequence backward: 1 clash
      step 2 (install old 1): clash at /x
        new 1 has file /x
        old 1 has file /x
        note: new 1 replaces old 1, but not the other way round
    sequence range: 1 clash
      step 2 (install new 1): clash at /x
        old 2 has file /x
        new 1 has file /x
        note: new 1 only replaces old >= 1 < 2 or = 3
    sequence directory: 1 clash
      step 2 (install new 1): clash at /x
        old 3 needs a directory there for file /x/y
        new 1 has file /x
        note: new 1 replaces old 3, but a directory can't be taken over
    4 checked, 3 failed
    """)
}

test "each link of a loop is reported" with scenarios {
  input = "package a 1; link /p -> 'q r'; link '/q r' -> p; installation i; has a 1"
  expect_report(input, 1, """
    installation i: 2 looping links
      step 0 (start): link loop at /p
        a 1 has link /p -> 'q r'
      step 0 (start): link loop at '/q r'
        a 1 has link '/q r' -> p
    1 checked, 1 failed
    """)
}

test "a warning doesn't fail the check" with scenarios {
  expect_report("package a 1; file /x; dir /x; sequence s; install a 1", 0, """
    sequence s: ok, 1 warning
      step 1 (install a 1): warning, a package overlaps itself at /x
        a 1 has file /x
        a 1 has dir /x
    1 checked, 0 failed
    """)
}

test "a package that clashes with itself is told whose link is to blame" with scenarios {
  input = """
    package a 1; link /m -> l; dir /m; file /f; package b 1; link /l -> f
    installation i; has a 1; has b 1
    """
  expect_report(input, 1, """
    installation i: 1 clash
      step 0 (start): clash at /f
        a 1 has dir /m
          through link /m -> l of a 1
        a 1 has file /f
        note: another package diverts dir /m
          through link /l -> f of b 1
    1 checked, 1 failed
    """)
}

test "wrong or missing input exits with 2, and reports nothing" with scenarios {
  with_tool(() => {
    scenarios.write_file("good", "sequence s")
    scenarios.write_file("bad", "sequence t\ninstall a 1")
    expect run_command("good bad")
      == CommandResult { exit_code: 2, stderr: "clashcheck: bad:2: there's no package a 1\n" }
    expect run_command("good x")
      == CommandResult { exit_code: 2, stderr: "clashcheck: \"x\": no such file or folder\n" }
    expect run_command("").exit_code == 2
  })
}

// Long sequences nearly always fail, so short ones are here to pass, and to fail in any position.
const shapes: List<List<Int>> = [[12], [12], [2, 1, 0], [0, 1, 2], []]

test "the report and the exit code are those that the model gives" with scenarios {
  set_time_limit(120s)
  seed = each(0..1000)
  world = World.from_seed(u64(seed), shapes[seed % shapes.size])
  (stdout, exit_code) = transcript.expected(world)
  with_tool(() => {
    expect run_command("-", input: world.text) == CommandResult { exit_code, stdout }
  })
}

test "a line that's wrong is reported wherever it is, and nothing passes" with scenarios {
  lines = World.from_seed(1, [2]).text.lines().map(line => "{line}")
  wrong =
    each("flie /x", "file x", "install p 7", "has absent 7", "remove absent", "replaces p<2", "'")
  with_tool(() => {
    for at in 0..=lines.size {
      ran = run_command("-", input: (lines[..at] + [wrong] + lines[at..]).join("\n"))
      expect ran.exit_code == 2 and ran.stdout == ""
      expect ran.stderr.starts_with("clashcheck: -:{at + 1}: ")
    }
  })
}

test "a report that can't be written exits with 3" with scenarios {
  with_tool(() => {
    tool = start_command("-")
    tool.close_output()
    tool.type_text("sequence s\n")
    tool.close_input()
    expect tool.wait_for_exit(1s) == 3
    expect tool.stderr().starts_with("clashcheck: output was lost: ")
  })
}
