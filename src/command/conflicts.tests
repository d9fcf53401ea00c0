// What the command reports when packages conflict.
import server/scenarios
import ../main { expect_report }

test "a conflict stops a check, at a step or at the start, and earlier problems stay"
    with scenarios {
  input = """
    package a 1; file /x
    package b 1; file /x
    package c 1; file /x; conflicts b; conflicts a
    installation broken; has c 1; has a 1
    sequence stops; install a 1; install b 1; install c 1; remove a
    sequence never from broken; remove a
    upgrade never from broken; remove a
    """
  expect_report(input, 1, """
    sequence stops: impossible, 1 clash
      step 2 (install b 1): clash at /x
        a 1 has file /x
        b 1 has file /x
      step 3 (install c 1): impossible, c 1 conflicts with a 1
      step 3 (install c 1): impossible, c 1 conflicts with b 1
    sequence never from broken: impossible
      step 0 (start): impossible, c 1 conflicts with a 1
    upgrade never from broken: impossible
      at the start: impossible, c 1 conflicts with a 1
    3 checked, 3 failed
    """)
}

test "an impossible upgrade has the start's problems, and then its conflicts" with scenarios {
  input = """
    package a 1; file /x
    package a 2; conflicts b < 2
    package b 1; file /x
    package b 2; conflicts a < 2
    package c 1; conflicts a
    package d 1; file /x; conflicts a < 2
    installation old; has a 1; has b 1
    upgrade ring from old; install b 2; install a 2; install d 1
    upgrade backwards from old; install a 2; remove b; order a before b
    upgrade end from old; install a 2; install b 2; install c 1
    """
  expect_report(input, 1, """
    upgrade ring from old: impossible, 1 clash
      at the start: clash at /x
        a 1 has file /x
        b 1 has file /x
      in a ring: impossible, a 2 conflicts with b 1
      in a ring: impossible, b 2 conflicts with a 1
    upgrade backwards from old: impossible, 1 clash
      at the start: clash at /x
        a 1 has file /x
        b 1 has file /x
      in a ring: impossible, a 2 conflicts with b 1
    upgrade end from old: impossible, 1 clash
      at the start: clash at /x
        a 1 has file /x
        b 1 has file /x
      at the end: impossible, c 1 conflicts with a 2
    3 checked, 3 failed
    """)
}
