import ./helpers { package }
import ./plans { Step }

fn walked(take start: List<Frozen<Release>>, take steps: List<Step>) -> Outcome {
  walk(Plan { title: "test", start, steps })
}

fn Outcome.spans(self) -> List<(Int, Int?)> {
  @findings.map(finding => (finding.step, finding.mended_at))
}

test "a clash is found once each time that it appears" {
  (a, b) = (package("a 1", "file /x"), package("b 1", "file /x"))
  outcome = walked([a, b], [:install(package("c 1")), :remove("b"), :install(b)])
  expect outcome.spans() == [(0, 2), (3, none)] and outcome.has_failed()
}

test "a conflict stops the walk, whoever declares it, and its packages don't clash" {
  (a, b) = (package("a 1", "file /x\nconflicts b\nreplaces b"), package("b 1", "file /x"))
  (first, second) = if each(true, false) { (a, b) } else { (b, a) }
  outcome = walked([first], [:install(second), :install(package("c 1", "file /x"))])
  expect outcome.conflicts == [Conflict { step: 1, declarer: a, other: b }]
  expect outcome.findings.is_empty() and outcome.has_failed()
  expect walked([first, second], []).conflicts == [Conflict { step: 0, declarer: a, other: b }]
  expect not walked([first], [:remove(first.name), :install(second)]).has_failed()
}

test "of two that replace each other at the start, one keeps the file" {
  (a, b) = (package("a 1", "file /x\nreplaces b"), package("b 1", "file /x\nreplaces a"))
  expect walked([a, b], [:install(package("c 1", "file /x"))]).spans() == [(1, none)]
}

test "a loop fails the plan, but a package that overlaps itself doesn't" {
  looped = walked([package("a 1", "link /l -> l")], [:remove("a")])
  expect looped.spans() == [(0, 1)] and looped.has_failed()
  overlapped = walked([package("a 1", "link /l -> d\nfile /l/x\nfile /d/x")], [])
  expect overlapped.spans() == [(0, none)] and not overlapped.has_failed()
}
