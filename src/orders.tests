import ./helpers { package }
import ./plans { Step }

fn upgrade(
  take start: List<Frozen<Release>>,
  take steps: List<Step>,
  take waits: List<Wait> = [],
) -> Upgrade {
  Upgrade { title: "test", start, steps, waits }
}

fn impasse(of: Upgrade) -> Text {
  _ = Schedule.of(of) catch e {
    pairs = e.conflicts.map(pair => "{pair.declarer.label()} with {pair.other.label()}")
    return "{e.stage.name}: {pairs.join(", ")}"
  }

  "possible"
}

test "a new version waits for an old one that it conflicts with, whoever declares it" {
  (first, second) = each(("conflicts b", ""), ("", "conflicts a"))
  schedule =
    Schedule.of(upgrade([package("a 1", first)], [:install(package("b 1", second)), :remove("a")]))
  expect schedule.next_steps([]) == [1] and schedule.next_steps([1]) == [0]
  expect schedule.next_steps([1, 0]).is_empty()
}

test "the start's conflicts come before the end's" {
  (a, b, c) = (package("a 1"), package("b 1", "conflicts a"), package("c 1", "conflicts a"))
  expect impasse(upgrade([a, b], [:remove("b"), :install(c)])) == "start: b 1 with a 1"
  expect impasse(upgrade([a], [:install(c), :install(b)])) == "end: b 1 with a 1, c 1 with a 1"
}

test "a package doesn't wait for itself" {
  (a1, a2) = (package("a 1", "conflicts a"), package("a 2", "conflicts a"))
  expect impasse(upgrade([a1], [:install(a2)])) == "possible"
}

test "each conflict on a ring is given once, by name and then with the old declarer first" {
  start: List<Frozen<Release>> = [package("a 1", "conflicts b > 1"), package("b 1")]
  steps: List<Step> = [
    :install(package("b 2", "conflicts a < 2\nconflicts a = 1")),
    :install(package("a 2", "conflicts b < 2")),
    :install(package("beside 1", "conflicts a < 2")),
  ]
  expect impasse(upgrade(start, steps)) == "ring: a 1 with b 2, a 2 with b 1, b 2 with a 1"
}

test "an order line can close a ring" {
  steps: List<Step> = [:install(package("b 1", "conflicts a")), :remove("a")]
  expect impasse(upgrade([package("a 1")], steps, [Wait { earlier: 0, later: 1 }]))
    == "ring: b 1 with a 1"
}

test "some steps wait for each other by way of those that are left out" {
  few = Schedule { awaited: [[1], [2], [], []] }.among([0, 2, 3])
  expect few.next_steps([]) == [1, 2] and few.next_steps([1]) == [0, 2]
}

test "a beginning has just the steps that it needs, each as early as it's written" {
  schedule = Schedule { awaited: [[], [4, 0], [], [], []] }
  expect schedule.beginning_with([]).is_empty()
  expect schedule.beginning_with([3, 1]) == [0, 3, 4, 1]
  expect schedule.beginning_with([1, 3]) == [0, 4, 1, 3]
}

test "three free steps have 1 + 3 + 6 + 6 beginnings" {
  schedule = Schedule { awaited: [[], [], []] }
  expect schedule.cutoff(3) == 0 and schedule.cutoff(4) == 1 and schedule.cutoff(15) == 2
  expect schedule.cutoff(16) is none
}
