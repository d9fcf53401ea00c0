import ./helpers { package }

fn ordered(start: [Frozen<Release>]) -> List<Frozen<Release>> {
  arrival_order(start, _ => CollidingPairs {})
}

test "an installation's packages arrive after those that they replace" {
  start = [
    package("a 1", "replaces b"),
    package("b 1", "replaces a\nreplaces c"),
    package("c 1", "replaces a"),
  ]
  expect ordered(start).map(release => release.name) == ["a", "c", "b"]
  expect ordered(start.reversed()) == ordered(start)
}

// Whether one-way replacements lead from one package to another, in at most `hops`.
fn leads_to(start: [Frozen<Release>], from: Release, to: Release, hops: Int) -> Bool {
  hops > 0 and start.any(next => {
    is_one_way = replaces(from, next) and not replaces(next, from)
    is_one_way and (next.name == to.name or leads_to(start, next, to, hops - 1))
  })
}

test "however four packages replace each other, only a ring keeps one from coming later" {
  names: List<Text> = ["a", "b", "c", "d"]
  start = names.map(name => {
    replaced = names.filter(other => other != name and each(false, true))
    package("{name} 1", replaced.map(other => "replaces {other}").join("\n"))
  })

  order = ordered(start)
  expect order.map(release => release.name).sorted() == names
  expect ordered(start.reversed()) == order
  for at, taker in order {
    for later in order[at + 1..] {
      if leads_to(start, taker, later, 1) { expect leads_to(start, later, taker, 3) }
    }
  }
}
