import random
import ./helpers { installing, load_input, maze }
import ./plans { Wait }
import ./worlds { World }

fn Review.beginnings(self) -> List<List<Int>> { @sightings.map(sighting => sighting.steps) }

test "a clash is found once, whichever package comes first" {
  found = review(installing(["file /x", "", "file /x"]))
  expect found.beginnings() == [[0, 2]] and found.has_failed()
}

test "a replacement only helps if the order is sure" {
  bodies: List<Text> = ["file /x", "file /x\nreplaces p0"]
  expect review(installing(bodies)).beginnings() == [[1, 0]]
  expect not review(installing(bodies, [Wait { earlier: 0, later: 1 }])).has_failed()
}

test "shorter beginnings are listed first" {
  found = review(installing(["file /a/x", "file /b/x", "link /a -> b\nfile /y", "file /y"]))
  expect found.beginnings() == [[2, 3], [0, 1, 2]]
}

test "an upgrade with no possible order fails, and no step's clash counts" {
  found = review(installing(["file /x", "file /x", "conflicts p0"]))
  expect found.coverage is :impossible(_) and found.sightings.is_empty() and found.has_failed()
}

// The links make a loop, but only once they're all installed.
fn ring_of_links(size: Int) -> List<Text> {
  List.filled_by(size, at => "link /l{at} -> l{(at + 1) % size}")
}

test "seven steps are decided, however entangled" {
  found = review(installing(ring_of_links(7)))
  expect found.coverage is :complete
  expect found.beginnings() == List<List<Int>>.filled(7, [0, 1, 2, 3, 4, 5, 6])
}

test "eight steps may be undecided, which fails, until order lines are added" {
  found = review(installing(ring_of_links(8)))
  expect found.coverage == :undecided(List.filled_by(8, at => "p{at}"))
  expect found.sightings.is_empty() and found.has_failed()

  ordered = review(
    installing(ring_of_links(8), List.filled_by(4, at => Wait { earlier: at + 1, later: at }))
  )
  expect ordered.coverage is :complete
  expect ordered.beginnings() == List<List<Int>>.filled(8, [4, 3, 2, 1, 0, 5, 6, 7])
}

test "a link that keeps moving itself is found to loop, though its target doesn't" {
  found = review(installing(["link /b -> /", "link /b/b -> a"]))
  expect found.sightings.any(sighting => sighting.problem is :link_loop(_))
}

test "an undecided tangle holds back a clash that a beginning which wasn't tried shows better" {
  // p0 meets p1 by way of p2, which waits for nine other steps, or by way of p3 to p9.
  var bodies: List<Text> = ["file /l3/x", "file /l10/x", "link /l3 -> l10"]
  for at in 3..10 { bodies.push("link /l{at} -> l{at + 1}") }
  bodies.grow_by(9, "")
  found = review(installing(bodies, List.filled_by(9, at => Wait { earlier: 10 + at, later: 2 })))
  expect found.coverage is :undecided(_)
  expect found.sightings is [Sighting { problem: :clash(met), .. }] and met.path == "/l3"
}

fn written_upgrade(input: Str) -> Upgrade { load_input(input).upgrades[0] }

fn drawn_upgrade(seed: u64) -> Upgrade {
  world = if seed % 2 == 0 { World.with_upgrade(seed) } else { World.with_sparse_upgrade(seed) }
  written_upgrade(world.text)
}

test "a sequence of a problem's steps reports that very problem at its last step" {
  set_time_limit(120s)
  expect_sequences_agree(drawn_upgrade(u64(each(1000..1300))))
}

fn expect_sequences_agree(upgrade: Upgrade) {
  for sighting in review(upgrade).sightings {
    expect walk(upgrade.sequence(sighting.steps)).findings.any(finding => {
      finding.step == sighting.steps.size and finding.problem == sighting.problem
    })
  }
}

test "a lower limit may leave problems out, but it then fails, and changes none that it gives" {
  set_time_limit(120s)
  upgrade = drawn_upgrade(u64(each(2000..2200)))
  exact = review(upgrade)
  for limit in [1, 5, 20] {
    found = review(upgrade, limit)
    if found.coverage is :undecided(_) {
      expect found.has_failed()
      expect found.sightings == exact.sightings.filter(
        sighting => sighting.steps.is_empty() or found.sightings.has(sighting)
      )
    } else {
      expect found == exact
    }
  }
}

test "a small upgrade is decided even if its links are a maze" {
  found = review(installing([maze(), "file /f", "file /f"]))
  expect found.coverage is :complete and found.beginnings().has([1, 2])
}

test "a search names the link that a sequence would, though /i and /j sway it from afar" {
  expect_sequences_agree(written_upgrade("""
    package a 1; link /lib/u -> ../v; link /lib/u/l -> /t; file /v/l/x; file /z/x
    package b 1; link /z -> v/l; link /lib -> usr/lib; link /lib -> lib; link /lib -> /usr/lib
      link /i -> k; link /j -> k
    upgrade u; install a 1; install b 1
    """))
}

test "a clash is found where a link changes which of some others settle" {
  upgrade = written_upgrade("""
    package a 1; link /d -> /../.; link /b/d -> d/a; link /d/b -> ..
    package b 1; link /b/c -> /a
    installation i; has a 1; upgrade u from i; install b 1
    """)
  expect review(upgrade).sightings.any(seen => seen.problem is :clash(met) and met.path == "/d")
  expect_sequences_agree(upgrade)
}

fn chain_of_links(size: Int) -> List<Text> {
  List.filled_by(size, at => "link /l{at} -> l{at + 1}")
}

test "a link that moves between packages isn't entangled with those that it leads through" {
  pair: List<Text> = ["link /x -> l0", "link /x -> l1\nreplaces p0"]
  found = review(installing(pair + chain_of_links(10), [Wait { earlier: 0, later: 1 }]))
  expect found.sightings.is_empty() and not found.has_failed()
}

test "ten packages that ship one link pass, however many others it leads through" {
  sharers = List.filled_by(10, at => "link /x -> {["l0", "./l0", "/l0"][at % 3]}")
  found = review(installing(sharers + chain_of_links(10)))
  expect found.sightings.size == 45 and not found.has_failed()
}

// It's too long to list every order, so some drawn ones stand for them.
fn expect_passes(upgrade: Upgrade, seed: u64) {
  found = review(upgrade)
  expect found.coverage is :complete and not found.has_failed()
  expect_sequences_agree(upgrade)

  best = Map.of(found.sightings, sighting => (signature_of(sighting.problem), sighting.steps))
  schedule = Schedule.of(upgrade)
  var rng = random.new(seed)
  for _ in 0..10 {
    var order = List<Int>()
    while rng.choice(schedule.next_steps(order)) is some(step) { order.push(step) }
    for finding in walk(upgrade.sequence(order)).findings {
      expect best.get(signature_of(finding.problem)) is some(steps)
        and rank(steps) <= rank(order[..finding.step])
    }
  }
}

test "a link that's split among many parts passes, whichever replace it and however they wait" {
  set_time_limit(120s)
  seed = u64(each(0..50))
  expect_passes(written_upgrade(World.with_split(seed, 16).text), seed)
}

test "declared moves pass below a link that many share, however each is declared" {
  set_time_limit(120s)
  seed = u64(each(0..50))
  expect_passes(written_upgrade(World.with_moves(seed, 8, 3).text), seed)
}
