// Decides in which order a starting installation's packages are taken to have come.
import graph
import ./machine { Machine }
import ./manifest { Release }
import ./rules { replaces }

pub fn start_order(start: [Frozen<Release>]) -> List<Frozen<Release>> {
  arrival_order(start, find_colliding_pairs)
}

// An installation doesn't say how it came about, so we suppose that each package arrived after
// those that it replaces. Two that replace each other can come in either order.
//
// No order can honor a longer ring, so that's broken between packages that don't collide, if it has
// any, or else between two that wouldn't clash. `find_pairs` is only called then, with the packages
// in a provisional order.
fn arrival_order(
  start: [Frozen<Release>],
  find_pairs: fn([Frozen<Release>]) -> CollidingPairs,
) -> List<Frozen<Release>> {
  // No package is dropped, which would hide its clashes, and none is made up.
  claim every release in start { result.has(release) }
  claim every release in result { start.has(release) }

  releases = start.sorted_by(release => release.name[..])
  everyone = List.filled_by(releases.size, at => at)
  positions = Map<Text, Int>.of(everyone, at => (releases[at].name, at))
  follows = graph.Graph.of(releases, (edges, release) => {
    for relation in release.replacements {
      at = positions.get(relation.name) else continue
      if replaces(release, releases[at]) and not replaces(releases[at], release) { edges.add(at) }
    }
  })

  order = follows.postorder(everyone)
  provisional = order.map(at => releases[at])
  rings = follows.strongly_connected_components()
  if rings.count == releases.size { return provisional }

  pairs = find_pairs(provisional)
  var waived = Set<(Int, Int)>()
  for protected in [pairs.all, pairs.clashing] {
    for taker in order {
      for loser in follows.successors(taker) {
        if rings.labels[taker] != rings.labels[loser] or waived.has((taker, loser)) { continue }
        if protected.has((releases[taker].name, releases[loser].name)) { continue }
        is_in_ring = follows.reached_along([loser], (from, to) => not waived.has((from, to)))[taker]
        if is_in_ring { waived.add((taker, loser)) }
      }
    }

    if pairs.clashing == pairs.all { break }
  }

  honored = follows.filter_edges((taker, edge) => not waived.has((taker, edge.target)))
  honored.postorder(everyone).map(at => releases[at])
}

// The names of the packages that would collide if neither took anything over, both ways round.
data CollidingPairs {
  all: Set<(Text, Text)> = Set(),
  clashing: Set<(Text, Text)> = Set(),  // not just by links that agree
}

// Installs the packages on a spare machine, without their replacements, to see which collide.
fn find_colliding_pairs(releases: [Frozen<Release>]) -> CollidingPairs {
  var machine = Machine.new(), pairs = CollidingPairs {}
  for release in releases {
    bare = Release { name: release.name, version: release.version, entries: copy release.entries }
    machine.install(Frozen.of(bare))
  }

  machine.settle()
  collisions = machine.collisions()
  destinations = machine.destinations()
  for collision in collisions {
    (a, b) = (collision.earlier.release.name, collision.later.release.name)
    both_ways: List<(Text, Text)> = [(a, b), (b, a)]
    pairs.all.extend(both_ways)
    if not destinations.is_shared_link(collision.earlier, collision.later) {
      pairs.clashing.extend(both_ways)
    }
  }

  pairs
}
