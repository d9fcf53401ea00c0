// Decides who conflicts, who may take over a file, and what's left to clash. Nothing here knows
// about paths or links.
import graph
import ./manifest { Entry, Kind, Relation, Release }

fn covers(relation: Relation, release: Release) -> Bool {
  relation.name == release.name and relation.bounds.all(bound => bound.admits(release.version))
}

// A package that names itself is ignored, since its new version displaces the old one anyway.
pub fn replaces(taker: Release, loser: Release) -> Bool {
  taker.name != loser.name and taker.replacements.any(relation => covers(relation, loser))
}

// Returns the names of each package that declares a conflict, and of the one that it rules out.
// `wanted` has the releases by name.
pub fn conflicts(wanted: Map<Text, Frozen<Release>>) -> List<(Text, Text)> {
  var found = List<(Text, Text)>()
  for name, release in wanted {
    for relation in release.conflicts {
      other = wanted.get(relation.name) else continue
      if relation.name != name and covers(relation, other) {
        found.push_unique((name, relation.name))
      }
    }
  }

  found
}

// Why a package needs some place in the file system: `entry` is the position of one of its entries.
// That entry either goes there, or goes below it and so needs a directory there. A package that's
// installed later has a higher `arrival`.
pub data Stake { release: Frozen<Release>, arrival: Int, entry: Int, kind: Kind }

pub fn Stake.source(self) -> read Entry { @release.entries[@entry] }

// Orders the stakes in one place, oldest first.
pub fn Stake.seniority(self) -> (Int, Int, Int) { (@arrival, @entry, Int(@kind)) }

// A directory doesn't collide with a link, because it follows it and is judged where that leads.
table collide(first: Kind, second: Kind) -> Bool {
  :file | _     => true
  _     | :file => true
  :link | :link => true
  _     | _     => false
}

fn takes_over(taker: Stake, loser: Stake) -> Bool {
  taker.arrival > loser.arrival
    and collide(taker.kind, loser.kind)
    and replaces(taker.release, loser.release)
}

// Given all the stakes in one place, returns those that are taken over. A directory never is, since
// what's in it would have nowhere to go.
pub fn losers(stakes: [Stake]) -> List<Stake> {
  stakes.filter(stake => stake.kind != :directory and stakes.any(other => takes_over(other, stake)))
}

// Given the stakes that remain in one place, returns the positions of each pair that collides.
// Thousands of packages may share a directory, so pairs of directories are never visited.
pub fn collisions(stakes: [Stake]) -> List<(Int, Int)> {
  var pairs = List<(Int, Int)>()
  for i, first in stakes {
    if first.kind == :directory { continue }
    for j, second in stakes {
      is_first_visit = i < j or second.kind == :directory
      if is_first_visit and collide(first.kind, second.kind) { pairs.push((min(i, j), max(i, j))) }
    }
  }

  pairs
}

// An installation doesn't say how it came about, so we suppose that each package arrived after
// those that it replaces. Two that replace each other can come in either order.
pub fn arrival_order(start: [Frozen<Release>]) -> List<Frozen<Release>> {
  releases = start.sorted_by(release => release.name[..])
  everyone = List.filled_by(releases.size, at => at)
  positions = Map<Text, Int>.of(everyone, at => (releases[at].name, at))
  follows = graph.Graph.of(releases, (edges, release) => {
    for relation in release.replacements {
      at = positions.get(relation.name) else continue
      if replaces(release, releases[at]) and not replaces(releases[at], release) { edges.add(at) }
    }
  })

  follows.postorder(everyone).map(at => releases[at])
}
