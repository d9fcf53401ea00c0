// Decides who conflicts, who may take over a file or a link, and what's left to collide. It judges
// the stakes in one place, and leaves it to other modules to follow paths and links there.
import ./manifest { Entry, Kind, Relation, Release }

// What it means for some declarations to name a release. Only claims use it, so that a slip in the
// code can't change them too.
spec fn is_named(release: Release, declared: [Relation]) -> Bool {
  any relation in declared {
    relation.name == release.name and every bound in relation.bounds {
      if release.version.key < bound.limit.key {
        bound.comparison is :below | :at_most
      } else if release.version.key == bound.limit.key {
        bound.comparison is :at_most | :exactly | :at_least
      } else {
        bound.comparison is :at_least | :above
      }
    }
  }
}

pub fn covers(relation: Relation, release: Release) -> Bool {
  relation.name == release.name and relation.bounds.all(bound => bound.admits(release.version))
}

// A package that names itself is ignored, since its new version displaces the old one anyway.
pub fn replaces(taker: Release, loser: Release) -> Bool {
  claim result == (taker.name != loser.name and is_named(loser, taker.replacements))

  taker.name != loser.name and taker.replacements.any(relation => covers(relation, loser))
}

pub spec fn rules_out(declarer: Release, other: Release) -> Bool {
  declarer.name != other.name and is_named(other, declarer.conflicts)
}

// The releases that are installed together, or would be, by name.
pub type Installed = Map<Text, Frozen<Release>>

pub data Conflict { declarer: Frozen<Release>, other: Frozen<Release> }

// `found` has each conflict among what's installed, and no other.
pub spec fn are_conflicts(found: [Conflict], installed: Installed) -> Bool {
  (every _, declarer in installed {
    every _, other in installed {
      if rules_out(declarer, other) {
        any conflict in found { conflict.declarer == declarer and conflict.other == other }
      }
    }
  })
    and every conflict in found {
      rules_out(conflict.declarer, conflict.other)
        and installed.get(conflict.declarer.name) == conflict.declarer
        and installed.get(conflict.other.name) == conflict.other
    }
}

// They're in order of the two names.
pub fn find_conflicts(installed: Installed) -> List<Conflict> {
  claim if (every name, release in installed { release.name == name }) {
    are_conflicts(result, installed)
  }

  conflicts(installed).sorted().map(((declarer, other)) => {
    Conflict { declarer: installed[declarer], other: installed[other] }
  })
}

spec fn is_conflict(wanted: Installed, declarer: Text, other: Text) -> Bool {
  declarer != other
    and wanted.has(declarer)
    and wanted.has(other)
    and is_named(wanted[other], wanted[declarer].conflicts)
}

// Returns the names of each package that declares a conflict, and of the one that it rules out.
fn conflicts(wanted: Installed) -> List<(Text, Text)> {
  claim every name, release in wanted {
    every other_name, other in wanted {
      if other.name == other_name and name != other_name and is_named(other, release.conflicts) {
        result.has((name, other_name))
      }
    }
  }

  claim every pair in result {
    pair.0 != pair.1
      and wanted.has(pair.0)
      and wanted.has(pair.1)
      and is_named(wanted[pair.1], wanted[pair.0].conflicts)
  }

  var found = Set<(Text, Text)>()
  for name, release in wanted {
    invariant every pair in found { is_conflict(wanted, pair.0, pair.1) }
    invariant every done, _ in wanted {
      every other: Text {
        if not _rest.has(done)
            and is_conflict(wanted, done, other)
            and wanted[other].name == other {
          found.has((done, other))
        }
      }
    }

    spec earlier = found
    for at, relation in release.conflicts {
      invariant every pair in found { is_conflict(wanted, pair.0, pair.1) }
      invariant every pair in earlier { found.has(pair) }
      invariant every other_name, other in wanted {
        if other.name == other_name
            and name != other_name
            and is_named(other, release.conflicts[..at]) {
          found.has((name, other_name))
        }
      }

      other = wanted.get(relation.name) else continue
      if relation.name != name and covers(relation, other) { found.add((name, relation.name)) }
    }
  }

  found.keys()
}

// What a package needs a place for.
pub type Role =
  | file
  | link
  | named_directory  // one of the package's own paths names the place
  | sent_directory   // none does, and only a link's target leads to it or through it

// The role that an entry has in the place that its own path names.
pub table role_of(kind: Kind) -> Role {
  :file      => :file
  :link      => :link
  :directory => :named_directory
}

// Why a package needs some place in the file system: `entry` is the position of one of its entries.
// That entry either goes there, or goes below it and so needs a directory there. A package that's
// installed later has a higher `arrival`.
pub data Stake { release: Frozen<Release>, arrival: Int, entry: Int, role: Role }

pub fn Stake.kind(self) -> Kind {
  claim (result == :file) == (@role == :file) and (result == :link) == (@role == :link)

  match @role {
    :file => :file
    :link => :link
    :named_directory | :sent_directory => :directory
  }
}

pub fn Stake.source(self) -> read Entry { @release.entries[@entry] }

// Orders the stakes in one place, oldest first.
pub fn Stake.seniority(self) -> (Int, Int, Int) { (@arrival, @entry, Int(@kind())) }

// A directory doesn't collide with a link, because it follows it and is judged where that leads.
table collide(first: Kind, second: Kind) -> Bool {
  :file | _     => true
  _     | :file => true
  :link | :link => true
  _     | _     => false
}

fn takes_over(taker: Stake, loser: Stake) -> Bool {
  taker.arrival > loser.arrival
    and taker.role != :sent_directory
    and collide(taker.kind(), loser.kind())
    and replaces(taker.release, loser.release)
}

pub spec fn may_displace(taker: Stake, held: Stake) -> Bool {
  taker.arrival > held.arrival
    and taker.release.name != held.release.name
    and is_named(held.release, taker.release.replacements)
}

// A file is lost to a later package that names its owner's version, and a link is if that has a
// file or a link there. Neither is lost to a directory that a link sent there.
pub spec fn must_yield(held: Stake, taker: Stake) -> Bool {
  may_displace(taker, held)
    and taker.role != :sent_directory
    and (held.kind() == :file or (held.kind() == :link and taker.kind() != :directory))
}

// Given all the stakes in one place, returns those that are taken over. A directory never is, since
// what's in it would have nowhere to go.
pub fn losers(stakes: [Stake]) -> List<Stake> {
  // A stake is lost only to a later package that names its owner's version. A link is never lost to
  // a directory, nor a file to one that a link sent there.
  claim every lost in result {
    stakes.has(lost) and any taker in stakes {
      may_displace(taker, lost)
        and taker.role != :sent_directory
        and (lost.kind() == :file or taker.kind() != :directory)
    }
  }

  // No takeover is missed.
  claim every held in stakes {
    every taker in stakes {
      if must_yield(held, taker) { result.has(held) }
    }
  }

  // The harm: no directory vanishes, and packages that replace each other can't leave a file with
  // no owner, which would hide later clashes over it.
  claim every kept in stakes {
    if kept.kind() == :directory or (every other in stakes { other.arrival <= kept.arrival }) {
      not result.has(kept)
    }
  }

  stakes.filter(
    stake => stake.kind() != :directory and stakes.any(other => takes_over(other, stake))
  )
}

pub spec fn is_fight(a: Stake, b: Stake) -> Bool {
  a.kind() == :file or b.kind() == :file or (a.kind() == :link and b.kind() == :link)
}

pub fn are_links_of_two_packages(a: Stake, b: Stake) -> Bool {
  a.role == :link and b.role == :link and a.arrival != b.arrival
}

// Given the stakes that remain in one place, returns the positions of each pair that collides.
// Thousands of packages may share a directory, so pairs of directories are never visited.
pub fn collisions(stakes: [Stake]) -> List<(Int, Int)> {
  // No fight is missed.
  claim every i in 0..stakes.size {
    every j in i + 1..stakes.size {
      if is_fight(stakes[i], stakes[j]) { result.has((i, j)) }
    }
  }

  // Nothing else is reported, so sharing a directory never is.
  claim every pair in result {
    0 <= pair.0 < pair.1 < stakes.size and is_fight(stakes[pair.0], stakes[pair.1])
  }

  var pairs = List<(Int, Int)>()
  for i, first in stakes {
    invariant every a in 0..i {
      every b in 0..stakes.size {
        if stakes[a].kind() != :directory and is_fight(stakes[a], stakes[b]) {
          (if a < b { pairs.has((a, b)) })
            and (if b < a and stakes[b].kind() == :directory { pairs.has((b, a)) })
        }
      }
    }

    if first.kind() == :directory { continue }
    for j, second in stakes {
      is_first_visit = i < j or second.kind() == :directory
      if is_first_visit and collide(first.kind(), second.kind()) {
        pairs.push((min(i, j), max(i, j)))
      }
    }
  }

  pairs
}
