// Works out the places that one package needs, given where the links lead.
import ./links { Layout, names_above, route_is_kept }
import ./manifest { Entry, Release }
import ./places { Place, Tree }
import ./rules { Role, Stake, role_of }

// The names in an entry's path that have to be directories.
pub spec fn directory_names(entry: Entry) -> List<List<u8>> {
  if entry.kind == :directory { entry.path.parts('/') } else { names_above(entry.path) }
}

pub spec fn has_directory(stakes: [(Place, Stake)], place: Place) -> Bool {
  any (at, stake) in stakes { at == place and stake.kind() == :directory }
}

// An entry has a stake where it lands, and its package has one in each place that it passes.
pub spec fn is_covered(
  stakes: [(Place, Stake)],
  tree: Tree,
  layout: Layout,
  stake: Stake,
  entry: Entry,
) -> Bool {
  layout.leads(tree, directory_names(entry)) is not none
    and (entry.kind == :directory
      or (layout.spot(tree, entry.path) is some(spot) and stakes.has((spot, stake))))
    and every place: Place {
      if layout.passes(tree, directory_names(entry), place) { has_directory(stakes, place) }
    }
}

pub spec fn is_above_directory(stakes: [(Place, Stake)], tree: Tree, place: Place) -> Bool {
  any (below, stake) in stakes {
    stake.kind() == :directory and below != place and tree.next(below, "..") == place
  }
}

// A file or a link is staked only where it lands. A directory is staked only where its entry
// passes, or above another.
pub spec fn is_justified(
  stakes: [(Place, Stake)],
  tree: Tree,
  layout: Layout,
  place: Place,
  stake: Stake,
) -> Bool {
  entry = stake.release.entries.get(stake.entry) else return false
  if stake.kind() == :directory {
    layout.passes(tree, directory_names(entry), place) or is_above_directory(stakes, tree, place)
  } else {
    stake.kind() == entry.kind and layout.spot(tree, entry.path) == place
  }
}

// What it means for `stakes` to be those of a release's first `count` entries, less any it has
// lost.
pub spec fn is_placement(
  stakes: [(Place, Stake)],
  tree: Tree,
  layout: Layout,
  release: Frozen<Release>,
  arrival: Int,
  lost: Set<Int>,
  count: Int,
) -> Bool {
  opaque
  (every at, entry in release.entries {
    at >= count
      or lost.has(at)
      or is_covered(
        stakes,
        tree,
        layout,
        Stake { release, arrival, entry: at, role: role_of(entry.kind) },
        entry,
      )
  })
    and (every (place, stake) in stakes {
      stake.release == release
        and stake.arrival == arrival
        and stake.entry < count
        and not lost.has(stake.entry)
        and is_justified(stakes, tree, layout, place, stake)
    })
    and every (place, stake) in stakes {
      stake.kind() != :directory
        or (tree.next(place, "..") is some(parent) and has_directory(stakes, parent))
    }
}

// One of the release's first `count` entries, less any it has lost, has a path that names the place
// as a directory.
pub spec fn is_named_in(
  tree: Tree,
  layout: Layout,
  release: Release,
  lost: Set<Int>,
  count: Int,
  place: Place,
) -> Bool {
  any at, entry in release.entries {
    at < count and not lost.has(at) and layout.names(tree, directory_names(entry), place)
  }
}

// The stakes that count as sent are just the directories that no path of the release names.
pub spec fn are_marked(
  stakes: [(Place, Stake)],
  tree: Tree,
  layout: Layout,
  release: Release,
  lost: Set<Int>,
) -> Bool {
  opaque
  every (place, stake) in stakes {
    (stake.role == :sent_directory)
      == (stake.kind() == :directory
        and not is_named_in(tree, layout, release, lost, release.entries.size, place))
  }
}

// A package has one stake in each directory that it needs, for the first entry that needs it.
pub fn place_release(
  edit tree: Tree,
  layout: Layout,
  release: Frozen<Release>,
  arrival: Int,
  lost: Set<Int>,
) -> List<(Place, Stake)> {
  claim terminates
  claim tree.extends(old tree)
  claim is_placement(result, tree, layout, release, arrival, lost, release.entries.size)
  claim are_marked(result, tree, layout, release, lost)

  named = named_directories(edit tree, layout, release, lost)
  spec first = tree
  var stakes = List<(Place, Stake)>(), directories = Set<Place>(), route = List<Place>()
  for at, entry in release.entries {
    invariant tree.extends(first) and is_placement(stakes, tree, layout, release, arrival, lost, at)
    invariant every (place, stake) in stakes {
      (stake.role == :sent_directory) == (stake.kind() == :directory and not named.has(place))
    }

    // `directories` is only an index of the stakes so far.
    invariant every place: Place { directories.has(place) == has_directory(stakes, place) }

    if lost.has(at) { continue }
    stake = Stake { release, arrival, entry: at, role: role_of(entry.kind) }
    spec before = tree
    place = locate_entry(edit tree, layout, entry, edit route)
    proof placement_is_kept(stakes, before, layout, tree, layout, release, arrival, lost, at)
    spec earlier = stakes
    if entry.kind != :directory { stakes.push((place, stake)) }
    add_directories(edit stakes, edit directories, tree, named, edit route, stake)

    prove is_covered(
      stakes,
      tree,
      layout,
      Stake { release, arrival, entry: at, role: role_of(entry.kind) },
      entry,
    )

    prove every (spot, held) in stakes {
      held.kind() != :directory
        or (tree.next(spot, "..") is some(parent) and has_directory(stakes, parent))
    } by {
      prove held.kind() != :directory or directories.has(spot)
    }

    prove every (spot, held) in earlier { is_justified(stakes, tree, layout, spot, held) }
  }

  proof names_are_kept(named, first, tree, layout, release, lost, release.entries.size)
  stakes
}

fn named_directories(
  edit tree: Tree,
  layout: Layout,
  release: Release,
  lost: Set<Int>,
) -> Set<Place> {
  claim tree.extends(old tree)
    and are_named(result, tree, layout, release, lost, release.entries.size)

  var named = Set<Place>(), seen = Set<Str>(), route = List<Place>()
  for at, entry in release.entries {
    invariant tree.extends(old tree) and are_named(named, tree, layout, release, lost, at)
    invariant every directory in seen {
      any index, other in release.entries {
        index < at and not lost.has(index) and directory_names(other) == directory.parts('/')
      }
    }

    if lost.has(at) { continue }
    directory = if entry.kind == :directory { entry.path[..] } else { entry.path.cut_last('/').0 }
    if seen.has(directory) { continue }
    seen.add(directory)
    spec before = tree
    spec earlier = named
    _ = layout.enter(edit tree, directory, edit route, :named)
    named.extend(route)
    proof names_are_kept(earlier, before, tree, layout, release, lost, at)
  }

  named
}

// `named` has just the places that the first `count` entries name.
spec fn are_named(
  named: Set<Place>,
  tree: Tree,
  layout: Layout,
  release: Release,
  lost: Set<Int>,
  count: Int,
) -> Bool {
  (every at, entry in release.entries {
    at >= count or lost.has(at) or layout.leads(tree, directory_names(entry)) is not none
  })
    and every place: Place {
      named.has(place) == is_named_in(tree, layout, release, lost, count, place)
    }
}

proof fn names_are_kept(
  named: Set<Place>,
  before: Tree,
  tree: Tree,
  layout: Layout,
  release: Release,
  lost: Set<Int>,
  count: Int,
) {
  require are_named(named, before, layout, release, lost, count), tree.extends(before)

  claim are_named(named, tree, layout, release, lost, count)

  prove every at, entry in release.entries {
    if at < count and not lost.has(at) {
      layout.leads(tree, directory_names(entry)) is not none and every place: Place {
        layout.names(tree, directory_names(entry), place)
          == layout.names(before, directory_names(entry), place)
      }
    }
  } by {
    route_is_kept(layout, before, layout, tree, directory_names(entry))
  }
}

fn directory_role(named: Set<Place>, place: Place) -> Role {
  if named.has(place) { :named_directory } else { :sent_directory }
}

// Gives the stake's entry a directory in each place on the route that isn't in `directories` yet.
// The directories above a link's destination are needed too.
fn add_directories(
  edit stakes: List<(Place, Stake)>,
  edit directories: Set<Place>,
  tree: Tree,
  named: Set<Place>,
  edit route: List<Place>,
  stake: Stake,
) {
  proved require every place: Place { directories.has(place) == has_directory(stakes, place) }
  proved require every place in directories {
    tree.next(place, "..") is some(parent) and directories.has(parent)
  }

  claim every place: Place { directories.has(place) == has_directory(stakes, place) }
  claim every place in directories {
    tree.next(place, "..") is some(parent) and directories.has(parent)
  }

  claim every place in old route { directories.has(place) }
  claim every item in old stakes { stakes.has(item) }
  claim every (place, held) in stakes {
    (old stakes).has((place, held))
      or (held == Stake { ..stake, role: directory_role(named, place) }
        and ((old route).has(place) or is_above_directory(stakes, tree, place)))
  }

  while route.pop() is some(directory) {
    decreases ((1 << 32) - directories.size, route.size)
    invariant every place: Place { directories.has(place) == has_directory(stakes, place) }
    invariant every place in directories {
      tree.next(place, "..") is some(parent) and (directories.has(parent) or route.has(parent))
    }

    invariant every place in old route { directories.has(place) or route.has(place) }
    invariant every place in route {
      (old route).has(place) or is_above_directory(stakes, tree, place)
    }

    invariant every item in old stakes { stakes.has(item) }
    invariant every (place, held) in stakes {
      (old stakes).has((place, held))
        or (held == Stake { ..stake, role: directory_role(named, place) }
          and ((old route).has(place) or is_above_directory(stakes, tree, place)))
    }

    if directories.has(directory) { continue }
    directories.add(directory)
    stakes.push((directory, Stake { ..stake, role: directory_role(named, directory) }))
    if tree.parent(directory) is some(parent) { route.push(parent) }
  }
}

// Returns where the entry goes, and sets `route` to the places that it needs as directories.
pub fn locate_entry(
  edit tree: Tree,
  layout: Layout,
  entry: Entry,
  edit route: List<Place>,
) -> Place {
  claim tree.extends(old tree) and layout.leads(tree, directory_names(entry)) is not none
  claim entry.kind == :directory or layout.spot(tree, entry.path) == result
  claim every place: Place {
    route.has(place) == layout.passes(tree, directory_names(entry), place)
  }

  match entry.kind {
    :directory => layout.enter(edit tree, entry.path, edit route)
    :file | :link => layout.locate(edit tree, entry.path, edit route)
  }
}

// A package needn't be placed again unless a link changes where it has a directory stake.
pub proof fn placement_is_kept(
  stakes: [(Place, Stake)],
  before: Tree,
  was: Layout,
  tree: Tree,
  now: Layout,
  release: Frozen<Release>,
  arrival: Int,
  lost: Set<Int>,
  count: Int,
) {
  require is_placement(stakes, before, was, release, arrival, lost, count), tree.extends(before)
  require every (place, stake) in stakes {
    stake.kind() != :directory or now.onward(place) == was.onward(place)
  }

  claim is_placement(stakes, tree, now, release, arrival, lost, count)

  prove every at, entry in release.entries {
    if at < count and not lost.has(at) {
      now.leads(tree, directory_names(entry)) == was.leads(before, directory_names(entry))
        and (entry.kind == :directory or now.spot(tree, entry.path) == was.spot(before, entry.path))
        and every place: Place {
          now.passes(tree, directory_names(entry), place)
            == was.passes(before, directory_names(entry), place)
        }
    }
  } by {
    route_is_kept(was, before, now, tree, directory_names(entry))
  }
}

// Nor do the same links send it anywhere else.
pub proof fn marks_are_kept(
  stakes: [(Place, Stake)],
  before: Tree,
  was: Layout,
  tree: Tree,
  now: Layout,
  release: Frozen<Release>,
  arrival: Int,
  lost: Set<Int>,
) {
  require is_placement(stakes, before, was, release, arrival, lost, release.entries.size)
  require are_marked(stakes, before, was, release, lost), tree.extends(before)
  require every (place, stake) in stakes {
    stake.kind() != :directory or now.onward(place) == was.onward(place)
  }

  claim are_marked(stakes, tree, now, release, lost)

  prove every at, entry in release.entries {
    if not lost.has(at) {
      every place: Place {
        now.names(tree, directory_names(entry), place)
          == was.names(before, directory_names(entry), place)
      }
    }
  } by {
    route_is_kept(was, before, now, tree, directory_names(entry))
  }
}
