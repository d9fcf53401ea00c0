part of machine

// Each package that isn't waiting to be placed has the stakes that placing it afresh would give.
spec fn are_placed(
  packages: Map<Text, Package>,
  unplaced: Set<Text>,
  tree: Tree,
  layout: Layout,
) -> Bool {
  every name, package in packages {
    unplaced.has(name)
      or (is_placement(
        package.placed, tree, layout, package.release, package.arrival, package.lost,
        package.release.entries.size,
      ) and are_marked(package.placed, tree, layout, package.release, package.lost))
  }
}

proof fn placements_are_kept(
  packages: Map<Text, Package>,
  unplaced: Set<Text>,
  before: Tree,
  was: Layout,
  tree: Tree,
  now: Layout,
) {
  require are_placed(packages, unplaced, before, was), tree.extends(before)
  require every name, package in packages {
    unplaced.has(name) or every (place, stake) in package.placed {
      stake.kind() != :directory or now.onward(place) == was.onward(place)
    }
  }

  claim are_placed(packages, unplaced, tree, now)

  prove every name, package in packages {
    if not unplaced.has(name) {
      is_placement(
        package.placed, tree, now, package.release, package.arrival, package.lost,
        package.release.entries.size,
      )
    }
  } by {
    placement_is_kept(
      package.placed, before, was, tree, now, package.release, package.arrival, package.lost,
      package.release.entries.size,
    )
  }

  prove every name, package in packages {
    if not unplaced.has(name) {
      are_marked(package.placed, tree, now, package.release, package.lost)
    }
  } by {
    marks_are_kept(
      package.placed, before, was, tree, now, package.release, package.arrival, package.lost,
    )
  }
}

// `held` lists by place just what the packages list for themselves.
spec fn is_index(held: Map<Place, List<Stake>>, packages: Map<Text, Package>) -> Bool {
  (every place, stakes in held {
    every stake in stakes {
      packages.get(stake.release.name) is some(owner) and owner.placed.has((place, stake))
    }
  })
    and every _, package in packages {
      every (place, stake) in package.placed {
        held.get(place) is some(stakes) and stakes.has(stake)
      }
    }
}

spec fn listed<T>(by_place: Map<Place, List<T>>, place: Place) -> [T] {
  by_place.get(place) else []
}

// Nothing in one place is left to be taken over.
spec fn has_no_loser(stakes: [Stake]) -> Bool {
  every held in stakes {
    every taker in stakes { not must_yield(held, taker) }
  }
}

// `found` has each fight among the stakes in one place, and nothing else.
spec fn is_judged(place: Place, stakes: [Stake], found: [Collision]) -> Bool {
  opaque
  has_no_loser(stakes)
    and (every earlier in stakes {
      every later in stakes {
        if is_fight(earlier, later) and earlier.seniority() < later.seniority() {
          found.has(Collision { place, earlier, later })
        }
      }
    })
    and every collision in found {
      collision.place == place
        and stakes.has(collision.earlier)
        and stakes.has(collision.later)
        and is_fight(collision.earlier, collision.later)
        and collision.earlier.arrival <= collision.later.arrival
    }
}

// What the type's claims come to, once no package is waiting to be placed.
proof fn stakes_are_fresh(machine: Machine) {
  require machine.unplaced.is_empty()

  claim every place: Place {
    every stake: Stake {
      if machine.lands(stake, place) { listed(machine.stakes, place).has(stake) }
    }
  }

  claim every place: Place {
    every below: Stake {
      if machine.passes(below, place) {
        any stake in listed(machine.stakes, place) {
          stake.kind() == :directory and stake.release == below.release
        }
      }
    }
  }

  claim every place: Place {
    every stake in listed(machine.stakes, place) {
      machine.owns(stake) and (stake.kind() == :directory or machine.lands(stake, place))
    }
  }
}

// A directory counts as sent just where none of its package's paths names the place.
proof fn marks_are_fresh(machine: Machine) {
  require machine.unplaced.is_empty()

  claim every place: Place {
    every stake in listed(machine.stakes, place) {
      if stake.kind() == :directory {
        (stake.role == :named_directory) == machine.is_named_by_owner(stake, place)
      }
    }
  }
}

spec fn is_link_of(link: Stake, packages: Map<Text, Package>) -> Bool {
  link.kind() == :link
    and packages.get(link.release.name) is some(owner)
    and owner.release == link.release
    and owner.arrival == link.arrival
    and owner.links.has(link.entry)
    and not owner.lost.has(link.entry)
}

// `links` has just the links that the packages still own.
spec fn are_links_of(links: [Stake], packages: Map<Text, Package>) -> Bool {
  (every link in links { is_link_of(link, packages) }) and every _, package in packages {
    every entry in package.links {
      package.lost.has(entry) or links.has(Stake {
        release: package.release,
        arrival: package.arrival,
        entry,
        role: :link,
      })
    }
  }
}

spec fn sits_at(links: [Stake], at: Int, tree: Tree, layout: Layout, place: Place) -> Bool {
  links.get(at) is some(link)
    and link.release.entries.get(link.entry) is some(entry)
    and layout.spot(tree, entry.path) == place
}

// The layout follows only these links, each where its path leads, and forgets none of them.
spec fn is_layout_of(links: [Stake], tree: Tree, layout: Layout) -> Bool {
  opaque
  (every place, redirect in layout.redirects { sits_at(links, redirect.link, tree, layout, place) })
    and every at in 0..links.size {
      layout.loops.has(at) or any place: Place {
        sits_at(links, at, tree, layout, place)
          and (layout.redirects.has(place)
            or any top in layout.loops { sits_at(links, top, tree, layout, place) })
      }
    }
}

// Following a path numbers more places, and that changes nothing that the machine has worked out.
proof fn tree_may_grow(machine: Machine, tree: Tree) {
  require tree.extends(machine.tree)

  claim are_placed(machine.packages, machine.unplaced, tree, machine.layout)
  claim is_layout_of(machine.links, tree, machine.layout)

  layout = machine.layout
  placements_are_kept(machine.packages, machine.unplaced, machine.tree, layout, tree, layout)
  spot_is_kept(layout, machine.tree, tree)
}

// It shrinks with each entry that's taken over, since a Set holds less than 2^32 items.
spec fn room_to_lose(packages: Map<Text, Package>) -> Int {
  claim result >= 0

  packages.values().sum(package => max((1 << 32) - package.lost.size, 0))
}

// The index stays right when a package that had no stakes is given some.
proof fn index_after_adding(
  had: Map<Place, List<Stake>>,
  earlier: Map<Text, Package>,
  held: Map<Place, List<Stake>>,
  packages: Map<Text, Package>,
  name: Str,
  added: [(Place, Stake)],
) {
  require is_index(had, earlier), has_gained(held, had, added)
  require earlier.get(name) is some(was) and was.placed.is_empty()
  require packages.get(name) is some(now) and now.placed == added
  require every other: Text {
    other == name or identical(packages.get(other), earlier.get(other))
  }

  require every (_, stake) in added { stake.release.name == name }

  claim is_index(held, packages)
}

spec fn has_gained(
  held: Map<Place, List<Stake>>,
  had: Map<Place, List<Stake>>,
  added: [(Place, Stake)],
) -> Bool {
  (every (place, stake) in added { held.get(place) is some(stakes) and stakes.has(stake) })
    and (every place, stakes in had {
      held.get(place) is some(now) and every stake in stakes { now.has(stake) }
    })
    and every place, stakes in held {
      every stake in stakes {
        added.has((place, stake)) or (had.get(place) is some(was) and was.has(stake))
      }
    }
}

// The index stays right when some packages give up all their stakes.
proof fn index_after_dropping(
  had: Map<Place, List<Stake>>,
  earlier: Map<Text, Package>,
  held: Map<Place, List<Stake>>,
  packages: Map<Text, Package>,
  names: Set<Text>,
  places: Set<Place>,
  arrivals: Set<Int>,
) {
  require is_index(had, earlier), has_dropped(held, had, places, arrivals)
  require every name, was in earlier {
    every (place, stake) in was.placed {
      arrivals.has(stake.arrival) == names.has(name) and (places.has(place) or not names.has(name))
    }
  }

  require every name: Text {
    if names.has(name) {
      packages.get(name) is some(now) and now.placed.is_empty()
    } else {
      identical(packages.get(name), earlier.get(name))
    }
  }

  claim is_index(held, packages)
}

// It stays right when a package that has no stakes is removed.
proof fn index_after_removing(
  held: Map<Place, List<Stake>>,
  earlier: Map<Text, Package>,
  packages: Map<Text, Package>,
  name: Str,
) {
  require is_index(held, earlier), not packages.has(name)
  require earlier.get(name) is some(was) and was.placed.is_empty()
  require every other: Text {
    other == name or identical(packages.get(other), earlier.get(other))
  }

  claim is_index(held, packages)
}

spec fn has_dropped(
  held: Map<Place, List<Stake>>,
  had: Map<Place, List<Stake>>,
  places: Set<Place>,
  arrivals: Set<Int>,
) -> Bool {
  (every place, stakes in had {
    held.get(place) is some(now)
      and every stake in stakes { arrivals.has(stake.arrival) or now.has(stake) }
  })
    and every place, stakes in held {
      had.get(place) is some(was) and every stake in stakes {
        was.has(stake) and not (arrivals.has(stake.arrival) and places.has(place))
      }
    }
}

// Whatever collides or loops is still held by an installed package.
pub proof fn problems_are_owned(machine: Machine) {
  require machine.is_settled()

  claim every collision: Collision {
    if machine.collides(collision) {
      machine.owns(collision.earlier) and machine.owns(collision.later)
    }
  }

  claim every link: Stake {
    if machine.loops(link) { machine.owns(link) and link.role == :link }
  }

  stakes_are_fresh(machine)
}

// An arrival stands for one release, even from step to step.
pub proof fn arrivals_are_unique(earlier: Machine, machine: Machine) {
  require machine.has_regained_nothing_since(earlier)

  claim every a: Stake {
    every b: Stake {
      if earlier.owns(a) and machine.owns(b) and a.arrival == b.arrival { a.release == b.release }
    }
  }
}

// A missing package is as it was saved, but not yet placed. Any other is just as it was.
spec fn is_restored(
  package: Package,
  name: Text,
  had: Map<Text, Package>,
  wanted: Map<Text, Package>,
  missing: Set<Text>,
) -> Bool {
  if missing.has(name) {
    wanted.get(name) is some(saved)
      and (package.release, package.arrival, package.links)
        == (saved.release, saved.arrival, saved.links)
      and identical(package.lost, saved.lost)
      and package.placed.is_empty()
  } else {
    had.get(name) is some(was) and identical(package, was)
  }
}

// The list of links stays right while only packages that have none come, go or change.
proof fn links_are_kept(links: [Stake], had: Map<Text, Package>, packages: Map<Text, Package>) {
  require are_links_of(links, had)
  require every name, was in had { was.links.is_empty() or identical(packages.get(name), was) }
  require every name, now in packages { now.links.is_empty() or identical(had.get(name), now) }

  claim are_links_of(links, packages)
}
