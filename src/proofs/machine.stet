part of machine

// Each package that isn't waiting to be placed has the stakes that placing it afresh would give.
spec fn are_placed(
  packages: Map<Text, Package>,
  unplaced: Set<Text>,
  tree: Tree,
  layout: Layout,
) -> Bool {
  every name, package in packages {
    unplaced.has(name)
      or is_placement(
        package.placed, tree, layout, package.release, package.arrival, package.lost,
        package.release.entries.size,
      )
  }
}

proof fn placements_are_kept(
  packages: Map<Text, Package>,
  unplaced: Set<Text>,
  before: Tree,
  was: Layout,
  tree: Tree,
  now: Layout,
) {
  require are_placed(packages, unplaced, before, was), tree.extends(before)
  require every name, package in packages {
    unplaced.has(name) or every (place, stake) in package.placed {
      stake.kind != :directory or now.onward(place) == was.onward(place)
    }
  }

  claim are_placed(packages, unplaced, tree, now)

  prove every name, package in packages {
    if not unplaced.has(name) {
      is_placement(
        package.placed, tree, now, package.release, package.arrival, package.lost,
        package.release.entries.size,
      )
    }
  } by {
    placement_is_kept(
      package.placed, before, was, tree, now, package.release, package.arrival, package.lost,
      package.release.entries.size,
    )
  }
}

// `held` lists by place just what the packages list for themselves.
spec fn is_index(held: Map<Place, List<Stake>>, packages: Map<Text, Package>) -> Bool {
  (every place, stakes in held {
    every stake in stakes {
      packages.get(stake.release.name) is some(owner) and owner.placed.has((place, stake))
    }
  })
    and every _, package in packages {
      every (place, stake) in package.placed {
        held.get(place) is some(stakes) and stakes.has(stake)
      }
    }
}
