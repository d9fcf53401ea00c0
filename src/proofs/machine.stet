part of machine

// Each package that isn't waiting to be placed has the stakes that placing it afresh would give.
spec fn are_placed(
  packages: Map<Text, Package>,
  unplaced: Set<Text>,
  tree: Tree,
  layout: Layout,
) -> Bool {
  every name, package in packages {
    unplaced.has(name)
      or is_placement(
        package.placed, tree, layout, package.release, package.arrival, package.lost,
        package.release.entries.size,
      )
  }
}

proof fn placements_are_kept(
  packages: Map<Text, Package>,
  unplaced: Set<Text>,
  before: Tree,
  was: Layout,
  tree: Tree,
  now: Layout,
) {
  require are_placed(packages, unplaced, before, was), tree.extends(before)
  require every name, package in packages {
    unplaced.has(name) or every (place, stake) in package.placed {
      stake.kind != :directory or now.onward(place) == was.onward(place)
    }
  }

  claim are_placed(packages, unplaced, tree, now)

  prove every name, package in packages {
    if not unplaced.has(name) {
      is_placement(
        package.placed, tree, now, package.release, package.arrival, package.lost,
        package.release.entries.size,
      )
    }
  } by {
    placement_is_kept(
      package.placed, before, was, tree, now, package.release, package.arrival, package.lost,
      package.release.entries.size,
    )
  }
}

// `held` lists by place just what the packages list for themselves.
spec fn is_index(held: Map<Place, List<Stake>>, packages: Map<Text, Package>) -> Bool {
  (every place, stakes in held {
    every stake in stakes {
      packages.get(stake.release.name) is some(owner) and owner.placed.has((place, stake))
    }
  })
    and every _, package in packages {
      every (place, stake) in package.placed {
        held.get(place) is some(stakes) and stakes.has(stake)
      }
    }
}

spec fn listed<T>(by_place: Map<Place, List<T>>, place: Place) -> [T] {
  by_place.get(place) else []
}

// Nothing in one place is left to be taken over.
spec fn has_no_loser(stakes: [Stake]) -> Bool {
  every held in stakes {
    every taker in stakes { not must_yield(held, taker) }
  }
}

// `found` has each fight among the stakes in one place, and nothing else.
spec fn is_judged(place: Place, stakes: [Stake], found: [Collision]) -> Bool {
  opaque
  has_no_loser(stakes)
    and (every earlier in stakes {
      every later in stakes {
        if is_fight(earlier, later) and earlier.seniority() < later.seniority() {
          found.has(Collision { place, earlier, later })
        }
      }
    })
    and every collision in found {
      collision.place == place
        and stakes.has(collision.earlier)
        and stakes.has(collision.later)
        and is_fight(collision.earlier, collision.later)
        and collision.earlier.arrival <= collision.later.arrival
    }
}

// What the type's claims come to, once no package is waiting to be placed.
proof fn stakes_are_fresh(machine: Machine) {
  require machine.unplaced.is_empty()

  claim every place: Place {
    every stake: Stake {
      if machine.lands(stake, place) { listed(machine.stakes, place).has(stake) }
    }
  }

  claim every place: Place {
    every below: Stake {
      if machine.passes(below, place) {
        any stake in listed(machine.stakes, place) {
          stake.kind == :directory and stake.release == below.release
        }
      }
    }
  }

  claim every place: Place {
    every stake in listed(machine.stakes, place) {
      machine.owns(stake) and (stake.kind == :directory or machine.lands(stake, place))
    }
  }
}
