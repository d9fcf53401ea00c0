// Keeps the index of stakes by place in step with the packages.
part of machine

fn Machine.place_entries(edit self, name: Str) {
  proved require @packages.get(name) is some(waiting) and waiting.placed.is_empty()
  claim @has_same_entries_as(old self)
  claim room_to_lose(@packages) == room_to_lose(old @packages)
  claim every other: Text {
    @unplaced.has(other) == (other != name and (old @unplaced).has(other))
  }

  claim every other: Text {
    other == name or identical(@packages.get(other), (old @packages).get(other))
  }

  edit package = @packages[name]
  spec packages = @packages
  stakes = place_release(edit @tree, @layout, package.release, package.arrival, package.lost)
  proof tree_may_grow(old self, @tree)
  package.placed = proof_only(stakes)
  spec held = @stakes
  spec added = stakes
  prove every (_, stake) in added {
    stake.release == package.release and stake.arrival == package.arrival
  }

  add_stakes(edit @stakes, edit package.places, edit @unjudged, stakes)
  proof index_after_adding(held, packages, @stakes, @packages, name, added)
  @unplaced.swap_remove(name)
}

fn add_stakes(
  edit held: Map<Place, List<Stake>>,
  edit places: Set<Place>,
  edit unjudged: Set<Place>,
  take added: List<(Place, Stake)>,
) {
  claim has_gained(held, old held, old added)
    and every (place, _) in old added { places.has(place) }
  claim every place: Place {
    unjudged.has(place)
      or (not (old unjudged).has(place) and held.get(place) == (old held).get(place))
  }

  for (place, stake) in take added {
    held.get_or_insert(place, []).push(stake)
    places.add(place)
    unjudged.add(place)
  }
}

// The packages are then waiting to be placed. They go together, so that a directory which thousands
// of them share is searched only once.
fn Machine.withdraw_stakes(edit self, names: Set<Text>) {
  claim every name in names {
    @packages.get(name) is some(package) and package.placed.is_empty()
  }

  claim @has_same_entries_as(old self)
  claim room_to_lose(@packages) == room_to_lose(old @packages)
  claim every name, package in old @packages { @packages.get(name)?.links == package.links }
  claim every name: Text {
    @unplaced.has(name) == (names.has(name) or (old @unplaced).has(name))
  }

  var places = Set<Place>(), arrivals = Set<Int>()
  for name in names {
    invariant every done in names {
      _rest.has(done)
        or (@packages.get(done) is some(package)
          and arrivals.has(package.arrival)
          and every place in package.places { places.has(place) })
    }

    invariant every arrival in arrivals {
      any done in names { @packages.get(done)?.arrival == arrival }
    }

    places.add_all(@packages[name].places)
    arrivals.add(@packages[name].arrival)
  }

  drop_stakes(edit @stakes, places, edit @unjudged, arrivals)
  for name in names {
    invariant @has_same_entries_as(old self)
    invariant room_to_lose(@packages) == room_to_lose(old @packages)
    invariant every other: Text { @packages.has(other) == (old @packages).has(other) }
    invariant every other, was in old @packages {
      @packages.get(other) is some(now)
        and if names.has(other) and not _rest.has(other) {
          now.placed.is_empty()
            and now.release == was.release
            and now.arrival == was.arrival
            and now.links == was.links
            and identical(now.lost, was.lost)
        } else {
          identical(now, was)
        }
    }

    invariant every other: Text {
      @unplaced.has(other)
        == ((names.has(other) and not _rest.has(other)) or (old @unplaced).has(other))
    }

    edit package = @packages[name]
    package.places.clear()
    package.placed = proof_only([])
    @diversions.swap_remove(name)
    @unplaced.add(name)
  }

  proof index_after_dropping(
    old @stakes,
    old @packages,
    @stakes,
    @packages,
    names,
    places,
    arrivals,
  )
}

fn drop_stakes(
  edit held: Map<Place, List<Stake>>,
  places: Set<Place>,
  edit unjudged: Set<Place>,
  arrivals: Set<Int>,
) {
  claim has_dropped(held, old held, places, arrivals)
  claim every place: Place {
    unjudged.has(place)
      or (not (old unjudged).has(place) and held.get(place) == (old held).get(place))
  }

  for place in places {
    invariant every spot, stakes in held {
      (old held).get(spot) is some(had) and every stake in stakes {
        had.has(stake)
          and not (arrivals.has(stake.arrival) and places.has(spot) and not _rest.has(spot))
      }
    }

    invariant every spot, had in old held {
      held.get(spot) is some(stakes)
        and every stake in had { arrivals.has(stake.arrival) or stakes.has(stake) }
    }

    held[place].retain(stake => not arrivals.has(stake.arrival))
    unjudged.add(place)
  }
}

// Adds the packages whose paths go through these places. Each has a directory stake there.
fn add_passers(edit names: Set<Text>, held: Map<Place, List<Stake>>, places: [Place]) {
  claim every name in old names { names.has(name) }
  claim every place in places {
    if held.get(place) is some(stakes) {
      every stake in stakes { stake.kind() != :directory or names.has(stake.release.name) }
    }
  }

  for place in places {
    stakes = held.get(place) else continue
    for stake in stakes {
      if stake.kind() == :directory { names.add(stake.release.name) }
    }
  }
}
