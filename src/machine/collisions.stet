// Finds which stakes collide, once nothing is left to take over.
part of machine

pub data Collision { place: Place, earlier: Stake, later: Stake }

spec fn has_pair(found: [Collision], place: Place, a: Stake, b: Stake) -> Bool {
  found.has(Collision { place, earlier: a, later: b })
    or found.has(Collision { place, earlier: b, later: a })
}

pub fn Machine.collisions(self) -> List<Collision> {
  proved require @is_settled()
  claim every collision: Collision { result.has(collision) == @collides(collision) }

  // Two files or links whose paths lead to one place collide.
  claim every place: Place {
    every earlier: Stake {
      every later: Stake {
        if @lands(earlier, place)
            and @lands(later, place)
            and earlier.seniority() < later.seniority() {
          result.has(Collision { place, earlier, later })
        }
      }
    }
  }

  // A file collides with each package that needs a directory in its place.
  claim every place: Place {
    every file: Stake {
      every below: Stake {
        if @lands(file, place) and file.kind() == :file and @passes(below, place) {
          any directory: Stake {
            directory.kind() == :directory
              and directory.release == below.release
              and has_pair(result, place, file, directory)
          }
        }
      }
    }
  }

  // A replacement fails to excuse a directory only if none of its package's paths names the place.
  claim every found in result {
    if found.later.role == :sent_directory { not @is_named_by_owner(found.later, found.place) }
  }

  // Nothing else does: not two directories, nor what has been removed, taken over or moved away,
  // nor a pair that a replacement excuses.
  claim every found in result {
    is_fight(found.earlier, found.later)
      and not must_yield(found.earlier, found.later)
      and @owns(found.earlier)
      and (found.earlier.kind() == :directory or @lands(found.earlier, found.place))
      and @owns(found.later)
      and (found.later.kind() == :directory or @lands(found.later, found.place))
  }

  var all = List<Collision>()
  for _, collisions in @contested { all.extend(collisions) }
  prove every place: Place {
    is_judged(place, listed(@stakes, place), listed(@contested, place))
  }

  prove every place: Place {
    every found in listed(@contested, place) { all.has(found) }
  }

  prove every found in all { listed(@contested, found.place).has(found) }
  prove every place: Place {
    every file in listed(@stakes, place) {
      every directory in listed(@stakes, place) {
        if file.kind() == :file and directory.kind() == :directory {
          has_pair(all, place, file, directory)
        }
      }
    }
  }

  proof stakes_are_fresh(self)
  proof marks_are_fresh(self)
  all
}

fn judge_places(
  edit contested: Map<Place, List<Collision>>,
  held: Map<Place, List<Stake>>,
  places: Set<Place>,
) {
  proved require every place in places { has_no_loser(listed(held, place)) }
  claim every place in places {
    is_judged(place, listed(held, place), listed(contested, place))
  }

  claim every place: Place {
    places.has(place) or listed(contested, place) == listed(old contested, place)
  }

  for place in places {
    invariant every done in places {
      _rest.has(done) or is_judged(done, listed(held, done), listed(contested, done))
    }

    invariant every other: Place {
      places.has(other) or listed(contested, other) == listed(old contested, other)
    }

    collisions = judge(place, held[place])
    if collisions.is_empty() { contested.swap_remove(place) } else { contested[place] = collisions }
  }
}

fn judge(place: Place, stakes: [Stake]) -> List<Collision> {
  proved require has_no_loser(stakes)
  claim is_judged(place, stakes, result)

  rules.collisions(stakes).map(((i, j)) => {
    (earlier, later) = if stakes[i].seniority() < stakes[j].seniority() { (i, j) } else { (j, i) }
    Collision { place, earlier: stakes[earlier], later: stakes[later] }
  })
}
