// Saves a machine's packages and goes back to them, so that many sequences can share one start.
part of machine

// A machine with the same packages, which is small since it has placed none of them.
pub fn Machine.checkpoint(self) -> Machine {
  claim result.has_same_entries_as(self)

  var saved = Machine.new()
  saved.rewind(self)
  saved
}

// Goes back to an earlier machine's packages, with what each had lost. Only those that differ have
// to be placed again.
pub fn Machine.rewind(edit self, to: Machine) {
  proved require @has_regained_no_package_since(to)
  claim @has_same_entries_as(to)

  stale = names_unlike(@packages, to.packages)
  missing = names_unlike(to.packages, @packages)
  prove every name in stale { missing.has(name) or not to.packages.has(name) }
  if stale.any(name => not @packages[name].links.is_empty())
      or missing.any(name => not to.packages[name].links.is_empty()) {
    @have_links_changed = true
  }

  @withdraw_stakes(stale)
  spec had = @packages
  spec waiting = @unplaced
  prove are_placed(had, waiting, @tree, @layout)
  @packages = restored(replace(edit @packages, Map()), to.packages, missing)
  @unplaced.retain(name => not stale.has(name))
  @unplaced.add_all(missing)
  prove every name, package in @packages {
    @unplaced.has(name)
      or (not waiting.has(name) and had.get(name) is some(was) and identical(package, was))
  }

  proof if not @have_links_changed { links_are_kept(@links, had, @packages) }
  @releases = to.releases
  @arrivals = to.arrivals
}

// The packages that `others` hasn't got, or has in another state.
fn names_unlike(packages: Map<Text, Package>, others: Map<Text, Package>) -> Set<Text> {
  claim every name: Text {
    result.has(name)
      == (packages.get(name) is some(package)
        and not (others.get(name) is some(other)
          and other.arrival == package.arrival
          and other.lost == package.lost))
  }

  var names = Set<Text>()
  for name, package in packages {
    is_alike = others.get(name) is some(other)
      and other.arrival == package.arrival
      and other.lost == package.lost
    if not is_alike { names.add(name) }
  }

  names
}

// The wanted packages, in their order. Those that aren't missing keep the places that they had.
fn restored(
  take had: Map<Text, Package>,
  wanted: Map<Text, Package>,
  missing: Set<Text>,
) -> Map<Text, Package> {
  claim every name: Text { result.has(name) == wanted.has(name) }
  claim every name, package in result { is_restored(package, name, old had, wanted, missing) }

  var packages = Map<Text, Package>()
  for name, saved in wanted {
    invariant every other: Text {
      packages.has(other) == (wanted.has(other) and not _rest.has(other))
    }

    invariant every other: Text {
      packages.has(other) or identical(had.get(other), (old had).get(other))
    }

    packages[name] = if missing.has(name) {
      Package {
        release: saved.release,
        arrival: saved.arrival,
        links: saved.links,
        lost: saved.lost,
      }
    } else {
      had.swap_remove(name) else panic("it isn't missing")
    }
  }

  packages
}
