// The ways that claims compare two machines. Each looks either at which packages are installed, or
// also at which entries they still own.
//
//                         packages                        packages and entries
//   nothing has changed   has_same_packages_as            has_same_entries_as
//   nothing came back     has_regained_no_package_since   has_regained_nothing_since
part of machine

spec fn Machine.arrived_as(self, name: Text) -> (Int, Frozen<Release>)? {
  package = try @packages.get(name)
  (package.arrival, package.release)
}

pub spec fn Machine.has_same_packages_as(self, other: Machine) -> Bool {
  every name: Text { @arrived_as(name) == other.arrived_as(name) }
}

// The two may differ in what they've placed and judged so far.
pub spec fn Machine.has_same_entries_as(self, other: Machine) -> Bool {
  identical(@releases, other.releases)
    and @arrivals == other.arrivals
    and @has_same_packages_as(other)
    and every stake: Stake { @owns(stake) == other.owns(stake) }
}

// Each of its packages that isn't newer than the earlier machine was on that too.
pub spec fn Machine.has_regained_no_package_since(self, earlier: Machine) -> Bool {
  every name: Text {
    if @arrived_as(name) is some((arrival, _)) and arrival <= earlier.arrivals {
      earlier.arrived_as(name) == @arrived_as(name)
    }
  }
}

// Whatever it owns that isn't newer than the earlier machine, that owned too.
pub spec fn Machine.has_regained_nothing_since(self, earlier: Machine) -> Bool {
  @arrivals >= earlier.arrivals and @has_regained_no_package_since(earlier) and every stake: Stake {
    if @owns(stake) and stake.arrival <= earlier.arrivals { earlier.owns(stake) }
  }
}

// Nothing has been gained, and only files and links have been lost, each to a later package that
// replaces its owner's version.
pub spec fn Machine.has_only_yielded_since(self, earlier: Machine) -> Bool {
  @has_same_packages_as(earlier) and every stake: Stake {
    @owns(stake) == earlier.owns(stake)
      or (earlier.owns(stake)
        and stake.source().kind != :directory
        and any taker: Stake { earlier.owns(taker) and may_displace(taker, stake) })
  }
}
