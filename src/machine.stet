// A machine that packages are installed on, and who holds each place in its file system.
//
// A step places just the entries that it can have moved: those of its own package, and of packages
// that go through a link that changed. This file installs, removes and settles. The parts in
// machine/ each do one supporting job.
part machine/checkpoints, machine/collisions, machine/explanations, machine/layout, machine/stakes
part machine/comparisons, machine/terms, proofs/machine

import ./destinations { Destinations, find_destinations }
import ./diversions { Diversions, find_diversions, find_links_behind, links_that_send }
import ./links { Layout, Link, lay_out, spot_is_kept }
import ./manifest { Release }
import ./placement {
  are_marked, directory_names, is_named_in, is_placement, marks_are_kept, locate_entry,
  place_release, placement_is_kept,
}
import ./places { Place, Tree }
import ./plans { Step }
import ./rules { Installed, Stake, is_fight, may_displace, must_yield, role_of }

type Package {
  release: Frozen<Release>,
  arrival: Int,
  links: List<Int>,            // the entries that are links, even if they're lost
  lost: Set<Int> = Set(),      // the entries that were taken over
  places: Set<Place> = Set(),  // where it has stakes
  placed: ProofOnly<List<(Place, Stake)>> = proof_only([]),
}
  claim every (place, stake) in @placed {
    @places.has(place) and stake.release == @release and stake.arrival == @arrival
  }
  claim every at in @links { @release.entries.get(at)?.kind == :link }
  claim every at, entry in @release.entries { entry.kind != :link or @links.has(at) }

pub type Machine {
  pub readonly releases: Installed = Map(),
  tree: Tree,
  packages: Map<Text, Package> = Map(),  // in order of arrival
  arrivals: Int = 0,
  links: List<Stake> = [],
  layout: Layout = Layout {},  // of `links`
  stakes: Map<Place, List<Stake>> = Map(),
  contested: Map<Place, List<Collision>> = Map(),
  diversions: Map<Text, Diversions> = Map(),  // by package, if asked for since it was placed

  // What `settle` has still to do.
  have_links_changed: Bool = false,
  unplaced: Set<Text> = Set(),
  unjudged: Set<Place> = Set(),
}
  claim every name, package in @packages {
    package.release.name == name
      and @releases.get(name) == package.release
      and package.arrival <= @arrivals
  }
  claim every name, _ in @releases { @packages.has(name) }
  claim every a, first in @packages {
    every b, second in @packages { a == b or first.arrival != second.arrival }
  }

  // Though it redoes only what a step changed, it holds the stakes that placing everything afresh
  // would give.
  claim are_placed(@packages, @unplaced, @tree, @layout)
  claim is_index(@stakes, @packages)
  claim @have_links_changed or are_links_of(@links, @packages)
  claim is_layout_of(@links, @tree, @layout)
  claim every place: Place {
    @unjudged.has(place) or is_judged(place, listed(@stakes, place), listed(@contested, place))
  }

  claim every pub method except [rewind] { @has_regained_nothing_since(old self) }

pub fn Machine.new() -> Machine { Machine { tree: Tree.new() } }

pub spec fn is_after(installed: Installed, step: Step, had: Installed) -> Bool {
  every name: Text {
    match step {
      :install(release) => installed.get(name)
        == if name == release.name { release } else { had.get(name) }
      :remove(gone) => installed.get(name) == if name == gone { none } else { had.get(name) }
    }
  }
}

pub fn Machine.take_step(edit self, step: Step) {
  claim is_after(@releases, step, old @releases)

  match step {
    :install(release) => @install(release)
    :remove(name) => @remove(name)
  }
}

// Any other version of the package is removed.
pub fn Machine.install(edit self, release: Frozen<Release>) {
  claim every name: Text {
    @releases.get(name) == if name == release.name { release } else { (old @releases).get(name) }
  }

  // It owns all its entries, and comes after every other package. They keep what they had.
  claim every at, entry in release.entries {
    @owns(Stake { release, arrival: @arrivals, entry: at, role: role_of(entry.kind) })
  }

  claim every stake: Stake {
    stake.release.name == release.name
      or (@owns(stake) == (old self).owns(stake)
        and (not @owns(stake) or stake.arrival < @arrivals))
  }

  @remove(release.name)
  @arrivals += 1
  var links = List<Int>()
  for at, entry in release.entries {
    if entry.kind == :link { links.push(at) }
  }

  package = Package { release, arrival: @arrivals, links }
  if not package.links.is_empty() { @have_links_changed = true }
  @releases[release.name] = release
  @packages[release.name] = package
  @unplaced.add(release.name)
}

pub fn Machine.remove(edit self, name: Str) {
  claim every other: Text {
    @releases.get(other) == if other == name { none } else { (old @releases).get(other) }
  }

  claim every stake: Stake {
    @owns(stake) == ((old self).owns(stake) and stake.release.name != name)
  }

  if not @packages.has(name) { return }
  if not @packages[name].links.is_empty() { @have_links_changed = true }
  @withdraw_stakes(Set<Text>.of([name]))
  @releases.swap_remove(name)
  spec had = @packages
  @packages.retain((other, _) => other != name)
  proof index_after_removing(@stakes, had, @packages, name)
  @unplaced.swap_remove(name)
}

// Carries out the takeovers, and finds what collides. Call it after installs and removals, and
// before asking about the machine.
pub fn Machine.settle(edit self) {
  claim terminates
  claim @is_settled() and @has_only_yielded_since(old self)

  loop {
    decreases room_to_lose(@packages)
    invariant @has_only_yielded_since(old self)

    @catch_up()
    var losers = losers_at(@stakes, @unjudged)
    if losers.is_empty() { break }

    // Links go first, since two paths may no longer meet once a link is gone.
    proof stakes_are_fresh(self)
    proof marks_are_fresh(self)
    prove every loser in losers { @may_lose(loser) }
    prove every loser in losers { @is_named_by_taker(loser) }
    if losers.any(stake => stake.kind() == :link) { losers.retain(stake => stake.kind() == :link) }
    @give_up_all(losers)
  }

  judge_places(edit @contested, @stakes, @unjudged)
  @unjudged = Set()
}

// Lays out the links and places the packages, as far as that's out of date.
fn Machine.catch_up(edit self) {
  claim not @have_links_changed and @unplaced.is_empty() and @has_same_entries_as(old self)
  claim room_to_lose(@packages) == room_to_lose(old @packages)

  if @have_links_changed { @lay_out_links() }
  waiting = copy @unplaced
  @withdraw_stakes(waiting)
  for name in waiting {
    invariant every other in waiting {
      if _rest.has(other) {
        @packages.get(other) is some(package) and package.placed.is_empty()
      }
    }

    invariant not @have_links_changed and @has_same_entries_as(old self)
    invariant room_to_lose(@packages) == room_to_lose(old @packages)
    invariant every other in @unplaced { _rest.has(other) }

    @place_entries(name)
  }
}

spec fn Machine.may_lose(self, stake: Stake) -> Bool {
  @owns(stake)
    and stake.kind() == stake.source().kind
    and stake.kind() != :directory
    and any taker: Stake { @owns(taker) and may_displace(taker, stake) }
}

// One of the taker's own paths names the very place where the entry is.
spec fn Machine.is_named_by_taker(self, stake: Stake) -> Bool {
  any place: Place {
    @lands(stake, place) and any taker: Stake {
      may_displace(taker, stake) and (@lands(taker, place) or @is_named_by_owner(taker, place))
    }
  }
}

fn Machine.give_up_all(edit self, losers: [Stake]) {
  proved require not losers.is_empty() and every loser in losers { @may_lose(loser) }

  // The harm: nothing is lost to a package that only a link's target sent its way.
  proved require every loser in losers { @is_named_by_taker(loser) }
  claim @has_only_yielded_since(old self) and room_to_lose(@packages) < room_to_lose(old @packages)

  for at, stake in losers {
    invariant if at == 0 {
      @has_same_entries_as(old self) and room_to_lose(@packages) == room_to_lose(old @packages)
    } else {
      room_to_lose(@packages) < room_to_lose(old @packages)
    }

    @give_up(stake)
  }
}

fn Machine.give_up(edit self, stake: Stake) {
  proved require @releases.get(stake.release.name) == stake.release
  proved require stake.release.entries.get(stake.entry)?.kind == stake.kind()
  claim every other: Stake {
    @owns(other)
      == ((old self).owns(other)
        and (other.release.name, other.entry) != (stake.release.name, stake.entry))
  }

  claim @has_same_packages_as(old self)
  claim room_to_lose(@packages) <= room_to_lose(old @packages) - Int((old self).owns(stake))

  edit package = @packages[stake.release.name]
  package.lost.add(stake.entry)
  @unplaced.add(stake.release.name)
  if stake.kind() == :link { @have_links_changed = true }
}

fn losers_at(held: Map<Place, List<Stake>>, places: Set<Place>) -> List<Stake> {
  claim if result.is_empty() {
    every place in places { has_no_loser(listed(held, place)) }
  }

  claim every loser in result {
    any place in places {
      listed(held, place).has(loser)
        and any taker in listed(held, place) { must_yield(loser, taker) }
    }
  }

  var losers = List<Stake>()
  for place in places { losers.append(rules.losers(held[place])) }
  losers
}
