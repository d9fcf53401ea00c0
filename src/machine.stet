// A machine that packages are installed on, and who holds each place in its file system.
//
// A step places just the entries that it can have moved: those of its own package, and of packages
// that go through a link that changed.
part machine/checkpoints, machine/comparisons, machine/explanations, machine/stakes, proofs/machine

import ./destinations { Destinations, find_destinations }
import ./diversions { Diversions, find_diversions, find_links_behind, links_that_send }
import ./links { Layout, Link, lay_out, spot_is_kept }
import ./manifest { Release }
import ./placement {
  are_marked, directory_names, is_named_in, is_placement, marks_are_kept, locate_entry,
  place_release, placement_is_kept,
}
import ./places { Place, Tree }
import ./plans { Step }
import ./rules { Installed, Stake, is_fight, may_displace, must_yield, role_of }

pub data Collision { place: Place, earlier: Stake, later: Stake }

spec fn has_pair(found: [Collision], place: Place, a: Stake, b: Stake) -> Bool {
  found.has(Collision { place, earlier: a, later: b })
    or found.has(Collision { place, earlier: b, later: a })
}

type Package {
  release: Frozen<Release>,
  arrival: Int,
  links: List<Int>,            // the entries that are links, even if they're lost
  lost: Set<Int> = Set(),      // the entries that were taken over
  places: Set<Place> = Set(),  // where it has stakes
  placed: ProofOnly<List<(Place, Stake)>> = proof_only([]),
}
  claim every (place, stake) in @placed {
    @places.has(place) and stake.release == @release and stake.arrival == @arrival
  }
  claim every at in @links { @release.entries.get(at)?.kind == :link }
  claim every at, entry in @release.entries { entry.kind != :link or @links.has(at) }

pub type Machine {
  pub readonly releases: Installed = Map(),
  tree: Tree,
  packages: Map<Text, Package> = Map(),  // in order of arrival
  arrivals: Int = 0,
  links: List<Stake> = [],
  layout: Layout = Layout {},  // of `links`
  stakes: Map<Place, List<Stake>> = Map(),
  contested: Map<Place, List<Collision>> = Map(),
  diversions: Map<Text, Diversions> = Map(),  // by package, if asked for since it was placed

  // What `settle` has still to do.
  have_links_changed: Bool = false,
  unplaced: Set<Text> = Set(),
  unjudged: Set<Place> = Set(),
}
  claim every name, package in @packages {
    package.release.name == name
      and @releases.get(name) == package.release
      and package.arrival <= @arrivals
  }
  claim every name, _ in @releases { @packages.has(name) }
  claim every a, first in @packages {
    every b, second in @packages { a == b or first.arrival != second.arrival }
  }

  // Though it redoes only what a step changed, it holds the stakes that placing everything afresh
  // would give.
  claim are_placed(@packages, @unplaced, @tree, @layout)
  claim is_index(@stakes, @packages)
  claim @have_links_changed or are_links_of(@links, @packages)
  claim is_layout_of(@links, @tree, @layout)
  claim every place: Place {
    @unjudged.has(place) or is_judged(place, listed(@stakes, place), listed(@contested, place))
  }

  claim every pub method except [rewind] { @has_regained_nothing_since(old self) }

// `collisions` lists it.
pub spec fn Machine.collides(self, collision: Collision) -> Bool {
  listed(@contested, collision.place).has(collision)
}

pub spec fn Machine.is_settled(self) -> Bool {
  not @have_links_changed and @unplaced.is_empty() and @unjudged.is_empty()
}

// The stake is for an entry of an installed package, and that entry hasn't been taken over.
pub spec fn Machine.owns(self, stake: Stake) -> Bool {
  @packages.get(stake.release.name) is some(owner)
    and (owner.release, owner.arrival) == (stake.release, stake.arrival)
    and 0 <= stake.entry < stake.release.entries.size
    and not owner.lost.has(stake.entry)
}

// It's a file or a link, whose path leads to this place through the links that are followed now.
pub spec fn Machine.lands(self, stake: Stake, place: Place) -> Bool {
  @owns(stake)
    and stake.kind() != :directory
    and stake.kind() == stake.source().kind
    and @layout.spot(@tree, stake.source().path) == place
}

// The link that paths follow at this place.
pub spec fn Machine.follows(self, place: Place) -> Stake? {
  @links.get((try @layout.redirects.get(place)).link)
}

pub spec fn Machine.loops(self, link: Stake) -> Bool {
  any at in @layout.loops { @links.get(at) == link }
}

// Its path needs a directory in this place.
pub spec fn Machine.passes(self, stake: Stake, place: Place) -> Bool {
  @owns(stake) and @layout.passes(@tree, directory_names(stake.source()), place)
}

// One of the paths that its package still has names this place as a directory.
pub spec fn Machine.is_named_by_owner(self, stake: Stake, place: Place) -> Bool {
  @owns(stake)
    and @packages.get(stake.release.name) is some(owner)
    and is_named_in(@tree, @layout, owner.release, owner.lost, owner.release.entries.size, place)
}

pub fn Machine.new() -> Machine { Machine { tree: Tree.new() } }

pub spec fn is_after(installed: Installed, step: Step, had: Installed) -> Bool {
  every name: Text {
    match step {
      :install(release) => installed.get(name)
        == if name == release.name { release } else { had.get(name) }
      :remove(gone) => installed.get(name) == if name == gone { none } else { had.get(name) }
    }
  }
}

pub fn Machine.take_step(edit self, step: Step) {
  claim is_after(@releases, step, old @releases)

  match step {
    :install(release) => @install(release)
    :remove(name) => @remove(name)
  }
}

// Any other version of the package is removed.
pub fn Machine.install(edit self, release: Frozen<Release>) {
  claim every name: Text {
    @releases.get(name) == if name == release.name { release } else { (old @releases).get(name) }
  }

  // It owns all its entries, and comes after every other package. They keep what they had.
  claim every at, entry in release.entries {
    @owns(Stake { release, arrival: @arrivals, entry: at, role: role_of(entry.kind) })
  }

  claim every stake: Stake {
    stake.release.name == release.name
      or (@owns(stake) == (old self).owns(stake)
        and (not @owns(stake) or stake.arrival < @arrivals))
  }

  @remove(release.name)
  @arrivals += 1
  var links = List<Int>()
  for at, entry in release.entries {
    if entry.kind == :link { links.push(at) }
  }

  package = Package { release, arrival: @arrivals, links }
  if not package.links.is_empty() { @have_links_changed = true }
  @releases[release.name] = release
  @packages[release.name] = package
  @unplaced.add(release.name)
}

pub fn Machine.remove(edit self, name: Str) {
  claim every other: Text {
    @releases.get(other) == if other == name { none } else { (old @releases).get(other) }
  }

  claim every stake: Stake {
    @owns(stake) == ((old self).owns(stake) and stake.release.name != name)
  }

  if not @packages.has(name) { return }
  if not @packages[name].links.is_empty() { @have_links_changed = true }
  @withdraw_stakes(Set<Text>.of([name]))
  @releases.swap_remove(name)
  spec had = @packages
  @packages.retain((other, _) => other != name)
  proof index_after_removing(@stakes, had, @packages, name)
  @unplaced.swap_remove(name)
}

// Carries out the takeovers, and finds what collides. Call it after installs and removals, and
// before asking about the machine.
pub fn Machine.settle(edit self) {
  claim terminates
  claim @is_settled() and @has_only_yielded_since(old self)

  loop {
    decreases room_to_lose(@packages)
    invariant @has_only_yielded_since(old self)

    @catch_up()
    var losers = losers_at(@stakes, @unjudged)
    if losers.is_empty() { break }

    // Links go first, since two paths may no longer meet once a link is gone.
    proof stakes_are_fresh(self)
    proof marks_are_fresh(self)
    prove every loser in losers { @may_lose(loser) }
    prove every loser in losers { @is_named_by_taker(loser) }
    if losers.any(stake => stake.kind() == :link) { losers.retain(stake => stake.kind() == :link) }
    @give_up_all(losers)
  }

  judge_places(edit @contested, @stakes, @unjudged)
  @unjudged = Set()
}

pub fn Machine.collisions(self) -> List<Collision> {
  proved require @is_settled()
  claim every collision: Collision { result.has(collision) == @collides(collision) }

  // Two files or links whose paths lead to one place collide.
  claim every place: Place {
    every earlier: Stake {
      every later: Stake {
        if @lands(earlier, place)
            and @lands(later, place)
            and earlier.seniority() < later.seniority() {
          result.has(Collision { place, earlier, later })
        }
      }
    }
  }

  // A file collides with each package that needs a directory in its place.
  claim every place: Place {
    every file: Stake {
      every below: Stake {
        if @lands(file, place) and file.kind() == :file and @passes(below, place) {
          any directory: Stake {
            directory.kind() == :directory
              and directory.release == below.release
              and has_pair(result, place, file, directory)
          }
        }
      }
    }
  }

  // A replacement fails to excuse a directory only if none of its package's paths names the place.
  claim every found in result {
    if found.later.role == :sent_directory { not @is_named_by_owner(found.later, found.place) }
  }

  // Nothing else does: not two directories, nor what has been removed, taken over or moved away,
  // nor a pair that a replacement excuses.
  claim every found in result {
    is_fight(found.earlier, found.later)
      and not must_yield(found.earlier, found.later)
      and @owns(found.earlier)
      and (found.earlier.kind() == :directory or @lands(found.earlier, found.place))
      and @owns(found.later)
      and (found.later.kind() == :directory or @lands(found.later, found.place))
  }

  var all = List<Collision>()
  for _, collisions in @contested { all.extend(collisions) }
  prove every place: Place {
    is_judged(place, listed(@stakes, place), listed(@contested, place))
  }

  prove every place: Place {
    every found in listed(@contested, place) { all.has(found) }
  }

  prove every found in all { listed(@contested, found.place).has(found) }
  prove every place: Place {
    every file in listed(@stakes, place) {
      every directory in listed(@stakes, place) {
        if file.kind() == :file and directory.kind() == :directory {
          has_pair(all, place, file, directory)
        }
      }
    }
  }

  proof stakes_are_fresh(self)
  proof marks_are_fresh(self)
  all
}

pub fn Machine.looping_links(self) -> List<Stake> {
  proved require @is_settled()
  claim every link: Stake { result.has(link) == @loops(link) }
  claim every link in result {
    @owns(link) and link.role == :link and link.source().kind == :link
  }

  @layout.loops.map(link => @links[link])
}

pub proof fn follows_the_installed_links(machine: Machine) {
  require machine.is_settled()

  // Paths go through no links but those that are installed and haven't been taken over, and each
  // of those sits where its own path leads.
  claim every place: Place {
    machine.layout.redirects.has(place)
      == (machine.follows(place) is some(link)
        and link.kind() == :link
        and machine.lands(link, place))
  }

  // Each installed link loops, or some link in its place is followed or loops.
  claim every link: Stake {
    if machine.owns(link) and link.kind() == :link and link.source().kind == :link {
      machine.loops(link) or any place: Place {
        machine.lands(link, place)
          and (machine.follows(place) is not none
            or any top: Stake { machine.loops(top) and machine.lands(top, place) })
      }
    }
  }

  prove every at, link in machine.links {
    link.kind() == :link and every place: Place {
      sits_at(machine.links, at, machine.tree, machine.layout, place) == machine.lands(link, place)
    }
  }
}

// Lays out the links and places the packages, as far as that's out of date.
fn Machine.catch_up(edit self) {
  claim not @have_links_changed and @unplaced.is_empty() and @has_same_entries_as(old self)
  claim room_to_lose(@packages) == room_to_lose(old @packages)

  if @have_links_changed { @lay_out_links() }
  waiting = copy @unplaced
  @withdraw_stakes(waiting)
  for name in waiting {
    invariant every other in waiting {
      if _rest.has(other) {
        @packages.get(other) is some(package) and package.placed.is_empty()
      }
    }

    invariant not @have_links_changed and @has_same_entries_as(old self)
    invariant room_to_lose(@packages) == room_to_lose(old @packages)
    invariant every other in @unplaced { _rest.has(other) }

    @place_entries(name)
  }
}

fn Machine.lay_out_links(edit self) {
  claim not @have_links_changed

  @links = links_of(@packages)
  var written = List<Link>()
  written.reserve(@links.size)
  for at, stake in @links {
    invariant written.size == at and every done in 0..at {
      @links[done].release.entries.get(@links[done].entry) is some(source)
        and written[done].path == source.path
    }

    entry = stake.source()
    written.push(Link { path: entry.path, target: entry.target })
  }

  spec before = @tree
  layout = lay_out(edit @tree, written)
  prove every at, link in written {
    every place: Place {
      sits_at(@links, at, @tree, layout, place) == (layout.spot(@tree, link.path) == place)
    }
  }

  prove is_layout_of(@links, @tree, layout)
  add_passers(edit @unplaced, @stakes, layout.differences(@layout))
  proof placements_are_kept(@packages, @unplaced, before, @layout, @tree, layout)
  @layout = layout
  @have_links_changed = false
}

fn links_of(packages: Map<Text, Package>) -> List<Stake> {
  proved require every name, package in packages { package.release.name == name }
  claim are_links_of(result, packages)

  var links = List<Stake>()
  for _, package in packages {
    spec earlier = links
    for at, entry in package.links {
      invariant every link in links { is_link_of(link, packages) }
      invariant every link in earlier { links.has(link) }
      invariant every done in package.links[..at] {
        package.lost.has(done) or links.has(Stake {
          release: package.release,
          arrival: package.arrival,
          entry: done,
          role: :link,
        })
      }

      if package.lost.has(entry) { continue }
      links.push(Stake { release: package.release, arrival: package.arrival, entry, role: :link })
    }
  }

  links
}

spec fn Machine.may_lose(self, stake: Stake) -> Bool {
  @owns(stake)
    and stake.kind() == stake.source().kind
    and stake.kind() != :directory
    and any taker: Stake { @owns(taker) and may_displace(taker, stake) }
}

// One of the taker's own paths names the very place where the entry is.
spec fn Machine.is_named_by_taker(self, stake: Stake) -> Bool {
  any place: Place {
    @lands(stake, place) and any taker: Stake {
      may_displace(taker, stake) and (@lands(taker, place) or @is_named_by_owner(taker, place))
    }
  }
}

fn Machine.give_up_all(edit self, losers: [Stake]) {
  proved require not losers.is_empty() and every loser in losers { @may_lose(loser) }

  // The harm: nothing is lost to a package that only a link's target sent its way.
  proved require every loser in losers { @is_named_by_taker(loser) }
  claim @has_only_yielded_since(old self) and room_to_lose(@packages) < room_to_lose(old @packages)

  for at, stake in losers {
    invariant if at == 0 {
      @has_same_entries_as(old self) and room_to_lose(@packages) == room_to_lose(old @packages)
    } else {
      room_to_lose(@packages) < room_to_lose(old @packages)
    }

    @give_up(stake)
  }
}

fn Machine.give_up(edit self, stake: Stake) {
  proved require @releases.get(stake.release.name) == stake.release
  proved require stake.release.entries.get(stake.entry)?.kind == stake.kind()
  claim every other: Stake {
    @owns(other)
      == ((old self).owns(other)
        and (other.release.name, other.entry) != (stake.release.name, stake.entry))
  }

  claim @has_same_packages_as(old self)
  claim room_to_lose(@packages) <= room_to_lose(old @packages) - Int((old self).owns(stake))

  edit package = @packages[stake.release.name]
  package.lost.add(stake.entry)
  @unplaced.add(stake.release.name)
  if stake.kind() == :link { @have_links_changed = true }
}

fn losers_at(held: Map<Place, List<Stake>>, places: Set<Place>) -> List<Stake> {
  claim if result.is_empty() {
    every place in places { has_no_loser(listed(held, place)) }
  }

  claim every loser in result {
    any place in places {
      listed(held, place).has(loser)
        and any taker in listed(held, place) { must_yield(loser, taker) }
    }
  }

  var losers = List<Stake>()
  for place in places { losers.append(rules.losers(held[place])) }
  losers
}

fn judge_places(
  edit contested: Map<Place, List<Collision>>,
  held: Map<Place, List<Stake>>,
  places: Set<Place>,
) {
  proved require every place in places { has_no_loser(listed(held, place)) }
  claim every place in places {
    is_judged(place, listed(held, place), listed(contested, place))
  }

  claim every place: Place {
    places.has(place) or listed(contested, place) == listed(old contested, place)
  }

  for place in places {
    invariant every done in places {
      _rest.has(done) or is_judged(done, listed(held, done), listed(contested, done))
    }

    invariant every other: Place {
      places.has(other) or listed(contested, other) == listed(old contested, other)
    }

    collisions = judge(place, held[place])
    if collisions.is_empty() { contested.swap_remove(place) } else { contested[place] = collisions }
  }
}

fn judge(place: Place, stakes: [Stake]) -> List<Collision> {
  proved require has_no_loser(stakes)
  claim is_judged(place, stakes, result)

  rules.collisions(stakes).map(((i, j)) => {
    (earlier, later) = if stakes[i].seniority() < stakes[j].seniority() { (i, j) } else { (j, i) }
    Collision { place, earlier: stakes[earlier], later: stakes[later] }
  })
}
