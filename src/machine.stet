// A machine that packages are installed on, and who holds each place in its file system.
//
// A step places just the entries that it can have moved: those of its own package, and of packages
// that go through a link that changed.
import ./links { Layout, Link, lay_out }
import ./manifest { Release }
import ./placement { locate_entry, place_release }
import ./places { Place, Tree }
import ./rules { Stake }

pub data Collision { place: Place, earlier: Stake, later: Stake }

type Package {
  release: Frozen<Release>,
  arrival: Int,
  links: List<Int>,            // the entries that are links, and that it still owns
  lost: Set<Int> = Set(),      // the entries that were taken over
  places: Set<Place> = Set(),  // where it has stakes
}

pub type Machine {
  pub readonly releases: Map<Text, Frozen<Release>> = Map(),  // what's installed, by name
  tree: Tree,
  packages: Map<Text, Package> = Map(),  // in order of arrival
  arrivals: Int = 0,
  links: List<Stake> = [],
  layout: Layout = Layout {},  // of `links`
  stakes: Map<Place, List<Stake>> = Map(),
  contested: Map<Place, List<Collision>> = Map(),

  // What `settle` has still to do.
  have_links_changed: Bool = false,
  unplaced: Set<Text> = Set(),
  unjudged: Set<Place> = Set(),
}

pub fn Machine.new() -> Machine { Machine { tree: Tree.new() } }

// Any other version of the package is removed.
pub fn Machine.install(edit self, release: Frozen<Release>) {
  @remove(release.name)
  @arrivals += 1
  var package = Package { release, arrival: @arrivals, links: [] }
  for at, entry in release.entries {
    if entry.kind == :link { package.links.push(at) }
  }

  if not package.links.is_empty() { @have_links_changed = true }
  @releases[release.name] = release
  @packages[release.name] = package
  @unplaced.add(release.name)
}

pub fn Machine.remove(edit self, name: Str) {
  if not @packages.has(name) { return }
  if not @packages[name].links.is_empty() { @have_links_changed = true }
  @withdraw_stakes(name)
  @releases.swap_remove(name)
  @packages.retain((other, _) => other != name)
  @unplaced.swap_remove(name)
}

// Carries out the takeovers, and finds what collides. Call it after installs and removals, and
// before asking about the machine.
pub fn Machine.settle(edit self) {
  loop {
    if replace(edit @have_links_changed, false) { @lay_out_links() }
    for name in replace(edit @unplaced, Set()) { @place_entries(name) }

    var losers = List<Stake>()
    for place in @unjudged { losers.append(rules.losers(@stakes[place])) }
    if losers.is_empty() { break }

    // Links go first, since two paths may no longer meet once a link is gone.
    if losers.any(stake => stake.kind == :link) { losers.retain(stake => stake.kind == :link) }
    for stake in losers { @give_up(stake) }
  }

  for place in replace(edit @unjudged, Set()) { @judge(place) }
}

pub fn Machine.collisions(self) -> List<Collision> {
  var all = List<Collision>()
  for _, collisions in @contested { all.extend(collisions) }
  all
}

pub fn Machine.looping_links(self) -> List<Stake> { @layout.loops.map(link => @links[link]) }

pub fn Machine.path(self, place: Place) -> Text { @tree.path(place) }

// The links that the stake's own path names, in order.
pub fn Machine.links_passed(edit self, stake: Stake) -> List<Stake> {
  var route = List<Place>()
  _ = locate_entry(edit @tree, @layout, stake.source(), edit route)
  route.filter_map(place => @links[(try @layout.redirects.get(place)).link])
}

fn Machine.lay_out_links(edit self) {
  @links.clear()
  for _, package in @packages {
    for entry in package.links {
      @links.push(Stake { release: package.release, arrival: package.arrival, entry, kind: :link })
    }
  }

  var written = List<Link>()
  for stake in @links {
    entry = stake.source()
    written.push(Link { path: entry.path, target: entry.target })
  }

  layout = lay_out(edit @tree, written)

  // Whoever goes through a place has a directory stake in it.
  for place in layout.differences(@layout) {
    stakes = @stakes.get(place) else continue
    for stake in stakes {
      if stake.kind == :directory { @unplaced.add(stake.release.name) }
    }
  }

  @layout = layout
}

fn Machine.place_entries(edit self, name: Str) {
  @withdraw_stakes(name)
  package = @packages[name]
  stakes = place_release(edit @tree, @layout, package.release, package.arrival, package.lost)
  for (place, stake) in stakes {
    @stakes.get_or_insert(place, []).push(stake)
    @packages[name].places.add(place)
    @unjudged.add(place)
  }
}

fn Machine.withdraw_stakes(edit self, name: Str) {
  edit package = @packages[name]
  for place in package.places {
    @stakes[place].retain(stake => stake.arrival != package.arrival)
    @unjudged.add(place)
  }

  package.places.clear()
}

fn Machine.give_up(edit self, stake: Stake) {
  edit package = @packages[stake.release.name]
  package.lost.add(stake.entry)
  @unplaced.add(stake.release.name)
  if stake.kind == :link {
    package.links.retain(entry => entry != stake.entry)
    @have_links_changed = true
  }
}

fn Machine.judge(edit self, place: Place) {
  stakes = @stakes[place]
  collisions = rules.collisions(stakes).map(((i, j)) => {
    (earlier, later) = if stakes[i].seniority() < stakes[j].seniority() { (i, j) } else { (j, i) }
    Collision { place, earlier: stakes[earlier], later: stakes[later] }
  })

  if collisions.is_empty() { @contested.swap_remove(place) } else { @contested[place] = collisions }
}
