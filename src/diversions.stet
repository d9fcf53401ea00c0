// Finds where other packages' links turn a package against itself, by making two of its entries
// meet. It compares the package with how it would be if it were alone.
import ./links { Layout, Link, lay_out }
import ./manifest { Entry, Release }
import ./placement { locate_entry }
import ./places { Place, Tree }
import ./rules { Stake }

// What other packages' links do to one package. Its entries are known by their positions.
pub type Diversions {
  // Where each file or link that they move would land if the package were alone.
  homes: Map<Int, Place> = Map(),

  // The files that they send to a place where the package needs a directory anyway.
  intruders: Set<Int> = Set(),

  // For each file that they send a directory to, the first entry that needs it. Alone, that entry
  // would need neither this place nor the file's home.
  directories: Map<Int, Int> = Map(),
}

// Given two of the package's stakes that collide, returns those that were moved to make them. It's
// empty if they would meet anyway.
pub fn Diversions.to_blame(self, earlier: Stake, later: Stake) -> List<Stake> {
  if earlier.kind() == :directory or later.kind() == :directory {
    file = if earlier.kind() == :directory { later } else { earlier }
    if @directories.get(file.entry) is some(entry) {
      return [Stake { ..file, entry, role: :named_directory }]
    }

    return if @intruders.has(file.entry) { [file] } else { [] }
  }

  if @homes.get(earlier.entry) == @homes.get(later.entry) { return [] }
  [earlier, later].filter(stake => @homes.has(stake.entry))
}

pub fn find_diversions(
  edit tree: Tree,
  layout: Layout,
  release: Release,
  lost: Set<Int>,
) -> Diversions {
  claim tree.extends(old tree)

  var own = List<Link>()
  for at, entry in release.entries {
    if entry.kind == :link and not lost.has(at) { own.push(as_link(entry)) }
  }

  alone = lay_out(edit tree, own)
  var found = Diversions {}, files = Map<Place, List<(Int, Place)>>(), route = List<Place>()
  for at, entry in release.entries {
    if entry.kind == :directory or lost.has(at) { continue }
    spot = layout.locate(edit tree, entry.path, edit route)
    home = alone.locate(edit tree, entry.path, edit route)
    if home != spot { found.homes[at] = home }
    if entry.kind == :file { files.get_or_insert(spot, []).push((at, home)) }
  }

  for at, entry in release.entries {
    if lost.has(at) { continue }
    needed = directories(edit tree, layout, entry)
    if not needed.any(place => files.has(place)) { continue }
    needed_alone = directories(edit tree, alone, entry)
    for place in needed {
      for (file, home) in files.get(place) else [] {
        if needed_alone.has(home) { continue }
        if needed_alone.has(place) {
          found.intruders.add(file)
        } else if not found.directories.has(file) {
          found.directories[file] = at
        }
      }
    }
  }

  found
}

// The places that the entry's path passes, and those above them.
fn directories(edit tree: Tree, layout: Layout, entry: Entry) -> Set<Place> {
  claim tree.extends(old tree)

  var route = List<Place>(), found = Set<Place>()
  _ = locate_entry(edit tree, layout, entry, edit route)
  while route.pop() is some(place) {
    decreases ((1 << 32) - found.size, route.size)

    if found.has(place) { continue }
    found.add(place)
    if tree.parent(place) is some(parent) { route.push(parent) }
  }

  found
}

// Finds the other packages' links that an entry's path names, those that their own paths and
// targets name, and so on. `layout` is that of the `installed` links.
pub fn find_links_behind(
  edit tree: Tree,
  layout: Layout,
  installed: [Stake],
  moved: Stake,
) -> List<Stake> {
  claim tree.extends(old tree)

  var found = Set<Int>(), route = List<Place>()
  _ = locate_entry(edit tree, layout, moved.source(), edit route)
  var waiting = copy route
  while waiting.pop() is some(place) {
    decreases ((1 << 32) - found.size, waiting.size)
    invariant tree.extends(old tree)

    link = layout.redirects.get(place)?.link else continue
    if found.has(link) { continue }
    found.add(link)
    entry = installed[link].source()
    _ = layout.enter(edit tree, entry.path.cut_last('/').0, edit route)
    waiting.extend(route)
    trail = layout.trail(edit tree, place, entry.target)
      else panic("a link that's followed leads somewhere")
    waiting.extend(trail.met)
  }

  found.keys().sorted().map(at => installed[at]).filter(link => link.arrival != moved.arrival)
}

// Finds the other packages' links that send a file or a link where it lands, by laying out fewer of
// them. That's slow, but it needs no trace of them on the path. `links` are all that are installed.
pub fn links_that_send(moved: Stake, links: [Stake]) -> List<Stake> {
  own = links.filter(link => link.arrival == moved.arrival)
  others = links.filter(link => link.arrival != moved.arrival)
  narrow(moved, landing(moved, links), own, others)
}

// Given that `kept` and `suspects` together send it to `path`, leaves out the suspects that it can.
fn narrow(moved: Stake, path: Str, kept: [Stake], suspects: [Stake]) -> List<Stake> {
  decreases suspects.size

  if landing(moved, kept) == path { return [] }
  if suspects.size <= 1 { return copy suspects }
  (older, newer) = (suspects[..suspects.size / 2], suspects[suspects.size / 2..])
  needed = narrow(moved, path, kept + older, newer)
  narrow(moved, path, kept + needed, older) + needed
}

// Where a file or a link would land if there were only these links.
fn landing(stake: Stake, links: [Stake]) -> Text {
  in_order = links.sorted_by(link => link.seniority())
  var tree = Tree.new(), route = List<Place>()
  layout = lay_out(edit tree, in_order.map(link => as_link(link.source())))
  spot = layout.locate(edit tree, stake.source().path, edit route)
  tree.path(spot)
}

fn as_link(entry: Entry) -> Link { Link { path: entry.path, target: entry.target } }
