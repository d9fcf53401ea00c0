// Finds where other packages' links turn a package against itself, by sending one of its
// directories to one of its files. It compares the package with how it would be if it were alone.
import ./links { Layout, Link, lay_out }
import ./manifest { Entry, Release }
import ./placement { locate_entry }
import ./places { Place, Tree }

// Maps each such file to the first entry that's sent there, by their positions. That entry needs a
// directory in the file's place. Alone, it would need neither that place nor the file's.
pub fn find_diversions(
  edit tree: Tree,
  layout: Layout,
  release: Release,
  lost: Set<Int>,
) -> Map<Int, Int> {
  claim tree.extends(old tree)

  var own = List<Link>()
  for at, entry in release.entries {
    if entry.kind == :link and not lost.has(at) {
      own.push(Link { path: entry.path, target: entry.target })
    }
  }

  alone = lay_out(edit tree, own)
  var files = Map<Place, List<(Int, Place)>>(), route = List<Place>()
  for at, entry in release.entries {
    if entry.kind != :file or lost.has(at) { continue }
    spot = layout.locate(edit tree, entry.path, edit route)
    home = alone.locate(edit tree, entry.path, edit route)
    files.get_or_insert(spot, []).push((at, home))
  }

  var diversions = Map<Int, Int>()
  for at, entry in release.entries {
    if lost.has(at) { continue }
    needed = directories(edit tree, layout, entry)
    needed_alone = directories(edit tree, alone, entry)
    for place in needed.difference(needed_alone) {
      for (file, home) in files.get(place) else [] {
        if not needed_alone.has(home) and not diversions.has(file) { diversions[file] = at }
      }
    }
  }

  diversions
}

// The places that the entry's path passes, and those above them.
fn directories(edit tree: Tree, layout: Layout, entry: Entry) -> Set<Place> {
  claim tree.extends(old tree)

  var route = List<Place>(), found = Set<Place>()
  _ = locate_entry(edit tree, layout, entry, edit route)
  while route.pop() is some(place) {
    decreases ((1 << 32) - found.size, route.size)

    if found.has(place) { continue }
    found.add(place)
    if tree.parent(place) is some(parent) { route.push(parent) }
  }

  found
}
