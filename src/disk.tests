// A file system that has only links, and follows them as a kernel does: a name at a time, until it
// has followed too many. It knows nothing of rounds, so it can judge a layout.

// The target of the link at each real path. The root is "".
pub data Disk { targets: Map<Text, Text> = Map() }

// The tests have so few links that only a loop comes near this.
const max_hops = 200

fn parent(path: Str) -> Text { path.cut_last('/').0 }

// Returns none for a loop.
pub fn Disk.real_path(self, start: Str, path: Str) -> Text? {
  var at: Text = if path.starts_with("/") { "" } else { start }
  var pending: List<Text> = path.split('/').map(name => "{name}").reversed(), hops = 0
  while pending.pop() is some(name) {
    if name == ".." { at = parent(at) }
    if name == ".." or name == "." or name == "" { continue }
    if @targets.get("{at}/{name}") is some(target) {
      hops += 1
      if hops > max_hops { return none }
      if target.starts_with("/") { at = "" }
      pending.append(target.split('/').map(part => "{part}").reversed())
    } else {
      at += "/{name}"
    }
  }

  at
}

// Where a file or a link with this path would be written.
pub fn Disk.spot(self, path: Str) -> Text? {
  (directory, some(name)) = path.cut_last('/') else panic("paths are absolute")
  "{try @real_path("", directory)}/{name}"
}

// Where the link at a real path leads.
pub fn Disk.destination(self, spot: Str) -> Text? { @real_path(parent(spot), @targets[spot]) }

// Whether making this directory takes a directory, or a link to one, at a real path.
pub fn Disk.needs(self, directory: Str, place: Str) -> Bool {
  if directory == "" { return false }
  passed = [@spot(directory), @real_path("", directory)]
  passed.any(real => real is some(path) and "{path}/".starts_with("{place}/"))
    or @needs(parent(directory), place)
}

// Whether this path, or one that it's written under, would be put at a real path.
pub fn Disk.names(self, path: Str, place: Str) -> Bool {
  path != "" and (@spot(path) == place or @names(parent(path), place))
}

pub data Written { path: Text, target: Text }

// Installs the links one by one. Returns none unless each can still be found by its own path
// afterward, and leads somewhere.
pub fn installed(written: [Written]) -> Disk? {
  var disk = Disk {}, spots = List<Text>()
  for link in written {
    spot = try disk.spot(link.path)
    if spots.has(spot) { return none }
    spots.push(spot)
    disk.targets[spot] = link.target
  }

  for at, spot in spots {
    if disk.spot(written[at].path) != spot or disk.destination(spot) is none { return none }
  }

  disk
}
