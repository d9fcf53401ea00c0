// Works out all the places that a path may go, whichever of some links are installed, and in
// whatever order. Each link is taken both ways, as there and as not, so no place is missed, though
// some may never be reached.
import ./links { target_origin }
import ./manifest { Entry }
import ./places { Place, Tree }

// Links can lead to more places than could be listed, and to no end of them if they move each
// other.
const max_hops = 1000

// One path may follow more than `max_hops` links, counting all the ways that it can go.
pub data Maze {}

// `passed` has each place where the path may need a directory or follow a link, even on the way to
// another link's target, and all those above them. `spots` are where its last name may then land.
pub data Course { passed: Set<Place>, spots: List<Place> }

pub type Reach {
  tree: Tree,
  targets: Map<Place, Set<Text>> = Map(),  // of the links that may sit in each place
}

pub fn Reach.of(links: [Entry]) -> Reach {
  var reach = Reach { tree: Tree.new() }, has_grown = true
  while replace(edit has_grown, false) {
    for link in links {
      for spot in reach.course(link).spots {
        edit targets = reach.targets.get_or_insert(spot, Set())
        if not targets.has(link.target) { has_grown = true }
        targets.add(link.target)
      }
    }
  }

  reach
}

pub fn Reach.path(self, place: Place) -> Text { @tree.path(place) }

pub fn Reach.place(edit self, path: Str) -> Place {
  var at = @tree.root()
  for name in path.split('/') { at = @tree.step(at, name) }
  at
}

// A directory has no spots, since it passes its last name too.
pub fn Reach.course(edit self, entry: Entry) -> Course {
  var trip = Trip {}
  if entry.kind == :directory {
    _ = @enter(@tree.root(), entry.path, edit trip)
    return Course { passed: trip.passed, spots: [] }
  }

  spots = @locate(@tree.root(), entry.path, edit trip)
  Course { passed: trip.passed, spots }
}

// The places of the links that may be met next, in following one that sits here.
pub fn Reach.links_after(edit self, spot: Place) -> List<Place> {
  var met = Set<Place>()
  for target in @targets[spot].keys() { met.extend(@links_named(spot, target)) }
  met.keys()
}

// The same, for one target.
pub fn Reach.links_named(edit self, spot: Place, target: Str) -> List<Place> {
  var trip = Trip {}
  spots = @hop(spot, target, edit trip)
  (spots + trip.passed.keys()).filter(place => @targets.has(place))
}

// If this is true, two links that sit here with these targets agree unless they loop.
pub fn Reach.go_alike(edit self, spot: Place, a: Str, b: Str) -> Bool {
  first = @up_to_link(spot, a)
  first == @up_to_link(spot, b)
}

// If this is false, they never agree.
pub fn Reach.may_agree(edit self, spot: Place, a: Str, b: Str) -> Bool {
  first = @ends(spot, a) catch Maze(_) { return true }
  second = @ends(spot, b) catch Maze(_) { return true }
  first.any(place => second.has(place))
}

// Follows a target to its end, or to the first place that may have a link. Returns that place, and
// the names that are left. A link that sits at `spot` has none above it that's followed.
fn Reach.up_to_link(edit self, spot: Place, target: Str) -> (Place, Text) {
  names = target.split('/').filter(name => name != "" and name != ".")
  var at = target_origin(@tree, spot, target)
  for done, name in names {
    at = @tree.step(at, name)
    if @targets.has(at) and not @path(spot).starts_with("{@path(at)}/") {
      return (at, names[done + 1..].join("/"))
    }
  }

  (at, "")
}

fn Reach.ends(edit self, spot: Place, target: Str) -> Set<Place> {
  var trip = Trip {}
  @enter(target_origin(@tree, spot, target), target, edit trip)
}

// `following` has the links whose targets we're partway through. To meet one again is a loop.
data Trip { passed: Set<Place> = Set(), following: Set<Place> = Set(), hops: Int = 0 }

fn Reach.locate(edit self, from: Place, path: Str, edit trip: Trip) -> List<Place> fails Maze {
  (directory, some(name)) = path.cut_last('/') else return [@tree.step(from, path)]
  @enter(from, directory, edit trip).map(parent => @tree.step(parent, name))
}

fn Reach.enter(edit self, from: Place, directory: Str, edit trip: Trip) -> Set<Place> fails Maze {
  var ends = Set.of([from]), waiting = List<Place>()
  for name in directory.split('/') {
    for at in ends { waiting.push(@tree.step(at, name)) }
    ends.clear()
    while waiting.pop() is some(at) {
      if ends.has(at) { continue }
      ends.add(at)
      trip.passed.add(at)
      if not @targets.has(at) or trip.following.has(at) { continue }
      for target in @targets[at].keys() { waiting.extend(@hop(at, target, edit trip)) }
    }
  }

  ends
}

// Where a link's target may land, before any link there is followed.
fn Reach.hop(edit self, spot: Place, target: Str, edit trip: Trip) -> List<Place> fails Maze {
  trip.hops += 1
  if trip.hops > max_hops { fail Maze {} }

  trip.following.add(spot)
  spots = @locate(target_origin(@tree, spot, target), target, edit trip)
  trip.following.swap_remove(spot)
  spots
}
