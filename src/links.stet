// Works out where a set of symbolic links lead.
part proofs/links

import ./places { Place, Tree }

pub data Link { path: Str, target: Str }

// `link` is a position in the list that was laid out.
pub data Redirect { link: Int, destination: Place }

// `redirects` is keyed by where each link sits. The links in `loops` lead nowhere, so they have no
// redirect, and a path through one is taken as it's written. But a link whose target meets one of
// the `dead_ends` is a loop too.
pub data Layout {
  redirects: Map<Place, Redirect> = Map(),
  loops: List<Int> = [],
  dead_ends: Set<Place> = Set(),
}

// What it means to follow a path's names from the root. These are none, or false, where the tree
// hasn't yet numbered a place.
pub spec fn Layout.onward(self, at: Place) -> Place { @redirects.get(at)?.destination else at }

pub spec fn Layout.leads(self, tree: Tree, names: [List<u8>]) -> Place? {
  last = names.last() else return Place(0)
  @onward(try tree.next(try @leads(tree, names[..names.size - 1]), last))
}

// For a link, a path passes both where it sits and where it leads.
pub spec fn Layout.passes(self, tree: Tree, names: [List<u8>], place: Place) -> Bool {
  last = names.last() else return false
  from = @leads(tree, names[..names.size - 1]) else return false
  at = tree.next(from, last) else return false
  place == at or place == @onward(at) or @passes(tree, names[..names.size - 1], place)
}

// A path names the place where each of its names lands, but not where a link there leads.
pub spec fn Layout.names(self, tree: Tree, names: [List<u8>], place: Place) -> Bool {
  last = names.last() else return false
  from = @leads(tree, names[..names.size - 1]) else return false
  tree.next(from, last) == place or @names(tree, names[..names.size - 1], place)
}

pub spec fn names_above(path: Str) -> List<List<u8>> { path.cut_last('/').0.parts('/') }

// A link at the last name isn't followed, since that's what would be overwritten.
pub spec fn Layout.spot(self, tree: Tree, path: Str) -> Place? {
  tree.next(try @leads(tree, names_above(path)), try path.cut_last('/').1)
}

// Which places to list for a path: all that it passes, or just those that it names.
pub type Stops = passed | named

pub spec fn Layout.stops_at(
  self,
  tree: Tree,
  names: [List<u8>],
  place: Place,
  stops: Stops,
) -> Bool {
  match stops {
    :passed => @passes(tree, names, place)
    :named => @names(tree, names, place)
  }
}

// Returns where a directory's path leads, and sets `route` to its stops.
pub inline fn Layout.enter(
  self,
  edit tree: Tree,
  directory: Str,
  edit route: List<Place>,
  stops: Stops = :passed,
) -> Place {
  claim @leads(tree, directory.parts('/')) == result and tree.extends(old tree)
  claim every place: Place {
    route.has(place) == @stops_at(tree, directory.parts('/'), place, stops)
  }

  var at = tree.root()
  spec var done: [List<u8>] = []
  route.clear()
  for name in directory.split('/') {
    invariant done + _rest.remaining() == directory.parts('/')
    invariant @leads(tree, done) == at and tree.extends(old tree)
    invariant every place: Place { route.has(place) == @stops_at(tree, done, place, stops) }

    spec before = tree
    at = tree.step(at, name)
    proof route_is_kept(self, before, self, tree, done)
    route.push(at)
    if @redirects.get(at) is some(redirect) {
      at = redirect.destination
      if stops == :passed { route.push(at) }
    }

    spec done = done + [name.bytes]
  }

  at
}

// Like `enter`, for the path of a file or a link.
pub inline fn Layout.locate(self, edit tree: Tree, path: Str, edit route: List<Place>) -> Place {
  claim @spot(tree, path) == result and tree.extends(old tree)
  claim every place: Place { route.has(place) == @passes(tree, names_above(path), place) }

  (directory, some(name)) = path.cut_last('/') else panic("paths are absolute")
  parent = @enter(edit tree, directory, edit route)
  spec before = tree
  spot = tree.step(parent, name)
  proof route_is_kept(self, before, self, tree, names_above(path))
  spot
}

// Where the target of a link that sits at `spot` starts.
pub inline fn target_origin(tree: Tree, spot: Place, target: Str) -> Place {
  if target.starts_with("/") { return tree.root() }
  tree.parent(spot) else panic("the root is never a link")
}

// Whether to pass over one of a target's names without looking for a link. That makes ./x the same
// as x, even in a directory that's a looping link.
inline fn is_skipped(name: Str, is_last: Bool) -> Bool {
  (name == "" or name == ".") and not is_last
}

// A target names the links that sit at `met`, and leads to `end`.
pub data Trail { met: List<Place>, end: Place }

// Follows the target of a link that sits at `spot`. Returns none if it runs into a loop.
pub fn Layout.trail(self, edit tree: Tree, spot: Place, target: Str) -> Trail? {
  claim tree.extends(old tree)

  var at = target_origin(tree, spot, target), met = List<Place>()
  names = target.split('/').list()
  for depth, name in names {
    if is_skipped(name, is_last: depth == names.size - 1) { continue }
    at = tree.step(at, name)
    if @dead_ends.has(at) { return none }
    if @redirects.get(at) is some(redirect) {
      met.push(at)
      at = redirect.destination
    }
  }

  Trail { met, end: at }
}

// The places from which the two layouts send a path different ways.
pub fn Layout.differences(self, other: Layout) -> List<Place> {
  claim every place: Place { result.has(place) or @onward(place) == other.onward(place) }

  var changed = other.redirects.keys().filter(place => not @redirects.has(place))
  for place, redirect in @redirects {
    if other.redirects.get(place)?.destination != redirect.destination { changed.push(place) }
  }

  changed
}

// Nested links need a round each. These are for a cycle to show itself by repeating, which a
// contrived one could put off for ages.
const spare_rounds = 1000

// Where several links land in one place, the last of them is followed.
//
// A link's own path may go through other links. The first round installs them in turn, and each
// later one places every link by the layout from the round before, until none moves. Links that
// keep moving each other count as loops, and the rest are laid out again without them.
pub fn lay_out(edit tree: Tree, links: [Link]) -> Layout {
  claim terminates
  claim tree.extends(old tree)

  // A link that's followed sits where its own path leads.
  claim every spot, redirect in result.redirects {
    links.get(redirect.link) is some(link) and result.spot(tree, link.path) == spot
  }

  // No link is forgotten. It's reported, or some link in its place is followed or reported.
  claim every at, link in links {
    result.loops.has(at)
      or (result.spot(tree, link.path) is some(spot)
        and (result.redirects.has(spot) or any other in result.loops {
          links.get(other) is some(top) and result.spot(tree, top.path) == spot
        }))
  }

  var active = List.filled_by(links.size, link => link), restless = List<Int>()
  loop {
    decreases active.size
    invariant every link in 0..links.size { active.has(link) or restless.has(link) }

    spec started = active
    var rounds = List<List<Place>>(), link_at = Map<Place, Int>()
    var previous = place_in_turn(edit tree, links, active, edit link_at)
    loop {
      decreases active.size + spare_rounds - rounds.size
      invariant previous.size == active.size and is_index(link_at, previous, active)

      var layout = resolve(edit tree, links, link_at)
      spots = place_by(edit tree, links, active, layout)
      if spots == previous {
        spec resolved = layout
        layout.loops.extend(restless)
        proof loops_are_ignored(resolved, layout, tree)
        return layout
      }

      if rounds.has(spots) or rounds.size >= active.size + spare_rounds {
        for at in reverse 0..active.size {
          invariant active.size < started.size or spots[at..] == previous[at..]

          if spots[at] != previous[at] { restless.push(active.remove(at)) }
        }

        break
      }

      link_at.clear()
      for at, spot in spots {
        invariant is_index(link_at, spots[..at], active)

        link_at[spot] = active[at]
      }

      rounds.push(replace(edit previous, spots))
    }
  }
}

// Returns where each active link's path leads in the layout.
fn place_by(edit tree: Tree, links: [Link], active: [Int], layout: Layout) -> List<Place> {
  claim tree.extends(old tree) and result.size == active.size
  claim every at, link in active {
    links.get(link) is some(found) and layout.spot(tree, found.path) == result[at]
  }

  var spots = List<Place>(), route = List<Place>()
  for done, link in active {
    invariant tree.extends(old tree) and spots.size == done

    spec before = tree
    spots.push(layout.locate(edit tree, links[link].path, edit route))
    proof spot_is_kept(layout, before, tree)
  }

  spots
}

// A link is `entered` from when we begin to follow it, and stays so if it never leads anywhere.
type Progress = unvisited | entered | leads_to(Place)

// Adds each active link to `link_at`, where it lands given just those before it, and returns those
// places. If they were all put where they're written instead, one could land on another by mistake,
// and the rounds might not recover.
fn place_in_turn(
  edit tree: Tree,
  links: [Link],
  active: [Int],
  edit link_at: Map<Place, Int>,
) -> List<Place> {
  proved require link_at.is_empty()
  claim tree.extends(old tree) and result.size == active.size and is_index(link_at, result, active)

  var spots = List<Place>(), passed = Set<Place>()
  var progress = List.filled(links.size, Progress.unvisited)
  link_at.reserve(active.size)
  for done, link in active {
    invariant tree.extends(old tree) and spots.size == done and is_index(link_at, spots, active)

    (directory, some(last)) = links[link].path.cut_last('/') else panic("paths are absolute")
    var at = tree.root()
    for name in directory.split('/') {
      at = tree.step(at, name)
      if link_at.has(at) {
        at = follow(edit tree, links, link_at, edit progress, at, place => passed.add(place))
          else at
      }
    }

    spot = tree.step(at, last)
    spots.push(spot)
    link_at[spot] = link

    // The links that have been followed through this place may now lead elsewhere.
    if passed.has(spot) {
      passed.clear()
      progress = List.filled(links.size, Progress.unvisited)
    }
  }

  spots
}

// Follows each link once, however many others lead through it.
fn resolve(edit tree: Tree, links: [Link], link_at: Map<Place, Int>) -> Layout {
  claim tree.extends(old tree)
  claim every spot, redirect in result.redirects { link_at.get(spot) == redirect.link }
  claim every spot, link in link_at { result.redirects.has(spot) or result.loops.has(link) }

  var layout = Layout {}, progress = List.filled(links.size, Progress.unvisited)
  layout.redirects.reserve(link_at.size)
  for spot, link in link_at {
    if follow(edit tree, links, link_at, edit progress, spot, _ => {}) is some(destination) {
      layout.redirects[spot] = Redirect { link, destination }
    } else {
      layout.loops.push(link)
      layout.dead_ends.add(spot)
    }
  }

  layout
}

// A link that's being followed, and the part of its target that's still to go.
type Frame { link: Int, rest: Str? }

// Returns none for a loop, and gives `visit` each place where it looks for a link. It keeps its own
// stack, since the input decides how long a chain is.
fn follow(
  edit tree: Tree,
  links: [Link],
  link_at: Map<Place, Int>,
  edit progress: List<Progress>,
  start: Place,
  visit: fn(Place),
) -> Place? {
  claim tree.extends(old tree)

  var at = start, stack = List<Frame>()
  loop {
    decreases (progress.count(state => state is :unvisited), work_left(stack))

    visit(at)
    if link_at.get(at) is some(link) {
      match progress[link] {
        :entered => return none
        :leads_to(destination) => at = destination
        :unvisited => {
          progress[link] = :entered
          target = links[link].target
          stack.push(Frame { link, rest: target })
          at = target_origin(tree, at, target)
        }
      }
    }

    spec work = work_left(stack)
    spec unvisited = progress.count(state => state is :unvisited)
    loop {
      decreases work_left(stack)
      invariant tree.extends(old tree) and work_left(stack) <= work
      invariant progress.count(state => state is :unvisited) <= unvisited

      frame = stack.pop() else return at
      if frame.rest is some(remaining) {
        (name, rest) = remaining.cut('/')
        stack.push(Frame { link: frame.link, rest })
        if is_skipped(name, is_last: rest is none) { continue }
        at = tree.step(at, name)
        break
      }

      progress[frame.link] = :leads_to(at)
    }
  }
}
