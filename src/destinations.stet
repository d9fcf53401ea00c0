// Works out where links that share a place would lead, each as if it were the one that's followed.
import graph { Graph }
import ./links { Layout }
import ./places { Place, Tree }
import ./rules { Stake }

// A link is known by its arrival and entry. One that would lead nowhere is left out.
pub type Destinations { by_link: Map<(Int, Int), Place> = Map() }

pub fn Destinations.agree(self, a: Stake, b: Stake) -> Bool {
  @by_link.get(key(a)) is some(place) and @by_link.get(key(b)) == place
}

fn key(link: Stake) -> (Int, Int) { (link.arrival, link.entry) }

// `layout` is that of the `installed` links, and `sharing` has those to ask about, by where they
// sit.
pub fn find_destinations(
  edit tree: Tree,
  layout: Layout,
  installed: [Stake],
  sharing: Map<Place, List<Stake>>,
) -> Destinations {
  claim terminates
  claim tree.extends(old tree)

  var found = Destinations {}
  if sharing.is_empty() { return found }

  looping = Set.of(layout.loops.map(at => key(installed[at])))
  var trails = List<Trail>()
  for spot, links in sharing {
    for link in links {
      if looping.has(key(link)) { continue }
      if trail_of(edit tree, layout, spot, link) is some(trail) { trails.push(trail) }
    }
  }

  onward = links_onward(edit tree, layout, installed, trails.flat_map(trail => copy trail.met))
  rings = label_rings(copy onward, trails)
  for trail in trails {
    if not comes_back(trail, onward, rings) { found.by_link[key(trail.link)] = trail.end }
  }

  found
}

// From the link at `spot`, the target names the links in `met`, and leads to `end`.
data Trail { link: Stake, spot: Place, met: List<Place>, end: Place }

// Returns none if the target runs into a loop.
fn trail_of(edit tree: Tree, layout: Layout, spot: Place, link: Stake) -> Trail? {
  claim tree.extends(old tree)

  target = link.source().target
  directory = tree.parent(spot) else panic("the root is never a link")
  var at = if target.starts_with("/") { tree.root() } else { directory }, met = List<Place>()
  names = target.split('/').list()
  for depth, name in names {
    // ./x is the same as x, even in a directory that's a looping link.
    if (name == "" or name == ".") and depth < names.size - 1 { continue }
    at = tree.step(at, name)
    if layout.dead_ends.has(at) { return none }
    if layout.redirects.get(at) is some(redirect) {
      met.push(at)
      at = redirect.destination
    }
  }

  Trail { link, spot, met, end: at }
}

// For the links that are followed at these places, and all that they lead through, returns the
// places of the links that each one's target names.
fn links_onward(
  edit tree: Tree,
  layout: Layout,
  installed: [Stake],
  take waiting: List<Place>,
) -> Map<Place, List<Place>> {
  claim tree.extends(old tree)

  var onward = Map<Place, List<Place>>()
  while waiting.pop() is some(spot) {
    decreases ((1 << 32) - onward.size, waiting.size)

    if onward.has(spot) { continue }
    trail = trail_of(edit tree, layout, spot, installed[layout.redirects[spot].link])
      else panic("a link that's followed leads somewhere")
    waiting.extend(trail.met)
    onward[spot] = trail.met
  }

  onward
}

// Two places get the same label if each may lead to the other, by `onward` and the trails together.
fn label_rings(take onward: Map<Place, List<Place>>, trails: [Trail]) -> Map<Place, Int> {
  for trail in trails { onward.get_or_insert(trail.spot, []).extend(trail.met) }
  places = onward.keys()
  positions = Map.of_pairs(List.filled_by(places.size, at => (places[at], at)))
  leads = Graph.of_lists(places.map(place => onward[place].map(next => positions[next])))
  labels = leads.strongly_connected_components().labels
  Map.of(places, place => (place, labels[positions[place]]))
}

// A target that comes back to its link's place would loop, and only gets past it by the link that's
// followed there now. The search keeps to one ring, or a long chain would be searched for each
// link.
fn comes_back(trail: Trail, onward: Map<Place, List<Place>>, rings: Map<Place, Int>) -> Bool {
  var seen = Set<Place>(), waiting = copy trail.met
  while waiting.pop() is some(place) {
    decreases ((1 << 32) - seen.size, waiting.size)

    if place == trail.spot { return true }
    if seen.has(place) or rings[place] != rings[trail.spot] { continue }
    seen.add(place)
    waiting.extend(onward[place])
  }

  false
}
