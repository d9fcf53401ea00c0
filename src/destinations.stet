// Works out where links that share a place would lead, each as if it were the one that's followed.
import graph { Graph }
import ./links { Layout, Trail }
import ./places { Place, Tree }
import ./rules { Stake }

// A link is known by its arrival and entry. One that would lead nowhere is left out.
pub type Destinations { by_link: Map<(Int, Int), Place> = Map() }

// The two stakes, which are in one place, are links of two packages that lead to the same place.
pub fn Destinations.is_shared_link(self, a: Stake, b: Stake) -> Bool {
  rules.are_links_of_two_packages(a, b) and @agree(a, b)
}

fn Destinations.agree(self, a: Stake, b: Stake) -> Bool {
  @by_link.get(key(a)) is some(place) and @by_link.get(key(b)) == place
}

fn key(link: Stake) -> (Int, Int) { (link.arrival, link.entry) }

// `layout` is that of the `installed` links, and `sharing` has those to ask about, by where they
// sit.
pub fn find_destinations(
  edit tree: Tree,
  layout: Layout,
  installed: [Stake],
  sharing: Map<Place, List<Stake>>,
) -> Destinations {
  claim terminates
  claim tree.extends(old tree)

  var found = Destinations {}
  if sharing.is_empty() { return found }

  looping = Set.of(layout.loops.map(at => key(installed[at])))
  var sharers = List<Sharer>()
  for spot, links in sharing {
    for link in links {
      if looping.has(key(link)) { continue }
      trail = layout.trail(edit tree, spot, link.source().target) else continue
      sharers.push(Sharer { link, spot, trail })
    }
  }

  met = sharers.flat_map(sharer => copy sharer.trail.met)
  onward = links_onward(edit tree, layout, installed, met)
  rings = label_rings(copy onward, sharers)
  for sharer in sharers {
    if not comes_back(sharer, onward, rings) { found.by_link[key(sharer.link)] = sharer.trail.end }
  }

  found
}

// A link that shares its place, and where its target goes by the links that are followed now.
data Sharer { link: Stake, spot: Place, trail: Trail }

// For the links that are followed at these places, and all that they lead through, returns the
// places of the links that each one's target names.
fn links_onward(
  edit tree: Tree,
  layout: Layout,
  installed: [Stake],
  take waiting: List<Place>,
) -> Map<Place, List<Place>> {
  claim tree.extends(old tree)

  var onward = Map<Place, List<Place>>()
  while waiting.pop() is some(spot) {
    decreases ((1 << 32) - onward.size, waiting.size)

    if onward.has(spot) { continue }
    link = installed[layout.redirects[spot].link]
    trail = layout.trail(edit tree, spot, link.source().target)
      else panic("a link that's followed leads somewhere")
    waiting.extend(trail.met)
    onward[spot] = trail.met
  }

  onward
}

// Two places get the same label if each may lead to the other, by `onward` and the trails together.
fn label_rings(take onward: Map<Place, List<Place>>, sharers: [Sharer]) -> Map<Place, Int> {
  for sharer in sharers {
    onward.get_or_insert(sharer.spot, []).extend(sharer.trail.met)
  }

  places = onward.keys()
  positions = Map.of_pairs(List.filled_by(places.size, at => (places[at], at)))
  leads = Graph.of_lists(places.map(place => onward[place].map(next => positions[next])))
  labels = leads.strongly_connected_components().labels
  Map.of(places, place => (place, labels[positions[place]]))
}

// A target that comes back to its link's place would loop, and only gets past it by the link that's
// followed there now. The search keeps to one ring, or a long chain would be searched for each
// link.
fn comes_back(sharer: Sharer, onward: Map<Place, List<Place>>, rings: Map<Place, Int>) -> Bool {
  var seen = Set<Place>(), waiting = copy sharer.trail.met
  while waiting.pop() is some(place) {
    decreases ((1 << 32) - seen.size, waiting.size)

    if place == sharer.spot { return true }
    if seen.has(place) or rings[place] != rings[sharer.spot] { continue }
    seen.add(place)
    waiting.extend(onward[place])
  }

  false
}
