// Answers what a report needs to know about a collision: where it is, and which links are behind
// it. These may number more places and fill a cache, but they change nothing that's installed.
part of machine

pub fn Machine.path(self, place: Place) -> Text { @tree.path(place) }

// The links that the stake's own path names, in order.
pub fn Machine.links_passed(edit self, stake: Stake) -> List<Stake> {
  claim identical(@packages, old @packages)

  var route = List<Place>()
  _ = locate_entry(edit @tree, @layout, stake.source(), edit route)
  proof tree_may_grow(old self, @tree)
  route.filter_map(place => @links[(try @layout.redirects.get(place)).link])
}

// Where the links lead that collide with another package's.
pub fn Machine.destinations(edit self) -> Destinations {
  claim identical(@packages, old @packages)

  var sharing = Map<Place, List<Stake>>()
  for place, collisions in @contested {
    if collisions.any(found => rules.are_links_of_two_packages(found.earlier, found.later)) {
      sharing[place] = @stakes[place].filter(stake => stake.kind() == :link)
    }
  }

  destinations = find_destinations(edit @tree, @layout, @links, sharing)
  proof tree_may_grow(old self, @tree)
  destinations
}

// If a package collides with itself, and that's the doing of other packages' links, returns what
// they send there.
pub fn Machine.diverted(edit self, collision: Collision) -> List<Stake> {
  claim identical(@packages, old @packages)

  (earlier, later) = (collision.earlier, collision.later)
  if earlier.arrival != later.arrival { return [] }
  name = earlier.release.name
  if not @diversions.has(name) {
    @diversions[name] = find_diversions(edit @tree, @layout, earlier.release, @packages[name].lost)
    proof tree_may_grow(old self, @tree)
  }

  @diversions[name].to_blame(earlier, later)
}

// The other packages' links that decide where a diverted stake's path leads, oldest first.
pub fn Machine.links_behind(edit self, stake: Stake) -> List<Stake> {
  claim identical(@packages, old @packages)

  found = find_links_behind(edit @tree, @layout, @links, stake)
  proof tree_may_grow(old self, @tree)
  found
}

// For a diverted file or link that has none behind it, because they only moved or broke one of its
// package's own links.
pub fn Machine.search_links(self, stake: Stake) -> List<Stake> { links_that_send(stake, @links) }
