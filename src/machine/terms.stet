// The words in which claims describe one machine.
part of machine

pub spec fn Machine.is_settled(self) -> Bool {
  not @have_links_changed and @unplaced.is_empty() and @unjudged.is_empty()
}

// The stake is for an entry of an installed package, and that entry hasn't been taken over.
pub spec fn Machine.owns(self, stake: Stake) -> Bool {
  @packages.get(stake.release.name) is some(owner)
    and (owner.release, owner.arrival) == (stake.release, stake.arrival)
    and 0 <= stake.entry < stake.release.entries.size
    and not owner.lost.has(stake.entry)
}

// It's a file or a link, whose path leads to this place through the links that are followed now.
pub spec fn Machine.lands(self, stake: Stake, place: Place) -> Bool {
  @owns(stake)
    and stake.kind() != :directory
    and stake.kind() == stake.source().kind
    and @layout.spot(@tree, stake.source().path) == place
}

// Its path needs a directory in this place.
pub spec fn Machine.passes(self, stake: Stake, place: Place) -> Bool {
  @owns(stake) and @layout.passes(@tree, directory_names(stake.source()), place)
}

// One of the paths that its package still has names this place as a directory.
pub spec fn Machine.is_named_by_owner(self, stake: Stake, place: Place) -> Bool {
  @owns(stake)
    and @packages.get(stake.release.name) is some(owner)
    and is_named_in(@tree, @layout, owner.release, owner.lost, owner.release.entries.size, place)
}

// The link that paths follow at this place.
pub spec fn Machine.follows(self, place: Place) -> Stake? {
  @links.get((try @layout.redirects.get(place)).link)
}

pub spec fn Machine.loops(self, link: Stake) -> Bool {
  any at in @layout.loops { @links.get(at) == link }
}

// `collisions` lists it.
pub spec fn Machine.collides(self, collision: Collision) -> Bool {
  listed(@contested, collision.place).has(collision)
}
