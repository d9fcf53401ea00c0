part of links

// A path's route stays the same as the tree grows, and as links change anywhere that's off it.
pub proof fn route_is_kept(was: Layout, before: Tree, now: Layout, tree: Tree, names: [List<u8>]) {
  require tree.extends(before), was.leads(before, names) is not none
  require every place: Place {
    if was.passes(before, names, place) { now.onward(place) == was.onward(place) }
  }

  claim now.leads(tree, names) == was.leads(before, names)
  claim every place: Place {
    now.passes(tree, names, place) == was.passes(before, names, place)
  }

  if names.size > 0 {
    route_is_kept(was, before, now, tree, names[..names.size - 1])
  }
}
