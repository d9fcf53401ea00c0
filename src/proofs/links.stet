part of links

// A path's route stays the same as the tree grows, and as links change anywhere that's off it.
pub proof fn route_is_kept(was: Layout, before: Tree, now: Layout, tree: Tree, names: [List<u8>]) {
  require tree.extends(before), was.leads(before, names) is not none
  require every place: Place {
    if was.passes(before, names, place) { now.onward(place) == was.onward(place) }
  }

  claim now.leads(tree, names) == was.leads(before, names)
  claim every place: Place {
    now.passes(tree, names, place) == was.passes(before, names, place)
  }

  claim every place: Place {
    now.names(tree, names, place) == was.names(before, names, place)
  }

  if names.size > 0 {
    route_is_kept(was, before, now, tree, names[..names.size - 1])
  }
}

// So does the place where a file or a link goes.
pub proof fn spot_is_kept(layout: Layout, before: Tree, tree: Tree) {
  require tree.extends(before)

  claim every path: Text {
    layout.spot(before, path) is none or layout.spot(tree, path) == layout.spot(before, path)
  } by {
    if layout.spot(before, path) is not none {
      route_is_kept(layout, before, layout, tree, names_above(path))
    }
  }
}

// Only redirects decide where a path leads.
proof fn loops_are_ignored(a: Layout, b: Layout, tree: Tree) {
  require identical(a.redirects, b.redirects)

  claim every path: Text {
    a.spot(tree, path) is none or b.spot(tree, path) == a.spot(tree, path)
  }
}

// `link_at` has the last active link in each of `spots`.
spec fn is_index(link_at: Map<Place, Int>, spots: [Place], active: [Int]) -> Bool {
  spots.size <= active.size
    and (every spot in spots { link_at.has(spot) })
    and every spot, link in link_at {
      any at in 0..spots.size { spots[at] == spot and active[at] == link }
    }
}

spec fn work_left(stack: [Frame]) -> Int {
  claim result >= 0

  stack.sum(frame => if frame.rest is some(rest) { rest.size + 2 } else { 1 })
}
