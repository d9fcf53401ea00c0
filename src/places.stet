// Numbers the places in a file system, so that they're cheap to store and compare.

pub type Place = index of Tree.nodes

// It has every place that has been asked for, whether or not anything is installed there.
pub type Tree { nodes: List<Node> }
  // Going up always ends at the root.
  claim every at, node in @nodes {
    if node.parent is some(parent) { Int(parent) < at }
  }

type Node { name: Text, parent: Place?, children: Map<Text, Place> = Map() }

pub fn Tree.new() -> Tree { Tree { nodes: [Node { name: "", parent: none }] } }

pub fn Tree.root(self) -> Place { Place.at(@nodes, 0) }

pub fn Tree.parent(self, place: Place) -> Place? {
  claim @next(place, "..") == (result else place) and result != place

  @nodes[place].parent
}

// Where one name of a path leads, if that has been asked before.
pub spec fn Tree.next(self, from: Place, name: [u8]) -> Place? {
  if name == "" or name == "." { return from }
  node = try @nodes.get(Int(from))
  if name == ".." {
    node.parent else from
  } else if is_utf8(name) {
    node.children.get(name)
  } else {
    none
  }
}

// Whether it gives all the answers that an earlier tree did.
pub spec fn Tree.extends(self, earlier: Tree) -> Bool {
  every from: Place {
    every name: List<u8> {
      earlier.next(from, name) is none or @next(from, name) == earlier.next(from, name)
    }
  }
}

// Moves by one name of a path, and follows no link.
pub fn Tree.step(edit self, from: Place, name: Str) -> Place {
  claim @next(from, name) == result and @extends(old self)

  if name == "" or name == "." { return from }
  if name == ".." { return @parent(from) else from }
  if @nodes[from].children.get(name) is some(known) { return known }

  @nodes.push(Node { name, parent: from })
  child = Place.at(@nodes, @nodes.size - 1)
  @nodes[from].children[name] = child
  child
}

pub fn Tree.path(self, place: Place) -> Text {
  var names = List<Str>(), at = place
  while @parent(at) is some(parent) {
    names.push(@nodes[at].name)
    at = parent
  }

  "/{names.reversed().join("/")}"
}
