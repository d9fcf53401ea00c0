// Makes up small repositories. They use so few names that paths and links often meet.
import random { Rng }
import ./helpers { any_path }
import ./model { Item, Limit, Move, Package, Shape, Version, Versions }

pub data World {
  text: Text = "",
  start: List<Package> = [],
  sequences: List<List<Move>> = [],
  upgrade: Upgrade? = none,
}

// `orders` has the names in each `order` line.
pub data Upgrade { moves: List<Move> = [], orders: List<(Text, Text)> = [] }

const package_names: List<Text> = ["p", "q", "r", "s"]

// In ascending order, each with another way to spell it.
const ladder: List<(Text, Text)> = [
  ("1.0~rc1", "1.0~rc01"),
  ("1.0", "1.0-0"),
  ("1.0-1", "0:1.0-1"),
  ("1.9", "01.9"),
  ("1.10", "1.010"),
  ("1:0.1", "01:0.1-0"),
]

fn spelled(edit rng: Rng, rank: Int) -> Version {
  Version { rank, spelling: if rng.chance(0.5) { ladder[rank].0 } else { ladder[rank].1 } }
}

// Names the package, though perhaps not as its manifest does.
fn mention(edit rng: Rng, package: Package) -> Text {
  "{package.name} {spelled(edit rng, package.version.rank).spelling}"
}

// It has one installation, and a sequence from there for each of `lengths`.
pub fn World.from_seed(seed: u64, lengths: [Int] = [12]) -> World {
  var rng = random.new(seed), world = World {}, all = List<Package>()
  for name in package_names {
    for rank in rng.sample(List.filled_by(ladder.size, at => at), 3) {
      all.push(any_package(edit rng, name, rank))
    }
  }

  world.text = all.map(package => manifest(package)).join("") + "installation i\n"
  rng.shuffle(edit all)
  for package in all[..rng.below(6)] {
    if world.start.any(member => member.name == package.name) { continue }
    world.start.push(package)
    world.text += "has {mention(edit rng, package)}\n"
  }

  for length in lengths { world.add_sequence(edit rng, all, length) }
  world
}

fn World.add_sequence(edit self, edit rng: Rng, all: [Package], length: Int) {
  var installed = Set.of(@start.map(package => package.name)), moves = List<Move>()
  @text += "sequence s{@sequences.size} from i\n"
  for _ in 0..length {
    package = all[rng.below(all.size)]
    if installed.has(package.name) and rng.chance(0.3) {
      installed.swap_remove(package.name)
      moves.push(Move { name: package.name, package: none })
      @text += "remove {package.name}\n"
    } else {
      installed.add(package.name)
      moves.push(Move { name: package.name, package })
      @text += "install {mention(edit rng, package)}\n"
    }
  }

  @sequences.push(moves)
}

// It has one installation, and an upgrade from there.
pub fn World.with_upgrade(seed: u64) -> World {
  var rng = random.new(seed), pairs = List<(Package, Package)>()
  is_hostile = rng.chance(0.3)
  for name in package_names {
    var former = any_package(edit rng, name, 1), latter = any_package(edit rng, name, 3)
    if is_hostile and rng.chance(0.5) { former.excluded.push(any_conflict(edit rng, 3)) }
    if is_hostile and rng.chance(0.5) { latter.excluded.push(any_conflict(edit rng, 1)) }
    pairs.push((former, latter))
  }

  World.upgrading(edit rng, pairs)
}

// Like `with_upgrade`, but with six packages whose paths meet less often, so that a problem depends
// on only some of the steps.
pub fn World.with_sparse_upgrade(seed: u64) -> World {
  var rng = random.new(seed)
  names: List<Text> = ["p", "q", "r", "s", "t", "u"]
  pairs = names.map(name => (sparse_package(edit rng, name, 1), sparse_package(edit rng, name, 3)))
  World.upgrading(edit rng, pairs)
}

fn sparse_package(edit rng: Rng, name: Str, rank: Int) -> Package {
  var package = any_package(edit rng, name, rank)
  for edit item in package.items { item.path = "/{["a", "x", "y"][rng.below(3)]}{item.path}" }
  package
}

// It has five packages whose links often share a place, and often lead through each other. A
// sequence takes the upgrade's steps as they're written.
pub fn World.with_shared_links(seed: u64) -> World {
  var rng = random.new(seed)
  names: List<Text> = ["p", "q", "r", "s", "t"]
  pairs =
    names.map(name => (linking_package(edit rng, name, 1), linking_package(edit rng, name, 3)))
  var world = World.upgrading(edit rng, pairs)
  moves = world.upgrade?.moves else panic("it has an upgrade")
  world.text += "sequence s0 from i\n"
  for move in moves {
    world.text += if move.package is some(package) {
      "install {package.label()}\n"
    } else {
      "remove {move.name}\n"
    }
  }

  world.sequences.push(moves)
  world
}

fn linking_package(edit rng: Rng, name: Str, rank: Int) -> Package {
  paths = ["/l", "/l", "/a/l", "/d/l", "/a", "/b"]
  targets = ["a", "./a", "/b", "b", "d", "/d", "../d", "/d/d", "a/..", "b/l", "."]
  items = List.filled_by(rng.between(1, 2), line => Item {
    path: paths[rng.below(paths.size)],
    shape: if rng.chance(0.1) { :file } else { :link(targets[rng.below(targets.size)]) },
    line,
  })

  Package { ..any_package(edit rng, name, rank), items }
}

// The link of the package `big` is also shipped by `parts` others, most of which replace its old
// version. Every order passes.
pub fn World.with_split(seed: u64, parts: Int) -> World {
  var rng = random.new(seed)
  var pairs: List<(Package, Package)> = [
    (sharer(edit rng, "big", 1, 1.0), sharer(edit rng, "big", 3, 0.3)),
  ]
  for part in 0..parts {
    var former = sharer(edit rng, "p{part}", 1, 0.1), latter = sharer(edit rng, "p{part}", 3, 1.0)
    if rng.chance(0.5) { former.replaced.push(old_version(edit rng, "big")) }
    if rng.chance(0.8) { latter.replaced.push(old_version(edit rng, "big")) }
    pairs.push((former, latter))
  }

  World.upgrading(edit rng, pairs)
}

// Upgraded packages share a link, and below it each of `moves` files or links goes from one package
// to another. That's declared in one of the three ways, so every order passes.
pub fn World.with_moves(seed: u64, sharers: Int, moves: Int) -> World {
  var rng = random.new(seed), world = World {}, upgrade = Upgrade {}
  var pairs = List.filled_by(sharers, at => {
    (sharer(edit rng, "s{at}", 1, 0.9), sharer(edit rng, "s{at}", 3, 0.9))
  })

  for at in 0..moves {
    shapes: List<Shape> = [:file, :file, :link("t"), :directory]
    moving = Item { path: "/l/x{at}", shape: shapes[rng.below(3)], line: 0 }
    var moved = Item { ..moving, shape: shapes[rng.below(4)] }
    if rng.chance(0.3) {
      moved.path = if moved.shape == :directory { "/l/x{at}/y" } else { "/d/x{at}" }
    }

    giver = Package { ..sharer(edit rng, "a{at}", 1, 0.0), items: [moving] }
    var heir = Package { ..sharer(edit rng, "b{at}", 3, 0.0), items: [moved] }
    match rng.below(3) {
      0 => heir.replaced.push(old_version(edit rng, giver.name))
      1 => heir.excluded.push(old_version(edit rng, giver.name))
      else => upgrade.orders.push((giver.name, heir.name))
    }

    pairs.push((giver, sharer(edit rng, giver.name, 3, 0.0)))
    pairs.push((sharer(edit rng, heir.name, 1, 0.0), heir))
  }

  for (former, latter) in pairs {
    world.text += manifest(former) + manifest(latter)
    world.start.push(former)
    upgrade.moves.push(Move { name: latter.name, package: latter })
  }

  world.add_upgrade(edit rng, upgrade)
  world
}

// With these odds it has the link /l -> d, however that's spelt, and otherwise nothing.
fn sharer(edit rng: Rng, name: Str, rank: Int, odds: F64) -> Package {
  link = Item { path: "/l", shape: :link(["d", "./d", "/d"][rng.below(3)]), line: 0 }
  items: List<Item> = if rng.chance(odds) { [link] } else { [] }
  Package { name, version: spelled(edit rng, rank), items, replaced: [], excluded: [] }
}

fn old_version(edit rng: Rng, name: Str) -> Versions {
  Versions { name, limits: [Limit { symbol: "<", version: spelled(edit rng, 3) }] }
}

// It has five packages that often replace each other, and whose few paths meet directly or by
// links.
pub fn World.with_takeovers(seed: u64) -> World {
  var rng = random.new(seed)
  names: List<Text> = ["p", "q", "r", "s", "t"]
  pairs = names.map(name => (taker(edit rng, name, 1, names), taker(edit rng, name, 3, names)))
  World.upgrading(edit rng, pairs)
}

fn taker(edit rng: Rng, name: Str, rank: Int, names: [Text]) -> Package {
  items = List.filled_by(rng.between(1, 2), line => Item {
    path: ["/x", "/x", "/x", "/l/x", "/l", "/x/y"][rng.below(6)],
    shape: if rng.chance(0.4) { :file } else { :link(["/d", "/d", "/", "/l/x"][rng.below(4)]) },
    line,
  })

  replaced = names.filter(_ => rng.chance(0.4)).map(other => {
    if rng.chance(0.5) {
      old_version(edit rng, other)
    } else {
      Versions { name: other, limits: [] }
    }
  })

  Package { name, version: spelled(edit rng, rank), items, replaced, excluded: [] }
}

fn any_conflict(edit rng: Rng, rank: Int) -> Versions {
  Versions {
    ..any_versions(edit rng),
    limits: [Limit { symbol: "=", version: spelled(edit rng, rank) }],
  }
}

// Each pair is two versions of a package, which may be upgraded, added, reinstalled, removed or
// left.
fn World.upgrading(edit rng: Rng, pairs: [(Package, Package)]) -> World {
  var world = World {}, upgrade = Upgrade {}
  for (former, latter) in pairs {
    world.text += manifest(former) + manifest(latter)
    is_installed = rng.chance(0.7)
    if is_installed { world.start.push(former) }
    match rng.below(10) {
      0 => {}
      1 => upgrade.moves.push(Move { name: former.name, package: former })
      2 if is_installed => upgrade.moves.push(Move { name: former.name, package: none })
      else => upgrade.moves.push(Move { name: latter.name, package: latter })
    }
  }

  rng.shuffle(edit upgrade.moves)
  for at, later in upgrade.moves {
    for earlier in upgrade.moves[..at] {
      if rng.chance(0.15) { upgrade.orders.push((earlier.name, later.name)) }
    }
  }

  world.add_upgrade(edit rng, upgrade)
  world
}

// Writes the installation, and the upgrade with its steps shuffled.
fn World.add_upgrade(edit self, edit rng: Rng, take upgrade: Upgrade) {
  rng.shuffle(edit upgrade.moves)
  @text += "installation i\n"
  for package in @start { @text += "has {mention(edit rng, package)}\n" }
  @text += "upgrade u from i\n"
  for (earlier, later) in upgrade.orders { @text += "order {earlier} before {later}\n" }
  for move in upgrade.moves {
    @text += if move.package is some(package) {
      "install {mention(edit rng, package)}\n"
    } else {
      "remove {move.name}\n"
    }
  }

  @upgrade = upgrade
}

fn any_package(edit rng: Rng, name: Str, rank: Int) -> Package {
  items = List.filled_by(rng.below(6), line => any_item(edit rng, line))
  replaced = List.filled_by(rng.below(4), _ => any_versions(edit rng))
  excluded =
    List.filled_by(if rng.chance(0.1) { rng.between(1, 2) } else { 0 }, _ => any_versions(edit rng))
  Package { name, version: spelled(edit rng, rank), items, replaced, excluded }
}

fn any_item(edit rng: Rng, line: Int) -> Item {
  shape: Shape = match rng.below(6) {
    0 => :directory
    1 => :link(any_path(edit rng, ["a", "b", "c", "..", "."]))
    2 => :link("/" + any_path(edit rng, ["a", "b", "c", ".."]))
    else => :file
  }

  Item { path: "/" + any_path(edit rng, ["a", "b", "c"]), shape, line }
}

fn any_versions(edit rng: Rng) -> Versions {
  limits = List.filled_by(rng.below(3), _ => {
    rank = rng.below(ladder.size)
    Limit { symbol: ["<", "<=", "=", ">=", ">"][rng.below(5)], version: spelled(edit rng, rank) }
  })

  // The program refuses a range that contradicts itself. Odd places are between the ladder's ranks.
  is_met = List.filled_by(2 * ladder.size + 1, place => place - 1).any(place => {
    limits.all(limit => limit.admits(place - 2 * limit.version.rank))
  })

  if not is_met { return any_versions(edit rng) }
  Versions { name: package_names[rng.below(package_names.size)], limits }
}

fn manifest(package: Package) -> Text {
  var text = "package {package.label()}\n"
  for item in package.items { text += "{item.written()}\n" }
  for range in package.replaced { text += "replaces {range.name} {range.written()}\n" }
  for range in package.excluded { text += "conflicts {range.name} {range.written()}\n" }
  text
}
