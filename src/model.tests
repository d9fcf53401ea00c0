// A slow, plain version of the checker, which shares no code with it. It keeps paths as text, and
// compares every pair of claims afresh after each step.

pub type Shape = file | directory | link(target: Text)

// `line` tells an item from others of its package that are written the same way.
pub data Item { path: Text, shape: Shape, line: Int }

pub fn Item.written(self) -> Text {
  match @shape {
    :file => "file {@path}"
    :directory => "dir {@path}"
    :link(target) => "link {@path} -> {target}"
  }
}

// A version is known by its rank, so the model never has to read how one is spelled.
pub data Version { rank: Int, spelling: Text }
pub data Limit { symbol: Text, version: Version }
pub data Versions { name: Text, limits: List<Limit> }

// `gap` is how far a version is above the limit's.
pub fn Limit.admits(self, gap: Int) -> Bool {
  @symbol.contains(if gap < 0 { "<" } else if gap == 0 { "=" } else { ">" })
}

pub fn Versions.written(self) -> Text {
  @limits.map(limit => "{limit.symbol} {limit.version.spelling}").join(" ")
}

pub data Package {
  name: Text,
  version: Version,
  items: List<Item>,
  replaced: List<Versions>,
  excluded: List<Versions>,
}

pub fn Package.label(self) -> Text { "{@name} {@version.spelling}" }

// Packages are in order of arrival, and have only the items that they still own.
pub data Model { installed: List<Package> = [] }

pub fn names(declared: [Versions], other: Package) -> Bool {
  declared.any(
    range => range.name == other.name
      and range.limits.all(limit => limit.admits(other.version.rank - limit.version.rank))
  )
}

pub fn Model.starting_with(packages: [Package]) -> Model {
  provisional = Model.in_order(packages, []).installed
  var bare = Model { installed: provisional.map(package => Package { ..package, replaced: [] }) }
  problems = bare.problems()
  var waived = List<(Text, Text)>()
  for may_warn in [false, true] {
    fights = problems
      .filter(problem => not (may_warn and problem.word == "shared"))
      .map(problem => problem.sides.map(side => side.package.name))
    for taker in provisional {
      for loser in replaced_by(taker, packages, []) {
        are_rivals = fights.any(sides => sides.has(taker.name) and sides.has(loser.name))
        var reached = Model {}, seen = Set<Text>()
        reached.add_after_replaced(loser, packages, waived, edit seen)
        if seen.has(taker.name) and not are_rivals { waived.push((taker.name, loser.name)) }
      }
    }
  }

  Model.in_order(packages, waived)
}

// `waived` has the names of each taker and loser whose order doesn't matter.
fn Model.in_order(packages: [Package], waived: [(Text, Text)]) -> Model {
  var model = Model {}, seen = Set<Text>()
  for package in packages.sorted_by(member => member.name[..]) {
    model.add_after_replaced(package, packages, waived, edit seen)
  }

  model
}

fn replaced_by(package: Package, all: [Package], waived: [(Text, Text)]) -> List<Package> {
  package.replaced
    .filter_map(range => all.first_where(member => member.name == range.name))
    .filter(other => names(package.replaced, other) and not names(other.replaced, package))
    .filter(other => not waived.has((package.name, other.name)))
}

fn Model.add_after_replaced(
  edit self,
  package: Package,
  all: [Package],
  waived: [(Text, Text)],
  edit seen: Set<Text>,
) {
  if seen.has(package.name) { return }
  seen.add(package.name)
  for other in replaced_by(package, all, waived) {
    @add_after_replaced(other, all, waived, edit seen)
  }

  @installed.push(package)
}

// A step with no package removes the one that it names.
pub data Move { name: Text, package: Package? }

pub fn Model.take_step(edit self, move: Move) {
  @installed.retain(member => member.name != move.name)
  if move.package is some(arriving) { @installed.push(arriving) }
}

// The labels of each package that declares a conflict, and of the one that it rules out.
pub fn Model.conflicts(self) -> List<(Text, Text)> {
  by_name = @installed.sorted_by(package => package.name[..])
  by_name.flat_map(a => {
    by_name.filter(b => a.name != b.name and names(a.excluded, b)).map(b => (a.label(), b.label()))
  })
}

// The root is "".
fn parent(path: Str) -> Str { path.cut_last('/').0 }

// Follows the link at a place, if there's one. Returns none on meeting one that it's following.
fn real_path(links: Map<Text, Text>, place: Text, following: [Text]) -> Text? {
  target = links.get(place) else return place
  if following.has(place) { return none }
  var at: Text = if target.starts_with("/") { "" } else { parent(place) }
  parts = target.split('/').list()
  for depth, name in parts {
    if (name == "" or name == ".") and depth < parts.size - 1 { continue }
    if name == ".." { at = "{parent(at)}" } else if name != "" and name != "." { at += "/{name}" }
    at = try real_path(links, at, following + [place])
  }

  at
}

// Returns where the item lands, and the directories that it needs.
fn land(links: Map<Text, Text>, item: Item) -> (Text, List<Text>) {
  var at = "", needed = List<Text>()
  parts = item.path[1..].split('/').list()
  for depth, name in parts {
    at += "/{name}"
    if depth == parts.size - 1 and item.shape != :directory { break }
    needed.push(at)
    at = real_path(links, at, []) else at
    var above = at[..]
    while above != "" {
      needed.push(above)
      above = parent(above)
    }
  }

  (at, needed)
}

// Whether the item's own path names the place: it, or a directory that it's written under, would be
// put there.
fn is_named_by(links: Map<Text, Text>, item: Item, place: Str) -> Bool {
  item.path != ""
    and (land(links, Item { ..item, shape: :file }).0 == place
      or is_named_by(links, Item { ..item, path: parent(item.path) }, place))
}

// `owner` is a position in `installed`, and `item` is one among that package's items.
data Need { place: Text, owner: Int, item: Int, shape: Shape }

fn Model.needs(self, links: Map<Text, Text>) -> List<Need> {
  var all = List<Need>()
  for owner, package in @installed {
    var seen = Set<Text>()
    for item, shipped in package.items {
      (place, directories) = land(links, shipped)
      if shipped.shape != :directory { all.push(Need { place, owner, item, shape: shipped.shape }) }
      for directory in directories {
        if seen.has(directory) { continue }
        seen.add(directory)
        all.push(Need { place: directory, owner, item, shape: :directory })
      }
    }
  }

  all
}

// Where each link lands if only those before it are there.
fn Model.place_in_turn(self, restless: [(Int, Int)]) -> List<Need> {
  var links = Map<Text, Text>(), placed = List<Need>()
  for owner, package in @installed {
    for item, shipped in package.items {
      :link(target) = shipped.shape else continue
      if restless.has((owner, item)) { continue }
      (place, _) = land(links, shipped)
      links[place] = target
      placed.push(Need { place, owner, item, shape: shipped.shape })
    }
  }

  placed
}

// Returns the target at each place, and the owner and item of each link that loops.
fn Model.links(self, restless: [(Int, Int)]) -> (Map<Text, Text>, List<(Int, Int)>) {
  var links = Map<Text, Text>(), rounds = List<List<Need>>()
  loop {
    placed = if rounds.is_empty() {
      @place_in_turn(restless)
    } else {
      @needs(links)
        .filter(need => need.shape is :link(_) and not restless.has((need.owner, need.item)))
    }

    if rounds.has(placed) {
      moved = placed.filter(need => not rounds[rounds.size - 1].has(need))
      if moved.size > 0 {
        return @links(restless + moved.map(need => (need.owner, need.item)))
      }

      followed = Map.of(placed, need => (need.place, (need.owner, need.item)))
      looping = followed.filter((place, _) => real_path(links, place, []) is none)
      return (links, restless + looping.values())
    }

    links.clear()
    for need in placed {
      if need.shape is :link(target) { links[need.place] = target }
    }

    rounds.push(placed)
  }
}

fn fight(a: Need, b: Need) -> Bool {
  a.place == b.place
    and (a.shape == :file or b.shape == :file or (a.shape is :link(_) and b.shape is :link(_)))
}

// Where a link would lead if it had come last.
fn destination(links: Map<Text, Text>, need: Need) -> Text? {
  :link(target) = need.shape else return none
  var overwritten = copy links
  overwritten[need.place] = target
  real_path(overwritten, need.place, [])
}

fn Model.take_over(edit self) {
  links = @links([]).0
  needs = @needs(links)
  var lost = needs.filter(
    a => a.shape != :directory and needs.any(b => {
      fight(a, b)
        and b.owner > a.owner
        and names(@installed[b.owner].replaced, @installed[a.owner])
        and @installed[b.owner].items.any(item => is_named_by(links, item, a.place))
    })
  )
  if lost.any(need => need.shape != :file) { lost.retain(need => need.shape != :file) }
  for need in reverse lost { _ = @installed[need.owner].items.remove(need.item) }
  if lost.size > 0 { @take_over() }
}

// One package's part in a problem. `through` has the links that the item's path names, in order.
pub data Side { package: Package, item: Item, shape: Shape, through: List<(Package, Item)> }

// A loop has one side, and a clash or a warning has two, of which the earlier is first.
pub data Problem { word: Text, place: Text, sides: List<Side>, diversions: List<Side> = [] }

fn Model.side(self, need: Need, links: Map<Text, Text>, sound: [Need]) -> Side {
  package = @installed[need.owner]
  item = package.items[need.item]
  (_, route) = land(links, item)
  through = route.filter_map(place => {
    link = try sound.last_where(other => other.place == place)
    _ = try real_path(links, place, [])
    (@installed[link.owner], @installed[link.owner].items[link.item])
  })

  Side { package, item, shape: need.shape, through }
}

// Adds the places of the links that a path names, and of those that their paths and targets do.
fn Model.add_links_behind(
  self,
  path: Str,
  links: Map<Text, Text>,
  sound: [Need],
  edit found: Set<Text>,
) {
  var at = ""
  for name in path.split('/') {
    if name == ".." { at = "{parent(at)}" } else if name != "" and name != "." { at += "/{name}" }
    link = sound.last_where(other => other.place == at) else continue
    destination = real_path(links, at, []) else continue
    if not found.has(at) {
      found.add(at)
      directory = parent(@installed[link.owner].items[link.item].path)
      target = links[at]
      @add_links_behind(directory, links, sound, edit found)
      @add_links_behind(
        if target.starts_with("/") { target } else { "{directory}/{target}" },
        links,
        sound,
        edit found,
      )
    }

    at = destination
  }
}

// If two needs of one package meet, and wouldn't if it were alone, returns each item that was
// moved, and what it needs there. Of a file and a directory, that's just the directory if both
// were.
fn Model.diverted(self, a: Need, b: Need, links: Map<Text, Text>) -> List<(Item, Shape)> {
  package = @installed[a.owner]
  alone = Model { installed: [package] }.links([]).0
  (first, second) = (package.items[a.item], package.items[b.item])
  if a.shape != :directory and b.shape != :directory {
    if land(alone, first).0 == land(alone, second).0 { return [] }
    both: List<(Item, Shape)> = [(first, a.shape), (second, b.shape)]
    return both.filter(((item, _)) => land(alone, item).0 != a.place)
  }

  file = if a.shape == :file { first } else { second }
  blocked = package.items.filter(other => {
    land(links, other).1.has(a.place) and not land(alone, other).1.has(land(alone, file).0)
  })

  if blocked.is_empty() { return [] }
  sent = blocked.first_where(other => not land(alone, other).1.has(a.place))
  if sent is some(item) { [(item, :directory)] } else { [(file, :file)] }
}

// Where the item would land if its package had no company but these links.
fn Model.landing(self, owner: Int, item: Item, company: [Need]) -> Text {
  var fewer = Model {}
  for at, package in @installed {
    lines = company.filter(link => link.owner == at).map(link => package.items[link.item].line)
    items = package.items.filter(other => at == owner or lines.has(other.line))
    fewer.installed.push(Package { ..package, items })
  }

  land(fewer.links([]).0, item).0
}

// The suspects that it takes, along with `kept`, to send the item to where `to` is. There can be
// several answers, so it halves them just as the program does.
fn Model.senders(self, item: Item, to: Need, kept: [Need], suspects: [Need]) -> List<Need> {
  if @landing(to.owner, item, kept) == to.place { return [] }
  if suspects.size == 1 { return copy suspects }
  half = suspects.size / 2
  newer = @senders(item, to, kept + suspects[..half], suspects[half..])
  @senders(item, to, kept + newer, suspects[..half]) + newer
}

// An item that was moved to where `a` is, which goes through the other packages' links that move
// it.
fn Model.diversion(
  self,
  item: Item,
  shape: Shape,
  a: Need,
  links: Map<Text, Text>,
  sound: [Need],
) -> Side {
  package = @installed[a.owner]
  var places = Set<Text>()
  directory = if item.shape == :directory { item.path[..] } else { parent(item.path) }
  @add_links_behind(directory, links, sound, edit places)
  others = @needs(links).filter(need => need.shape is :link(_) and need.owner != a.owner)
  var movers = others.filter(link => {
    places.has(link.place) and sound.last_where(other => other.place == link.place) == link
  })

  if movers.is_empty() and shape != :directory { movers = @senders(item, a, [], others) }
  through = movers.map(link => (@installed[link.owner], @installed[link.owner].items[link.item]))
  Side { package, item, shape, through }
}

// Carries out the takeovers, and lists all that's wrong after them, in order of place and then of
// arrival.
pub fn Model.problems(edit self) -> List<Problem> {
  @take_over()
  (links, loops) = @links([])
  needs = @needs(links)
  sound = needs.filter(need => need.shape is :link(_) and not loops.has((need.owner, need.item)))
  var problems = List<Problem>()
  for at, a in needs {
    if a.shape is :link(_) and not sound.has(a) {
      side = @side(a, links, sound)
      problems.push(Problem { word: "loop", place: side.item.path, sides: [side] })
    }

    for b in needs[at + 1..].filter(other => fight(a, other)) {
      sides: List<Side> = [@side(a, links, sound), @side(b, links, sound)]
      moved = if a.owner == b.owner { @diverted(a, b, links) } else { [] }
      var diversions = moved.map(((item, shape)) => @diversion(item, shape, a, links, sound))
      if diversions.size == 2 {
        named = (sides + diversions[..1]).flat_map(side => side.through)
        if diversions[1].through.all(link => named.has(link)) { diversions.truncate(1) }
      }

      is_clash = a.owner != b.owner or not moved.is_empty()
      is_shared = a.owner != b.owner
        and sound.has(a)
        and sound.has(b)
        and destination(links, a) is some(end)
        and destination(links, b) == end
      problems.push(Problem {
        word: if is_shared { "shared" } else if is_clash { "clash" } else { "overlap" },
        place: a.place,
        sides,
        diversions,
      })
    }
  }

  problems.sorted_by(problem => problem.place[..])
}
