// Splits an upgrade into tangles, each of which can be settled without the rest.
//
// Whether an entry is still held, and where it is, depends only on its package's step, on the links
// that its path may follow, on the entries that may take it over, and on what those depend on in
// turn. So a problem can be settled by trying the orders of just those steps, with just those
// entries.
import graph { Graph }
import ./manifest { Entry, Release }
import ./places { Place }
import ./plans { Upgrade }
import ./reach { Maze, Reach }
import ./rules
import ./walk { Problem, start_order }

// Where there may be problems: between two packages in one place, or with one package's link.
pub type Subject = meeting(path: Text, first: Text, second: Text) | link(path: Text, package: Text)

fn meeting(path: Str, a: Str, b: Str) -> Subject {
  if a <= b { :meeting(path, a, b) } else { :meeting(path, b, a) }
}

pub type Scope = everything | only(Set<Subject>)

pub fn Scope.covers(self, problem: Problem) -> Bool {
  :only(subjects) = self else return true
  subjects.has(match problem {
    :clash(met) | :overlap(met) =>
      meeting(met.path, met.earlier.stake.release.name, met.later.stake.release.name)
    :link_loop(link) => Subject.link(link.source().path, link.release.name)
  })
}

// A release is either there at the start, with this arrival, or installed by this step.
pub type Origin = start(arrival: Int) | step(Int)

// Some of a release's entries, by their positions, in ascending order.
pub data Piece { release: Frozen<Release>, origin: Origin, entries: List<Int> }

// All the steps and entries that bear on the problems in `scope`. The start's pieces are in order
// of arrival.
pub data Tangle { scope: Scope, steps: List<Int>, pieces: List<Piece> }

// Each problem that a step can bring about is in the scope of one tangle.
pub fn find_tangles(upgrade: Upgrade) -> List<Tangle> {
  var members = List<Piece>()
  for at, release in start_order(upgrade.start) { members.push(whole(release, :start(at + 1))) }
  for at, step in upgrade.steps {
    if step is :install(release) { members.push(whole(release, :step(at))) }
  }

  split(members, upgrade.positions()) catch Maze(_) {
    [Tangle { scope: :everything, steps: upgrade.positions().values(), pieces: members }]
  }
}

fn whole(release: Frozen<Release>, origin: Origin) -> Piece {
  Piece { release, origin, entries: List.filled_by(release.entries.size, at => at) }
}

// Subjects that depend on the same steps share a tangle.
fn split(members: [Piece], positions: Map<Text, Int>) -> List<Tangle> {
  var chart = Chart.of(members), groups = Map<List<Int>, (Set<Subject>, Set<Item>)>()
  for subject, parties in chart.subjects() {
    items = chart.with_influences(parties)
    steps = Set.of(items.filter_map(item => positions.get(chart.name(item)))).keys().sorted()
    if steps.is_empty() { continue }

    edit group = groups.get_or_insert(steps, (Set(), Set()))
    group.0.add(subject)
    group.1.add_all(items)
  }

  groups.map((steps, (subjects, items)) => {
    in_order = items.keys().sorted_by(item => (item.member, item.entry))
    pieces = in_order.group_by(item => item.member).map((at, own) => Piece {
      release: members[at].release,
      origin: members[at].origin,
      entries: own.map(item => item.entry),
    })

    Tangle { scope: :only(subjects), steps, pieces }
  })
}

// An entry of one of the releases that take part in the upgrade.
data Item { member: Int, entry: Int }

// Where every entry may be, at any point in any order.
type Chart {
  members: [Piece],
  reach: Reach,
  files: Map<Place, List<Item>> = Map(),
  links: Map<Place, List<Item>> = Map(),
  passers: Map<Place, List<Item>> = Map(),  // what may need a directory where there may be a file
  restless: Set<Place> = Set(),             // where links may keep moving each other
  known_influences: Map<Item, List<Item>> = Map(),
}

fn Chart.of(members: [Piece]) -> Chart {
  links = members.flat_map(member => member.release.entries.filter(entry => entry.kind == :link))
  var chart = Chart { members, reach: Reach.of(links) }
  items = List
    .filled_by(members.size, member => members[member].entries.map(entry => Item { member, entry }))
    .join([])
  for item in items {
    spots = chart.course(item).spots
    edit occupants = if chart.entry(item).kind == :link { chart.links } else { chart.files }
    for spot in spots { occupants.get_or_insert(spot, []).push(item) }
  }

  for item in items {
    for place in chart.course(item).passed {
      if chart.files.has(place) { chart.passers.get_or_insert(place, []).push(item) }
    }
  }

  var movers = Map<Place, List<Place>>()
  for spot, sitting in copy chart.links {
    movers[spot] = sitting.flat_map(link => chart.course(link).passed.keys())
  }

  chart.restless = leading_to_rings(movers)
  chart
}

fn Chart.name(self, item: Item) -> Str { @members[item.member].release.name }

fn Chart.entry(self, item: Item) -> read Entry { @members[item.member].release.entries[item.entry] }

fn Chart.course(edit self, item: Item) -> reach.Course {
  @reach.course(@members[item.member].release.entries[item.entry])
}

// Returns every subject, with the entries that its problems may be about.
fn Chart.subjects(edit self) -> Map<Subject, Set<Item>> {
  var found = Map<Subject, Set<Item>>()
  for place in Set.of(@files.keys() + @links.keys()) { @add_meetings(place, edit found) }

  // Whether a link loops depends on the others in its place, and on all that it may lead through.
  onward = Map.of(@links.keys(), spot => (spot, @reach.links_after(spot)))
  var suspects = Map<Subject, List<Place>>()
  for spot in leading_to_rings(onward).union(@restless) {
    for link in @links[spot] {
      suspects.get_or_insert(:link(@entry(link).path, @name(link)), []).push(spot)
    }
  }

  for subject, spots in suspects {
    ahead = graph.reachable(spots, place => copy onward[place])
    found[subject] = Set.of(ahead.keys().flat_map(place => copy @links[place]))
  }

  found
}

// A meeting has all that its two packages may have in the place, since any of that can decide which
// entry is named for a directory.
fn Chart.add_meetings(self, place: Place, edit found: Map<Subject, Set<Item>>) {
  files = listed(@files, place)
  occupants = files + listed(@links, place)
  everything = occupants + listed(@passers, place)
  var pairs = Set<(Int, Int)>()
  for at, item in occupants {
    rivals = if at < files.size { everything[at + 1..] } else { occupants[at + 1..] }
    for other in rivals {
      is_other_version = other.member != item.member and @name(other) == @name(item)
      if not is_other_version { pairs.add((item.member, other.member)) }
    }
  }

  if pairs.is_empty() { return }
  by_member = everything.group_by(item => item.member)
  for (a, b) in pairs {
    subject = meeting(@reach.path(place), @members[a].release.name, @members[b].release.name)
    found.get_or_insert(subject, Set()).extend(by_member[a] + by_member[b])
  }
}

fn Chart.with_influences(edit self, parties: Set<Item>) -> Set<Item> {
  var found = Set<Item>(), waiting = parties.keys()
  while waiting.pop() is some(item) {
    if found.has(item) { continue }
    found.add(item)
    waiting.append(@influences(item))
  }

  found
}

// The entries that directly decide where an entry is, and whether it's still held.
fn Chart.influences(edit self, item: Item) -> List<Item> {
  if @known_influences.get(item) is some(known) { return known }

  course = @course(item)
  var found = Set<Item>()
  for place in course.passed { found.extend(listed(@links, place)) }
  for spot in course.spots {
    var rivals = listed(@files, spot) + listed(@links, spot)
    if @entry(item).kind == :file { rivals.extend(listed(@passers, spot)) }
    found.extend(
      rivals.filter(
        rival => rules.replaces(@members[rival.member].release, @members[item.member].release)
      )
    )

    // Which of such links are called loops depends on the round in which `lay_out` stops, and any
    // other link can put that off.
    if @entry(item).kind == :link and @restless.has(spot) {
      for _, links in @links { found.extend(links) }
    }
  }

  @known_influences[item] = found.keys()
  found.keys()
}

fn listed(items: Map<Place, List<Item>>, place: Place) -> [Item] { items.get(place) else [] }

// The places from which `next` can be followed forever.
fn leading_to_rings(next: Map<Place, List<Place>>) -> Set<Place> {
  places = next.keys()
  all = List.filled_by(places.size, at => at)
  positions = Map.of(all, at => (places[at], at))
  leads = Graph.of_lists(places.map(place => next[place].filter_map(other => positions.get(other))))
  rings = leads.strongly_connected_components()
  is_endless = leads.ancestors(all.map(at => leads.is_on_cycle(rings, at)))
  Set.of(places.filter(place => is_endless[positions[place]]))
}
