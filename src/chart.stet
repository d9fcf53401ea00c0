// Works out where an upgrade may have problems, and what each depends on, without trying any order.
//
// Whether an entry is still held, and where it is, depends only on its package's step, on the links
// that its path may follow, on the entries that may take it over, and on what those depend on in
// turn.
//
// To take over one of two packages' entries that meet can only end their problem. So the best steps
// to show it by have no such taker unless they wait for it, and the others are left out.
import graph { Graph }
import ./manifest { Entry }
import ./places { Place }
import ./reach { Maze, Reach }
import ./rules
import ./subjects { Subject, meeting }
import ./timeline { Piece, Timeline }

// An entry of one of the releases that take part in the upgrade.
pub data Item { member: Int, entry: Int }

// Something that has to be known to settle a subject.
pub type Need =
  | fate(Item)   // where the entry is, and whether it's still held
  | place(Item)  // just where it is, as losing it could only end a problem
  | step(Int)    // when this is taken

pub fn steps_in(needs: Set<Need>) -> List<Int> {
  needs.filter_map(need => if need is :step(step) { step } else { none }).sorted()
}

// The entries whose places are needed.
pub fn items_in(needs: Set<Need>) -> List<Item> {
  needs.filter_map(need => if need is :place(item) { item } else { none })
}

// Where every entry may be, at any point in any order.
pub type Chart {
  members: List<Piece>,
  timeline: Timeline,
  reach: Reach,
  files: Map<Place, List<Item>> = Map(),
  links: Map<Place, List<Item>> = Map(),
  passers: Map<Place, List<Item>> = Map(),  // what may need a directory where there may be a file
  restless: Set<Place> = Set(),             // where links may keep moving each other
  onward: Map<Place, List<Place>> = Map(),  // the links that may come next after those in a place
  endless: Set<Place> = Set(),              // where links may lead into a loop
  known_influences: Map<Item, Influences> = Map(),
}

pub fn Chart.of(members: [Piece], take timeline: Timeline) -> Chart {
  links = members.flat_map(member => member.release.entries.filter(entry => entry.kind == :link))
  var chart = Chart { members, timeline, reach: Reach.of(links) }
  items = List
    .filled_by(members.size, member => members[member].entries.map(entry => Item { member, entry }))
    .join([])

  // Each table is worked out from those before it.
  for item in items { chart.add_occupant(item) }
  for item in items { chart.add_passer(item) }
  chart.restless = leading_to_rings(chart.find_movers())
  chart.onward = chart.find_onward()
  chart.endless = leading_to_rings(chart.onward)
  chart
}

// Lists a file or a link in each place where it may land.
fn Chart.add_occupant(edit self, item: Item) {
  spots = @course(item).spots
  edit occupants = if @entry(item).kind == :link { @links } else { @files }
  for spot in spots { occupants.get_or_insert(spot, []).push(item) }
}

// Lists an entry in each place where it may need a directory and find a file.
fn Chart.add_passer(edit self, item: Item) {
  for place in @course(item).passed {
    if @files.has(place) { @passers.get_or_insert(place, []).push(item) }
  }
}

// For each place that may have links, the places where another link would move one of them.
fn Chart.find_movers(edit self) -> Map<Place, List<Place>> {
  var movers = Map<Place, List<Place>>()
  for spot, sitting in copy @links {
    movers[spot] = sitting.flat_map(link => @course(link).passed.keys())
  }

  movers
}

fn Chart.find_onward(edit self) -> Map<Place, List<Place>> {
  Map.of(@links.keys(), spot => (spot, @reach.links_after(spot)))
}

// Puts the entries together by release, in the order of the members.
pub fn Chart.pieces(self, items: Set<Item>) -> List<Piece> {
  in_order = items.keys().sorted_by(item => (item.member, item.entry))
  in_order.group_by(item => item.member).map((at, own) => Piece {
    release: @members[at].release,
    origin: @members[at].origin,
    entries: own.map(item => item.entry),
  })
}

fn Chart.name(self, item: Item) -> Str { @members[item.member].release.name }

fn Chart.entry(self, item: Item) -> read Entry { @members[item.member].release.entries[item.entry] }

fn Chart.replaces(self, taker: Item, loser: Item) -> Bool {
  rules.replaces(@members[taker.member].release, @members[loser.member].release)
}

fn Chart.may_join(edit self, newcomer: Item, holder: Item) -> Bool {
  @timeline.may_join(@members[newcomer.member], @members[holder.member])
}

fn Chart.course(edit self, item: Item) -> reach.Course {
  @reach.course(@members[item.member].release.entries[item.entry])
}

// Returns every subject, with the entries that its problems may be about.
pub fn Chart.subjects(edit self) -> Map<Subject, Set<Need>> {
  var found = Map<Subject, Set<Need>>()
  for place in Set.of(@files.keys() + @links.keys()) { @add_meetings(place, edit found) }

  // Whether a link loops depends on the others in its place, and on all that it may lead through.
  var suspects = Map<Subject, List<Place>>()
  for spot in @endless.union(@restless) {
    for link in @links[spot] {
      suspects.get_or_insert(:link(@entry(link).path, @name(link)), []).push(spot)
    }
  }

  for subject, spots in suspects { found[subject] = @links_from(spots) }
  found
}

// The links that may be in these places, and all that they may lead through.
fn Chart.links_from(self, spots: [Place]) -> Set<Need> {
  ahead = graph.reachable(spots, place => copy @onward[place])
  Set.of(ahead.keys().flat_map(place => @links[place].map(link => Need.fate(link))))
}

// The links that a meeting's two packages may have there, and those that may decide whether they
// agree. That takes none if they always agree, or never do.
pub fn Chart.with_deciders(edit self, subject: Subject) -> Set<Need> {
  :meeting(path, first, second) = subject else panic("two packages' links meet in it")
  spot = @reach.place(path)
  ours = @links[spot].filter(link => @name(link) == first)
  theirs = @links[spot].filter(link => @name(link) == second)
  var doubtful = Set<Text>()
  for a in ours.map(link => copy @entry(link).target) {
    for b in theirs.map(link => copy @entry(link).target) {
      if not @endless.has(spot) and @reach.go_alike(spot, a, b) { continue }
      if @reach.may_agree(spot, a, b) { doubtful.extend([a, b]) }
    }
  }

  next = doubtful.keys().flat_map(target => @reach.links_named(spot, target))
  Set.of((ours + theirs).map(link => Need.place(link))).union(@links_from(next))
}

// A meeting has all that its two packages may have in the place, since any of that can decide which
// entry is named for a directory. So can the loss of one that needs the directory, and any loss can
// change whose doing it is that a package meets itself.
fn Chart.add_meetings(edit self, place: Place, edit found: Map<Subject, Set<Need>>) {
  pairs = @colliding_members(place)
  if pairs.is_empty() { return }
  held = (listed(@files, place) + listed(@links, place)).group_by(item => item.member)
  passing = listed(@passers, place).group_by(item => item.member)
  for (a, b) in pairs {
    subject = meeting(@reach.path(place), @members[a].release.name, @members[b].release.name)
    edit needs = found.get_or_insert(subject, Set())
    for member in [a, b] {
      for item in held.get(member) else [] {
        needs.add(if a == b { :fate(item) } else { :place(item) })
      }

      for item in passing.get(member) else [] { needs.add(:fate(item)) }
    }
  }
}

// The pairs of releases that may collide in this place. Two can't, whatever the links do, if one
// has always gone before the other comes, or the later would take the earlier's entry over.
fn Chart.colliding_members(edit self, place: Place) -> Set<(Int, Int)> {
  occupants = listed(@files, place) + listed(@links, place)
  var pairs = Set<(Int, Int)>()
  for at, item in occupants {
    for other in occupants[at + 1..] {
      pair = (item.member, other.member)
      if pairs.has(pair) { continue }
      if item.member == other.member or @may_outlast(item, other) or @may_outlast(other, item) {
        pairs.add(pair)
      }
    }

    if @entry(item).kind != :file { continue }
    for passer in copy listed(@passers, place) {
      pair = (item.member, passer.member)
      if not pairs.has(pair) and @may_block(item, passer) { pairs.add(pair) }
    }
  }

  pairs
}

// A file or a link may still be held once a newcomer's path has named its place.
fn Chart.may_outlast(edit self, item: Item, newcomer: Item) -> Bool {
  @may_join(newcomer, item) and not @replaces(newcomer, item)
}

// The file may be in the way of a directory that the passer needs. A directory is never taken over,
// and is only sure to name a file that it's written at or below.
fn Chart.may_block(edit self, file: Item, passer: Item) -> Bool {
  if file.member == passer.member or @may_join(file, passer) { return true }
  is_named = "{@entry(passer).path}/".starts_with("{@entry(file).path}/")
  if is_named { @may_outlast(file, passer) } else { @may_join(passer, file) }
}

// Adds all that these needs depend on in turn.
pub fn Chart.with_influences(edit self, needs: Set<Need>) -> Set<Need> {
  at_stake = items_in(needs)
  var found = Set<Need>(), waiting = needs.keys()
  while waiting.pop() is some(need) {
    if found.has(need) { continue }
    found.add(need)
    match need {
      :fate(item) => {
        waiting.push(:place(item))
        for taker in @influences(item).takers { waiting.push(:fate(taker)) }
      }
      :place(item) => {
        if @timeline.positions.get(@name(item)) is some(step) { waiting.push(:step(step)) }
        for link in @influences(item).links { waiting.push(:fate(link)) }
      }
      :step(step) => for item in at_stake {
        for taker in @takers_by(item, step) { waiting.push(:fate(taker)) }
      }
    }
  }

  found
}

// The entry's takers that can't be put off until after this step. If one of them is sure to take
// it, that one stands for them all.
fn Chart.takers_by(edit self, item: Item, step: Int) -> List<Item> {
  var come = List<Item>()
  for taker in copy @influences(item).takers {
    if not @timeline.has_come_by(@members[taker.member], step) { continue }
    if @is_sure_to_take(taker, item) { return [taker] }
    come.push(taker)
  }

  come
}

// The taker can only come later, and no link can part the two, since they're written alike.
fn Chart.is_sure_to_take(edit self, taker: Item, item: Item) -> Bool {
  @entry(taker).kind == @entry(item).kind
    and @entry(taker).path == @entry(item).path
    and not @may_join(item, taker)
}

// The links that directly decide where an entry is, and the entries that may take it over.
data Influences { links: List<Item>, takers: List<Item> }

fn Chart.influences(edit self, item: Item) -> edit Influences fails Maze {
  if not @known_influences.has(item) {
    found = @find_influences(item)
    @known_influences[item] = found
  }

  @known_influences[item]
}

fn Chart.find_influences(edit self, item: Item) -> Influences {
  course = @course(item)
  var links = Set<Item>(), takers = Set<Item>()
  for place in course.passed { links.extend(listed(@links, place)) }
  for spot in course.spots {
    var neighbors = listed(@files, spot) + listed(@links, spot)
    if @entry(item).kind == :file { neighbors.extend(listed(@passers, spot)) }
    takers.extend(neighbors.filter(other => @replaces(other, item) and @may_join(other, item)))

    // Which of such links are called loops depends on the round in which `lay_out` stops, and any
    // other link can put that off.
    if @entry(item).kind == :link and @restless.has(spot) {
      for _, others in @links { links.extend(others) }
    }
  }

  Influences { links: links.keys(), takers: takers.keys() }
}

fn listed(items: Map<Place, List<Item>>, place: Place) -> [Item] { items.get(place) else [] }

// The places from which `next` can be followed forever.
fn leading_to_rings(next: Map<Place, List<Place>>) -> Set<Place> {
  places = next.keys()
  all = List.filled_by(places.size, at => at)
  positions = Map.of(all, at => (places[at], at))
  leads = Graph.of_lists(places.map(place => next[place].filter_map(other => positions.get(other))))
  rings = leads.strongly_connected_components()
  is_endless = leads.ancestors(all.map(at => leads.is_on_cycle(rings, at)))
  Set.of(places.filter(place => is_endless[positions[place]]))
}
