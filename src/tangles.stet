// Splits an upgrade into tangles, each of which can be settled without the rest. README.md calls a
// tangle a group of steps.
//
// A subject's problems can be settled by trying the orders of just the steps that the chart says it
// depends on, with just the entries that it depends on.
//
// Whether two links agree also depends on those that their targets may follow. These are only
// brought in once the two are seen to meet, so links that never do entangle nothing more.
import ./chart { Chart, Item, Need, items_in, steps_in }
import ./manifest { Release }
import ./orders { Schedule }
import ./plans { Upgrade }
import ./problems { Problem }
import ./reach { Maze }
import ./start { start_order }
import ./subjects { Subject, is_between_links, subject_of }
import ./timeline { Origin, Piece, Timeline }

// Which problems a tangle has enough steps and entries to find. It may seem to show others too.
pub type Scope =
  | everything
  | only(Set<Subject>)      // shows when two packages' links meet, but not whether they agree
  | links_in(Set<Subject>)  // just the problems between two packages' links

pub fn Scope.covers(self, problem: Problem) -> Bool {
  match self {
    :everything => true
    :only(subjects) => subjects.has(subject_of(problem))
    :links_in(subjects) => is_between_links(problem) and subjects.has(subject_of(problem))
  }
}

// It takes one of the `link_tangles` to settle the problem.
pub fn Scope.defers(self, problem: Problem) -> Bool {
  self is :only(_) and is_between_links(problem)
}

// All the steps and entries that bear on the problems in `scope`. The start's pieces are in order
// of arrival.
pub data Tangle { scope: Scope, steps: List<Int>, pieces: List<Piece> }

pub type Split {
  // Each problem that a step can bring about is in the scope of one of these, unless the step only
  // changes whether two links agree.
  pub readonly tangles: List<Tangle>,
  chart: Chart?,  // none for a maze
}

pub fn Split.of(upgrade: Upgrade, schedule: Schedule) -> Split {
  Split.charted(upgrade, schedule) catch Maze(_) {
    steps = upgrade.positions().values()
    Split {
      tangles: [Tangle { scope: :everything, steps, pieces: members_of(upgrade) }],
      chart: none,
    }
  }
}

fn Split.charted(upgrade: Upgrade, schedule: Schedule) -> Split {
  var chart = Chart.of(members_of(upgrade), Timeline.of(upgrade, schedule))
  found = chart.subjects()
  tangles = gather(edit chart, found, subjects => Scope.only(subjects))
  Split { tangles, chart }
}

// The tangles that settle whether links agree, given the subjects in which some are known to meet.
pub fn Split.link_tangles(edit self, met: Set<Subject>) -> List<Tangle> {
  edit chart = @chart else return []
  {
    found = Map.of(met.keys(), subject => (subject, chart.with_deciders(subject)))
    gather(edit chart, found, subjects => Scope.links_in(subjects))
  } catch Maze(_) {
    panic("charting followed the same paths")
  }
}

// Subjects that depend on the same steps share a tangle.
fn gather(
  edit chart: Chart,
  found: Map<Subject, Set<Need>>,
  scope_of: fn(Set<Subject>) -> Scope,
) -> List<Tangle> {
  var by_steps = Map<List<Int>, (Set<Subject>, Set<Item>)>()
  for subject, direct in found {
    needs = chart.with_influences(direct)
    steps = steps_in(needs)
    if steps.is_empty() { continue }

    edit gathered = by_steps.get_or_insert(steps, (Set(), Set()))
    gathered.0.add(subject)
    gathered.1.extend(items_in(needs))
  }

  by_steps.map((steps, (subjects, items)) => {
    Tangle { scope: scope_of(subjects), steps, pieces: chart.pieces(items) }
  })
}

// Every release that takes part in the upgrade, with all its entries.
fn members_of(upgrade: Upgrade) -> List<Piece> {
  var members = List<Piece>()
  for at, release in start_order(upgrade.start) { members.push(whole(release, :start(at + 1))) }
  for at, step in upgrade.steps {
    if step is :install(release) { members.push(whole(release, :step(at))) }
  }

  members
}

fn whole(release: Frozen<Release>, origin: Origin) -> Piece {
  Piece { release, origin, entries: List.filled_by(release.entries.size, at => at) }
}
