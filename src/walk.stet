// Walks a plan step by step, and notes when each problem appears and when it goes away. The
// starting installation is step 0.
import ./machine { Collision, Machine }
import ./manifest { Kind, Release }
import ./places { Place }
import ./plans { Plan }
import ./rules { Stake }

// One side of a collision, and the links that its path goes through.
pub data Party { stake: Stake, links: List<Stake> }
pub data Meeting { path: Text, earlier: Party, later: Party }

pub type Problem =
  | clash(Meeting)
  | overlap(Meeting)  // both sides are the same package
  | link_loop(Stake)

pub data Finding { problem: Problem, step: Int, mended_at: Int? = none }
pub data Conflict { step: Int, declarer: Frozen<Release>, other: Frozen<Release> }

// If there are conflicts, they're all at one step, and the walk stopped before taking it.
pub data Outcome { findings: List<Finding>, conflicts: List<Conflict> }

pub fn Outcome.has_failed(self) -> Bool {
  not @conflicts.is_empty() or @findings.any(finding => finding.problem is not :overlap(_))
}

pub fn walk(plan: Plan) -> Outcome {
  var machine = Machine.new(), history = History {}
  for step in 0..=plan.steps.size {
    if step == 0 {
      for release in rules.arrival_order(plan.start) { machine.install(release) }
    } else {
      match plan.steps[step - 1] {
        :install(release) => machine.install(release)
        :remove(name) => machine.remove(name)
      }
    }

    conflicts = rules.conflicts(machine.releases).sorted().map(((declarer, other)) => {
      Conflict { step, declarer: machine.releases[declarer], other: machine.releases[other] }
    })

    if not conflicts.is_empty() { return Outcome { findings: history.findings, conflicts } }

    machine.settle()
    history.observe(edit machine, step)
  }

  Outcome { findings: history.findings, conflicts: [] }
}

// What makes a problem the same one from step to step.
type Identity = collision(Place, StakeId, StakeId, is_clash: Bool) | link_loop(StakeId)
data StakeId { arrival: Int, entry: Int, kind: Kind }

fn id_of(stake: Stake) -> StakeId {
  StakeId { arrival: stake.arrival, entry: stake.entry, kind: stake.kind }
}

type History {
  findings: List<Finding> = [],
  open: Map<Identity, Int> = Map(),  // the positions of the findings that aren't mended yet
}

fn History.observe(edit self, edit machine: Machine, step: Int) {
  proved require machine.is_settled()

  var present = Set<Identity>(), fresh = List<(Identity, Problem)>()
  for collision in machine.collisions() {
    identity = Identity.collision(
      collision.place,
      id_of(collision.earlier),
      id_of(collision.later),
      is_clash(edit machine, collision),
    )
    present.add(identity)
    if not @open.has(identity) { fresh.push((identity, explain(edit machine, collision))) }
  }

  for link in machine.looping_links() {
    identity = Identity.link_loop(id_of(link))
    present.add(identity)
    if not @open.has(identity) { fresh.push((identity, :link_loop(link))) }
  }

  for identity, position in @open {
    if not present.has(identity) { @findings[position].mended_at = step }
  }

  @open.retain((identity, _) => present.has(identity))
  fresh.sort_by(((_, problem)) => report_order(problem))
  for (identity, problem) in take fresh {
    @open[identity] = @findings.size
    @findings.push(Finding { problem, step })
  }
}

fn explain(edit machine: Machine, collision: Collision) -> Problem {
  meeting = Meeting {
    path: machine.path(collision.place),
    earlier: Party { stake: collision.earlier, links: machine.links_passed(collision.earlier) },
    later: Party { stake: collision.later, links: machine.links_passed(collision.later) },
  }

  if is_clash(edit machine, collision) { :clash(meeting) } else { :overlap(meeting) }
}

// A clash takes two packages. The second may just have a link that stands where the first needs a
// directory, and leads to one of the first's files.
fn is_clash(edit machine: Machine, collision: Collision) -> Bool {
  collision.earlier.arrival != collision.later.arrival
    or is_diverted_directory(edit machine, collision.earlier)
    or is_diverted_directory(edit machine, collision.later)
}

fn is_diverted_directory(edit machine: Machine, stake: Stake) -> Bool {
  stake.kind == :directory
    and machine.links_passed(stake).any(link => link.arrival != stake.arrival)
}

// Within a step, problems are listed by path.
fn report_order(problem: Problem) -> (Str, (Int, Int, Int), (Int, Int, Int)) {
  match problem {
    :clash(meeting) | :overlap(meeting) => {
      (meeting.path, meeting.earlier.stake.seniority(), meeting.later.stake.seniority())
    }
    :link_loop(link) => (link.source().path, link.seniority(), link.seniority())
  }
}
