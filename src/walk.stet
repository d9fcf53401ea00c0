// Walks a plan step by step, and notes when each problem appears and when it goes away. The
// starting installation is step 0.
part proofs/walk

import ./machine { Collision, Machine, arrivals_are_unique, is_after, problems_are_owned }
import ./manifest { Release }
import ./plans { Plan }
import ./problems { Identity, Problem, has_all, id_of, is_current, survey }
import ./rules { Conflict, Installed, Stake, are_conflicts, find_conflicts, rules_out }
import ./start { start_order }

pub data Finding { problem: Problem, step: Int, mended_at: Int? = none }

// If there are conflicts, they're those of the last step, and the walk stopped before taking it.
pub data Outcome {
  findings: List<Finding>,
  conflicts: List<Conflict>,
  last_step: Int,                      // that was tried
  machines: ProofOnly<List<Machine>>,  // after each step that was taken
  wanted: ProofOnly<Installed>,        // by the last step
}

pub fn Outcome.has_failed(self) -> Bool {
  claim result
    == (@conflicts.size > 0
      or any finding in @findings { finding.problem is :clash(_) | :link_loop(_) })

  not @conflicts.is_empty() or @findings.any(finding => not finding.problem.is_warning())
}

spec fn Finding.spans(self, step: Int) -> Bool {
  @step <= step and if @mended_at is some(end) { step < end }
}

// Each of the machine's collisions and loops has a finding that spans the step.
spec fn reports_all(findings: [Finding], step: Int, machine: Machine) -> Bool {
  (every collision: Collision {
    if machine.collides(collision) {
      any finding in findings { finding.spans(step) and finding.problem.is_about(collision) }
    }
  })
    and every link: Stake {
      if machine.loops(link) {
        any finding in findings { finding.spans(step) and finding.problem == :link_loop(link) }
      }
    }
}

// `installed` is what the plan asks for at this step, given the machines after the earlier ones.
spec fn is_asked_for(installed: Installed, plan: Plan, earlier: [Machine]) -> Bool {
  if earlier.last() is some(last) {
    plan.steps.get(earlier.size - 1) is some(step) and is_after(installed, step, last.releases)
  } else {
    is_start(installed, plan.start)
  }
}

spec fn is_start(installed: Installed, start: [Frozen<Release>]) -> Bool {
  (every release in start { installed.has(release.name) })
    and every _, release in installed { start.has(release) }
}

spec fn is_possible(installed: Installed) -> Bool {
  every _, declarer in installed {
    every _, other in installed { not rules_out(declarer, other) }
  }
}

// Each machine is settled, and has the packages that the plan asks for, none of which conflict.
spec fn follow_plan(machines: [Machine], plan: Plan) -> Bool {
  every step, machine in machines {
    machine.is_settled()
      and is_asked_for(machine.releases, plan, machines[..step])
      and is_possible(machine.releases)
  }
}

pub fn walk(plan: Plan) -> Outcome {
  var walker = Walker.new(plan.start)
  walker.walk(plan)
}

// Walks any number of plans from one start, which it works out only once.
pub type Walker {
  pub readonly start: List<Frozen<Release>>,
  conflicts: List<Conflict>,  // of the start
  history: History,           // of step 0, unless there are conflicts
  checkpoint: Machine,        // after step 0
  machine: Machine,           // as the last walk left it
}
  claim @machine.has_regained_nothing_since(@checkpoint)
  claim is_start(@checkpoint.releases, @start)
  claim are_conflicts(@conflicts, @checkpoint.releases)
  claim if @conflicts.is_empty() {
    @history.machines is [first] and first.is_settled() and goes_on_from(@checkpoint, first)
  } else {
    @history.machines.is_empty()
  }

spec fn goes_on_from(machine: Machine, last: Machine) -> Bool {
  machine.has_regained_nothing_since(last) and identical(machine.releases, last.releases)
}

pub fn Walker.new(start: [Frozen<Release>]) -> Walker {
  claim terminates
  claim result.start == start

  var machine = Machine.new(), history = History {}
  install_start(edit machine, start)
  conflicts = find_conflicts(machine.releases)
  if conflicts.is_empty() {
    machine.settle()
    history.observe(edit machine, 0)
  }

  Walker { start, conflicts, history, checkpoint: machine.checkpoint(), machine }
}

pub fn Walker.walk(edit self, plan: Plan) -> Outcome {
  proved require plan.start == @start
  claim terminates  // whatever the links are
  claim @start == old @start
  claim follow_plan(result.machines, plan)

  // It takes every step, unless it stops at one that needs packages which conflict.
  claim if result.conflicts.is_empty() {
    result.machines.size == plan.steps.size + 1
  } else {
    is_asked_for(result.wanted, plan, result.machines)
      and are_conflicts(result.conflicts, result.wanted)
      and result.last_step == result.machines.size
  }

  // Each collision and loop after a step is reported, even if a later step mends it.
  claim every step, machine in result.machines { reports_all(result.findings, step, machine) }

  // Nothing else is, so there's no finding from a conflict's step on.
  claim every finding in result.findings {
    result.machines.get(finding.step) is some(machine) and finding.problem.is_real(machine)
  }

  var history = copy @history
  if not @conflicts.is_empty() { return history.outcome(0, @conflicts, @checkpoint) }

  edit machine = @machine
  machine.rewind(@checkpoint)
  for step in 1..plan.steps.size + 1 {
    invariant history.machines.size == step and follow_plan(history.machines, plan)
    invariant history.machines.last() is some(last) and goes_on_from(machine, last)
    invariant machine.has_regained_nothing_since(@checkpoint)

    machine.take_step(plan.steps[step - 1])
    conflicts = find_conflicts(machine.releases)
    if not conflicts.is_empty() { return history.outcome(step, conflicts, machine) }

    machine.settle()
    spec earlier = history.machines
    spec now = machine
    history.observe(edit machine, step)
    proof plan_is_followed(earlier, now, plan)
  }

  history.outcome(plan.steps.size, [], machine)
}

fn install_start(edit machine: Machine, start: [Frozen<Release>]) {
  proved require machine.releases.is_empty()
  claim every release in start { machine.releases.has(release.name) }
  claim every _, release in machine.releases { start.has(release) }

  order = start_order(start)
  for release in order { machine.install(release) }
}

type History {
  findings: List<Finding> = [],
  open: Map<Identity, Int> = Map(),  // the positions of the findings that aren't mended yet
  machines: ProofOnly<List<Machine>> = proof_only([]),
}
  claim if @machines.last() is some(last) {
    are_open(@open, @findings, last)
  } else {
    @open.is_empty()
  }
  claim every step, machine in @machines { reports_all(@findings, step, machine) }
  claim every finding in @findings {
    @machines.get(finding.step) is some(machine) and finding.problem.is_real(machine)
  }

fn History.outcome(
  take self,
  last_step: Int,
  take conflicts: List<Conflict>,
  machine: Machine,
) -> Outcome {
  Outcome {
    findings: @findings,
    conflicts,
    last_step,
    machines: @machines,
    wanted: proof_only(machine.releases),
  }
}

fn History.observe(edit self, edit machine: Machine, step: Int) {
  proved require machine.is_settled() and step == @machines.size
  proved require if @machines.last() is some(last) { machine.has_regained_nothing_since(last) }
  claim identical(@machines, old @machines + [old machine])
  claim machine.has_regained_nothing_since(old machine)
    and identical(machine.releases, old machine.releases)

  spec now = machine
  spec earlier = @findings
  (present, fresh) = survey(edit machine, identity => @open.has(identity))
  close(edit @findings, edit @open, present, step)
  spec closed = @findings
  proof if @machines.last() is some(last) { arrivals_are_unique(last, now) }
  prove are_open(@open, @findings, now)
  add_findings(edit @findings, edit @open, fresh, step, proof_only(now))
  proof reports_are_kept(@findings, earlier, @machines)
  proof open_ones_report_all(@open, @findings, present, now, step)
  @machines = proof_only(@machines + [now])
}

// Marks the open findings that are no longer present as mended.
fn close(
  edit findings: List<Finding>,
  edit open: Map<Identity, Int>,
  present: Set<Identity>,
  step: Int,
) {
  proved require every _, position in open {
    findings.get(position) is some(finding) and finding.mended_at is none
  }

  proved require every a, first in open {
    every b, second in open { a == b or first != second }
  }

  claim findings.size == old findings.size and has_grown(findings, old findings, step)
  claim every identity: Identity {
    open.get(identity) == if present.has(identity) { (old open).get(identity) } else { none }
  }

  claim every _, position in open { findings.get(position) == (old findings).get(position) }

  for identity, position in open {
    invariant every other, at in open {
      not present.has(other) or findings.get(at) == (old findings).get(at)
    }

    if not present.has(identity) { findings[position].mended_at = step }
  }

  open.retain((identity, _) => present.has(identity))
}

fn add_findings(
  edit findings: List<Finding>,
  edit open: Map<Identity, Int>,
  fresh: [(Identity, Problem)],
  step: Int,
  machine: ProofOnly<Machine>,
) {
  proved require are_open(open, findings, machine)
  proved require every (identity, problem) in fresh { is_current(identity, problem, machine) }
  claim are_open(open, findings, machine)
  claim findings == old findings + fresh.map(((_, problem)) => Finding { problem, step })
  claim every identity, _ in old open { open.has(identity) }
  claim every (identity, _) in fresh { open.has(identity) }

  for (identity, problem) in fresh {
    open[identity] = findings.size
    findings.push(Finding { problem, step })
  }
}
