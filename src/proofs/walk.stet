part of walk

// Each open identity has a finding of its own, which isn't mended.
spec fn are_open(open: Map<Identity, Int>, findings: [Finding], machine: Machine) -> Bool {
  (every identity, position in open {
    findings.get(position) is some(finding)
      and finding.mended_at is none
      and is_current(identity, finding.problem, machine)
  })
    and every a, first in open {
      every b, second in open { a == b or first != second }
    }
}

// Findings have only been added or mended, and only at this step.
spec fn has_grown(findings: [Finding], earlier: [Finding], step: Int) -> Bool {
  findings.size >= earlier.size and every at, was in earlier {
    findings[at].problem == was.problem
      and findings[at].step == was.step
      and (findings[at].mended_at == was.mended_at
        or (was.mended_at is none and findings[at].mended_at is some(end) and end == step))
  }
}

proof fn reports_are_kept(findings: [Finding], earlier: [Finding], machines: [Machine]) {
  require has_grown(findings, earlier, machines.size)
  require every step, machine in machines { reports_all(earlier, step, machine) }

  claim every step, machine in machines { reports_all(findings, step, machine) }
}

proof fn open_ones_report_all(
  open: Map<Identity, Int>,
  findings: [Finding],
  present: Set<Identity>,
  machine: Machine,
  step: Int,
) {
  require are_open(open, findings, machine), has_all(present, machine)
  require every identity in present { open.has(identity) }
  require every finding in findings { finding.step <= step }
  require machine.is_settled()

  claim reports_all(findings, step, machine)

  problems_are_owned(machine)
  prove every link: Stake {
    if machine.loops(link) {
      open.get(:link_loop(id_of(link))) is some(position)
        and findings[position].spans(step)
        and findings[position].problem == :link_loop(link)
    }
  }
}

proof fn plan_is_followed(earlier: [Machine], now: Machine, plan: Plan) {
  require follow_plan(earlier, plan), now.is_settled()
  require is_asked_for(now.releases, plan, earlier), is_possible(now.releases)

  claim follow_plan(earlier + [now], plan)
}
