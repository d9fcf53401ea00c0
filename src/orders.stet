// Works out which orders of an upgrade's steps are possible.
//
// A package has at most one step. So if the start and the end are free of conflicts, the only ones
// left are between one package's new version and another's old one, and each just makes one step
// wait for another, as an `order` line does.
import graph { Graph }
import ./manifest { Release }
import ./plans { Upgrade, Wait }
import ./rules { Conflict, Installed, find_conflicts }

pub type Stage = start | end | ring

// The conflicts that leave no order possible, in the order of the report.
pub data Impasse { stage: Stage, conflicts: List<Conflict> }

// The possible orders are those in which each step comes after all that it waits for. There's one
// at least, so any beginning that keeps the waits can be continued.
pub type Schedule { awaited: List<List<Int>> }

pub fn Schedule.of(upgrade: Upgrade) -> Schedule {
  before = Map<Text, Frozen<Release>>.of(upgrade.start, release => (release.name, release))
  var after = copy before
  for step in upgrade.steps {
    match step {
      :install(release) => after[release.name] = release
      :remove(name) => after.swap_remove(name)
    }
  }

  refuse_conflicts(:start, before)
  refuse_conflicts(:end, after)

  positions = upgrade.positions()

  // Old declarers come first, and the sort below keeps them so.
  forced = conflicts_between(before, after).map(pair => {
    (pair, Wait { earlier: positions[pair.declarer.name], later: positions[pair.other.name] })
  })
    + conflicts_between(after, before).map(pair => {
      (pair, Wait { earlier: positions[pair.other.name], later: positions[pair.declarer.name] })
    })

  var awaited = List.filled(upgrade.steps.size, List<Int>())
  for wait in upgrade.waits + forced.map(((_, wait)) => wait) {
    awaited[wait.later].push(wait.earlier)
  }

  rings = Graph.of_lists(awaited).strongly_connected_components().labels
  conflicts = forced
    .filter(((_, wait)) => rings[wait.earlier] == rings[wait.later])
    .map(((pair, _)) => pair)
    .sorted_by(pair => (pair.declarer.name[..], pair.other.name[..]))
  if not conflicts.is_empty() { fail Impasse { stage: :ring, conflicts } }
  Schedule { awaited }
}

fn refuse_conflicts(stage: Stage, installed: Installed) {
  conflicts = find_conflicts(installed)
  if not conflicts.is_empty() { fail Impasse { stage, conflicts } }
}

// The conflicts that the packages of one installation declare with those of another.
fn conflicts_between(declarers: Installed, others: Installed) -> List<Conflict> {
  var found = List<Conflict>()
  for name, declarer in declarers {
    met = declarer.conflicts.filter(relation => {
      relation.name != name
        and others.get(relation.name) is some(other)
        and rules.covers(relation, other)
    })

    for other in Set<Text>.of(met.map(relation => relation.name)) {
      found.push(Conflict { declarer, other: others[other] })
    }
  }

  found
}

// The orders in which some of the steps can come, whatever the others do. In the result, a step is
// known by its position in `steps`.
pub fn Schedule.among(self, steps: [Int]) -> Schedule {
  positions = Map.of_pairs(List.filled_by(steps.size, at => (steps[at], at)))
  awaited = steps.map(step => {
    behind = graph.reachable(@awaited[step], other => {
      if positions.has(other) { List<Int>() } else { copy @awaited[other] }
    })

    behind.filter_map(other => positions.get(other))
  })

  Schedule { awaited }
}

// Whether the step is `deadline`, or comes before it in every possible order.
pub fn Schedule.is_done_by(self, step: Int, deadline: Int) -> Bool {
  graph.first_reachable([deadline], other => other == step, other => copy @awaited[other])
    is not none
}

// The steps that can come after these.
pub fn Schedule.next_steps(self, taken: [Int]) -> List<Int> {
  // None is left out, which would hide the orders that it begins.
  claim every step, awaited in @awaited {
    result.has(step) == (not taken.has(step) and every other in awaited { taken.has(other) })
  }

  done = Set.of(taken)
  List.filled_by(@awaited.size, step => step).filter(step => {
    not done.has(step) and @awaited[step].all(other => done.has(other))
  })
}

// The greatest length such that at most `limit` beginnings are that long or shorter, counting the
// empty one. It's none if there are no more than that in all.
pub fn Schedule.cutoff(self, limit: Int) -> Int? {
  var beginnings: List<List<Int>> = [[]], count = 1
  while not beginnings.is_empty() {
    for taken in replace(edit beginnings, []) {
      for step in @next_steps(taken) {
        count += 1
        if count > limit { return taken.size }
        beginnings.push(taken + [step])
      }
    }
  }

  none
}

// The shortest beginning of a possible order that takes these steps in this order, which has to be
// one that the waits allow. Among equals, it's the one whose first differing step is written
// earlier.
pub fn Schedule.beginning_with(self, steps: [Int]) -> List<Int> {
  // No step is given twice, or before one that it waits for.
  claim @is_beginning(result)

  needed = graph.reachable(steps, step => copy @awaited[step])
  var waits =
    needed.keys().flat_map(later => @awaited[later].map(earlier => Wait { earlier, later }))
  for at in 1..steps.size {
    waits.push(Wait { earlier: steps[at - 1], later: steps[at] })
  }

  var unmet = Map<Int, Int>()
  for wait in waits { unmet.increment(wait.later) }
  followers = waits.group_by(wait => wait.earlier)
  var ready = Heap.of(needed.keys().filter(step => not unmet.has(step)), (a, b) => a < b)
  var beginning = List<Int>()
  while ready.pop((a, b) => a < b) is some(step) {
    beginning.push(step)
    for wait in followers.get(step) else [] {
      unmet[wait.later] -= 1
      if unmet[wait.later] == 0 { ready.push(wait.later, (a, b) => a < b) }
    }
  }

  if beginning.size != needed.size or not @allows(beginning) {
    panic("the waits allow these steps in this order")
  }

  beginning
}

pub spec fn Schedule.is_beginning(self, steps: [Int]) -> Bool {
  every at, step in steps {
    not steps[..at].has(step)
      and @awaited.get(step) is some(awaited)
      and every other in awaited { steps[..at].has(other) }
  }
}

fn Schedule.allows(self, steps: [Int]) -> Bool {
  claim if result { @is_beginning(steps) }

  var done = Set<Int>()
  for at, step in steps {
    invariant every other: Int { done.has(other) == steps[..at].has(other) }

    if done.has(step) or not @awaited[step].all(other => done.has(other)) { return false }
    done.add(step)
  }

  true
}
