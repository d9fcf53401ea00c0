// Tries the orders of one tangle's steps.
import ./excerpt { Excerpt }
import ./orders { Schedule }
import ./plans { Upgrade }
import ./sightings { Best, Sighting }
import ./tangles { Tangle }
import ./trial { Trial }

// A tangle with too many beginnings is only worth this much: its entries, times the beginnings
// tried.
const max_undecided_work = 50_000

// The problems in a tangle's scope, each with the best steps that were tried.
pub type Attempt {
  pub readonly found: Best,
  pub readonly is_complete: Bool,  // every beginning was tried
  horizon: Int,  // in the whole upgrade, any beginning that wasn't tried is longer than this
}

// No beginning that wasn't tried could show the problem by better steps.
pub fn Attempt.settles(self, sighting: Sighting) -> Bool { sighting.steps.size <= @horizon }

// Tries each beginning of the tangle's steps. If there are more than `limit`, it tries the
// shortest.
pub fn try_orders(upgrade: Upgrade, schedule: Schedule, tangle: Tangle, limit: Int) -> Attempt {
  own = schedule.among(tangle.steps)
  cutoff = find_cutoff(own, tangle, limit)
  excerpt = Excerpt.of(upgrade, tangle.pieces)
  var horizon = upgrade.steps.size
  var found = Best {}, waiting: List<(Trial, List<Int>)> = [(excerpt.begin(), [])]
  while waiting.pop() is some((before, taken)) {
    if taken.size == cutoff {
      horizon = min(horizon, whole_beginning(schedule, tangle, taken).size)
      continue
    }

    for next in own.next_steps(taken) {
      longer = (copy taken) + [next]
      var trial = copy before
      var problems = trial.advance(excerpt.step(tangle.steps[next]))
      problems.retain(problem => tangle.scope.covers(problem))
      if not problems.is_empty() {
        steps = whole_beginning(schedule, tangle, longer)
        for problem in problems { found.offer(steps, excerpt.restore(problem, steps)) }
      }

      waiting.push((trial, longer))
    }
  }

  Attempt { found, is_complete: cutoff is none, horizon }
}

// The length of the longest beginnings to try, unless they all can be.
fn find_cutoff(own: Schedule, tangle: Tangle, limit: Int) -> Int? {
  if own.cutoff(limit) is none { return none }
  entries = tangle.pieces.sum(piece => piece.entries.size)
  own.cutoff(min(limit, max_undecided_work / entries))
    else panic("it has too many for a higher limit")
}

fn whole_beginning(schedule: Schedule, tangle: Tangle, taken: [Int]) -> List<Int> {
  schedule.beginning_with(taken.map(at => tangle.steps[at]))
}
