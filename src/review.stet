// Finds the problems that any possible order of an upgrade has, and the best steps to show each by.
import ./orders { Impasse, Schedule }
import ./plans { Upgrade }
import ./rules { Stake }
import ./walk { Problem, Trial, report_order, start_order, walk }

// Seven steps that may come in any order have this many beginnings, counting the empty one.
const max_beginnings = 13_700

// A sequence of these steps reports the problem at its last one.
pub data Sighting { steps: List<Int>, problem: Problem }

pub type Coverage =
  | complete
  | impossible(Impasse)
  | undecided(names: List<Text>)  // of the packages whose steps have too many orders

pub data Review { sightings: List<Sighting>, coverage: Coverage }

pub fn Review.has_failed(self) -> Bool {
  claim result
    == (@coverage is :impossible(_) | :undecided(_)
      or any sighting in @sightings { sighting.problem is :clash(_) | :link_loop(_) })

  @coverage is not :complete or @sightings.any(sighting => sighting.problem is not :overlap(_))
}

pub fn review(upgrade: Upgrade) -> Review {
  var best = Best {}
  for finding in walk(upgrade.sequence([])).findings { best.offer([], finding.problem) }
  coverage = search(upgrade, edit best) catch impasse { Coverage.impossible(impasse) }
  Review { sightings: best.ranked(), coverage }
}

fn search(upgrade: Upgrade, edit best: Best) -> Coverage {
  schedule = Schedule.of(upgrade)
  if schedule.cutoff(max_beginnings) is not none {
    return :undecided(upgrade.steps.map(step => "{step.name()}").sorted())
  }

  var waiting: List<(Trial, List<Int>)> = [(Trial.new(start_order(upgrade.start)), [])]
  while waiting.pop() is some((before, taken)) {
    for step in schedule.next_steps(taken) {
      var trial = copy before
      steps = taken + [step]
      for problem in trial.advance(upgrade.steps[step]) { best.offer(steps, problem) }
      waiting.push((trial, steps))
    }
  }

  :complete
}

// The best sighting so far of each problem.
type Best { sightings: Map<Identity, Sighting> = Map() }

fn Best.offer(edit self, steps: [Int], problem: Problem) {
  identity = identify(problem)
  if @sightings.get(identity) is some(known) and rank(known.steps) <= rank(steps) { return }
  @sightings[identity] = Sighting { steps, problem }
}

fn Best.ranked(self) -> List<Sighting> {
  @sightings.values().sorted_by(sighting => (rank(sighting.steps), report_order(sighting.problem)))
}

// Shorter beginnings come first, and then those whose first differing step is written earlier.
fn rank(steps: [Int]) -> (Int, [Int]) { (steps.size, steps) }

// What makes a problem the same one from order to order.
type Identity = clash(Text, Sides) | overlap(Text, Sides) | link_loop(Side)
type Sides = (Side, Side)
type Side = (Text, Int)  // a release's label, and one of its entries

fn identify(problem: Problem) -> Identity {
  match problem {
    :clash(met) => :clash(met.path, sides(met.earlier.stake, met.later.stake))
    :overlap(met) => :overlap(met.path, sides(met.earlier.stake, met.later.stake))
    :link_loop(link) => :link_loop(side(link))
  }
}

fn sides(a: Stake, b: Stake) -> Sides {
  (first, second) = (side(a), side(b))
  if first <= second { (first, second) } else { (second, first) }
}

fn side(stake: Stake) -> Side { (stake.release.label(), stake.entry) }
