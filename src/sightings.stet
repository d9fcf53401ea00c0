// Keeps the best steps to show each of an upgrade's problems by, out of all the orders that have
// it.
import ./problems { Meeting, Problem, report_order }
import ./rules { Stake }

// A sequence of these steps reports the problem at its last one.
pub data Sighting { steps: List<Int>, problem: Problem }

// The best sighting so far of each problem.
pub data Best { sightings: Map<Signature, Sighting> = Map() }

pub fn Best.offer(edit self, steps: [Int], problem: Problem) {
  signature = signature_of(problem)
  if @sightings.get(signature) is some(known) and rank(known.steps) <= rank(steps) { return }
  @sightings[signature] = Sighting { steps, problem }
}

pub fn Best.ranked(self) -> List<Sighting> {
  @sightings.values().sorted_by(sighting => (rank(sighting.steps), report_order(sighting.problem)))
}

// Shorter beginnings come first, and then those whose first differing step is written earlier.
pub fn rank(steps: [Int]) -> (Int, [Int]) { (steps.size, steps) }

// What makes a problem the same one from order to order. It goes by paths and releases, since each
// order has places and arrivals of its own.
pub type Signature =
  | clash(Encounter)
  | overlap(Encounter)
  | shared_link(Encounter)
  | link_loop(Side)

// Two entries in one place, whichever came first and whatever is made of that.
pub data Encounter { path: Text, sides: (Side, Side) }

pub type Side = (Text, Int)  // a release's label, and one of its entries

pub fn signature_of(problem: Problem) -> Signature {
  match problem {
    :clash(met) => :clash(encounter_of(met))
    :overlap(met) => :overlap(encounter_of(met))
    :shared_link(met) => :shared_link(encounter_of(met))
    :link_loop(link) => :link_loop(side(link))
  }
}

pub fn encounter_of(met: Meeting) -> Encounter {
  (a, b) = (side(met.earlier.stake), side(met.later.stake))
  Encounter { path: met.path, sides: if a <= b { (a, b) } else { (b, a) } }
}

fn side(stake: Stake) -> Side { (stake.release.label(), stake.entry) }
