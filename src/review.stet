// Finds the problems that any possible order of an upgrade has, and the best steps to show each by.
import ./excerpt { Excerpt }
import ./orders { Impasse, Schedule }
import ./plans { Upgrade }
import ./problems { Problem, report_order }
import ./rules { Stake }
import ./subjects { Subject, is_between_links, subject_of }
import ./tangles { Split, Tangle }
import ./trial { Trial }
import ./walk { Walker, walk }

// Seven steps that may come in any order have this many beginnings, counting the empty one.
const max_beginnings = 13_700

// A tangle with more is undecided, and is only worth this much: its entries, times the beginnings
// tried.
const max_undecided_work = 50_000

// A sequence of these steps reports the problem at its last one.
pub data Sighting { steps: List<Int>, problem: Problem }

pub type Coverage =
  | complete
  | impossible(Impasse)
  | undecided(names: List<Text>)  // of the packages whose steps have too many orders

pub data Review { sightings: List<Sighting>, coverage: Coverage }

pub fn Review.has_failed(self) -> Bool {
  claim result
    == (@coverage is :impossible(_) | :undecided(_)
      or any sighting in @sightings { sighting.problem is :clash(_) | :link_loop(_) })

  @coverage is not :complete or @sightings.any(sighting => not sighting.problem.is_warning())
}

// A tangle with more than `limit` beginnings is undecided.
pub fn review(upgrade: Upgrade, limit: Int = max_beginnings) -> Review {
  var best = Best {}
  for finding in walk(upgrade.sequence([])).findings { best.offer([], finding.problem) }
  coverage = search(upgrade, limit, edit best) catch impasse { Coverage.impossible(impasse) }
  redo_searches(upgrade, edit best)
  Review { sightings: best.ranked(), coverage }
}

type Leftovers {
  deferred: Set<Subject> = Set(),  // where two packages' links meet
  first_meetings: Best = Best {},  // of such links, taken as clashes whether or not they agree
  undecided: Set<Int> = Set(),     // the steps of the tangles that have too many orders
}

fn Leftovers.defer(edit self, sighting: Sighting, is_settled: Bool) {
  @deferred.add(subject_of(sighting.problem))
  if is_settled and sighting.problem is :clash(met) | :shared_link(met) {
    @first_meetings.offer(sighting.steps, :clash(met))
  }
}

// Its two links meet after no better steps, so no beginning that wasn't tried can improve on it.
fn Leftovers.is_first_meeting(self, sighting: Sighting) -> Bool {
  sighting.problem is :clash(met) | :shared_link(met)
    and @first_meetings.sightings.get(signature_of(:clash(met)))?.steps == sighting.steps
}

fn search(upgrade: Upgrade, limit: Int, edit best: Best) -> Coverage {
  schedule = Schedule.of(upgrade)
  var split = Split.of(upgrade, schedule), left = Leftovers {}

  // Links that meet at the start may agree or not after a step of neither package.
  for _, sighting in best.sightings {
    if is_between_links(sighting.problem) { left.deferred.add(subject_of(sighting.problem)) }
  }

  for tangle in split.tangles {
    try_orders(upgrade, schedule, tangle, limit, edit best, edit left)
  }

  for tangle in split.link_tangles(left.deferred) {
    try_orders(upgrade, schedule, tangle, limit, edit best, edit left)
  }

  if left.undecided.is_empty() { return :complete }
  :undecided(left.undecided.map(step => "{upgrade.steps[step].name()}").sorted())
}

// Tries each beginning of the tangle's steps. If there are too many, it tries the shortest, and
// keeps what those settle.
fn try_orders(
  upgrade: Upgrade,
  schedule: Schedule,
  tangle: Tangle,
  limit: Int,
  edit best: Best,
  edit left: Leftovers,
) {
  own = schedule.among(tangle.steps)
  cutoff = find_cutoff(own, tangle, limit)
  excerpt = Excerpt.of(upgrade, tangle.pieces)

  // In the whole upgrade, any beginning that isn't tried is longer than this.
  var horizon = upgrade.steps.size
  var found = Best {}, waiting: List<(Trial, List<Int>)> = [(excerpt.begin(), [])]
  while waiting.pop() is some((before, taken)) {
    if taken.size == cutoff {
      horizon = min(horizon, whole_beginning(schedule, tangle, taken).size)
      continue
    }

    for next in own.next_steps(taken) {
      longer = (copy taken) + [next]
      var trial = copy before
      var problems = trial.advance(excerpt.step(tangle.steps[next]))
      problems.retain(problem => tangle.scope.covers(problem))
      if not problems.is_empty() {
        steps = whole_beginning(schedule, tangle, longer)
        for problem in problems { found.offer(steps, excerpt.restore(problem, steps)) }
      }

      waiting.push((trial, longer))
    }
  }

  for _, sighting in found.sightings {
    is_settled = sighting.steps.size <= horizon
    if tangle.scope.defers(sighting.problem) {
      left.defer(sighting, is_settled)
    } else if is_settled or left.is_first_meeting(sighting) {
      best.offer(sighting.steps, sighting.problem)
    }
  }

  if cutoff is not none { left.undecided.extend(tangle.steps) }
}

// The length of the longest beginnings to try, unless they all can be.
fn find_cutoff(own: Schedule, tangle: Tangle, limit: Int) -> Int? {
  if own.cutoff(limit) is none { return none }
  entries = tangle.pieces.sum(piece => piece.entries.size)
  own.cutoff(min(limit, max_undecided_work / entries))
    else panic("it has too many for a higher limit")
}

fn whole_beginning(schedule: Schedule, tangle: Tangle, taken: [Int]) -> List<Int> {
  schedule.beginning_with(taken.map(at => tangle.steps[at]))
}

// A search for links can end differently when it has more to choose from, so such a problem is
// explained again with the whole upgrade.
fn redo_searches(upgrade: Upgrade, edit best: Best) {
  searched = best.sightings.filter_map((_, sighting) => {
    if sighting.problem is :clash(met) and met.needed_search { copy sighting.steps } else { none }
  })

  if searched.is_empty() { return }
  var walker = Walker.new(upgrade.start)
  for steps in Set.of(searched) {
    for finding in reverse walker.walk(upgrade.sequence(steps)).findings {
      edit sighting = best.sightings.get(signature_of(finding.problem)) else continue
      if sighting.steps == steps { sighting.problem = finding.problem }
    }
  }
}

// The best sighting so far of each problem.
type Best { sightings: Map<Signature, Sighting> = Map() }

fn Best.offer(edit self, steps: [Int], problem: Problem) {
  signature = signature_of(problem)
  if @sightings.get(signature) is some(known) and rank(known.steps) <= rank(steps) { return }
  @sightings[signature] = Sighting { steps, problem }
}

fn Best.ranked(self) -> List<Sighting> {
  @sightings.values().sorted_by(sighting => (rank(sighting.steps), report_order(sighting.problem)))
}

// Shorter beginnings come first, and then those whose first differing step is written earlier.
fn rank(steps: [Int]) -> (Int, [Int]) { (steps.size, steps) }

// What makes a problem the same one from order to order. It goes by paths and releases, since each
// order has places and arrivals of its own.
type Signature =
  | clash(Text, Sides)
  | overlap(Text, Sides)
  | shared_link(Text, Sides)
  | link_loop(Side)

type Sides = (Side, Side)
type Side = (Text, Int)  // a release's label, and one of its entries

fn signature_of(problem: Problem) -> Signature {
  match problem {
    :clash(met) => :clash(met.path, sides(met.earlier.stake, met.later.stake))
    :overlap(met) => :overlap(met.path, sides(met.earlier.stake, met.later.stake))
    :shared_link(met) => :shared_link(met.path, sides(met.earlier.stake, met.later.stake))
    :link_loop(link) => :link_loop(side(link))
  }
}

fn sides(a: Stake, b: Stake) -> Sides {
  (first, second) = (side(a), side(b))
  if first <= second { (first, second) } else { (second, first) }
}

fn side(stake: Stake) -> Side { (stake.release.label(), stake.entry) }
