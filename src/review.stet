// Finds the problems that any possible order of an upgrade has, and the best steps to show each by.
//
// There are far too many orders to try, so the work is cut down like this:
// 1. The schedule (orders.stet) says which steps have to wait for which.
// 2. The chart (chart.stet) says where every entry may be in any order. From that it lists the
//    subjects, which are where problems may arise, and the steps and entries that each depends on.
// 3. Subjects that depend on the same steps form a tangle (tangles.stet), which README.md calls a
//    group. The tangle's scope is those subjects, and its pieces are the releases that take part,
//    with just the entries that matter.
// 4. The excerpt (excerpt.stet) is a small upgrade that's made of the pieces. The search
//    (search.stet) tries every order of it, and keeps the problems that are in the scope.
// 5. This module decides which of those are settled. Where two packages' links were seen to meet,
//    it does 3 and 4 again, with the links that decide whether they agree.
import ./orders { Impasse, Schedule }
import ./plans { Upgrade }
import ./search { Attempt, try_orders }
import ./sightings { Best, Encounter, Sighting, encounter_of, rank, signature_of }
import ./subjects { Subject, is_between_links, subject_of }
import ./tangles { Split, Tangle }
import ./walk { Walker, walk }

// Seven steps that may come in any order have this many beginnings, counting the empty one.
const max_beginnings = 13_700

pub type Coverage =
  | complete
  | impossible(Impasse)
  | undecided(names: List<Text>)  // of the packages whose steps have too many orders

pub data Review { sightings: List<Sighting>, coverage: Coverage }

pub fn Review.has_failed(self) -> Bool {
  claim result
    == (@coverage is :impossible(_) | :undecided(_)
      or any sighting in @sightings { sighting.problem is :clash(_) | :link_loop(_) })

  @coverage is not :complete or @sightings.any(sighting => not sighting.problem.is_warning())
}

// A tangle with more than `limit` beginnings is undecided.
pub fn review(upgrade: Upgrade, limit: Int = max_beginnings) -> Review {
  var evidence = Evidence {}
  evidence.add_start(upgrade)
  coverage = evidence.try_tangles(upgrade, limit) catch impasse { Coverage.impossible(impasse) }
  redo_link_searches(upgrade, edit evidence.best)
  Review { sightings: evidence.best.ranked(), coverage }
}

// What has been learned from the start, and from the tangles that have been tried so far.
type Evidence {
  best: Best = Best {},  // the problems that are settled, and will be reported

  // Where two packages' links meet. It takes a second tangle to say whether they agree.
  deferred: Set<Subject> = Set(),

  // The best steps after which two such links meet at all, where that's settled.
  first_meetings: Map<Encounter, List<Int>> = Map(),

  undecided: Set<Int> = Set(),  // the steps of the tangles that have too many orders
}

fn Evidence.add_start(edit self, upgrade: Upgrade) {
  for finding in walk(upgrade.sequence([])).findings { @best.offer([], finding.problem) }
}

fn Evidence.try_tangles(edit self, upgrade: Upgrade, limit: Int) -> Coverage {
  schedule = Schedule.of(upgrade)
  var split = Split.of(upgrade, schedule)

  // Links that meet at the start may agree or not after a step of neither package.
  for _, sighting in @best.sightings {
    if is_between_links(sighting.problem) { @deferred.add(subject_of(sighting.problem)) }
  }

  for tangle in split.tangles {
    @add_attempt(tangle, try_orders(upgrade, schedule, tangle, limit))
  }

  for tangle in split.link_tangles(@deferred) {
    @add_attempt(tangle, try_orders(upgrade, schedule, tangle, limit))
  }

  if @undecided.is_empty() { return :complete }
  :undecided(@undecided.map(step => "{upgrade.steps[step].name()}").sorted())
}

// Keeps what's settled, and defers what the tangle can't judge. The rest is dropped, since its
// steps may not be the best.
fn Evidence.add_attempt(edit self, tangle: Tangle, attempt: Attempt) {
  for _, sighting in attempt.found.sightings {
    if tangle.scope.defers(sighting.problem) {
      @deferred.add(subject_of(sighting.problem))
      if attempt.settles(sighting) { @add_first_meeting(sighting) }
    } else if attempt.settles(sighting) or @is_first_meeting(sighting) {
      @best.offer(sighting.steps, sighting.problem)
    }
  }

  if not attempt.is_complete { @undecided.extend(tangle.steps) }
}

fn Evidence.add_first_meeting(edit self, sighting: Sighting) {
  (:clash(met) | :shared_link(met)) = sighting.problem else panic("only links are deferred")
  encounter = encounter_of(met)
  if @first_meetings.get(encounter) is some(known) and rank(known) <= rank(sighting.steps) {
    return
  }

  @first_meetings[encounter] = sighting.steps
}

// Its two links meet after no better steps, so no beginning that wasn't tried can improve on it.
fn Evidence.is_first_meeting(self, sighting: Sighting) -> Bool {
  sighting.problem is :clash(met) | :shared_link(met)
    and @first_meetings.get(encounter_of(met)) == sighting.steps
}

// A search for links can end differently when it has more to choose from, so such a problem is
// explained again with the whole upgrade.
fn redo_link_searches(upgrade: Upgrade, edit best: Best) {
  searched = best.sightings.filter_map((_, sighting) => {
    if sighting.problem is :clash(met) and met.needed_search { copy sighting.steps } else { none }
  })

  if searched.is_empty() { return }
  var walker = Walker.new(upgrade.start)
  for steps in Set.of(searched) {
    for finding in reverse walker.walk(upgrade.sequence(steps)).findings {
      edit sighting = best.sightings.get(signature_of(finding.problem)) else continue
      if sighting.steps == steps { sighting.problem = finding.problem }
    }
  }
}
