// Finds what's wrong with a machine after a step, and explains each problem for the report.
part proofs/problems

import ./destinations { Destinations }
import ./machine { Collision, Machine }
import ./manifest { Kind }
import ./places { Place }
import ./rules { Stake }

// One side of a collision, and the links that its path goes through.
pub data Party { stake: Stake, links: List<Stake> }

// If a package clashes with itself, `diversions` has the entry that's sent there, and the other
// packages' links that send it. If both entries are, it has the later one only to name more links.
pub data Meeting {
  path: Text,
  earlier: Party,
  later: Party,
  diversions: List<Party>,
  needed_search: Bool,  // for links that aren't on a diverted entry's path
}

pub type Problem =
  | clash(Meeting)
  | overlap(Meeting)      // both sides are the same package
  | shared_link(Meeting)  // two packages' links, which lead to one place
  | link_loop(Stake)

pub fn Problem.is_warning(self) -> Bool { self is :overlap(_) | :shared_link(_) }

// Within a step, problems are listed by path.
pub fn report_order(problem: Problem) -> (Str, (Int, Int, Int), (Int, Int, Int)) {
  match problem {
    :clash(meeting) | :overlap(meeting) | :shared_link(meeting) => {
      (meeting.path, meeting.earlier.stake.seniority(), meeting.later.stake.seniority())
    }
    :link_loop(link) => (link.source().path, link.seniority(), link.seniority())
  }
}

// It names both sides, and it's a clash if they're of different packages, unless both are links.
pub spec fn Problem.is_about(self, collision: Collision) -> Bool {
  self is :clash(meeting) | :overlap(meeting) | :shared_link(meeting)
    and is_same(meeting.earlier.stake, collision.earlier)
    and is_same(meeting.later.stake, collision.later)
    and (self is not :overlap(_) or collision.earlier.arrival == collision.later.arrival)
    and (self is not :shared_link(_) or are_links_of_two(collision.earlier, collision.later))
}

// A clash goes on though a link changes whether its directory is sent.
spec fn is_same(a: Stake, b: Stake) -> Bool { a.release == b.release and id_of(a) == id_of(b) }

spec fn are_links_of_two(earlier: Stake, later: Stake) -> Bool {
  earlier.arrival != later.arrival and earlier.kind() is :link and later.kind() is :link
}

pub spec fn Problem.is_real(self, machine: Machine) -> Bool {
  if self is :link_loop(link) { return machine.loops(link) }
  any collision: Collision { machine.collides(collision) and @is_about(collision) }
}

// What makes a problem the same one from step to step.
pub type Identity = collision(Place, StakeId, StakeId, Cause) | link_loop(StakeId)
pub data StakeId { arrival: Int, entry: Int, kind: Kind }

pub fn id_of(stake: Stake) -> StakeId {
  StakeId { arrival: stake.arrival, entry: stake.entry, kind: stake.kind() }
}

// Returns the identities of all the machine's problems, and explains those that aren't known yet.
pub fn survey(
  edit machine: Machine,
  is_known: fn(Identity) -> Bool,
) -> (Set<Identity>, List<(Identity, Problem)>) {
  proved require machine.is_settled()
  claim machine.has_regained_nothing_since(old machine)
    and identical(machine.releases, old machine.releases)
  claim has_all(result.0, old machine)
  claim every identity in result.0 {
    is_owned(identity, old machine)
      and (is_known(identity) or any item in result.1 { item.0 == identity })
  }

  claim every (identity, problem) in result.1 {
    is_current(identity, problem, old machine) and problem.is_real(old machine)
  }

  var present = Set<Identity>(), fresh = List<(Identity, Problem)>()
  (collisions, loops) = (machine.collisions(), machine.looping_links())
  present.reserve(collisions.size + loops.size)
  destinations = machine.destinations()
  for at, collision in collisions {
    invariant machine.has_regained_nothing_since(old machine)
      and identical(machine.releases, old machine.releases)
    invariant every done in collisions[..at] {
      any identity in present { identifies(identity, done.earlier, done.later) }
    }

    invariant every identity in present {
      is_owned(identity, old machine)
        and (is_known(identity) or any item in fresh { item.0 == identity })
    }

    invariant every (identity, problem) in fresh {
      is_current(identity, problem, old machine) and problem.is_real(old machine)
    }

    cause = find_cause(edit machine, destinations, collision)
    identity =
      Identity.collision(collision.place, id_of(collision.earlier), id_of(collision.later), cause)
    present.add(identity)
    if not is_known(identity) {
      meeting = explain(edit machine, collision)
      fresh.push(
        (
          identity,
          match cause {
            :own_doing => :overlap(meeting)
            :agreeing_links => :shared_link(meeting)
            else => :clash(meeting)
          },
        )
      )
    }
  }

  spec met = present
  for at, link in loops {
    invariant every identity in met { present.has(identity) }
    invariant every done in loops[..at] { present.has(:link_loop(id_of(done))) }
    invariant every identity in present {
      is_owned(identity, old machine)
        and (is_known(identity) or any item in fresh { item.0 == identity })
    }

    invariant every (identity, problem) in fresh {
      is_current(identity, problem, old machine) and problem.is_real(old machine)
    }

    identity = Identity.link_loop(id_of(link))
    present.add(identity)
    if not is_known(identity) { fresh.push((identity, :link_loop(link))) }
  }

  // Without these two steps, the search for a proof of `has_all` is long.
  prove every collision in collisions {
    any identity in present { identifies(identity, collision.earlier, collision.later) }
  }

  prove every link in loops { present.has(:link_loop(id_of(link))) }
  fresh.sort_by(((_, problem)) => report_order(problem))
  (present, fresh)
}

// A clash takes two packages. The second may just have a link that diverts one of the first's
// entries to another.
pub type Cause =
  | two_packages
  | agreeing_links
  | diverted_file_or_link
  | diverted_directory
  | own_doing

inline fn find_cause(
  edit machine: Machine,
  destinations: Destinations,
  collision: Collision,
) -> Cause {
  if destinations.is_shared_link(collision.earlier, collision.later) { return :agreeing_links }
  if collision.earlier.arrival != collision.later.arrival { return :two_packages }
  match machine.diverted(collision).first()?.kind() {
    none => :own_doing
    some(:directory) => :diverted_directory
    some(_) => :diverted_file_or_link
  }
}

fn explain(edit machine: Machine, collision: Collision) -> Meeting {
  earlier = Party { stake: collision.earlier, links: machine.links_passed(collision.earlier) }
  later = Party { stake: collision.later, links: machine.links_passed(collision.later) }
  var diversions =
    machine.diverted(collision).map(stake => Party { stake, links: machine.links_behind(stake) })
  var needed_search = false
  for edit party in diversions {
    if party.links.is_empty() and party.stake.kind() != :directory {
      party.links = machine.search_links(party.stake)
      needed_search = true
    }
  }

  if diversions is [first, second] {
    named = Set.of((earlier.links + later.links + first.links).map(link => id_of(link)))
    if second.links.all(link => named.has(id_of(link))) { diversions.truncate(1) }
  }

  Meeting { path: machine.path(collision.place), earlier, later, diversions, needed_search }
}
