part of problems

// The identity is that of a collision between these stakes.
spec fn identifies(identity: Identity, earlier: Stake, later: Stake) -> Bool {
  identity is :collision(_, first, second, cause)
    and first == id_of(earlier)
    and second == id_of(later)
    and (cause != :own_doing or earlier.arrival == later.arrival)
    and (cause != :agreeing_links or are_links_of_two(earlier, later))
}

// The problem has this identity, and is about what the machine owns.
pub spec fn is_current(identity: Identity, problem: Problem, machine: Machine) -> Bool {
  match problem {
    :clash(meeting) | :overlap(meeting) | :shared_link(meeting) => {
      identifies(identity, meeting.earlier.stake, meeting.later.stake)
        and identity is :collision(_, _, _, cause)
        and (cause == :own_doing) == (problem is :overlap(_))
        and (cause == :agreeing_links) == (problem is :shared_link(_))
        and machine.owns(meeting.earlier.stake)
        and machine.owns(meeting.later.stake)
    }
    :link_loop(link) => identity == :link_loop(id_of(link)) and machine.owns(link)
  }
}

// `present` has an identity for each of the machine's problems.
pub spec fn has_all(present: Set<Identity>, machine: Machine) -> Bool {
  (every collision: Collision {
    if machine.collides(collision) {
      any identity in present { identifies(identity, collision.earlier, collision.later) }
    }
  })
    and every link: Stake {
      if machine.loops(link) { present.has(:link_loop(id_of(link))) }
    }
}

// The machine owns the stakes that the identity names.
spec fn is_owned(identity: Identity, machine: Machine) -> Bool {
  match identity {
    :collision(_, first, second, _) => {
      (any stake: Stake { machine.owns(stake) and id_of(stake) == first })
        and any stake: Stake { machine.owns(stake) and id_of(stake) == second }
    }
    :link_loop(id) => any stake: Stake { machine.owns(stake) and id_of(stake) == id }
  }
}
