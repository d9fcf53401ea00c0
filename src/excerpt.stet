// An upgrade that's cut down to the entries of one tangle, so that its steps are cheap to try.
import ./manifest { Release }
import ./plans { Step, Upgrade }
import ./problems { Meeting, Party, Problem }
import ./rules { Stake }
import ./timeline { Piece }
import ./trial { Trial }

pub type Excerpt {
  upgrade: read Upgrade,
  start: List<Cut> = [],             // in order of arrival
  arriving: Map<Text, Cut> = Map(),  // by name
}

// `release` has only the piece's entries.
data Cut { piece: Piece, release: Frozen<Release> }

pub fn Excerpt.of(upgrade: Upgrade, pieces: [Piece]) -> Excerpt {
  var excerpt = Excerpt { upgrade }
  for piece in pieces {
    whole = piece.release
    release = Frozen.of(Release {
      name: whole.name,
      version: whole.version,
      entries: piece.entries.map(at => whole.entries[at]),
      replacements: whole.replacements,
    })

    match piece.origin {
      :start(_) => excerpt.start.push(Cut { piece, release })
      :step(_) => excerpt.arriving[whole.name] = Cut { piece, release }
    }
  }

  excerpt
}

pub fn Excerpt.begin(self) -> Trial { Trial.new(@start.map(cut => cut.release)) }

// If nothing of the new version is left, the step only removes the old one.
pub fn Excerpt.step(self, step: Int) -> Step {
  name = @upgrade.steps[step].name()
  if @arriving.get(name) is some(cut) { :install(cut.release) } else { :remove(name) }
}

// Puts one of the excerpt's problems as a sequence of these steps of the whole upgrade has it.
pub fn Excerpt.restore(self, problem: Problem, steps: [Int]) -> Problem {
  match problem {
    :clash(met) => :clash(@restore_meeting(met, steps))
    :overlap(met) => :overlap(@restore_meeting(met, steps))
    :shared_link(met) => :shared_link(@restore_meeting(met, steps))
    :link_loop(link) => :link_loop(@restore_stake(link, steps))
  }
}

fn Excerpt.restore_meeting(self, met: Meeting, steps: [Int]) -> Meeting {
  Meeting {
    ..met,
    earlier: @restore_party(met.earlier, steps),
    later: @restore_party(met.later, steps),
    diversions: met.diversions.map(party => @restore_party(party, steps)),
  }
}

fn Excerpt.restore_party(self, party: Party, steps: [Int]) -> Party {
  Party {
    stake: @restore_stake(party.stake, steps),
    links: party.links.map(link => @restore_stake(link, steps)),
  }
}

fn Excerpt.restore_stake(self, stake: Stake, steps: [Int]) -> Stake {
  piece = (@start.get(stake.arrival - 1) else @arriving[stake.release.name]).piece
  arrival = match piece.origin {
    :start(number) => number
    :step(own) => {
      position = steps.find(own) else panic("it was installed by one of the steps")
      @upgrade.start.size + steps[..=position].count(step => @upgrade.steps[step] is :install(_))
    }
  }

  Stake { ..stake, release: piece.release, arrival, entry: piece.entries[stake.entry] }
}
