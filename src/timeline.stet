// Says which of an upgrade's releases may, or must, come before which.
import ./manifest { Release }
import ./orders { Schedule }
import ./plans { Upgrade }

// A release is either there at the start, with this arrival, or installed by this step.
pub type Origin = start(arrival: Int) | step(Int)

// Some of a release's entries, by their positions, in ascending order.
pub data Piece { release: Frozen<Release>, origin: Origin, entries: List<Int> }

pub type Timeline {
  pub readonly positions: Map<Text, Int>,  // of each package's step
  schedule: Schedule,
  known: Map<(Int, Int), Bool> = Map(),  // what `is_done_by` has answered
}

pub fn Timeline.of(upgrade: Upgrade, schedule: Schedule) -> Timeline {
  Timeline { positions: upgrade.positions(), schedule }
}

// In some possible order, the newcomer is installed while the holder is.
pub fn Timeline.may_join(edit self, newcomer: Piece, holder: Piece) -> Bool {
  match (holder.origin, newcomer.origin) {
    (:start(held), :start(new)) => held < new
    (:step(_), :start(_)) => false
    (:step(held), :step(new)) => not @is_done_by(new, held)
    (:start(_), :step(new)) => {
      leaving = @positions.get(holder.release.name) else return true
      not @is_done_by(leaving, new)
    }
  }
}

// In every possible order, the piece has been installed by the end of this step.
pub fn Timeline.has_come_by(edit self, piece: Piece, step: Int) -> Bool {
  :step(own) = piece.origin else return true
  @is_done_by(own, step)
}

fn Timeline.is_done_by(edit self, step: Int, deadline: Int) -> Bool {
  @known.get_or_insert_by((step, deadline), () => @schedule.is_done_by(step, deadline))
}
