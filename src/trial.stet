// Takes an upgrade's steps one at a time, in a form that can be copied to try several next steps.
import ./machine { Machine }
import ./manifest { Release }
import ./plans { Step }
import ./problems { Identity, Problem, survey }

// Unlike a walk, it keeps no history, and leaves it to the caller to avoid conflicts.
pub type Trial {
  machine: Machine,
  present: Set<Identity> = Set(),  // the problems after the last step
}

// `start` is in order of arrival.
pub fn Trial.new(start: [Frozen<Release>]) -> Trial {
  var trial = Trial { machine: Machine.new() }
  for release in start { trial.machine.install(release) }
  _ = trial.settle()
  trial
}

// Returns the problems that a sequence would report at this step.
pub fn Trial.advance(edit self, step: Step) -> List<Problem> {
  @machine.take_step(step)
  @settle()
}

fn Trial.settle(edit self) -> List<Problem> {
  @machine.settle()
  (present, fresh) = survey(edit @machine, identity => @present.has(identity))
  @present = present
  fresh.map(((_, problem)) => problem)
}
