// clashcheck FILE...
import cli
import io
import system
import ./plans { Checks, InvalidInput, Plan, Source, agree_on_starts }
import ./report { report, report_upgrade }
import ./review { review }
import ./walk { Walker }

// Reports files that two packages would both claim during an upgrade.
//
// Exits with 0 if all is well, 1 for a clash, a link loop or a check that's
// impossible or undecided, and 2 for input that's wrong or can't be read.
data Options {
  files: Files,  // manifests, installations, sequences and upgrades, or - for standard input
}

type Files = List<cli.FileOrDash> where it.size > 0

Options is cli.Cli { files as "FILE" }

fn read_source(file: cli.FileOrDash) -> Source {
  reader = io.reader_or_stdin(file.path())
  Source { name: file.text(), contents: reader.read_all() }
}

spec fn are_walked(plans: [Plan], positions: [Int]) -> Bool {
  every at in positions {
    plans.get(at) is some(plan) and Walker.walk(_, plan) returned _
  }
}

// Returns how many failed. Plans with one start are walked together, so that only one machine is
// held at a time, and a report then waits for those that come before it in the input.
fn check_plans(plans: [Plan]) -> Int {
  proved require agree_on_starts(plans)

  // Each plan is walked, and nothing else is.
  claim if succeeds {
    every plan in plans { Walker.walk(_, plan) returned _ }
  }

  claim before Walker.walk(_, plan) { plans.has(plan) }

  claim if succeeds {
    result >= 0
      and (result == 0) == every Walker.walk(_, _) returned outcome { not outcome.has_failed() }
  }

  claim if succeeds { io.write_stdout never failed }

  var failed = 0, written = 0, waiting = Map<Int, Text>()
  batches = List.filled_by(plans.size, at => at).group_by(at => plans[at].installation)
  prove every at, plan in plans {
    batches.get(plan.installation) is some(batch) and batch.has(at)
  }

  spec var walked: [Int] = []
  for _, batch in batches {
    invariant are_walked(plans, walked)
    invariant every name, other in batches {
      _rest.has(name) or every at in other { walked.has(at) }
    }

    spec earlier = walked
    var walker = Walker.new(plans[batch[0]].start)
    for done, at in batch {
      invariant are_walked(plans, walked) and walked == earlier + batch[..done]

      spec walked = walked + [at]
      outcome = walker.walk(plans[at])
      if outcome.has_failed() { failed += 1 }
      waiting[at] = report(plans[at], outcome)
      while waiting.swap_remove(written) is some(text) {
        io.write_stdout(text)
        written += 1
      }
    }
  }

  failed
}

// Returns true if every check passed.
fn check_all(all: Checks) -> Bool {
  proved require agree_on_starts(all.plans)

  // The plans are always checked, so it can only return false if one of them or an upgrade failed.
  claim if succeeds { check_plans(all.plans) returned _ }
  claim if succeeds {
    result
      == (check_plans(all.plans) returned 0
        and every upgrade in all.upgrades { not review(upgrade).has_failed() })
  }

  claim if succeeds { io.write_stdout never failed }

  var failed = check_plans(all.plans)
  for upgrade in all.upgrades {
    found = review(upgrade)
    if found.has_failed() { failed += 1 }
    io.write_stdout(report_upgrade(upgrade, found))
  }

  io.write_stdout("{all.plans.size + all.upgrades.size} checked, {failed} failed\n")
  failed == 0
}

fn main() -> u8 {
  // Nothing is reported unless all the input was read, and no mistake was found in it.
  claim before check_all(all) {
    last plans.load returned loaded
      and identical(loaded, all)
      and io.reader_or_stdin never failed
      and io.Reader.read_all never failed
  }

  // It exits with 0 only if every check passed. --help counts as a failure of `cli.read`.
  claim if result == 0 { check_all returned true or cli.read failed _ }

  options = cli.read<Options>("clashcheck") catch e { return cli.report(e) }
  all = plans.load(options.files.map(file => read_source(file))) catch e {
    return match e {
      io.Error(unread) => io.report(2, "clashcheck: {unread}")
      InvalidInput(invalid) => io.report(2, "clashcheck: {system.unquoted_line(invalid.message)}")
    }
  }

  has_passed = check_all(all) catch e { return io.report(3, "clashcheck: output was lost: {e}") }
  if has_passed { 0 } else { 1 }
}
