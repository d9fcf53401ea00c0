// clashcheck FILE...
import cli
import io
import system
import ./plans { Checks, InvalidInput, Source }
import ./report { report, report_upgrade }
import ./review { review }
import ./walk { walk }

// Reports files that two packages would both claim during an upgrade.
//
// Exits with 0 if all is well, 1 for a clash, a link loop or a check that's
// impossible or undecided, and 2 for input that's wrong or can't be read.
data Options {
  files: Files,  // manifests, installations, sequences and upgrades, or - for standard input
}

type Files = List<cli.FileOrDash> where it.size > 0

Options is cli.Cli { files as "FILE" }

fn read_source(file: cli.FileOrDash) -> Source {
  reader = io.reader_or_stdin(file.path())
  Source { name: file.text(), contents: reader.read_all() }
}

// Returns true if every check passed.
fn check_all(all: Checks) -> Bool {
  claim if succeeds {
    result
      == ((every plan in all.plans { not walk(plan).has_failed() })
        and every upgrade in all.upgrades { not review(upgrade).has_failed() })
  }

  claim if succeeds { io.write_stdout never failed }

  var failed = 0
  for plan in all.plans {
    outcome = walk(plan)
    if outcome.has_failed() { failed += 1 }
    io.write_stdout(report(plan, outcome))
  }

  for upgrade in all.upgrades {
    found = review(upgrade)
    if found.has_failed() { failed += 1 }
    io.write_stdout(report_upgrade(upgrade, found))
  }

  io.write_stdout("{all.plans.size + all.upgrades.size} checked, {failed} failed\n")
  failed == 0
}

fn main() -> u8 {
  // Nothing is reported unless all the input was read, and no mistake was found in it.
  claim before check_all(all) {
    last plans.load returned loaded
      and identical(loaded, all)
      and io.reader_or_stdin never failed
      and io.Reader.read_all never failed
  }

  // It exits with 0 only if every check passed. --help counts as a failure of `cli.read`.
  claim if result == 0 { check_all returned true or cli.read failed _ }

  options = cli.read<Options>("clashcheck") catch e { return cli.report(e) }
  all = plans.load(options.files.map(file => read_source(file))) catch e {
    return match e {
      io.Error(unread) => io.report(2, "clashcheck: {unread}")
      InvalidInput(invalid) => io.report(2, "clashcheck: {system.unquoted_line(invalid.message)}")
    }
  }

  has_passed = check_all(all) catch e { return io.report(3, "clashcheck: output was lost: {e}") }
  if has_passed { 0 } else { 1 }
}
