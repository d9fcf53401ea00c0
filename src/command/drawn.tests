// Runs the command on drawn inputs. Its whole report has to be the one that the slow model gives,
// or that the command gives for the same sequence alone.
import server/scenarios { CommandResult, run_command }
import ../main { with_tool }
import ../transcript
import ../worlds { World }

fn expect_models_report(world: World) {
  (stdout, exit_code) = transcript.expected(world)
  with_tool(() => {
    expect run_command("-", input: world.text) == CommandResult { exit_code, stdout }
  })
}

// Long sequences nearly always fail, so short ones are here to pass, and to fail in any position.
const shapes: List<List<Int>> = [[12], [12], [2, 1, 0], [0, 1, 2], []]

test "a sequence's report and exit code are those that the model gives" with scenarios {
  set_time_limit(120s)
  seed = each(0..1000)
  expect_models_report(World.from_seed(u64(seed), shapes[seed % shapes.size]))
}

test "an upgrade's report is what the model gives by trying every order" with scenarios {
  set_time_limit(120s)
  expect_models_report(World.with_upgrade(u64(each(0..1000))))
}

test "an upgrade that falls into many tangles gets the model's report" with scenarios {
  set_time_limit(120s)
  expect_models_report(World.with_sparse_upgrade(u64(each(0..200))))
}

test "where many links share a place, the report is the model's" with scenarios {
  set_time_limit(120s)
  expect_models_report(World.with_shared_links(u64(each(0..500))))
}

test "where many packages replace each other, the report is the model's" with scenarios {
  set_time_limit(120s)
  seed = u64(each(0..400))
  expect_models_report(
    if seed % 4 == 0 { World.with_split(seed, 4) } else { World.with_takeovers(seed) }
  )
}

test "where an entry moves below a shared link, the report is the model's" with scenarios {
  set_time_limit(120s)
  expect_models_report(World.with_moves(u64(each(0..100)), 3, 1))
}

test "a sequence's report is the same whatever is checked with it" with scenarios {
  set_time_limit(120s)
  seed = each(0..100)
  world = World.from_seed(u64(seed), [3, 1, 6, 0, 2, 4, 1, 3])
  blocks = world.text.split_text("sequence ").map(block => "{block}")

  // Some start from a smaller installation.
  other = "installation j\n{world.start.last_items(2).map(p => "has {p.label()}\n").join("")}"
  sequences = List.filled_by(blocks.size - 1, at => {
    block = "sequence {blocks[at + 1]}"
    if at % 3 == seed % 3 and not block.contains("remove") {
      block.replace("from i", "from j")
    } else {
      block
    }
  })

  // An installation that nothing uses would have a report of its own.
  shared = "{blocks[0]}{other}upgrade ui from i\nupgrade uj from j\n"
  with_tool(() => {
    alone = sequences.map(sequence => sequence_reports(shared + sequence))
    expect sequence_reports(shared + sequences.join("")) == alone.join("")
  })
}

fn sequence_reports(input: Str) -> Text {
  (reports, some(_)) = run_command("-", input).stdout.cut_text("upgrade ui") else panic("it ran")
  reports
}
