// What the command should print for a made-up world, and its exit code, worked out from the model.
import ./model { Model, Move, Package, Problem, Side, names }
import ./worlds { World }

pub fn expected(world: World) -> (Text, Int) {
  var reports = List.filled_by(world.sequences.size, at => {
    report("sequence s{at} from i", world.start, world.sequences[at])
  })

  if reports.is_empty() { reports.push(report("installation i", world.start, [])) }

  failed = reports.count(((_, is_ok)) => not is_ok)
  text = reports.map(((lines, _)) => lines).join("")
  ("{text}{reports.size} checked, {failed} failed\n", if failed == 0 { 0 } else { 1 })
}

data Episode { problem: Problem, step_name: Text, until: Int? = none }

// Returns the report on one sequence, and whether it passed.
fn report(title: Str, start: [Package], moves: [Move]) -> (Text, Bool) {
  var model = Model.starting_with(start), episodes = List<Episode>(), impossible = ""
  for step in 0..=moves.size {
    move = moves.get(step - 1)
    if move is some(taken) { model.take_step(taken) }
    step_name = "step {step} ({describe_move(move)})"
    for (declarer, other) in model.conflicts() {
      impossible += "  {step_name}: impossible, {declarer} conflicts with {other}\n"
    }

    if impossible != "" { break }

    // A problem ends if it's gone, or if one of its packages has just been installed again.
    problems = model.problems()
    for edit episode in episodes {
      goes_on = problems.any(problem => is_same(problem, episode.problem))
        and not episode.problem.sides.any(side => side.package.name == move?.name)
      if episode.until is none and not goes_on { episode.until = step }
    }

    for problem in problems {
      is_known =
        episodes.any(episode => episode.until is none and is_same(problem, episode.problem))
      if not is_known { episodes.push(Episode { problem, step_name }) }
    }
  }

  is_ok = impossible == "" and episodes.all(episode => episode.problem.word == "overlap")
  var verdict = List<Text>()
  if impossible != "" { verdict.push("impossible") }
  if is_ok { verdict.push("ok") }
  for (word, one, many) in nouns {
    count = episodes.count(episode => episode.problem.word == word)
    if count > 0 {
      verdict.push("{count} {if count == 1 { one } else { many }}")
    }
  }

  details = episodes.map(episode => describe_episode(episode)).join("")
  ("{title}: {verdict.join(", ")}\n{details}{impossible}", is_ok)
}

const nouns: List<(Text, Text, Text)> = [
  ("clash", "clash", "clashes"),
  ("loop", "looping link", "looping links"),
  ("overlap", "warning", "warnings"),
]

fn is_same(a: Problem, b: Problem) -> Bool {
  a.word == b.word
    and a.place == b.place
    and (a.diversions.first()?.shape == :directory) == (b.diversions.first()?.shape == :directory)
    and a.sides.map(side => (side.package.name, side.item, side.shape))
      == b.sides.map(side => (side.package.name, side.item, side.shape))
}

fn describe_move(move: Move?) -> Text {
  taken = move else return "start"
  if taken.package is some(package) { "install {package.label()}" } else { "remove {taken.name}" }
}

fn describe_episode(episode: Episode) -> Text {
  problem = episode.problem
  until = if episode.until is some(step) { ", until step {step}" } else { "" }
  (heading, body) = match problem.sides {
    [earlier, later] => (
      if problem.word == "clash" { "clash" } else { "warning, a package overlaps itself" },
      describe_side(earlier) + describe_side(later) + note(earlier.package, later.package),
    )
    else => ("link loop", describe_side(Side { ..problem.sides[0], through: [] }))
  }

  notes = problem.diversions.map(side => {
    "    note: another package diverts {side.item.written()}\n{describe_links(side)}"
  })

  "  {episode.step_name}: {heading} at {problem.place}{until}\n{body}{notes.join("")}"
}

fn describe_side(side: Side) -> Text {
  verb = if side.shape == side.item.shape { "has" } else { "needs a directory there for" }
  "    {side.package.label()} {verb} {side.item.written()}\n{describe_links(side)}"
}

fn describe_links(side: Side) -> Text {
  var text = ""
  for (owner, link) in side.through {
    text += "      through {link.written()} of {owner.label()}\n"
  }

  text
}

fn note(earlier: Package, later: Package) -> Text {
  ranges = later.replaced.filter(range => range.name == earlier.name).map(range => range.written())
  reason = if earlier.name == later.name {
    return ""
  } else if names(later.replaced, earlier) {
    "{later.label()} replaces {earlier.label()}, but a directory can't be taken over"
  } else if not ranges.is_empty() {
    "{later.label()} only replaces {earlier.name} {ranges.join(" or ")}"
  } else if names(earlier.replaced, later) {
    "{earlier.label()} replaces {later.label()}, but not the other way round"
  } else {
    return ""
  }

  "    note: {reason}\n"
}
