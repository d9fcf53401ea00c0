// What the command should print for a made-up world, and its exit code, worked out from the model.
import ./model { Model, Move, Package, Problem, Shape, Side, names }
import ./worlds { Upgrade, World }

pub fn expected(world: World) -> (Text, Int) {
  var reports = List.filled_by(world.sequences.size, at => {
    report("sequence s{at} from i", world.start, world.sequences[at])
  })

  if world.upgrade is some(upgrade) { reports.push(report_upgrade(world.start, upgrade)) }
  if reports.is_empty() { reports.push(report("installation i", world.start, [])) }

  failed = reports.count(((_, is_ok)) => not is_ok)
  text = reports.map(((lines, _)) => lines).join("")
  ("{text}{reports.size} checked, {failed} failed\n", if failed == 0 { 0 } else { 1 })
}

data Episode { problem: Problem, step_name: Text, until: Int? = none }

// Returns the report on one sequence, and whether it passed.
fn report(title: Str, start: [Package], moves: [Move]) -> (Text, Bool) {
  var model = Model.starting_with(start), episodes = List<Episode>(), impossible = ""
  for step in 0..=moves.size {
    move = moves.get(step - 1)
    if move is some(taken) { model.take_step(taken) }
    step_name = "step {step} ({describe_move(move)})"
    impossible = describe_conflicts(step_name, model.conflicts())
    if impossible != "" { break }

    // A problem ends if it's gone, or if one of its packages has just been installed again.
    problems = model.problems()
    for edit episode in episodes {
      goes_on = problems.any(problem => is_same(problem, episode.problem))
        and not episode.problem.sides.any(side => side.package.name == move?.name)
      if episode.until is none and not goes_on { episode.until = step }
    }

    for problem in problems {
      is_known =
        episodes.any(episode => episode.until is none and is_same(problem, episode.problem))
      if not is_known { episodes.push(Episode { problem, step_name }) }
    }
  }

  summarize(title, episodes, impossible)
}

fn summarize(title: Str, episodes: [Episode], impossible: Str) -> (Text, Bool) {
  is_ok = impossible == "" and episodes.all(episode => counted_as(episode.problem) == "warning")
  var verdict = List<Text>()
  if impossible != "" { verdict.push("impossible") }
  if is_ok { verdict.push("ok") }
  for (word, one, many) in nouns {
    count = episodes.count(episode => counted_as(episode.problem) == word)
    if count > 0 {
      verdict.push("{count} {if count == 1 { one } else { many }}")
    }
  }

  details = episodes.map(episode => describe_episode(episode)).join("")
  ("{title}: {verdict.join(", ")}\n{details}{impossible}", is_ok)
}

// Lists every order of the steps, and judges each beginning of the possible ones afresh.
fn report_upgrade(start: [Package], upgrade: Upgrade) -> (Text, Bool) {
  var first = Model.starting_with(start), beginnings = Set<List<Int>>()
  possible = permutations(upgrade.moves.size).filter(order => is_possible(first, upgrade, order))
  impossible = if possible.is_empty() { describe_impasse(first, upgrade) } else { "" }
  if first.conflicts().is_empty() { beginnings.add([]) }
  for order in possible {
    for size in 1..=order.size { beginnings.add(copy order[..size]) }
  }

  var episodes = List<Episode>(), models = Map<List<Int>, Model>()
  for steps in beginnings.keys().sorted_by(steps => (steps.size, steps[..])) {
    var model = copy first, step_name = "at the start"
    if steps.last() is some(last) {
      model = models.get(steps[..steps.size - 1]) else panic("shorter ones come first")
      model.take_step(upgrade.moves[last])
      step_name = "after " + steps.map(step => describe_move(upgrade.moves[step])).join(", ")
    }

    for problem in model.problems() {
      is_known = episodes.any(episode => is_same_in_any_order(problem, episode.problem))
      if not is_known { episodes.push(Episode { problem, step_name }) }
    }

    models[steps] = model
  }

  summarize("upgrade u from i", episodes, impossible)
}

fn permutations(size: Int) -> List<List<Int>> {
  if size == 0 { return [[]] }
  permutations(size - 1)
    .flat_map(rest => List.filled_by(size, at => rest[..at] + [size - 1] + rest[at..]))
}

fn is_possible(start: Model, upgrade: Upgrade, order: [Int]) -> Bool {
  var model = copy start, done = List<Text>()
  for step in order {
    move = upgrade.moves[step]
    is_early =
      upgrade.orders.any(((earlier, later)) => later == move.name and not done.has(earlier))
    if is_early or not model.conflicts().is_empty() { return false }
    model.take_step(move)
    done.push(move.name)
  }

  model.conflicts().is_empty()
}

fn describe_impasse(start: Model, upgrade: Upgrade) -> Text {
  var end = copy start
  for move in upgrade.moves { end.take_step(move) }
  if start.conflicts().size > 0 { return describe_conflicts("at the start", start.conflicts()) }
  if end.conflicts().size > 0 { return describe_conflicts("at the end", end.conflicts()) }

  // An old version has to go before a new one that it can't be installed with.
  var precedes = Set.of(upgrade.orders), conflicts = List<(Package, Package, Bool)>()
  for former in start.installed {
    for latter in end.installed.filter(package => package.name != former.name) {
      count = conflicts.size
      if names(former.excluded, latter) { conflicts.push((former, latter, false)) }
      if names(latter.excluded, former) { conflicts.push((latter, former, true)) }
      if conflicts.size > count { precedes.add((former.name, latter.name)) }
    }
  }

  for _ in upgrade.moves {
    for (a, b) in precedes.keys() {
      precedes.extend(precedes.keys().filter(pair => pair.0 == b).map(pair => ("{a}", "{pair.1}")))
    }
  }

  on_rings = conflicts
    .filter(((a, b, _)) => precedes.has((a.name, b.name)) and precedes.has((b.name, a.name)))
    .sorted_by(((a, b, is_new)) => (a.name[..], b.name[..], is_new))
  describe_conflicts("in a ring", on_rings.map(((a, b, _)) => (a.label(), b.label())))
}

fn describe_conflicts(heading: Str, conflicts: [(Text, Text)]) -> Text {
  conflicts
    .map(((declarer, other)) => "  {heading}: impossible, {declarer} conflicts with {other}\n")
    .join("")
}

fn is_same_in_any_order(a: Problem, b: Problem) -> Bool {
  if a.word != b.word or a.place != b.place { return false }
  first = a.sides.map(side => (side.package.label(), side.item.line))
  second = b.sides.map(side => (side.package.label(), side.item.line))
  first == second or first == second.reversed()
}

const nouns: List<(Text, Text, Text)> = [
  ("clash", "clash", "clashes"),
  ("loop", "looping link", "looping links"),
  ("warning", "warning", "warnings"),
]

fn counted_as(problem: Problem) -> Str {
  if problem.word is "overlap" | "shared" { "warning" } else { problem.word }
}

fn is_same(a: Problem, b: Problem) -> Bool {
  a.word == b.word
    and a.place == b.place
    and (a.diversions.first()?.shape == :directory) == (b.diversions.first()?.shape == :directory)
    and a.sides.map(side => (side.package.name, side.item, side.shape))
      == b.sides.map(side => (side.package.name, side.item, side.shape))
}

fn describe_move(move: Move?) -> Text {
  taken = move else return "start"
  if taken.package is some(package) { "install {package.label()}" } else { "remove {taken.name}" }
}

fn describe_episode(episode: Episode) -> Text {
  problem = episode.problem
  until = if episode.until is some(step) { ", until step {step}" } else { "" }
  (heading, body) = match problem.sides {
    [earlier, later] => (
      match problem.word {
        "clash" => "clash"
        "shared" => "warning, two packages share a link"
        else => "warning, a package overlaps itself"
      },
      describe_side(earlier)
        + describe_side(later)
        + (if problem.word == "shared" {
          ""
        } else {
          note(earlier.package, later.package, later.shape)
        }),
    )
    else => ("link loop", describe_side(Side { ..problem.sides[0], through: [] }))
  }

  notes = problem.diversions.map(side => {
    "    note: another package diverts {side.item.written()}\n{describe_links(side)}"
  })

  "  {episode.step_name}: {heading} at {problem.place}{until}\n{body}{notes.join("")}"
}

fn describe_side(side: Side) -> Text {
  verb = if side.shape == side.item.shape { "has" } else { "needs a directory there for" }
  "    {side.package.label()} {verb} {side.item.written()}\n{describe_links(side)}"
}

fn describe_links(side: Side) -> Text {
  var text = ""
  for (owner, link) in side.through {
    text += "      through {link.written()} of {owner.label()}\n"
  }

  text
}

fn note(earlier: Package, later: Package, later_shape: Shape) -> Text {
  ranges = later.replaced.filter(range => range.name == earlier.name).map(range => range.written())
  reason = if earlier.name == later.name {
    return ""
  } else if names(later.replaced, earlier) and later_shape == :directory {
    "{later.label()} replaces {earlier.label()}, but a link sends its directory there"
  } else if names(later.replaced, earlier) {
    "{later.label()} replaces {earlier.label()}, but a directory can't be taken over"
  } else if not ranges.is_empty() {
    "{later.label()} only replaces {earlier.name} {ranges.join(" or ")}"
  } else if names(earlier.replaced, later) {
    "{earlier.label()} replaces {later.label()}, but not the other way round"
  } else {
    return ""
  }

  "    note: {reason}\n"
}
