import random { Rng }
import ./disk { Written, installed }
import ./helpers { any_path, load_input, package }
import ./model { Model }
import ./plans { Source, Step }
import ./problems { Meeting }
import ./report { report }
import ./worlds { World }

fn walked(take start: List<Frozen<Release>>, take steps: List<Step>) -> Outcome {
  walk(Plan { title: "test", start, steps })
}

fn Outcome.spans(self) -> List<(Int, Int?)> {
  @findings.map(finding => (finding.step, finding.mended_at))
}

test "a clash is found once each time that it appears" {
  (a, b) = (package("a 1", "file /x"), package("b 1", "file /x"))
  outcome = walked([a, b], [:install(package("c 1")), :remove("b"), :install(b)])
  expect outcome.spans() == [(0, 2), (3, none)] and outcome.has_failed()
}

test "a conflict stops the walk, whoever declares it, and its packages don't clash" {
  (a, b) = (package("a 1", "file /x\nconflicts b\nreplaces b"), package("b 1", "file /x"))
  (first, second) = if each(true, false) { (a, b) } else { (b, a) }
  outcome = walked([first], [:install(second), :install(package("c 1", "file /x"))])
  expect outcome.conflicts == [Conflict { declarer: a, other: b }] and outcome.last_step == 1
  expect outcome.findings.is_empty() and outcome.has_failed()
  at_start = walked([first, second], [])
  expect at_start.conflicts == [Conflict { declarer: a, other: b }] and at_start.last_step == 0
  expect not walked([first], [:remove(first.name), :install(second)]).has_failed()
}

test "of two that replace each other at the start, one keeps the file" {
  (a, b) = (package("a 1", "file /x\nreplaces b"), package("b 1", "file /x\nreplaces a"))
  expect walked([a, b], [:install(package("c 1", "file /x"))]).spans() == [(1, none)]
}

test "a ring of replacements at the start doesn't undo the only one that takes a file" {
  ring: List<(Text, Text)> = [("a", "b"), ("b", "c"), ("c", "a")]
  (taker, loser) = ring[each(0..3)]
  start = ring.map(((name, replaced)) => {
    file = if name == taker or name == loser { "file /x" } else { "" }
    package("{name} 1", "replaces {replaced}\n{file}")
  })

  expect walked(start, []).findings.is_empty()
}

test "a ring at the start is broken at a shared link before a file, and at nothing before either" {
  (a, b, c) = each(("a", "b", "c"), ("b", "c", "a"), ("c", "a", "b"))
  first = package("{a} 1", "replaces {b}\nlink /l -> d\nfile /y")
  second = package("{b} 1", "replaces {c}\nlink /l -> d\nfile /x")
  tight = walked([first, second, package("{c} 1", "replaces {a}\nfile /x\nfile /y")], [])
  expect tight.findings is [only] and only.problem is :shared_link(_)
  expect walked([first, second, package("{c} 1", "replaces {a}\nfile /x")], []).findings.is_empty()
}

// Whether the packages can be installed so that each taker comes after its loser.
fn can_be_ordered(takeovers: [(Int, Int)]) -> Bool {
  if takeovers.is_empty() { return true }
  left = takeovers.filter(((_, loser)) => takeovers.any(((taker, _)) => taker == loser))
  left.size < takeovers.size and can_be_ordered(left)
}

test "if only pairs share files, a start is clean just when some order of installing would be" {
  var rng = random.new(u64(each(0..50)))
  for _ in 0..40 {
    var bodies = List<Text>.filled(rng.between(3, 6), ""), takeovers = List<(Int, Int)>()
    for i in 0..bodies.size {
      for j in 0..i {
        if rng.chance(0.2) { continue }
        (taker, loser) = if rng.chance(0.5) { (i, j) } else { (j, i) }
        bodies[taker] += "replaces p{loser}\n"
        if rng.chance(0.4) { continue }

        // The two may meet only through a link, or as a file and a directory.
        takeovers.push((taker, loser))
        bodies[loser] += "file /usr/lib/{i}-{j}\n"
        bodies[taker] += "{["file /usr/lib", "file /lib", "dir /lib"][rng.below(3)]}/{i}-{j}\n"
      }
    }

    start = List.filled_by(bodies.size, at => package("p{at} 1", bodies[at]))
    outcome = walked(start + [package("base 1", "link /lib -> usr/lib")], [])
    expect outcome.has_failed() == not can_be_ordered(takeovers)
  }
}

test "a loop fails the plan, but a package that overlaps itself doesn't" {
  looped = walked([package("a 1", "link /l -> l")], [:remove("a")])
  expect looped.spans() == [(0, 1)] and looped.has_failed()
  overlapped = walked([package("a 1", "link /l -> d\nfile /l/x\nfile /d/x")], [])
  expect overlapped.spans() == [(0, none)] and not overlapped.has_failed()
}

test "a link that turns another package's directory into that package's file is a clash" {
  outcome = walked([package("a 1", "dir /d\nfile /f"), package("b 1", "link /d -> f")], [])
  expect outcome.findings is [only] and only.problem is :clash(_)
}

test "a warning doesn't hide the clash of a directory that a later link sends to the file" {
  (a, b) = (package("a 1", "dir /f\nfile /f\ndir /d"), package("b 1", "link /d -> f"))
  outcome = walked([a], [:install(b), :remove("b")])
  expect outcome.spans() == [(0, 1), (1, 2), (2, none)] and outcome.findings[1].problem is :clash(_)
}

test "a link in the place of a package's overlap clashes with the file, and the warning stays" {
  (a, b) = (package("a 1", "dir /f\nfile /f"), package("b 1", "link /f -> ."))
  outcome = walked([a], [:install(b)])
  expect outcome.spans() == [(0, none), (1, none)] and outcome.findings[1].problem is :clash(_)
}

test "a link that's further along a chain can send a directory to its package's file" {
  (a, b) = (package("a 1", "link /m -> l\ndir /m\nfile /f"), package("b 1", "link /l -> f"))
  expect walked([a], [:install(b)]).findings is [only] and only.problem is :clash(_)
}

test "a warning doesn't hide the clash of a diverted directory, whichever line comes first" {
  a = package("a 1", each("file /f\ndir /d\ndir /f", "file /f\ndir /f\ndir /d"))
  outcome = walked([a, package("b 1", "link /d -> f")], [])
  expect outcome.findings is [only] and only.problem is :clash(_)
}

test "a link that only moves a package's overlap doesn't make it a clash" {
  (a, b) = (package("a 1", "file /lib/f\ndir /lib/f"), package("b 1", "link /lib -> usr/lib"))
  expect walked([a, b], []).findings is [only] and only.problem is :overlap(_)
}

test "a package's own two links clash if another's link joins them, even though they agree" {
  a = package("a 1", "link /bin/vi -> vim\nlink /usr/bin/vi -> vim")
  outcome = walked([a, package("b 1", "link /bin -> usr/bin")], [])
  expect outcome.findings is [only] and only.problem is :clash(_)
}

fn any_place(edit rng: Rng) -> Text { "/" + any_path(edit rng, ["a", "b", "c", "d"], 2) }

fn any_links(edit rng: Rng) -> List<Written> {
  List.filled_by(rng.below(3), _ => {
    Written {
      path: any_place(edit rng),
      target: ["", ".", ".."][rng.below(3)] + any_place(edit rng),
    }
  })
}

fn link_lines(links: [Written]) -> List<Text> {
  links.map(link => "link {link.path} -> {link.target}")
}

// How the walk judges the meetings of a file with a directory.
fn Outcome.blockages(self) -> List<Text> {
  @findings.filter_map(finding => {
    (:clash(meeting) | :overlap(meeting)) = finding.problem else return none
    if meeting.earlier.stake.kind() != :directory and meeting.later.stake.kind() != :directory {
      return none
    }

    if meeting.earlier.stake.arrival != meeting.later.stake.arrival { return none }
    if finding.problem is :clash(_) { "clash" } else { "warning" }
  })
}

test "a file blocks its own package's directory as a clash just when that's another's doing" {
  set_time_limit(120s)
  var rng = random.new(u64(each(0..100)))
  for _ in 0..200 {
    (own, others) = (any_links(edit rng), any_links(edit rng))
    alone = installed(own) else continue
    together = installed(others + own) else continue
    file = any_place(edit rng)
    listed = List.filled_by(rng.between(1, 3), _ => any_place(edit rng))
    var lines = link_lines(own)
    for line in listed.map(path => "dir {path}") + ["file {file}"] {
      lines.insert(rng.below(lines.size + 1), line)
    }

    (some(home), some(spot)) = (alone.spot(file), together.spot(file)) else panic("nothing loops")
    parents = (own.map(link => link.path) + [file]).map(path => "{path.cut_last('/').0}")
    blocked = (listed + parents).filter(path => together.needs(path, spot))
    expected: List<Text> = if blocked.is_empty() {
      []
    } else if blocked.all(path => alone.needs(path, home)) {
      ["warning"]
    } else {
      ["clash"]
    }

    start = [package("a 1", link_lines(others).join("\n")), package("b 1", lines.join("\n"))]
    expect walked(start, []).blockages() == expected
  }
}

test "a package loses a file just when one of the taker's own paths names it on a disk" {
  set_time_limit(120s)
  var rng = random.new(u64(each(0..100)))
  for _ in 0..200 {
    links = any_links(edit rng) + any_links(edit rng)
    disk = installed(links) else continue
    file = any_place(edit rng)
    spot = disk.spot(file) else panic("nothing loops")
    paths = List.filled_by(rng.between(1, 3), _ => any_place(edit rng))
    lines = paths.map(path => if rng.chance(0.5) { "dir {path}" } else { "file {path}/x" })
    base = package("base 1", link_lines(links).join("\n"))
    holder = package("holder 1", "file {file}")
    taker = package("taker 1", "replaces holder\n{lines.join("\n")}")

    // If the holder still has its file, it clashes with the next package to ship that.
    next = package("next 1", "file {file}")
    steps: List<Step> = [:install(taker), :remove("taker"), :install(next)]
    is_kept = walked([base, holder], steps).findings.any(finding => {
      finding.problem is :clash(met)
        and (met.earlier.stake.release, met.later.stake.release) == (holder, next)
        and met.path == spot
    })

    expect is_kept == not paths.any(path => disk.names(path, spot))
  }
}

// Each finding's verdict, its two paths, and the path that its note names.
fn Outcome.verdicts(self) -> List<(Text, Text, Text, Text?)> {
  @findings.map(finding => {
    (:clash(meeting) | :overlap(meeting)) = finding.problem else panic("nothing loops")
    (
      if finding.problem is :clash(_) { "clash" } else { "warning" },
      meeting.earlier.stake.source().path,
      meeting.later.stake.source().path,
      meeting.diversions.first()?.stake.source().path,
    )
  })
}

test "two files or links of a package clash just when they meet, and wouldn't if it were alone" {
  set_time_limit(120s)
  var rng = random.new(u64(each(0..100)))
  for _ in 0..400 {
    (own, others) = (any_links(edit rng), any_links(edit rng))
    alone = installed(own) else continue
    together = installed(others + own) else continue

    // No path goes through an x, so the disks needn't know which of these are links.
    paths = List.filled_by(rng.between(2, 5), _ => "{any_place(edit rng)}/x")
    lines = paths.map(path => if rng.chance(0.3) { "link {path} -> /t" } else { "file {path}" })
    var expected = List<(Text, Text, Text, Text?)>()
    for at, first in paths {
      for second in paths[at + 1..] {
        if together.spot(first) != together.spot(second) { continue }
        moved = if together.spot(first) != alone.spot(first) { first } else { second }
        expected.push(
          if alone.spot(first) == alone.spot(second) {
            ("warning", first, second, none)
          } else {
            ("clash", first, second, moved)
          }
        )
      }
    }

    base = package("a 1", link_lines(others).join("\n"))
    outcome = walked([base], [:install(package("b 1", (link_lines(own) + lines).join("\n")))])
    expect outcome.verdicts().sorted_by(row => (row.1[..], row.2[..]))
      == expected.sorted_by(row => (row.1[..], row.2[..]))
    expect outcome.has_failed() == expected.any(row => row.0 == "clash")

    // The links that a clash names are enough to bring it about.
    for finding in outcome.findings {
      :clash(meeting) = finding.problem else continue
      named = (meeting.diversions + [meeting.earlier, meeting.later]).flat_map(party => {
        party.links.filter(link => link.release == base).map(link => link.entry)
      })

      fewer = installed(Set.of(named).keys().sorted().map(at => others[at]) + own) else continue
      expect fewer.spot(meeting.earlier.stake.source().path) == meeting.path
      expect fewer.spot(meeting.later.stake.source().path) == meeting.path
    }
  }
}

test "if another package's link makes two files or links meet, the note names it, and no other" {
  set_time_limit(120s)
  var rng = random.new(u64(each(0..100)))
  idle = package("idle 1", "link /y -> z\nlink /z -> a")
  for _ in 0..400 {
    // Short targets make links loop, and land on the links that led them there.
    links = List.filled_by(4, _ => {
      "link {any_place(edit rng)} -> {["/", "..", "a", "b", "../c", "/d"][rng.below(6)]}"
    })

    lines = links[1..] + List.filled_by(3, _ => "file {any_place(edit rng)}/x")
    base = package("base 1", links[0])
    var order: List<Frozen<Release>> = [base, package("tool 1", lines.join("\n")), idle]
    rng.shuffle(edit order)
    for finding in walked([], order.map(release => Step.install(release))).findings {
      :clash(meeting) = finding.problem else continue
      for party in meeting.diversions {
        if party.stake.kind() != :directory {
          expect party.links.map(link => link.release) == [base]
        }
      }
    }
  }
}

fn in_model_words(stake: Stake) -> Text { "{stake.release.label()} {stake.source().path}" }

fn meeting_summary(meeting: Meeting) -> Text {
  "{meeting.path} {in_model_words(meeting.earlier.stake)} {in_model_words(meeting.later.stake)}"
}

fn Outcome.problems_after(self, step: Int) -> List<Text> {
  open = @findings.filter(finding => finding.step <= step < (finding.mended_at else step + 1))
  problems = open.map(finding => match finding.problem {
    :clash(meeting) => "clash {meeting_summary(meeting)}"
    :overlap(meeting) => "overlap {meeting_summary(meeting)}"
    :shared_link(meeting) => "shared {meeting_summary(meeting)}"
    :link_loop(link) => "loop {link.source().path} {in_model_words(link)}"
  })

  problems.sorted()
}

fn summary(problem: model.Problem) -> Text {
  sides = problem.sides.map(side => "{side.package.label()} {side.item.path}")
  "{problem.word} {problem.place} {sides.join(" ")}"
}

fn compare_with_model(seed: u64) {
  world = World.from_seed(seed)
  outcome = walk(load_input(world.text).plans[0])
  var expected = Model.starting_with(world.start)
  moves = world.sequences[0]
  for step in 0..=moves.size {
    if step > 0 { expected.take_step(moves[step - 1]) }

    conflicts = expected.conflicts()
    if not conflicts.is_empty() {
      expect outcome.conflicts.map(found => (found.declarer.label(), found.other.label()))
        == conflicts
      expect outcome.last_step == step
      expect outcome.findings.all(finding => finding.step < step)
      return
    }

    expect outcome.problems_after(step) == expected.problems().map(found => summary(found)).sorted()
  }

  expect outcome.conflicts.is_empty()
}

test "after every step, the problems are those that the model finds" {
  set_time_limit(120s)
  compare_with_model(u64(each(0..1000)))
}

test "damaged input is refused or checked, without a crash" (seed: u64, at: u16, byte: u8?) {
  var contents = World.from_seed(seed).text.into_bytes()
  position = Int(at) % contents.size
  if byte is some(damage) { contents[position] = damage } else { contents.truncate(position) }
  all = plans.load([Source { name: "world", contents }]) catch _ { return }
  for plan in all.plans { expect report(plan, walk(plan)).starts_with(plan.title) }
}
