import ./helpers { installing, maze }
import ./plans { Wait }
import ./subjects { meeting }

fn split_of(bodies: [Text], take waits: List<Wait> = []) -> Split {
  upgrade = installing(bodies, waits)
  Split.of(upgrade, Schedule.of(upgrade))
}

fn tangles_of(bodies: [Text]) -> List<Tangle> { split_of(bodies).tangles }

// Each pair in `waits` is of an earlier step and a later one.
fn steps_of(bodies: [Text], waits: [(Int, Int)] = []) -> List<List<Int>> {
  split = split_of(bodies, waits.map(((earlier, later)) => Wait { earlier, later }))
  split.tangles.map(tangle => tangle.steps).sorted()
}

test "sharing a directory, or a link's target, tangles nothing" {
  expect steps_of(["file /d/a", "file /d/b; link /d/l -> a", "dir /d; link /d/m -> l"]).is_empty()
}

test "packages that share a file are tried in pairs, with just that file" {
  tangles = tangles_of(["file /a; file /x", "file /x", "file /x"])
  expect tangles.map(tangle => tangle.steps) == [[0, 1], [0, 2], [1, 2]]
  expect tangles[0].pieces.map(piece => piece.entries) == [[1], [0]]
}

test "a package that may take the file over joins the pair, if one of them waits for it" {
  bodies: List<Text> = ["file /x", "file /x", "file /x; replaces p0"]
  expect steps_of(bodies) == [[0, 1], [0, 2], [1, 2]]
  expect steps_of(bodies, [(2, 1)]) == [[0, 1, 2], [0, 2], [1, 2]]
}

test "a package that's sure to take a file over stands for all the others that may" {
  bodies = List<Text>.filled(2, "file /x") + List<Text>.filled(2, "file /x; replaces p0")
  expect steps_of(bodies, [(2, 1), (3, 1)]).has([0, 1, 2, 3])
  expect steps_of(bodies, [(0, 3), (2, 1), (3, 1)]).has([0, 1, 3])
}

test "a package that may take over a link on the way always joins the tangle" {
  expect steps_of(["file /l/x", "file /l/x", "link /l -> d", "file /l; replaces p2"])
    .has([0, 1, 2, 3])
}

test "a link that everyone follows doesn't tangle them with each other" {
  bodies: List<Text> = [
    "link /lib -> usr/lib",
    "file /lib/x",
    "file /usr/lib/x",
    "file /lib/y",
    "file /lib/y",
  ]
  expect steps_of(bodies) == [[0, 1, 2], [0, 3, 4]]
}

test "each link that may lead into a loop is tried with that loop" {
  expect steps_of(["link /p -> q", "link /q -> p", "link /a -> p", "link /b -> q/x"])
    == [[0, 1], [0, 1, 2], [0, 1, 3]]
}

test "a link that may move itself is tried with all the others" {
  expect steps_of(["link /a -> .", "link /a/a -> b", "link /far -> away", "file /f"]) == [[0, 1, 2]]
}

test "a maze leaves the upgrade in one piece" {
  expect tangles_of([maze(), "file /f"]) is [Tangle { scope: :everything, steps: [0, 1], .. }]
}

// The steps that settle whether the links of p0 and p1 at /d/l agree, given their targets.
fn deciding_steps(first: Str, second: Str, others: [Text]) -> List<List<Int>> {
  pair: List<Text> = ["link /d/l -> {first}", "link /d/l -> {second}"]
  var split = split_of(pair + others)
  split.link_tangles(Set.of([meeting("/d/l", "p0", "p1")])).map(tangle => tangle.steps)
}

test "links that may agree are tried with those that they lead through, once they've met" {
  others: List<Text> = ["link /a -> b", "link /b -> c", "link /d/l -> /z", "link /z -> c"]
  expect deciding_steps("/a", "/c", others) == [[0, 1, 2, 3]]
  expect steps_of(["link /l -> a", "link /l -> b", "link /a -> b"]) == [[0, 1]]
}

test "links that always agree, or never do, are tried with just those that may move them" {
  others: List<Text> = ["link /d/a -> b", "link /d -> e"]
  expect deciding_steps("a", each("a", "./a", "/d/a", "../d/a/", "other"), others) == [[0, 1, 3]]
}

test "links that are spelt alike are still tried with a loop that they may lead into" {
  expect deciding_steps("/a", "/a", ["link /a -> b", "link /b -> a"]) == [[0, 1, 2, 3]]
}
