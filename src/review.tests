import ./helpers { package }
import ./plans { Step, Wait }

// Installs p0, p1 and so on, which have these manifests.
fn installing(bodies: [Text], take waits: List<Wait> = []) -> Review {
  steps = List.filled_by(bodies.size, at => Step.install(package("p{at} 1", bodies[at])))
  review(Upgrade { title: "test", start: [], steps, waits })
}

fn Review.beginnings(self) -> List<List<Int>> { @sightings.map(sighting => sighting.steps) }

test "a clash is found once, whichever package comes first" {
  found = installing(["file /x", "", "file /x"])
  expect found.beginnings() == [[0, 2]] and found.has_failed()
}

test "a replacement only helps if the order is sure" {
  bodies: List<Text> = ["file /x", "file /x\nreplaces p0"]
  expect installing(bodies).beginnings() == [[1, 0]]
  expect not installing(bodies, [Wait { earlier: 0, later: 1 }]).has_failed()
}

test "shorter beginnings are listed first" {
  found = installing(["file /a/x", "file /b/x", "link /a -> b\nfile /y", "file /y"])
  expect found.beginnings() == [[2, 3], [0, 1, 2]]
}

test "an upgrade with no possible order fails, and no step's clash counts" {
  found = installing(["file /x", "file /x", "conflicts p0"])
  expect found.coverage is :impossible(_) and found.sightings.is_empty() and found.has_failed()
}

// The links make a loop, but only once they're all installed.
fn ring_of_links(size: Int) -> List<Text> {
  List.filled_by(size, at => "link /l{at} -> l{(at + 1) % size}")
}

test "seven steps are decided, however entangled" {
  found = installing(ring_of_links(7))
  expect found.coverage is :complete
  expect found.beginnings() == List<List<Int>>.filled(7, [0, 1, 2, 3, 4, 5, 6])
}

test "eight may be undecided, which fails, until order lines are added" {
  found = installing(ring_of_links(8))
  expect found.coverage == :undecided(List.filled_by(8, at => "p{at}"))
  expect found.sightings.is_empty() and found.has_failed()

  ordered =
    installing(ring_of_links(8), List.filled_by(4, at => Wait { earlier: at + 1, later: at }))
  expect ordered.coverage is :complete
  expect ordered.beginnings() == List<List<Int>>.filled(8, [4, 3, 2, 1, 0, 5, 6, 7])
}

test "a link that keeps moving itself is found to loop, though its target doesn't" {
  found = installing(["link /b -> /", "link /b/b -> a"])
  expect found.sightings.any(sighting => sighting.problem is :link_loop(_))
}

test "an undecided tangle holds back a clash that a beginning which wasn't tried shows better" {
  // p0 meets p1 by way of p2, which waits for nine other steps, or by way of p3 to p9.
  var bodies: List<Text> = ["file /l3/x", "file /l10/x", "link /l3 -> l10"]
  for at in 3..10 { bodies.push("link /l{at} -> l{at + 1}") }
  bodies.grow_by(9, "")
  found = installing(bodies, List.filled_by(9, at => Wait { earlier: 10 + at, later: 2 }))
  expect found.coverage is :undecided(_)
  expect found.sightings is [Sighting { problem: :clash(met), .. }] and met.path == "/l3"
}
