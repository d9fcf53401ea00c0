import random
import ./helpers { any_path, maze, package }
import ./links { Link, lay_out }

// Returns the places that a file may pass, and those where it may land.
fn course_of(path: Str, links: [Entry]) -> (List<Text>, List<Text>) {
  var reach = Reach.of(links)
  course = reach.course(Entry { kind: :file, path })
  (
    course.passed.map(place => reach.path(place)).sorted(),
    course.spots.map(place => reach.path(place)).sorted(),
  )
}

fn written(lines: Str) -> List<Entry> { copy package("a 1", lines).entries }

test "a link may be there or not, and may be moved by another" {
  (passed, spots) = course_of("/lib/l/x", written("link /lib/l -> d; link /lib -> usr/lib"))
  expect spots == ["/lib/d/x", "/lib/l/x", "/usr/lib/d/x", "/usr/lib/l/x"]
  expect passed == ["/", "/lib", "/lib/d", "/lib/l", "/usr", "/usr/lib", "/usr/lib/d", "/usr/lib/l"]
}

test "a loop that makes its path longer isn't followed forever" {
  (_, spots) = course_of("/p/f", written("link /p -> q/y; link /q -> p/x"))
  expect spots == ["/p/f", "/p/x/y/f", "/q/y/f"]
}

test "links that lead to too many places are a maze" {
  expect course_of("/l0/f", written(maze())) fails Maze {}
}

test "no choice or order of the links takes a path off its course" {
  var rng = random.new(u64(each(0..20))), mazes = 0
  for _ in 0..100 {
    links = List.filled_by(5, _ => Entry {
      kind: :link,
      path: "/" + any_path(edit rng, ["a", "b", "c"]),
      target: any_path(edit rng, ["a", "b", "c", "/a", "..", "."]),
    })

    path = "/" + any_path(edit rng, ["a", "b", "c"]) + "/x"
    (passed, spots) = course_of(path, links) catch _ {
      mazes += 1
      continue
    }

    for count in 1..=links.size {
      chosen = rng.sample(links, count)
      var tree = Tree.new(), route = List<Place>()
      layout = lay_out(edit tree, chosen.map(link => Link { path: link.path, target: link.target }))
      spot = layout.locate(edit tree, path, edit route)
      expect spots.has(tree.path(spot)) and route.all(place => passed.has(tree.path(place)))
    }
  }

  expect mazes < 20
}
