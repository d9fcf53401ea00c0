import random { Rng }
import ./disk { Disk, Written, installed }
import ./helpers { any_path }

// Each link is written "PATH TARGET". Returns where the file lands, and which links loop.
fn landing(written: [Text], file: Str) -> (Text, List<Int>) {
  var tree = Tree.new(), links = List<Link>(), route = List<Place>()
  for line in written {
    (path, some(target)) = line.cut(' ') else panic("a link has a target")
    links.push(Link { path, target })
  }

  layout = lay_out(edit tree, links)
  place = layout.locate(edit tree, file, edit route)
  (tree.path(place), layout.loops.sorted())
}

test "a target is absolute, or relative to the link's directory" {
  expect landing(["/usr/lib64 /opt/"], "/usr/lib64/x") == ("/opt/x", [])
  expect landing(["/usr/lib64 lib"], "/usr/lib64/x") == ("/usr/lib/x", [])
  expect landing(["/usr/lib64 ../../../lib"], "/usr/lib64/x") == ("/lib/x", [])
}

test "the last name isn't followed" { expect landing(["/a b"], "/a") == ("/a", []) }

test ".. goes up from where a link leads" {
  expect landing(["/a /p/q", "/b a/../r"], "/b/x") == ("/p/r/x", [])
}

test "a link may be installed through others, in any order" {
  expect landing(["/lib/p/q ../r", "/lib/p ../share/p", "/lib usr/lib"], "/usr/lib/p/q/x")
    == ("/usr/share/r/x", [])
}

test "passing one link twice isn't a loop" {
  expect landing(["/bin/X11 .", "/y bin/X11/X11"], "/y/X11/x") == ("/bin/x", [])
}

test "links in a loop, and links into one, aren't followed" {
  expect landing([each("/a a", "/a a/b")], "/a/x") == ("/a/x", [0])
  expect landing(["/a b", "/b a", "/c a/d", "/e f"], "/e/x") == ("/f/x", [0, 1, 2])
}

test "a sound link below a loop isn't blamed for it" {
  expect landing(["/a a", "/a/b /c"], "/a/b/x") == ("/c/x", [0])
  expect landing(["/a a", each("/a/b c", "/a/b ./c", "/a/b .//c/")], "/a/b/x") == ("/a/c/x", [0])
  expect landing(["/a a", each("/a/b .", "/a/b ./")], "/a/b/x") == ("/a/b/x", [0, 1])
}

test "a link that overwrites the link that it's installed through is a loop" {
  expect landing(["/a .", "/a/a b"], "/a/x") == ("/x", [1])
}

test "a link that such a loop moves only once isn't part of it" {
  expect landing(["/a/b .", "/a/b/b ../a/../..", "/b/b ./a"], "/b/b/x") == ("/b/a/x", [1])
}

test "links aren't blamed for where they'd land if the earlier ones weren't there" {
  looped: List<Text> = [
    "/b /", "/b/a/a /c/a/a/b", "/b/a/a/a c/..", "/a/b/b ../a/../..", "/a/b/b/b a/c/c",
  ]
  expect landing(looped, "/b/a/a/a/x") == ("/c/a/a/b/x", [])
  displaced: List<Text> = [
    "/b /", "/a/b a/b/../..", "/b/b/a/a /b/c/c", "/a/b/b ../a", "/a/b/a/a c/..",
  ]
  expect landing(displaced, "/a/b/x") == ("/c/x", [])
}

test "a long chain is followed, even if each link goes through the next twice" {
  var chain = List.filled_by(5000, n => "/l{n} l{n + 1}/l{n + 1}")
  chain.push("/l5000 .")
  expect landing(chain, "/l0/x") == ("/x", [])
}

// There are so few names that most links meet others.
fn any_link(edit rng: Rng) -> Written {
  start = if rng.chance(0.4) { "/" } else { "" }
  Written {
    path: "/" + any_path(edit rng, ["a", "b"], 4),
    target: start + any_path(edit rng, ["a", "a", "b", "b", "c", "..", "..", "."], 4),
  }
}

fn real(tree: Tree, place: Place) -> Text { tree.path(place).trim_suffix("/") }

// Lays the links out, and checks the layout on a disk that has the links which it follows. Returns
// that disk, and the loops.
fn checked_layout(edit rng: Rng, written: [Written]) -> (Disk, List<Int>) {
  var tree = Tree.new(), links = List<Link>(), route = List<Place>(), disk = Disk {}
  for link in written { links.push(Link { path: link.path, target: link.target }) }
  layout = lay_out(edit tree, links)
  for place, redirect in layout.redirects {
    disk.targets[real(tree, place)] = written[redirect.link].target
  }

  // A link sits where its path leads, and leads where its target does.
  for place, redirect in layout.redirects {
    expect disk.spot(written[redirect.link].path) == real(tree, place)
    expect disk.destination(real(tree, place)) == real(tree, redirect.destination)
    expect not layout.loops.has(redirect.link)
  }

  // Each link is followed, or is reported, or lies under a later one.
  followed = layout.redirects.values().map(redirect => redirect.link)
  for at, link in written {
    if layout.loops.has(at) { continue }
    expect (followed + layout.loops).any(other => {
      other >= at and disk.spot(written[other].path) == disk.spot(link.path)
    })
  }

  file = "/" + any_path(edit rng, ["a", "b", "c"], 4)
  place = layout.locate(edit tree, file, edit route)
  expect real(tree, place) == disk.spot(file)
  (disk, layout.loops.sorted())
}

test "any layout is right about the links that it follows" {
  var rng = random.new(u64(each(0..100)))
  for _ in 0..100 {
    written = List.filled_by(rng.between(1, 8), _ => any_link(edit rng))
    _ = checked_layout(edit rng, written)
  }
}

test "if no link is below another, the loops are just those that a kernel gives up on" {
  var rng = random.new(u64(each(0..100)))
  for _ in 0..50 {
    var written = List<Written>(), disk = Disk {}
    for _ in 0..10 {
      link = any_link(edit rng)
      is_apart = written.all(other => {
        not link.path.starts_with(other.path) and not other.path.starts_with(link.path)
      })

      if not is_apart { continue }
      written.push(link)
      disk.targets[link.path] = link.target
    }

    (_, loops) = checked_layout(edit rng, written)
    for at, link in written {
      expect loops.has(at) == (disk.destination(link.path) is none)
    }
  }
}

test "links that install cleanly, one by one, are laid out as they'd be on a disk" {
  set_time_limit(120s)
  var rng = random.new(u64(each(0..200)))
  for _ in 0..100 {
    var written = List<Written>(), expected = Disk {}
    for _ in 0..rng.between(5, 20) {
      more = written + [any_link(edit rng)]
      if installed(more) is some(disk) { (written, expected) = (more, disk) }
    }

    expect checked_layout(edit rng, written) == (expected, [])
  }
}
