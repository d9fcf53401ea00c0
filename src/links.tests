// Each link is written "PATH TARGET". Returns where the file lands, and which links loop.
fn landing(written: [Text], file: Str) -> (Text, List<Int>) {
  var tree = Tree.new(), links = List<Link>()
  for line in written {
    (path, some(target)) = line.cut(' ') else panic("a link has a target")
    links.push(Link { path, target })
  }

  layout = lay_out(edit tree, links)
  place = layout.locate(edit tree, file, _ => {})
  (tree.path(place), layout.loops.sorted())
}

test "a target is absolute, or relative to the link's directory" {
  expect landing(["/usr/lib64 /opt/"], "/usr/lib64/x") == ("/opt/x", [])
  expect landing(["/usr/lib64 lib"], "/usr/lib64/x") == ("/usr/lib/x", [])
  expect landing(["/usr/lib64 ../../../lib"], "/usr/lib64/x") == ("/lib/x", [])
}

test "the last name isn't followed" { expect landing(["/a b"], "/a") == ("/a", []) }

test ".. goes up from where a link leads" {
  expect landing(["/a /p/q", "/b a/../r"], "/b/x") == ("/p/r/x", [])
}

test "a link may be installed through others, in any order" {
  expect landing(["/lib/p/q ../r", "/lib/p ../share/p", "/lib usr/lib"], "/usr/lib/p/q/x")
    == ("/usr/share/r/x", [])
}

test "passing one link twice isn't a loop" {
  expect landing(["/bin/X11 .", "/y bin/X11/X11"], "/y/X11/x") == ("/bin/x", [])
}

test "links in a loop, and links into one, aren't followed" {
  expect landing([each("/a a", "/a a/b")], "/a/x") == ("/a/x", [0])
  expect landing(["/a b", "/b a", "/c a/d", "/e f"], "/e/x") == ("/f/x", [0, 1, 2])
}

test "a sound link below a loop isn't blamed for it" {
  expect landing(["/a a", "/a/b /c"], "/a/b/x") == ("/c/x", [0])
}

test "a link that overwrites the link that it's installed through is a loop" {
  expect landing(["/a .", "/a/a b"], "/a/x") == ("/x", [1])
}

test "a link that such a loop moves only once isn't part of it" {
  expect landing(["/a/b .", "/a/b/b ../..", "/b/b ./a"], "/b/b/x") == ("/b/a/x", [1])
}

test "a long chain is followed, even if each link goes through the next twice" {
  var chain = List.filled_by(5000, n => "/l{n} l{n + 1}/l{n + 1}")
  chain.push("/l5000 .")
  expect landing(chain, "/l0/x") == ("/x", [])
}
