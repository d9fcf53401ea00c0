import random { Rng }
import ./disk { Disk }
import ./helpers { any_path, package }
import ./links { Link, lay_out }

// Whether the first two of these links agree. Each is written "PATH -> TARGET".
fn first_two_agree(written: [Text]) -> Bool {
  release = package("a 1", written.map(link => "link {link}").join("\n"))
  stakes = List.filled_by(written.size, entry => Stake { release, arrival: 1, entry, role: :link })
  var tree = Tree.new(), links = List<Link>(), route = List<Place>()
  for entry in release.entries { links.push(Link { path: entry.path, target: entry.target }) }
  layout = lay_out(edit tree, links)
  spot = layout.locate(edit tree, links[0].path, edit route)
  sharing = Map.of_pairs([(spot, copy stakes[..2])])
  find_destinations(edit tree, layout, stakes, sharing).agree(stakes[0], stakes[1])
}

test "targets needn't be spelt alike" {
  target = each("vim", "./vim", "/usr/bin/vim", "../bin//vim/", "x/../vim")
  expect first_two_agree(["/usr/bin/vi -> {target}", "/usr/bin/vi -> vim"])
  expect not first_two_agree(["/usr/bin/vi -> {target}", "/usr/bin/vi -> /vim"])
}

test "a target starts where its link lands, and is followed to its end" {
  expect first_two_agree(["/bin/vi -> ../vim", "/usr/bin/vi -> /usr/vim", "/bin -> usr/bin"])
  expect first_two_agree(["/vi -> vim", "/vi -> vim.basic", "/vim -> vim.basic"])
}

test "a link doesn't agree by way of the one that it would overwrite" {
  expect not first_two_agree([each("/l -> l", "/l -> l/../d", "/l -> m"), "/l -> d", "/m -> l"])
}

test "links that lead nowhere don't agree, but a third that loops doesn't part two that do" {
  expect not first_two_agree(["/l -> m", "/l -> m", "/m -> m"])
  expect first_two_agree(["/l -> d", "/l -> /d", "/l -> l"])
}

fn any_target(edit rng: Rng) -> Text {
  any_path(edit rng, ["a", "b", "c", "d", "l", "/a", "..", "."], 2)
}

test "two links agree just when a kernel would get to one place, whichever was on the disk" {
  var rng = random.new(u64(each(0..50))), agreed = 0
  for _ in 0..200 {
    (first, second) = (any_target(edit rng), any_target(edit rng))
    var written: List<Text> = ["/l -> {first}", "/l -> {second}"], disk = Disk {}
    for path in ["/a", "/b", "/c", "/l"] {
      if rng.chance(0.3) { continue }
      disk.targets[path] = any_target(edit rng)
      written.push("{path} -> {disk.targets[path]}")
    }

    disk.targets["/l"] = first
    end = disk.destination("/l")
    disk.targets["/l"] = second
    is_same = end is not none and disk.destination("/l") == end
    expect first_two_agree(written) == is_same
    if is_same { agreed += 1 }
  }

  expect agreed > 0
}
