import ./helpers { package }

fn Machine.contested_paths(edit self) -> List<Text> {
  @settle()
  @collisions().map(collision => @path(collision.place)).sorted()
}

fn Machine.after_install(edit self, label: Str, body: Str) -> List<Text> {
  @install(package(label, body))
  @contested_paths()
}

fn Machine.after_remove(edit self, name: Str) -> List<Text> {
  @remove(name)
  @contested_paths()
}

test "files collide until an upgrade drops one, and directories don't" {
  var machine = Machine.new()
  expect machine.after_install("a 1", "dir /d\nfile /d/x") == []
  expect machine.after_install("b 1", "dir /d\nfile /d/x\nfile /d/y") == ["/d/x"]
  expect machine.after_install("b 2", "dir /d\nfile /d/y") == []
}

test "a file collides once with a directory, even one that's only implied" {
  var machine = Machine.new()
  expect machine.after_install("a 1", "file /d\nlink /l -> d/e") == []
  body = each("dir /d", "file /d/x\nfile /d/y", "dir /l", "file /l/x")
  expect machine.after_install("b 1", body) == ["/d"]
}

test "paths meet only while a link joins them" {
  var machine = Machine.new()
  expect machine.after_install("a 1", "dir /lib\nfile /lib/x") == []
  expect machine.after_install("b 1", "file /usr/lib/x") == []
  expect machine.after_install("merge 1", "link /lib -> usr/lib") == ["/usr/lib/x"]
  expect machine.after_install("merge 2", "link /lib -> opt") == []
  expect machine.after_install("merge 1", "link /lib -> usr/lib") == ["/usr/lib/x"]
  expect machine.after_remove("merge") == []
}

test "a file that's taken over doesn't go back" {
  var machine = Machine.new()
  expect machine.after_install("a 1", "file /x") == []
  expect machine.after_install("b 1", "file /x\nreplaces a") == []
  expect machine.after_install("b 2", "file /x") == []
  expect machine.after_remove("b") == []
  expect machine.after_install("c 1", "file /x") == []
  expect machine.after_install("a 1", "file /x") == ["/x"]
}

test "nothing is taken over through a link that's lost in the same step" {
  var machine = Machine.new()
  expect machine.after_install("a 1", "link /l -> d\nfile /l/x") == []
  expect machine.after_install("b 1", "file /l\nfile /d/x\nreplaces a") == ["/l"]
}
