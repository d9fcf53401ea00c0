fn load_texts(texts: [Str]) -> Checks {
  load(List.filled_by(texts.size, at => Source { name: "f{at}", contents: copy texts[at].bytes }))
}

fn complaint(texts: [Str]) -> Text {
  _ = load_texts(texts) catch e { return e.message }
  "accepted"
}

test "a sequence may come before what it names, and spell a version another way" {
  plans = load_texts([
    "sequence s from i\ninstall a 02\nremove a\ninstallation i\nhas a 1\ninstallation spare",
    "\u{feff}package a 1\r\nfile /x\r\n\r\npackage a 2\r\nreplaces b\r\nconflicts c\r\n",
  ]).plans
  expect plans.map(plan => plan.title) == ["installation spare", "sequence s from i"]
  expect plans[1].start is [first]
    and first.label() == "a 1"
    and first.entries.map(entry => entry.path) == ["/x"]
  expect plans[1].steps is [:install(second), :remove("a")]
    and second.label() == "a 2"
    and second.replacements.map(relation => relation.name) == ["b"]
    and second.conflicts.map(relation => relation.name) == ["c"]
}

test "a mistake is reported with its file and line" {
  expect complaint(["", "\n\nwhat"]) == "f1:3: unknown keyword 'what'"
  expect complaint(["package a 1", "file /x"]) == "f1:1: this line belongs in a package"
  expect complaint(["sequence s\nhas a 1"]) == "f0:2: this line belongs in an installation"
  expect complaint(["installation i\ninstall a 1"]) == "f0:2: this line belongs in a sequence"
}

test "a comment can't hide lines that end with a bare CR" {
  expect complaint(["sequence s", "# old\rsequence t\rinstall a 1\r"])
    == "f1:1: a line ends with CR, and not with LF or CR LF"
}

test "nothing is defined twice" {
  expect complaint(["package a 1", "package a 01"]) == "f1:1: package a 01 is defined twice"
  expect complaint(["installation i\ninstallation i"]) == "f0:2: installation i is defined twice"
  expect complaint(["sequence s\nsequence s"]) == "f0:2: sequence s is defined twice"
  expect complaint(["installation i\nhas a 1\nhas a 2"]) == "f0:3: i already has a"
}

test "whatever is named has to exist" {
  expect complaint(["sequence s from i"]) == "f0:1: there's no installation i"
  expect complaint(["installation i\nhas a 1"]) == "f0:2: there's no package a 1"
  expect complaint(["package a 1\nsequence s\ninstall a 2"]) == "f0:3: there's no package a 2"
  expect complaint(["package a 1\nsequence s\ninstall a 1\nremove a\nremove a"])
    == "f0:5: a isn't installed here"
}

test "input with nothing to check doesn't pass" {
  expect complaint([each("", "package a 1")]).starts_with("nothing to check")
}

test "an upgrade uses its installation, may share a sequence's name and may order steps early" {
  checks = load_texts([
    "upgrade u from i\norder b before a\nremove a\ninstall b 1\nsequence u",
    "package a 1\npackage b 1\ninstallation i\nhas a 1",
  ])
  expect checks.plans.map(plan => plan.title) == ["sequence u"]
  expect checks.upgrades is [upgrade]
    and upgrade.title == "upgrade u from i"
    and upgrade.steps is [:remove("a"), :install(_)]
    and upgrade.waits == [Wait { earlier: 1, later: 0 }]
}

test "a mistake in an upgrade is reported with its line" {
  (lines, message) = each(
    ("remove a", "f0:4: a already has a step in this upgrade"),
    ("install b 1", "f0:4: b already has a step in this upgrade"),
    ("remove c", "f0:4: c isn't installed here"),
    ("order a before c", "f0:4: c has no step in this upgrade"),
    ("order c before a", "f0:4: c has no step in this upgrade"),
    ("order a before a", "f0:4: this closes a ring of order lines"),
    (
      "order a before b\norder b before a\norder a before b",
      "f0:5: this closes a ring of order lines",
    ),
    ("upgrade u", "f0:4: upgrade u is defined twice"),
    ("upgrade v from i", "f0:4: there's no installation i"),
    ("sequence s\norder a before b", "f0:5: this line belongs in an upgrade"),
  )
  expect complaint(["upgrade u\ninstall a 1\ninstall b 1\n{lines}", "package a 1\npackage b 1"])
    == message
}
