fn complaint(line: [u8]) -> Text {
  _ = parse_line(line) catch e { return e.message }
  "accepted"
}

test "blank lines and comments say nothing" {
  expect parse_line(each("", " \t", "# it's a comment")) is none
}

test "a path has one spelling" {
  line = each("file /a/b", "\tfile //a/./b/", "file '/a/b'  # why")
  expect parse_line(line) == :entry(Entry { kind: :file, path: "/a/b" })
}

test "a path may have spaces, and a link's target is kept as it's written" {
  expect parse_line(`link "/my é" -> ../c#/.`)
    == :entry(Entry { kind: :link, path: "/my é", target: "../c#/." })
}

test "a range has any number of bounds" {
  expect parse_line("conflicts a") == :conflicts(Relation { name: "a", bounds: [] })
  bounds: List<Bound> = [
    Bound { comparison: :at_least, limit: parse_version("1") },
    Bound { comparison: :below, limit: parse_version("2") },
  ]
  expect parse_line("replaces a >= 1 < 2") == :replaces(Relation { name: "a", bounds })
}

test "a range is accepted just if some version is in it" {
  // The limits are even, so there are versions below, between and above them.
  limits = [(2, "2"), (2, "02"), (4, "4"), (10, "10")]
  range = List.filled_by(each(1..=3), _ => (each("<", "<=", "=", ">=", ">"), limits[each(0..4)]))
  is_met = List.filled_by(12, version => version).any(version => {
    range.all(((symbol, (limit, _))) => {
      symbol.contains(if version < limit { "<" } else if version == limit { "=" } else { ">" })
    })
  })

  written = range.map(((symbol, (_, spelling))) => "{symbol} {spelling}").join(" ")
  for keyword in ["conflicts", "replaces"] {
    expect (complaint("{keyword} a {written}") == "accepted") == is_met
  }
}

test "a sequence may name its start" {
  expect parse_line("sequence s") == :sequence("s", none)
  expect parse_line("sequence s from i") == :sequence("s", "i")
}

test "each mistake is explained" {
  expect complaint("flie /a") == "unknown keyword 'flie'"
  expect complaint("file /a b") == "expected 'file PATH'"
  expect complaint("order a after b") == "expected 'order NAME before NAME'"
  expect complaint("link /a /b") == "expected 'link PATH -> TARGET'"
  expect complaint("link /a -> ''") == "a word is empty"
  expect complaint("file a") == "the path 'a' doesn't begin with /"
  expect complaint("file /a/../b") == "the path '/a/../b' has .. in it"
  expect complaint("file /.") == "/ can only be a directory"
  expect complaint("file '/a") == "a quote or an escape is unfinished"
  expect complaint("file /a\u{1b}") == "a word has a control character in it"
  expect complaint([0xff]) == "the line isn't UTF-8"
  expect complaint("package a one") == "'one' isn't a version, such as 1.2 or 2.0~rc1-3"
  expect complaint("replaces a<2").starts_with("'a<2' isn't a package name")
  expect complaint("replaces a <2").ends_with("with spaces around it, but found '<2'")
  expect complaint("replaces a <") == "expected a version after <"
}
