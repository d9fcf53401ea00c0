// Reads one line of input, without looking at any other.
import shlex
import ./manifest { Entry, Kind, Relation }
import ./version { Bound, Comparison, Range, Version }

pub type Line =
  | package(name: Text, version: Version)
  | entry(Entry)
  | replaces(Relation)
  | conflicts(Relation)
  | installation(name: Text)
  | has(name: Text, version: Version)
  | sequence(name: Text, start: Text?)
  | upgrade(name: Text, start: Text?)
  | install(name: Text, version: Version)
  | remove(name: Text)
  | order(earlier: Text, later: Text)

// What's wrong with a line. Whoever knows where the line is adds that.
pub data Mistake { message: Text }

pub fn mistake(take message: Text) -> Mistake { Mistake { message } }

table Keyword  | operands: Str {
  package      | "NAME VERSION"
  file         | "PATH"
  dir          | "PATH"
  link         | "PATH -> TARGET"
  replaces     | "NAME [COMPARISON VERSION]..."
  conflicts    | "NAME [COMPARISON VERSION]..."
  installation | "NAME"
  has          | "NAME VERSION"
  sequence     | "NAME [from INSTALLATION]"
  upgrade      | "NAME [from INSTALLATION]"
  install      | "NAME VERSION"
  remove       | "NAME"
  order        | "NAME before NAME"
}

// Returns none for a blank line or a comment.
pub fn parse_line(bytes: [u8]) -> Line? {
  words = split_words(bytes)
  first = try words.first()
  keyword = Keyword.from_name(first) else fail mistake("unknown keyword '{first}'")
  match (keyword, words[1..]) {
    (:package, [name, number]) => :package(parse_name(name), parse_version(number))
    (:file, [path]) => :entry(parse_entry(:file, path))
    (:dir, [path]) => :entry(parse_entry(:directory, path))
    (:link, [path, "->", target]) => :entry(Entry { ..parse_entry(:link, path), target })
    (:replaces, [name, ..]) => :replaces(parse_relation(name, words[2..]))
    (:conflicts, [name, ..]) => :conflicts(parse_relation(name, words[2..]))
    (:installation, [name]) => :installation(name)
    (:has, [name, number]) => :has(parse_name(name), parse_version(number))
    (:sequence, [name]) => :sequence(name, none)
    (:sequence, [name, "from", start]) => :sequence(name, start)
    (:upgrade, [name]) => :upgrade(name, none)
    (:upgrade, [name, "from", start]) => :upgrade(name, start)
    (:install, [name, number]) => :install(parse_name(name), parse_version(number))
    (:remove, [name]) => :remove(parse_name(name))
    (:order, [earlier, "before", later]) => :order(parse_name(earlier), parse_name(later))
    else => fail mistake("expected '{keyword.name} {keyword.operands}'")
  }
}

// Any word may end up in the report, so none may hold something that a terminal would act on.
fn split_words(bytes: [u8]) -> List<Text> {
  text = bytes.utf8() else fail mistake("the line isn't UTF-8")

  // Otherwise a comment would swallow the rest of a file whose lines end this way.
  if text.trim_end().has('\r') {
    fail mistake("a line ends with CR, and not with LF or CR LF")
  }

  words =
    shlex.split(text, skip_comments: true) else fail mistake("a quote or an escape is unfinished")
  for word in words {
    if word.is_empty() { fail mistake("a word is empty") }
    if word.chars.any(c => c.is_unsafe_to_print()) {
      fail mistake("a word has a control character in it")
    }
  }

  words
}

// Without this test, `replaces old<2` would quietly name a package that doesn't exist.
fn parse_name(word: Str) -> Text {
  if word.bytes.any(byte => byte is '<' | '>' | '=' | ',' | '(' | ')' | ' ') {
    fail mistake("'{word}' isn't a package name, which has no spaces and none of < > = , ( )")
  }

  word
}

fn parse_version(word: Str) -> Version {
  Version.parse(word) else fail mistake("'{word}' isn't a version, such as 1.2 or 2.0~rc1-3")
}

fn parse_entry(kind: Kind, path: Str) -> Entry {
  if not path.starts_with("/") { fail mistake("the path '{path}' doesn't begin with /") }
  names = path.split('/').filter(name => name != "" and name != ".")
  if names.has("..") { fail mistake("the path '{path}' has .. in it") }
  if names.is_empty() and kind != :directory { fail mistake("/ can only be a directory") }
  Entry { kind, path: "/{names.join("/")}" }
}

fn parse_relation(name: Str, range: [Text]) -> Relation {
  package = parse_name(name)
  bounds = Range.of(range.chunks(2).map(pair => parse_bound(pair)))
    else fail mistake(`no version can meet all these comparisons: for "or", write another line`)
  Relation { name: package, bounds }
}

fn parse_bound(words: [Text]) -> Bound {
  comparison = Comparison.all.first_where(known => known.symbol == words[0])
    else fail mistake("expected <, <=, =, >= or > with spaces around it, but found '{words[0]}'")
  [_, limit] = words else fail mistake("expected a version after {comparison.symbol}")
  Bound { comparison, limit: parse_version(limit) }
}
