import random { Rng }

fn parsed(text: Str) -> Version {
  Version.parse(text) else panic("the test's versions are valid")
}

const ascending: List<Text> = [
  "0~", "0", "0.9", "1", "1.0~~", "1.0~", "1.0~beta", "1.0~rc1", "1.0~rc2", "1.0~rc10", "1.0-0~1",
  "1.0", "1.0-1", "1.0-2", "1.0-10", "1.0-rc1", "1.0A", "1.0a", "1.0+git", "1.0.0", "1.2", "1.10",
  "2", "99999999999999999999998", "99999999999999999999999", "1:0.1", "10:0",
]

test "each bound admits just the versions on its side" {
  for i, left in ascending {
    for j, right in ascending {
      answers = Comparison.all.map(comparison => {
        Bound { comparison, limit: parsed(right) }.admits(parsed(left))
      })

      expect answers == [i < j, i <= j, i == j, i >= j, i > j]
    }
  }
}

test "leading zeros, a zero epoch and a zero revision make no difference" {
  expect parsed(each("1.01", "01.1", "0:1.1", "1.1-0")).key == parsed("1.1").key
}

test "malformed versions are refused" {
  expect Version.parse(each("", "v1", "1-", "-1", ":1", "1:", "a:1", "1:2:3", "1,", "1é")) is none
}

// Debian's policy (5.6.12), as it's written: compare the leading non-digits one by one, then the
// leading numbers, and repeat. It makes no key. Returns -1, 0 or 1.
fn compare_by_policy(left: Str, right: Str) -> Int {
  if left == "" and right == "" { return 0 }
  if rank(left) != rank(right) { return (rank(left) - rank(right)).sign() }
  if rank(left) != rank("") { return compare_by_policy(left[1..], right[1..]) }

  (left_end, right_end) = (left.skip(0, numerals), right.skip(0, numerals))
  width = max(left_end, right_end)
  (a, b) = (left[..left_end].pad_start(width, '0'), right[..right_end].pad_start(width, '0'))
  if a < b {
    -1
  } else if a > b {
    1
  } else {
    compare_by_policy(left[left_end..], right[right_end..])
  }
}

const numerals = ascii_set("0123456789")

// How the first character sorts. A digit or the end of the text sorts as the blank does here.
fn rank(text: Str) -> Int {
  first = if text == "" or text[0].is_digit() { ' ' } else { text[0] }
  "~ AZaz+-.".find(first) else panic("the tests use no other character")
}

data Parts { epoch: Text, upstream: Text, revision: Text }

fn Parts.spelled(self) -> Text {
  (if @epoch == "" { "" } else { "{@epoch}:" })
    + @upstream
    + (if @revision == "" { "" } else { "-{@revision}" })
}

fn expect_policy(left: Parts, right: Parts) {
  orders = [
    compare_by_policy(left.epoch, right.epoch),
    compare_by_policy(left.upstream, right.upstream),
    compare_by_policy(left.revision, right.revision),
  ]
  order = orders.first_where(found => found != 0) else 0
  (version, limit) = (parsed(left.spelled()), parsed(right.spelled()))
  expect Comparison.all.map(comparison => Bound { comparison, limit }.admits(version))
    == [order < 0, order <= 0, order == 0, order >= 0, order > 0]
}

test "every two short versions compare as Debian's policy says" {
  marks: List<Text> = ["", "0", "1", "~", "a", "."]
  endings = Set.of(marks.flat_map(a => marks.flat_map(b => marks.map(c => a + b + c)))).keys()
  left = endings[each(0..endings.size)]
  for right in endings {
    expect_policy(
      Parts { epoch: "", upstream: "1{left}", revision: "" },
      Parts { epoch: "", upstream: "1{right}", revision: "" },
    )
    expect_policy(
      Parts { epoch: "", upstream: "1", revision: left },
      Parts { epoch: "", upstream: "1", revision: right },
    )
  }
}

const fragments: List<Text> = [
  "0", "00", "1", "2", "9", "10", "18446744073709551616", "~", "A", "Z", "a", "z", "+", ".",
]

fn any_fragments(edit rng: Rng) -> Text {
  List.filled_by(rng.below(4), _ => fragments[rng.below(fragments.size)]).join("")
}

// Versions that have much in common are the hard ones to tell apart.
fn Parts.changed(self, edit rng: Rng) -> Parts {
  match rng.below(4) {
    0 => Parts { ..self, epoch: ["", "0", "1", "01", "2", "10"][rng.below(6)] }
    1 => Parts { ..self, upstream: @upstream + any_fragments(edit rng) }
    2 => Parts { ..self, revision: @revision + any_fragments(edit rng) }
    else => Parts { ..self, upstream: @upstream + "-", revision: "1" + any_fragments(edit rng) }
  }
}

test "related versions with epochs and revisions compare as the policy says" (seed: u64) {
  var rng = random.new(seed)
  var family: List<Parts> = [Parts { epoch: "", upstream: "{rng.below(3)}", revision: "" }]
  for _ in 0..12 {
    family.push(family[rng.below(family.size)].changed(edit rng))
  }

  for left in family {
    for right in family { expect_policy(left, right) }
  }
}
