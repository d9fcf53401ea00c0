fn parsed(text: Str) -> Version {
  Version.parse(text) else panic("the test's versions are valid")
}

const ascending: List<Text> = [
  "0~", "0", "0.9", "1", "1.0~~", "1.0~", "1.0~beta", "1.0~rc1", "1.0~rc2", "1.0~rc10", "1.0-0~1",
  "1.0", "1.0-1", "1.0-2", "1.0-10", "1.0-rc1", "1.0A", "1.0a", "1.0+git", "1.0.0", "1.2", "1.10",
  "2", "99999999999999999999998", "99999999999999999999999", "1:0.1", "10:0",
]

test "each bound admits just the versions on its side" {
  for i, left in ascending {
    for j, right in ascending {
      answers = Comparison.all.map(comparison => {
        Bound { comparison, limit: parsed(right) }.admits(parsed(left))
      })

      expect answers == [i < j, i <= j, i == j, i >= j, i > j]
    }
  }
}

test "leading zeros, a zero epoch and a zero revision make no difference" {
  expect parsed(each("1.01", "01.1", "0:1.1", "1.1-0")).key == parsed("1.1").key
}

test "malformed versions are refused" {
  expect Version.parse(each("", "v1", "1-", "-1", ":1", "1:", "a:1", "1:2:3", "1,", "1é")) is none
}
