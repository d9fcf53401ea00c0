// Versions, which are written and ordered as Debian's are, and ranges of them.

// Versions compare as their keys do. Two spellings, such as 1.1 and 1.01, may have the same key.
pub type Version { pub readonly text: Text, pub readonly key: List<Int> }

const digits = ascii_set("0123456789")
const allowed = ascii_set_where(c => c.is_digit() or c.is_letter() or c is '.' | '+' | '~' | '-')

// Reads [EPOCH:]UPSTREAM[-REVISION].
pub fn Version.parse(text: Str) -> Version? {
  (epoch, rest) = if text.cut(':') is (before, some(after)) { (before, after) } else { ("0", text) }
  (upstream, suffix) = rest.cut_last('-')
  revision = suffix else "0"
  is_valid = is_made_of(epoch, digits)
    and is_made_of(upstream, allowed)
    and is_made_of(revision, allowed)
    and upstream[0].is_digit()
  if not is_valid { return none }

  Version { text, key: sort_key(epoch) + sort_key(upstream) + sort_key(revision) }
}

fn is_made_of(piece: [u8], set: AsciiSet) -> Bool {
  not piece.is_empty() and piece.all(byte => set.has(byte))
}

// The weight of the end of a run of non-digits, and of the end of a whole piece.
const end_weight = 0

// A tilde sorts before the end, letters after it, and punctuation after all letters.
fn weight(byte: u8) -> Int {
  if byte == '~' { -1 } else if byte.is_letter() { Int(byte) } else { Int(byte) + 256 }
}

// A piece alternates between non-digits and a number. A number's key is its length and then its
// digits, so it can be of any size.
fn sort_key(piece: [u8]) -> List<Int> {
  var key = List<Int>(), at = 0
  while at < piece.size {
    while at < piece.size and not piece[at].is_digit() {
      key.push(weight(piece[at]))
      at += 1
    }

    key.push(end_weight)
    start = piece.skip(at, "0")
    at = piece.skip(start, digits)
    key.push(at - start)
    for digit in piece[start..at] { key.push(Int(digit)) }
  }

  key.push(end_weight)
  key
}

pub table Comparison | symbol: Str {
  below              | "<"
  at_most            | "<="
  exactly            | "="
  at_least           | ">="
  above              | ">"
}

// A version is in range if all the bounds admit it.
pub type Range = List<Bound> where is_consistent(it)

pub data Bound { comparison: Comparison, limit: Version }

pub fn Bound.admits(self, version: Version) -> Bool {
  match @comparison {
    :below => version.key < @limit.key
    :at_most => version.key <= @limit.key
    :exactly => version.key == @limit.key
    :at_least => version.key >= @limit.key
    :above => version.key > @limit.key
  }
}

// An `=` is both a lower bound and an upper one.
fn is_consistent(bounds: [Bound]) -> Bool {
  // No lower bound is above an upper one, or level with it where either is strict.
  claim result == every lower in bounds {
    every upper in bounds {
      if lower.comparison is :exactly | :at_least | :above
          and upper.comparison is :exactly | :at_most | :below {
        lower.limit.key < upper.limit.key
          or (lower.limit.key == upper.limit.key
            and lower.comparison != :above
            and upper.comparison != :below)
      }
    }
  }

  // The harm: a range that some version meets is never refused.
  claim every version: Version {
    if (every bound in bounds { bound.admits(version) }) { result }
  }

  lowers = bounds.filter(bound => bound.comparison is not :below | :at_most)
  floor = lowers.max_by(bound => (bound.limit.key[..], bound.comparison == :above)) else return true
  bounds.all(bound => {
    bound.comparison is :at_least | :above
      or floor.limit.key < bound.limit.key
      or (floor.admits(floor.limit) and bound.admits(floor.limit))
  })
}
