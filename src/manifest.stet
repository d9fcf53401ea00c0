// What one version of a package ships, and what it declares about other packages.
import ./version { Range, Version }

pub type Kind = file | link | directory

// `path` is absolute, and has no empty name, `.` or `..` in it. Only a link has a `target`.
pub data Entry { kind: Kind, path: Text, target: Text = "" }

// Names some versions of a package. With no bounds, it names them all.
pub data Relation { name: Text, bounds: Range }

// One version of a package.
pub data Release {
  name: Text,
  version: Version,
  entries: List<Entry> = [],
  replacements: List<Relation> = [],
  conflicts: List<Relation> = [],
}

pub fn Release.label(self) -> Text { "{@name} {@version.text}" }
