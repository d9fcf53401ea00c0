import ./manifest { Release }
import ./plans { Source }

// `label` is a name and a version, and `body` is the rest of the manifest.
pub fn package(label: Str, body: Str = "") -> Frozen<Release> {
  text = "package {label}\n{body}\ninstallation i\nhas {label}"
  plans.load([Source { name: "test", contents: copy text.bytes }]).plans[0].start[0]
}
