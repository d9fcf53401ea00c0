// Builds the inputs that several modules' tests need.
import random { Rng }
import ./manifest { Release }
import ./plans { Checks, Source, Step, Upgrade, Wait }

// In a test's input, `;` ends a line too.
pub fn with_line_ends(input: Str) -> Text { input.replace(";", "\n") }

pub fn load_input(input: Str) -> Checks {
  plans.load([Source { name: "test", contents: with_line_ends(input).into_bytes() }])
}

// `label` is a name and a version, and `body` is the rest of the manifest.
pub fn package(label: Str, body: Str = "") -> Frozen<Release> {
  load_input("package {label}; {body}; installation i; has {label}").plans[0].start[0]
}

// Starts with nothing and installs p0, p1 and so on, which have these manifests.
pub fn installing(bodies: [Text], take waits: List<Wait> = []) -> Upgrade {
  steps = List.filled_by(bodies.size, at => Step.install(package("p{at} 1", bodies[at])))
  Upgrade { title: "test", start: [], steps, waits }
}

// A manifest whose links fork ten times over, so that a path into /l0 can go too many ways to list.
pub fn maze() -> Text {
  List.filled_by(10, at => "link /l{at} -> l{at + 1}/x; link /l{at} -> l{at + 1}/y").join(";")
}

// A relative path of up to `depth` of these names.
pub fn any_path(edit rng: Rng, names: [Str], depth: Int = 3) -> Text {
  List.filled_by(rng.between(1, depth), _ => "{names[rng.below(names.size)]}").join("/")
}
