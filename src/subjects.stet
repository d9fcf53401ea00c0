// Names where an upgrade may have problems, before any order has been tried.
import ./problems { Problem }
import ./rules

// Where there may be problems: between two packages in one place, or with one package's link.
pub type Subject = meeting(path: Text, first: Text, second: Text) | link(path: Text, package: Text)

pub fn meeting(path: Str, a: Str, b: Str) -> Subject {
  if a <= b { :meeting(path, a, b) } else { :meeting(path, b, a) }
}

pub fn subject_of(problem: Problem) -> Subject {
  match problem {
    :clash(met) | :overlap(met) | :shared_link(met) =>
      meeting(met.path, met.earlier.stake.release.name, met.later.stake.release.name)
    :link_loop(link) => Subject.link(link.source().path, link.release.name)
  }
}

// It's about links of two packages.
pub fn is_between_links(problem: Problem) -> Bool {
  problem is :clash(met) | :shared_link(met)
    and rules.are_links_of_two_packages(met.earlier.stake, met.later.stake)
}
