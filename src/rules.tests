import ./helpers { package }

fn stake(release: Frozen<Release>, arrival: Int, role: Role = :file) -> Stake {
  Stake { release, arrival, entry: 0, role }
}

test "a replacement holds in its direction and its ranges" {
  taker = package("new 1", "replaces old >= 2 < 4\nreplaces old = 5")
  expect [1, 2, 3, 4, 5, 6].filter(n => replaces(taker, package("old {n}"))) == [2, 3, 5]
  expect not replaces(package("old 2"), taker)
  expect not replaces(taker, package("other 2"))
}

test "only the later package takes over, and never a directory" {
  (taker, loser) = (package("new 1", "replaces old"), package("old 1"))
  expect losers([stake(taker, 2), stake(loser, 1)]) == [stake(loser, 1)]
  expect losers([stake(taker, 1), stake(loser, 2)]).is_empty()
  expect losers([stake(taker, 2), stake(loser, 1, :named_directory)]).is_empty()
  expect losers([stake(taker, 2, :named_directory), stake(loser, 1, :link)]).is_empty()
}

test "a link is lost to a file or a link" {
  (taker, link) = (package("new 1", "replaces old"), stake(package("old 1"), 1, :link))
  expect losers([link, stake(taker, 2, each(Role.file, :link))]) == [link]
}

test "a file is lost to a directory, unless a link sent that there" {
  file = stake(package("old 1"), 1)
  directory = stake(package("new 1", "replaces old"), 2, :named_directory)
  expect losers([file, directory]) == [file]
  expect losers([file, Stake { ..directory, role: :sent_directory }]).is_empty()
}

test "each colliding pair is given once" {
  roles: List<Role> = [:named_directory, :link, :file, :link, :named_directory]
  expect collisions(roles.map(role => stake(package("a 1"), 0, role))).sorted()
    == [(0, 2), (1, 2), (1, 3), (2, 3), (2, 4)]
}

test "a conflict needs another package, in range" {
  releases = [
    package("a 1", "conflicts a\nconflicts b < 2\nconflicts c < 2\nconflicts b\nconflicts absent"),
    package("b 1"),
    package("c 2"),
  ]
  expect conflicts(Map.of(releases, release => (release.name, release))) == [("a", "b")]
}
