// Puts the lines of all the input files together, and checks what they say about each other.
import graph
import ./manifest { Release }
import ./syntax { Line, mistake, parse_line }
import ./version { Version }

// Something to check: a sequence, or an installation that no sequence starts from. It starts with
// at most one version of each package, and only removes packages that are installed.
pub data Plan {
  title: Text,
  start: List<Frozen<Release>>,
  steps: List<Step>,
  installation: Text? = none,  // the name of the start, if it has one
}

pub type Step = install(Frozen<Release>) | remove(name: Text)

// Steps that a machine may take in any order, at most one for each package. A step is known by its
// position in `steps`. The waits are those of the `order` lines, and form no ring.
pub data Upgrade { title: Text, start: List<Frozen<Release>>, steps: List<Step>, waits: List<Wait> }
pub data Wait { earlier: Int, later: Int }

// The position of each package's step.
pub fn Upgrade.positions(self) -> Map<Text, Int> {
  Map.of_pairs(List.filled_by(@steps.size, at => ("{@steps[at].name()}", at)))
}

pub fn Upgrade.sequence(self, steps: [Int]) -> Plan {
  Plan { title: @title, start: @start, steps: steps.map(step => @steps[step]) }
}

pub fn Step.name(self) -> Str {
  match self {
    :install(release) => release.name
    :remove(name) => name
  }
}

// All that the input asks for, in the order of the report.
pub data Checks { plans: List<Plan>, upgrades: List<Upgrade> }

pub data Source { name: Text, contents: List<u8> }
pub data InvalidInput { message: Text }

pub spec fn agree_on_starts(plans: [Plan]) -> Bool {
  every a in plans {
    every b in plans { a.installation != b.installation or a.start == b.start }
  }
}

// A line may refer to something that's defined later, or in another source.
pub fn load(sources: [Source]) -> Checks {
  claim if succeeds { agree_on_starts(result.plans) }

  var draft = Draft {}
  for source in sources { draft.add_source(source) }
  plans = draft.plans()
  upgrades = draft.upgrades.map((name, upgrade) => draft.plan_upgrade(name, upgrade))
  if plans.is_empty() and upgrades.is_empty() {
    fail InvalidInput { message: "nothing to check: the input has no installation or sequence" }
  }

  Checks { plans, upgrades }
}

data Location { source: Text, line_number: Int }

fn Location.invalid(self, message: Str) -> InvalidInput {
  InvalidInput { message: "{@source}:{@line_number}: {message}" }
}

// A release that a line names. It's looked up once all the input has been read.
data Mention { name: Text, version: Version, location: Location }
type DraftStep = install(Mention) | remove(name: Text, location: Location)
data DraftSequence { start: Text?, location: Location, steps: List<DraftStep> = [] }
data DraftOrder { earlier: Text, later: Text, location: Location }

data DraftUpgrade {
  as_written: DraftSequence,
  positions: Map<Text, Int> = Map(),  // of each package's step
  orders: List<DraftOrder> = [],
}

fn DraftUpgrade.add_step(edit self, package: Str, take step: DraftStep) {
  if @positions.has(package) { fail mistake("{package} already has a step in this upgrade") }
  @positions[package] = @as_written.steps.size
  @as_written.steps.push(step)
}

fn DraftUpgrade.position(self, package: Str, location: Location) -> Int {
  @positions.get(package) else fail location.invalid("{package} has no step in this upgrade")
}

fn DraftUpgrade.waits(self) -> List<Wait> {
  waits = @orders.map(order => Wait {
    earlier: @position(order.earlier, order.location),
    later: @position(order.later, order.location),
  })

  closing = List
    .filled_by(waits.size, at => at)
    .partition_point(at => not has_ring(@positions.values(), waits[..=at]))
  if @orders.get(closing) is some(order) {
    fail order.location.invalid("this closes a ring of order lines")
  }

  waits
}

fn has_ring(steps: [Int], waits: [Wait]) -> Bool {
  graph.dependency_order(steps, waits.map(wait => (wait.later, wait.earlier))) is :cycle(_)
}

// The block that the next line belongs to.
type Block =
  | outside
  | package(position: Int)
  | installation(name: Text)
  | sequence(name: Text)
  | upgrade(name: Text)

type Draft {
  block: Block = :outside,
  releases: Map<(Text, List<Int>), Frozen<Release>> = Map(),  // by name and version key
  installations: Map<Text, Map<Text, Mention>> = Map(),
  sequences: Map<Text, DraftSequence> = Map(),
  upgrades: Map<Text, DraftUpgrade> = Map(),
}

fn Draft.add_source(edit self, source: Source) {
  @block = :outside
  contents = source.contents.strip_prefix("\u{feff}") else source.contents[..]
  var location = Location { source: source.name, line_number: 0 }
  for bytes in contents.split('\n') {
    location.line_number += 1
    {
      if parse_line(bytes) is some(line) { @add_line(line, location) }
    } catch e {
      fail location.invalid(e.message)
    }
  }
}

fn Draft.add_line(edit self, line: Line, location: Location) {
  match (line, @block) {
    (:package(name, version), _) => @begin_package(Release { name, version })
    (:entry(entry), :package(at)) => {
      @releases.value_at(at).edit_value(release => release.entries.push(entry))
    }
    (:replaces(relation), :package(at)) => {
      @releases.value_at(at).edit_value(release => release.replacements.push(relation))
    }
    (:conflicts(relation), :package(at)) => {
      @releases.value_at(at).edit_value(release => release.conflicts.push(relation))
    }
    (:entry(_) | :replaces(_) | :conflicts(_), _) => fail mistake("this line belongs in a package")

    (:installation(name), _) => {
      if @installations.has(name) { fail mistake("installation {name} is defined twice") }
      @installations[name] = Map()
      @block = :installation(name)
    }
    (:has(name, version), :installation(current)) => {
      if @installations[current].has(name) { fail mistake("{current} already has {name}") }
      @installations[current][name] = Mention { name, version, location }
    }
    (:has(_, _), _) => fail mistake("this line belongs in an installation")

    (:sequence(name, start), _) => {
      if @sequences.has(name) { fail mistake("sequence {name} is defined twice") }
      @sequences[name] = DraftSequence { start, location }
      @block = :sequence(name)
    }
    (:install(name, version), :sequence(current)) => {
      @sequences[current].steps.push(:install(Mention { name, version, location }))
    }
    (:remove(name), :sequence(current)) => @sequences[current].steps.push(:remove(name, location))

    (:upgrade(name, start), _) => {
      if @upgrades.has(name) { fail mistake("upgrade {name} is defined twice") }
      @upgrades[name] = DraftUpgrade { as_written: DraftSequence { start, location } }
      @block = :upgrade(name)
    }
    (:install(name, version), :upgrade(current)) => {
      @upgrades[current].add_step(name, :install(Mention { name, version, location }))
    }
    (:remove(name), :upgrade(current)) => @upgrades[current].add_step(name, :remove(name, location))
    (:order(earlier, later), :upgrade(current)) => {
      @upgrades[current].orders.push(DraftOrder { earlier, later, location })
    }
    (:install(_, _) | :remove(_), _) => fail mistake("this line belongs in a sequence")
    (:order(_, _), _) => fail mistake("this line belongs in an upgrade")
  }
}

fn Draft.begin_package(edit self, take release: Release) {
  key: (Text, List<Int>) = (release.name, release.version.key)
  if @releases.has(key) { fail mistake("package {release.label()} is defined twice") }
  @block = :package(@releases.size)
  @releases[key] = Frozen.of(release)
}

// The plan starts with what its installation has, or with nothing if it names none.
spec fn Draft.gives_start(self, plan: Plan) -> Bool {
  name = plan.installation else return plan.start.is_empty()
  @installations.get(name) is some(members) and @has_found(members, plan.start)
}

spec fn Draft.has_found(self, members: Map<Text, Mention>, start: [Frozen<Release>]) -> Bool {
  start.size == members.size and every at, release in start {
    @releases.get((members.value_at(at).name, members.value_at(at).version.key)) == release
  }
}

fn Draft.plans(self) -> List<Plan> {
  claim if succeeds {
    every plan in result { @gives_start(plan) }
  }

  var plans = List<Plan>()
  var used = Set.of(@sequences.filter_map((_, sequence) => sequence.start))
  used.extend(@upgrades.filter_map((_, upgrade) => upgrade.as_written.start))
  for name, members in @installations {
    if used.has(name) { continue }
    plans.push(Plan {
      title: "installation {name}",
      start: @find_all(members),
      steps: [],
      installation: name,
    })
  }

  for name, sequence in @sequences { plans.push(@plan_sequence("sequence {name}", sequence)) }
  plans
}

fn Draft.plan_upgrade(self, name: Str, upgrade: DraftUpgrade) -> Upgrade {
  Plan { title, start, steps, .. } = @plan_sequence("upgrade {name}", upgrade.as_written)
  Upgrade { title, start, steps, waits: upgrade.waits() }
}

fn Draft.plan_sequence(self, title: Str, sequence: DraftSequence) -> Plan {
  claim if succeeds { @gives_start(result) }

  var plan = Plan { title, start: [], steps: [], installation: sequence.start }
  var installed = Set<Text>()
  if sequence.start is some(start) {
    members = @installations.get(start)
      else fail sequence.location.invalid("there's no installation {start}")
    plan.title.add(" from {start}")
    plan.start = @find_all(members)
    installed.extend(members.keys())
  }

  for step in sequence.steps {
    match step {
      :install(mention) => {
        installed.add(mention.name)
        plan.steps.push(:install(@find(mention)))
      }
      :remove(package, location) => {
        if not installed.has(package) { fail location.invalid("{package} isn't installed here") }
        installed.swap_remove(package)
        plan.steps.push(:remove(package))
      }
    }
  }

  plan
}

fn Draft.find_all(self, members: Map<Text, Mention>) -> List<Frozen<Release>> {
  claim if succeeds { @has_found(members, result) }

  members.map((_, mention) => @find(mention))
}

fn Draft.find(self, mention: Mention) -> Frozen<Release> {
  @releases.get((mention.name, mention.version.key))
    else fail mention.location.invalid("there's no package {mention.name} {mention.version.text}")
}
