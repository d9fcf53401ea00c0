// Words the outcome of a walk, or the review of an upgrade.
import shlex
import ./manifest { Entry, Relation }
import ./orders { Stage }
import ./plans { Plan, Step, Upgrade }
import ./problems { Meeting, Party, Problem }
import ./review { Review }
import ./rules { Conflict, Stake }
import ./walk { Outcome }

pub fn report(plan: Plan, outcome: Outcome) -> Text {
  var verdict = List<Text>()
  if not outcome.conflicts.is_empty() { verdict.push("impossible") }
  if not outcome.has_failed() { verdict.push("ok") }
  verdict.append(tally(outcome.findings.map(finding => noun_for(finding.problem))))

  var text = "{plan.title}: {verdict.join(", ")}\n"
  for finding in outcome.findings {
    until = if finding.mended_at is some(step) { ", until step {step}" } else { "" }
    text.add("  {step_name(plan, finding.step)}: {describe_problem(finding.problem, until)}")
  }

  for conflict in outcome.conflicts {
    text.add(describe_conflict(step_name(plan, outcome.last_step), conflict))
  }

  text
}

pub fn report_upgrade(upgrade: Upgrade, found: Review) -> Text {
  var verdict = List<Text>()
  if found.coverage is :impossible(_) { verdict.push("impossible") }
  if found.coverage is :undecided(_) { verdict.push("undecided") }
  if not found.has_failed() { verdict.push("ok") }
  verdict.append(tally(found.sightings.map(sighting => noun_for(sighting.problem))))

  var text = "{upgrade.title}: {verdict.join(", ")}\n"
  for sighting in found.sightings {
    text.add("  {beginning_name(upgrade, sighting.steps)}: {describe_problem(sighting.problem)}")
  }

  match found.coverage {
    :complete => {}
    :impossible(impasse) => for conflict in impasse.conflicts {
      text.add(describe_conflict(stage_name(impasse.stage), conflict))
    }
    :undecided(names) => text.add("  undecided: too many orders of {names.join(", ")}\n")
  }

  text
}

table Noun  | one: Str       | many: Str {
  clash     | "clash"        | "clashes"
  link_loop | "looping link" | "looping links"
  warning   | "warning"      | "warnings"
}

fn noun_for(problem: Problem) -> Noun {
  match problem {
    :clash(_) => :clash
    :link_loop(_) => :link_loop
    :overlap(_) | :shared_link(_) => :warning
  }
}

fn tally(nouns: [Noun]) -> List<Text> {
  Noun.all
    .filter(noun => nouns.has(noun))
    .map(noun => nouns.count(other => other == noun).with_noun(noun.one, noun.many))
}

fn step_name(plan: Plan, step: Int) -> Text {
  if step == 0 { "step 0 (start)" } else { "step {step} ({describe_step(plan.steps[step - 1])})" }
}

fn beginning_name(upgrade: Upgrade, steps: [Int]) -> Text {
  if steps.is_empty() { return stage_name(:start) }
  "after {steps.map(step => describe_step(upgrade.steps[step])).join(", ")}"
}

table stage_name(stage: Stage) -> Str {
  :start => "at the start"
  :end   => "at the end"
  :ring  => "in a ring"
}

fn describe_step(step: Step) -> Text {
  match step {
    :install(release) => "install {release.label()}"
    :remove(name) => "remove {name}"
  }
}

fn describe_conflict(heading: Str, conflict: Conflict) -> Text {
  "  {heading}: impossible, {conflict.declarer.label()} conflicts with {conflict.other.label()}\n"
}

fn describe_problem(problem: Problem, until: Str = "") -> Text {
  match problem {
    :clash(meeting) => "clash at {shlex.quote(meeting.path)}{until}\n{describe_meeting(meeting)}"
    :overlap(meeting) => {
      heading = "warning, a package overlaps itself at {shlex.quote(meeting.path)}"
      "{heading}{until}\n{describe_meeting(meeting)}"
    }
    :shared_link(meeting) => {
      heading = "warning, two packages share a link at {shlex.quote(meeting.path)}"
      "{heading}{until}\n{describe_party(meeting.earlier)}{describe_party(meeting.later)}"
    }
    :link_loop(link) => {
      "link loop at {shlex.quote(link.source().path)}{until}\n    {describe_stake(link)}\n"
    }
  }
}

fn describe_meeting(meeting: Meeting) -> Text {
  var text = describe_party(meeting.earlier) + describe_party(meeting.later)
  if why_not_excused(meeting.earlier.stake, meeting.later.stake) is some(reason) {
    text.add("    note: {reason}\n")
  }

  for party in meeting.diversions {
    text.add("    note: another package diverts {describe_entry(party.stake.source())}\n")
    text.add(describe_links(party.links))
  }

  text
}

fn describe_party(party: Party) -> Text {
  "    {describe_stake(party.stake)}\n{describe_links(party.links)}"
}

fn describe_links(links: [Stake]) -> Text {
  var text = ""
  for link in links {
    text.add("      through {describe_entry(link.source())} of {link.release.label()}\n")
  }

  text
}

fn describe_stake(stake: Stake) -> Text {
  verb = if stake.kind() == stake.source().kind { "has" } else { "needs a directory there for" }
  "{stake.release.label()} {verb} {describe_entry(stake.source())}"
}

fn describe_entry(entry: Entry) -> Text {
  match entry.kind {
    :file => "file {shlex.quote(entry.path)}"
    :directory => "dir {shlex.quote(entry.path)}"
    :link => "link {shlex.quote(entry.path)} -> {shlex.quote(entry.target)}"
  }
}

// Explains a replacement that the maintainer may have expected to prevent this clash.
fn why_not_excused(earlier: Stake, later: Stake) -> Text? {
  (holder, newcomer) = (earlier.release, later.release)
  if holder.name == newcomer.name { return none }

  declared = newcomer.replacements.filter(relation => relation.name == holder.name)
  if rules.replaces(newcomer, holder) {
    obstacle = if later.role == :sent_directory {
      "a link sends its directory there"
    } else {
      "a directory can't be taken over"
    }

    "{newcomer.label()} replaces {holder.label()}, but {obstacle}"
  } else if not declared.is_empty() {
    ranges = declared.map(relation => describe_range(relation)).join(" or ")
    "{newcomer.label()} only replaces {holder.name} {ranges}"
  } else if rules.replaces(holder, newcomer) {
    "{holder.label()} replaces {newcomer.label()}, but not the other way round"
  } else {
    none
  }
}

fn describe_range(relation: Relation) -> Text {
  relation.bounds.map(bound => "{bound.comparison.symbol} {bound.limit.text}").join(" ")
}
