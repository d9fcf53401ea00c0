// Words the outcome of a walk.
import shlex
import ./manifest { Entry, Relation }
import ./plans { Plan }
import ./rules { Stake }
import ./walk { Finding, Meeting, Outcome, Party }

pub fn report(plan: Plan, outcome: Outcome) -> Text {
  var text = "{plan.title}: {verdict(outcome)}\n"
  for finding in outcome.findings {
    text.add("  {step_name(plan, finding.step)}: {describe_finding(finding)}")
  }

  for conflict in outcome.conflicts {
    text.add("  {step_name(plan, conflict.step)}: impossible, ")
    text.add("{conflict.declarer.label()} conflicts with {conflict.other.label()}\n")
  }

  text
}

fn verdict(outcome: Outcome) -> Text {
  clashes = outcome.findings.count(finding => finding.problem is :clash(_))
  loops = outcome.findings.count(finding => finding.problem is :link_loop(_))
  warnings = outcome.findings.count(finding => finding.problem is :overlap(_))

  var parts = List<Text>()
  if not outcome.conflicts.is_empty() { parts.push("impossible") }
  if not outcome.has_failed() { parts.push("ok") }
  if clashes > 0 { parts.push(clashes.with_noun("clash", "clashes")) }
  if loops > 0 { parts.push(loops.with_noun("looping link", "looping links")) }
  if warnings > 0 { parts.push(warnings.with_noun("warning", "warnings")) }
  parts.join(", ")
}

fn step_name(plan: Plan, step: Int) -> Text {
  if step == 0 { return "step 0 (start)" }
  match plan.steps[step - 1] {
    :install(release) => "step {step} (install {release.label()})"
    :remove(name) => "step {step} (remove {name})"
  }
}

fn describe_finding(finding: Finding) -> Text {
  until = if finding.mended_at is some(step) { ", until step {step}" } else { "" }
  match finding.problem {
    :clash(meeting) => "clash at {shlex.quote(meeting.path)}{until}\n{describe_meeting(meeting)}"
    :overlap(meeting) => {
      heading = "warning, a package overlaps itself at {shlex.quote(meeting.path)}"
      "{heading}{until}\n{describe_meeting(meeting)}"
    }
    :link_loop(link) => {
      "link loop at {shlex.quote(link.source().path)}{until}\n    {describe_stake(link)}\n"
    }
  }
}

fn describe_meeting(meeting: Meeting) -> Text {
  var text = describe_party(meeting.earlier) + describe_party(meeting.later)
  if why_not_excused(meeting.earlier.stake, meeting.later.stake) is some(reason) {
    text.add("    note: {reason}\n")
  }

  for party in meeting.diversions {
    text.add("    note: another package diverts {describe_entry(party.stake.source())}\n")
    text.add(describe_links(party.links))
  }

  text
}

fn describe_party(party: Party) -> Text {
  "    {describe_stake(party.stake)}\n{describe_links(party.links)}"
}

fn describe_links(links: [Stake]) -> Text {
  var text = ""
  for link in links {
    text.add("      through {describe_entry(link.source())} of {link.release.label()}\n")
  }

  text
}

fn describe_stake(stake: Stake) -> Text {
  verb = if stake.kind == stake.source().kind { "has" } else { "needs a directory there for" }
  "{stake.release.label()} {verb} {describe_entry(stake.source())}"
}

fn describe_entry(entry: Entry) -> Text {
  match entry.kind {
    :file => "file {shlex.quote(entry.path)}"
    :directory => "dir {shlex.quote(entry.path)}"
    :link => "link {shlex.quote(entry.path)} -> {shlex.quote(entry.target)}"
  }
}

// Explains a replacement that the maintainer may have expected to prevent this clash.
fn why_not_excused(earlier: Stake, later: Stake) -> Text? {
  (holder, newcomer) = (earlier.release, later.release)
  if holder.name == newcomer.name { return none }

  declared = newcomer.replacements.filter(relation => relation.name == holder.name)
  if rules.replaces(newcomer, holder) {
    "{newcomer.label()} replaces {holder.label()}, but a directory can't be taken over"
  } else if not declared.is_empty() {
    ranges = declared.map(relation => describe_range(relation)).join(" or ")
    "{newcomer.label()} only replaces {holder.name} {ranges}"
  } else if rules.replaces(holder, newcomer) {
    "{holder.label()} replaces {newcomer.label()}, but not the other way round"
  } else {
    none
  }
}

fn describe_range(relation: Relation) -> Text {
  relation.bounds.map(bound => "{bound.comparison.symbol} {bound.limit.text}").join(" ")
}
