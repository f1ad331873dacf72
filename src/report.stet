// Puts the findings into words.
import ./blame { Finding, Impact }

pub fn seconds(time: F64) -> Text { "{(time.round_to(1) + 0.0).without_exponent()} s" }

pub fn meters(millimeters: Size) -> Text {
  "{millimeters / 1000}.{(millimeters % 1000).zero_pad(3)} m"
}

pub fn verdict(finding: Finding) -> Text {
  claim if finding.worst() is none { result == "rocked by no boat" }

  // It names the boat that's blamed, and then only any that tie with it.
  claim if finding.worst() is some(worst) {
    ties = finding.impacts[1..]
      .filter(other => other.height_mm == worst.height_mm)
      .map(other => other.boat)
    result
      == "rocked most by {worst.boat}"
        + if ties.is_empty() { "" } else { ", tied with " + ties.join(" and ") }
  }

  worst = finding.worst() else return "rocked by no boat"
  tied = finding.impacts[1..].filter(other => other.height_mm == worst.height_mm)
  ties = if tied.is_empty() {
    ""
  } else {
    ", tied with {tied.map(other => other.boat).join(" and ")}"
  }

  "rocked most by {worst.boat}{ties}"
}

fn impact_line(impact: Impact) -> Text {
  "  {meters(impact.height_mm)}  {impact.boat}, highest at {seconds(impact.extremes.crest_time)}\n"
}

fn paragraph(finding: Finding) -> Text {
  claim result.starts_with("\n{finding.mooring.name}: {verdict(finding)}\n")

  lines = finding.impacts.map(impact_line)
  "\n{finding.mooring.name}: {verdict(finding)}\n" + lines.join("")
}

pub fn text(findings: [Finding], now: F64) -> Text {
  // Each mooring has its paragraph, in order, and there's nothing else but the heading.
  claim if not findings.is_empty() {
    result
      == "Wave heights from crest to trough, up to {seconds(now)}\n"
        + findings.flat_map(finding => paragraph(finding).bytes)
  }

  if findings.is_empty() { return "There are no moorings to report on.\n" }
  var output = "Wave heights from crest to trough, up to {seconds(now)}\n"
  for finding in findings { output.add(paragraph(finding)) }

  output
}
