// Puts the findings into words.
import ./blame { Finding, Impact }

pub fn seconds(time: F64) -> Text { "{(time.round_to(1) + 0.0).without_exponent()} s" }

pub fn meters(millimeters: Size) -> Text {
  "{millimeters / 1000}.{(millimeters % 1000).zero_pad(3)} m"
}

pub fn verdict(finding: Finding) -> Text {
  worst = finding.worst() else return "rocked by no boat"
  tied = finding.impacts[1..].filter(other => other.height_mm == worst.height_mm)
  ties = if tied.is_empty() {
    ""
  } else {
    ", tied with {tied.map(other => other.boat).join(" and ")}"
  }

  "rocked most by {worst.boat}{ties}"
}

fn impact_line(impact: Impact) -> Text {
  "  {meters(impact.height_mm)}  {impact.boat}, highest at {seconds(impact.extremes.crest_time)}\n"
}

pub fn text(findings: [Finding], now: F64) -> Text {
  if findings.is_empty() { return "There are no moorings to report on.\n" }
  var output = "Wave heights from crest to trough, up to {seconds(now)}\n"
  for finding in findings {
    output.add("\n{finding.mooring.name}: {verdict(finding)}\n")
    for impact in finding.impacts { output.add(impact_line(impact)) }
  }

  output
}
