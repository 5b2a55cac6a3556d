// How reports leave the program: as text or JSON, and as an exit code.
import json
import ./report { Entry, Report }
import ./report_rules
import ./wording { shown }

pub fn as_json(reports: List<Report>) -> Text {
  claim json.means(result, reports)

  json.pretty(json.encode(reports)) + "\n"
}

pub fn as_text(reports: [Report]) -> Text {
  // No holdup's line is left out.
  claim every report in reports {
    every held in report.holdups {
      if holdup_line(held) returns printed { result.contains(printed) }
    }
  }

  var text = ""
  for report in reports {
    mark = if report.needs_attention { " (needs attention)" } else { "" }
    text.add(line("{report.account}: {report.summary}{pause_mark(report)}{mark}"))
    for held in report.holdups { text.add(holdup_line(held)) }
    for note in report.notes { text.add(line("  {note}")) }
  }

  text
}

fn pause_mark(report: Report) -> Text {
  if report.paused_since is some(since) { " (paused since {shown(since)})" } else { "" }
}

fn holdup_line(held: Entry) -> Text {
  bullet = if held.needs_attention { "!" } else { "-" }
  line("  {bullet} {title(held)} {held.detail}")
}

fn title(held: Entry) -> Text {
  risk = held.risk else return held.name
  if held.owner is some(owner) {
    "{held.name} ({risk.name}, {owner})"
  } else {
    "{held.name} ({risk.name})"
  }
}

// Names come from other servers, so they mustn't be able to add lines or control the terminal.
fn line(text: Str) -> Text {
  var safe = ""
  for char in text.chars {
    safe.push_char(if char.is_unsafe_to_print() { '?' } else { char })
  }

  safe + "\n"
}

pub fn exit_code(reports: [Report]) -> u8 {
  claim result is 0 | 1 | 3
  claim (result == 3) == any report in reports {
    report.phase is :failed or any held in report.holdups { report_rules.tells_of_setback(held) }
  }

  claim (result == 0) == (result != 3 and every report in reports { not report.needs_attention })

  if reports.any(report => report.phase is :failed or has_setback(report)) { return 3 }
  if reports.any(report => report.needs_attention) { 1 } else { 0 }
}

fn has_setback(report: Report) -> Bool {
  report.holdups.any(held => held.reason is :refused | :call_failed)
}
