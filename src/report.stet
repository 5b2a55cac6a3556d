// What a run tells the operator about each account.
import ./snapshot { Snapshot }

pub type Phase = settled | failed

pub data Report { account: Text, phase: Phase, summary: Text }

pub fn of_snapshot(account: Str, seen: Snapshot) -> Report {
  ids = seen.issued.keys.map(key => key.id).join(", ")
  Report { account, phase: :settled, summary: "live keys: {ids}" }
}

pub fn of_failure(account: Str, message: Str) -> Report {
  Report { account, phase: :failed, summary: "failed: {message}" }
}

// Names come from other servers, so they mustn't be able to add lines or control the terminal.
pub fn as_text(reports: [Report]) -> Text {
  var text = ""
  for report in reports {
    text.add(printable("{report.account}: {report.summary}") + "\n")
  }

  text
}

fn printable(line: Str) -> Text {
  var safe = ""
  for char in line.chars {
    safe.push_char(if char.is_unsafe_to_print() { '?' } else { char })
  }

  safe
}

pub fn exit_code(reports: [Report]) -> u8 {
  if reports.any(report => report.phase is :failed) { 3 } else { 0 }
}
