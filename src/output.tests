import ./report { Code }

test "the text has a line for each account, holdup and note, whatever they hold" (
  reports: List<Report>,
) {
  text = as_text(reports)
  lines = text.lines()
  var at = 0
  for report in reports {
    expect not report.needs_attention or lines[at].ends_with(" (needs attention)")
    for i, held in report.holdups {
      bullet = if held.needs_attention { "!" } else { "-" }
      name = if held.name.chars.any(char => char.is_unsafe_to_print()) { "" } else { held.name[..] }
      expect lines[at + 1 + i].starts_with("  {bullet} {name}")
    }

    at += 1 + report.holdups.size + report.notes.size
  }

  expect lines.size == at
}

test "the JSON gives each reason by its name" (held: Entry) {
  reason = each(Code.all)
  holdups: List<Entry> = [Entry { ..held, reason }]
  report = Report { account: "a", phase: :rotating, needs_attention: true, summary: "", holdups }
  expect as_json([report]).contains(`"reason": "` + reason.name + `"`)
}
