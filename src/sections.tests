// Cuts a report into its sections, for tests.

// Returns the lines under each heading, in order, without the colon or the section's own indent.
fn sections_of(report: Str) -> Map<Text, List<Text>> {
  var sections = Map<Text, List<Text>>()

  // The verdict comes first, and has no heading.
  for section in report.split_text("\n\n").list()[1..] {
    lines = section.lines()
    heading = lines[0].strip_suffix(":") else panic("a section has no heading")
    if lines.size == 1 or sections.has(heading) { panic("a section is empty or repeated") }
    sections[heading] =
      lines[1..].map(line => Text(line.strip_prefix("  ") else panic("a line isn't indented")))
  }

  sections
}

pub fn headings_in(report: Str) -> List<Text> { sections_of(report).keys() }

// There are none just if the report has no such section.
pub fn lines_under(heading: Str, report: Str) -> List<Text> {
  sections_of(report).get(heading) else []
}

test "a section keeps any further indent, and one that's absent has no lines" {
  report = "PASS\nLeaves\n\nFirst:\n  a\n    b\n\nLast:\n  c\n"
  expect headings_in(report) == ["First", "Last"]
  expect lines_under("First", report) == ["a", "  b"]
  expect lines_under("Last", report) == ["c"]
  expect lines_under("Missing", report) == []
}
