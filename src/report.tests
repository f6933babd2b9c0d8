import ./fixtures { printed }

test "each problem is printed on a line of its own, with its place" (problems: List<Problem>) {
  text = printed(Report { problems })
  lines = text.lines()
  expect lines.size == problems.size + 1
  for number, Problem { at, severity, message, .. } in problems {
    place = "{at.source.name}:{at.line}:{at.column}"
    expect lines[number] == "{place}: {severity.name}: {printf.replace_control_chars(message)}"
  }
}
