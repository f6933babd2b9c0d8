import ./fixtures { catalog_of, define, listed }
import ./samples { example_common, example_mix }
import ./validation { validate }

test "a reference has to name a definition of its own kind" {
  catalog = catalog_of([
    define("ACO_1001 AO_100a AO_1002"),
    define("AO_100A ATU_00000000", inside: "<audioTrackUIDRef>ACO_1001</audioTrackUIDRef>"),
    define("AO_1003", inside: "<audioComplementaryObjectIDRef> </audioComplementaryObjectIDRef>"),
  ])
  expect listed(missing(catalog, none)) == [
    "1 error: ACO_1001 refers to audioObject AO_1002, which isn't defined",
    "2 error: AO_100A refers to audioTrackUID ACO_1001, but that's an audioContent",
    "3 error: AO_1003 has an empty reference to an audioObject",
  ]
}

test "whichever reference is misspelled, there's an error at its place" {
  var lines = example_mix.utf8_lossy().lines().map(line => "{line}")
  at = each(0..60)
  if at >= lines.size or not lines[at].contains("Ref>") { return }

  lines[at] = lines[at].replace("</", "9</")
  expect validate(lines.join("\n"), example_common, none).problems.any(problem => {
    (problem.at.line, problem.at.column) == (at + 1, 5)
      and problem.severity is :error
      and problem.message.ends_with("9, which isn't defined")
  })
}
