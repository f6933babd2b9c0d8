import ./drawn_mixes { AnyDefinition }
import ./fixtures { check, printed }
import ./problem { Location, Severity, Source }
import ./report { Report }

// The model knows which problems are alike from how it made them. Only `id` and `second` don't
// count.
type Digit = Int where 1 <= it <= 3
data ModelProblem { source: Source, severity: Severity, size: Digit, id: Digit, second: Digit }

fn ModelProblem.message(self) -> Text {
  "gap of 0.{@size} s: AO_100{@id} ends at 00:00:0{@second}.00000, and no later"
}

fn ModelProblem.is_like(self, other: ModelProblem) -> Bool {
  @source == other.source and @severity == other.severity and @size == other.size
}

test "a brief report matches a model, and has the same totals" (drawn: List<ModelProblem>) {
  var problems = List<Problem>(), expected = List<Text>()
  for line, one in drawn {
    at = Location { source: one.source, line, column: 1 }
    problems.push(Problem { at, severity: one.severity, message: one.message() })
    if drawn[..line].any(other => one.is_like(other)) { continue }

    others = drawn[line + 1..].count(other => one.is_like(other))
    count = if others == 0 { "" } else { " (and {others} more like it)" }
    expected.push("{one.source.name}:{line}:1: {one.severity.name}: {one.message()}{count}")
  }

  found = Report { problems }
  expected.push(printed(found).lines()[drawn.size])
  expect printed(found, is_brief: true) == "{expected.join("\n")}\n"
}

test "--brief prints each missing reference and circle as the full report does" (
  drawn: List<AnyDefinition>,
) {
  mix = drawn.filter(one => one.home is not :common).map(one => one.xml())
  common = drawn.filter(one => one.home is not :mix).map(one => one.xml())
  rows = [1, 2].map(n => "{n} ATU_0000000{n} AC_0001000{n} AP_0001000{n}")
  found = check(mix, common, rows)

  brief = printed(found, is_brief: true)
  for line in printed(found).lines() {
    if [" refers to ", "empty reference", "circular nesting"].any(words => line.contains(words)) {
      expect brief.contains("\n{line}\n")
    }
  }
}
