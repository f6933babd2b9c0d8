fn outcome(id: Str, label: Str?, title: Str?) -> Text {
  var problems = List<Problem>()
  found = read(id, label, title, Location { source: :mix, line: 1, column: 1 }, edit problems)
  ["{found?.title else "none"}", problems.map(problem => problem.message).join("; ")].join(": ")
}

test outcome {
  "AC_00010001", "0001", "DirectSpeakers" => "DirectSpeakers: "
  "AC_00031001", none, "Objects"          => "Objects: "
  "AC_00031001", none, none               => "Objects: AC_00031001 has no typeLabel or typeDefinition"
  "AC_00031001", "3", none                => "Objects: AC_00031001 has the unknown typeLabel \"3\""
  "AC_1", none, "Object"                  => "none: AC_1 has the unknown typeDefinition \"Object\""
  "AP_00040001", "0004", "HOA"            => "HOA: AP_00040001 is of type HOA, whose own rules aren't checked"
  "AP_A0001001", "a000", "Mine"           => "User Custom: AP_A0001001 is of type User Custom, whose own rules aren't checked"
  "AC_00031001", "0001", none             => "none: the ID, typeLabel and typeDefinition of AC_00031001 disagree: Objects and DirectSpeakers"
}
