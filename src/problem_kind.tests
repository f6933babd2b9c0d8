import ./problem { Location }

const start = Location { source: :mix, line: 1, column: 1 }

fn are_alike(one: Str, other: Str) -> Bool {
  ProblemKind.of(start.error(one)) == ProblemKind.of(start.error(other))
}

test are_alike {
  "AO_1001 lists ATU_00000001 twice", "AO_10FF lists ATU_0000000A twice" => true
  "AO_1001 is empty", "AP_00031001 is empty"                             => true
  "at 00:00:02.50000, so", "at 100:59:02.16001S48000, so"                => true
  `is named "Bed (AO_100a)"`, `is named "Bed (AO_1002)"`                 => true
  `is named "Bed"`, `is named "Bee"`                                     => false
  `is named "AO_1001"`, `is named ""`                                    => false
  `is named "AO_1001"`, `is named AO_1001`                               => false
  "gap of 0.00001 s", "gap of 0.00002 s"                                 => false
  "gap of 1/48000 s", "gap of 1/44100 s"                                 => false
  "overlap on track 3: ATU_00000001", "overlap on track 4: ATU_00000001" => false
  "AO_1001 is defined on line 3", "AO_1001 is defined on line 4"         => false
  "no track for AC_00010001", "no track for AC_00010001, AC_00010002"    => false
}

test "each form of ID and clock time is set aside" {
  word = each(
    "APR_10aF",
    "ACO_10aF",
    "AO_10aF",
    "AP_000310aF",
    "AC_000310aF",
    "AS_000310aF",
    "AT_000310aF_0B",
    "ATU_000000aF",
    "AB_000310aF_0000000B",
    "00:00:02",
    "00:00:02.5",
    "00:00:02.0000000000000000000000000000000000000001",
    "123:59:59.1S3",
  )
  expect are_alike("{word} and \"{word}\", or {word}", "AO_1001 and \"AO_1002\", or AO_1003")
}

// Each is tried with a 1 and with a 2 in place of the #.
test "what only resembles an ID or a clock time counts" {
  word = each(
    "AO_10#",
    "AO_100#0",
    "AO_1000#",
    "AO_10G#",
    "ao_100#",
    "XAO_100#",
    "AO_100#_01",
    "AO_100#-b",
    "éAO_100#",
    "AB_0003100#",
    "AT_0003100#",
    "AX_100#",
    "#.5",
    "#S48000",
    "00:0#.5",
    "00:00:6#.00000",
    "00:00:0#,50000",
    "00:00:0#:12",
    "00:00:0#.48000S48000",
    "-00:00:0#.00000",
  )
  expect not are_alike("has \"{word.replace("#", "1")}\"", "has \"{word.replace("#", "2")}\"")
}

test "the file and the severity count, and the place only if a problem stands alone" (
  one: Problem,
  other: Problem,
) {
  twin = Problem { ..other, message: one.message }
  expect (ProblemKind.of(one) == ProblemKind.of(twin))
    == if one.stands_alone or twin.stands_alone {
      one == twin
    } else {
      one.at.source == twin.at.source and one.severity == twin.severity
    }
}

test "any other character counts, even a space or a quote" (before: Text, after: Text) {
  added = each(" ", ",", "\"", "0", "\u{ff}")
  expect not are_alike("{before}?{after}", "{before}?{added}{after}")
}
