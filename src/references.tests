import ./fixtures { catalog_of, define, listed }

test "a reference has to name a definition of its own kind" {
  catalog = catalog_of([
    define("ACO_1001 AO_100a AO_1002"),
    define("AO_100A ATU_00000000", inside: "<audioTrackUIDRef>ACO_1001</audioTrackUIDRef>"),
    define("AO_1003", inside: "<audioComplementaryObjectIDRef> </audioComplementaryObjectIDRef>"),
  ])
  expect listed(missing(catalog)) == [
    "1 error: ACO_1001 refers to audioObject AO_1002, which isn't defined",
    "2 error: AO_100A refers to audioTrackUID ACO_1001, but that's an audioContent",
    "3 error: AO_1003 has an empty reference to an audioObject",
  ]
}
