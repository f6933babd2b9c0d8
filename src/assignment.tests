import ./fixtures { catalog_of, define_all }

fn assignments_in(definitions: [Str]) -> List<Assignment> {
  catalog = catalog_of(define_all(definitions))
  assignments(catalog, Nesting(catalog), none, Map())
}

test "a track is traced up through nested and shared objects" {
  expect assignments_in([
    "APR_1002 ACO_1001 ACO_1002",
    "APR_1001 ACO_1001",
    "APR_1003 ACO_1003",
    "ACO_1001 AO_1001",
    "ACO_1002 AO_1003",
    "ACO_1003 AO_1004",
    "AO_1001 AO_1002",
    "AO_1002 AO_1003",
    "AO_1003 AP_00010001 ATU_00000001 AO_1004",
    "AO_1004",
    "ATU_00000001 AC_00010003 AP_00010001",
    "AP_00010001 AC_00010003",
    "AC_00010003",
  ])
    == [
      Assignment {
        track: "ATU_00000001",
        number: :no_table,
        in_use: [],
        channel: `AC_00010003 "ac_00010003"`,
        sound: "loudspeaker with no blocks",
        packs: [`AP_00010001 "ap_00010001"`],
        objects: [`AO_1003 "ao_1003"`],
        enclosing: [`AO_1001 "ao_1001"`, `AO_1002 "ao_1002"`],
        contents: [`ACO_1001 "aco_1001"`, `ACO_1002 "aco_1002"`],
        programmes: [`APR_1001 "apr_1001"`, `APR_1002 "apr_1002"`],
      },
    ]
}

test "what's missing or circular is shown as that" {
  found = assignments_in([
    "AO_1001 AO_1001 ATU_00000002 ATU_00000001",
    "ATU_00000002 AT_00010001_01 AP_00010002",
  ])
  expect found.map(track => track.channel)
    == ["unresolved: ATU_00000001 isn't defined", "unresolved: AT_00010001_01 isn't defined"]
  expect found[1].packs == ["unresolved: AP_00010002 isn't defined"]
  expect found[1].objects == [`AO_1001 "ao_1001" (circular)`]
}

test "a track isn't traced through an object with two meanings" {
  found = assignments_in(["ACO_1001 AO_1001", "AO_1001 ATU_00000001", "AO_1001"])
  expect found[0].objects == ["unresolved: AO_1001 has conflicting definitions"]
  expect found[0].contents.is_empty()
}

test "a track that names two packs is shown with both" {
  found = assignments_in(["ATU_00000001 AP_00010002 AP_00010001", "AP_00010001", "AP_00010002"])
  expect found[0].packs == [`AP_00010001 "ap_00010001"`, `AP_00010002 "ap_00010002"`]
}
