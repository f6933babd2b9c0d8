import ./fixtures { catalog_of, define, listed }

fn pack_key() -> Key { Key { kind: :pack, id: "AP_00011001" } }

test "an ID that's defined twice alike is an error, but can be followed" {
  catalog = catalog_of([
    define("AP_00011001 AC_00011001 AC_00011002"),
    define("AP_00011001 AC_00011002 AC_00011001"),
  ])
  expect listed(catalog.conflicts) == ["2 error: AP_00011001 is already defined on line 1"]
  expect catalog.get(pack_key()) is not none
}

test "an ID with two meanings gives neither" {
  catalog = catalog_of([define("AP_00011001 AC_00011001"), define("AP_00011001 AC_00011002")])
  expect listed(catalog.conflicts) == ["2 error: AP_00011001 is differently defined on line 1"]
  expect catalog.defines(pack_key()) and catalog.get(pack_key()) is none
}
