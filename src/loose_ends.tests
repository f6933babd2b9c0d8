import ./fixtures { catalog_of, define, define_all, listed }

fn problems_in(definitions: [Str]) -> List<Text> {
  listed(problems(catalog_of(define_all(definitions))))
}

test "what's empty or unused is reported" {
  expect problems_in(["APR_1001", "ACO_1001", "AO_1001", "AP_00011001", "ATU_00000001"]) == [
    "1 error: APR_1001 has no contents",
    "2 error: ACO_1001 has no objects",
    "3 warning: AO_1001 has no packs, tracks or objects",
    "4 error: AP_00011001 has no channels or packs",
    "2 warning: ACO_1001 isn't in any audioProgramme",
    "3 warning: AO_1001 isn't in any audioContent",
    "5 warning: ATU_00000001 isn't in any audioObject",
  ]
}

test "a nested object is in use, and a file needn't have programmes" {
  expect problems_in([
    "ACO_1001 AO_1001",
    "AO_1001 AO_1002",
    "AO_1002 ATU_00000001",
    "ATU_00000001",
  ]).is_empty()
}

test "silence fills an object, but an alternative doesn't" {
  expect problems_in(["AO_1001 ATU_00000000"]).is_empty()

  alternative = "<audioComplementaryObjectIDRef>AO_1002</audioComplementaryObjectIDRef>"
  expect listed(problems(catalog_of([define("AO_1001", inside: alternative)])))
    == ["1 warning: AO_1001 has no packs, tracks or objects"]
}
