import ./fixtures { catalog_of, define, listed, timed_channel }

fn repeat_problems(catalog: Catalog) -> List<Text> {
  listed(catalog.conflicts + catalog.copy_problems)
}

fn pack_key() -> Key { Key { kind: :pack, id: "AP_00011001" } }

test "an ID that's defined twice alike is an error, but can be followed" {
  catalog = catalog_of([
    define("AP_00011001 AC_00011001 AC_00011002"),
    define("AP_00011001 AC_00011002 AC_00011001"),
  ])
  expect repeat_problems(catalog) == ["2 error: AP_00011001 is already defined on line 1"]
  expect catalog.get(pack_key()) is not none
}

test "an ID with two meanings gives neither" {
  catalog = catalog_of([define("AP_00011001 AC_00011001"), define("AP_00011001 AC_00011002")])
  expect repeat_problems(catalog) == ["2 error: AP_00011001 is differently defined on line 1"]
  expect catalog.defines(pack_key()) and catalog.get(pack_key()) is none
}

test "a mix may repeat a common definition, but not change it" {
  standard = define("AP_00011001 AC_00011001")
  repeated = catalog_of([standard], [standard])
  expect repeat_problems(repeated).is_empty() and repeated.definitions.size == 1

  renamed = catalog_of([standard.replace("ap_00011001", "Mine")], [standard])
  expect repeat_problems(renamed)
    == [`1 warning: AP_00011001 is named "ap_00011001" on line 1 of the common definitions`]
  expect renamed.get(pack_key())?.name == "Mine"

  changed = catalog_of([define("AP_00011001 AC_00011002")], ["", standard])
  expect repeat_problems(changed)
    == ["1 error: AP_00011001 is differently defined on line 2 of the common definitions"]
  expect changed.get(pack_key()) is none
}

test "a repeated stream that names its channel needn't say again that it's PCM" {
  ids = "AS_00010001 AC_00010001 AP_00010001"
  expect repeat_problems(catalog_of([define(ids)], [define(ids, "formatLabel='0001'")])).is_empty()
}

test "only the common definitions that the mix uses are kept" {
  catalog = catalog_of(
    [define("ATU_00000001 AT_00010001_01")],
    [
      define("AP_00010001 AC_00010001 AC_00010009"),
      define("AC_00010001"),
      define("AS_00010001 AC_00010001 AT_00010001_01"),
      define("AT_00010001_01"),
    ],
  )
  expect catalog.definitions.map(definition => definition.key.id)
    == ["ATU_00000001", "AC_00010001", "AS_00010001", "AT_00010001_01"]
}

test "two channels agree if their times and positions have the same values" {
  standard = timed_channel("AC_00031001", "0.0+0.5")
  respelled = timed_channel("AC_00031001", "0S1+24000S48000").replace(">0<", ">0.00<")
  expect repeat_problems(catalog_of([respelled], [standard])).is_empty()

  changed = each(
    timed_channel("AC_00031001", "0.0+24001S48000"),
    timed_channel("AC_00031001", "0.0+"),
    standard.replace(">0<", ">1<"),
  )
  expect catalog_of([changed], [standard]).get(Key { kind: :channel, id: "AC_00031001" }) is none
}

test "any difference in meaning makes an ID ambiguous" {
  channel = timed_channel("AC_00011001", "0.0+1.0")
  alternative = "<audioComplementaryObjectIDRef>AO_1002</audioComplementaryObjectIDRef>"
  (one, other) = each(
    (define("AO_1001", "start='1.0'"), define("AO_1001", "start='2.0'")),
    (define("AO_1001 ATU_00000000"), define("AO_1001")),
    (define("AO_1001 AO_1002"), define("AO_1001", inside: alternative)),
    (define("AO_1001 AP_00011001"), define("AO_1001 AP_00011001 AP_00011001")),
    (define("AP_00011001"), define("AP_00011001").replace("'0001'", "'0003'")),
    (define("AS_00011001 AP_00011001"), define("AS_00011001 AP_00011001", "formatLabel='0001'")),
    (channel, timed_channel("AC_00011001", "0.0+1.0 1.0+1.0")),
    (channel, channel.replace("</audioBlockF", "<speakerLabel>M+000</speakerLabel></audioBlockF")),
  )
  catalog = catalog_of([one], [other])
  expect catalog.get(catalog.definitions[0].key) is none
}
