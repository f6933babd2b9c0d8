import ./fixtures { listed }

// Each row as its line, its number, its UID, and each reference with its column. Problems follow.
fn read_back(bytes: [u8]) -> Text {
  found = read(bytes)
  var lines = List<Text>()
  for track, rows in found.rows {
    for row in rows {
      links =
        row.references.map(link => "{link.target.kind.name} {link.target.id}:{link.at.column}")
      lines.push("{row.at.line}: {row.number} {track.id} {links.join(" ")}")
    }
  }

  (lines + listed(found.problems)).join("; ")
}

test read_back {
  "1 ATU_00000001 AT_00010001_01 AP_00010002" => "1: 1 ATU_00000001 track_format AT_00010001_01:16 pack AP_00010002:31"
  "65535 ATU_0000000a AC_0003100b_00"      => "1: 65535 ATU_0000000A channel AC_0003100B:20"
  " 007\t\tATU_00000001  AC_00031001 \t"   => "1: 7 ATU_00000001 channel AC_00031001:21"
  "1 ATU_00000001 AT_00010001_00"          => "1: 1 ATU_00000001 track_format AT_00010001_00:16"
  "\u{feff}1 ATU_00000001 AC_00031001\r\n" => "1: 1 ATU_00000001 channel AC_00031001:16"
  "\u{feff}# a\r\n\r\n \t\n1 ATU_00000001 AC_00031001" => "4: 1 ATU_00000001 channel AC_00031001:16"
  ""                                       => ""
}

const not_a_row = "error: a row should be NUMBER UID FORMAT [PACK]"

test "any other line is skipped, with an error" {
  line = each(
    "1",
    "1 ATU_00000001",
    "0 ATU_00000001 AC_00031001",
    "65536 ATU_00000001 AC_00031001",
    "18446744073709551617 ATU_00000001 AC_00031001",
    "+1 ATU_00000001 AC_00031001",
    "A ATU_00000001 AC_00031001",
    "1 ATU_00000000 AC_00031001",
    "1 ATU_0000001 AC_00031001",
    "1 atu_00000001 AC_00031001",
    "1 ATU_0000000G AC_00031001",
    "1 ATU_00000001 AP_00031001",
    "1 ATU_00000001 AT_00031001",
    "1 ATU_00000001 AT_00031001_01_00",
    "1 ATU_00000001 AC_00031001_01",
    "1 ATU_00000001 AC_00031001_00_00",
    "1 ATU_00000001 AC_00031001 AC_00031001",
    "1 ATU_00000001 AC_00031001 AP_00031001_00",
    "1 ATU_00000001 AC_00031001 AP_00031001 AP_00031001",
    "1 ATU_00000001 AC_00031001 # Bee",
    "1\u{c}ATU_00000001 AC_00031001",
    "1 ATU_00000001 AC_00031001\r2 ATU_00000002 AC_00031001",
    " # Bee",
  )
  expect read_back("{line}\n2 ATU_00000001 AC_00031001")
    == "2: 2 ATU_00000001 channel AC_00031001:16; 1 {not_a_row}"
}

test "bytes that aren't UTF-8 spoil only their own line, unless it's a comment" {
  expect read_back(concat(["# caf", [0xe9], "\n", [0xe9], "\n1 ATU_00000001 AC_00031001"]))
    == "3: 1 ATU_00000001 channel AC_00031001:16; 2 {not_a_row}"
}

test "each further row for a UID names its first, and is kept" {
  found =
    read("#\n1 ATU_0000000A AC_00031001\n2 ATU_0000000a AC_00031002\n1 ATU_0000000A AC_00031001")
  expect listed(found.problems) == [
    "3 error: ATU_0000000A already has a row on line 2",
    "4 error: ATU_0000000A already has a row on line 2",
  ]
  expect found.rows.map((_, rows) => rows.size) == [3]
}
