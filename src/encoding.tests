fn decoded(bytes: [u8]) -> Text {
  decode(bytes) catch e { "{e.at.line}:{e.at.column} {e.message}" }
}

test "UTF-8 and UTF-16 read back" (content: Text) {
  text = "<a>{content}</a>"
  expect decode(text.bytes) == text
  expect decode("\u{feff}{text}".bytes) == text

  var little = List<u8>(), big = List<u8>()
  for unit in "\u{feff}{text}".to_utf16() {
    little.put_le16(unit)
    big.put_be16(unit)
  }

  expect decode(little) == text and decode(big) == text
}

test "a declared encoding is used or refused" {
  expect decoded(concat(["<?xml version='1.0' encoding='iso-8859-1'?>", [0xe9]])).ends_with("?>é")
  expect decoded("<?xml encoding=\"US-ASCII\"?><a/>").ends_with("<a/>")
  expect decoded("<?xml encoding='Shift_JIS'?>é")
    == "1:1 the encoding SHIFT_JIS isn't supported, so save the file as UTF-8"
}

test "bad bytes are located" {
  expect decoded(concat(["<a>\né", [0xe9], "</a>"])) == "2:2 this isn't valid UTF-8"
  expect decoded([0xff, 0xfe, 'a', 0, 0x00, 0xd8, 'b', 0]) == "1:2 this isn't valid UTF-16"
  expect decoded([0xfe, 0xff, 0, 'a', 0]) == "1:2 this isn't valid UTF-16"
}

test "only the declaration names an encoding" {
  expect decoded("<?xml-stylesheet href='encoding.xsl' type='text/xsl'?>é").ends_with("?>é")
}
