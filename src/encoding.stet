// Turns an XML file's bytes into text, going by its byte-order mark or its declaration.
import ./xml { Position, XmlError }

const quotes = ascii_set("\"'")

fn declared_encoding(bytes: [u8]) -> Text? {
  declaration = (try bytes.strip_prefix("<?xml")).cut('>').0.utf8_lossy()
  if not (try declaration.get(0)).is_space() { return none }  // As in <?xml-stylesheet.
  after_key = try declaration.cut_text("encoding").1
  (try after_key.split_in(quotes).get(1)).upper_ascii()
}

// An error just after the part of the file that could be decoded.
fn error_after(decoded: Str, message: Str) -> XmlError {
  XmlError { at: Position {}.after(decoded), message }
}

fn from_utf8(bytes: [u8]) -> Text {
  if bytes.find_invalid_utf8() is some(at) {
    fail error_after(bytes[..at].utf8_lossy(), "this isn't valid UTF-8")
  }

  bytes.utf8() else panic("the bytes were just checked")
}

fn from_utf16(bytes: [u8], unit_at: fn(Int) -> u16?) -> Text {
  var units = List<u16>()
  while unit_at(2 * units.size) is some(unit) { units.push(unit) }

  // Decoding replaces half of a surrogate pair, which shows when the text is encoded again.
  text = Text.from_utf16(units)
  for at, unit in text.to_utf16() {
    if unit != (units.get(at) else panic("a replacement is one unit long")) {
      fail error_after(Text.from_utf16(units[..at]), "this isn't valid UTF-16")
    }
  }

  if bytes.size % 2 == 1 { fail error_after(text, "this isn't valid UTF-16") }
  text
}

pub fn decode(bytes: [u8]) -> Text {
  match bytes {
    [0xef, 0xbb, 0xbf, ..] => from_utf8(bytes[3..])
    [0xff, 0xfe, ..] => from_utf16(bytes[2..], at => bytes[2..].le16(at))
    [0xfe, 0xff, ..] => from_utf16(bytes[2..], at => bytes[2..].be16(at))
    else => match declared_encoding(bytes) else "UTF-8" {
      "UTF-8" | "UTF8" => from_utf8(bytes)
      "ISO-8859-1" => Text.from_latin1(bytes)

      // Whatever encoding lets the declaration be read agrees with UTF-8 on ASCII.
      other => if bytes.is_ascii() {
        from_utf8(bytes)
      } else {
        fail error_after("", "the encoding {other} isn't supported, so save the file as UTF-8")
      }
    }
  }
}
