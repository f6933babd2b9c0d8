// A pull reader for XML 1.0. It builds no tree and doesn't recurse, so a file may be of any depth.
// Namespace prefixes are dropped from element names, and a DTD's declarations are refused.
import scan

// Both count from 1, and a column is a character.
pub data Position { line: Int = 1, column: Int = 1 }
pub data XmlError { at: Position, message: Text }
pub data Attribute { name: Str, value: Text }
pub data Tag { name: Str, at: Position, attributes: List<Attribute> }

data OpenElement { name: Str, line: Int }

pub type Reader {
  input: scan.Scanner,
  open: List<OpenElement> = [],
  is_self_closed: Bool = false,  // The innermost open element was written <like/> this.

  // The last offset that was located, so that each byte is counted once even on one long line.
  located: Size = 0,
  position: Position = Position {},
}
  claim @located + @input.rest.size <= @input.text.size

// Every step reads a byte or closes an element, so this shows that each loop over a file ends.
pub spec fn Reader.work_left(self) -> Int { 2 * @input.remaining() + @open.size }

const spaces = ascii_set(" \t\r\n")
const markup_start = ascii_set("<&")

const encoding_letters =
  ascii_set_where(c => c is 'a'..='z' | 'A'..='Z' | '0'..='9' | '.' | '_' | '-')

const public_id_marks = ascii_set(" \r\n-'()+,./:=?;!*#@$_%")
const reference_letters = ascii_set_where(c => c is 'a'..='z' | 'A'..='Z' | '0'..='9' | '#')

pub fn Tag.attribute(self, name: Str) -> Str? {
  (try @attributes.first_where(attribute => attribute.name == name)).value[..]
}

// Returns where reading `text` from here leads. A line ends with LF, CR or both.
pub fn Position.after(self, text: [u8]) -> Position {
  var line = @line, column = @column, previous: u8 = 0
  for byte in text {
    if byte is '\r' | '\n' {
      if byte == '\r' or previous != '\r' { line += 1 }
      column = 1
    } else if byte is not 0x80..=0xbf {
      column += 1
    }

    previous = byte
  }

  Position { line, column }
}

fn is_allowed(c: Char) -> Bool { Int(c) is 9 | 10 | 13 | 0x20..=0xfffd | 0x10000..=0x10ffff }

// These leave out the spaces and punctuation beyond ASCII, such as curly quotes.
fn is_name_start(c: Char) -> Bool {
  c is 'a'..='z' | 'A'..='Z' | '_' | ':'
    or Int(c) is 0xc0..=0xd6 | 0xd8..=0xf6 | 0xf8..=0x2ff | 0x370..=0x37d | 0x37f..=0x1fff
    or Int(c) is 0x200c..=0x200d | 0x2070..=0x218f | 0x2c00..=0x2fef | 0x3001..=0xd7ff
    or Int(c) is 0xf900..=0xfdcf | 0xfdf0..=0xfffd | 0x10000..=0xeffff
}

fn is_name_part(c: Char) -> Bool {
  is_name_start(c) or c is '0'..='9' | '-' | '.' | '·' or Int(c) is 0x300..=0x36f | 0x203f..=0x2040
}

pub fn Reader.new(text: Str) -> Reader {
  var input = scan.new(text)
  allowed = input.eat_chars_while(is_allowed)
  if input.peek() is some(c) {
    message = "the character U+{Int(c).hex(4).upper_ascii()} isn't allowed in XML"
    fail XmlError { at: Position {}.after(allowed), message }
  }

  Reader { input: scan.new(text) }
}

fn Reader.locate(edit self) -> Position {
  offset = @input.offset()
  @position = @position.after(@input.text.bytes[@located..offset])
  @located = offset
  @position
}

fn Reader.error_at(self, offset: Size, message: Str) -> XmlError {
  require offset <= @input.text.size

  XmlError { at: Position {}.after(@input.text.bytes[..offset]), message }
}

fn Reader.error(self, message: Str) -> XmlError { @error_at(@input.offset(), message) }

fn Reader.require_next(edit self, text: Str) {
  if not @input.eat(text) { fail @error("expected {text}") }
}

fn Reader.name(edit self) -> Str {
  if not (@input.peek() is some(c) and is_name_start(c)) { fail @error("expected a name") }
  @input.eat_chars_while(is_name_part)
}

// Returns what's between `opener` and `closer`, or none if `opener` doesn't come next.
fn Reader.section(edit self, opener: Str, closer: Str) -> Str? {
  from self

  start = @input.offset()
  if not @input.eat(opener) { return none }
  inside = @input.eat_until_text(closer)
  if not @input.eat(closer) { fail @error_at(start, "this {opener} has no {closer}") }
  inside
}

fn Reader.skip_instruction(edit self) -> Bool {
  start = @input.offset()
  target = (@section("<?", "?>") else return false).cut_in(spaces).0
  if not (target.chars.first() is some(c) and is_name_start(c) and target.chars.all(is_name_part)) {
    fail @error_at(start, "expected a name after <?")
  }

  if target.equals_no_case_ascii("xml") {
    fail @error_at(start, "<?xml has to be at the very start of the file")
  }

  true
}

// Skips one comment or processing instruction, and returns whether there was one.
fn Reader.skip_remark(edit self) -> Bool {
  claim if succeeds {
    @work_left() <= old @work_left() - if result { 1 } else { 0 }
  }

  start = @input.offset()
  comment = @section("<!--", "-->") else return @skip_instruction()
  if comment.contains("--") or comment.ends_with("-") {
    fail @error_at(start, "a comment can't contain --")
  }

  true
}

fn Reader.skip_remarks(edit self) {
  @input.skip_while(spaces)
  while @skip_remark() { @input.skip_while(spaces) }
}

fn referenced_char(name: Str) -> Char? {
  match name {
    "lt" => '<'
    "gt" => '>'
    "amp" => '&'
    "apos" => '\''
    "quot" => '"'
    else => {
      digits = try name.strip_prefix("#")
      code = if digits.strip_prefix("x") is some(hex) {
        hex.parse_digits(16)
      } else {
        digits.parse_digits(10)
      }

      c = try Char.of(try u32.of(try code))
      if is_allowed(c) { c } else { none }
    }
  }
}

// Reads a reference such as &amp; or &#xe9;.
fn Reader.reference(edit self) -> Char {
  start = @input.offset()
  @require_next("&")
  name = @input.eat_while(reference_letters)
  if not @input.eat(";") { fail @error_at(start, "a plain & has to be written &amp;") }
  referenced_char(name) else fail @error_at(start, "&{name}; isn't a character that XML knows")
}

fn Reader.quoted_value(edit self) -> Text {
  claim @work_left() <= old @work_left()

  start = @input.offset()
  quote = if @input.eat("\"") {
    "\""
  } else if @input.eat("'") {
    "'"
  } else {
    fail @error("expected a value in quotes")
  }

  var value = ""
  while not @input.eat(quote) {
    match @input.peek() {
      none => fail @error_at(start, "this quote is never closed")
      some('<') => fail @error("a < in a value has to be written &lt;")
      some('&') => value.push_char(@reference())
      some(c) => {
        if not @input.eat("\r\n") { _ = @input.next() }
        value.push_char(if c is '\t' | '\r' | '\n' { ' ' } else { c })
      }
    }
  }

  value
}

fn Reader.start_tag(edit self) -> Tag {
  claim if succeeds { @work_left() < old @work_left() }

  at = @locate()
  @require_next("<")
  name = @name()
  var attributes = List<Attribute>(), seen = Set<Str>()
  loop {
    decreases @input.remaining()

    has_space = not @input.eat_while(spaces).is_empty()
    @is_self_closed = @input.eat("/>")
    if @is_self_closed or @input.eat(">") { break }
    if not has_space { fail @error("expected > or a space") }

    start = @input.offset()
    key = @name()
    if seen.has(key) { fail @error_at(start, "the attribute {key} is given twice") }
    seen.add(key)
    @input.skip_while(spaces)
    @require_next("=")
    @input.skip_while(spaces)
    attributes.push(Attribute { name: key, value: @quoted_value() })
  }

  @open.push(OpenElement { name, line: at.line })
  Tag { name: name.cut(':').1 else name, at, attributes }
}

// Reads the innermost open element's text up to its next child or through its end tag, and
// returns whether a child comes next.
fn Reader.content(edit self, add: fn(Str)) -> Bool {
  claim if succeeds {
    @work_left() <= old @work_left() - if result { 0 } else { 1 }
  }

  element = @open.last() else panic("an element is open")
  while not @is_self_closed {
    decreases @input.remaining()

    start = @input.offset()
    plain = @input.eat_until_one_of(markup_start)
    if plain.find_bytes("]]>") is some(at) {
      fail @error_at(start + at, "]]> has to be written ]]&gt;")
    }

    add(plain)

    markup = @input.offset()
    if @input.is_at_end() {
      fail @error("the file ends inside <{element.name}>, which opens on line {element.line}")
    } else if @input.peek_byte() == '&' {
      add("{@reference()}")
    } else if @input.eat("</") {
      if @name() != element.name {
        fail @error_at(
          markup,
          "expected </{element.name}>, to close the one on line {element.line}",
        )
      }

      @input.skip_while(spaces)
      @require_next(">")
      break
    } else if @section("<![CDATA[", "]]>") is some(raw) {
      add(raw)
    } else if not @skip_remark() {
      return true
    }
  }

  @is_self_closed = false
  _ = @open.pop()
  false
}

fn Reader.require_space(edit self) {
  if @input.eat_while(spaces).is_empty() { fail @error("expected a space") }
}

// Skips a value in quotes, in which & and < mean nothing. `what` names it in an error.
fn Reader.skip_literal(edit self, what: Str, is_valid: fn(Str) -> Bool) {
  start = @input.offset()
  value =
    @section("\"", "\"") else @section("'", "'") else fail @error("expected a value in quotes")
  if not is_valid(value) { fail @error_at(start, "{what} can't be \"{value}\"") }
}

// Skips one part of the declaration and the spaces after it, and returns whether it was there.
fn Reader.skip_setting(edit self, name: Str, is_valid: fn(Str) -> Bool) -> Bool {
  if not @input.eat(name) { return false }
  @input.skip_while(spaces)
  @require_next("=")
  @input.skip_while(spaces)
  @skip_literal(name, is_valid)
  has_space = not @input.eat_while(spaces).is_empty()
  if not has_space and @input.peek_byte() != '?' { fail @error("expected ?> or a space") }
  true
}

fn is_version(text: Str) -> Bool {
  text.strip_prefix("1.") is some(minor) and minor.size > 0 and minor.bytes.all(c => c.is_digit())
}

fn is_encoding_name(text: Str) -> Bool {
  text.get(0) is some(first) and first.is_letter() and text.bytes.all(c => encoding_letters.has(c))
}

fn is_public_id(text: Str) -> Bool {
  text.bytes.all(c => c.is_letter() or c.is_digit() or public_id_marks.has(c))
}

fn Reader.skip_declaration(edit self) {
  var ahead = scan.new(@input.rest)
  if not (ahead.eat("<?") and ahead.eat_chars_while(is_name_part).equals_no_case_ascii("xml")) {
    return
  }

  @require_next("<?xml")
  @require_space()
  if not @skip_setting("version", is_version) { fail @error("expected version") }
  _ = @skip_setting("encoding", is_encoding_name)
  _ = @skip_setting("standalone", text => text is "yes" | "no")
  @require_next("?>")
}

fn Reader.skip_doctype(edit self) {
  start = @input.offset()
  if not @input.eat("<!DOCTYPE") { return }
  @require_space()
  _ = @name()
  @input.skip_while(spaces)

  is_public = @input.eat("PUBLIC")
  if is_public {
    @require_space()
    @skip_literal("a public ID", is_public_id)
  }

  if is_public or @input.eat("SYSTEM") {
    @require_space()
    @skip_literal("an address", _ => true)
    @input.skip_while(spaces)
  }

  if @input.peek_byte() == '[' {
    fail @error_at(start, "a DOCTYPE with declarations of its own isn't supported")
  }

  @require_next(">")
}

// Opens the document's root element. Call this first.
pub fn Reader.root(edit self) -> Tag {
  @skip_declaration()
  @skip_remarks()
  @skip_doctype()
  @skip_remarks()
  if @input.peek_byte() != '<' { fail @error("expected an XML element") }
  @start_tag()
}

// Opens the next child of the innermost open element. If it has no more, this closes it.
pub fn Reader.next_child(edit self) -> Tag? {
  claim if succeeds { @work_left() < old @work_left() }

  if @content(_ => {}) { @start_tag() } else { none }
}

// Closes the innermost open element, and returns its text without the spaces around it.
pub fn Reader.text(edit self) -> Text {
  claim if succeeds { @work_left() < old @work_left() }

  var text = ""
  if @content(piece => text.add(piece)) { fail @error("expected only text in this element") }
  text.trim()
}

// Closes the innermost open element, and checks but ignores what's left in it.
pub fn Reader.skip(edit self) {
  claim if succeeds { @work_left() <= old @work_left() }

  depth = @open.size
  while @open.size >= depth {
    decreases @work_left()

    _ = @next_child()
  }
}

// How many elements are open.
pub fn Reader.depth(self) -> Size { @open.size }

// Whether the root element has been closed.
pub fn Reader.is_done(self) -> Bool { @open.is_empty() }

// Checks what follows the root element. Call this last.
pub fn Reader.finish(edit self) {
  @skip_remarks()
  if not @input.is_at_end() { fail @error("expected nothing after the root element") }
}
