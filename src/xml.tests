// Reads a whole document, and lists its tags or says what's wrong. A <t> is read as text.
fn outline(text: Str) -> Text {
  list_tags(text) catch e { "{e.at.line}:{e.at.column} {e.message}" }
}

fn list_tags(text: Str) -> Text {
  var reader = Reader(text), parts = List<Text>()
  parts.push(reader.root().name)
  while not reader.is_done() {
    tag = reader.next_child() else continue
    parts.push("{tag.name}@{tag.at.line}:{tag.at.column}")
    for attribute in tag.attributes { parts.push("{attribute.name}=({attribute.value})") }
    if tag.name == "t" { parts.push("({reader.text()})") }
    if tag.name == "skip" { reader.skip() }
  }

  reader.finish()
  parts.join(" ")
}

test outline {
  "<a><t>&gt;&apos;&quot;</t></a>"                                        => "a t@1:4 (>'\")"
  "<?xml version='1.0'?><!DOCTYPE a SYSTEM 'a.dtd'><!-- c --><a/><?p?>\n" => "a"
  "<x:a xmlns:x='u'>\r\n<x:b/>\r<c></c >\né<d/></x:a>"                    => "a b@2:1 c@3:1 d@4:2"
  "<a><b x = '1>\"' y=\"&lt;&#65;&#xe9;\r\n\t&#10;\"/></a>"               => "a b@1:4 x=(1>\") y=(<Aé  \n)"
  "<a><t> A<!-- c -->&amp;<![CDATA[<&]]> </t><t/></a>"                    => "a t@1:4 (A&<&) t@1:43 ()"
  "<a><skip><b><c/></b></skip><skip/><d/></a>"                            => "a skip@1:4 skip@1:28 d@1:35"
}

test outline {
  ""                                   => "1:1 expected an XML element"
  "<a>\n<b></a>"                       => "2:4 expected </b>, to close the one on line 2"
  "<a><b>"                             => "1:7 the file ends inside <b>, which opens on line 1"
  "<a/><b/>"                           => "1:5 expected nothing after the root element"
  "<a x='1' x='2'/>"                   => "1:10 the attribute x is given twice"
  "<a x='1'y='2'/>"                    => "1:9 expected > or a space"
  "<a x=1/>"                           => "1:6 expected a value in quotes"
  "<a x/>"                             => "1:5 expected ="
  "<a x='1"                            => "1:6 this quote is never closed"
  "<a x='<'/>"                         => "1:7 a < in a value has to be written &lt;"
  "<a>M & E</a>"                       => "1:6 a plain & has to be written &amp;"
  "<a>&nbsp;</a>"                      => "1:4 &nbsp; isn't a character that XML knows"
  "<a>&#0;</a>"                        => "1:4 &#0; isn't a character that XML knows"
  "<a>&#xd800;</a>"                    => "1:4 &#xd800; isn't a character that XML knows"
  "<a>]]></a>"                         => "1:4 ]]> has to be written ]]&gt;"
  "<a><!-- b</a>"                      => "1:4 this <!-- has no -->"
  "<a><!-- b -- c --></a>"             => "1:4 a comment can't contain --"
  "<a><??></a>"                        => "1:4 expected a name after <?"
  "\n<?xml version='1.0'?><a/>"        => "2:1 <?xml has to be at the very start of the file"
  "<a><1/></a>"                        => "1:5 expected a name"
  "<a><t>b<c/></t></a>"                => "1:8 expected only text in this element"
  "<a>\u{1b}</a>"                      => "1:4 the character U+001B isn't allowed in XML"
  "<!DOCTYPE a [<!ENTITY b 'c'>]><a/>" => "1:1 a DOCTYPE with declarations of its own isn't supported"
}

test "depth is no problem" {
  expect outline("<a><skip>{"<b>".repeat(20_000)}{"</b>".repeat(20_000)}</skip></a>")
    == "a skip@1:4"
}

test "a document that's cut short is refused" {
  text = "<a x='&amp;'><!-- c --><t><![CDATA[d]]></t><b/></a>"
  expect list_tags(text[..each(0..text.size)]) fails XmlError { .. }
}

test "the declaration and the DOCTYPE are checked" {
  expect outline("<?xml version=“1.0”?><a/>") == "1:15 expected a value in quotes"
  expect outline("<?xml encoding='UTF-8'?><a/>") == "1:7 expected version"
  expect outline("<?xml version='1.0' standalone='y'?><a/>") == "1:32 standalone can't be \"y\""
  expect outline("<?XML version='1.0'?><a/>") == "1:1 expected <?xml"
  expect outline("<!DOCTYPE a SYSTEM><a/>") == "1:19 expected a space"
  expect outline("<!DOCTYPE a SYSTEM 'a[1]>.dtd'><a/>") == "a"
}

test "an invisible space isn't part of a name" {
  expect outline("<a \u{200b}duration='1.0'/>") == "1:4 expected a name"
}
