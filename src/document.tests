import ./fixtures { define, file_of, listed, timed_channel }

fn problems_in(lines: [Text]) -> List<Text> {
  document = read(file_of(lines), :mix)
  listed(document.strays + document.definitions.flat_map(definition => definition.problems))
}

test "definitions are found inside any wrapper, with their references" {
  text = """
    <e:ebuCoreMain xmlns:e="urn:ebu"><e:title>A</e:title><e:format><e:audioFormatExtended>
      <e:audioObject audioObjectID="AO_100a" audioObjectName="M &amp; E">
        <e:gain>0.5</e:gain>
        <e:audioTrackUIDRef> ATU_0000000b </e:audioTrackUIDRef>
        <e:audioTrackUIDRef>ATU_00000000</e:audioTrackUIDRef>
        <e:audioComplementaryObjectIDRef>AO_1002</e:audioComplementaryObjectIDRef>
      </e:audioObject>
    </e:audioFormatExtended></e:format></e:ebuCoreMain>
    """
  [object] = read(text, :mix).definitions else panic("there's one")
  expect (object.key.id, object.name, object.silent_tracks) == ("AO_100A", "M & E", 1)
  expect object.targets(:track) == [Key { kind: :track, id: "ATU_0000000B" }]
  expect object.targets(:object).is_empty() and object.problems.is_empty()
  expect object.references.map(link => (link.at.line, link.at.column)) == [(4, 5), (6, 5)]
}

test "a file has to hold exactly one description" {
  expect read("<a/>", :mix) fails Problem { .. }
  expect read("<a>{file_of([])}{file_of([])}</a>", :mix) fails Problem { .. }
  expect read("<a>\n</b>", :common) fails Problem {
    at: Location { source: :common, line: 2, column: 1 },
    ..,
  }
}

test "what's wrong with an element is reported, and reading goes on" {
  expect problems_in([
    "<audioObjekt/><tagList/>",
    "<audioObject audioObjectName='a'><gain/></audioObject>",
    "<audioContent audioContentID='ACO_1001'/>",
    define("AO_100G"),
    define("ATU_00000000"),
    define("ACO_1002 AP_00010002", inside: "<audioObjectIdRef/><alternativeValueSetIDRef/>"),
  ])
    == [
      "1 warning: audioObjekt isn't an ADM element, and is ignored",
      "2 error: this audioObject has no audioObjectID",
      "3 warning: ACO_1001 has no audioContentName",
      "4 error: the ID AO_100G should have the form AO_xxxx, in hexadecimal",
      "5 error: ATU_00000000 stands for silence, and can't be defined",
      "6 error: audioPackFormatIDRef isn't a reference that audioContent can have",
      "6 error: audioObjectIdRef isn't a reference that audioContent can have",
    ]
}

test "an ID or a time may have spaces around it" {
  expect problems_in([define("AO_1001", "start=' 1.0 '").replace("'AO_1001'", "' AO_1001 '")])
    .is_empty()
}

test "silence can only stand for a track" {
  line = define("AO_1001", inside: "<audioPackFormatIDRef>ATU_00000000</audioPackFormatIDRef>")
  object = read(file_of([line]), :mix).definitions[0]
  expect (object.silent_tracks, object.references.size) == (0, 1)
}

test "reading goes on after a channel of no known type" {
  channel = timed_channel("AC_00031001", "0.0+1.0 1.0+1.0").replace("'0003'", "'0001'")
  document = read(file_of([channel, define("AO_1001")]), :mix)
  expect document.definitions.map(definition => definition.key.id) == ["AC_00031001", "AO_1001"]
  expect document.strays.is_empty()
}

test "an object that's written inside another, or a block inside a block, is an error" {
  inner_block = "\n<audioBlockFormat rtime='5.0' duration='1.0'/></audioBlockFormat>"
  expect problems_in([
    define("AO_1001", inside: "\n{define("AO_1002 AO_1002 ATU_00000009")}"),
    timed_channel("AC_00031001", "0.0+1.0").replace("</audioBlockFormat>", inner_block),
  ])
    == [
      "2 error: this audioObject isn't read, since it has to be directly in audioFormatExtended",
      "4 error: this audioBlockFormat isn't read, since it has to be directly in audioChannelFormat",
    ]
}
