// Mixes with names that aren't read, in each of the places where times and blocks are written.
import ./fixtures { define, define_block, file_of, listed, positions, timed_channel }
import ./problem { Source }
import ./report { Report }
import ./validation { validate }

table Place | line: Int | owner: Str             | noun: Str {
  programme | 1         | "APR_1001"             | "attribute"
  object    | 3         | "AO_1001"              | "attribute"
  block     | 7         | "AB_0003100A_00000001" | "attribute"
  channel   | 8         | "AC_0003100A"          | "element"
}

// A correct mix that states no times, with `names` added in one place.
fn mix_with(place: Place, names: [Text]) -> Text {
  attributes = names.map(name => "{name}='1.0'").join(" ")
  extra = Place.all.map(other => if other == place { attributes } else { "" })
  elements = if place is :channel { names.map(name => "<{name}/>").join("") } else { "" }
  block = define_block("AB_0003100a_00000001", extra[2], positions("azimuth=0 elevation=0"))
  file_of([
    define("APR_1001 ACO_1001", extra[0]),
    define("ACO_1001 AO_1001"),
    define("AO_1001 AP_00031001 ATU_00000001", extra[1]),
    define("AP_00031001 AC_0003100A"),
    define("ATU_00000001 AC_0003100A AP_00031001"),
    define("AC_0003100a", inside: "\n{block}\n{elements}"),
  ])
}

// Which file has the names. If they're `repeated`, the mix has its own copies without them.
table Home | sources: List<Source> {
  mix      | [:mix]
  common   | [:common]
  repeated | [:common]
  both     | [:mix, :common]
}

fn report_on(text: Str, home: Home) -> Report {
  match home {
    :mix => validate(text, none, none)
    :common => validate(file_of([define("APR_1002 ACO_1001")]), text.bytes, none)
    :repeated => validate(mix_with(:object, []), text.bytes, none)
    :both => validate(text, text.bytes, none)
  }
}

// Nothing in a mix can refer to a programme.
fn is_used(place: Place, home: Home) -> Bool { (place, home) != (:programme, :common) }

const read_names: List<(Place, Text)> = [
  (:programme, "start"),
  (:programme, "end"),
  (:object, "start"),
  (:object, "duration"),
  (:block, "rtime"),
  (:block, "duration"),
  (:channel, "audioBlockFormat"),
]

test "whichever letter of a time or a block is mistyped, it isn't skipped in silence" {
  (place, name) = each(read_names)
  (at, home) = (each(0..name.size), each(Home.all))
  if not is_used(place, home) { return }

  letter = name[at..at + 1]
  other_case = if letter == "B" or letter == "F" {
    letter.lower_ascii()
  } else {
    letter.upper_ascii()
  }

  typo = each(other_case, "", letter.repeat(2), "é")
  written = "{name[..at]}{typo}{name[at + 1..]}"
  found = report_on(mix_with(place, [written]), home)
  expect found.problems.map(problem => (problem.at.source, problem.at.line))
    == home.sources.map(source => (source, place.line))
  expect found.problems.all(problem => problem.message.ends_with(" {written}"))
  expect found.exit_code() == if typo == other_case { 1 } else { 0 }
}

// Each name, with the place where it's listed, and how it's reported in the others. The names that
// are read are left out where they belong, since their values would have to fit.
const sample_names: List<(Text, Place?, Text)> = [
  ("audioProgrammeLanguage", :programme, "warning"),
  ("maxDuckingDepth", :programme, "warning"),
  ("dialogue", :object, "warning"),
  ("importance", :object, "warning"),
  ("interact", :object, "warning"),
  ("disableDucking", :object, "warning"),
  ("lstart", :block, "warning"),
  ("lduration", :block, "warning"),
  ("initializeBlock", :block, "warning"),
  ("frequency", :channel, "warning"),
  ("end", :programme, "error"),
  ("rtime", :block, "error"),
  ("Start", none, "error"),
  ("END", none, "error"),
  ("dURATION", none, "error"),
  ("rTime", none, "error"),
  ("audioblockformat", none, "error"),
  ("Frequency", none, "warning"),
  ("Importance", none, "warning"),
  ("starts", none, "warning"),
  ("xmlnsx", none, "warning"),
]

type Pick = Int where 0 <= it < sample_names.size

test "exactly the names that aren't listed are reported, in the order written" (picks: List<Pick>) {
  (place, home) = (each(Place.all), each(Home.all))
  chosen = Set.of(picks)
    .keys()
    .map(at => sample_names[at])
    .filter(((_, own_place, severity)) => own_place != place or severity != "error")
  unknown = chosen.filter(((_, own_place, _)) => own_place != place and is_used(place, home))
  expected = unknown.map(((name, _, severity)) => {
    "{place.line} {severity}: {place.owner} has the unknown {place.noun} {name}"
  })

  found = report_on(mix_with(place, chosen.map(((name, _, _)) => name)), home)
  expect listed(found.problems) == home.sources.flat_map(_ => expected)

  // No value was read, or the copies would disagree and the track would be unresolved.
  expect found.tracks == report_on(mix_with(place, []), home).tracks
}

fn problems_with(place: Place, written: Str) -> List<Text> {
  listed(validate(mix_with(place, written.words().map(name => "{name}")), none, none).problems)
}

test "an attribute with a prefix isn't ADM's, but an element's prefix is ignored" {
  place = each(Place.programme, :object, :block)
  expect problems_with(place, "xmlns xmlns:v v:duration xml:lang").is_empty()
  expect problems_with(place, ":start")
    == ["{place.line} warning: {place.owner} has the unknown attribute :start"]
  expect problems_with(:channel, "v:frequency v:Duration")
    == ["8 error: AC_0003100A has the unknown element Duration"]
}

test "a misplaced element or a wrong reference keeps its one error" {
  expect problems_with(:channel, "audioObject audioPackFormatIDRef outputPackFormatIDRef") == [
    "8 error: this audioObject isn't read, since it has to be directly in audioFormatExtended",
    "8 error: audioPackFormatIDRef isn't a reference that audioChannelFormat can have",
    "8 warning: AC_0003100A has the unknown element outputPackFormatIDRef",
  ]
}

test "names are checked in a loudspeaker channel too, and nowhere else" {
  (attribute, element) = ("Duration='1.0'", "<Duration/>")
  channel = timed_channel(each("AC_00011001", "AC_00041001"), "+")
    .replace("<audioBlockFormat ", "{element}<audioBlockFormat {attribute} ")
    .replace("</audioBlockFormat>", "{element}</audioBlockFormat>")
    .replace("typeLabel", "{attribute} typeLabel")
  mix = file_of([
    channel,
    define("APR_1001 ACO_1001", inside: element),
    define("ACO_1001 AO_1001", attribute, element),
    define("AO_1001 AP_00031001 ATU_00000001", inside: element),
    define("AP_00031001 AC_00031001", attribute, element),
    define("ATU_00000001 AC_00031001 AP_00031001", attribute, element),
    timed_channel("AC_00031001", "+"),
  ])
  expect listed(validate(mix, none, none).problems)
    == if channel.contains("AC_00011001") {
      [
        "1 error: AC_00011001 has the unknown element Duration",
        "1 error: AB_00011001_00000001 has the unknown attribute Duration",
      ]
    } else {
      ["1 warning: AC_00041001 is of type HOA, whose own rules aren't checked"]
    }
}
