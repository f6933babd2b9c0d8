// Writes small ADM files for tests, with one definition on each line, and runs the checks on them.
import ./catalog { Catalog }
import ./channel_timing
import ./containment { Containment }
import ./document
import ./nesting { Nesting }
import ./overruns
import ./packs
import ./problem { Problem }
import ./report { FileNames, Report }
import ./validation { validate }

table element_of(id_prefix: Str) -> Str {
  "APR" => "audioProgramme"
  "ACO" => "audioContent"
  "AO"  => "audioObject"
  "AP"  => "audioPackFormat"
  "AC"  => "audioChannelFormat"
  "AS"  => "audioStreamFormat"
  "AT"  => "audioTrackFormat"
  else  => "audioTrackUID"
}

// `ids` is the definition's ID and then those that it refers to, as in "AO_1001 AP_00010002".
// Its name is its ID in lower case.
pub fn define(ids: Str, attributes: Str = "", inside: Str = "") -> Text {
  words = ids.words().list()
  id = words[0]
  element = element_of(id.cut('_').0)
  identity = if element == "audioTrackUID" {
    "UID='{id}'"
  } else {
    "{element}ID='{id}' {element}Name='{id.lower_ascii()}'"
  }

  type_label = if id.starts_with("AP_") or id.starts_with("AC_") {
    " typeLabel='{id[3..7]}'"
  } else {
    ""
  }

  var children = ""
  for target in words[1..] {
    kind = element_of(target.cut('_').0)
    tag = if kind == "audioTrackUID" { "{kind}Ref" } else { "{kind}IDRef" }
    children.add("<{tag}>{target}</{tag}>")
  }

  "<{element} {identity}{type_label} {attributes}>{children}{inside}</{element}>"
}

pub fn define_all(definitions: [Str]) -> List<Text> { definitions.map(ids => define(ids)) }

// The ID of a channel's block. `digits` are those of the channel's ID.
pub fn block_id(digits: Str, number: Int) -> Text { "AB_{digits}_{number.zero_pad(8)}" }

pub fn define_block(id: Str, attributes: Str = "", inside: Str = "") -> Text {
  "<audioBlockFormat audioBlockFormatID='{id}' {attributes}>{inside}</audioBlockFormat>"
}

// A block's position elements. `values` is like "azimuth=30 elevation=0".
pub fn positions(values: Str) -> Text {
  values.words()
    .map(pair => {
      (axis, value) = pair.cut('=')
      "<position coordinate='{axis}'>{value else ""}</position>"
    })
    .join("")
}

// Attributes for a time like "0.5+2.0", in which either part may be left out.
pub fn timed(start_attribute: Str, time: Str) -> Text {
  (start, duration) = time.cut('+')
  var attributes = if start.is_empty() { "" } else { "{start_attribute}='{start}'" }
  if duration is some(text) and not text.is_empty() { attributes.add(" duration='{text}'") }
  attributes
}

pub fn timed_object(ids: Str, time: Str) -> Text { define(ids, timed("start", time)) }

// A channel with a block for each word of `times`, each after the first on a new line.
pub fn timed_channel(id: Str, times: Str) -> Text {
  var blocks = List<Text>()
  for time in times.words() {
    own_id = block_id(id[3..], blocks.size + 1)
    blocks.push(define_block(own_id, timed("rtime", time), positions("azimuth=0 elevation=0")))
  }

  define(id, inside: blocks.join("\n"))
}

// A mix needs a track to pass. This one has formats of its own, and is in no object.
pub fn spare_track() -> Text {
  define("ATU_000000FF AC_000110FF AP_000110FF")
    + define("AP_000110FF AC_000110FF")
    + timed_channel("AC_000110FF", "+")
}

// Each word is a track number and a UID's last digit, as in "3:1". Every row names `row_formats`.
pub fn rows_of(words: Str) -> List<Text> {
  words.words().map(word => "{word.replace(":", " ATU_0000000")} AC_00031001 AP_00031001")
}

pub fn row_formats() -> List<Text> {
  [define("AP_00031001 AC_00031001"), timed_channel("AC_00031001", "+")]
}

pub fn file_of(lines: [Text]) -> Text {
  "<audioFormatExtended>{lines.join("\n")}</audioFormatExtended>"
}

pub fn catalog_of(mix: [Text], common: [Text] = []) -> Catalog {
  Catalog(
    document.read(file_of(mix), :mix).definitions,
    document.read(file_of(common), :common).definitions,
    [],
  )
}

// Runs every check, on the lines of a mix and of any common file and track table.
pub fn check(mix: [Text], common: [Text]? = none, rows: [Text]? = none) -> Report {
  common_file = common.map(lines => file_of(lines).into_bytes())
  table = rows.map(lines => lines.join("\n").into_bytes())
  validate(file_of(mix), common_file, table)
}

// The report's text, with each file named after its Source.
pub fn printed(found: Report, is_brief: Bool = false) -> Text {
  found.text(FileNames { mix: "mix", common: "common", tracks: "tracks" }, is_brief)
}

// Each problem as "LINE SEVERITY: MESSAGE".
pub fn listed(problems: [Problem]) -> List<Text> {
  problems.map(problem => "{problem.at.line} {problem.severity.name}: {problem.message}")
}

// Lists just the problems with objects' times, and those that are found in reading. The blocks of
// AC_00031001 are called B1, B2 and so on.
pub fn timing_problems(mix: [Text]) -> List<Text> {
  catalog = catalog_of(mix)
  nesting = Nesting(catalog)
  containment = Containment(catalog, nesting)
  (layouts, schedules) = (packs.layouts(catalog, nesting), channel_timing.schedules(catalog))
  found = catalog.definitions.flat_map(definition => definition.problems)
    + containment.problems
    + overruns.problems(catalog, nesting, containment, layouts, schedules)
  listed(found).map(line => line.replace("AB_00031001_0000000", "B"))
}
