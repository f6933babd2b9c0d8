// Runs every check on a mix, and lays out what was found.
import printf
import ./adm { Definition, are_own }
import ./assignment { Assignment, lists_the_tracks }
import ./catalog { Catalog, hides_no_error, is_defined, is_drawn_from, reports_unknown_names }
import ./chain
import ./channel_timing { reports_channels }
import ./completion { Files, completed }
import ./containment { Containment }
import ./document { Document }
import ./folding { Line }
import ./loose_ends
import ./nesting { Nesting, is_nesting_of, reports_circles }
import ./numbering { all_have_rows }
import ./overruns { reports_stated_overruns }
import ./packs
import ./problem { Location, Problem, has_all, has_error }
import ./references { reports_missing, reports_missing_in_rows }
import ./sharing { Sharing, has_clash }
import ./track_table { TrackTable }
import ./ways

pub data Report {
  tracks: List<Assignment> = [],
  problems: List<Problem>,
  needs_common_file: Bool = false,
}

// What the checks promise, each in its own module's words.
pub spec fn misses_nothing(problems: [Problem], catalog: Catalog) -> Bool {
  (every definition in catalog.definitions { has_all(problems, definition.problems) })
    and has_all(problems, catalog.unknown_names)
    and has_all(problems, catalog.conflicts)
    and reports_missing(problems, catalog.definitions)
    and (any nesting: Nesting { reports_circles(problems, nesting, catalog.definitions) })
    and reports_channels(problems, catalog)
    and reports_stated_overruns(problems, catalog)
}

proof fn a_longer_list_misses_nothing(longer: [Problem], problems: [Problem], catalog: Catalog) {
  require misses_nothing(problems, catalog), has_all(longer, problems)
  claim misses_nothing(longer, catalog)
}

// What the checks promise about a track table.
pub spec fn misses_no_row(problems: [Problem], catalog: Catalog, table: TrackTable?) -> Bool {
  if table is some(given) {
    has_all(problems, given.problems)
      and reports_missing_in_rows(problems, catalog.definitions, given)
      and (has_error(problems) or all_have_rows(catalog.definitions, given))
  }
}

proof fn a_longer_list_misses_no_row(
  longer: [Problem],
  problems: [Problem],
  catalog: Catalog,
  table: TrackTable?,
) {
  require misses_no_row(problems, catalog, table), has_all(longer, problems)
  claim misses_no_row(longer, catalog, table)
}

pub spec fn reports_clashes(problems: [Problem], catalog: Catalog, table: TrackTable?) -> Bool {
  if table is some(given)
      and Nesting(catalog) returns nesting
      and ways.periods(catalog, nesting) returns times
      and has_clash(catalog, times, given) {
    has_error(problems)
  }
}

spec fn holds_the_uids_of(catalog: Catalog, table: TrackTable?) -> Bool {
  if table is some(given) {
    every track, _ in given.rows { is_defined(catalog.definitions, track) }
  }
}

// Ties the report to the definitions as they were read, so that no step in between can lose one.
pub spec fn is_report_on(
  report: Report,
  mix: Document,
  common: [Definition],
  table: TrackTable?,
) -> Bool {
  has_all(report.problems, mix.problems) and any catalog: Catalog {
    is_drawn_from(catalog.definitions, mix.definitions, common)
      and misses_nothing(report.problems, catalog)
      and misses_no_row(report.problems, catalog, table)
      and reports_clashes(report.problems, catalog, table)
      and holds_the_uids_of(catalog, table)
      and reports_unknown_names(report.problems, catalog.definitions, mix.definitions)
      and reports_unknown_names(report.problems, catalog.definitions, common)
      and hides_no_error(report.problems, catalog.definitions, common)
      and lists_the_tracks(report.tracks, catalog)
  }
}

// A file that can't be read as ADM gets a report with just that problem.
pub fn validate(mix: [u8], common: [u8]?, tracks: [u8]? = none) -> Report {
  claim if document.read(mix, :mix) returns own
      and standard_of(common) returns standard
      and table_of(tracks) returns table
      and completed(Files { mix: own, common: standard.definitions }, table) returns files {
    is_report_on(result, files.mix, files.common, table)
      and has_all(result.problems, standard.problems)
  }

  claim if document.read(mix, :mix) fails _ or standard_of(common) fails _ {
    has_error(result.problems)
  }

  // Whatever the files hold, a report can't pass without showing a track.
  claim if result.tracks.is_empty() { has_error(result.problems) }

  (own, standard) = (document.read(mix, :mix), standard_of(common)) catch problem {
    return Report { problems: [problem] }
  }

  table = table_of(tracks)
  files = completed(Files { mix: own, common: standard.definitions }, table)
  check_files(files, standard.problems, table, common is not none)
}

fn standard_of(common: [u8]?) -> Document {
  bytes = common else return Document { at: Location { source: :common, line: 1, column: 1 } }
  document.read(bytes, :common)
}

fn table_of(tracks: [u8]?) -> TrackTable? { track_table.read(try tracks) }

// `strays` are the common file's problems that are outside its definitions.
fn check_files(
  take files: Files,
  strays: [Problem],
  table: TrackTable?,
  has_common_file: Bool,
) -> Report {
  proved require are_own(files.mix.definitions)
  proved require if table is some(given) { files.define_the_uids_of(given) }
  claim is_report_on(result, old files.mix, old files.common, table)
  claim has_all(result.problems, strays)
  claim if result.tracks.is_empty() { has_error(result.problems) }

  Files { mix, common } = take files
  Document { at, definitions, problems: loose_problems } = take mix
  catalog = Catalog(definitions, common, table?.rows.keys() else [])
  prove holds_the_uids_of(catalog, table)
  nesting = Nesting(catalog)
  sharing = sharing_of(catalog, nesting, table)
  tracks = assignment.assignments(catalog, nesting, table, sharing.in_use)
  found = run_checks(catalog, nesting, table)
  spec checked = found
  var problems = loose_problems + strays + found + sharing.problems
  if tracks.is_empty() { problems.push(at.error("the mix has no tracks")) }
  problems.sort_by(problem => (Int(problem.at.source), problem.at.line, problem.at.column))
  proof a_longer_list_misses_nothing(problems, checked, catalog)
  proof a_longer_list_misses_no_row(problems, checked, catalog, table)
  prove reports_clashes(problems, catalog, table)
  prove reports_unknown_names(problems, catalog.definitions, old files.mix.definitions)
  prove reports_unknown_names(problems, catalog.definitions, old files.common)
  prove hides_no_error(problems, catalog.definitions, old files.common)
  Report {
    tracks,
    problems,
    needs_common_file: not has_common_file and references.lacks_common_definitions(catalog),
  }
}

fn sharing_of(catalog: Catalog, nesting: Nesting, table: TrackTable?) -> Sharing {
  claim if Nesting(catalog) returns same and identical(same, nesting) {
    reports_clashes(result.problems, catalog, table)
  }

  given = table else return Sharing {}
  Sharing(catalog, ways.periods(catalog, nesting), given)
}

fn run_checks(catalog: Catalog, nesting: Nesting, table: TrackTable?) -> List<Problem> {
  proved require is_nesting_of(nesting, catalog.definitions)
  claim misses_nothing(result, catalog) and misses_no_row(result, catalog, table)
  claim has_all(result, loose_ends.problems(catalog)) and has_all(result, chain.problems(catalog))
  claim has_all(result, packs.problems(catalog, packs.layouts(catalog, nesting)))

  layouts = packs.layouts(catalog, nesting)
  schedules = channel_timing.schedules(catalog)

  as_read = catalog.definitions.flat_map(definition => definition.problems)
  missing = references.missing(catalog, table)
  circles = nesting.problems()
  containment = Containment(catalog, nesting)
  late_blocks = overruns.problems(catalog, nesting, containment, layouts, schedules)
  misfits = channel_timing.all_problems(catalog, schedules)

  var problems = List<Problem>()
  problems.extend(as_read)
  problems.extend(catalog.unknown_names)
  problems.extend(catalog.conflicts)
  problems.extend(missing)
  problems.extend(circles)
  problems.append(loose_ends.problems(catalog))
  problems.append(chain.problems(catalog))
  problems.append(packs.problems(catalog, layouts))
  problems.extend(containment.problems)
  problems.extend(late_blocks)
  problems.extend(misfits)
  if table is some(given) {
    problems.extend(given.problems)
    problems.append(numbering.rowless_errors(catalog, given))
  }

  prove every definition in catalog.definitions { has_all(as_read, definition.problems) }
  prove has_all(problems, catalog.conflicts)
  prove every definition in catalog.definitions { has_all(problems, definition.problems) }
  prove reports_missing(problems, catalog.definitions)
  prove reports_circles(problems, nesting, catalog.definitions)
  prove reports_channels(problems, catalog)
  prove reports_stated_overruns(problems, catalog)
  problems
}

pub fn Report.exit_code(self) -> u8 {
  claim result == if has_error(@problems) { 1 } else { 0 }

  if @problems.any(problem => problem.severity is :error) { 1 } else { 0 }
}

// Names come from the files, so they mustn't be able to add a line or control the terminal.
fn add_line(edit out: Text, line: Str) {
  out.add(printf.replace_control_chars(line))
  out.push('\n')
}

fn add_rows(edit out: Text, heading: Str, values: [Text]) {
  for value in values { add_line(edit out, "  {heading.pad_end(10)} {value}") }
}

fn add_track(edit out: Text, track: Assignment) {
  add_line(edit out, track.track)
  match track.number {
    :no_table => {}
    :unresolved => add_rows(edit out, "track", ["unresolved"])
    :track(number) => add_rows(edit out, "track", ["{number}"])
  }

  add_rows(edit out, "in use", track.in_use)
  add_rows(edit out, "channel", [track.channel])
  if track.sound is some(sound) { add_rows(edit out, "carries", [sound]) }
  add_rows(edit out, "pack", track.packs)
  add_rows(edit out, "object", track.objects)
  add_rows(edit out, "inside", track.enclosing)
  add_rows(edit out, "content", track.contents)
  add_rows(edit out, "programme", track.programmes)
  out.push('\n')
}

fn Report.totals(self) -> Text {
  errors = @problems.count(problem => problem.severity is :error)
  totals = [
    @tracks.size.with_noun("track", "tracks"),
    errors.with_noun("error", "errors"),
    (@problems.size - errors).with_noun("warning", "warnings"),
  ]
  "{totals.join(", ")}\n"
}

// The problems come after the tracks, so that they're still on the screen at the end.
pub fn Report.text(
  self,
  mix_name: Str,
  common_name: Str,
  tracks_name: Str = "",
  is_brief: Bool = false,
) -> Text {
  claim terminates
  claim result.ends_with(@totals())  // So they're the same, brief or not.

  var out = ""
  for track in @tracks { add_track(edit out, track) }
  lines = if is_brief { folding.folded(@problems) } else { folding.unfolded(@problems) }
  for Line { first, others } in lines {
    Problem { at, severity, message, .. } = @problems[first]
    file = match at.source {
      :mix => mix_name
      :common => common_name
      :tracks => tracks_name
    }

    count = if others > 0 { " (and {others.with_commas()} more like it)" } else { "" }
    add_line(edit out, "{file}:{at.line}:{at.column}: {severity.name}: {message}{count}")
  }

  if @needs_common_file {
    add_line(edit out, "note: this mix cites common definitions, so give their file with --common")
  }

  out.add(@totals())
  out
}
