// Reads the files, runs every check on them, and gathers what's found into a report.
import ./adm { are_own }
import ./assignment
import ./catalog { Catalog, hides_no_error, reports_unknown_names }
import ./chain
import ./channel_timing { reports_channels }
import ./completion { Files, completed }
import ./containment { Containment }
import ./document { Document }
import ./loose_ends
import ./nesting { Nesting, is_nesting_of, reports_circles }
import ./numbering
import ./overruns { reports_stated_overruns }
import ./packs
import ./problem { Location, Problem, has_all, has_error }
import ./promises {
  a_longer_list_misses_no_row, a_longer_list_misses_nothing, holds_the_uids_of, is_report_on,
  misses_no_row, misses_nothing, reports_clashes,
}
import ./references { reports_missing }
import ./report { Report }
import ./sharing { Sharing }
import ./track_table { TrackTable }
import ./ways

// A file that can't be read as ADM gets a report with just that problem.
pub fn validate(mix: [u8], common: [u8]?, tracks: [u8]? = none) -> Report {
  claim if document.read(mix, :mix) returns own
      and standard_of(common) returns standard
      and table_of(tracks) returns table
      and completed(Files { mix: own, common: standard.definitions }, table) returns files {
    is_report_on(result, files.mix, files.common, table)
      and has_all(result.problems, standard.problems)
  }

  claim if document.read(mix, :mix) fails _ or standard_of(common) fails _ {
    has_error(result.problems)
  }

  // Whatever the files hold, a report can't pass without showing a track.
  claim if result.tracks.is_empty() { has_error(result.problems) }

  (own, standard) = (document.read(mix, :mix), standard_of(common)) catch problem {
    return Report { problems: [problem] }
  }

  table = table_of(tracks)
  files = completed(Files { mix: own, common: standard.definitions }, table)
  check_files(files, standard.problems, table, common is not none)
}

fn standard_of(common: [u8]?) -> Document {
  bytes = common else return Document { at: Location { source: :common, line: 1, column: 1 } }
  document.read(bytes, :common)
}

fn table_of(tracks: [u8]?) -> TrackTable? { track_table.read(try tracks) }

// `strays` are the common file's problems that are outside its definitions.
fn check_files(
  take files: Files,
  strays: [Problem],
  table: TrackTable?,
  has_common_file: Bool,
) -> Report {
  proved require are_own(files.mix.definitions)
  proved require if table is some(given) { files.define_the_uids_of(given) }
  claim is_report_on(result, old files.mix, old files.common, table)
  claim has_all(result.problems, strays)
  claim if result.tracks.is_empty() { has_error(result.problems) }

  Files { mix, common } = take files
  Document { at, definitions, problems: loose_problems } = take mix
  catalog = Catalog(definitions, common, table?.rows.keys() else [])
  prove holds_the_uids_of(catalog, table)
  nesting = Nesting(catalog)
  sharing = sharing_of(catalog, nesting, table)
  tracks = assignment.assignments(catalog, nesting, table, sharing.in_use)
  found = run_checks(catalog, nesting, table)
  spec checked = found
  var problems = loose_problems + strays + found + sharing.problems
  if tracks.is_empty() { problems.push(at.error("the mix has no tracks")) }
  problems.sort_by(problem => (Int(problem.at.source), problem.at.line, problem.at.column))
  proof a_longer_list_misses_nothing(problems, checked, catalog)
  proof a_longer_list_misses_no_row(problems, checked, catalog, table)
  prove reports_clashes(problems, catalog, table)
  prove reports_unknown_names(problems, catalog.definitions, old files.mix.definitions)
  prove reports_unknown_names(problems, catalog.definitions, old files.common)
  prove hides_no_error(problems, catalog.definitions, old files.common)
  Report {
    tracks,
    problems,
    needs_common_file: not has_common_file and references.lacks_common_definitions(catalog),
  }
}

fn sharing_of(catalog: Catalog, nesting: Nesting, table: TrackTable?) -> Sharing {
  claim if Nesting(catalog) returns same and identical(same, nesting) {
    reports_clashes(result.problems, catalog, table)
  }

  given = table else return Sharing {}
  Sharing(catalog, ways.periods(catalog, nesting), given)
}

fn run_checks(catalog: Catalog, nesting: Nesting, table: TrackTable?) -> List<Problem> {
  proved require is_nesting_of(nesting, catalog.definitions)
  claim misses_nothing(result, catalog) and misses_no_row(result, catalog, table)
  claim has_all(result, loose_ends.problems(catalog)) and has_all(result, chain.problems(catalog))
  claim has_all(result, packs.problems(catalog, packs.layouts(catalog, nesting)))

  layouts = packs.layouts(catalog, nesting)
  schedules = channel_timing.schedules(catalog)

  as_read = catalog.definitions.flat_map(definition => definition.problems)
  missing = references.missing(catalog, table)
  circles = nesting.problems()
  containment = Containment(catalog, nesting)
  late_blocks = overruns.problems(catalog, nesting, containment, layouts, schedules)
  misfits = channel_timing.all_problems(catalog, schedules)

  var problems = List<Problem>()
  problems.extend(as_read)
  problems.extend(catalog.unknown_names)
  problems.extend(catalog.conflicts)
  problems.extend(missing)
  problems.extend(circles)
  problems.append(loose_ends.problems(catalog))
  problems.append(chain.problems(catalog))
  problems.append(packs.problems(catalog, layouts))
  problems.extend(containment.problems)
  problems.extend(late_blocks)
  problems.extend(misfits)
  if table is some(given) {
    problems.extend(given.problems)
    problems.append(numbering.rowless_errors(catalog, given))
  }

  prove every definition in catalog.definitions { has_all(as_read, definition.problems) }
  prove has_all(problems, catalog.conflicts)
  prove every definition in catalog.definitions { has_all(problems, definition.problems) }
  prove reports_missing(problems, catalog.definitions)
  prove reports_circles(problems, nesting, catalog.definitions)
  prove reports_channels(problems, catalog)
  prove reports_stated_overruns(problems, catalog)
  problems
}
