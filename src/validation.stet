// Reads the files, runs every check on them, and gathers what's found into a report.
import ./adm { Definition, are_own }
import ./assignment { Assignment, assignments }
import ./catalog { Catalog, hides_no_error, reports_unknown_names }
import ./chain
import ./channel_timing { reports_channels }
import ./completion { completed, define_the_uids_of }
import ./containment { Containment }
import ./document { Document }
import ./loose_ends
import ./mix_files { Files }
import ./nesting { Nesting, is_nesting_of, reports_circles }
import ./numbering
import ./overruns { reports_stated_overruns }
import ./packs
import ./problem { Location, Problem, has_all, has_error }
import ./promises {
  a_longer_list_misses_no_row, a_longer_list_misses_nothing, holds_the_uids_of, is_report_on,
  misses_no_row, misses_nothing, reports_clashes,
}
import ./references { reports_missing }
import ./report { Report }
import ./sharing { Sharing }
import ./track_table { TrackTable }
import ./ways

// A file that can't be read as ADM gets a report with just that problem.
pub fn validate(mix: [u8], common: [u8]?, tracks: [u8]?) -> Report {
  claim if document.read(mix, :mix) returns own
      and read_common(common) returns standard
      and read_table(tracks) returns table
      and completed(Files { mix: own, common: standard }, table) returns files {
    is_report_on(result, files, table)
  }

  claim if document.read(mix, :mix) fails _ or read_common(common) fails _ {
    has_error(result.problems)
  }

  // Whatever the files hold, a report can't pass without showing a track.
  claim if result.tracks.is_empty() { has_error(result.problems) }

  files = (Files { mix: document.read(mix, :mix), common: read_common(common) }) catch problem {
    return Report { problems: [problem] }
  }

  table = read_table(tracks)
  report_on(completed(files, table), table)
}

fn read_common(common: [u8]?) -> Document? { document.read(try common, :common) }

fn read_table(tracks: [u8]?) -> TrackTable? { track_table.read(try tracks) }

// All that's known about a mix once its tracks have been listed.
data Survey {
  at: Location,  // That of the mix's audioFormatExtended.
  strays: [Problem],
  catalog: read Catalog,
  nesting: read Nesting,
  sharing: read Sharing,
  tracks: [Assignment],
}

fn report_on(take files: Files, table: TrackTable?) -> Report {
  proved require are_own(files.mix.definitions)
  proved require if table is some(given) { define_the_uids_of(files, given) }
  claim is_report_on(result, old files, table)
  claim if result.tracks.is_empty() { has_error(result.problems) }

  (at, strays, has_common) = (files.mix.at, files.strays(), files.common is not none)
  catalog = catalog_of(files, table)
  prove holds_the_uids_of(catalog, table)
  nesting = Nesting(catalog)
  sharing = sharing_of(catalog, nesting, table)
  tracks = assignments(catalog, nesting, table, sharing.in_use)
  problems = problems_in(Survey { at, strays, catalog, nesting, sharing, tracks }, table)
  prove reports_clashes(problems, catalog, table)
  prove reports_unknown_names(problems, catalog.definitions, old files.mix.definitions)
  prove reports_unknown_names(problems, catalog.definitions, (old files).common_definitions())
  prove hides_no_error(problems, catalog.definitions, (old files).common_definitions())
  needs_common_file = not has_common and references.lacks_common_definitions(catalog)
  Report { tracks, problems, needs_common_file }
}

fn catalog_of(take files: Files, table: TrackTable?) -> Catalog {
  proved require are_own(files.mix.definitions)

  common: List<Definition> = match take files.common {
    some(file) => take file.definitions
    none => []
  }

  Catalog(take files.mix.definitions, common, table?.rows.keys() else [])
}

fn sharing_of(catalog: Catalog, nesting: Nesting, table: TrackTable?) -> Sharing {
  claim if Nesting(catalog) returns same and identical(same, nesting) {
    reports_clashes(result.problems, catalog, table)
  }

  given = table else return Sharing {}
  Sharing(catalog, ways.periods(catalog, nesting), given)
}

// Gathers every problem, in order of file, line and column. Those at one place stay in the order in
// which they're added here.
fn problems_in(mix: Survey, table: TrackTable?) -> List<Problem> {
  proved require is_nesting_of(mix.nesting, mix.catalog.definitions)
  claim misses_nothing(result, mix.catalog) and misses_no_row(result, mix.catalog, table)
  claim has_all(result, mix.strays) and has_all(result, mix.sharing.problems)
  claim has_all(result, loose_ends.problems(mix.catalog))
  claim has_all(result, chain.problems(mix.catalog))
  claim has_all(result, packs.problems(mix.catalog, packs.layouts(mix.catalog, mix.nesting)))
  claim if mix.tracks.is_empty() { has_error(result) }

  Survey { catalog, nesting, .. } = mix
  layouts = packs.layouts(catalog, nesting)
  schedules = channel_timing.schedules(catalog)

  as_read = catalog.definitions.flat_map(definition => definition.problems)
  unknown_names = catalog.definitions.flat_map(definition => definition.unknown_names)
  missing = references.missing(catalog, table)
  circles = nesting.problems()
  containment = Containment(catalog, nesting)
  late_blocks = overruns.problems(catalog, nesting, containment, layouts, schedules)
  misfits = channel_timing.all_problems(catalog, schedules)

  var problems = List<Problem>()
  problems.extend(mix.strays)
  problems.extend(as_read)
  problems.extend(unknown_names)
  problems.extend(catalog.copy_problems)
  problems.extend(catalog.conflicts)
  problems.extend(missing)
  problems.extend(circles)
  problems.append(loose_ends.problems(catalog))
  problems.append(chain.problems(catalog))
  problems.append(packs.problems(catalog, layouts))
  problems.extend(containment.problems)
  problems.extend(late_blocks)
  problems.extend(misfits)
  if table is some(given) {
    problems.extend(given.problems)
    problems.append(numbering.rowless_errors(catalog, given))
  }

  problems.extend(mix.sharing.problems)
  if mix.tracks.is_empty() { problems.push(mix.at.error("the mix has no tracks")) }

  prove every definition in catalog.definitions { has_all(as_read, definition.problems) }
  prove has_all(problems, catalog.conflicts)
  prove every definition in catalog.definitions { has_all(problems, definition.problems) }
  prove every definition in catalog.definitions { has_all(unknown_names, definition.unknown_names) }
  prove every definition in catalog.definitions { has_all(problems, definition.unknown_names) }
  prove has_all(problems, catalog.copy_problems)
  prove reports_missing(problems, catalog.definitions)
  prove reports_circles(problems, nesting, catalog.definitions)
  prove reports_channels(problems, catalog)
  prove reports_stated_overruns(problems, catalog)

  spec gathered = problems
  problems.sort_by(problem => (Int(problem.at.source), problem.at.line, problem.at.column))
  proof a_longer_list_misses_nothing(problems, gathered, catalog)
  proof a_longer_list_misses_no_row(problems, gathered, catalog, table)
  problems
}
